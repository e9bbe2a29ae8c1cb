// Two things that could harm real bees, but that the model leaves out. They change no figure or
// rank, so the report has a note for each.
//
// The spec functions go by the keeper's figures and the solved days, and not by the code's helpers,
// so that a slip in those can't change them too.
import math { pi }
import ./cluster { Colony }
import ./day { Day }
import ./hive { Hive }
import ./season { Season }

pub spec fn is_too_narrow(hive: Hive, colony: Colony) -> Bool {
  radius_m = (F64(colony.bees) / colony.tightest_bees_per_cm3 * 3.0 / (4.0 * pi)).cbrt() / 100.0
  ball_cm = radius_m * 200.0
  ball_cm > hive.width_cm or ball_cm > hive.depth_cm or ball_cm > hive.height_cm
}

// The model's ball stays round, but real bees would have to flatten it, and would lose more heat.
pub fn squeezes_the_ball(hive: Hive, colony: Colony) -> Bool {
  claim result == is_too_narrow(hive, colony)

  colony.tightest_width_cm() > hive.least_side_cm()
}

// Air at about two thirds of this rate holds just the oxygen that the bees use.
const least_litres_a_minute_per_w = 0.02

fn has_too_little_air(day: Day) -> Bool {
  day.litres_a_minute() < least_litres_a_minute_per_w * day.cluster.heat_w
}

pub spec fn is_ever_short_of_air(season: Season) -> Bool {
  any spell in season.spells {
    spell.days != 0 and spell.day.airflow_m3_s * 60_000.0 < 0.02 * spell.day.cluster.heat_w
  }
}

// The model leaves out stale air, so it would reward a hive that's all but shut.
pub fn lets_in_too_little_air(season: Season) -> Bool {
  claim result == is_ever_short_of_air(season)

  season.spells_that_came().any(spell => has_too_little_air(spell.day))
}
