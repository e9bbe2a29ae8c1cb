// Puts the setups' seasons in order, best first.
import ./season { Season }

pub fn is_survivable(season: Season) -> Bool {
  claim result == survives(season)

  season.days_in(:beyond) == 0
}

pub fn is_dripping(season: Season) -> Bool {
  claim result == drips(season)

  season.wet_days(:ceiling) > 0
}

// Setups are compared to the gram, so that rounding in the solver doesn't decide a tie.
fn honey_g(season: Season) -> Int {
  (season.honey_kg() * 1000.0).round().to_int() else panic("a season's honey is a finite amount")
}

// These two say what the rules mean in terms of the days themselves, and not of any total.
pub spec fn survives(season: Season) -> Bool {
  every spell in season.spells { spell.days == 0 or spell.day.cluster.state is not :beyond }
}

pub spec fn drips(season: Season) -> Bool {
  any spell in season.spells { spell.days > 0 and spell.day.ceiling.water_kg_s > 0.0 }
}

// A setup that drips is never above a survivable one that stays dry.
pub spec fn keeps_drips_below_dry(ranked: [Season]) -> Bool {
  every below in 0..ranked.size {
    every above in 0..below {
      not (drips(ranked[above]) and survives(ranked[below]) and not drips(ranked[below]))
    }
  }
}

// Bees that can't keep up burn no more honey, and that must never make their setup look better.
pub spec fn keeps_survivors_on_top(ranked: [Season]) -> Bool {
  every below in 0..ranked.size {
    every above in 0..below { survives(ranked[above]) or not survives(ranked[below]) }
  }
}

pub fn rank(seasons: [Season]) -> List<Season> {
  claim is_permutation(result, seasons)
  claim keeps_drips_below_dry(result)
  claim keeps_survivors_on_top(result)

  // Among survivable setups that are both dry or both dripping, less honey is better.
  claim every below in 0..result.size {
    every above in 0..below {
      if survives(result[below]) and drips(result[above]) == drips(result[below]) {
        honey_g(result[above]) <= honey_g(result[below])
      }
    }
  }

  seasons.sorted_by(season => (season.days_in(:beyond), is_dripping(season), honey_g(season)))
}
