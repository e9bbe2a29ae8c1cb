import time { Date }
import ./cluster
import ./day { Day, OutdoorTemperature, Percent }
import ./hive { Setup }
import ./money { Money }
import ./plan { Plan, PlanWith }
import ./samples { dry, just_fed, lines_of, spell, starved, wet }
import ./season { Spell, TallyRow }

const colony = Colony { bees: 15_000 }

test "each setup gets the verdict of its own days" {
  ranked = [
    Season { name: "a", spells: [spell(9, :loose, dry, 10.0), spell(0, :beyond, wet, 10.0)] },
    Season { name: "b", spells: [spell(8, :loose, dry, 10.0), spell(1, :tight, wet, 10.0)] },
    Season { name: "c", spells: [spell(7, :tight, dry, 10.0), spell(2, :beyond, dry, 10.0)] },
    Season { name: "d", spells: [spell(6, :loose, wet, 10.0), spell(3, :beyond, dry, 10.0)] },
  ]

  expect lines_of(ranking_table(ranked))[1..] == [
    "1 a 0.61 9 0 0 dry ceiling",
    "2 b 0.61 8 1 0 drips",
    "3 c 0.61 0 7 2 not survivable",
    "4 d 0.61 6 0 3 not survivable, drips",
  ]
}

test "the advice never recommends a setup that kills the bees, or hides that one drips" {
  no_survivor = "No setup is survivable: each has days beyond the bees' capacity.\n"
  expect advice(Season { name: "a", spells: [spell(1, :beyond, each(dry, wet), 10.0)] })
    == no_survivor
  expect advice(Season { name: "a", spells: [spell(9, :tight, wet, 10.0)] })
    == "Best: a. It burns 0.61 kg of honey, but every survivable setup drips.\n"
  expect advice(Season { name: "a", spells: [spell(9, :tight, dry, 10.0)] })
    == "Best: a. It burns 0.61 kg of honey and keeps the ceiling dry.\n"
}

test "a verdict says when the bees starve, whatever else is wrong" {
  season = Season { name: "a", spells: [spell(9, each(:tight, :beyond), dry, 10.0)] }
  dripping = Season { ..season, spells: season.spells + [spell(1, :tight, wet, 10.0)] }
  expect verdict(starved(season)) == "not survivable, starves"
  expect verdict(starved(dripping)) == "not survivable, starves, drips"
  expect verdict(just_fed(season)) == verdict(season)
}

test "the advice says how much to feed and by when, if feeding is all that's needed" {
  season = starved(Season { name: "a", spells: [spell(1, :tight, each(dry, wet), 10.0)] })
  opening = "No setup is survivable without feeding. Best if fed: a. It needs 0.01 kg more"
  expect advice(season) == "{opening}.\n"
  expect advice(Season { ..season, first_date: Date { year: 2027, month: 1, day: 2 } })
    == "{opening} by 2027-01-02.\n"
  expect advice(Season { ..season, spells: [spell(1, :beyond, dry, 10.0)] })
    == "No setup is survivable: each has days beyond the bees' capacity.\n"
}

test "the total cost is added to advice that names the best setup, and to no other" {
  season = Season { name: "a", spells: [spell(9, :tight, each(dry, wet), 10.0)] }
  expect advice(Season { ..season, total_cost: 123_405 })
    == advice(season).trim_end() + " Total cost: 1234.05.\n"

  unsurvivable = each(starved(season), Season { ..season, spells: [spell(1, :beyond, dry, 10.0)] })
  expect advice(Season { ..unsurvivable, total_cost: 123_405 }) == advice(unsurvivable)
}

fn air_note_for(name: Str) -> Text {
  "Note: {name} lets in too little air. Real bees may suffocate."
}

// The lines between the advice and the first table, in a hive that has room for the ball.
fn notes_on(ranked: [Season]) -> List<Text> {
  (top, _) = summary(colony, samples.two_deeps, ranked, none).cut_text("\n\n")
  lines_of(top)[1..]
}

fn aired(spell: Spell, litres_a_minute: F64) -> Spell {
  Spell { ..spell, day: Day { ..spell.day, airflow_m3_s: litres_a_minute / 1000.0 / 60.0 } }
}

table Draft   | litres_a_watt: F64 | is_too_little: Bool {
  ample       | 5.0                | false
  just_enough | 0.020_000_001      | false
  just_short  | 0.019_999_999      | true
  sealed      | 0.0                | true
}

type Watts = F64 where 0.001 <= it <= 12_000.0
type FewDays = Int where 0 <= it <= 2
data DrawnRow { days: FewDays, state: cluster.State, heat_w: Watts, draft: Draft }

test "a setup gets one note on air, in the ranking's order, just when some day has too little" (
  setups: [[DrawnRow; 2]; 3],
  has_starved: Bool,
) {
  var ranked = List<Season>(), due = List<Text>()
  for index, rows in setups {
    // The first day is the coldest, and is never the one that's short of air.
    coldest = Spell { ..aired(spell(1, :tight, dry, 30.0), 9.0), outdoor_c: -30.0 }
    later = rows.map(row => {
      aired(spell(row.days, row.state, dry, row.heat_w), row.heat_w * row.draft.litres_a_watt)
    })

    season = Season { name: "s{9 - index}", spells: [coldest] + later }
    ranked.push(if has_starved { starved(season) } else { season })
    if rows.any(row => row.days != 0 and row.draft.is_too_little) {
      due.push(air_note_for(season.name))
    }
  }

  expect notes_on(ranked) == due
}

test "exactly 0.02 L/min for each watt isn't too little" {
  exact = aired(spell(1, :tight, dry, 50.0), 1.0)
  expect exact.day.airflow_m3_s * 60_000.0 == 0.02 * 50.0
  expect notes_on([Season { name: "a", spells: [exact] }]).is_empty()
}

type DaysInRow = Int where 1 <= it <= 120

// The claims end at the comparison, so this reads the rules back from what's printed of it.
test "the printed report keeps the rules for any plan" (
  bees: Colony,
  hive: Hive,
  wraps: [Setup; 3],
  weather: [(OutdoorTemperature, Percent, DaysInRow); 3],
  honey_price_per_kg: Money?,
) {
  if bees.confined_to(hive.volume_cm3()) is none { return }  // Such a plan is refused.
  setups = List.filled_by(3, i => {
    // A cost without a price is refused too.
    cost = if honey_price_per_kg is none { none } else { wraps[i].cost }
    Setup { ..wraps[i], name: "s{i}", cost }
  })

  tally = weather.map(((outdoor_c, humidity_percent, days)) => TallyRow {
    outdoor_c,
    humidity_percent,
    days,
  })

  written: Plan = PlanWith { colony: bees, hive, setups, tally, honey_price_per_kg }
  ranked = written.compare()
  report = "{summary(bees, hive, ranked, none)}{day_tables.every_day(bees, ranked)}"
  expect not report.contains("NaN") and not report.contains("Infinity")

  // Whatever the limit is, bees that would run out of oxygen are never left without a note. A litre
  // of air has 0.21 L of it, and each litre of that burns 21 kJ of sugar.
  for season in ranked {
    suffocates = season.spells.any(spell => {
      spell.day.cluster.heat_w > spell.day.airflow_m3_s * 1000.0 * 0.21 * 21_000.0
    })

    if suffocates { expect report.contains(air_note_for(season.name)) }
  }

  lines = lines_of(report).filter(line => not line.starts_with("Note: "))
  var has_dripped = false, was_unsurvivable = false
  for line in lines[3..6] {
    first = if honey_price_per_kg is none { 3 } else { 4 }
    days =
      line.words().list()[first..first + 3].map(cell => cell.to_int() else panic("days are whole"))
    expect days.sum() == tally.sum(row => row.days)

    is_unsurvivable = line.contains("not survivable")
    expect is_unsurvivable == (days[2] > 0)
    expect is_unsurvivable or not was_unsurvivable
    expect not (has_dripped and line.ends_with("dry ceiling"))
    was_unsurvivable = is_unsurvivable
    has_dripped = has_dripped or line.ends_with("drips")
  }

  expect lines[0].starts_with("No setup") == lines[3].contains("not survivable")

  // A radius is rounded to the millimetre.
  least_radius_cm = (F64(bees.bees) / bees.tightest_bees_per_cm3 / 4.18879021).cbrt() - 0.05
  var day_lines = 0
  for line in lines {
    [_, _, "loose" | "tight" | "beyond", radius_cm, packed, ..] = line.words().list() else continue
    expect radius_cm.to_float() is some(radius) and radius >= least_radius_cm
    expect packed.trim_suffix("%").to_int() is some(percent) and percent <= 100
    day_lines += 1
  }

  expect day_lines == 9
}
