// The report's tables that show single days in the hive.
import unicode
import ./air
import ./cluster { Colony }
import ./day { Day }
import ./figures { degrees, kg_text, water_amount }
import ./honey
import ./season { Season, Spell, seconds_a_day }
import ./surface { Surface }

fn coldest_spell(season: Season) -> Spell {
  season.spells_that_came().min_by(spell => spell.outdoor_c) else panic("a tally has a day")
}

pub fn coldest_day(colony: Colony, ranked: [Season]) -> Text {
  title = "Coldest day, {degrees(coldest_spell(ranked[0]).outdoor_c)} °C"
  var rows: List<List<Text>> = [[title] + day_heading]
  for season in ranked {
    rows.push([season.name] + day_cells(colony, coldest_spell(season).day))
  }

  unicode.format_table(rows, [:left] + List.filled(day_heading.size, unicode.Align.right))
}

// A table for each setup, with a line for each date of the record, or else for each row of the
// tally, warmest first.
pub fn every_day(colony: Colony, ranked: [Season]) -> Text {
  tables = ranked.map(season => {
    rows = if season.first_date is none {
      tally_rows(colony, season)
    } else {
      dated_rows(colony, season)
    }

    alignments = List.filled(rows[0].size, unicode.Align.right)
    "Each day with {season.name}\n{unicode.format_table(rows, alignments)}"
  })

  tables.join("\n")
}

fn tally_rows(colony: Colony, season: Season) -> List<List<Text>> {
  heading: List<Text> = ["Out °C", "Days"]
  var rows: List<List<Text>> = [heading + day_heading + water_heading]
  for spell in season.spells_that_came().sorted_by(spell => -spell.outdoor_c) {
    weather: List<Text> = [degrees(spell.outdoor_c), "{spell.days}"]
    rows.push(weather + day_cells(colony, spell.day) + water_cells(spell.day))
  }

  rows
}

fn dated_rows(colony: Colony, season: Season) -> List<List<Text>> {
  heading: List<Text> = ["Date", "Out °C"]
  stores_heading: List<Text> = if season.ledger is none { [] } else { ["Left kg"] }
  var rows: List<List<Text>> = [heading + day_heading + water_heading + stores_heading]
  days_fed = season.ledger?.runs_out() else season.spells.size
  for index, spell in season.spells {
    date = season.date_of(index) else panic("the season is a record's")
    weather: List<Text> = ["{date}", degrees(spell.outdoor_c)]
    var row = weather + day_cells(colony, spell.day) + water_cells(spell.day)
    if season.ledger is some(ledger) {
      row.push(if index < days_fed { kg_text(ledger.left[index]) } else { "-" })
    }

    rows.push(row)
  }

  rows
}

fn grams_a_day(kg_per_second: F64) -> F64 { kg_per_second * 1000.0 * seconds_a_day }

fn day_water(day: Day, surface: Surface) -> Text {
  water = day.water_kg_s(surface)
  if water > 0.0 { water_amount(grams_a_day(water), 1) } else { "dry" }
}

const water_heading: List<Text> = ["Ceiling g", "Walls g", "Floor g"]

fn water_cells(day: Day) -> List<Text> { Surface.all.map(surface => day_water(day, surface)) }

const day_heading: List<Text> = [
  "Cluster",
  "Radius cm",
  "Packed",
  "Hive °C",
  "Humidity",
  "Air L/min",
  "Heat W",
  "Honey g",
]

fn day_cells(colony: Colony, day: Day) -> List<Text> {
  packing = day.cluster.bees_per_cm3
  [
    day.cluster.state.name,
    (colony.radius_m(packing) * 100.0).to_fixed(1),
    "{(packing / colony.tightest_bees_per_cm3 * 100.0).to_fixed(0)}%",
    degrees(day.inside_c),
    "{air.relative_percent(day.inside_c, day.humidity).to_fixed(0)}%",
    day.litres_a_minute().to_fixed(1),
    day.cluster.heat_w.to_fixed(1),
    grams_a_day(honey.kg_per_second(day.cluster.heat_w)).to_fixed(0),
  ]
}
