// Writes the comparison out for the keeper. Every table keeps the order of the ranking.
import unicode
import ./cluster { Colony }
import ./day_tables
import ./figures { kg_text, two_places, water_amount }
import ./hazards
import ./hive { Hive }
import ./ranking { is_dripping, is_starving, is_survivable }
import ./record { Record }
import ./season { Season, assumed_humidity_percent }
import ./stores { Ledger }
import ./surface { Surface }

// `ranked` has at least one season, and the best is first.
pub fn summary(colony: Colony, hive: Hive, ranked: [Season], record: Record?) -> Text {
  claim result.starts_with(
    advice(ranked[0])
      + fit_note(colony, hive)
      + ranked.map(season => air_note(season)).join("")
      + record_line(record)
      + "\n"
  )

  var tables: List<Text> = [ranking_table(ranked)]
  if ranked[0].ledger is not none { tables.push(stores_table(ranked)) }
  tables += [condensation_table(ranked), day_tables.coldest_day(colony, ranked)]
  notes = fit_note(colony, hive) + ranked.map(season => air_note(season)).join("")
  "{advice(ranked[0])}{notes}{record_line(record)}\n{tables.join("\n")}"
}

fn advice(best: Season) -> Text {
  if best.days_in(:beyond) > 0 {
    return "No setup is survivable: each has days beyond the bees' capacity.\n"
  }

  if best.ledger is some(ledger) and ledger.runs_out() is some(index) {
    deadline = if best.date_of(index) is some(date) { " by {date}" } else { "" }
    return "No setup is survivable without feeding. Best if fed: {best.name}. "
      + "It needs {short_kg_text(ledger)} kg more{deadline}.\n"
  }

  ceiling = if is_dripping(best) {
    ", but every survivable setup drips"
  } else {
    " and keeps the ceiling dry"
  }

  cost = if best.total_cost is some(total) { " Total cost: {two_places(total)}." } else { "" }
  "Best: {best.name}. It burns {best.honey_kg().to_fixed(2)} kg of honey{ceiling}.{cost}\n"
}

fn short_kg_text(ledger: Ledger) -> Text { two_places(ledger.short_hundredths()) }

fn fit_note(colony: Colony, hive: Hive) -> Text {
  claim if hazards.is_too_narrow(hive, colony) {
    result.starts_with("Note: the tightest ball is ")
  } else {
    result.is_empty()
  }

  if not hazards.squeezes_the_ball(hive, colony) { return "" }
  "Note: the tightest ball is {colony.tightest_width_cm().to_fixed(1)} cm across, "
    + "and the hive allows {hive.least_side_cm().to_fixed(1)} cm. Real bees may burn more honey.\n"
}

fn air_note(season: Season) -> Text {
  claim if hazards.is_ever_short_of_air(season) {
    result.starts_with("Note: {season.name} lets in too little air.")
  } else {
    result.is_empty()
  }

  if not hazards.lets_in_too_little_air(season) { return "" }
  "Note: {season.name} lets in too little air. Real bees may suffocate.\n"
}

// A record that was cut short or has a misnamed column is still valid, so this says what was read.
fn record_line(given: Record?) -> Text {
  record = given else return ""
  assumed = if record.assumed_humidity_days == 0 {
    ""
  } else {
    " Humidity is taken as {assumed_humidity_percent}% "
      + "on {record.assumed_humidity_days.with_noun("day")}."
  }

  "Record: {record.first_date} to {record.last_date()}, {record.tally.size.with_noun("day")}."
    + "{assumed}\n"
}

fn verdict(season: Season) -> Str {
  claim result.starts_with("not survivable") == not ranking.survives(season)
  claim result.ends_with("drips") == ranking.drips(season)
  claim result.starts_with("not survivable, starves") == ranking.starves(season)

  match (is_survivable(season), is_starving(season), is_dripping(season)) {
    (true, _, false) => "dry ceiling"
    (true, _, true) => "drips"
    (false, false, false) => "not survivable"
    (false, false, true) => "not survivable, drips"
    (false, true, false) => "not survivable, starves"
    (false, true, true) => "not survivable, starves, drips"
  }
}

table RankingColumn | heading: Str      | alignment: unicode.Align {
  place             | ""                | :right
  setup             | "Setup"           | :left
  honey             | "Honey kg"        | :right
  total_cost        | "Total cost"      | :right
  loose             | "Loose days"      | :right
  tight             | "Tight days"      | :right
  beyond            | "Beyond capacity" | :right
  verdict           | "Verdict"         | :left
}

fn RankingColumn.cell(self, place: Int, season: Season) -> Text {
  match self {
    :place => "{place}"
    :setup => season.name
    :honey => season.honey_kg().to_fixed(2)
    :total_cost => two_places(season.total_cost else panic("every season has the plan's price"))
    :loose => "{season.days_in(:loose)}"
    :tight => "{season.days_in(:tight)}"
    :beyond => "{season.days_in(:beyond)}"
    :verdict => verdict(season)
  }
}

fn ranking_table(ranked: [Season]) -> Text {
  has_price = ranked[0].total_cost is not none
  columns = RankingColumn.all.filter(column => has_price or column is not :total_cost)
  var rows: List<List<Text>> = [columns.map(column => "{column.heading}")]
  for index, season in ranked {
    rows.push(columns.map(column => column.cell(index + 1, season)))
  }

  unicode.format_table(rows, columns.map(column => column.alignment))
}

fn stores_row(season: Season) -> List<Text> {
  ledger = season.ledger else panic("every season has the plan's stores")
  if ledger.runs_out() is some(index) {
    when = if season.date_of(index) is some(date) { "{date}" } else { "in the season" }
    return [season.name, "-", "-", short_kg_text(ledger), when]
  }

  left = ledger.left.last() else panic("a season has a day")
  [season.name, kg_text(ledger.lowest()), kg_text(left), short_kg_text(ledger), "never"]
}

fn stores_table(ranked: [Season]) -> Text {
  var rows: List<List<Text>> = [["Stores", "Lowest kg", "Left kg", "Short kg", "Runs out"]]
  for season in ranked { rows.push(stores_row(season)) }

  unicode.format_table(rows, [:left, :right, :right, :right, :left])
    + "Brood isn't counted, so real bees need more.\n"
}

fn season_water(season: Season, surface: Surface) -> Text {
  days = season.wet_days(surface)
  if days == 0 { return "dry" }
  "{water_amount(season.water_kg(surface), 2)} kg in {days.with_noun("day")}"
}

fn condensation_table(ranked: [Season]) -> Text {
  var rows: List<List<Text>> = [["Condensation", "Ceiling", "Walls", "Floor"]]
  for season in ranked {
    rows.push([season.name] + Surface.all.map(surface => season_water(season, surface)))
  }

  unicode.format_table(rows, [])
}
