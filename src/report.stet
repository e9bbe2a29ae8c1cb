// Writes the comparison out for the keeper. Every table keeps the order of the ranking.
import unicode
import ./ranking { is_dripping, is_survivable }
import ./season { Season }
import ./surface { Surface }

// `ranked` has at least one season, and the best is first.
pub fn summary(ranked: [Season]) -> Text {
  [advice(ranked[0]), ranking_table(ranked), condensation_table(ranked)].join("\n")
}

fn advice(best: Season) -> Text {
  if not is_survivable(best) {
    return "No setup is survivable: each has days beyond the bees' capacity.\n"
  }

  ceiling = if is_dripping(best) {
    ", but every survivable setup drips"
  } else {
    " and keeps the ceiling dry"
  }

  "Best: {best.name}. It burns {best.honey_kg().to_fixed(2)} kg of honey{ceiling}.\n"
}

fn verdict(season: Season) -> Str {
  match (is_survivable(season), is_dripping(season)) {
    (true, false) => "dry ceiling"
    (true, true) => "drips"
    (false, false) => "not survivable"
    (false, true) => "not survivable, drips"
  }
}

fn ranking_table(ranked: [Season]) -> Text {
  var rows: List<List<Text>> = [
    ["", "Setup", "Honey kg", "Loose days", "Tight days", "Beyond capacity", "Verdict"],
  ]

  for index, season in ranked {
    rows.push([
      "{index + 1}",
      season.name,
      season.honey_kg().to_fixed(2),
      "{season.days_in(:loose)}",
      "{season.days_in(:tight)}",
      "{season.days_in(:beyond)}",
      verdict(season),
    ])
  }

  unicode.format_table(rows, [:right, :left, :right, :right, :right, :right, :left])
}

// A trace of water is enough to drip, so it's never rounded to nothing.
fn water_amount(amount: F64, places: Int) -> Text {
  least = 0.1.powi(places)
  if amount < least { "<{least.to_fixed(places)}" } else { amount.to_fixed(places) }
}

fn season_water(season: Season, surface: Surface) -> Text {
  days = season.wet_days(surface)
  if days == 0 { return "dry" }
  "{water_amount(season.water_kg(surface), 2)} kg in {days.with_noun("day")}"
}

fn condensation_table(ranked: [Season]) -> Text {
  var rows: List<List<Text>> = [["Condensation", "Ceiling", "Walls", "Floor"]]
  for season in ranked {
    rows.push([season.name] + Surface.all.map(surface => season_water(season, surface)))
  }

  unicode.format_table(rows, [])
}
