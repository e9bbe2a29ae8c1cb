import ./cluster { State }
import ./samples { expect_order, one_day_season, starved }

fn priced(name: Str, ceiling_kg: F64, total_cost: Cents, state: State = :tight) -> Season {
  Season { ..one_day_season(name, state, ceiling_kg, 10.0), total_cost }
}

test "a cent decides between survivors, and money does nothing for the others" {
  seasons = [
    priced("freezes", 0.0, 0, :beyond),
    starved(priced("starves wet", 0.15, 1)),
    starved(priced("starves dry", 0.0, 2)),
    priced("dear", 0.0, 901),
    priced("cheap", 0.0, 900),
  ]

  expect_order(rank_by_price, seasons, "cheap, dear, starves dry, starves wet, freezes")
}

test "no saving puts a trace on the ceiling above a dry one" {
  expect_order(
    rank_by_price,
    [priced("trace", 1e-9, 0), priced("dry", 0.0, 100_000_000)],
    "dry, trace",
  )
}

test "money decides between dripping ceilings just when they're under 0.1 kg apart" {
  expect_order(rank_by_price, [priced("50 g", 0.05, 9), priced("149 g", 0.149, 1)], "149 g, 50 g")
  expect_order(rank_by_price, [priced("50 g", 0.05, 9), priced("151 g", 0.151, 1)], "50 g, 151 g")
  expect_order(rank_by_price, [priced("50 g", 0.05, 9), priced("149 g", 0.149, 9)], "50 g, 149 g")
}

test "a cheap setup waits only until those that are much drier have their places" {
  seasons = [
    priced("50 g", 0.05, 3),
    priced("110 g", 0.11, 2),
    priced("120 g", 0.12, 4),
    priced("170 g", 0.17, 1),
  ]

  expect_order(rank_by_price, seasons, "110 g, 50 g, 170 g, 120 g")
}

// Small ranges make ties and near misses common. Water is in units of 30 g.
type Small = Int where 0 <= it <= 7
data Drawn { water: Small, cost: Small, is_hungry: Bool, state: State, starves: Bool }
type Field = List<Drawn> where it.size <= 8

fn seasons_of(field: Field) -> List<Season> {
  List.filled_by(field.size, index => {
    drawn = field[index]
    heat_w = if drawn.is_hungry { 20.0 } else { 10.0 }
    unpriced = one_day_season("{index}", drawn.state, F64(drawn.water) * 0.03, heat_w)
    season = Season { ..unpriced, total_cost: drawn.cost }
    if drawn.starves and drawn.is_hungry { starved(season) } else { season }
  })
}

fn breaks_a_drip_rule(above: Season, below: Season) -> Bool {
  is_dripping(above)
    and (not is_dripping(below) or above.water_kg(:ceiling) >= below.water_kg(:ceiling) + 0.1)
}

// Takes the survivors cheapest first, with ties in the order that they'd have without a price, and
// passes over one only while it would break a rule about drips. The others come last.
test "the order matches a plain model" (field: Field) {
  unpriced = ranking.rank_without_price(seasons_of(field))
  var waiting = unpriced.filter(is_survivable).sorted_by(season => season.total_cost else 0)
  var expected = List<Season>()
  while waiting.find_where(a => not waiting.any(b => breaks_a_drip_rule(a, b))) is some(next) {
    expected.push(waiting.remove(next))
  }

  expect rank_by_price(seasons_of(field))
    == expected + unpriced.filter(season => not is_survivable(season))
}

test "raising a setup's cost never moves it up" (field: Field, rise: Small) {
  seasons = seasons_of(field)
  for index, season in seasons {
    var dearer = copy seasons
    dearer[index].total_cost = field[index].cost + rise
    expect place_of(season.name, dearer) >= place_of(season.name, seasons)
  }
}

fn place_of(name: Str, seasons: [Season]) -> Int {
  rank_by_price(seasons).find_where(season => season.name == name) else panic("it's ranked")
}
