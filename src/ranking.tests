import ./cluster { State }
import ./samples { dry, expect_order, just_fed, names_of, one_day_season, spell, starved, wet }

test "survival comes first, then a dry ceiling, and then honey" {
  seasons = [
    Season { name: "dies often", spells: [spell(9, :beyond, dry, 1.0)] },
    Season { name: "dies wet", spells: [spell(1, :beyond, wet, 1.0)] },
    Season { name: "dies dry", spells: [spell(1, :beyond, dry, 2.0)] },
    Season { name: "drips once", spells: [spell(8, :loose, dry, 5.0), spell(1, :tight, wet, 5.0)] },
    Season { name: "hungry", spells: [spell(9, :tight, dry, 30.0)] },
    Season { name: "thrifty", spells: [spell(9, :tight, dry, 20.0), spell(0, :beyond, wet, 9.0)] },
  ]

  expected = "thrifty, hungry, drips once, dies dry, dies wet, dies often"
  expect_order(rank_without_price, seasons, expected)
}

test "setups that tie to the gram keep the keeper's order" {
  seasons = [
    Season { name: "z", spells: [spell(9, :loose, dry, 5.000001)] },
    Season { name: "a", spells: [spell(9, :loose, dry, 5.0)] },
  ]

  expect names_of(rank_without_price(seasons)) == "z, a"
}

test "ceiling water counts in whole steps of 0.1 kg, whether or not the bees survive" {
  state = each(State.tight, State.beyond)
  seasons = [
    one_day_season("soaked", state, 3.17, 5.0),
    one_day_season("140 g", state, 0.14, 10.0),
    one_day_season("101 g", state, 0.101, 11.0),
    one_day_season("99 g", state, 0.099, 20.0),
    one_day_season("40 g", state, 0.04, 21.0),
    one_day_season("3 g", state, 0.003, 22.0),
    one_day_season("dry", state, 0.0, 30.0),
  ]

  expected = "dry, 99 g, 40 g, 3 g, 140 g, 101 g, soaked"
  expect_order(rank_without_price, seasons, expected)
}

// Rounding could only matter at the edge of a step, so this tries the floats around each one.
test "a ceiling with just 0.1 kg more is below the other, though it saves honey" {
  var pairs = 0
  for step in 1..=200 {
    for less in around(F64(step) / 10.0) {
      for more in around(F64(step + 1) / 10.0) {
        wetter = one_day_season("wetter", :tight, more, 5.0)
        drier = one_day_season("drier", :tight, less, 30.0)
        if wetter.water_kg(:ceiling) - drier.water_kg(:ceiling) < 0.1 { continue }
        expect names_of(rank_without_price([wetter, drier])) == "drier, wetter"
        pairs += 1
      }
    }
  }

  expect pairs > 1000
}

fn around(kg: F64) -> List<F64> {
  List.filled_by(5, i => F64.from_bits(kg.bits() + u64(i) - 2))
}

test "not starving comes after days beyond capacity, and before the ceiling and honey" {
  seasons = [
    starved(one_day_season("freezes and starves", :beyond, 0.0, 1.0)),
    just_fed(one_day_season("freezes", :beyond, 3.0, 2.0)),
    starved(one_day_season("starves soaked", :tight, 3.0, 3.0)),
    starved(one_day_season("starves damp", :tight, 0.01, 4.0)),
    starved(one_day_season("starves dry", :tight, 0.0, 5.0)),
    just_fed(one_day_season("soaked", :tight, 9.0, 30.0)),
  ]

  expected = "soaked, starves dry, starves damp, starves soaked, freezes, freezes and starves"
  expect_order(rank_without_price, seasons, expected)
}
