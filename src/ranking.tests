import ./samples { dry, spell, wet }

fn ranked_names(seasons: [Season]) -> Text { rank(seasons).map(season => season.name).join(", ") }

test "survival comes first, then a dry ceiling, and then honey" {
  seasons = [
    Season { name: "dies often", spells: [spell(9, :beyond, dry, 1.0)] },
    Season { name: "dies wet", spells: [spell(1, :beyond, wet, 1.0)] },
    Season { name: "dies dry", spells: [spell(1, :beyond, dry, 2.0)] },
    Season { name: "drips once", spells: [spell(8, :loose, dry, 5.0), spell(1, :tight, wet, 5.0)] },
    Season { name: "hungry", spells: [spell(9, :tight, dry, 30.0)] },
    Season { name: "thrifty", spells: [spell(9, :tight, dry, 20.0), spell(0, :beyond, wet, 9.0)] },
  ]

  expected = "thrifty, hungry, drips once, dies dry, dies wet, dies often"
  expect ranked_names(seasons) == expected
  expect ranked_names(seasons.reversed()) == expected
}

test "setups that tie to the gram keep the keeper's order" {
  seasons = [
    Season { name: "z", spells: [spell(9, :loose, dry, 5.000001)] },
    Season { name: "a", spells: [spell(9, :loose, dry, 5.0)] },
  ]

  expect ranked_names(seasons) == "z, a"
}
