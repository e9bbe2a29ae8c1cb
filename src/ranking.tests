import ./cluster { Cluster, State }
import ./day { Day }
import ./season { DayCount, Spell }
import ./surface { Uptake }

const dry = 0.0
const wet = 1e-15

// The walls are always wet, which mustn't count against a setup.
fn spell(days: DayCount, state: State, ceiling_kg_s: F64, heat_w: F64) -> Spell {
  uptake = Uptake { surface_c: 0.0, heat_w: 0.0, water_kg_s: 1e-6 }
  day = Day {
    cluster: Cluster { state, bees_per_cm3: 2.0, heat_w },
    inside_c: 0.0,
    humidity: 0.0,
    airflow_m3_s: 0.0,
    ceiling: Uptake { ..uptake, water_kg_s: ceiling_kg_s },
    walls: uptake,
    floor: uptake,
    fog_kg_s: 0.0,
  }

  Spell { outdoor_c: 0.0, days, day }
}

fn ranked_names(seasons: [Season]) -> Text { rank(seasons).map(season => season.name).join(", ") }

test "survival comes first, then a dry ceiling, and then honey" {
  seasons = [
    Season { name: "dies often", spells: [spell(9, :beyond, dry, 1.0)] },
    Season { name: "dies wet", spells: [spell(1, :beyond, wet, 1.0)] },
    Season { name: "dies dry", spells: [spell(1, :beyond, dry, 2.0)] },
    Season { name: "drips once", spells: [spell(8, :loose, dry, 5.0), spell(1, :tight, wet, 5.0)] },
    Season { name: "hungry", spells: [spell(9, :tight, dry, 30.0)] },
    Season { name: "thrifty", spells: [spell(9, :tight, dry, 20.0), spell(0, :beyond, wet, 9.0)] },
  ]

  expected = "thrifty, hungry, drips once, dies dry, dies wet, dies often"
  expect ranked_names(seasons) == expected
  expect ranked_names(seasons.reversed()) == expected
}

test "setups that tie to the gram keep the keeper's order" {
  seasons = [
    Season { name: "z", spells: [spell(9, :loose, dry, 5.000001)] },
    Season { name: "a", spells: [spell(9, :loose, dry, 5.0)] },
  ]

  expect ranked_names(seasons) == "z, a"
}
