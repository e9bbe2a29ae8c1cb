const box = Hive {
  width_cm: 40.0,
  depth_cm: 50.0,
  height_cm: 60.0,
  walls: Layer { mm: 24.0, material: :softwood },
  floor: Layer { mm: 10.0, w_per_mk: 0.1 },
  wind_m_s: 0.0,
}

const bare = Setup { name: "bare", entrance_cm2: 10.0 }

test "a panel has the hive's own layer and the setup's" {
  foam = Layer { mm: 30.0, material: :xps }
  setup = Setup { ..bare, ceiling: [foam, foam, foam], walls: [foam, foam], floor: [foam] }
  (surface, area_m2, resistance) =
    each((Surface.ceiling, 0.2, 3.2), (Surface.walls, 1.08, 2.2), (Surface.floor, 0.2, 1.1))

  expect box.panel(setup, surface).area_m2.is_near(area_m2, 1e-9)
  expect box.panel(setup, surface).resistance.is_near(resistance, 1e-9)
}

test "a hive's own ceiling takes the place of its wall" {
  lidded = Hive { ..box, ceiling: Layer { mm: 36.0, material: :eps } }
  expect lidded.panel(bare, :ceiling).resistance.is_near(1.0, 1e-9)
}

test "each material insulates as building tables say, here for 100 mm in m² K/W" {
  material = each(Material.all)
  resistance = match material {
    :softwood => 0.833
    :plywood => 0.769
    :eps => 2.778
    :xps => 3.333
    :polyiso => 4.0
    :wool => 2.5
    :cork => 2.222
    :shavings => 1.429
    :straw => 1.667
  }

  expect Layer { mm: 100.0, material }.resistance().is_near(resistance, 0.001)
}

test "a floor that isn't given is like the walls, and not like the ceiling" {
  lidded = Hive { ..box, ceiling: Layer { mm: 36.0, material: :eps }, floor: none }
  expect lidded.panel(bare, :floor).resistance.is_near(0.2, 1e-9)
  expect lidded.panel(bare, :walls).resistance.is_near(0.2, 1e-9)
}

fn litres_a_minute(hive: Hive, top_vent_cm2: VentArea, inside_c: F64) -> F64 {
  hive.draft_m3_s(Setup { ..bare, top_vent_cm2 }, inside_c, 0.0) * 60_000.0
}

test "still air that's as cold inside as out doesn't move" {
  expect litres_a_minute(box, 10.0, 0.0) == 0.0
}

test "a top vent turns a warm hive into a chimney, which the entrance limits" {
  expect litres_a_minute(box, 0.0, 10.0).is_near(0.71, 0.01)
  expect litres_a_minute(box, 10.0, 10.0).is_near(17.12, 0.01)
  expect litres_a_minute(box, 2000.0, 10.0).is_near(23.92, 0.01)
}

test "wind moves air through a cold hive" {
  windy = Hive { ..box, wind_m_s: 2.0 }
  expect litres_a_minute(windy, 0.0, 0.0).is_near(3.0, 0.01)
  expect litres_a_minute(windy, 10.0, 0.0).is_near(30.89, 0.01)
}
