// With its two films, this wall has a resistance of 0.4 + 0.56 + 0.04 = 1.
const wall = Panel { surface: :walls, area_m2: 2.0, resistance: 0.56 }

fn with_dew_point(celsius: F64) -> Exposure {
  Exposure { inside_c: 10.0, humidity: air.saturation(celsius), outdoor_c: 0.0 }
}

test "a surface above the dew point stays dry" {
  uptake = wall.uptake(with_dew_point(5.9))
  expect uptake.surface_c.is_near(6.0, 1e-9)
  expect uptake.heat_w.is_near(20.0, 1e-9)
  expect uptake.water_kg_s == 0.0
}

test "a surface below the dew point collects water, which warms it" {
  dew_point = each(6.1, 8.0, 10.0)
  uptake = wall.uptake(with_dew_point(dew_point))
  expect uptake.water_kg_s > 0.0
  expect 6.0 < uptake.surface_c < dew_point
  expect (uptake.heat_w + uptake.water_kg_s * 2.5e6).is_near(2.0 * uptake.surface_c / 0.6, 1e-9)
}

test "insulation keeps a surface dry in the same air" {
  expect Panel { ..wall, resistance: 2.0 }.uptake(with_dew_point(8.0)).water_kg_s == 0.0
}
