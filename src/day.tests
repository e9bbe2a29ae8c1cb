import ./hive { Layer }
import ./samples { bare, foam_box, foam_lid, foam_walls, wintering_with }

fn at(outdoor_c: OutdoorTemperature) -> Weather { Weather { outdoor_c, humidity_percent: 80.0 } }

// Audits the day from outside the hive, which the solver never does: all the honey's energy and
// water must leave through the shell or the vents, or stay as condensation.
fn expect_balanced(wintering: Wintering, weather: Weather) {
  day = wintering.solve(weather)
  air_kg_s = day.airflow_m3_s * 101_325.0 / (287.05 * (day.inside_c + 273.15))
  outdoor_humidity = air.reported_humidity(weather.outdoor_c, weather.humidity_percent)
  vented = air_kg_s * (day.humidity - outdoor_humidity)
  collected = Surface.all.sum(surface => day.water_kg_s(surface))

  // A microwatt, or a tenth of a milligram a day, is allowed for a tiny colony in a gale.
  water = day.cluster.heat_w / 12.7e6 * 0.67
  expect (vented + collected).is_near(water, water * 1e-6 + 1e-12)

  var heat_out = air_kg_s * 1005.0 * (day.inside_c - weather.outdoor_c) + vented * 2.5e6
  for (surface, uptake) in [
    (Surface.ceiling, day.ceiling),
    (Surface.walls, day.walls),
    (Surface.floor, day.floor),
  ] {
    panel = wintering.hive.panel(wintering.setup, surface)
    heat_out += panel.area_m2 * (uptake.surface_c - weather.outdoor_c) / (panel.resistance + 0.04)
    expect (uptake.water_kg_s > 0.0) == (air.saturation(uptake.surface_c) < day.humidity)
  }

  expect heat_out.is_near(day.cluster.heat_w, day.cluster.heat_w * 1e-6 + 1e-6)
  expect day.cluster == wintering.colony.cluster_in(day.inside_c)
  expect weather.outdoor_c <= day.inside_c <= 35.0
  expect 0.0 < day.humidity <= air.saturation(day.inside_c)
  expect day.fog_kg_s >= 0.0
}

test "heat and water balance in any hive and any weather" (wintering: Wintering, weather: Weather) {
  expect_balanced(wintering, weather)
}

test "heat and water balance in ordinary hives" {
  setup = Setup { ..each(bare, foam_lid, foam_walls, foam_box), top_vent_cm2: each(0.0, 5.0) }
  for degrees in -60..=30 by 3 { expect_balanced(wintering_with(setup), at(F64(degrees))) }
}

// These figures come from a separate calculation, by plain bisection.
test "a bare hive at ten below" {
  day = wintering_with(bare).solve(at(-10.0))
  expect day.cluster.state == :tight
  expect day.inside_c.is_near(-3.3, 0.1)
  expect day.cluster.heat_w.is_near(14.1, 0.1)
  expect (day.airflow_m3_s * 60_000.0).is_near(1.6, 0.1)
  expect (day.water_kg_s(:ceiling) * 86_400_000.0).is_near(7.6, 0.3)
  expect (day.water_kg_s(:walls) * 86_400_000.0).is_near(48.9, 0.3)
  expect (day.water_kg_s(:floor) * 86_400_000.0).is_near(5.4, 0.3)
}

test "water goes to whichever of the ceiling and the walls is left bare" {
  lid = wintering_with(foam_lid).solve(at(-10.0))
  expect lid.water_kg_s(:ceiling) == 0.0 and lid.water_kg_s(:walls) > 0.0
  walls = wintering_with(foam_walls).solve(at(-10.0))
  expect walls.water_kg_s(:ceiling) > 0.0 and walls.water_kg_s(:walls) == 0.0
}

test "a top vent dries the hive, and costs heat" {
  closed = wintering_with(bare).solve(at(0.0))
  vented = wintering_with(Setup { ..bare, entrance_cm2: 30.0, top_vent_cm2: 10.0 }).solve(at(0.0))
  expect closed.water_kg_s(:walls) > 0.0
  expect Surface.all.all(surface => vented.water_kg_s(surface) == 0.0)
  expect vented.cluster.heat_w > closed.cluster.heat_w
}

test "in deep cold the air saturates, and fog settles on the floor" {
  day = wintering_with(bare).solve(at(-40.0))
  expect day.cluster.state == :beyond
  expect day.fog_kg_s > 0.0
  expect day.water_kg_s(:floor) > day.floor.water_kg_s
}

test "bees fan a wrapped hive on a warm day" {
  wintering = wintering_with(foam_box)
  day = wintering.solve(at(28.0))
  expect day.inside_c == 35.0
  expect day.airflow_m3_s > 2.0 * wintering.hive.draft_m3_s(foam_box, 35.0, 28.0)
}

test "neither a milder day nor more insulation ever costs heat" {
  setup = each(bare, foam_lid, foam_walls, foam_box)
  wrapped = Setup { ..setup, walls: setup.walls + [Layer { mm: 5.0, material: :wool }] }
  for degrees in -60..30 by 3 {
    heat = wintering_with(setup).solve(at(F64(degrees))).cluster.heat_w
    expect wintering_with(setup).solve(at(F64(degrees + 3))).cluster.heat_w <= heat
    expect wintering_with(wrapped).solve(at(F64(degrees))).cluster.heat_w <= heat
  }
}
