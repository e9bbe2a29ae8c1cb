import ./hive { Layer }
import ./samples { bare, foam_box, foam_lid, foam_walls, wintering_with }

fn at(outdoor_c: OutdoorTemperature) -> Weather { Weather { outdoor_c, humidity_percent: 80.0 } }

// A weather report's share is of the pressure over water, but freezing air holds no more than it
// does over ice. This uses none of the code's helpers.
fn plain_outdoor_humidity(weather: Weather) -> F64 {
  celsius = weather.outdoor_c
  reported_pa = weather.humidity_percent * 6.112 * (17.62 * celsius / (243.12 + celsius)).exp()
  reported = 0.622 * reported_pa / (101_325.0 - reported_pa)
  if celsius < 0.0 and reported > plain_saturation(celsius) { return plain_saturation(celsius) }
  reported
}

// Audits the day from outside the hive, which the solver never does: all the honey's energy and
// water must leave through the shell or the vents, or stay as condensation.
fn expect_balanced(wintering: Wintering, weather: Weather) {
  day = wintering.solve(weather)
  air_kg_s = day.airflow_m3_s * 101_325.0 / (287.05 * (day.inside_c + 273.15))
  vented = air_kg_s * (day.humidity - plain_outdoor_humidity(weather))
  collected = Surface.all.sum(surface => day.water_kg_s(surface))

  // A microwatt, or a tenth of a milligram a day, is allowed for a tiny colony in a gale.
  water = day.cluster.heat_w / 12.7e6 * 0.67
  expect (vented + collected).is_near(water, water * 1e-6 + 1e-12)

  var heat_out = air_kg_s * 1005.0 * (day.inside_c - weather.outdoor_c) + vented * 2.5e6
  for (surface, uptake) in [
    (Surface.ceiling, day.ceiling),
    (Surface.walls, day.walls),
    (Surface.floor, day.floor),
  ] {
    panel = wintering.hive.panel(wintering.setup, surface)
    heat_out += panel.area_m2 * (uptake.surface_c - weather.outdoor_c) / (panel.resistance + 0.04)
    expect (uptake.water_kg_s > 0.0) == (air.saturation(uptake.surface_c) < day.humidity)
  }

  expect heat_out.is_near(day.cluster.heat_w, day.cluster.heat_w * 1e-6 + 1e-6)
  expect day.cluster == wintering.colony.cluster_in(day.inside_c)
  expect weather.outdoor_c <= day.inside_c <= 35.0
  expect 0.0 < day.humidity <= air.saturation(day.inside_c)
  expect day.fog_kg_s >= 0.0
}

test "heat and water balance in any hive and any weather" (wintering: Wintering, weather: Weather) {
  expect_balanced(wintering, weather)
}

test "heat and water balance in ordinary hives" {
  setup = Setup { ..each(bare, foam_lid, foam_walls, foam_box), top_vent_cm2: each(0.0, 5.0) }
  for degrees in -60..=30 by 3 { expect_balanced(wintering_with(setup), at(F64(degrees))) }
}

// The audit above lets the draft bring water in as well as take it out, and this doesn't.
fn expect_only_honey_water(wintering: Wintering, weather: Weather) {
  day = wintering.solve(weather)
  collected = Surface.all.sum(surface => day.water_kg_s(surface))
  expect collected <= day.cluster.heat_w / 12.7e6 * 0.67
}

test "no hive collects more water than its honey gives off" (
  wintering: Wintering,
  weather: Weather,
) {
  expect_only_honey_water(wintering, weather)
  expect_only_honey_water(wintering, Weather { ..weather, humidity_percent: 100.0 })
}

test "no ordinary hive collects more water than its honey gives off, however open it is" {
  (entrance_cm2, top_vent_cm2) = each((0.5, 0.0), (100.0, 60.0), (2000.0, 2000.0))
  wintering = wintering_with(Setup { ..each(bare, foam_box), entrance_cm2, top_vent_cm2 })
  humidity_percent = each(80.0, 100.0)
  for degrees in -60..=30 by 3 {
    expect_only_honey_water(wintering, Weather { outdoor_c: F64(degrees), humidity_percent })
  }
}

// Here the draft takes almost nothing, so the solver's own error could tip the total over.
test "a huge, still hive collects no more water than a tiny colony's honey gives off" {
  colony = Colony { bees: 100, bee_mass_mg: 50.0, resting_w_per_kg: 0.1, max_w_per_kg: 0.1 }
  size = each(50.0, 200.0)
  walls = Layer { mm: each(0.1, 500.0), w_per_mk: each(0.005, 250.0) }
  hive = Hive { width_cm: size, depth_cm: size, height_cm: size, walls, wind_m_s: 0.0 }
  wintering = Wintering { colony, hive, setup: Setup { ..bare, entrance_cm2: 0.5 } }
  for degrees in -60..=30 by 3 {
    expect_only_honey_water(wintering, Weather { outdoor_c: F64(degrees), humidity_percent: 100.0 })
  }
}

// The audit would also pass if a flow were wrong and the rest balanced around it. So each is also
// checked against its own law, written out here with none of the solver's helpers or constants.
fn plain_saturation(celsius: F64) -> F64 {
  (slope, offset) = if celsius < 0.0 { (22.46, 272.62) } else { (17.62, 243.12) }
  0.622 / (101_325.0 / 611.2 * (-slope * celsius / (offset + celsius)).exp() - 1.0)
}

fn plain_draft_m3_s(hive: Hive, setup: Setup, inside_c: F64, outdoor_c: F64) -> F64 {
  lift = 9.81 * (inside_c - outdoor_c) / (inside_c + 273.15)
  wind = hive.wind_m_s
  exchange_cm2_m_s = setup.entrance_cm2 * (0.0004 * lift + 0.000625 * wind * wind).sqrt()
  if setup.top_vent_cm2 == 0.0 { return exchange_cm2_m_s / 1e4 }

  opening_cm2 = 1.0 / (setup.entrance_cm2.powi(-2) + setup.top_vent_cm2.powi(-2)).sqrt()
  speed = (0.02 * hive.height_cm * lift + 0.3 * wind * wind).sqrt()
  (0.6 * opening_cm2 * speed + exchange_cm2_m_s) / 1e4
}

fn expect_lawful(wintering: Wintering, weather: Weather) {
  day = wintering.solve(weather)
  hive = wintering.hive
  draft = plain_draft_m3_s(hive, wintering.setup, day.inside_c, weather.outdoor_c)
  if day.inside_c < 35.0 {
    expect day.airflow_m3_s.is_near(draft, draft * 1e-9)
  } else {
    expect day.airflow_m3_s >= draft * (1.0 - 1e-9)
  }

  if day.fog_kg_s > 0.0 {
    expect day.humidity.is_near(plain_saturation(day.inside_c), 1e-12)
  }

  lid_m2 = hive.width_cm * hive.depth_cm / 1e4
  walls_m2 = (hive.width_cm + hive.depth_cm) * hive.height_cm / 5e3
  for (uptake, w_per_k) in [
    (day.ceiling, 5.0 * lid_m2),
    (day.walls, 2.5 * walls_m2),
    (day.floor, 0.7 * lid_m2),
  ] {
    expect uptake.heat_w.is_near(w_per_k * (day.inside_c - uptake.surface_c), 1e-9)
    excess = max(day.humidity - plain_saturation(uptake.surface_c), 0.0)
    expect uptake.water_kg_s.is_near(w_per_k / 1005.0 * excess, 1e-15)
  }
}

test "the draft and each surface follow their laws in any hive" (
  wintering: Wintering,
  weather: Weather,
) {
  expect_lawful(wintering, weather)
}

test "the draft and each surface follow their laws in ordinary hives" {
  setup = Setup { ..each(bare, foam_lid, foam_walls, foam_box), top_vent_cm2: each(0.0, 5.0) }
  for degrees in -60..=30 by 3 { expect_lawful(wintering_with(setup), at(F64(degrees))) }
}

// These figures come from a separate calculation, by plain bisection.
test "a bare hive at ten below" {
  day = wintering_with(bare).solve(at(-10.0))
  expect day.cluster.state == :tight
  expect day.inside_c.is_near(-3.3, 0.1)
  expect day.cluster.heat_w.is_near(14.1, 0.1)
  expect (day.airflow_m3_s * 60_000.0).is_near(1.6, 0.1)
  expect (day.water_kg_s(:ceiling) * 86_400_000.0).is_near(7.6, 0.3)
  expect (day.water_kg_s(:walls) * 86_400_000.0).is_near(48.9, 0.3)
  expect (day.water_kg_s(:floor) * 86_400_000.0).is_near(5.4, 0.3)
}

test "water goes to whichever of the ceiling and the walls is left bare" {
  lid = wintering_with(foam_lid).solve(at(-10.0))
  expect lid.water_kg_s(:ceiling) == 0.0 and lid.water_kg_s(:walls) > 0.0
  walls = wintering_with(foam_walls).solve(at(-10.0))
  expect walls.water_kg_s(:ceiling) > 0.0 and walls.water_kg_s(:walls) == 0.0
}

test "a top vent dries the hive, and costs heat" {
  closed = wintering_with(bare).solve(at(0.0))
  vented = wintering_with(Setup { ..bare, entrance_cm2: 30.0, top_vent_cm2: 10.0 }).solve(at(0.0))
  expect closed.water_kg_s(:walls) > 0.0
  expect Surface.all.all(surface => vented.water_kg_s(surface) == 0.0)
  expect vented.cluster.heat_w > closed.cluster.heat_w
}

test "in deep cold the air saturates, and fog settles on the floor" {
  day = wintering_with(bare).solve(at(-40.0))
  expect day.cluster.state == :beyond
  expect day.fog_kg_s > 0.0
  expect day.water_kg_s(:floor) > day.floor.water_kg_s
}

test "bees fan a wrapped hive on a warm day" {
  wintering = wintering_with(foam_box)
  day = wintering.solve(at(28.0))
  expect day.inside_c == 35.0
  expect day.airflow_m3_s > 2.0 * wintering.hive.draft_m3_s(foam_box, 35.0, 28.0)
}

test "neither a milder day nor more insulation ever costs heat" {
  setup = each(bare, foam_lid, foam_walls, foam_box)
  wrapped = Setup { ..setup, walls: setup.walls + [Layer { mm: 5.0, material: :wool }] }
  for degrees in -60..30 by 3 {
    heat = wintering_with(setup).solve(at(F64(degrees))).cluster.heat_w
    expect wintering_with(setup).solve(at(F64(degrees + 3))).cluster.heat_w <= heat
    expect wintering_with(wrapped).solve(at(F64(degrees))).cluster.heat_w <= heat
  }
}
