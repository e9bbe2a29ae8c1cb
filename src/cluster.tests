// 1.65 kg of bees, which make 6.6 W at rest and 33 W at most. Their tightest ball is 7.5 litres,
// with a radius of 12.14 cm, and loses 0.9265 W for each degree.
const colony = Colony { bees: 15_000 }

type AirTemperature = F64 where -60.0 <= it <= 35.0

test "in warm air the ball is at its loosest" {
  cluster = colony.cluster_in(each(8.0, 10.0, 30.0))
  expect cluster.state == :loose
  expect cluster.bees_per_cm3 == 0.7
  expect cluster.heat_w.is_near(6.6, 1e-9)
}

test "in cool air it shrinks, and makes no more heat" {
  cluster = colony.cluster_in(5.0)
  expect cluster.state == :loose
  expect colony.radius_m(cluster.bees_per_cm3).is_near(0.1350, 0.0001)
  expect cluster.heat_w.is_near(6.6, 1e-9)
}

test "in cold air it stops at the limit, and makes more heat" {
  cluster = colony.cluster_in(-10.0)
  expect cluster.state == :tight
  expect colony.radius_m(cluster.bees_per_cm3).is_near(0.1214, 0.0001)
  expect cluster.heat_w.is_near(21.35, 0.01)
}

test "the state changes where the heat needed passes the resting heat and the maximum" {
  expect colony.cluster_in(3.83).state == :loose
  expect colony.cluster_in(3.80).state == :tight
  expect colony.cluster_in(-20.9).state == :tight
  expect colony.cluster_in(-21.0).state == :beyond
  expect colony.cluster_in(-21.0).heat_w.is_near(33.0, 1e-9)
}

// No figure here is a default. 2.5 kg of bees make 7.5 W at rest and 30 W at most. Their tightest
// ball is 8 litres, with a radius of 12.41 cm, and needs 1.337 W for each degree below 8 °C.
const keepers_own = Colony {
  bees: 20_000,
  bee_mass_mg: 125.0,
  resting_w_per_kg: 3.0,
  max_w_per_kg: 12.0,
  loosest_bees_per_cm3: 0.5,
  tightest_bees_per_cm3: 2.5,
  mantle_c: 8.0,
  mantle_loss_w_per_m2k: 6.0,
}

test "the keeper's own figures decide the state, the radius and the heat" {
  (air_c, state, radius_cm, heat_w) = each(
    (7.0, State.loose, 21.22, 7.5),
    (4.0, State.loose, 14.69, 7.5),
    (2.4, State.loose, 12.42, 7.5),
    (2.38, State.tight, 12.41, 7.51),
    (-14.4, State.tight, 12.41, 29.95),
    (-14.5, State.beyond, 12.41, 30.0),
  )

  cluster = keepers_own.cluster_in(air_c)
  expect cluster.state == state
  expect (keepers_own.radius_m(cluster.bees_per_cm3) * 100.0).is_near(radius_cm, 0.01)
  expect cluster.heat_w.is_near(heat_w, 0.01)
}

// Works back from the ball that was chosen to what it loses, which the code never does.
test "any colony keeps its mantle warm with the least heat, or can't keep it warm" (
  bees: Colony,
  air_c: AirTemperature,
) {
  cluster = bees.cluster_in(air_c)
  area_m2 = (36.0 * pi * (F64(bees.bees) / cluster.bees_per_cm3).powi(2)).cbrt() / 1e4
  lost_w = bees.mantle_loss_w_per_m2k * area_m2 * (bees.mantle_c - air_c)
  warming_w = cluster.heat_w * (1.0 - 0.67 * 2.5 / 12.7)
  is_even = lost_w.is_near(warming_w, warming_w * 1e-9)

  w_per_kg = cluster.heat_w / (F64(bees.bees) * bees.bee_mass_mg * 1e-6)
  match cluster.state {
    :loose => {
      expect w_per_kg.is_near(bees.resting_w_per_kg, 1e-9)
      expect is_even or (lost_w < warming_w and cluster.bees_per_cm3 == bees.loosest_bees_per_cm3)
    }
    :tight => {
      expect bees.resting_w_per_kg - 1e-9 < w_per_kg < bees.max_w_per_kg + 1e-9
      expect is_even
    }
    :beyond => {
      expect w_per_kg.is_near(bees.max_w_per_kg, 1e-9)
      expect is_even or lost_w > warming_w
    }
  }
}

test "colder air never means a larger ball or less heat" (
  bees: Colony,
  a: AirTemperature,
  b: AirTemperature,
) {
  colder = bees.cluster_in(min(a, b))
  warmer = bees.cluster_in(max(a, b))
  expect colder.bees_per_cm3 >= warmer.bees_per_cm3
  expect colder.heat_w >= warmer.heat_w
}

test "a ball of the given radius holds the bees within the limit" (
  bees: Colony,
  air_c: AirTemperature,
) {
  radius_cm = bees.radius_m(bees.cluster_in(air_c).bees_per_cm3) * 100.0
  room = 4.0 / 3.0 * pi * radius_cm.powi(3) * bees.tightest_bees_per_cm3
  expect F64(bees.bees) <= room * (1.0 + 1e-12)
}
