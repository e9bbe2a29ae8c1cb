// 1.65 kg of bees, which make 6.6 W at rest and 33 W at most. Their tightest ball is 7.5 litres,
// with a radius of 12.14 cm, and loses 0.9265 W for each degree.
const colony = Colony { bees: 15_000 }

type AirTemperature = F64 where -60.0 <= it <= 35.0

test "in warm air the ball is at its loosest" {
  cluster = colony.cluster_in(each(8.0, 10.0, 30.0))
  expect cluster.state == :loose
  expect cluster.bees_per_cm3 == 0.7
  expect cluster.heat_w.is_near(6.6, 1e-9)
}

test "in cool air it shrinks, and makes no more heat" {
  cluster = colony.cluster_in(5.0)
  expect cluster.state == :loose
  expect colony.radius_m(cluster.bees_per_cm3).is_near(0.1350, 0.0001)
  expect cluster.heat_w.is_near(6.6, 1e-9)
}

test "in cold air it stops at the limit, and makes more heat" {
  cluster = colony.cluster_in(-10.0)
  expect cluster.state == :tight
  expect colony.radius_m(cluster.bees_per_cm3).is_near(0.1214, 0.0001)
  expect cluster.heat_w.is_near(21.35, 0.01)
}

test "the state changes where the heat needed passes the resting heat and the maximum" {
  expect colony.cluster_in(3.83).state == :loose
  expect colony.cluster_in(3.80).state == :tight
  expect colony.cluster_in(-20.9).state == :tight
  expect colony.cluster_in(-21.0).state == :beyond
  expect colony.cluster_in(-21.0).heat_w.is_near(33.0, 1e-9)
}

test "colder air never means a larger ball or less heat" (
  bees: Colony,
  a: AirTemperature,
  b: AirTemperature,
) {
  colder = bees.cluster_in(min(a, b))
  warmer = bees.cluster_in(max(a, b))
  expect colder.bees_per_cm3 >= warmer.bees_per_cm3
  expect colder.heat_w >= warmer.heat_w
}

test "a ball of the given radius holds the bees within the limit" (
  bees: Colony,
  air_c: AirTemperature,
) {
  radius_cm = bees.radius_m(bees.cluster_in(air_c).bees_per_cm3) * 100.0
  room = 4.0 / 3.0 * pi * radius_cm.powi(3) * bees.tightest_bees_per_cm3
  expect F64(bees.bees) <= room * (1.0 + 1e-12)
}
