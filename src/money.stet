// What a setup costs the keeper, in whatever money they use.

pub type Money = F64 where 0.0 <= it <= 1_000_000.0

// Hundredths of the keeper's money. A total is both printed and compared in these, so two totals
// tie just when they print the same.
pub type Cents = Int

pub spec fn is_total(total: Int, cost: F64, price_per_kg: F64, honey_kg: F64) -> Bool {
  ((cost + price_per_kg * honey_kg) * 100.0).round().to_int() == total
}

pub fn total_cost(cost: Money, price_per_kg: Money, honey_kg: F64) -> Cents {
  claim is_total(result, cost, price_per_kg, honey_kg)

  ((cost + price_per_kg * honey_kg) * 100.0).round().to_int()
    else panic("a season's honey is a finite amount")
}

pub proof fn a_higher_cost_never_lowers_the_total(
  cost: Money,
  total: Int,
  higher_cost: Money,
  new_total: Int,
  price_per_kg: F64,
  honey_kg: F64,
) {
  require is_total(total, cost, price_per_kg, honey_kg)
  require is_total(new_total, higher_cost, price_per_kg, honey_kg)
  require cost <= higher_cost

  claim total <= new_total

  honey_cost = price_per_kg * honey_kg
  prove cost + honey_cost <= higher_cost + honey_cost
  prove (cost + honey_cost) * 100.0 <= (higher_cost + honey_cost) * 100.0
  prove ((cost + honey_cost) * 100.0).round() <= ((higher_cost + honey_cost) * 100.0).round()
}

test "a total is rounded once, to the nearest hundredth" {
  expect total_cost(6.0, 8.0, 9.9891) == 8591
  expect total_cost(0.004, 1.0, 0.004) == 1
  expect total_cost(5.004, 0.0, 9.0) == 500
  expect total_cost(5.006, 0.0, 9.0) == 501
  expect total_cost(1e6, 1e6, 30_000.0) == 3_000_100_000_000
}
