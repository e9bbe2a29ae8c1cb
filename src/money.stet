// What a setup costs the keeper, in whatever money they use.

pub type Money = F64 where 0.0 <= it <= 1_000_000.0

// Hundredths of the keeper's money. A total is both printed and compared in these, so two totals
// tie just when they print the same.
pub type Cents = Int

pub fn total_cost(cost: Money, price_per_kg: Money, honey_kg: F64) -> Cents {
  ((cost + price_per_kg * honey_kg) * 100.0).round().to_int()
    else panic("a season's honey is a finite amount")
}

test "a total is rounded once, to the nearest hundredth" {
  expect total_cost(6.0, 8.0, 9.9891) == 8591
  expect total_cost(0.004, 1.0, 0.004) == 1
  expect total_cost(5.004, 0.0, 9.0) == 500
  expect total_cost(5.006, 0.0, 9.0) == 501
  expect total_cost(1e6, 1e6, 30_000.0) == 3_000_100_000_000
}
