import ./hive { Setup }
import ./samples { bare, foam_lid, wintering_with }

fn row(outdoor_c: OutdoorTemperature, days: DayCount) -> TallyRow { TallyRow { outdoor_c, days } }

test "each day goes to the state of its temperature, however the tally is ordered" {
  tally = [row(-10.0, 20), row(10.0, 7), row(-45.0, 2), row(-10.0, 5)]
  season = solve(wintering_with(bare), tally)
  expect State.all.map(state => season.days_in(state)) == [7, 25, 2]
}

test "honey and water add up over the days" {
  // A loose cluster makes 6.6 W, and one that's beyond its capacity 33 W.
  season = solve(wintering_with(bare), [row(10.0, 100), row(-45.0, 2)])
  expect season.honey_kg().is_near((6.6 * 100.0 + 33.0 * 2.0) * 86_400.0 / 12.7e6, 1e-9)

  // At ten below, the walls collect 48.9 g a day.
  expect solve(wintering_with(bare), [row(-10.0, 100)]).water_kg(:walls).is_near(4.89, 0.03)
}

test "with a price, the total is the setup's cost and all the season's honey" {
  // A loose cluster burns 4.4901 kg in 100 days, and the stores don't limit what's paid for.
  tally = [row(10.0, 100)]
  wrapped = wintering_with(Setup { ..bare, cost: 2.5 })
  expect solve(wrapped, tally, given: [0], price_per_kg: 1000.0).total_cost == 449_258
  expect solve(wintering_with(bare), tally, price_per_kg: 1000.0).total_cost == 449_008
  expect solve(wrapped, tally, price_per_kg: 0.0).total_cost == 250
  expect solve(wintering_with(bare), tally).total_cost is none
}

test "only the days that wet a surface count for it" {
  season = solve(wintering_with(bare), [row(10.0, 7), row(-10.0, 20)])
  expect season.wet_days(:ceiling) == 20
  expect season.wet_days(:walls) == 27
}

test "a temperature that never came doesn't kill the colony or wet the ceiling" {
  season = solve(wintering_with(foam_lid), [row(0.0, 10), row(-60.0, 0)])
  expect season.days_in(:beyond) == 0
  expect season.wet_days(:ceiling) == 0
}

test "damp weather leaves more water in the hive" {
  water_kg = [20.0, 100.0].map(humidity_percent => {
    solve(wintering_with(bare), [TallyRow { ..row(5.0, 10), humidity_percent }]).water_kg(:walls)
  })

  expect water_kg[0] < water_kg[1]
}

test "a wide-open hive in freezing fog collects less water than its honey gives off" {
  open = Setup { ..bare, entrance_cm2: 2000.0, top_vent_cm2: 2000.0 }
  season = solve(wintering_with(open), [TallyRow { ..row(-10.0, 15), humidity_percent: 100.0 }])
  expect Surface.all.sum(surface => season.water_kg(surface)) < season.honey_kg() * 0.67
}
