const new_year = Date { year: 2027, month: 1, day: 1 }

fn feed(day: Int, honey_kg: Amount) -> Feed {
  Feed { date: new_year.plus_days(day) else panic("a season is short"), honey_kg }
}

fn ledger_of(stores: Stores, burned_kg: [F64]) -> Ledger {
  ledger(stores.given(new_year, burned_kg.size), burned_kg.map(kg => honey.energy_in(kg)))
}

test "feeds come in any order, may share a date, and arrive at the start of their day" {
  stores = Stores { honey_kg: 1.0, feeds: [feed(2, 0.5), feed(0, 2.0), feed(2, 0.25)] }
  expect ledger_of(stores, [2.5, 0.25, 0.5]).left.map(left => honey.kg_holding(left))
    == [0.5, 0.25, 0.5]
}

test "a later feed doesn't save bees that have run out, and the deepest shortfall counts" {
  stores = Stores { honey_kg: 1.0, feeds: [feed(2, 1.0), feed(4, 9.0)] }
  books = ledger_of(stores, [0.5, 0.6, 0.1, 1.501, 0.1])
  expect books.runs_out() == 1
  expect books.short_hundredths() == 71
}

test "ending a day with nothing isn't running out, but a nanogram less is" {
  // As floats, 0.1 + 0.2 is more than 0.3.
  enough = ledger_of(Stores { honey_kg: 0.3 }, [0.1, 0.2])
  expect enough.runs_out() is none and enough.short_hundredths() == 0

  short = ledger_of(Stores { honey_kg: 0.299999999999 }, [0.1, 0.2])
  expect short.runs_out() == 1 and short.short_hundredths() == 1
}

test "a shortfall of whole hundredths isn't rounded up further" {
  for hundredths in 0..=50_000 {
    expect ledger_of(Stores { honey_kg: 0.1 }, [F64(hundredths) / 100.0, 0.1]).short_hundredths()
      == hundredths
  }
}

test "any number of feeds can be added up" {
  stores = Stores { honey_kg: 500.0, feeds: List.filled(99_999, feed(0, 500.0)) }
  expect honey.kg_holding(ledger_of(stores, [0.0]).lowest()).is_near(5e7, 1e-6)
}
