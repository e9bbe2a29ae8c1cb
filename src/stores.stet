// The honey that the bees are given, and how much of it is left as the season goes on.
//
// Honey is counted here by its energy, in whole numbers. Sums of floats depend on their order, so
// with those, feeding just what's short could still leave the bees short by a rounding.
import json { Json }
import time { Date }
import ./honey { Energy }

pub type Amount = F64 where 0.0 <= it <= 500.0

// Honey that arrives at the start of its day.
pub data Feed is Json { date: Date, honey_kg: Amount }

pub data Stores is Json { honey_kg: Amount, feeds: List<Feed> = [] }

// All that the bees have been given by each row of the weather. A record has a row for each day
// from its first date. A tally has no dates, and so no feeds.
pub fn Stores.given(self, first_date: Date?, rows: Size) -> List<Energy> {
  List.filled_by(rows, row => {
    honey.energy_in(@honey_kg) + @feeds.sum(feed => {
      if feed.has_arrived(first_date, row) { honey.energy_in(feed.honey_kg) } else { 0 }
    })
  })
}

fn Feed.has_arrived(self, first_date: Date?, row: Int) -> Bool {
  first_date is some(first) and time.days_between(first, @date) <= row
}

// What's left at the end of each row of the weather. It goes on below zero after the bees run out.
pub data Ledger { left: List<Energy> }

// `given` is the total so far at each row, and `burned` is that row's alone.
pub fn ledger(given: [Energy], burned: [Energy]) -> Ledger {
  var left = List<Energy>(), total: Energy = 0
  for row, energy in burned {
    total += energy
    left.push(given[row] - total)
  }

  Ledger { left }
}

// The first row by whose end the bees have burned more than they've been given.
pub fn Ledger.runs_out(self) -> Int? { @left.find_where(energy => energy < 0) }

pub fn Ledger.lowest(self) -> Energy { @left.min() else panic("a season has a day") }

// The least extra honey at the start that would keep the bees from running out, in hundredths of a
// kilogram.
pub fn Ledger.short_hundredths(self) -> Int {
  lowest = @lowest()
  if lowest >= 0 { 0 } else { Int(-lowest.floor_div(honey.energy_in_a_hundredth)) }
}
