// The honey that the bees are given, and how much of it is left as the season goes on.
//
// Honey is counted here by its energy, in whole numbers. Sums of floats depend on their order, so
// with those, feeding just what's short could still leave the bees short by a rounding.
import json { Json }
import time { Date }
import ./honey { Energy }

pub type Amount = F64 where 0.0 <= it <= 500.0

// Honey that arrives at the start of its day.
pub data Feed is Json { date: Date, honey_kg: Amount }

pub data Stores is Json { honey_kg: Amount, feeds: List<Feed> = [] }

spec fn fed_by(feeds: [Feed], first_date: Date?, row: Int) -> Int {
  feeds.sum(feed => {
    if first_date is some(first) and time.days_between(first, feed.date) <= row {
      honey.picojoules_in(feed.honey_kg)
    } else {
      0
    }
  })
}

pub spec fn Stores.given_by(self, first_date: Date?, row: Int) -> Int {
  honey.picojoules_in(@honey_kg) + fed_by(@feeds, first_date, row)
}

// All that the bees have been given by each row of the weather. A record has a row for each day
// from its first date. A tally has no dates, and so no feeds.
pub fn Stores.given(self, first_date: Date?, rows: Size) -> List<Energy> {
  claim result.size == rows
  claim every row in 0..rows { result[row] == @given_by(first_date, row) }

  List.filled_by(rows, row => {
    honey.energy_in(@honey_kg) + @feeds.sum(feed => {
      if feed.has_arrived(first_date, row) { honey.energy_in(feed.honey_kg) } else { 0 }
    })
  })
}

fn Feed.has_arrived(self, first_date: Date?, row: Int) -> Bool {
  first_date is some(first) and time.days_between(first, @date) <= row
}

// What's left at the end of each row of the weather. It goes on below zero after the bees run out.
pub data Ledger { left: List<Energy> }

// `given` is the total so far at each row, and `burned` is that row's alone.
pub fn ledger(given: [Energy], burned: [Energy]) -> Ledger {
  claim result.left.size == burned.size
  claim every row in 0..burned.size { result.left[row] == given[row] - burned[..=row].sum() }

  var left = List<Energy>(), total: Energy = 0
  for row, energy in burned {
    invariant total == burned[..row].sum() and left.size == row
    invariant every done in 0..row { left[done] == given[done] - burned[..=done].sum() }

    total += energy
    left.push(given[row] - total)
  }

  Ledger { left }
}

// The first row by whose end the bees have burned more than they've been given.
pub fn Ledger.runs_out(self) -> Int? {
  claim (result is none) == every energy in @left { energy >= 0 }
  claim if result is some(row) {
    0 <= row < @left.size and @left[row] < 0 and every earlier in 0..row { @left[earlier] >= 0 }
  }

  @left.find_where(energy => energy < 0)
}

pub fn Ledger.lowest(self) -> Energy { @left.min() else panic("a season has a day") }

pub spec fn hundredths(count: Int) -> Int { count * 127_000_000_000_000_000 }

pub spec fn Ledger.is_short_by(self, count: Int) -> Bool {
  count >= 0
    and every energy in @left { energy + hundredths(count) >= 0 }
    and (count == 0 or any energy in @left { energy + hundredths(count - 1) < 0 })
}

// The least extra honey at the start that would keep the bees from running out, in hundredths of a
// kilogram.
pub fn Ledger.short_hundredths(self) -> Int {
  claim @is_short_by(result)

  lowest = @lowest()
  if lowest >= 0 { 0 } else { Int(-lowest.floor_div(honey.energy_in_a_hundredth)) }
}

// A shortfall that's typed into the plan loses nothing by being a float.
pub proof fn hundredths_are_read_exactly(count: Int) {
  require 0 <= count <= 50_000

  claim honey.picojoules_in(F64(count) / 100.0) == hundredths(count)
}

// `more` has all that these stores have, with perhaps more honey at the start, and the `extra`
// feeds, which all arrive by this row.
pub spec fn Stores.is_topped_up(
  self,
  more: Stores,
  extra: [Feed],
  first_date: Date?,
  row: Int,
) -> Bool {
  honey.picojoules_in(more.honey_kg) >= honey.picojoules_in(@honey_kg)
    and identical(more.feeds, @feeds + extra)
    and every feed in extra {
      first_date is some(first) and time.days_between(first, feed.date) <= row
    }
}

pub spec fn Stores.added(self, more: Stores, extra: [Feed]) -> Int {
  honey.picojoules_in(more.honey_kg)
    - honey.picojoules_in(@honey_kg)
    + extra.sum(feed => honey.picojoules_in(feed.honey_kg))
}

// A top-up takes nothing from any day, and it's all there from its deadline on.
pub proof fn a_top_up_is_there_by_its_deadline(
  stores: Stores,
  more: Stores,
  extra: [Feed],
  first_date: Date?,
  deadline: Int,
  row: Int,
) {
  require stores.is_topped_up(more, extra, first_date, deadline)

  claim more.given_by(first_date, row) >= stores.given_by(first_date, row)
  claim if row >= deadline {
    more.given_by(first_date, row) == stores.given_by(first_date, row) + stores.added(more, extra)
  }
}
