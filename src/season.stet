// Adds up a setup's days over a tally of the season's temperatures.
import json { Json }
import time { Date }
import ./cluster { State }
import ./day { Day, OutdoorTemperature, Percent, Weather, Wintering }
import ./honey { Energy }
import ./money { Cents, Money, a_higher_cost_never_lowers_the_total }
import ./stores { Feed, Ledger, Stores, a_top_up_is_there_by_its_deadline, hundredths }
import ./surface { Surface }

pub const seconds_a_day = 86_400.0

// A season fits in a year.
pub const max_days = 366

pub type DayCount = Int where 0 <= it <= max_days

// What the outdoor humidity is taken to be where the keeper doesn't give it.
pub const assumed_humidity_percent = 80.0

// The days of the season that had one mean temperature.
pub data TallyRow is Json {
  outdoor_c: OutdoorTemperature,
  days: DayCount,
  humidity_percent: Percent = assumed_humidity_percent,
}

// A row of the tally, and what each of its days is like in the hive.
pub data Spell { outdoor_c: F64, days: DayCount, day: Day }

pub data Season {
  name: Text,
  spells: List<Spell>,
  first_date: Date? = none,   // With a weather record, the spells are its days, in order from this.
  ledger: Ledger? = none,     // With stores, what's left after each spell.
  total_cost: Cents? = none,  // With a price, what the setup and all its honey cost.
}

// The season has this setup's name, and a spell for each row of the tally, which is that row's
// weather solved with this setup.
pub spec fn Season.is_of(self, wintering: Wintering, tally: [TallyRow]) -> Bool {
  @name == wintering.setup.name and @spells.size == tally.size and every i, row in tally {
    weather = Weather { outdoor_c: row.outdoor_c, humidity_percent: row.humidity_percent }
    @spells[i].days == row.days
      and identical(@spells[i].outdoor_c, row.outdoor_c)
      and wintering.solve(weather) returns _
      and identical(@spells[i].day, wintering.solve(weather))
  }
}

pub spec fn burned_by(spells: [Spell], row: Int) -> Int {
  spells[..=row].sum(spell => honey.picojoules_burned(spell.day.cluster.heat_w, spell.days))
}

// The season has a ledger just if there are stores, and after each spell it has all that the bees
// have been given, less all that they've burned.
pub spec fn Season.draws_on(self, stores: Stores?) -> Bool {
  supply = stores else return @ledger is none
  @ledger is some(ledger) and ledger.left.size == @spells.size and every row in 0..@spells.size {
    ledger.left[row] == supply.given_by(@first_date, row) - burned_by(@spells, row)
  }
}

spec fn kg_burned(spells: [Spell]) -> F64 {
  spells.sum(spell => spell.day.cluster.heat_w / 12.7e6 * 86_400.0 * F64(spell.days))
}

// The season has a total just if there's a price, and it's for all the honey that's burned.
pub spec fn Season.is_priced_at(self, price_per_kg: Money?, cost: Money?) -> Bool {
  price = price_per_kg else return @total_cost is none
  @total_cost is some(total) and money.is_total(total, cost else 0.0, price, kg_burned(@spells))
}

// `given` is all the honey that the bees have been given by each row, if the plan has stores.
pub fn solve(
  wintering: Wintering,
  tally: [TallyRow],
  first_date: Date? = none,
  given: List<Energy>? = none,
  price_per_kg: Money? = none,
) -> Season {
  claim result.is_of(wintering, tally)
  claim result.is_priced_at(price_per_kg, wintering.setup.cost)
  claim result.first_date == first_date
  claim (result.ledger is none) == (given is none)
  claim if given is some(so_far) and result.ledger is some(ledger) {
    ledger.left.size == tally.size and every row in 0..tally.size {
      ledger.left[row] == so_far[row] - burned_by(result.spells, row)
    }
  }

  // Every day of the tally is counted once.
  claim result.days_in(:loose) + result.days_in(:tight) + result.days_in(:beyond)
    == tally.sum(row => row.days)

  // The cluster never packs tighter than the limit.
  claim every spell in result.spells {
    spell.day.cluster.bees_per_cm3 <= wintering.colony.tightest_bees_per_cm3
  }

  claim every spell in result.spells {
    spell.day.cluster.is_true_to_state(wintering.colony, spell.day.inside_c)
  }

  spells = tally.map(row => {
    weather = Weather { outdoor_c: row.outdoor_c, humidity_percent: row.humidity_percent }
    Spell { outdoor_c: row.outdoor_c, days: row.days, day: wintering.solve(weather) }
  })

  ledger = given.map(so_far => {
    stores.ledger(
      so_far,
      spells.map(spell => honey.energy_burned(spell.day.cluster.heat_w, spell.days)),
    )
  })

  var solved = Season { name: wintering.setup.name, spells, first_date, ledger }
  if price_per_kg is some(price) {
    solved.total_cost = money.total_cost(wintering.setup.cost else 0.0, price, solved.honey_kg())
  }

  solved
}

// Returns none if the weather came from a tally.
pub fn Season.date_of(self, spell_index: Int) -> Date? {
  first_date = try @first_date
  first_date.plus_days(spell_index) else panic("each day of a record has a date")
}

// Leaves out the tally's rows of 0 days.
pub fn Season.spells_that_came(self) -> List<Spell> { @spells.filter(spell => spell.days > 0) }

pub fn Season.days_in(self, state: State) -> Int {
  @spells.sum(spell => if spell.day.cluster.state == state { spell.days } else { 0 })
}

pub fn Season.wet_days(self, surface: Surface) -> Int {
  @spells.sum(spell => if spell.day.water_kg_s(surface) > 0.0 { spell.days } else { 0 })
}

// Adds up a rate, given for each second, over the whole season.
fn Season.total(self, rate: fn(Day) -> F64) -> F64 {
  @spells.sum(spell => rate(spell.day) * seconds_a_day * F64(spell.days))
}

pub fn Season.honey_kg(self) -> F64 { @total(day => honey.kg_per_second(day.cluster.heat_w)) }

pub fn Season.water_kg(self, surface: Surface) -> F64 { @total(day => day.water_kg_s(surface)) }

// The same days are gone through with `had`, and again with a top-up that comes by the day that
// `had` runs out. What was short is enough, and 0.01 kg less isn't.
pub proof fn feeding_what_is_short_is_just_enough(
  unfed: Season,
  had: Stores,
  deadline: Int,
  short: Int,
  fed: Season,
  more: Stores,
  extra: [Feed],
) {
  require unfed.draws_on(had), fed.draws_on(more)
  require identical(fed.spells, unfed.spells), fed.first_date == unfed.first_date
  require unfed.ledger is some(ledger)
    and ledger.runs_out() == deadline
    and ledger.is_short_by(short)
  require had.is_topped_up(more, extra, unfed.first_date, deadline)

  claim short >= 1
  claim if had.added(more, extra) >= hundredths(short) { fed.ledger?.runs_out() is none }
  claim if had.added(more, extra) <= hundredths(short - 1) { fed.ledger?.runs_out() is not none }

  if unfed.ledger is some(before) and fed.ledger is some(after) {
    prove every row in 0..before.left.size {
      after.left[row] >= before.left[row]
        and if row >= deadline { after.left[row] == before.left[row] + had.added(more, extra) }
    } by {
      a_top_up_is_there_by_its_deadline(had, more, extra, unfed.first_date, deadline, row)
    }
  }
}

// A record is solved as a tally with a row for each day, so this makes the two agree. Neither dates
// nor stores change a total.
pub proof fn the_same_rows_give_the_same_totals(
  a: Season,
  b: Season,
  wintering: Wintering,
  tally: [TallyRow],
) {
  require a.is_of(wintering, tally), b.is_of(wintering, tally)

  claim every state: State { a.days_in(state) == b.days_in(state) }
  claim identical(a.honey_kg(), b.honey_kg())
  claim every surface: Surface {
    a.wet_days(surface) == b.wet_days(surface)
      and identical(a.water_kg(surface), b.water_kg(surface))
  }
}

// All that's reported of a setup comes from these, apart from its total cost.
pub spec fn Season.fares_as(self, other: Season) -> Bool {
  identical(@spells, other.spells) and @first_date == other.first_date and @ledger == other.ledger
}

pub proof fn cost_changes_no_season(
  a: Season,
  a_wintering: Wintering,
  b: Season,
  b_wintering: Wintering,
  tally: [TallyRow],
  stores: Stores?,
) {
  require identical(a_wintering.colony, b_wintering.colony)
  require identical(a_wintering.hive, b_wintering.hive)
  require a_wintering.setup.differs_only_in_cost(b_wintering.setup)
  require a.is_of(a_wintering, tally), b.is_of(b_wintering, tally)
  require a.first_date == b.first_date, a.draws_on(stores), b.draws_on(stores)

  claim a.fares_as(b)
}

pub proof fn the_total_follows_the_cost(
  a: Season,
  a_cost: Money?,
  b: Season,
  b_cost: Money?,
  price: Money,
) {
  require a.fares_as(b), a.is_priced_at(price, a_cost), b.is_priced_at(price, b_cost)

  claim if (a_cost else 0.0) <= (b_cost else 0.0) { (a.total_cost else 0) <= (b.total_cost else 0) }

  if (a_cost else 0.0) <= (b_cost else 0.0) {
    a_higher_cost_never_lowers_the_total(
      a_cost else 0.0,
      a.total_cost else 0,
      b_cost else 0.0,
      b.total_cost else 0,
      price,
      kg_burned(a.spells),
    )
  }
}
