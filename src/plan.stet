// The file that the keeper writes, and the comparison that it asks for.
part proofs/plan

import json { Json }
import scan
import time { Date }
import ./cheapest { is_repriced, places_above_are_kept }
import ./cluster { Colony }
import ./day { Wintering }
import ./hive { Hive, Setup }
import ./money { Money }
import ./ranking
import ./record { Record }
import ./season { Season, TallyRow, cost_changes_no_season, the_total_follows_the_cost }
import ./stores { Stores }

type Setups = List<Setup>
  where not it.is_empty(), "must have at least one setup",
    Set.of(it.map(setup => setup.name)).size == it.size, "can't use a name twice",
    Set.of(it.map(setup => hive.as_seen(setup.name))).size == it.size,
    "can't have two names that look the same"

type Tally = List<TallyRow> where is_one_season(it), "must add up to between 1 and 366 days"

fn is_one_season(tally: [TallyRow]) -> Bool { 1 <= tally.sum(row => row.days) <= season.max_days }

// `T` is the tally's type. It's `Tally?` just while a plan is read beside a weather record, which
// lets the plan leave out its tally, and have feeds.
pub data PlanWith<T: Json> {
  colony: Colony,
  hive: Hive,
  setups: Setups,
  tally: T,
  stores: Stores? = none,
  honey_price_per_kg: Money? = none,
  first_date: Date? = none,  // Set if the tally is a weather record's.
}
  where colony.confined_to(hive.volume_cm3()) is not none,
    "has more bees than fit in the hive at tightest_bees_per_cm3",
    T.is_optional or first_date is not none or (stores?.feeds.is_empty() else true),
    "has feeds, which need a weather record",
    honey_price_per_kg is not none or setups.all(setup => setup.cost is none),
    "has a cost, which needs a honey_price_per_kg"

pub PlanWith<T: Json> is Json { skip first_date }

// A plan that has its days, from its own tally or from a record.
pub type Plan = PlanWith<Tally> where it.first_date is none or it.tally.all(row => row.days == 1)

// Reads a plan. If there's a record, its days take the place of any tally that the plan has.
pub fn read(source: [u8], record: Record? = none) -> Plan {
  claim if succeeds and record is some(dated) {
    identical(result.tally, dated.tally) and result.first_date == dated.first_date
  }

  match record {
    none => decode<Tally>(source)
    some(dated) => with_record(decode<Tally?>(source), dated)
  }
}

// Fails on a name that it doesn't know, so that a misspelled wrap isn't taken for no wrap.
fn decode<T: Json + Owned>(source: [u8]) -> PlanWith<T> {
  json.decode_strict<PlanWith<T>>(source, accepts_non_finite: false)
}

fn with_record(take written: PlanWith<Tally?>, record: Record) -> Plan {
  // `..written` can't change the tally's type. This pattern has no `..`, so that the compiler won't
  // let a new field be left behind.
  PlanWith { colony, hive, setups, stores, honey_price_per_kg, tally: _, first_date: _ } =
    take written
  if stores is some(supply) { check_feed_dates(supply, record) }

  tally: Tally = record.tally
  PlanWith {
    colony,
    hive,
    setups,
    stores,
    honey_price_per_kg,
    tally,
    first_date: record.first_date,
  }
}

fn check_feed_dates(stores: Stores, record: Record) {
  for index, feed in stores.feeds {
    if not record.has_date(feed.date) {
      fail json.Error {
        path: "stores.feeds[{index}].date",
        reason: "must be one of the weather record's dates",
      }
    }
  }
}

// Says what's wrong with a plan that couldn't be read, and on which line.
pub fn describe_mistake(mistake: json.Error, source: [u8]) -> Text {
  reason = "{mistake.reason}"

  // Some reasons already begin with their line. A top-level field with an empty name has no path.
  if reason.starts_with("line ") {
    return if mistake.path.is_empty() { reason } else { "{reason} (at {mistake.path})" }
  }

  if mistake.path.is_empty() { return "the plan {reason}" }
  offset = mistake.offset else return "{mistake.path} {reason}"
  "line {scan.position(source.utf8_lossy(), offset).line}: {mistake.path} {reason}"
}

// Solves each setup's season, and returns them best first.
pub fn Plan.compare(self) -> List<Season> {
  // The three rules in SPEC.md.
  claim every solved in result { @counts_each_day_once(solved) }
  claim every solved in result { @keeps_packing_limit(solved) }
  claim ranking.keeps_drips_below_dry(result)

  // What's in each season.
  claim @is_solved_in(result)
  claim every solved in result { @keeps_ball_in_hive(solved) }
  claim every solved in result { @has_true_states(solved) }
  claim every solved in result { ranking.survives(solved) == @is_fed_and_warm(solved) }

  // The rest of the order.
  claim ranking.keeps_survivors_on_top(result)
  claim ranking.keeps_wetter_below(result)
  claim if @honey_price_per_kg is none {
    ranking.is_best_first(result)
      and ranking.keeps_ties_in_order(result, @setups.map(setup => setup.name))
  } else {
    cheapest.is_cheapest_first(result, @setups.map(setup => setup.name))
  }

  colony = @colony.confined_to(@hive.volume_cm3()) else panic("a plan's bees fit in its hive")
  given = @stores?.given(@first_date, @tally.size)
  seasons = @setups.map(setup => {
    wintering = Wintering { colony, hive: @hive, setup }
    season.solve(wintering, @tally, @first_date, given, @honey_price_per_kg)
  })

  prove seasons.all_distinct(solved => solved.name)
  prove every i, setup in @setups { seasons[i].name == setup.name }
  prove every setup in @setups { seasons.count(solved => solved.name == setup.name) == 1 }
  prove every i, setup in @setups { @has_season(setup, seasons[i]) }

  // Confining the colony changes no figure that a day's state depends on. The prover can find this
  // by itself, but slowly.
  prove every solved in seasons { @has_true_states(solved) }

  if @honey_price_per_kg is none {
    ranking.rank_without_price(seasons)
  } else {
    cheapest.rank_by_price(seasons)
  }
}

spec fn Plan.counts_each_day_once(self, solved: Season) -> Bool {
  solved.days_in(:loose) + solved.days_in(:tight) + solved.days_in(:beyond)
    == @tally.sum(row => row.days)
}

spec fn Plan.keeps_packing_limit(self, solved: Season) -> Bool {
  every spell in solved.spells {
    spell.day.cluster.bees_per_cm3 <= @colony.tightest_bees_per_cm3
  }
}

// Each setup is there once, with its own season, and nothing else is.
spec fn Plan.is_solved_in(self, seasons: [Season]) -> Bool {
  seasons.size == @setups.size
    and seasons.all_distinct(solved => solved.name)
    and every setup in @setups {
      any solved in seasons { @has_season(setup, solved) }
    }
    and every solved in seasons {
      any setup in @setups { @has_season(setup, solved) }
    }
}

// The season is this setup's, with the plan's weather, price, dates and stores.
spec fn Plan.has_season(self, setup: Setup, solved: Season) -> Bool {
  @colony.confined_to(@hive.volume_cm3()) is some(bees)
    and solved.is_of(Wintering { colony: bees, hive: @hive, setup }, @tally)
    and solved.is_priced_at(@honey_price_per_kg, setup.cost)
    and solved.first_date == @first_date
    and solved.draws_on(@stores)
}

// The ball never takes more than the hive's volume.
spec fn Plan.keeps_ball_in_hive(self, solved: Season) -> Bool {
  room_cm3 = @hive.width_cm * @hive.depth_cm * @hive.height_cm
  every spell in solved.spells {
    spell.day.cluster.bees_per_cm3 >= F64(@colony.bees) / room_cm3
  }
}

// Each day's state follows from the keeper's own figures.
spec fn Plan.has_true_states(self, solved: Season) -> Bool {
  every spell in solved.spells {
    spell.day.cluster.is_true_to_state(@colony, spell.day.inside_c)
  }
}

// The bees don't starve, and keep warm, within their maximum, on every day.
spec fn Plan.is_fed_and_warm(self, solved: Season) -> Bool {
  not ranking.starves(solved) and every spell in solved.spells {
    spell.days == 0 or spell.day.cluster.keeps_warm(@colony, spell.day.inside_c)
  }
}
