// The rules that compare two plans, which differ only in their prices and costs.
part of plan

pub spec fn Plan.differs_only_in_money(self, other: Plan) -> Bool {
  identical(@colony, other.colony)
    and identical(@hive, other.hive)
    and identical(@tally, other.tally)
    and identical(@stores, other.stores)
    and @first_date == other.first_date
    and @setups.size == other.setups.size
    and every i, setup in @setups { setup.differs_only_in_cost(other.setups[i]) }
}

pub proof fn money_changes_no_season(a: Plan, b: Plan) {
  require a.differs_only_in_money(b)

  claim every in_a in a.compare() {
    every in_b in b.compare() {
      if in_a.name == in_b.name { in_a.fares_as(in_b) }
    }
  }

  a_seasons = a.compare()
  b_seasons = b.compare()
  if a.colony.confined_to(a.hive.volume_cm3()) is some(colony) {
    prove every i, setup in a.setups {
      every in_a in a_seasons {
        every in_b in b_seasons {
          if a.has_season(setup, in_a) and b.has_season(b.setups[i], in_b) { in_a.fares_as(in_b) }
        }
      }
    } by {
      cost_changes_no_season(
        in_a,
        Wintering { colony, hive: a.hive, setup },
        in_b,
        Wintering { colony, hive: b.hive, setup: b.setups[i] },
        a.tally,
        a.stores,
      )
    }
  }
}

// The plans are the same, except that one setup costs at least as much in `other`.
pub spec fn Plan.raises_cost_to(self, other: Plan, raised: Int) -> Bool {
  @differs_only_in_money(other)
    and @honey_price_per_kg is not none
    and identical(@honey_price_per_kg, other.honey_price_per_kg)
    and 0 <= raised < @setups.size
    and (@setups[raised].cost else 0.0) <= (other.setups[raised].cost else 0.0)
    and every i, setup in @setups { i == raised or identical(setup, other.setups[i]) }
}

proof fn only_one_total_rises(a: Plan, before: [Season], b: Plan, after: [Season], raised: Int) {
  require a.raises_cost_to(b, raised), a.is_solved_in(before), b.is_solved_in(after)
  require every was in before {
    every now in after {
      if was.name == now.name { was.fares_as(now) }
    }
  }

  claim every was in before {
    any now in after { is_repriced(was, now, a.setups[raised].name) }
  }

  claim every now in after {
    any was in before { is_repriced(was, now, a.setups[raised].name) }
  }

  prove every i, setup in a.setups {
    every was in before {
      every now in after {
        if a.has_season(setup, was) and b.has_season(b.setups[i], now) {
          is_repriced(was, now, a.setups[raised].name)
        }
      }
    }
  } by {
    the_total_follows_the_cost(
      was,
      setup.cost,
      now,
      b.setups[i].cost,
      a.honey_price_per_kg else 0.0,
    )
  }

  // Each setup has a season on both sides. The prover can find this by itself, but slowly.
  prove every i, setup in a.setups {
    (any was in before { a.has_season(setup, was) })
      and any now in after { b.has_season(b.setups[i], now) }
  }
}

pub proof fn raising_a_cost_never_moves_it_up(a: Plan, b: Plan, raised: Int) {
  require a.raises_cost_to(b, raised)

  claim every place, was in a.compare() {
    every new_place, now in b.compare() {
      if was.name == a.setups[raised].name and now.name == was.name { new_place >= place }
    }
  }

  if a.compare() returns before and b.compare() returns after {
    name = a.setups[raised].name
    names = a.setups.map(setup => setup.name)
    money_changes_no_season(a, b)
    only_one_total_rises(a, before, b, after, raised)
    prove identical(names, b.setups.map(setup => setup.name))
    prove cheapest.are_reranked(before, after, names, name)
    prove every place, was in before {
      if was.name == name {
        every above in 0..place { after[above].name != name }
      }
    } by {
      if was.name == name { places_above_are_kept(before, after, names, name, place) }
    }
  }
}
