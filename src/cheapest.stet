// Puts the survivable setups in order of total cost, as far as the rules about drips allow.
//
// No sort key can do that. Money may decide between ceilings that collect 0.05 and 0.11 kg, and
// between 0.11 and 0.17 kg, but not between 0.05 and 0.17 kg. So the places are filled one by one.
part proofs/cheapest

import ./money { Cents }
import ./ranking { ceiling_kg, drips, is_dripping, is_no_worse, is_survivable, survives }
import ./season { Season }

// No saving can put `b` above `a`.
pub spec fn must_be_above(a: Season, b: Season) -> Bool {
  survives(a)
    and (not survives(b) or (drips(b) and (not drips(a) or ceiling_kg(b) - ceiling_kg(a) >= 0.1)))
}

// The cheaper of two survivors is preferred. Otherwise the order without a price decides.
pub spec fn is_preferred(a: Season, b: Season, names: [Text]) -> Bool {
  if survives(a) and survives(b) and a.total_cost != b.total_cost {
    return (a.total_cost else 0) < (b.total_cost else 0)
  }

  is_no_worse(a, b) and (not is_no_worse(b, a) or ranking.is_listed_before(a, b, names))
}

// A setup is below one that it's preferred to only if that one, or one between them, must be above
// it. `names` has the plan's order.
pub spec fn is_cheapest_first(ranked: [Season], names: [Text]) -> Bool {
  every below in 0..ranked.size {
    every above in 0..below {
      not must_be_above(ranked[below], ranked[above])
        and (is_preferred(ranked[above], ranked[below], names)
          or any held_by in above..below { must_be_above(ranked[held_by], ranked[below]) })
    }
  }
}

// What decides a setup's place. It's worked out once, since each takes a pass over the season.
data Entry {
  place: Int,  // Where it would be without a price.
  is_survivable: Bool,
  is_dripping: Bool = false,
  ceiling_kg: F64 = 0.0,
  cost: Cents = 0,
} where ceiling_kg.is_finite()

spec fn Entry.stands_for(self, season: Season) -> Bool {
  @is_survivable == survives(season)
    and if @is_survivable {
      @is_dripping == drips(season)
        and identical(@ceiling_kg, ceiling_kg(season))
        and season.total_cost == @cost
    } else {
      @cost == 0
    }
}

fn entry_for(season: Season, place: Int) -> Entry {
  claim result.place == place and result.stands_for(season)

  // Setups that aren't survivable all tie, and so keep their order.
  if not is_survivable(season) { return Entry { place, is_survivable: false } }

  Entry {
    place,
    is_survivable: true,
    is_dripping: is_dripping(season),
    ceiling_kg: season.water_kg(:ceiling),
    cost: season.total_cost else panic("every season has the plan's price"),
  }
}

// Whether this setup has to stay below the other, however cheap it is.
fn Entry.is_held_by(self, other: Entry) -> Bool {
  if not other.is_survivable { return false }
  if not @is_survivable { return true }
  @is_dripping and (not other.is_dripping or @ceiling_kg - other.ceiling_kg >= 0.1)
}

spec fn Entry.is_no_dearer(self, other: Entry) -> Bool {
  (@cost, @place) <= (other.cost, other.place)
}

// Finds the cheapest entry that no other holds down.
fn find_next(entries: [Entry]) -> Int {
  claim 0 <= result < entries.size
  claim every other in entries { not entries[result].is_held_by(other) }
  claim every entry in entries {
    entries[result].is_no_dearer(entry) or any other in entries { entry.is_held_by(other) }
  }

  // An entry holds another down only by being survivable, by being dry, or by having less on its
  // ceiling, and doing better on those never loosens its hold. The safest is the best on them, in
  // that order, so it holds down every entry that any other does, and no other needs to be tried.
  safest = entries.min_by(entry => (not entry.is_survivable, entry.is_dripping, entry.ceiling_kg))
    else panic("there's an entry")
  entries.find_min_by(entry => (entry.is_held_by(safest), entry.cost, entry.place))
    else panic("there's an entry")
}

// Each of the first `count` places has the entry that `find_next` would pick from there on.
spec fn are_filled(entries: [Entry], count: Int) -> Bool {
  0 <= count <= entries.size and every above in 0..count {
    every below in above..entries.size {
      not entries[above].is_held_by(entries[below])
        and (entries[above].is_no_dearer(entries[below])
          or any other in above..entries.size { entries[below].is_held_by(entries[other]) })
    }
  }
}

fn fill_places(edit entries: [Entry]) {
  claim is_permutation(entries, old entries)
  claim are_filled(entries, entries.size)

  for place in 0..entries.size {
    invariant is_permutation(entries, old entries) and are_filled(entries, place)

    entries.swap(place, place + find_next(entries[place..]))
  }
}

pub fn rank_by_price(seasons: [Season]) -> List<Season> {
  claim is_permutation(result, seasons)
  claim is_cheapest_first(result, seasons.map(season => season.name))
  claim ranking.keeps_drips_below_dry(result)
  claim ranking.keeps_survivors_on_top(result)
  claim ranking.keeps_wetter_below(result)

  unpriced = ranking.rank_without_price(seasons)
  var entries = List.filled_by(unpriced.size, place => entry_for(unpriced[place], place))
  spec listed = entries
  fill_places(edit entries)
  prove every entry in entries {
    0 <= entry.place < unpriced.size and entry.stands_for(unpriced[entry.place])
  }

  ranked = entries.map(entry => unpriced[entry.place])
  prove is_permutation(ranked, unpriced) by {
    prove identical(listed.map(entry => unpriced[entry.place]), unpriced)
    permutation_map(entries, listed, entry => unpriced[entry.place])

    // The prover can do without this, but only by a long search.
    prove is_permutation(ranked, listed.map(entry => unpriced[entry.place]))
  }

  prove entries.all_distinct(entry => entry.place)
  prove every i in 0..ranked.size { entries[i].stands_for(ranked[i]) }

  // The entries hold each other down just as the rules say that their setups must.
  prove every i in 0..ranked.size {
    every j in 0..ranked.size {
      entries[i].is_held_by(entries[j]) == must_be_above(ranked[j], ranked[i])
    }
  }

  spec names = seasons.map(season => season.name)
  prove every below in 0..ranked.size {
    every above in 0..below {
      if entries[above].is_no_dearer(entries[below])
          and entries[above].is_survivable == entries[below].is_survivable {
        is_preferred(ranked[above], ranked[below], names)
      }
    }
  }

  prove is_cheapest_first(ranked, names)
  ranked
}
