// How the ranking can change when one total rises.
part of cheapest

// The same setup, whose total is unchanged, or else is no less and has the name `raised`.
pub spec fn is_repriced(before: Season, after: Season, raised: Text) -> Bool {
  before.name == after.name
    and before.fares_as(after)
    and before.total_cost is some(total)
    and after.total_cost is some(new_total)
    and (total == new_total or (before.name == raised and total < new_total))
}

pub spec fn are_reranked(before: [Season], after: [Season], names: [Text], raised: Text) -> Bool {
  before.size == after.size
    and names.all_distinct(name => name)
    and before.all_distinct(season => season.name)
    and after.all_distinct(season => season.name)
    and is_cheapest_first(before, names)
    and is_cheapest_first(after, names)
    and every was in before {
      any now in after { is_repriced(was, now, raised) }
    }
    and every now in after {
      any was in before { is_repriced(was, now, raised) }
    }
}

// Raising a setup's cost changes none of the places above it.
pub proof fn places_above_are_kept(
  before: [Season],
  after: [Season],
  names: [Text],
  raised: Text,
  count: Int,
) {
  require are_reranked(before, after, names, raised)
  require 0 <= count <= before.size, every place in 0..count { before[place].name != raised }

  claim every place in 0..count { after[place].name == before[place].name }

  if count > 0 {
    last = count - 1
    places_above_are_kept(before, after, names, raised, last)

    // If two setups took this place, each would be preferred to the other.
    prove every fell in last..after.size {
      every rose in last..before.size {
        if is_repriced(before[last], after[fell], raised)
            and is_repriced(before[rose], after[last], raised) {
          fell == last
        }
      }
    } by {
      if fell != last {
        prove rose != last
        prove every other in last..rose { not must_be_above(before[other], before[rose]) }
        prove every other in last..fell { not must_be_above(after[other], after[fell]) }
        prove is_preferred(before[last], before[rose], names)
        prove is_preferred(after[last], after[fell], names)
      }
    }
  }
}
