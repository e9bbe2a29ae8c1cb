// Puts the survivable setups in order of total cost, as far as the rules about drips allow.
//
// No sort key can do that. Money may decide between ceilings that collect 0.05 and 0.11 kg, and
// between 0.11 and 0.17 kg, but not between 0.05 and 0.17 kg. So the places are filled one by one.
import ./money { Cents }
import ./ranking { is_dripping, is_survivable }
import ./season { Season }

// What decides a setup's place. It's worked out once, since each takes a pass over the season.
data Entry { is_lost: Bool, is_dripping: Bool, ceiling_kg: F64, cost: Cents }

fn entry_for(season: Season) -> Entry {
  // Setups that aren't survivable all tie, and so keep their order.
  if not is_survivable(season) {
    return Entry { is_lost: true, is_dripping: false, ceiling_kg: 0.0, cost: 0 }
  }

  Entry {
    is_lost: false,
    is_dripping: is_dripping(season),
    ceiling_kg: season.water_kg(:ceiling),
    cost: season.total_cost else panic("every season has the plan's price"),
  }
}

// Whether this setup has to stay below the other, however cheap it is.
fn Entry.is_held_by(self, other: Entry) -> Bool {
  if @is_lost or other.is_lost { return not other.is_lost }
  @is_dripping and (not other.is_dripping or @ceiling_kg - other.ceiling_kg >= 0.1)
}

// Finds the first of the cheapest entries that no other holds down.
fn find_next(entries: [Entry]) -> Int {
  // If any entry holds another down, this one does.
  safest = entries.min_by(entry => (entry.is_lost, entry.is_dripping, entry.ceiling_kg))
    else panic("there's an entry")
  entries.find_min_by(entry => (entry.is_held_by(safest), entry.cost))
    else panic("there's an entry")
}

// `ranked` is in the order that it would have without a price, which settles ties.
pub fn rank(ranked: [Season]) -> List<Season> {
  var waiting = ranked.map(entry_for), places = List.filled_by(ranked.size, place => place)
  var by_cost = List<Season>()
  while not waiting.is_empty() {
    next = find_next(waiting)
    _ = waiting.remove(next)
    by_cost.push(ranked[places.remove(next)])
  }

  by_cost
}
