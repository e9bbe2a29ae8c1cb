// Puts the setups' seasons in order, best first, when there's no price. cheapest.stet starts from
// this order when there is one.
import ./season { Season }

pub fn is_survivable(season: Season) -> Bool {
  claim result == survives(season)

  season.days_in(:beyond) == 0 and not is_starving(season)
}

pub fn is_starving(season: Season) -> Bool {
  claim result == starves(season)

  season.ledger?.runs_out() is not none
}

pub fn is_dripping(season: Season) -> Bool {
  claim result == drips(season)

  season.wet_days(:ceiling) > 0
}

// Ceiling water is compared in whole steps of 0.1 kg, so that a few grams don't outweigh honey.
fn ceiling_steps(season: Season) -> Int {
  claim result == tenths_on_ceiling(season)

  (season.water_kg(:ceiling) * 10.0).floor().to_int()
    else panic("a season's water is a finite amount")
}

// Setups are compared to the gram, so that rounding in the solver doesn't decide a tie.
fn honey_g(season: Season) -> Int {
  claim result == grams_burned(season)

  (season.honey_kg() * 1000.0).round().to_int() else panic("a season's honey is a finite amount")
}

// These say what the rules mean in terms of the days themselves, and not of any total.
pub spec fn survives(season: Season) -> Bool {
  not starves(season)
    and every spell in season.spells { spell.days == 0 or spell.day.cluster.state is not :beyond }
}

pub spec fn starves(season: Season) -> Bool {
  season.ledger is some(ledger) and any left in ledger.left { left < 0 }
}

pub spec fn drips(season: Season) -> Bool {
  any spell in season.spells { spell.days > 0 and spell.day.ceiling.water_kg_s > 0.0 }
}

spec fn days_beyond_capacity(season: Season) -> Int {
  season.spells.sum(spell => if spell.day.cluster.state is :beyond { spell.days } else { 0 })
}

pub spec fn ceiling_kg(season: Season) -> F64 {
  season.spells.sum(spell => spell.day.ceiling.water_kg_s * 86_400.0 * F64(spell.days))
}

spec fn whole_tenths(kg: F64) -> Int { (kg * 10.0).floor().to_int() else 0 }

spec fn tenths_on_ceiling(season: Season) -> Int { whole_tenths(ceiling_kg(season)) }

spec fn grams_burned(season: Season) -> Int {
  kg = season.spells.sum(spell => spell.day.cluster.heat_w / 12.7e6 * 86_400.0 * F64(spell.days))
  (kg * 1000.0).round().to_int() else 0
}

// A setup that drips is never above a survivable one that stays dry.
pub spec fn keeps_drips_below_dry(ranked: [Season]) -> Bool {
  every below in 0..ranked.size {
    every above in 0..below {
      not (drips(ranked[above]) and survives(ranked[below]) and not drips(ranked[below]))
    }
  }
}

// A setup that starves, or has a day beyond capacity, is never above a survivable one. Bees that
// can't keep up burn no more honey, and that must never make their setup look better.
pub spec fn keeps_survivors_on_top(ranked: [Season]) -> Bool {
  every below in 0..ranked.size {
    every above in 0..below { survives(ranked[above]) or not survives(ranked[below]) }
  }
}

// Of two dripping setups with the same days beyond capacity, that both starve or both don't, one
// with 0.1 kg more on its ceiling is never above the other. The prover takes the worst case of each
// rounding, so this leaves it a milligram, and stops at 1,000 tonnes. A test covers that last
// milligram.
pub spec fn keeps_wetter_below(ranked: [Season]) -> Bool {
  every below in 0..ranked.size {
    every above in 0..below {
      not (drips(ranked[above])
        and drips(ranked[below])
        and days_beyond_capacity(ranked[above]) == days_beyond_capacity(ranked[below])
        and starves(ranked[above]) == starves(ranked[below])
        and is_clearly_more(ceiling_kg(ranked[above]), ceiling_kg(ranked[below])))
    }
  }
}

spec fn is_clearly_more(kg: F64, other_kg: F64) -> Bool {
  0.0 <= other_kg <= 1e6 and 0.0 <= kg <= 1e6 and kg - other_kg >= 0.100001
}

// Fewer days beyond capacity come first, then not starving, then a dry ceiling, then fewer whole
// tenths of a kilogram on the ceiling, and then less honey.
pub spec fn is_no_worse(a: Season, b: Season) -> Bool {
  if days_beyond_capacity(a) != days_beyond_capacity(b) {
    return days_beyond_capacity(a) < days_beyond_capacity(b)
  }

  if starves(a) != starves(b) { return starves(b) }
  if drips(a) != drips(b) { return drips(b) }
  if tenths_on_ceiling(a) != tenths_on_ceiling(b) {
    return tenths_on_ceiling(a) < tenths_on_ceiling(b)
  }

  grams_burned(a) <= grams_burned(b)
}

pub spec fn is_best_first(ranked: [Season]) -> Bool {
  every below in 0..ranked.size {
    every above in 0..below { is_no_worse(ranked[above], ranked[below]) }
  }
}

pub spec fn is_listed_before(a: Season, b: Season, names: [Text]) -> Bool {
  any later in 0..names.size {
    names[later] == b.name and any earlier in 0..later { names[earlier] == a.name }
  }
}

// Setups that tie are in the order that their names have in `names`.
pub spec fn keeps_ties_in_order(ranked: [Season], names: [Text]) -> Bool {
  every below in 0..ranked.size {
    every above in 0..below {
      if is_no_worse(ranked[below], ranked[above]) {
        is_listed_before(ranked[above], ranked[below], names)
      }
    }
  }
}

proof fn more_water_is_a_later_step(kg: F64, other_kg: F64) {
  claim if is_clearly_more(kg, other_kg) { whole_tenths(kg) > whole_tenths(other_kg) }
}

pub fn rank_without_price(seasons: [Season]) -> List<Season> {
  claim is_permutation(result, seasons)
  claim keeps_drips_below_dry(result)
  claim keeps_survivors_on_top(result)
  claim keeps_wetter_below(result)
  claim is_best_first(result)
  claim keeps_ties_in_order(result, seasons.map(season => season.name))

  ranked = seasons.sorted_by(season => {
    (
      season.days_in(:beyond),
      is_starving(season),
      is_dripping(season),
      ceiling_steps(season),
      honey_g(season),
    )
  })

  // Clearly more water is always a later step, so the order itself keeps wetter ceilings below.
  prove is_best_first(ranked)
  prove every a in ranked {
    every b in ranked {
      if is_clearly_more(ceiling_kg(a), ceiling_kg(b)) {
        tenths_on_ceiling(a) > tenths_on_ceiling(b)
      }
    }
  } by {
    more_water_is_a_later_step(ceiling_kg(a), ceiling_kg(b))
  }

  ranked
}
