// How a ball of bees answers the temperature of the air around it.
//
// The bees keep the ball's outer layer, the mantle, from cooling below a set temperature. They do
// that by shrinking the ball for as long as they can, and only then by making more heat.
import json { Json }
import math { pi }
import ./honey

type BeeCount = Int where 100 <= it <= 200_000
type BeeMass = F64 where 50.0 <= it <= 300.0
type HeatRate = F64 where 0.1 <= it <= 200.0
type Packing = F64 where 0.1 <= it <= 10.0
type MantleTemperature = F64 where 0.0 <= it <= 20.0
type MantleLoss = F64 where 0.5 <= it <= 30.0

pub data Colony is Json {
  bees: BeeCount,
  bee_mass_mg: BeeMass = 110.0,
  resting_w_per_kg: HeatRate = 4.0,
  max_w_per_kg: HeatRate = 20.0,
  loosest_bees_per_cm3: Packing = 0.7,
  tightest_bees_per_cm3: Packing = 2.0,
  mantle_c: MantleTemperature = 10.0,
  mantle_loss_w_per_m2k: MantleLoss = 5.0,
}
  where resting_w_per_kg <= max_w_per_kg, "has a resting_w_per_kg above its max_w_per_kg",
    loosest_bees_per_cm3 <= tightest_bees_per_cm3,
    "has a loosest_bees_per_cm3 above its tightest_bees_per_cm3"

pub type State = loose | tight | beyond

pub data Cluster {
  state: State,
  bees_per_cm3: F64,
  heat_w: F64,  // All the energy of the honey that's burned.
}

fn Colony.mass_kg(self) -> F64 { F64(@bees) * @bee_mass_mg / 1e6 }

pub fn Colony.resting_heat_w(self) -> F64 { @resting_w_per_kg * @mass_kg() }

pub fn Colony.max_heat_w(self) -> F64 { @max_w_per_kg * @mass_kg() }

pub fn Colony.radius_m(self, bees_per_cm3: F64) -> F64 {
  volume_cm3 = F64(@bees) / bees_per_cm3
  (volume_cm3 * 3.0 / (4.0 * pi)).cbrt() / 100.0
}

pub fn Colony.tightest_width_cm(self) -> F64 { @radius_m(@tightest_bees_per_cm3) * 200.0 }

// Keeps the ball from spreading beyond the hive. Returns none if even the tightest ball won't fit.
pub fn Colony.confined_to(self, room_cm3: F64) -> Colony? {
  claim if result is some(confined) { confined.tightest_bees_per_cm3 == @tightest_bees_per_cm3 }
  claim (result is none) == (F64(@bees) / room_cm3 > @tightest_bees_per_cm3)
  claim if result is some(confined) {
    loosest_bees_per_cm3 = max(@loosest_bees_per_cm3, F64(@bees) / room_cm3)
    identical(confined, Colony { ..self, loosest_bees_per_cm3 })
  }

  filling = F64(@bees) / room_cm3
  if filling > @tightest_bees_per_cm3 { return none }
  Colony { ..self, loosest_bees_per_cm3: max(@loosest_bees_per_cm3, filling) }
}

// The heat that keeps the mantle warm when the ball is as small as it can be.
fn Colony.heat_needed_w(self, air_c: F64) -> F64 {
  radius = @radius_m(@tightest_bees_per_cm3)
  loss = @mantle_loss_w_per_m2k * 4.0 * pi * radius * radius * (@mantle_c - air_c)
  loss / honey.warming_share
}

// The packing at which the ball loses just its resting heat, given that the tightest ball would
// lose `share` of that. In warm air no ball loses enough, and the bees spread out all they can.
fn Colony.loose_packing(self, share: F64) -> F64 {
  // The loss goes with the ball's area, and the packing with its volume.
  balanced = if share > 0.0 { @tightest_bees_per_cm3 * share * share.sqrt() } else { 0.0 }
  balanced.clamp(@loosest_bees_per_cm3, @tightest_bees_per_cm3)
}

// The claims work out these two from the keeper's figures, and not by the code above, so that a
// slip there can't change them too. They're compared exactly, so the order of operations matters.
spec fn watts_at(colony: Colony, w_per_kg: F64) -> F64 {
  w_per_kg * (F64(colony.bees) * colony.bee_mass_mg / 1e6)
}

spec fn watts_to_stay_warm(colony: Colony, air_c: F64) -> F64 {
  radius = (F64(colony.bees) / colony.tightest_bees_per_cm3 * 3.0 / (4.0 * pi)).cbrt() / 100.0
  colony.mantle_loss_w_per_m2k * 4.0 * pi * radius * radius * (colony.mantle_c - air_c)
    / honey.warming_share
}

// What each state means for the bees' heat and packing, in air of this temperature.
pub spec fn Cluster.is_true_to_state(self, colony: Colony, air_c: F64) -> Bool {
  needed = watts_to_stay_warm(colony, air_c)
  resting = watts_at(colony, colony.resting_w_per_kg)
  most = watts_at(colony, colony.max_w_per_kg)
  limit = colony.tightest_bees_per_cm3
  match @state {
    :loose => needed <= resting
      and @heat_w == resting
      and colony.loosest_bees_per_cm3 <= @bees_per_cm3 <= limit
    :tight => resting < needed <= most and @heat_w == needed and @bees_per_cm3 == limit
    :beyond => not (needed <= most) and @heat_w == most and @bees_per_cm3 == limit
  }
}

// The bees make all the heat that they need, and it's no more than they can keep up.
pub spec fn Cluster.keeps_warm(self, colony: Colony, air_c: F64) -> Bool {
  watts_to_stay_warm(colony, air_c) <= @heat_w <= watts_at(colony, colony.max_w_per_kg)
}

pub fn Colony.cluster_in(self, air_c: F64) -> Cluster {
  claim result.is_true_to_state(self, air_c)
  claim result.keeps_warm(self, air_c) == (result.state is not :beyond)
  claim result.bees_per_cm3 <= @tightest_bees_per_cm3
  claim @resting_heat_w() <= result.heat_w <= @max_heat_w()
  claim if result.heat_w > @resting_heat_w() { result.bees_per_cm3 == @tightest_bees_per_cm3 }

  needed = @heat_needed_w(air_c)
  resting = @resting_heat_w()
  if needed <= resting {
    Cluster { state: :loose, bees_per_cm3: @loose_packing(needed / resting), heat_w: resting }
  } else if needed <= @max_heat_w() {
    Cluster { state: :tight, bees_per_cm3: @tightest_bees_per_cm3, heat_w: needed }
  } else {
    Cluster { state: :beyond, bees_per_cm3: @tightest_bees_per_cm3, heat_w: @max_heat_w() }
  }
}
