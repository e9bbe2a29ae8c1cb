// What bees get from burning honey. Heat is in watts, and water in kilograms a second.

const joules_per_kg = 12_700_000

// Honey is 18% water, and burning the sugar in the rest makes more.
const water_per_kg = 0.67

// The joules that evaporate a kilogram of water, and that come back when it condenses.
pub const latent_heat = 2.5e6

// The bees breathe the water out as vapour, so only this share of their heat warms anything.
pub const warming_share = 1.0 - latent_heat * water_per_kg / F64(joules_per_kg)

pub fn kg_per_second(heat: F64) -> F64 { heat / F64(joules_per_kg) }

pub fn water_released(heat: F64) -> F64 { kg_per_second(heat) * water_per_kg }

// In picojoules, which are finer than the solver's own error.
pub type Energy = i128

// What 0.01 kg of honey holds.
pub const energy_in_a_hundredth: Energy = 10_000_000_000 * joules_per_kg

// This is exact for a figure that was written with up to twelve decimal places.
fn trillionths(figure: F64) -> i128 {
  (figure * 1e12).round().to_int() else panic("a weight or a heat is a finite amount")
}

// The claims go by these two, and not by the code below, so that a slip there can't change them.
pub spec fn picojoules_in(kg: F64) -> Int { ((kg * 1e12).round().to_int() else 0) * 12_700_000 }

pub spec fn picojoules_burned(heat: F64, days: Int) -> Int {
  ((heat * 1e12).round().to_int() else 0) * 86_400 * days
}

pub fn energy_in(kg: F64) -> Energy {
  claim result == picojoules_in(kg)

  trillionths(kg) * joules_per_kg
}

pub fn energy_burned(heat: F64, days: Int) -> Energy {
  claim result == picojoules_burned(heat, days)

  trillionths(heat) * 86_400 * days
}

pub fn kg_holding(energy: Energy) -> F64 { F64(energy / joules_per_kg) / 1e12 }

expect energy_burned(6.6, 127) == energy_in(5.7024)

test "ten watts burn 68 g of honey a day, and release 46 g of water" {
  expect (kg_per_second(10.0) * 86_400.0).is_near(0.068, 0.0005)
  expect (water_released(10.0) * 86_400.0).is_near(0.046, 0.0005)
}
