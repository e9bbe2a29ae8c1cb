// What bees get from burning honey. Heat is in watts, and water in kilograms a second.

const joules_per_kg = 12.7e6

// Honey is 18% water, and burning the sugar in the rest makes more.
const water_per_kg = 0.67

// The joules that evaporate a kilogram of water, and that come back when it condenses.
pub const latent_heat = 2.5e6

// The bees breathe the water out as vapour, so only this share of their heat warms anything.
pub const warming_share = 1.0 - latent_heat * water_per_kg / joules_per_kg

pub fn kg_per_second(heat: F64) -> F64 { heat / joules_per_kg }

pub fn water_released(heat: F64) -> F64 { kg_per_second(heat) * water_per_kg }

test "ten watts burn 68 g of honey a day, and release 46 g of water" {
  expect (kg_per_second(10.0) * 86_400.0).is_near(0.068, 0.0005)
  expect (water_released(10.0) * 86_400.0).is_near(0.046, 0.0005)
}
