// Moist air at sea level. A humidity here is kilograms of vapour for each kilogram of air.

pub const heat_capacity = 1005.0  // J/kg K

const pressure_pa = 101_325.0
const gas_constant = 287.05  // J/kg K
const vapour_to_air_weight = 0.622

pub fn kelvin(celsius: F64) -> F64 { celsius + 273.15 }

pub fn kg_per_m3(celsius: F64) -> F64 { pressure_pa / (gas_constant * kelvin(celsius)) }

// These two are the Magnus formulas, with the WMO's coefficients.
fn over_water_pa(celsius: F64) -> F64 { 611.2 * (17.62 * celsius / (243.12 + celsius)).exp() }

fn over_ice_pa(celsius: F64) -> F64 { 611.2 * (22.46 * celsius / (272.62 + celsius)).exp() }

fn humidity_of(vapour_pa: F64) -> F64 {
  vapour_to_air_weight * vapour_pa / (pressure_pa - vapour_pa)
}

fn vapour_pa_of(humidity: F64) -> F64 { pressure_pa * humidity / (vapour_to_air_weight + humidity) }

fn saturation_pa(celsius: F64) -> F64 {
  if celsius < 0.0 { over_ice_pa(celsius) } else { over_water_pa(celsius) }
}

// The humidity above which dew forms, or below freezing, frost.
pub fn saturation(celsius: F64) -> F64 { humidity_of(saturation_pa(celsius)) }

// Relative humidity, which is a share of the vapour's pressure at saturation, and not of its
// weight.
pub fn relative_percent(celsius: F64, humidity: F64) -> F64 {
  vapour_pa_of(humidity) / saturation_pa(celsius) * 100.0
}

// A weather report gives relative humidity over liquid water, even below freezing. That can be more
// than air holds over ice. The excess is left out, or the draft would bring frost into the hive.
pub fn outdoor_humidity(celsius: F64, reported_percent: F64) -> F64 {
  min(humidity_of(over_water_pa(celsius) * reported_percent / 100.0), saturation(celsius))
}

test "saturation matches a psychrometric table, in grams for each kilogram" {
  (celsius, grams) = each((-20.0, 0.635), (-10.0, 1.60), (0.0, 3.77), (20.0, 14.7), (35.0, 36.6))
  expect (saturation(celsius) * 1000.0).is_near(grams, grams * 0.005)
}

test "a reported humidity is over water" {
  expect (outdoor_humidity(-10.0, 50.0) * 1000.0).is_near(0.881, 0.005)
}

test "freezing air is taken as no damper than saturation over ice" {
  // At ten below, that's a reported 90.5%.
  expect outdoor_humidity(-10.0, 90.0) < saturation(-10.0)
  expect outdoor_humidity(-10.0, each(91.0, 100.0)) == saturation(-10.0)
}

expect kg_per_m3(0.0).is_near(1.292, 0.001)
