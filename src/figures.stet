// How the report writes its numbers.
import ./honey { Energy }

pub fn two_places(hundredths: Int) -> Text { "{hundredths / 100}.{(hundredths % 100).zero_pad(2)}" }

pub fn kg_text(energy: Energy) -> Text { honey.kg_holding(energy).to_fixed(2) }

// A trace of water is enough to drip, so it's never rounded to nothing.
pub fn water_amount(amount: F64, places: Int) -> Text {
  least = 0.1.powi(places)
  if amount < least { "<{least.to_fixed(places)}" } else { amount.to_fixed(places) }
}

// Adding zero turns -0.0 into 0.0.
pub fn degrees(celsius: F64) -> Text { (celsius.round_to(1) + 0.0).to_fixed(1) }

test "a trace of water isn't shown as none" {
  expect water_amount(1e-9, 2) == "<0.01"
  expect water_amount(0.0099, 2) == "<0.01"
  expect water_amount(0.0101, 2) == "0.01"
  expect water_amount(0.014, 2) == "0.01"
}

test "a temperature just below zero has no minus sign" {
  expect degrees(-0.04) == "0.0"
  expect degrees(-0.06) == "-0.1"
}
