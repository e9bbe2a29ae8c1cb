test "a trace of water isn't shown as none" {
  expect water_amount(1e-9, 2) == "<0.01"
  expect water_amount(0.014, 2) == "0.01"
}

test "a temperature just below zero has no minus sign" {
  expect degrees(-0.04) == "0.0"
  expect degrees(-0.06) == "-0.1"
}
