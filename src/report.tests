test "a trace of water isn't shown as none" {
  expect water_amount(1e-9, 2) == "<0.01"
  expect water_amount(0.014, 2) == "0.01"
}
