type Inside = F64 where -9.0 <= it <= 9.0

test "it finds the zero of a line, a steep curve, a flat one and a kinked one" (zero: Inside) {
  expect find(-10.0, 10.0, x => zero - x).is_near(zero, 2e-11)
  expect find(-10.0, 10.0, x => 1.0 - (5.0 * (x - zero)).exp()).is_near(zero, 2e-11)
  expect find(-10.0, 10.0, x => (zero - x).powi(9)).is_near(zero, 2e-11)
  expect find(-10.0, 10.0, x => min(zero - x, (zero - x) * 1e6)).is_near(zero, 2e-11)
}

test "the answer is never past the zero, so nothing is spent that isn't there" (zero: Inside) {
  expect (zero - find(-10.0, 10.0, x => (zero - x).powi(9))).powi(9) >= 0.0
  expect find(-10.0, 10.0, x => if x < zero { 1.0 } else { -1.0 }) <= zero
}

test "a balance that never comes out even stops at the limit" {
  expect find(0.0, 1.0, x => 5.0 - x) == 1.0
  expect find(0.0, 1.0, x => -5.0 - x) == 0.0
}

test "it ends on a range with few floats in it" {
  next = 1.0.nextafter(2.0)
  expect 1.0 <= find(1.0, next, x => if x == 1.0 { 1.0 } else { -1.0 }) <= next
  expect find(1.0, 1.0, _ => 1.0) == 1.0
}

test "a smooth curve takes few steps" {
  var calls = 0
  _ = find(0.0, 2.0, x => {
    calls += 1
    2.0 - x * x
  })

  expect calls <= 16
}
