// Finds where a balance of heat or water comes out even.

// The answer is within this share of the range that was searched.
const tolerance = 1e-12

// Returns the point from `from` to `to` where `surplus` falls through zero. It has to be
// continuous. If it's not positive at `from` that's the answer, and so is `to` if it's not negative
// there, which is how a caller finds that the balance has run into a limit. Otherwise the answer
// errs toward a surplus, so that a hive never collects more water than it's given.
//
// The searches are nested three deep, so this uses false position with the Illinois rule, which
// takes far fewer steps than bisection.
pub fn find(from: F64, to: F64, surplus: fn(F64) -> F64) -> F64 {
  var low = from, at_low = surplus(from)
  if at_low <= 0.0 { return from }
  var high = to, at_high = surplus(to)
  if at_high >= 0.0 { return to }

  var previous = 0.0, steps = 0
  while high - low > (to - from) * tolerance {
    // Bisecting now and then bounds the number of steps, whatever the curve's shape.
    steps += 1
    secant = low + (high - low) * at_low / (at_low - at_high)
    guess = if steps % 8 != 0 and low < secant < high { secant } else { (low + high) / 2.0 }
    if not (low < guess < high) { break }  // No float is left between them.

    found = surplus(guess)
    if found.is_nan() { panic("a balance is a number all through its range") }
    if found == 0.0 { return guess }
    if found > 0.0 {
      low = guess
      at_low = found
      if previous > 0.0 { at_high /= 2.0 }
    } else {
      high = guess
      at_high = found
      if previous < 0.0 { at_low /= 2.0 }
    }

    previous = found
  }

  low
}
