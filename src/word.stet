// Roots of numbers that fit in one or two machine words. A float gives a guess that is nearly
// right, and exact arithmetic corrects it.

import ./meaning { is_root }

// Returns the root of `n`, rounded down, and its remainder.
pub fn root(n: u64, degree: Int) -> (u64, u64) {
  require degree >= 2

  tested claim if degree <= 64 { is_root(n, degree, result.0, result.1) }

  if n == 0 { return (0, 0) }
  if degree >= n.bit_width() { return (1, n - 1) }

  var guess = u64(float_root(F64(n), degree).to_int() else panic("a word's root has 32 bits"))
  loop {
    if guess.checked_pow(degree) is some(raised) and raised <= n { return (guess, n - raised) }
    guess -= 1
  }
}

// Returns a little more than the root, so that its whole part is never too small, and is seldom too
// large. The margin is thousands of times the rounding error.
fn float_root(n: F64, degree: Int) -> F64 {
  root = if degree == 2 { n.sqrt() } else { (n.log2() / F64(degree)).exp2() }
  root * (1.0 + 1e-11)
}

// Returns the square root of `high * 2^64 + low`, rounded down, and its remainder. `high` leaves
// two bits free, so that twice the root fits in a word, and so does the remainder.
pub fn wide_sqrt(high: u64, low: u64) -> (u64, u64) {
  require 0 < high < 1 << 62

  tested claim is_root(high * (1 << 64) + low, 2, result.0, result.1)

  // The float's root may round up to 2^63, so it's halved on its way through an Int.
  half = (F64(high) * F64(1 << 62) + F64(low) / 4.0).sqrt()
  guess = 2 * u64(half.to_int() else panic("half of the root is at most 2^62"))

  // One Newton step fills in the bits that the float lacks, and never lands below the root.
  (quotient, _) = high.div_wide(low, guess)
  var root = (i128(guess) + quotient) >> 1
  var remainder = (i128(high) << 64) + low - root * root
  while remainder < 0 {
    remainder += 2 * root - 1
    root -= 1
  }

  (u64(root), u64(remainder))
}
