// Square roots and powers in one or two machine words. For a root, a float gives a guess that is
// nearly right, and exact arithmetic corrects it.

import big { power }
import u128 { U128 }
import ./laws
import ./meaning { is_root }

// Returns the square root of `n`, rounded down, and its remainder.
pub inline fn sqrt(n: u64) -> (u64, u64) {
  claim is_root(n, 2, result.0, result.1)

  // Rounding `n` to a float can raise the root to the next integer. It shouldn't ever lower it past
  // one, but the loop makes sure.
  guess = min(u64(Int(F64(n).sqrt())), 0xffff_ffff)
  var root = guess - u64(guess * guess > n)
  while n - root * root > 2 * root { root += 1 }

  (root, n - root * root)
}

// Returns the square root of `high * 2^64 + low`, rounded down, and its remainder. `high` leaves
// two bits free, so that twice the root fits in a word, and so does the remainder.
pub inline fn wide_sqrt(high: u64, low: u64) -> (u64, u64) {
  require 0 < high < 1 << 62

  claim is_root(high * (1 << 64) + low, 2, result.0, result.1)

  // The float's root may round up to 2^63, so it's halved on its way through an Int.
  half = (F64(Int(high)) * F64(1 << 62) + F64(Int(low >> 2))).sqrt()
  guess = 2 * u64(Int(half))

  // One Newton step fills in the bits that the float lacks. The loops then make sure of it.
  (quotient, _) = high.div_wide(low, guess)
  var root = (guess >> 1) + (quotient >> 1)
  while U128 { high, low }.less(u128.mul_wide(root, root)) { root -= 1 }
  while not U128 { high, low }.less(u128.mul_wide(root + 1, root + 1)) {
    invariant root * root <= high * (1 << 64) + low

    root += 1
  }

  prove root < 1 << 63
  (root, low -% u128.mul_wide(root, root).low)
}

// Returns the low word of `base` to the power `exponent`.
pub fn wrapping_power(base: u64, exponent: Int) -> u64 {
  require exponent >= 0

  claim result == power(base, exponent) % (1 << 64)

  var raised: u64 = 1, square = base, left = exponent
  while left > 0 {
    invariant left >= 0
      and raised * power(square, left) % (1 << 64) == power(base, exponent) % (1 << 64)

    proof laws.square_and_multiply(raised, square, left, 1 << 64)
    raised = raised *% if left % 2 == 1 { square } else { 1 }
    square = square *% square
    left /= 2
  }

  raised
}

// Returns the word whose product with an odd one is 1, modulo 2^64.
pub inline fn inverse(odd: u64) -> u64 {
  claim odd * result % (1 << 64) == 1

  // Each Newton step doubles the correct bits, of which this starts with five.
  var found = (3 *% odd) ^ 2
  for _ in 0..4 { found = found *% (2 -% odd *% found) }
  if odd *% found != 1 { panic("the word is odd") }
  found
}
