// Finds a root only if it's exact. The tests run from the cheapest to the dearest, so long
// arithmetic is left for numbers that are nearly certain to be powers.

import big { Nat, power }
import ./estimate
import ./limbs
import ./newton_sqrt
import ./tables

// Returns the number whose power of this degree is `n`, if there is one.
pub fn root(n: Nat, degree: Int) -> Nat? {
  require degree >= 1

  claim if degree != 2 and result is some(found) { power(found.value(), degree) == n.value() }

  prove power(0, degree) == 0 and power(1, degree) == 1
  bits = n.bit_length()
  if degree == 1 or bits <= 1 { return n }

  // Any other root is at least 2, and its power has more than `degree` bits.
  if degree >= bits { return none }

  // A power has `degree` times as many factors of 2 as its root.
  twos = count_twos(n)
  if twos > 0 and twos % degree != 0 { return none }
  if not tables.could_be_power(n, degree) { return none }

  if degree == 2 {
    (found, remainder) = newton_sqrt.sqrt(n)
    return if remainder.is_zero() { found } else { none }
  }

  guess = estimate.guess_root(n, degree)
  if ends_like_root(guess, degree, n, twos) and guess.pow(degree) == n { guess } else { none }
}

// Compares the low bits of the guess's power with those of `n`. For a degree that has no tables,
// this is what saves computing the whole power. It skips the factors of 2, since a low word of
// zeros would match any other.
fn ends_like_root(guess: Nat, degree: Int, n: Nat, twos: Size) -> Bool {
  guess_twos = count_twos(guess)
  guess_twos * degree == twos
    and wrapping_power(limbs.word_at(guess, guess_twos), degree) == limbs.word_at(n, twos)
}

// Returns how many times 2 divides a positive number.
pub fn count_twos(n: Nat) -> Size { n.trailing_zeros() else panic("2 divides zero without end") }

// Returns the low word of `base` to the power `exponent`.
fn wrapping_power(base: u64, exponent: Int) -> u64 {
  var raised: u64 = 1, square = base
  for bit in 0..exponent.bit_width() {
    raised = raised *% if (exponent >> bit) & 1 == 1 { square } else { 1 }
    square = square *% square
  }

  raised
}
