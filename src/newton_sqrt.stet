// The square root of a long number, by Zimmermann's "Karatsuba square root". It's Newton's method
// with the remainder carried along: each step doubles the root's length, for the price of one
// division and one squaring of numbers that are half that long.

import big { Nat, power }
import ./laws
import ./meaning { is_root }
import ./short_sqrt

// Returns the square root of `n`, rounded down, and its remainder. The steps start from the root of
// its top `short_limbs` limbs or fewer.
pub fn by_steps(n: Nat, short_limbs: Size) -> (Nat, Nat) {
  require short_limbs >= 4

  claim is_root(n.value(), 2, result.0.value(), result.1.value())

  if n.limbs.size <= short_limbs { return short_sqrt.sqrt(n) }

  // A step may add as many bits as the root already has. Whole limbs make the shifts cheap.
  added_bits = 64 * (n.bit_length() / 256)

  // allow(may-not-terminate): each call nearly halves the number's length.
  (root, remainder) = by_steps(n.shr(2 * added_bits), short_limbs)
  extend(root, remainder, n.low_bits(2 * added_bits), added_bits)
}

// Given a number's root and remainder, returns those of that number with the `2 * added_bits` bits
// of `low` written after it. The root must already have `added_bits` bits or more.
fn extend(root: Nat, remainder: Nat, low: Nat, added_bits: Size) -> (Nat, Nat) {
  spec n = (power(root.value(), 2) + remainder.value()) * power(2, 2 * added_bits) + low.value()

  claim is_root(n, 2, result.0.value(), result.1.value())

  dividend = remainder.shl(added_bits).add(low.shr(added_bits))
  step = dividend.div_rem(root.shl(1)) else panic("the root so far isn't zero")
  guess = root.shl(added_bits).add(step.quotient)

  // The division accounts for all of the guess's square but the quotient's own square.
  left = step.remainder.shl(added_bits).add(low.low_bits(added_bits))
  owed = step.quotient.mul(step.quotient)

  spec unit = power(2, added_bits)
  proof big.exponents_add(2, added_bits, added_bits)
  proof laws.square_and_cube(root.value())
  proof laws.square_and_cube(guess.value() - 1)
  proof laws.square_and_cube(guess.value())
  prove n == guess.value() * guess.value() + left.value() - owed.value()
  prove left.value() < (step.remainder.value() + 1) * unit <= 2 * root.value() * unit
  if left.checked_sub(owed) is some(rest) { return (guess, rest) }

  smaller = guess.checked_sub(Nat.from_u64(1)) else panic("the guess isn't zero")
  rest = left.add(guess).add(smaller).checked_sub(owed) else panic("the guess is at most 1 over")
  (smaller, rest)
}
