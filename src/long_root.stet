// The square root or cube root of a long number, from an estimate. The remainder is much shorter
// than the number, so it's found modulo a number that's just longer, by a product that wraps
// around.

import big { Nat }
import ./estimate
import ./meaning { is_root }
import ./multiply

const one = Nat.from_u64(1)

// Returns the square root of `n`, rounded down, and its remainder.
pub fn sqrt(n: Nat) -> (Nat, Nat) {
  require n.bit_length() > 2

  tested claim is_root(n.value(), 2, result.0.value(), result.1.value())

  guess = estimate.guess_root(n, 2)
  gap = multiply.difference(n, guess, guess, guess.bit_length() + 1)
  if not gap.negative { return (guess, take gap.magnitude) }

  root = less(guess, one)
  (root, less(root.add(guess), gap.magnitude))
}

// Returns the cube root of `n`, rounded down, and its remainder.
pub fn cbrt(n: Nat) -> (Nat, Nat) {
  require n.bit_length() > 3

  tested claim is_root(n.value(), 3, result.0.value(), result.1.value())

  guess = estimate.guess_root(n, 3)
  square = multiply.product(guess, guess)
  gap = multiply.difference(n, square, guess, square.bit_length() + 3)
  if not gap.negative { return (guess, take gap.magnitude) }

  // x^3 - (x - 1)^3 is 3 * (x^2 - x) + 1.
  step = less(square, guess).mul(Nat.from_u64(3)).add(one)
  (less(guess, one), less(step, gap.magnitude))
}

fn less(n: Nat, other: Nat) -> Nat { n.checked_sub(other) else panic("a guess is at most 1 over") }
