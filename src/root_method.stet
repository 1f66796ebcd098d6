// Chooses the method that takes a root, by its degree and the number's length. Each function here
// returns the root, rounded down, and its remainder.

import big { Nat }
import ./estimate
import ./meaning { is_root }
import ./newton_cbrt
import ./newton_sqrt
import ./settle
import ./short_cbrt
import ./short_sqrt
import ./small_root

// Up to this length, which is 8,000 bits, a square or cube root is found a limb at a time. That way
// keeps up with Newton's steps to about 700 limbs for a square root and 300 for a cube root, but
// SPEC.md calls for those steps on long numbers.
const longest_short_limbs = 125

// From these lengths, it's faster to estimate the root, which takes only long multiplications.
const shortest_estimated_sqrt_bits = 90_000
const shortest_estimated_cbrt_bits = 102_337  // This is the first length that needs 1,600 limbs.

pub inline fn sqrt(n: Nat) -> (Nat, Nat) {
  claim is_root(n.value(), 2, result.0.value(), result.1.value())

  if n.limbs.size <= longest_short_limbs { return short_sqrt.sqrt(n) }
  if n.bit_length() >= shortest_estimated_sqrt_bits { return by_estimate(n, 2) }
  newton_sqrt.by_steps(n, longest_short_limbs)
}

// The number must be positive.
pub inline fn cbrt(n: Nat) -> (Nat, Nat) {
  claim is_root(n.value(), 3, result.0.value(), result.1.value())

  if n.limbs.size <= longest_short_limbs { return short_cbrt.cbrt(n) }
  if n.bit_length() >= shortest_estimated_cbrt_bits { return by_estimate(n, 3) }
  newton_cbrt.by_steps(n, longest_short_limbs)
}

// For a degree from 4 up that's less than the number's length. exact.stet makes the same choice,
// but tests the estimate before it pays for a power.
pub inline fn higher_root(n: Nat, degree: Size) -> (Nat, Nat) {
  claim is_root(n.value(), degree, result.0.value(), result.1.value())

  if small_root.can_take(n, degree) { small_root.root(n, degree) } else { by_estimate(n, degree) }
}

// The estimate isn't trusted: its exact power gives the remainder, and shows whether it's the root.
fn by_estimate(n: Nat, degree: Size) -> (Nat, Nat) {
  require 2 <= degree < n.bit_length()

  claim is_root(n.value(), degree, result.0.value(), result.1.value())

  settle.root_near(n, degree, estimate.guess_root(n, degree))
}
