// The square root or cube root of a long number, from an estimate. The estimate isn't trusted: its
// exact power gives the remainder, and shows whether it's the root.

import big { Nat }
import ./estimate
import ./meaning { is_root }
import ./settle

// Returns the square root of `n`, rounded down, and its remainder.
pub fn sqrt(n: Nat) -> (Nat, Nat) {
  require n.bit_length() > 2

  claim is_root(n.value(), 2, result.0.value(), result.1.value())

  settle.root_near(n, 2, estimate.guess_root(n, 2))
}

// Returns the cube root of `n`, rounded down, and its remainder.
pub fn cbrt(n: Nat) -> (Nat, Nat) {
  require n.bit_length() > 3

  claim is_root(n.value(), 3, result.0.value(), result.1.value())

  settle.root_near(n, 3, estimate.guess_root(n, 3))
}
