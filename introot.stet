// Exact roots, logarithms and perfect powers of integers of any size.
//
// Numbers are `big.Nat`s. To make one from machine words, call `Nat.from_limbs`.
//
// Careful: how long a call takes depends on its values, so don't use this package for a secret.

pub module

import big { Nat }
import ./src/meaning { is_root }
import ./src/newton_sqrt

// The whole part of a number's root, and the amount by which the number exceeds that part's power.
pub data Root { root: Nat, remainder: Nat }

// Returns the largest number whose square is at most `n`, with the remainder.
pub fn sqrt(n: Nat) -> Root {
  tested claim is_root(n.value(), 2, result.root.value(), result.remainder.value())

  (root, remainder) = newton_sqrt.sqrt(n)
  Root { root, remainder }
}
