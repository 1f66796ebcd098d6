// Writes a number as a power with the largest possible exponent. It takes each prime root for as
// long as that's exact, so what's left at the end is no power at all, and the exponent is the
// product of those primes.

import big { Nat, power }
import ./exact
import ./exponent_limit
import ./primes

// Numbers up to a few thousand bits need no more exponents than these, so they skip the sieve.
const listed_limit = 1000
const listed_primes = primes.up_to(listed_limit)

// Returns the base and the largest exponent, or none if the only exponent that fits is 1. With
// `is_odd_only`, it returns the largest odd exponent.
pub fn largest_power(n: Nat, is_odd_only: Bool) -> (Nat, Int)? {
  require n.bit_length() >= 2

  tested claim if result is some((base, exponent)) {
    exponent >= 2 and power(base.value(), exponent) == n.value()
  }

  limit = exponent_limit.of(n)
  first = Int(is_odd_only)
  if limit <= listed_limit { return take_roots(n, listed_primes[first..], limit) }
  take_roots(n, primes.up_to(limit)[first..], limit)
}

// Takes every exact root whose degree is in the ascending list `degrees`, given that no exponent
// above `limit` fits.
fn take_roots(n: Nat, degrees: [Size], limit: Size) -> (Nat, Int)? {
  for at, degree in degrees {
    if degree > limit { break }
    root = exact.root(n, degree) else continue

    // A root can't be a power of an earlier degree, since `n` would have been one too.
    // allow(may-not-terminate): each call at least halves the limit.
    (base, exponent) = take_roots(root, degrees[at..], limit / degree) else return (root, degree)
    return (base, exponent * degree)
  }

  none
}
