// Writes a number as a power with the largest possible exponent. It takes each prime root for as
// long as that's exact, so what's left at the end is no power at all, and the exponent is the
// product of those primes.

import big { Nat, power }
import ./exact
import ./modulus { Modulus }
import ./primes

// The squares of these primes have a product that fits in a word.
const trial_primes: [u64; 8] = [3, 5, 7, 11, 13, 17, 19, 23]
const trial_squares = Modulus(product_of_squares(trial_primes))
const first_untried_prime: u64 = 29

// Numbers up to a few thousand bits need no more exponents than these, so they skip the sieve.
const listed_limit = 1000
const listed_primes = primes.up_to(listed_limit)

// Returns the base and the largest exponent, or none if the only exponent that fits is 1. With
// `is_odd_only`, it returns the largest odd exponent.
pub fn largest_power(n: Nat, is_odd_only: Bool) -> (Nat, Int)? {
  require n.bit_length() >= 2

  tested claim if result is some((base, exponent)) {
    exponent >= 2 and power(base.value(), exponent) == n.value()
  }

  limit = exponent_limit(n)
  first = Int(is_odd_only)
  if limit <= listed_limit { return take_roots(n, listed_primes[first..], limit) }
  take_roots(n, primes.up_to(limit)[first..], limit)
}

// Takes every exact root whose degree is in the ascending list `degrees`, given that no exponent
// above `limit` fits.
fn take_roots(n: Nat, degrees: [Size], limit: Size) -> (Nat, Int)? {
  for at, degree in degrees {
    if degree > limit { break }
    root = exact.root(n, degree) else continue

    // A root can't be a power of an earlier degree, since `n` would have been one too.
    // allow(may-not-terminate): each call at least halves the limit.
    (base, exponent) = take_roots(root, degrees[at..], limit / degree) else return (root, degree)
    return (base, exponent * degree)
  }

  none
}

// Returns a number that no exponent of `n` can exceed.
fn exponent_limit(n: Nat) -> Size {
  // The exponent divides the number of times that any prime divides `n`.
  twos = exact.count_twos(n)
  if twos > 0 { return twos }

  reduced = if n.limbs is [only] { only } else { trial_squares.remainder_of(n) }
  var least_factor = first_untried_prime
  for prime in reverse trial_primes {
    if reduced % prime != 0 { continue }
    if reduced % (prime * prime) != 0 { return 1 }
    least_factor = prime
  }

  // The base is at least that factor, so each multiplication by it adds at least this many bits.
  (n.bit_length() - 1) / (least_factor.bit_width() - 1)
}

fn product_of_squares(factors: [u64]) -> u64 {
  var product: u64 = 1
  for factor in factors { product *= factor * factor }
  product
}
