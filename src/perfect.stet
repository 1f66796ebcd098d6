// Writes a number as a power with the largest possible exponent. It takes each prime root for as
// long as that's exact, so what's left at the end is no power at all, and the exponent is the
// product of those primes.

import big { Nat, power }
import ./exact
import ./exponent_limit
import ./limbs
import ./low_root
import ./primes
import ./witnesses

// Numbers up to several thousand bits need no more exponents than these, so they skip the sieve.
const listed_limit = 6000
const listed_primes = primes.up_to(listed_limit)

// Returns the base and the largest exponent, or none if the only exponent that fits is 1. With
// `is_odd_only`, it returns the largest odd exponent.
pub fn largest_power(n: Nat, is_odd_only: Bool) -> (Nat, Int)? {
  require n.bit_length() >= 2

  tested claim if result is some((base, exponent)) {
    exponent >= 2 and power(base.value(), exponent) == n.value()
  }

  twos = limbs.count_twos(n.limbs)
  if twos == 1 { return none }
  if twos == 0 { return largest_odd_power(n, is_odd_only) }
  if twos < 64 { return largest_dividing(n, twos, is_odd_only) }

  // The factors of 2 would only make each root longer.
  (base, exponent) = try largest_dividing(n.shr(twos), twos, is_odd_only)
  (base.shl(twos / exponent), exponent)
}

// The same for an odd number.
inline fn largest_odd_power(n: Nat, is_odd_only: Bool) -> (Nat, Int)? {
  match exponent_limit.of(n) {
    :divides(1) => none
    :divides(multiple) => largest_dividing(n, multiple, is_odd_only)
    :at_most(limit) => {
      (root, prime) = try first_prime_root(n, limit, is_odd_only)

      // allow(may-not-terminate): each call at least halves the number's length.
      (base, exponent) = largest_power(root, is_odd_only) else return (root, prime)
      (base, exponent * prime)
    }
  }
}

// Returns the base and the largest exponent above 1 that divides `multiple`, if there is one.
fn largest_dividing(n: Nat, multiple: Size, is_odd_only: Bool) -> (Nat, Int)? {
  require multiple > 0

  var left = if is_odd_only { multiple >> multiple.trailing_zeros() } else { multiple }
  while left > 1 {
    prime = primes.least_factor(left)
    left /= prime
    if take exact.root(n, prime) is some(root) {
      // allow(may-not-terminate): each call at least halves the multiple.
      (base, exponent) = largest_dividing(root, left, is_odd_only) else return (root, prime)
      return (base, exponent * prime)
    }

    while left % prime == 0 { left /= prime }
  }

  none
}

// Returns an exact root of the lowest prime degree that has one, given that none is above `limit`.
fn first_prime_root(n: Nat, limit: Size, is_odd_only: Bool) -> (Nat, Int)? {
  if not is_odd_only and take exact.root(n, 2) is some(root) { return (root, 2) }
  if take exact.root(n, 3) is some(root) { return (root, 3) }
  if limit <= listed_limit { return first_higher_root(n, listed_primes, limit) }
  first_higher_root(n, primes.up_to(limit), limit)
}

// The same for the degrees from 5 up. Each first meets a witness if its root would be long, or else
// a test of that root's low word.
fn first_higher_root(n: Nat, ascending: [Size], limit: Size) -> (Nat, Int)? {
  witnessed = witnesses.reach(n.bit_length() / low_root.longest_bits)
  ending = low_root.of(n)
  var last_pass = witnesses.no_pass
  for at, degree in ascending[2..] {
    if degree > limit { break }
    is_allowed = if degree <= witnessed {
      witnesses.allows(n, at, degree, edit last_pass)
    } else {
      ending.allows(degree)
    }

    if is_allowed and take exact.root(n, degree) is some(root) { return (root, degree) }
  }

  none
}
