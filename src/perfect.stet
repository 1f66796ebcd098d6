// Writes a number as a power with the largest possible exponent. It takes each prime root for as
// long as that's exact, so what's left at the end is no power at all, and the exponent is the
// product of those primes.

import big { Nat, power }
import ./exact
import ./exponent_laws { any_multiple, fits, fits_none_above, fits_none_below }
import ./exponent_limit
import ./factor_laws
import ./laws
import ./limbs
import ./low_root
import ./meaning { is_prime }
import ./primes { Primes }
import ./root_laws
import ./witnesses

// Numbers up to several thousand bits need no more exponents than these, so they skip the sieve.
const listed_primes = Primes(6000)

// Whether `found` has the largest exponent that fits `n` and divides `multiple`, or is none because
// there's no such exponent.
pub spec fn is_largest(n: Int, is_odd_only: Bool, multiple: Int, found: (Nat, Int)?) -> Bool {
  (base, exponent) = found else return fits_none_above(n, is_odd_only, multiple, 1)
  exponent >= 2
    and (not is_odd_only or exponent % 2 == 1)
    and multiple % exponent == 0
    and power(base.value(), exponent) == n
    and fits_none_above(n, is_odd_only, multiple, exponent)
}

// Returns the base and the largest exponent, or none if the only exponent that fits is 1. With
// `is_odd_only`, it returns the largest odd exponent.
pub fn largest_power(n: Nat, is_odd_only: Bool) -> (Nat, Int)? {
  require n.bit_length() >= 2

  claim is_largest(n.value(), is_odd_only, any_multiple, result)

  twos = limbs.count_twos(n.limbs)
  proof exponent_limit.count_is_a_limit(n.value(), 2, twos)
  if twos == 1 { return none }
  if twos == 0 { return largest_odd_power(n, is_odd_only) }
  if twos < 64 { return largest_dividing(n, twos, is_odd_only) }

  // The factors of 2 would only make each root longer.
  proof exponent_laws.twos_set_aside(n.value(), twos, is_odd_only)
  (base, exponent) = try largest_dividing(n.shr(twos), twos, is_odd_only)
  proof laws.power_of_shifted(base.value(), twos / exponent, exponent)
  (base.shl(twos / exponent), exponent)
}

// The same for an odd number.
inline fn largest_odd_power(n: Nat, is_odd_only: Bool) -> (Nat, Int)? {
  proved require n.value() >= 2

  claim is_largest(n.value(), is_odd_only, any_multiple, result)

  match exponent_limit.of(n) {
    :divides(1) => none
    :divides(multiple) => largest_dividing(n, multiple, is_odd_only)
    :at_most(limit) => {
      (root, prime) = try first_prime_root(n, limit, is_odd_only)

      // allow(may-not-terminate): each call at least halves the number's length.
      inner = largest_power(root, is_odd_only)
      combined(root, prime, inner, proof_only(is_odd_only), proof_only(any_multiple))
    }
  }
}

// Given a number's prime root, and that root's own largest power, returns the number's.
inline fn combined(
  take root: Nat,
  prime: Int,
  take inner: (Nat, Int)?,
  is_odd_only: ProofOnly<Bool>,
  multiple: ProofOnly<Int>,
) -> (Nat, Int) {
  proved require is_prime(prime), not is_odd_only or prime % 2 == 1, multiple >= 0
  proved require is_largest(root.value(), is_odd_only, multiple, inner)

  claim is_largest(power((old root).value(), prime), is_odd_only, multiple * prime, result)

  proof exponent_laws.root_limits_exponents(
    root.value(),
    prime,
    is_odd_only,
    multiple,
    inner?.1 else 1,
  )
  (base, exponent) = take inner else return (root, prime)
  proof laws.exponents_multiply(base.value(), exponent, prime)
  (base, exponent * prime)
}

// Returns the base and the largest exponent above 1 that divides `multiple`, if there is one.
pub fn largest_dividing(n: Nat, multiple: Size, is_odd_only: Bool) -> (Nat, Int)? {
  require multiple > 0

  claim is_largest(n.value(), is_odd_only, multiple, result)

  var left = if is_odd_only { without_factor(multiple, 2) } else { multiple }
  while left > 1 {
    invariant left > 0 and multiple % left == 0 and (not is_odd_only or left % 2 == 1)
    invariant keeps_exponents(n.value(), is_odd_only, multiple, left)

    prime = primes.least_factor(left)
    if take exact.root(n, prime) is some(root) {
      // allow(may-not-terminate): each call at least halves the multiple.
      inner = largest_dividing(root, left / prime, is_odd_only)
      return combined(root, prime, inner, proof_only(is_odd_only), proof_only(left / prime))
    }

    left = without_factor(left, prime)
    proof exponent_laws.prime_is_ruled_out(n.value(), prime, is_odd_only)
  }

  none
}

// Whether each exponent that fits `n` and divides `multiple` also divides `left`.
spec fn keeps_exponents(n: Int, is_odd_only: Bool, multiple: Int, left: Int) -> Bool {
  every exponent: Int {
    if fits(n, is_odd_only, exponent) and multiple % exponent == 0 { left % exponent == 0 }
  }
}

// Divides `n` by a prime for as long as that's exact. Its other divisors remain.
inline fn without_factor(n: Size, prime: Size) -> Size {
  proved require n > 0, is_prime(prime)

  claim result > 0 and n % result == 0 and result % prime != 0
  claim keeps_other_divisors(n, prime, result)

  var left = n
  while left % prime == 0 {
    prove every divisor: Int {
      if divisor > 0 and divisor % prime != 0 and left % divisor == 0 {
        left / prime % divisor == 0
      }
    } by {
      factor_laws.divisor_without_prime(divisor, left / prime, prime)
    }

    left /= prime
  }

  left
}

spec fn keeps_other_divisors(n: Int, prime: Int, left: Int) -> Bool {
  require prime > 0

  every divisor: Int {
    if divisor > 0 and divisor % prime != 0 and n % divisor == 0 { left % divisor == 0 }
  }
}

// Whether `found` is an exact root of a prime degree, or is none because no exponent up to `limit`
// fits.
spec fn is_prime_root(n: Int, is_odd_only: Bool, limit: Int, found: (Nat, Int)?) -> Bool {
  (root, prime) = found else return fits_none_below(n, is_odd_only, limit + 1)
  is_prime(prime) and (not is_odd_only or prime % 2 == 1) and power(root.value(), prime) == n
}

// Returns an exact root of the lowest prime degree that has one, given that none is above `limit`.
fn first_prime_root(n: Nat, limit: Size, is_odd_only: Bool) -> (Nat, Int)? {
  claim is_prime_root(n.value(), is_odd_only, limit, result)

  if not is_odd_only and take exact.root(n, 2) is some(root) { return (root, 2) }
  if take exact.root(n, 3) is some(root) { return (root, 3) }
  if limit <= listed_primes.limit {
    return first_higher_root(n, listed_primes, limit, proof_only(is_odd_only))
  }

  first_higher_root(n, Primes(limit), limit, proof_only(is_odd_only))
}

// The same for the degrees from 5 up. Each first meets a witness if its root would be long, or else
// a test of that root's low word.
fn first_higher_root(
  n: Nat,
  sieved: Primes,
  limit: Size,
  is_odd_only: ProofOnly<Bool>,
) -> (Nat, Int)? {
  require sieved.list.size >= 2, sieved.list[1] == 3, limit <= sieved.limit
  proved require fits_none_below(n.value(), is_odd_only, 4)

  claim is_prime_root(n.value(), is_odd_only, limit, result)

  witnessed = witnesses.reach(n.bit_length() / low_root.longest_bits)
  ending = low_root.of(n)
  var last_pass = witnesses.no_pass
  for at in 2..sieved.list.size {
    // No exponent fits up to the last prime that was tried, whether it's prime or not.
    invariant fits_none_below(n.value(), is_odd_only, sieved.list[at - 1] + 1)

    degree = sieved.list[at]
    proof exponent_laws.first_exponent_is_prime(
      n.value(),
      is_odd_only,
      sieved.list[at - 1] + 1,
      degree,
    )
    if degree > limit { return none }
    is_allowed = if degree <= witnessed {
      witnesses.allows(n, degree, edit last_pass)
    } else {
      ending.allows(degree)
    }

    if is_allowed and take exact.root(n, degree) is some(root) { return (root, degree) }
  }

  none
}
