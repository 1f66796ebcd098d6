// Facts about the exponents that a number can be written with. None of this is compiled.

import big { power }
import ./factor_laws { least_prime }
import ./laws
import ./meaning { has_no_prime, has_twos, is_power, is_prime }
import ./root_laws

// Whether `n` is a power with this exponent, and that's one that is being looked for.
pub spec fn fits(n: Int, is_odd_only: Bool, exponent: Int) -> Bool {
  exponent >= 2 and (not is_odd_only or exponent % 2 == 1) and is_power(n, exponent)
}

pub spec fn fits_none_below(n: Int, is_odd_only: Bool, end: Int) -> Bool {
  every exponent in 2..end { not fits(n, is_odd_only, exponent) }
}

// Every exponent divides 0, so as a multiple it leaves none out.
pub const any_multiple = 0

// Whether no exponent above `top` fits, among those that divide `multiple`.
pub spec fn fits_none_above(n: Int, is_odd_only: Bool, multiple: Int, top: Int) -> Bool {
  every exponent: Int {
    if fits(n, is_odd_only, exponent) and multiple % exponent == 0 { exponent <= top }
  }
}

// If an exponent fits, so does its least prime.
proof fn least_prime_fits(n: Int, is_odd_only: Bool, exponent: Int) {
  require fits(n, is_odd_only, exponent)

  spec prime = least_prime(exponent)

  claim fits(n, is_odd_only, prime) and is_prime(prime) and prime <= exponent

  laws.power_of_multiple_is_power(n, exponent, prime)
}

// So a search in order can skip the numbers that aren't prime, and what it finds is one.
pub proof fn first_exponent_is_prime(n: Int, is_odd_only: Bool, start: Int, end: Int) {
  require fits_none_below(n, is_odd_only, start), has_no_prime(start, end)

  claim fits_none_below(n, is_odd_only, end)
  claim if fits(n, is_odd_only, end) { is_prime(end) }

  prove every exponent in 2..end + 1 {
    if fits(n, is_odd_only, exponent) { exponent == end and is_prime(end) }
  } by {
    least_prime_fits(n, is_odd_only, exponent)
  }
}

// If a prime isn't an exponent, neither is any multiple of it.
pub proof fn prime_is_ruled_out(n: Int, prime: Int, is_odd_only: Bool) {
  require prime >= 2, not is_power(n, prime)

  claim every exponent: Int {
    if fits(n, is_odd_only, exponent) { exponent % prime != 0 }
  } by {
    laws.power_of_multiple_is_power(n, exponent, prime)
  }
}

// No exponent of a prime power is more than that prime times the largest of its root.
pub proof fn root_limits_exponents(
  root: Int,
  prime: Int,
  is_odd_only: Bool,
  multiple: Int,
  top: Int,
) {
  require root >= 0, is_prime(prime), multiple >= 0, top >= 1
  require fits_none_above(root, is_odd_only, multiple, top)

  claim fits_none_above(power(root, prime), is_odd_only, multiple * prime, top * prime)

  prove every exponent: Int {
    if fits(power(root, prime), is_odd_only, exponent) and multiple * prime % exponent == 0 {
      exponent <= top * prime
    }
  } by {
    factor_laws.root_is_power(root, prime, exponent)
    factor_laws.divisor_without_prime(exponent, multiple, prime)
  }
}

// An exponent of a number is also one of its odd part.
pub proof fn twos_set_aside(n: Int, twos: Int, is_odd_only: Bool) {
  require n >= 0, has_twos(n, twos)

  claim every exponent: Int {
    if fits(n, is_odd_only, exponent) { fits(n / power(2, twos), is_odd_only, exponent) }
  } by {
    factor_laws.degree_divides_count(n, exponent, 2, twos)
  }
}

// Every exponent that fits a number divides the largest one that does.
pub proof fn exponents_divide_largest(base: Int, largest: Int, is_odd_only: Bool) {
  require base >= 0, largest >= 1, not is_odd_only or largest % 2 == 1

  spec n = power(base, largest)

  require n >= 2, big.bit_size(n) <= Int.max_value()
  require fits_none_above(n, is_odd_only, any_multiple, largest)

  claim every exponent: Int {
    if fits(n, is_odd_only, exponent) { largest % exponent == 0 }
  } by {
    // What's left of the exponent fits the base, and would make a larger one if it weren't 1.
    spec left = exponent_left(exponent, largest)
    base_keeps_exponent_left(base, largest, exponent)
    root_laws.power_of_root(base, left)
    laws.exponents_multiply(root_laws.root_of(base, left), left, largest)
    root_laws.degree_is_below_length(n, left * largest)
  }
}

// What's left of `exponent` without the prime factors that it shares with `other`.
spec fn exponent_left(exponent: Int, other: Int) -> Int {
  decreases other

  if other <= 1 { return exponent }
  prime = least_prime(other)
  exponent_left(if exponent % prime == 0 { exponent / prime } else { exponent }, other / prime)
}

proof fn base_keeps_exponent_left(base: Int, other: Int, exponent: Int) {
  require base >= 0, other >= 1, exponent >= 1, is_power(power(base, other), exponent)

  spec left = exponent_left(exponent, other)

  claim left >= 1 and is_power(base, left)
  claim if exponent % 2 == 1 { left % 2 == 1 }
  claim if left == 1 { other % exponent == 0 }

  decreases other

  if other > 1 {
    spec prime = least_prime(other)
    spec rest = if exponent % prime == 0 { exponent / prime } else { exponent }
    laws.exponents_multiply(base, other / prime, prime)
    factor_laws.root_is_power(power(base, other / prime), prime, exponent)
    base_keeps_exponent_left(base, other / prime, rest)
    if left == 1 {
      spec times = other / prime / rest * if exponent % prime == 0 { 1 } else { prime }
      prove other == exponent * times
    }
  }
}
