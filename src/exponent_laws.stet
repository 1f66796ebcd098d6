// Facts about the exponents that a number can be written with. None of this is compiled.

import big { power }
import ./factor_laws { least_prime }
import ./laws
import ./meaning { has_no_prime, has_twos, is_power, is_prime }

// Whether `n` is a power with this exponent, and that's one that is being looked for.
pub spec fn fits(n: Int, is_odd_only: Bool, exponent: Int) -> Bool {
  exponent >= 2 and (not is_odd_only or exponent % 2 == 1) and is_power(n, exponent)
}

pub spec fn fits_none_below(n: Int, is_odd_only: Bool, end: Int) -> Bool {
  every exponent in 2..end { not fits(n, is_odd_only, exponent) }
}

// Every exponent divides 0, so as a multiple it leaves none out.
pub const any_multiple = 0

// Whether no exponent above `top` fits, among those that divide `multiple`.
pub spec fn fits_none_above(n: Int, is_odd_only: Bool, multiple: Int, top: Int) -> Bool {
  every exponent: Int {
    if fits(n, is_odd_only, exponent) and multiple % exponent == 0 { exponent <= top }
  }
}

// If an exponent fits, so does its least prime.
proof fn least_prime_fits(n: Int, is_odd_only: Bool, exponent: Int) {
  require fits(n, is_odd_only, exponent)

  spec prime = least_prime(exponent)

  claim fits(n, is_odd_only, prime) and is_prime(prime) and prime <= exponent

  laws.power_of_multiple_is_power(n, exponent, prime)
}

// So a search in order can skip the numbers that aren't prime, and what it finds is one.
pub proof fn first_exponent_is_prime(n: Int, is_odd_only: Bool, start: Int, end: Int) {
  require fits_none_below(n, is_odd_only, start), has_no_prime(start, end)

  claim fits_none_below(n, is_odd_only, end)
  claim if fits(n, is_odd_only, end) { is_prime(end) }

  prove every exponent in 2..end + 1 {
    if fits(n, is_odd_only, exponent) { exponent == end and is_prime(end) }
  } by {
    least_prime_fits(n, is_odd_only, exponent)
  }
}

// If a prime isn't an exponent, neither is any multiple of it.
pub proof fn prime_is_ruled_out(n: Int, prime: Int, is_odd_only: Bool) {
  require prime >= 2, not is_power(n, prime)

  claim every exponent: Int {
    if fits(n, is_odd_only, exponent) { exponent % prime != 0 }
  } by {
    laws.power_of_multiple_is_power(n, exponent, prime)
  }
}

// No exponent of a prime power is more than that prime times the largest of its root.
pub proof fn root_limits_exponents(
  root: Int,
  prime: Int,
  is_odd_only: Bool,
  multiple: Int,
  top: Int,
) {
  require root >= 0, is_prime(prime), multiple >= 0, top >= 1
  require fits_none_above(root, is_odd_only, multiple, top)

  claim fits_none_above(power(root, prime), is_odd_only, multiple * prime, top * prime)

  prove every exponent: Int {
    if fits(power(root, prime), is_odd_only, exponent) and multiple * prime % exponent == 0 {
      exponent <= top * prime
    }
  } by {
    factor_laws.root_is_power(root, prime, exponent)
    factor_laws.divisor_without_prime(exponent, multiple, prime)
  }
}

// An exponent of a number is also one of its odd part.
pub proof fn twos_set_aside(n: Int, twos: Int, is_odd_only: Bool) {
  require n >= 0, has_twos(n, twos)

  claim every exponent: Int {
    if fits(n, is_odd_only, exponent) { fits(n / power(2, twos), is_odd_only, exponent) }
  } by {
    factor_laws.degree_divides_count(n, exponent, 2, twos)
  }
}
