// Facts about roots, and about which numbers are powers. None of this is compiled.

import big { power }
import ./laws
import ./meaning { Number, is_power, is_signed_power }

// The whole part of a root, by counting up. It gives a proof a name for a power's base.
pub spec fn root_of(n: Int, degree: Int) -> Int {
  opaque

  claim result >= 0

  if n <= 0 { return 0 }
  before = root_of(n - 1, degree)
  if power(before + 1, degree) <= n { before + 1 } else { before }
}

pub proof fn powers_grow(low: Int, high: Int, exponent: Int) {
  require low >= 0, exponent >= 1

  claim power(low, exponent) >= 0
  claim if low < high { power(low, exponent) < power(high, exponent) }
  decreases exponent

  if exponent > 1 { powers_grow(low, high, exponent - 1) }
}

pub proof fn exponents_grow(base: Int, low: Int, high: Int) {
  require base >= 1

  claim if low <= high { power(base, low) <= power(base, high) }
}

proof fn root_of_is_root(n: Int, degree: Int) {
  require n >= 0, degree >= 1

  claim power(root_of(n, degree), degree) <= n < power(root_of(n, degree) + 1, degree)
  decreases n

  if n > 0 {
    root_of_is_root(n - 1, degree)
    powers_grow(root_of(n - 1, degree) + 1, root_of(n - 1, degree) + 2, degree)
  }
}

// A number is a power just when it's the power of its own root.
pub proof fn power_of_root(n: Int, degree: Int) {
  require n >= 0, degree >= 1

  spec root = root_of(n, degree)

  claim is_power(n, degree) == (power(root, degree) == n)

  root_of_is_root(n, degree)
  prove every base: Number {
    if base.value >= 0 and power(base.value, degree) == n { base.value == root }
  } by {
    powers_grow(base.value, root, degree)
    powers_grow(root + 1, base.value, degree)
  }
}

// Between the powers of two numbers, the only powers are those of the numbers between them.
pub proof fn root_is_between(n: Int, degree: Int, low: Int, high: Int) {
  require n >= 0, degree >= 1, low >= 0, high >= 0, is_power(n, degree)

  claim power(root_of(n, degree), degree) == n
  claim if power(low, degree) < n { low < root_of(n, degree) }
  claim if n < power(high, degree) { root_of(n, degree) < high }

  power_of_root(n, degree)
  powers_grow(root_of(n, degree), low, degree)
  powers_grow(high, root_of(n, degree), degree)
}

// A number is a power just when its root leaves no remainder.
pub proof fn remainder_decides(n: Int, degree: Int, root: Int, remainder: Int) {
  require degree >= 1, root >= 0, meaning.is_root(n, degree, root, remainder)

  claim is_power(n, degree) == (remainder == 0)

  if is_power(n, degree) { root_is_between(n, degree, root, root + 1) }
}

// A power above 1 has a base of 2 or more, so it has more bits than its degree.
pub proof fn degree_is_below_length(n: Int, degree: Int) {
  require n >= 2, degree >= 1, is_power(n, degree)

  claim root_of(n, degree) >= 2 and degree < big.bit_size(n)

  laws.powers_of_zero_and_one(degree)
  root_is_between(n, degree, 1, 1)
  powers_grow(2, root_of(n, degree), degree)
  big.bit_size_upper_bound(n)
  exponents_grow(2, big.bit_size(n), degree)
}

// The next integer is at most twice the root, so its power has at most `degree` more bits.
pub proof fn next_power_is_short(root: Int, degree: Int, bits: Int) {
  require root >= 1, degree >= 1, bits >= 0, power(root, degree) < power(2, bits)

  claim power(root + 1, degree) < power(2, bits + degree)

  powers_grow(root + 1, 2 * root, degree)
  laws.bases_multiply(2, root, degree)
  big.exponents_add(2, bits, degree)
}

pub proof fn power_of_negative(base: Int, degree: Int) {
  require degree >= 0

  claim power(-base, degree)
    == if degree % 2 == 0 { power(base, degree) } else { -power(base, degree) }
}

// An integer is a power just when its magnitude is, unless it's negative and the degree is even.
pub proof fn sign_decides(n: Int, degree: Int) {
  require degree >= 1

  spec magnitude = if n < 0 { -n } else { n }
  spec is_possible = is_power(magnitude, degree) and (n >= 0 or degree % 2 == 1)

  claim is_signed_power(n, degree) == is_possible

  prove every base: Number {
    if power(base.value, degree) == n { is_possible }
  } by {
    spec size = if base.value < 0 { -base.value } else { base.value }
    power_of_negative(size, degree)
  }
}
