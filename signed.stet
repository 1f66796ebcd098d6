// Roots and perfect powers of `big.Integer`s, which may be negative. A negative number has only odd
// roots, so it can only be a power with an odd exponent.

pub module

import big { Integer, Nat, power }
import ./introot { Degree }
import ./src/meaning { is_root, is_signed_power }
import ./src/exact_power
import ./src/perfect
import ./src/laws
import ./src/root_laws

// A number's root, rounded down, and the amount by which the number exceeds that root's power.
pub data Root { root: Integer, remainder: Nat }

// The number `base` to the power `exponent`.
pub data Power { base: Integer, exponent: Int }

// No power of an even degree is negative.
pub data EvenRootOfNegative {}

pub EvenRootOfNegative is Shown {
  fn text(self) -> Text { "a negative number has no even root" }
}

// The degree exceeds a negative number's length in bits by more than `max_extra_bits`.
pub data RemainderTooLong { max_extra_bits: Size }

pub RemainderTooLong is Shown {
  fn text(self) -> Text {
    "the remainder would be longer than the number by more than max_extra_bits ({@max_extra_bits})"
  }
}

// How many bits a degree or a number of places may add to a call's numbers, unless the caller says
// otherwise. It limits the remainder of `root`, and the places of `fraction.root` and of its text.
// A number of this many bits takes 16 MiB.
pub const default_max_extra_bits = 1 << 27

// Returns the largest integer whose power of this degree is at most `n`, with the remainder. So it
// rounds down, and not toward zero: the cube root of -9 is -3, with a remainder of 18.
//
// Below -1, a huge degree has a root of -2, and a remainder with as many bits as the degree. That's
// refused if it's longer than `n` by more than `max_extra_bits`.
pub fn root(n: Integer, degree: Degree, max_extra_bits: Size = default_max_extra_bits) -> Root
    fails EvenRootOfNegative | RemainderTooLong {
  spec bits = n.magnitude.bit_length()
  spec has_no_root = n.value() < 0 and degree % 2 == 0
  spec is_too_long = n.value() < -1 and degree % 2 == 1 and degree > bits + max_extra_bits

  claim fails == (has_no_root or is_too_long)
  claim if has_no_root { fails EvenRootOfNegative {} }
  claim if is_too_long { fails RemainderTooLong { .. } }
  claim if succeeds {
    is_root(n.value(), degree, result.root.value(), result.remainder.value())
  }

  // Whatever the degree, a short number can't fill memory.
  claim if succeeds {
    result.remainder.value() < power(2, 2 * bits + max_extra_bits)
  }

  proof n.magnitude.equals_by_value(Nat { limbs: [] })
  if n.negative and degree % 2 == 0 { fail EvenRootOfNegative {} }

  length = n.magnitude.bit_length()
  if n.negative and length > 1 and degree - length > max_extra_bits {
    fail RemainderTooLong { max_extra_bits }
  }

  introot.Root { root: found, remainder } = introot.root(n.magnitude, degree)
  proof root_laws.power_of_negative(found.value(), degree)
  proof if found.value() > 0 {
    root_laws.powers_grow(found.value() - 1, found.value(), degree)
  }

  if not n.negative or remainder.is_zero() {
    proof big.power_of_two_is_monotonic(length, 2 * length + max_extra_bits)
    return Root { root: Integer.from_sign_and_magnitude(n.negative, found), remainder }
  }

  proof laws.powers_of_zero_and_one(degree)
  proof root_laws.next_power_is_short(found.value(), degree, length)
  proof big.power_of_two_is_monotonic(length + degree, 2 * length + max_extra_bits)
  next = found.add(Nat.from_u64(1))
  excess =
    exact_power.of(next, degree).checked_sub(n.magnitude) else panic("the next power is larger")
  Root { root: Integer.from_sign_and_magnitude(true, next), remainder: excess }
}

// Returns the integer whose power of this degree is exactly `n`, or none if there isn't one. Of the
// two roots of an even degree, it returns the one that isn't negative.
pub fn exact_root(n: Integer, degree: Degree) -> Integer? {
  claim if result is some(found) {
    power(found.value(), degree) == n.value() and (found.value() < 0) == (n.value() < 0)
  }

  claim (result is not none) == is_signed_power(n.value(), degree)

  proof n.magnitude.equals_by_value(Nat { limbs: [] })

  // An integer is a power just when its magnitude is, unless its sign rules that out.
  proof root_laws.sign_decides(n.value(), degree)
  if n.negative and degree % 2 == 0 { return none }

  magnitude = try introot.exact_root(n.magnitude, degree)
  proof root_laws.power_of_negative(magnitude.value(), degree)
  Integer.from_sign_and_magnitude(n.negative, magnitude)
}

// Writes `n` as a power with the largest possible exponent, so -64 is (-4)^3. Returns none if no
// exponent above 1 fits. 0 and 1 are reported as squares, and -1 as a cube.
pub fn perfect_power(n: Integer) -> Power? {
  claim if result is some(found) {
    found.exponent >= 2
      and power(found.base.value(), found.exponent) == n.value()
      and (found.base.value() < 0) == (n.value() < 0)
  }

  // No power is missed, and beyond 1 and -1, no exponent is larger than the one that's reported.
  claim every degree: Degree {
    if degree >= 2 and is_signed_power(n.value(), degree) {
      result is some(found) and (-1 <= n.value() <= 1 or degree <= found.exponent)
    }
  }

  claim if -1 <= n.value() <= 1 {
    result is some(found) and found.exponent == if n.value() < 0 { 3 } else { 2 }
  }

  proof laws.square_and_cube(n.value())

  if n.magnitude.bit_length() <= 1 {
    return Power { base: n, exponent: if n.negative { 3 } else { 2 } }
  }

  (base, exponent) = try perfect.largest_power(n.magnitude, is_odd_only: n.negative)
  proof root_laws.power_of_negative(base.value(), exponent)
  Power { base: Integer.from_sign_and_magnitude(n.negative, base), exponent }
}
