// Roots and perfect powers of `big.Integer`s, which may be negative. A negative number has only odd
// roots, so it can only be a power with an odd exponent.

pub module

import big { Integer, Nat, power }
import ./introot { Degree }
import ./src/meaning { is_root }
import ./src/exact_power
import ./src/perfect

// A number's root, rounded down, and the amount by which the number exceeds that root's power.
pub data Root { root: Integer, remainder: Nat }

// The number `base` to the power `exponent`.
pub data Power { base: Integer, exponent: Int }

// No power of an even degree is negative.
pub data EvenRootOfNegative {}

pub EvenRootOfNegative is Shown {
  fn text(self) -> Text { "a negative number has no even root" }
}

// Returns the largest integer whose power of this degree is at most `n`, with the remainder. So it
// rounds down, and not toward zero: the cube root of -9 is -3, with a remainder of 18.
pub fn root(n: Integer, degree: Degree) -> Root fails EvenRootOfNegative {
  claim fails == (n.value() < 0 and degree % 2 == 0)
  tested claim if succeeds {
    is_root(n.value(), degree, result.root.value(), result.remainder.value())
  }

  proof n.magnitude.equals_by_value(Nat { limbs: [] })
  if n.negative and degree % 2 == 0 { fail EvenRootOfNegative {} }

  introot.Root { root: found, remainder } = introot.root(n.magnitude, degree)
  if not n.negative or remainder.is_zero() {
    return Root { root: Integer.from_sign_and_magnitude(n.negative, found), remainder }
  }

  next = found.add(Nat.from_u64(1))
  excess =
    exact_power.of(next, degree).checked_sub(n.magnitude) else panic("the next power is larger")
  Root { root: Integer.from_sign_and_magnitude(true, next), remainder: excess }
}

// Returns the integer whose power of this degree is exactly `n`, or none if there isn't one. Of the
// two roots of an even degree, it returns the one that isn't negative.
pub fn exact_root(n: Integer, degree: Degree) -> Integer? {
  tested claim if result is some(found) { power(found.value(), degree) == n.value() }

  if n.negative and degree % 2 == 0 { return none }
  Integer.from_sign_and_magnitude(n.negative, try introot.exact_root(n.magnitude, degree))
}

// Writes `n` as a power with the largest possible exponent, so -64 is (-4)^3. Returns none if no
// exponent above 1 fits. 0 and 1 are reported as squares, and -1 as a cube.
pub fn perfect_power(n: Integer) -> Power? {
  tested claim if result is some(found) {
    found.exponent >= 2 and power(found.base.value(), found.exponent) == n.value()
  }

  if n.magnitude.bit_length() <= 1 {
    return Power { base: n, exponent: if n.negative { 3 } else { 2 } }
  }

  (base, exponent) = try perfect.largest_power(n.magnitude, is_odd_only: n.negative)
  Power { base: Integer.from_sign_and_magnitude(n.negative, base), exponent }
}
