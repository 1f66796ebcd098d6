// Estimates a root by Newton's method. A float gives the first 50 bits, and each step nearly
// doubles them. A step reads only as many of the input's bits as it needs, so the whole estimate
// costs a few multiplications of the root's length, however long the input is.
//
// A root *at precision p* is the real root, scaled by a power of two to have p bits before its
// point. Each function here returns a whole number that is less than 2 away from that.

import big { Integer, Nat }
import u128 { U128 }
import ./fixed
import ./leading
import ./limbs
import ./meaning { is_root_or_next }
import ./multiply
import ./quotient
import ./short_power

const float_precision = 50

// The first step works in two words, and reaches this precision for any degree below 2^26.
const wide_precision = 96

// The estimate has this many bits after the root's point, so it's rarely unsure of the whole part.
const fraction_bits = 12

// Twice the most that an estimate can be off by.
const margin: u64 = 4

// Products and quotients keep this many more bits than a step returns, to absorb their rounding.
const spare_bits = 8

// The number `mantissa * 2^shift`.
data Scaled { mantissa: Nat, shift: Int }

// Returns the whole part of the root. If the root is within 1/500 of the next integer, it may
// return that integer instead. So if `n` is an exact power, it returns the exact root.
pub fn guess_root(n: Nat, degree: Int) -> Nat {
  require 2 <= degree < n.bit_length()

  tested claim is_root_or_next(n.value(), degree, result.value())

  precision = root_bits(n, degree) + fraction_bits
  if precision <= float_precision {
    return Nat.from_u64((float_root(n, degree, precision) + margin) >> fraction_bits)
  }

  if is_within_first_step(degree, precision) {
    guess = first_step(n, degree, precision).wrapping_add(U128 { low: margin }).shr(fraction_bits)
    return fixed.to_nat([guess.low, guess.high])
  }

  root_at(n, degree, precision).add(Nat.from_u64(margin)).shr(fraction_bits)
}

fn root_bits(n: Nat, degree: Int) -> Int { n.bit_length().ceil_div(degree) }

fn root_at(n: Nat, degree: Int, precision: Int) -> Nat {
  if precision <= float_precision { return Nat.from_u64(float_root(n, degree, precision)) }

  if is_within_first_step(degree, precision) {
    root = first_step(n, degree, precision)
    return fixed.to_nat([root.low, root.high])
  }

  // A step takes a relative error of e to (degree - 1) / 2 * e^2. Starting from this precision,
  // that's at most 1/8 of the last bit. It's below `precision` for any input under 40 terabytes.
  start = (precision + degree.bit_width() + 7) / 2

  // allow(may-not-terminate): each call nearly halves the precision.
  newton_step(n, degree, root_at(n, degree, start), start, precision)
}

fn float_root(n: Nat, degree: Int, precision: Int) -> u64 {
  require 1 <= precision <= float_precision

  (mantissa, _) = leading.of(n).root(degree)
  u64(mantissa * leading.power_of_two(precision - 1))
}

// What `first_step` leaves out is about degree^2 times the cube of the float's error.
inline fn is_within_first_step(degree: Int, precision: Int) -> Bool {
  precision <= min(wide_precision, 3 * float_precision - 2 * degree.bit_width() - 2)
}

// Takes one Newton step from the float's root. The correction is short enough for a float too.
fn first_step(n: Nat, degree: Int, precision: Int) -> U128 {
  require 1 <= precision <= wide_precision

  // The root is about x * 2^(exponent - 62), and that number's power is `raised * 2^shift`.
  (mantissa, exponent) = leading.of(n).root(degree)
  x = u64(mantissa * F64(1 << 62))
  unused = x.leading_zeros()
  (raised, raised_shift) = short_power.of([0, x << unused], degree)
  shift = raised_shift + (exponent - 126 - unused) * degree

  var gap = [limbs.word_at(n.limbs, shift), limbs.word_at(n.limbs, shift + 64)]
  _ = fixed.subtract(edit gap, raised)

  // The low word is read as signed too, so that a small negative gap keeps all its bits.
  high = Int.wrap(gap[1]) + Int(gap[0] >> 63)
  excess = (F64(high) + F64(Int.wrap(gap[0])) * leading.power_of_two(-64)) / F64(raised[1])

  // These are the first two terms of (1 + excess)^(1 / degree) - 1.
  share = excess / F64(degree)
  step = mantissa * share * (1.0 - 0.5 * (excess - share))
  root = (i128(x) << 33) + Int(step * leading.power_of_two(wide_precision - 1))
  u128.wrap(root >> (wide_precision - precision))
}

// Takes the root `x` from the precision `from` to the precision `to`, by adding
// (n - x^degree) / (degree * x^(degree - 1)).
fn newton_step(n: Nat, degree: Int, x: Nat, from: Int, to: Int) -> Nat {
  slope = leading_power(x, degree - 1, to + spare_bits)
  length = slope.mantissa.bit_length()

  // The correction only has the bits that are being added, so its divisor needs no more than that.
  // And since `x` is less than 2 off, the top of its power is the same as that of `n`.
  added = to - from
  dropped = max(length - added - spare_bits, 0)
  shift = (from - root_bits(n, degree)) * degree - slope.shift
  gap = multiply.shortfall(n, shift, slope.mantissa, x, dropped, length + degree.bit_width() + 3)
  divisor = slope.mantissa.shr(dropped).mul(Nat.from_u64(u64(degree)))
  step = quotient.of(gap.magnitude, added, divisor)
  multiply.corrected(x, added, Integer.from_sign_and_magnitude(gap.negative, step))
}

// Raises `base` to a power, and keeps only the first `bits` bits of each product.
fn leading_power(base: Nat, exponent: Int, bits: Int) -> Scaled {
  require exponent >= 1

  if exponent >= 2 {
    size = (bits + short_power.lost_bits).ceil_div(64)
    if size <= 3 { return power_in_arrays<3>(base, exponent) }
    if size <= 4 { return power_in_arrays<4>(base, exponent) }
    if size <= 6 { return power_in_arrays<6>(base, exponent) }
  }

  var raised = Scaled { mantissa: base, shift: 0 }
  for bit in reverse 0..exponent.bit_width() - 1 {
    raised = leading_product(raised.mantissa, raised.mantissa, 2 * raised.shift, bits)
    if (exponent >> bit) & 1 == 1 {
      raised = leading_product(raised.mantissa, base, raised.shift, bits)
    }
  }

  raised
}

fn power_in_arrays<size>(base: Nat, exponent: Int) -> Scaled {
  unused = 64 * size - base.bit_length()
  var top = [u64(0); size]
  for i in 0..size { top[i] = limbs.word_at(base.limbs, 64 * i - unused) }

  (raised, shift) = short_power.of(top, exponent)
  Scaled { mantissa: Nat { limbs: raised.list() }, shift: shift - unused * exponent }
}

// Returns `a * b * 2^shift`, to at least `bits` bits.
fn leading_product(a: Nat, b: Nat, shift: Int, bits: Int) -> Scaled {
  dropped = max(a.bit_length() + b.bit_length() - 1 - bits, 0)
  Scaled { mantissa: multiply.shifted_product(a, b, dropped), shift: shift + dropped }
}
