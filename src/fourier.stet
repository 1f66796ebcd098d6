// Multiplies two polynomials modulo X^length - i by a fast Fourier transform, in vectors of floats.
//
// A product modulo X^2m - w^2 follows from the products modulo X^m - w and X^m + w. Splitting like
// that makes a tree, whose *node* k has the w that `twiddle(k)` returns, and the children 2k and
// 2k + 1. The splitting stops at one row of coefficients, which is multiplied out directly, so no
// step has to move values between a vector's lanes.

import math { pi }
import cpu/simd512

pub const lanes = 8

// Consecutive complex coefficients, with the lowest first.
pub data Row { real: [F64; lanes], imaginary: [F64; lanes] }

pub const zero_row = Row { real: [0.0; lanes], imaginary: [0.0; lanes] }

data Complex { real: F64, imaginary: F64 }

// The node for X^length - i.
const top_node = 2

// A node's twiddle is the product of an entry for each group of this many bits in its number.
const group_bits = 7
const group_size = 1 << group_bits

// Enough groups for any list that fits in memory.
const groups = 7

type Factors = [[Complex; group_size]; groups]

const twiddle_factors = factors_for(pi)

// These give a cube root of the twiddle's square, for a node that's split in three.
const third_factors = factors_for(2.0 * pi / 3.0)

// A third of a turn.
const omega = Complex { real: -0.5, imaginary: F64(0.75).sqrt() }

fn factors_for(whole_angle: F64) -> Factors {
  var factors = [[Complex { real: 1.0, imaginary: 0.0 }; group_size]; groups]
  for group in 0..groups {
    for bits in 0..group_size {
      factors[group][bits] = exact_twiddle(bits << (group * group_bits), whole_angle)
    }
  }

  factors
}

// The node's bits, read backward as a binary fraction, give its share of the whole angle.
fn exact_twiddle(node: Size, whole_angle: F64) -> Complex {
  angle = whole_angle * F64(u64(node).reverse_bits() >> 1) / 9_223_372_036_854_775_808.0
  Complex { real: angle.cos(), imaginary: angle.sin() }
}

inline fn twiddle(node: Size, factors: Factors = twiddle_factors) -> Complex {
  var product = factors[0][node % group_size], left = node >> group_bits, group = 1
  while left > 0 {
    product = product.times(factors[group][left % group_size])
    left = left >> group_bits
    group += 1
  }

  product
}

inline fn Complex.times(self, other: Complex) -> Complex {
  Complex {
    real: @real.mul_add(other.real, @imaginary * -other.imaginary),
    imaginary: @real.mul_add(other.imaginary, @imaginary * other.real),
  }
}

inline fn Complex.conjugate(self) -> Complex { Complex { real: @real, imaginary: -@imaginary } }

inline fn Complex.times_i(self) -> Complex { Complex { real: -@imaginary, imaginary: @real } }

inline fn Complex.negated(self) -> Complex { Complex { real: -@real, imaginary: -@imaginary } }

// Returns how far a coefficient of a product can be off, as a share of the product of the two
// factors' Euclidean lengths. This is Percival's bound: each level of each of the three transforms
// adds its own rounding, which is under 4 units of 2^-53, and its twiddle's error, which is under 6
// units, and 4 more for each further group of bits. A row's direct product counts as one level,
// and a split in three as three.
pub fn error_bound(rows: Size) -> F64 {
  levels = rows.trailing_zeros() + if rows % 3 == 0 { 4 } else { 1 }
  F64(3 * levels * (10 + 4 * (levels / group_bits))) / F64(1 << 53)
}

// Sets `a` to its product with `b`, times the count of rows, and overwrites `b`. If `b` is empty,
// it squares `a`. The count is a power of two from 4 up, or three times any power of two.
pub simd fn multiply(edit a: [Row], edit b: [Row]) {
  require a.size >= 3,
    a.size.is_power_of_two() or (a.size % 3 == 0 and (a.size / 3).is_power_of_two())
  require b.size == a.size or b.size == 0

  simd512.enable()
  if a.size.trailing_zeros() % 2 == 0 {
    multiply_at(edit a, edit b, top_node)
    return
  }

  // One split in two leaves a power of four, or three times one.
  w = twiddle(top_node)
  half = a.size / 2
  for i in 0..half { (a[i], a[half + i]) = split(a[i], a[half + i], w) }
  for i in 0..b.size / 2 { (b[i], b[half + i]) = split(b[i], b[half + i], w) }
  multiply_at(edit a[..half], edit b[..b.size / 2], 2 * top_node)
  multiply_at(edit a[half..], edit b[b.size / 2..], 2 * top_node + 1)
  for i in 0..half { (a[i], a[half + i]) = join(a[i], a[half + i], w) }
}

// Goes down two levels at a time, and finishes each part while it's still in the cache.
simd fn multiply_at(edit a: [Row], edit b: [Row], node: Size) {
  require a.size >= 3, b.size == a.size or b.size == 0

  simd512.enable()
  if a.size == 3 {
    multiply_three(edit a, b, node)
    return
  }

  outer = twiddle(node)
  inner = twiddle(2 * node)
  if a.size == 4 {
    split_in_four(edit a, outer, inner)
    if b.size == 4 { split_in_four(edit b, outer, inner) }
    roots = [inner, inner.negated(), inner.times_i(), inner.times_i().negated()]
    for i in 0..4 {
      a[i] = row_product(a[i], if b.size == 4 { b[i] } else { a[i] }, roots[i])
    }

    join_four(edit a, outer, inner)
    return
  }

  split_in_four(edit a, outer, inner)
  split_in_four(edit b, outer, inner)
  for part in 0..4 {
    // allow(may-not-terminate): each call has a quarter of the rows.
    multiply_at(edit a.chunk(part, a.size / 4), edit b.chunk(part, b.size / 4), 4 * node + part)
  }

  join_four(edit a, outer, inner)
}

// X^3m - t^3 is the product of X^m - t and the same for t turned by a third, either way.
inline fn multiply_three(edit a: [Row], b: [Row], node: Size) {
  require a.size == 3, b.size == 3 or b.size == 0

  t = twiddle(node, third_factors)
  square = t.times(t)
  left = by_thirds(a[0], times(a[1], t), times(a[2], square))
  right = if b.size == 3 { by_thirds(b[0], times(b[1], t), times(b[2], square)) } else { left }
  joined = by_thirds(
    row_product(left[0], right[0], t),
    row_product(left[1], right[1], t.times(omega)),
    row_product(left[2], right[2], t.times(omega.conjugate())),
  )

  a[0] = joined[0]
  a[1] = times(joined[2], t.conjugate())
  a[2] = times(joined[1], square.conjugate())
}

// Returns `a + b * w + c * w^2`, for a `w` of 1, omega and omega^2.
inline fn by_thirds(a: Row, b: Row, c: Row) -> [Row; 3] {
  var sums = [zero_row; 3]
  for k in 0..lanes {
    real = b.real[k] + c.real[k]
    imaginary = b.imaginary[k] + c.imaginary[k]
    sums[0].real[k] = a.real[k] + real
    sums[0].imaginary[k] = a.imaginary[k] + imaginary

    middle_real = real.mul_add(omega.real, a.real[k])
    middle_imaginary = imaginary.mul_add(omega.real, a.imaginary[k])
    real_gap = b.real[k] - c.real[k]
    imaginary_gap = b.imaginary[k] - c.imaginary[k]
    sums[1].real[k] = imaginary_gap.mul_add(-omega.imaginary, middle_real)
    sums[1].imaginary[k] = real_gap.mul_add(omega.imaginary, middle_imaginary)
    sums[2].real[k] = imaginary_gap.mul_add(omega.imaginary, middle_real)
    sums[2].imaginary[k] = real_gap.mul_add(-omega.imaginary, middle_imaginary)
  }

  sums
}

inline fn times(row: Row, w: Complex) -> Row {
  var product = zero_row
  for k in 0..lanes {
    product.real[k] = row.real[k].mul_add(w.real, row.imaginary[k] * -w.imaginary)
    product.imaginary[k] = row.imaginary[k].mul_add(w.real, row.real[k] * w.imaginary)
  }

  product
}

inline fn split_in_four(edit rows: [Row], outer: Complex, inner: Complex) {
  quarter = rows.size / 4
  for i in 0..quarter {
    (first, third) = split(rows[i], rows[2 * quarter + i], outer)
    (second, fourth) = split(rows[quarter + i], rows[3 * quarter + i], outer)
    (rows[i], rows[quarter + i]) = split(first, second, inner)
    (rows[2 * quarter + i], rows[3 * quarter + i]) = split(third, fourth, inner.times_i())
  }
}

inline fn join_four(edit rows: [Row], outer: Complex, inner: Complex) {
  quarter = rows.size / 4
  for i in 0..quarter {
    (first, second) = join(rows[i], rows[quarter + i], inner)
    (third, fourth) = join(rows[2 * quarter + i], rows[3 * quarter + i], inner.times_i())
    (rows[i], rows[2 * quarter + i]) = join(first, third, outer)
    (rows[quarter + i], rows[3 * quarter + i]) = join(second, fourth, outer)
  }
}

// Returns `low + w * high` and `low - w * high`.
inline fn split(low: Row, high: Row, w: Complex) -> (Row, Row) {
  var plus = zero_row, minus = zero_row
  for k in 0..lanes {
    plus.real[k] =
      high.real[k].mul_add(w.real, high.imaginary[k].mul_add(-w.imaginary, low.real[k]))
    plus.imaginary[k] =
      high.imaginary[k].mul_add(w.real, high.real[k].mul_add(w.imaginary, low.imaginary[k]))
    minus.real[k] = low.real[k].mul_add(2.0, -plus.real[k])
    minus.imaginary[k] = low.imaginary[k].mul_add(2.0, -plus.imaginary[k])
  }

  (plus, minus)
}

// Undoes `split`, except that the results are doubled.
inline fn join(plus: Row, minus: Row, w: Complex) -> (Row, Row) {
  var low = zero_row, high = zero_row
  for k in 0..lanes {
    low.real[k] = plus.real[k] + minus.real[k]
    low.imaginary[k] = plus.imaginary[k] + minus.imaginary[k]
    high.real[k] = plus.real[k] - minus.real[k]
    high.imaginary[k] = plus.imaginary[k] - minus.imaginary[k]
  }

  (low, times(high, w.conjugate()))
}

// Returns the product modulo X^lanes - root.
inline fn row_product(a: Row, b: Row, root: Complex) -> Row {
  // Each window of these is `b` times a power of X.
  var real = [0.0; 2 * lanes], imaginary = [0.0; 2 * lanes]
  wrapped = times(b, root)
  for k in 0..lanes {
    (real[k], imaginary[k]) = (wrapped.real[k], wrapped.imaginary[k])
  }

  for k in 0..lanes {
    (real[lanes + k], imaginary[lanes + k]) = (b.real[k], b.imaginary[k])
  }

  // Four separate sums keep the processor from waiting on any one.
  var by_real = zero_row, by_imaginary = zero_row
  for i in 0..lanes {
    for k in 0..lanes {
      at = lanes - i + k
      by_real.real[k] = real[at].mul_add(a.real[i], by_real.real[k])
      by_real.imaginary[k] = imaginary[at].mul_add(a.real[i], by_real.imaginary[k])
      by_imaginary.real[k] = real[at].mul_add(a.imaginary[i], by_imaginary.real[k])
      by_imaginary.imaginary[k] = imaginary[at].mul_add(a.imaginary[i], by_imaginary.imaginary[k])
    }
  }

  for k in 0..lanes {
    by_real.real[k] -= by_imaginary.imaginary[k]
    by_real.imaginary[k] += by_imaginary.real[k]
  }

  by_real
}
