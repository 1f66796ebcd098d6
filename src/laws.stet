// Facts about powers that the package's proofs use. None of this is compiled.

import big { power }

// A power's curve lies above its tangent: (x + 1)^k >= x^k + k * x^(k - 1).
proof fn curve_is_above_tangent(x: Int, k: Int) {
  require x >= 0, k >= 1

  claim power(x + 1, k) >= (x + k) * power(x, k - 1)
  decreases k

  if k > 1 {
    curve_is_above_tangent(x, k - 1)
    big.power_is_nonnegative(x, k - 2)
    prove (x + 1) * ((x + k - 1) * power(x, k - 2)) <= (x + 1) * power(x + 1, k - 1)
    prove power(x, k - 1) == x * power(x, k - 2)
    prove (x + 1) * ((x + k - 1) * power(x, k - 2))
      == (x + k) * power(x, k - 1) + (k - 1) * power(x, k - 2)
  }
}

// Adding less than the tangent's rise to x^k doesn't reach (x + 1)^k.
pub proof fn next_power_is_past_tangent(x: Int, k: Int, extra: Int) {
  require x >= 0, k >= 1, extra >= 0

  claim if extra * x < k * power(x, k) { power(x, k) + extra < power(x + 1, k) }

  curve_is_above_tangent(x, k)
  prove power(x, k) == x * power(x, k - 1)
  if extra * x < k * power(x, k) { prove extra < k * power(x, k - 1) }
}

// To show that a * b < c * d, it's enough to round a and b up, each to its own unit, and d down.
pub proof fn products_compare_by_leading_parts(
  a: Int,
  a_unit: Int,
  b: Int,
  b_unit: Int,
  c: Int,
  d: Int,
) {
  require a >= 0, b >= 0, c >= 0, d >= 0, a_unit > 0, b_unit > 0

  claim if (a / a_unit + 1) * (b / b_unit + 1) <= c * (d / (b_unit * a_unit)) { a * b < c * d }

  spec a_top = a / a_unit + 1
  spec b_top = b / b_unit + 1
  spec unit = b_unit * a_unit
  prove a < a_top * a_unit and b < b_top * b_unit
  prove a * b < (a_top * a_unit) * (b_top * b_unit)
  prove d / unit * unit <= d
  prove c * (d / unit * unit) <= c * d
  if a_top * b_top <= c * (d / unit) { prove a_top * b_top * unit <= c * (d / unit) * unit }
}
