// Facts about powers that the package's proofs use. None of this is compiled.

import big { power }
import ./meaning { Number, has_twos, is_power, is_root }

// A power's curve lies above its tangent: (x + 1)^k >= x^k + k * x^(k - 1).
proof fn curve_is_above_tangent(x: Int, k: Int) {
  require x >= 0, k >= 1

  claim power(x + 1, k) >= (x + k) * power(x, k - 1)
  decreases k

  if k > 1 { curve_is_above_tangent(x, k - 1) }
}

// Adding less than the tangent's rise to x^k doesn't reach (x + 1)^k.
pub proof fn next_power_is_past_tangent(x: Int, k: Int, extra: Int) {
  require x >= 0, k >= 1, extra >= 0

  claim if extra * x < k * power(x, k) { power(x, k) + extra < power(x + 1, k) }

  curve_is_above_tangent(x, k)
}

// To show that a * b < c * d, it's enough to round a and b up, each to its own unit, and d down.
pub proof fn products_compare_by_leading_parts(
  a: Int,
  a_unit: Int,
  b: Int,
  b_unit: Int,
  c: Int,
  d: Int,
) {
  require a >= 0, b >= 0, c >= 0, d >= 0, a_unit > 0, b_unit > 0

  claim if (a / a_unit + 1) * (b / b_unit + 1) <= c * (d / (b_unit * a_unit)) { a * b < c * d }

  spec a_top = a / a_unit + 1
  spec b_top = b / b_unit + 1
  spec unit = b_unit * a_unit
  prove a * b < (a_top * a_unit) * (b_top * b_unit)
  prove d / unit * unit <= d
}

// Reducing one factor of a term doesn't change the sum's remainder.
pub proof fn term_can_be_reduced(rest: Int, factor: Int, n: Int, modulus: Int) {
  require rest >= 0, factor >= 0, n >= 0, modulus > 0

  claim (rest + factor * (n % modulus)) % modulus == (rest + factor * n) % modulus
}

// Nor does replacing that factor by another with the same remainder.
pub proof fn term_can_be_replaced(rest: Int, factor: Int, a: Int, b: Int, modulus: Int) {
  require rest >= 0, factor >= 0, a >= 0, b >= 0, modulus > 0, a % modulus == b % modulus

  claim (rest + factor * a) % modulus == (rest + factor * b) % modulus
}

// `big` and the standard library each define powers, and the second has more lemmas.
pub proof fn powers_agree(base: Int, exponent: Int) {
  claim power(base, exponent) == base.power(exponent)
}

pub proof fn base_can_be_reduced(base: Int, exponent: Int, modulus: Int) {
  require base >= 0, modulus > 0

  claim power(base % modulus, exponent) % modulus == power(base, exponent) % modulus
}

pub proof fn exponents_multiply(base: Int, inner: Int, outer: Int) {
  require inner >= 0, outer >= 0

  claim power(power(base, inner), outer) == power(base, inner * outer)

  powers_agree(base, inner)
  power_of_power(base, inner, outer)
}

// A sixth power, say, is also a square.
pub proof fn power_of_multiple_is_power(n: Int, degree: Int, divisor: Int) {
  require degree >= 0, divisor > 0

  claim if is_power(n, degree) and degree % divisor == 0 { is_power(n, divisor) }

  prove every base: Number {
    if base.value >= 0 and power(base.value, degree) == n and degree % divisor == 0 {
      is_power(n, divisor)
    }
  } by {
    exponents_multiply(base.value, degree / divisor, divisor)
  }
}

// One step of raising to a power by squaring keeps the remainder of `raised * square^left`.
pub proof fn square_and_multiply(raised: Int, square: Int, left: Int, modulus: Int) {
  require raised >= 0, square >= 0, left >= 0, modulus > 0

  spec next = if left % 2 == 1 { raised * square % modulus } else { raised }

  claim next * power(square * square % modulus, left / 2) % modulus
    == raised * power(square, left) % modulus
}

// Shifting a number up adds to its factors of 2.
pub proof fn twos_add(n: Int, count: Int, added: Int) {
  require n >= 0, has_twos(n, count), added >= 0

  claim has_twos(n * power(2, added), count + added)
}

pub proof fn bases_multiply(a: Int, b: Int, exponent: Int) {
  claim power(a * b, exponent) == power(a, exponent) * power(b, exponent)
}

// The power of `odd * 2^count` is the power of `odd`, shifted up.
pub proof fn power_of_shifted(odd: Int, count: Int, exponent: Int) {
  require count >= 0, exponent >= 0

  claim power(odd * power(2, count), exponent) == power(odd, exponent) * power(2, count * exponent)

  bases_multiply(odd, power(2, count), exponent)
  exponents_multiply(2, count, exponent)
}

pub proof fn remainder_by_product(n: Int, first: Int, second: Int) {
  require n >= 0, first > 0, second > 0

  claim n % (first * second) == n % first + first * (n / first % second)
}

pub proof fn square_and_cube(x: Int) {
  claim power(x, 1) == x and power(x, 2) == x * x and power(x, 3) == x * x * x
}

// If a number was scaled by 2^(scale * degree) to find its root, that root can be scaled back.
pub proof fn root_scales_back(n: Int, degree: Int, scale: Int, root: Int, rest: Int) {
  require n >= 0, degree >= 1, scale >= 0, root >= 0, rest >= 0, root % power(2, scale) == 0
  require power(root, degree) + rest == n * power(2, scale * degree)
  require n * power(2, scale * degree) < power(root + power(2, scale), degree)

  claim is_root(n, degree, root / power(2, scale), rest / power(2, scale * degree))

  spec whole = root / power(2, scale)
  power_of_shifted(whole, scale, degree)
  power_of_shifted(whole + 1, scale, degree)
}

pub proof fn halve_exponent(base: Int, exponent: Int) {
  require exponent >= 0

  claim power(base, exponent)
    == power(base * base, exponent / 2) * if exponent % 2 == 1 { base } else { 1 }
}

pub proof fn powers_of_zero_and_one(exponent: Int) {
  claim power(1, exponent) == 1 and (exponent <= 0 or power(0, exponent) == 0)
}

pub proof fn remainder_of_remainder(n: Int, product: Int, modulus: Int) {
  require n >= 0, product > 0, modulus > 0, product % modulus == 0

  claim n % product % modulus == n % modulus
}
