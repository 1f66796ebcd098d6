// The terms that the package's claims are written in. None of this is compiled.

import big { power }

// Whether `root` is the whole part of the root of `n`, and `remainder` is what it leaves over.
pub spec fn is_root(n: Int, degree: Int, root: Int, remainder: Int) -> Bool {
  power(root, degree) <= n < power(root + 1, degree) and remainder == n - power(root, degree)
}

// Whether `guess` is the whole part of the root of `n`, or one more than that.
pub spec fn is_root_or_next(n: Int, degree: Int, guess: Int) -> Bool {
  guess >= 1 and power(guess - 1, degree) <= n < power(guess + 1, degree)
}

// Whether `exponent` is the whole part of the logarithm of `n`.
pub spec fn is_log(n: Int, base: Int, exponent: Int) -> Bool {
  exponent >= 0 and power(base, exponent) <= n < power(base, exponent + 1)
}

// A number for `any` and `every` to range over. A plain Int there would stop at 64 bits.
pub spec data Number { value: Int }

// Whether `n` is some number's power of this degree.
pub spec fn is_power(n: Int, degree: Int) -> Bool {
  any base: Number { base.value >= 0 and power(base.value, degree) == n }
}

// The same for any integer, whose base may be negative too.
pub spec fn is_signed_power(n: Int, degree: Int) -> Bool {
  any base: Number { power(base.value, degree) == n }
}

pub spec fn is_prime(n: Int) -> Bool {
  n >= 2 and every divisor in 2..n { n % divisor != 0 }
}

pub spec fn has_no_prime(start: Int, end: Int) -> Bool {
  every n in start..end { not is_prime(n) }
}

// Whether `prime` divides `n` exactly `count` times.
pub spec fn has_factors(n: Int, prime: Int, count: Int) -> Bool {
  prime >= 2
    and count >= 0
    and n % power(prime, count) == 0
    and n / power(prime, count) % prime != 0
}

// Whether `n` is an odd number times 2^count.
pub spec fn has_twos(n: Int, count: Int) -> Bool { has_factors(n, 2, count) }

// Whether `exponent`, which may be negative, is the logarithm of the fraction, rounded down.
pub spec fn is_fraction_log(numerator: Int, denominator: Int, base: Int, exponent: Int) -> Bool {
  is_power_at_most(base, exponent, numerator, denominator)
    and not is_power_at_most(base, exponent + 1, numerator, denominator)
}

spec fn is_power_at_most(base: Int, exponent: Int, numerator: Int, denominator: Int) -> Bool {
  if exponent >= 0 {
    power(base, exponent) * denominator <= numerator
  } else {
    denominator <= numerator * power(base, -exponent)
  }
}

// The true root of a fraction, times `scale`. It's seldom a fraction itself, so it's only known by
// how other numbers compare with it.
pub spec data TrueRoot { numerator: Int, denominator: Int, degree: Int, scale: Int }

// Negative, zero or positive, as `halves / 2` is below, equal to or above the root. The power keeps
// its base's sign, so that a negative number is below an even root too.
pub spec fn TrueRoot.excess(self, halves: Int) -> Int {
  raised = if halves < 0 { -power(-halves, @degree) } else { power(halves, @degree) }
  raised * @denominator - @numerator * power(2 * @scale, @degree)
}

// Whether this rounding takes the root to `count`.
pub spec fn TrueRoot.rounds_to(self, rounding: Round, count: Int) -> Bool {
  is_floor = @excess(2 * count) <= 0 < @excess(2 * count + 2)
  is_ceiling = @excess(2 * count - 2) < 0 <= @excess(2 * count)

  // A count may be half a place above the root, or half a place below it, only if it wins that tie.
  lower = @excess(2 * count - 1)
  upper = @excess(2 * count + 1)
  match rounding {
    :floor => is_floor
    :ceiling => is_ceiling
    :down => if @numerator < 0 { is_ceiling } else { is_floor }
    :up => if @numerator < 0 { is_floor } else { is_ceiling }
    :half_up => if @numerator < 0 { lower < 0 <= upper } else { lower <= 0 < upper }
    :half_down => if @numerator < 0 { lower <= 0 < upper } else { lower < 0 <= upper }
    :half_even => if count % 2 == 0 { lower <= 0 <= upper } else { lower < 0 < upper }
  }
}

// Whether `count` is less than a place below the root, equal to it, or less than a place above it,
// as `order` is -1, 0 or 1.
pub spec fn TrueRoot.is_near(self, count: Int, order: Int) -> Bool {
  @excess(2 * count - 2) < 0 < @excess(2 * count + 2) and @excess(2 * count).sign() == order
}

// Whether every number that divides both `a` and `b` also divides `n`.
pub spec fn has_common_factors(n: Int, a: Int, b: Int) -> Bool {
  every factor: Number {
    if factor.value >= 1 and a % factor.value == 0 and b % factor.value == 0 {
      n % factor.value == 0
    }
  }
}

pub spec fn is_in_lowest_terms(numerator: Int, denominator: Int) -> Bool {
  denominator >= 1 and has_common_factors(1, numerator.abs(), denominator)
}

// Whether `numerator / denominator` is the power of this degree of `top / bottom`.
pub spec fn is_power_of(
  numerator: Int,
  denominator: Int,
  degree: Int,
  top: Int,
  bottom: Int,
) -> Bool {
  bottom >= 1 and power(top, degree) * denominator == numerator * power(bottom, degree)
}

// A fraction's two parts, for a lemma to take, or for `any` and `every` to range over.
pub spec data Ratio { top: Int, bottom: Int }

// Whether the fraction is some fraction's power of this degree, in any terms.
pub spec fn is_fraction_power(numerator: Int, denominator: Int, degree: Int) -> Bool {
  any base: Ratio {
    is_power_of(numerator, denominator, degree, base.top, base.bottom)
  }
}
