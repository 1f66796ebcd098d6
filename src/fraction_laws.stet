// Facts about fractions in lowest terms, and their powers. None of this is compiled.

import big { power }
import ./factor_laws { least_prime }
import ./laws
import ./meaning {
  Number, Ratio, is_fraction_power, is_in_lowest_terms, is_power, is_power_of, is_signed_power,
}
import ./root_laws

proof fn factor_is_not_shared(top: Int, bottom: Int, factor: Int) {
  require top >= 0, is_in_lowest_terms(top, bottom), factor >= 2

  claim top % factor != 0 or bottom % factor != 0

  spec shared = Number { value: factor }
  prove top.abs() == top
  prove 1 % shared.value == 1
  prove top.abs() % shared.value != 0 or bottom % shared.value != 0
}

// A divisor of the denominator shares no factor with a divisor of the numerator.
proof fn divisors_stay_lowest(top: Int, bottom: Int, small_top: Int, small_bottom: Int) {
  require top >= 0, is_in_lowest_terms(top, bottom), small_top >= 0, small_bottom >= 1
  require bottom % small_bottom == 0, if small_top == 0 { top == 0 } else { top % small_top == 0 }

  claim is_in_lowest_terms(small_top, small_bottom)
}

// The lowest denominator divides every other one. This takes its primes out one at a time.
proof fn lowest_denominator_divides(top: Int, bottom: Int, numerator: Int, denominator: Int) {
  require top >= 0, numerator >= 0, denominator >= 1, is_in_lowest_terms(top, bottom)
  require top * denominator == numerator * bottom

  claim denominator % bottom == 0
  decreases bottom

  if bottom >= 2 {
    spec prime = least_prime(bottom)
    factor_is_not_shared(top, bottom, prime)
    prove top * denominator == prime * (numerator * (bottom / prime))
    factor_laws.multiple_divides(prime, numerator * (bottom / prime))
    factor_laws.prime_divides_a_factor(prime, top, denominator)
    factor_laws.multiple_divides(bottom / prime, prime)
    lowest_denominator_divides(top, bottom / prime, numerator, denominator / prime)
  }
}

proof fn powers_stay_lowest(top: Int, bottom: Int, degree: Int) {
  require top >= 0, degree >= 1, is_in_lowest_terms(top, bottom)

  claim is_in_lowest_terms(power(top, degree), power(bottom, degree))

  root_laws.powers_grow(top, top, degree)
  prove every factor: Number {
    if factor.value >= 2 and power(top, degree) % factor.value == 0 {
      power(bottom, degree) % factor.value != 0
    }
  } by {
    spec prime = least_prime(factor.value)
    factor_laws.least_prime_divides(factor.value)
    factor_laws.divisors_chain(prime, factor.value, power(bottom, degree))
    factor_laws.prime_divides_base(prime, top, degree)
    factor_laws.prime_divides_base(prime, bottom, degree)
    factor_is_not_shared(top, bottom, prime)
  }
}

// Once the base is reduced, its power is in lowest terms too, and a value has only one such form.
proof fn parts_are_powers(numerator: Int, denominator: Int, degree: Int, top: Int, bottom: Int) {
  require numerator >= 0, top >= 0, degree >= 1, is_in_lowest_terms(numerator, denominator)
  require is_power_of(numerator, denominator, degree, top, bottom)

  spec are_both = is_power(numerator, degree) and is_power(denominator, degree)

  claim are_both

  decreases bottom

  if is_in_lowest_terms(top, bottom) {
    powers_stay_lowest(top, bottom, degree)
    lowest_denominator_divides(numerator, denominator, power(top, degree), power(bottom, degree))
    lowest_denominator_divides(power(top, degree), power(bottom, degree), numerator, denominator)
    prove power(bottom, degree) == denominator
  } else {
    prove every factor: Number {
      if factor.value >= 2 and top % factor.value == 0 and bottom % factor.value == 0 { are_both }
    } by {
      spec small_top = top / factor.value
      spec small_bottom = bottom / factor.value
      laws.bases_multiply(factor.value, small_top, degree)
      laws.bases_multiply(factor.value, small_bottom, degree)
      prove power(factor.value, degree) * (power(small_top, degree) * denominator)
        == power(factor.value, degree) * (numerator * power(small_bottom, degree))
      parts_are_powers(numerator, denominator, degree, small_top, small_bottom)
    }
  }
}

// Whether `lowest` is the value of `x` in lowest terms.
pub spec fn reduces_to(x: Ratio, lowest: Ratio) -> Bool {
  x.bottom >= 1
    and is_in_lowest_terms(lowest.top, lowest.bottom)
    and lowest.top * x.bottom == x.top * lowest.bottom
}

// Whether both parts are powers of this degree, and it's one that the sign allows.
pub spec fn are_powers(parts: Ratio, degree: Int) -> Bool {
  is_signed_power(parts.top, degree)
    and is_power(parts.top.abs(), degree)
    and is_power(parts.bottom, degree)
    and (parts.top >= 0 or degree % 2 == 1)
}

// If a fraction is a power, so are both of its parts in lowest terms.
pub proof fn lowest_parts_are_powers(x: Ratio, lowest: Ratio, degree: Int) {
  require degree >= 1, reduces_to(x, lowest)

  claim if is_fraction_power(x.top, x.bottom, degree) { are_powers(lowest, degree) }

  prove every base: Ratio {
    if is_power_of(x.top, x.bottom, degree, base.top, base.bottom) { are_powers(lowest, degree) }
  } by {
    spec size = base.top.abs()
    root_laws.power_of_negative(size, degree)
    parts_are_powers(lowest.top.abs(), lowest.bottom, degree, size, base.bottom)
  }
}

// The roots of those parts make the fraction's root, which is in lowest terms too.
pub proof fn roots_of_lowest_parts(x: Ratio, degree: Int, root: Ratio) {
  require degree >= 1, root.bottom >= 0
  require reduces_to(x, Ratio { top: power(root.top, degree), bottom: power(root.bottom, degree) })

  claim is_in_lowest_terms(root.top, root.bottom)
    and is_power_of(x.top, x.bottom, degree, root.top, root.bottom)
  claim is_fraction_power(x.top, x.bottom, degree)

  spec size = root.top.abs()
  root_laws.power_of_negative(size, degree)
  divisors_stay_lowest(power(size, degree), power(root.bottom, degree), size, root.bottom)
}

// In lowest terms, 0, 1 and -1 have a denominator of 1.
pub proof fn zero_and_one_are_whole(x: Ratio, lowest: Ratio) {
  require reduces_to(x, lowest)

  claim (x.top == 0 or x.top.abs() == x.bottom) == (lowest.bottom == 1 and -1 <= lowest.top <= 1)

  if lowest.bottom >= 2 {
    factor_is_not_shared(lowest.top.abs(), lowest.bottom, lowest.bottom)
  }
}
