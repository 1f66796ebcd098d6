// Writes a fraction's two parts as powers with the same exponent, and the largest possible one.
// Every exponent of the denominator divides its largest, so only those are tried on the numerator.

import big { Nat, power }
import ./exact_power
import ./exponent_laws { fits }
import ./laws
import ./perfect

// Returns both bases and their exponent, or none if the only exponent that fits both parts is 1.
// With `is_odd_only`, it returns the largest odd exponent.
pub fn largest(numerator: Nat, denominator: Nat, is_odd_only: Bool) -> (Nat, Nat, Int)? {
  require denominator.bit_length() >= 2

  claim if result is some((top, bottom, exponent)) {
    exponent >= 2
      and (not is_odd_only or exponent % 2 == 1)
      and power(top.value(), exponent) == numerator.value()
      and power(bottom.value(), exponent) == denominator.value()
  }

  claim every shared: Int {
    if fits(numerator.value(), is_odd_only, shared)
        and fits(denominator.value(), is_odd_only, shared) {
      result is some((_, _, exponent)) and shared <= exponent
    }
  }

  (least_base, multiple) = try perfect.largest_power(denominator, is_odd_only)
  proof exponent_laws.exponents_divide_largest(least_base.value(), multiple, is_odd_only)
  (base, exponent) = try perfect.largest_dividing(numerator, multiple, is_odd_only)
  proof laws.exponents_multiply(least_base.value(), multiple / exponent, exponent)
  (base, exact_power.of(least_base, multiple / exponent), exponent)
}
