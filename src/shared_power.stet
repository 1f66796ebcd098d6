// Writes a fraction's two parts as powers with the same exponent, and the largest possible one.
// Every exponent of the denominator divides its largest, so only those are tried on the numerator.

import big { Nat }
import ./exact_power
import ./perfect

// Returns both bases and their exponent, or none if the only exponent that fits both parts is 1.
// With `is_odd_only`, it returns the largest odd exponent.
pub fn largest(numerator: Nat, denominator: Nat, is_odd_only: Bool) -> (Nat, Nat, Int)? {
  require denominator.bit_length() >= 2

  (least_base, multiple) = try perfect.largest_power(denominator, is_odd_only)
  (base, exponent) = try perfect.largest_dividing(numerator, multiple, is_odd_only)
  (base, exact_power.of(least_base, multiple / exponent), exponent)
}
