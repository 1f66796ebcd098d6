// A fraction's logarithm, from that of a whole quotient of its parts.

import big { Nat }
import ./logarithm
import ./meaning { is_fraction_log }

// Returns the largest exponent for which the power of `base` is at most `numerator / denominator`.
pub fn of(numerator: Nat, denominator: Nat, base: Nat) -> Int {
  require not numerator.is_zero(), not denominator.is_zero(), base.bit_length() >= 2

  claim is_fraction_log(numerator.value(), denominator.value(), base.value(), result)

  if numerator.compare(denominator) >= 0 { return of_quotient(numerator, denominator, base) }

  // This finds the last power that leaves the fraction below 1, so the next one brings it up to 1.
  below = denominator.checked_sub(Nat.from_u64(1)) else panic("the denominator isn't zero")
  -1 - of_quotient(below, numerator, base)
}

// Powers are whole, so dropping the remainder doesn't take the quotient past one.
fn of_quotient(larger: Nat, smaller: Nat, base: Nat) -> Int {
  claim result >= 0 and is_fraction_log(larger.value(), smaller.value(), base.value(), result)

  division = larger.div_rem(smaller) else panic("neither part is zero")
  logarithm.log(division.quotient, base)
}
