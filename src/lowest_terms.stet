// Reduces a fraction by Euclid's algorithm, taking many steps at once: by half_gcd.stet while the
// numbers are long, and then in Lehmer's way. `big` has a `gcd`, but it's quadratic and isn't
// proved, and a fraction that's left unreduced could hide a power.

import big { Integer, Nat }
import ./factor_laws
import ./half_gcd
import ./limbs
import ./meaning { Number, has_common_factors, is_in_lowest_terms }
import ./weights { WordWeights }

// This leaves room in an Int to add a weight.
const leading_bits = 62

// If both numbers have this many limbs, half_gcd.stet was measured to be faster.
const shortest_long_limbs = 1000

// Returns the numerator and the denominator without their common factors. Zero is 0/1. Tests lower
// `long_limbs`, so that small numbers are treated as long ones.
pub fn of(numerator: Nat, denominator: Nat, long_limbs: Size = shortest_long_limbs) -> (Nat, Nat) {
  require not denominator.is_zero()

  claim is_in_lowest_terms(result.0.value(), result.1.value())
  claim result.0.value() * denominator.value() == numerator.value() * result.1.value()

  divisor = gcd(numerator, denominator, long_limbs)
  (top, bottom) = (exact_quotient(numerator, divisor), exact_quotient(denominator, divisor))
  proof no_factor_is_left(top.value(), bottom.value(), divisor.value())
  (top, bottom)
}

fn exact_quotient(n: Nat, divisor: Nat) -> Nat {
  claim divisor.value() >= 1 and result.value() * divisor.value() == n.value()

  division = n.div_rem(divisor) else panic("a denominator's divisor isn't zero")
  if not division.remainder.is_zero() { panic("a common divisor leaves no remainder") }
  division.quotient
}

// No step can lose a common factor, whatever its weights. That none is gained is left for
// `exact_quotient` to check.
fn gcd(a: Nat, b: Nat, long_limbs: Size) -> Nat {
  claim has_common_factors(result.value(), a.value(), b.value())

  var larger = a.to_integer(), smaller = b.to_integer()
  if a.compare(b) < 0 { swap(edit larger, edit smaller) }

  while not smaller.is_zero() {
    // Both stay multiples of every common factor, since each is a weighted sum of the last pair.
    invariant has_common_factors(larger.value(), a.value(), b.value())
      and has_common_factors(smaller.value(), a.value(), b.value())

    is_long = smaller.magnitude.limbs.size >= long_limbs
    if is_long
        and half_gcd.leading_steps(larger.magnitude, smaller.magnitude) is some((upper, lower)) {
      (larger, smaller) = (upper.apply(larger, smaller), lower.apply(larger, smaller))

      // Unlike Lehmer's, these steps end with the top halves nearly equal, so either may be larger.
      if larger.compare(smaller) < 0 { swap(edit larger, edit smaller) }
    } else if lehmer_steps(larger.magnitude, smaller.magnitude) is some((upper, lower)) {
      (larger, smaller) = (upper.apply(larger, smaller), lower.apply(larger, smaller))
    } else {
      division = larger.div_rem_truncated(smaller) else panic("the smaller one isn't zero")
      spec quotient = division.quotient.value()
      proof weights.sum_keeps_factors(larger.value(), smaller.value(), 1, -quotient)
      (larger, smaller) = (smaller, division.remainder)
    }
  }

  larger.magnitude
}

// Takes Euclid's steps on the leading bits, for as long as the bits below couldn't change a
// quotient. Returns the pair that they lead to, with the larger first, or none if even the first
// step is in doubt.
//
// half_gcd.stet's loop on words would be correct here too. But its floor can stop it a step or two
// sooner, which at some lengths costs more passes over the numbers than its simpler steps save.
fn lehmer_steps(larger: Nat, smaller: Nat) -> (WordWeights, WordWeights)? {
  shift = larger.bit_length() - leading_bits
  var a = Int(limbs.word_at(larger.limbs, shift)), b = Int(limbs.word_at(smaller.limbs, shift))
  var (upper, lower) = weights.unchanged
  while b + lower.first > 0 and b + lower.second > 0 {
    quotient = (a + upper.first) / (b + lower.first)
    if quotient != (a + upper.second) / (b + lower.second) { break }

    (upper, lower) = (lower, upper.less(quotient, lower))
    (a, b) = (b, a - quotient * b)
  }

  if upper.second == 0 { none } else { (upper, lower) }
}

// A factor that was left would make a common divisor larger than the greatest.
proof fn no_factor_is_left(top: Int, bottom: Int, divisor: Int) {
  require top >= 0, bottom >= 1, divisor >= 1
  require has_common_factors(divisor, top * divisor, bottom * divisor)

  claim is_in_lowest_terms(top, bottom)

  prove every factor: Number {
    if factor.value >= 1 and top % factor.value == 0 and bottom % factor.value == 0 {
      factor.value == 1
    }
  } by {
    spec larger = Number { value: factor.value * divisor }
    factor_laws.multiple_divides(larger.value, top / factor.value)
    factor_laws.multiple_divides(larger.value, bottom / factor.value)
  }
}
