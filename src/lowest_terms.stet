// Reduces a fraction by Euclid's algorithm, with Lehmer's way of taking many steps at once. `big`
// has a `gcd`, but it isn't proved, and a fraction that's left unreduced could hide a power.

import big { Integer, Nat }
import ./limbs

// This leaves room in an Int to add a weight.
const leading_bits = 62

// Stands for `first * a + second * b`, where `a` and `b` are the numbers being reduced.
data Weights { first: Int, second: Int }

// Returns the numerator and the denominator without their common factors. Zero is 0/1.
pub fn of(numerator: Nat, denominator: Nat) -> (Nat, Nat) {
  require not denominator.is_zero()

  divisor = gcd(numerator, denominator)
  (exact_quotient(numerator, divisor), exact_quotient(denominator, divisor))
}

fn exact_quotient(n: Nat, divisor: Nat) -> Nat {
  division = n.div_rem(divisor) else panic("a denominator's divisor isn't zero")
  if not division.remainder.is_zero() { panic("a common divisor leaves no remainder") }
  division.quotient
}

fn gcd(a: Nat, b: Nat) -> Nat {
  var larger = a.to_integer(), smaller = b.to_integer()
  if a.compare(b) < 0 { swap(edit larger, edit smaller) }

  while not smaller.is_zero() {
    if leading_steps(larger.magnitude, smaller.magnitude) is some((upper, lower)) {
      (larger, smaller) = (upper.apply(larger, smaller), lower.apply(larger, smaller))
    } else {
      division = larger.div_rem_truncated(smaller) else panic("the smaller one isn't zero")
      (larger, smaller) = (smaller, division.remainder)
    }
  }

  larger.magnitude
}

fn Weights.apply(self, a: Integer, b: Integer) -> Integer {
  a.mul_int(@first).add(b.mul_int(@second))
}

// Takes Euclid's steps on the leading bits, for as long as the bits below couldn't change a
// quotient. Returns the pair that they lead to, or none if even the first step is in doubt.
fn leading_steps(larger: Nat, smaller: Nat) -> (Weights, Weights)? {
  shift = larger.bit_length() - leading_bits
  var a = Int(limbs.word_at(larger.limbs, shift)), b = Int(limbs.word_at(smaller.limbs, shift))
  var upper = Weights { first: 1, second: 0 }, lower = Weights { first: 0, second: 1 }
  while b + lower.first > 0 and b + lower.second > 0 {
    quotient = (a + upper.first) / (b + lower.first)
    if quotient != (a + upper.second) / (b + lower.second) { break }

    next = Weights {
      first: upper.first - quotient * lower.first,
      second: upper.second - quotient * lower.second,
    }

    (upper, lower) = (lower, next)
    (a, b) = (b, a - quotient * b)
  }

  if upper.second == 0 { none } else { (upper, lower) }
}
