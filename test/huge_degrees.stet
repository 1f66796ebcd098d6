// A degree may come from outside, so it mustn't be able to crash a program or fill its memory. This
// runs every call that takes one, on degrees of every length that are beyond the number's own.

import big { Integer, Nat }
import introot { Degree, Root }
import introot/fraction { Fraction, Side }
import introot/signed
import ./helpers/checks { check }
import ./helpers/samples { one }

fn check_every_call(n: Integer, degree: Degree) {
  inputs = "{n} and the degree {degree}"
  magnitude = n.magnitude
  root = if n.is_zero() { Nat.zero() } else { one }
  remainder = magnitude.checked_sub(root) else panic("the root is at most the number")
  is_exact = remainder.is_zero()

  check(introot.root(magnitude, degree) == Root { root, remainder }, "root for {inputs}")
  check((introot.exact_root(magnitude, degree) is not none) == is_exact, "exact root for {inputs}")
  check(introot.is_power(magnitude, degree) == is_exact, "test for {inputs}")
  check(introot.could_be_power(magnitude, degree) or not is_exact, "quick test for {inputs}")

  has_exact_root = is_exact and (not n.negative or degree % 2 == 1)
  check((signed.exact_root(n, degree) is not none) == has_exact_root, "signed root for {inputs}")

  found = signed.root(n, degree) catch _ {
    check(n.negative and not has_exact_root, "refusal for {inputs}")
    return
  }

  longest = magnitude.bit_length() + signed.default_max_extra_bits
  check(found.remainder.bit_length() <= longest, "length of remainder for {inputs}")
}

// Once the degree is twice each part's length, the nearest integer to the root is its sign.
fn check_fraction(n: Integer, denominator: Nat, degree: Degree) {
  inputs = "{n} over {denominator} and the degree {degree}"
  x = Fraction { numerator: n, denominator }
  has_root = not n.negative or degree % 2 == 1
  order = n.sign() * denominator.compare(n.magnitude)
  has_exact_root = fraction.exact_root(x, degree) is not none
  check(has_exact_root == (has_root and order == 0), "exact root for {inputs}")

  for rounding in Round.all {
    found = fraction.root(x, degree, :decimal(0), rounding) catch _ {
      check(not has_root, "refusal for {inputs}")
      continue
    }

    // A rounding that isn't to nearest may go on to the next integer, on the root's far side.
    passes = match rounding {
      :floor => order > 0
      :ceiling => order < 0
      :down => order * n.sign() > 0
      :up => order * n.sign() < 0
      :half_up | :half_down | :half_even => false
    }

    (count, side) = if passes { (n.sign() - order, -order) } else { (n.sign(), order) }
    is_right = found.count.to_int() == count and found.side == Side.all[side + 1]
    check(has_root and is_right, "{rounding} root for {inputs}")
  }

  if degree > signed.default_max_extra_bits {
    _ = fraction.root(x, degree, :binary(1), :floor) catch _ { return }
    panic("a place was allowed for the degree {degree}")
  }
}

fn main() {
  numbers = [0, 1, 2, 5, Int.max_value()].map(n => Integer.from_int(n))
    + [Integer.from_int(3).pow(500), Integer.from_int(2).pow(1000)]
  for shift in 0..=53 {
    for degree in [Int.max_value() >> shift, (Int.max_value() >> shift) - 1] {
      for n in numbers {
        check_every_call(n, degree)
        check_every_call(n.neg(), degree)
        for denominator in numbers[1..] {
          if degree < 2 * max(n.magnitude.bit_length(), denominator.magnitude.bit_length()) {
            continue
          }

          check_fraction(n, denominator.magnitude, degree)
          check_fraction(n.neg(), denominator.magnitude, degree)
        }
      }
    }
  }
}
