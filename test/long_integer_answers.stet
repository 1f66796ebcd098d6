// Runs each call on numbers of about a million bits, where the long multiplications and the deepest
// Newton steps come in. Each answer is checked against its definition.

import big { Nat }
import introot { Power }
import random
import ./helpers/checks { check }
import ./helpers/samples { before, one, random_number }

const bits = 1 << 20

fn check_roots(edit rng: random.Rng, degree: Size) {
  n = random_number(edit rng, bits)
  found = introot.root(n, degree)
  check(found.root.pow(degree).add(found.remainder) == n, "remainder of degree {degree}")
  check(found.root.add(one).pow(degree).compare(n) > 0, "root of degree {degree}")

  raised = found.root.pow(degree)
  check(introot.exact_root(raised, degree) == found.root, "exact root of degree {degree}")
  check(not introot.is_power(raised.add(one), degree), "near power of degree {degree}")
  check(introot.root(before(raised), degree).root == before(found.root), "root below a power")
  check(introot.log(raised, found.root) == degree, "logarithm of a power")
  check(introot.log(before(raised), found.root) == degree - 1, "logarithm below a power")
}

fn check_perfect_power(edit rng: random.Rng, exponent: Size) {
  // 1009 divides the base just once, so the base is no power itself.
  base = random_number(edit rng, max(bits / exponent - 20, 1))
    .mul(Nat.from_u64(2 * 1009 * 1009))
    .add(Nat.from_u64(1009))
  raised = base.pow(exponent)
  check(introot.perfect_power(raised) == Power { base, exponent }, "exponent {exponent}")
}

// Long products are taken in floats, and round worst when every digit is half of the radix.
fn check_worst_digits(digit_bits: Size, length: Size) {
  ones = before(one.shl(length / digit_bits * digit_bits))
  spaced = ones.div_rem(before(one.shl(digit_bits))) else panic("the divisor isn't zero")
  root = spaced.quotient.shl(digit_bits - 1).add(one)
  for degree in 2..=4 {
    raised = root.pow(degree)
    check(introot.exact_root(raised, degree) == root, "root with digits of {digit_bits} bits")
    check(introot.root(before(raised), degree).root == before(root), "root below such a power")
  }
}

fn main() {
  var rng = random.new(1)
  for degree in [2, 3, 4, 17, 1000, 25_013, 300_007] { check_roots(edit rng, degree) }
  for exponent in [2, 61, 67, 720, 10_007, 50_021] { check_perfect_power(edit rng, exponent) }

  for (digit_bits, length) in [(15, 300_000), (14, 900_000), (13, 2_000_000)] {
    check_worst_digits(digit_bits, length)
  }

  // Only 8 and 9 are neighboring powers. But a float sees these two as the powers of 2 beside them,
  // so they are the likeliest to slip past an estimate.
  check(introot.perfect_power(one.shl(bits).add(one)) is none, "2^n + 1")
  check(introot.perfect_power(before(one.shl(bits - 3))) is none, "2^n - 1")
  two = Nat.from_u64(2)
  check(introot.perfect_power(one.shl(bits - 3)) == Power { base: two, exponent: bits - 3 }, "2^n")
}
