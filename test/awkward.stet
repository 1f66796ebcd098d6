// The proofs say nothing of a call that panics or never ends. So this runs every call, in optimized
// code, on the numbers that are likeliest to upset a guess: those at and beside powers, with long
// runs of zeros and ones, at every length where the code is unrolled and beyond.

import big { Integer, Nat }
import introot
import random
import introot/signed
import ./helpers/checks { check }
import ./helpers/samples { before, one }

// Returns a number of exactly `bits` bits, in up to `count` runs of zeros and ones.
fn with_runs(edit rng: random.Rng, bits: Size, count: Size) -> Nat {
  var n = one.shl(bits - 1).to_integer()
  for _ in 1..count { n = n.bit_xor(before(one.shl(rng.below(bits))).to_integer()) }
  n.magnitude
}

fn check_every_call(n: Nat, degree: Size, base: Nat) {
  name = "0x{n.to_radix(16)}"
  for each in [2, 3, degree] {
    found = introot.root(n, each)
    check(found.root.pow(each).add(found.remainder) == n, "remainder of degree {each} of {name}")
    check(found.root.add(one).pow(each).compare(n) > 0, "root of degree {each} of {name}")
    check(introot.is_power(n, each) == found.remainder.is_zero(), "test of degree {each} of {name}")
  }

  largest = introot.perfect_power(n)
  if largest is some(found) {
    check(found.base.pow(found.exponent) == n, "perfect power of {name}")
  }

  if introot.is_power(n, degree) {
    check(largest is some(found) and found.exponent % degree == 0, "exponent of {name}")
  }

  exponent = introot.log(n, base)
  check(
    base.pow(exponent).compare(n) <= 0 and base.pow(exponent + 1).compare(n) > 0,
    "log of {name}",
  )

  negative = Integer.from_sign_and_magnitude(true, n)
  odd = signed.root(negative, degree | 1)
  check(
    odd.root.pow(degree | 1).add(odd.remainder.to_integer()) == negative,
    "negative root of {name}",
  )
}

fn main() {
  var rng = random.new(1)
  for bits in 2..=2600 {
    for _ in 0..if bits <= 700 { 60 } else { 6 } {
      degree = 2 + rng.below(if rng.chance(0.7) { 4 } else { min(bits, 300) })
      base = with_runs(edit rng, max(bits / degree, 2), 1 + rng.below(8))
      for middle in [base.pow(degree), with_runs(edit rng, bits + 1, 1 + rng.below(8))] {
        for n in [before(middle), middle, middle.add(one)] { check_every_call(n, degree, base) }
      }
    }
  }

  // These reach Newton's steps, and then the estimates.
  for bits in 7900..130_000 by 1777 {
    degree = 2 + rng.below(5)
    base = with_runs(edit rng, bits / degree, 1 + rng.below(8))
    middle = base.pow(degree)
    for n in [before(middle), middle, middle.add(one)] { check_every_call(n, degree, base) }
  }
}
