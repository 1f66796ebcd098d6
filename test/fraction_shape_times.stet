// A fraction may come from outside, so no call may take time by the square of its length. This runs
// each call on long fractions of many shapes, under a CPU limit.

import big { Nat }
import random
import introot/fraction { Power }
import ./helpers/checks { check_in_time }
import ./helpers/samples { one, over, random_number }

// A continued fraction's value is `top / bottom`, which is always in lowest terms. Without its last
// term, it's `last_top / last_bottom`.
data Continued { top: Nat, bottom: Nat, last_top: Nat, last_bottom: Nat }

// Draws one whose terms have `bits` bits in all. Those are the quotients that reducing it will
// meet.
fn continued(edit rng: random.Rng, bits: Size, longest_term: Size) -> Continued {
  if bits <= longest_term {
    term = random_number(edit rng, bits)
    return Continued { top: term, bottom: one, last_top: one, last_bottom: Nat.zero() }
  }

  front_bits = rng.between(1, bits - 1)

  // allow(may-not-terminate): both calls have fewer bits.
  a = continued(edit rng, front_bits, longest_term)
  b = continued(edit rng, bits - front_bits, longest_term)
  Continued {
    top: a.top.mul(b.top).add(a.last_top.mul(b.bottom)),
    bottom: a.bottom.mul(b.top).add(a.last_bottom.mul(b.bottom)),
    last_top: a.top.mul(b.last_top).add(a.last_top.mul(b.last_bottom)),
    last_bottom: a.bottom.mul(b.last_top).add(a.last_bottom.mul(b.last_bottom)),
  }
}

// Draws a fraction of about `bits` bits as a base's power in other terms, and tries every call.
fn check_drawn_fraction(edit rng: random.Rng, bits: Size, longest_term: Size) {
  exponent = [1, 1, 1, 2, 15, 1009][rng.below(6)]
  factor_bits = [1, 100, bits / 2, bits - bits / 16][rng.below(4)]
  drawn = continued(edit rng, (bits - factor_bits) / exponent, longest_term)
  (top, bottom) = if rng.chance(0.5) {
    (drawn.top, drawn.bottom)
  } else {
    (drawn.bottom, drawn.top)
  }

  factor = random_number(edit rng, factor_bits)
  expanded = over(top.pow(exponent).mul(factor), bottom.pow(exponent).mul(factor))
  lowest = over(top.pow(exponent), bottom.pow(exponent))
  base = over(top, bottom)

  shape = "{bits} bits, {factor_bits} shared, terms up to {longest_term}, exponent {exponent}"
  check_in_time("exact root of {shape}", expanded, x => fraction.exact_root(x, exponent) == base)
  check_in_time("power of {shape}", expanded, x => {
    fraction.perfect_power(x) == if exponent > 1 { Power { base, exponent } } else { none }
  })

  check_in_time("root of {shape}", expanded, x => {
    fraction.root(x, 3, :decimal(12), :floor) == fraction.root(lowest, 3, :decimal(12), :floor)
  })

  ten = Nat.from_u64(10)
  check_in_time("log of {shape}", expanded, x => fraction.log(x, ten) == fraction.log(lowest, ten))
}

fn main() {
  var rng = random.new(1)
  for bits in [1 << 20, 1 << 21] {
    for longest_term in [1, 8, 64, 130, 5000, bits / 16, bits / 2, bits] {
      check_drawn_fraction(edit rng, bits, longest_term)
    }
  }
}
