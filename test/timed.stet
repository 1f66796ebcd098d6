// Checks a call on a long fraction under a CPU limit, for the scripts here.

import big { Nat }
import random
import tasks
import introot/fraction { Fraction }

const one = Nat.from_u64(1)

// A call may take as long as this many products of its fraction's length. With parts of a megabyte,
// that's ten seconds on the README's machine, and it allows for a slower one.
const most_products = 320

pub fn check<E: Copy + Shown>(
  what: Str,
  x: Fraction,
  holds: concurrent fn(Fraction) -> Bool fails E,
) {
  bits = max(x.numerator.magnitude.bit_length(), x.denominator.bit_length())
  limits = tasks.Limits { cpu: :total(time_to_multiply(bits) * most_products) }
  is_right = tasks.isolated(limits, () => holds(x)) catch e { panic("{what}: {e}") }
  if not is_right { panic("wrong answer: {what}") }
}

fn time_to_multiply(bits: Size) -> Duration {
  var rng = random.new(bits)
  (a, b) = (random_number(edit rng, bits), random_number(edit rng, bits))
  rounds = 4
  start = Clock.monotonic()
  for _ in 0..rounds {
    if a.mul(b).is_zero() { panic("neither factor is zero") }
  }

  (Clock.monotonic() - start) / rounds
}

pub fn random_number(edit rng: random.Rng, length: Size) -> Nat {
  words = List.filled_by(length.ceil_div(64), _ => rng.next())
  Nat.from_limbs(words).low_bits(length - 1).add(one.shl(length - 1))
}

pub fn over(top: Nat, bottom: Nat) -> Fraction {
  Fraction { numerator: top.to_integer(), denominator: bottom }
}
