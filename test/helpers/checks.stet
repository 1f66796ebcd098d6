// How the scripts in test/ check an answer, and the time that it takes.

import random
import tasks
import introot/fraction { Fraction }
import ./samples { random_number }

// A call may take as long as this many products of its fraction's length. With parts of a megabyte,
// that's ten seconds on the README's machine.
const most_products = 320

pub fn check(holds: Bool, what: Str) {
  if not holds { panic("wrong answer: {what}") }
}

// Checks a call on a long fraction, under the CPU limit for that length.
pub fn check_in_time<E: Copy + Shown>(
  what: Str,
  x: Fraction,
  holds: concurrent fn(Fraction) -> Bool fails E,
) {
  bits = max(x.numerator.magnitude.bit_length(), x.denominator.bit_length())
  check_within(what, time_to_multiply(bits) * most_products, () => holds(x))
}

// Checks a call under this CPU limit.
pub fn check_within<E: Copy + Shown>(
  what: Str,
  limit: Duration,
  holds: concurrent fn() -> Bool fails E,
) {
  limits = tasks.Limits { cpu: :total(limit) }
  is_right = tasks.isolated(limits, () => holds()) catch e { panic("{what}: {e}") }
  check(is_right, what)
}

// Limits are multiples of this, and not seconds, so that they allow for a slower machine.
pub fn time_to_multiply(bits: Size) -> Duration {
  var rng = random.new(bits)
  (a, b) = (random_number(edit rng, bits), random_number(edit rng, bits))
  rounds = 4
  start = Clock.monotonic()
  for _ in 0..rounds {
    if a.mul(b).is_zero() { panic("neither factor is zero") }
  }

  (Clock.monotonic() - start) / rounds
}
