// A fraction may come from outside, so no call may take time by the square of its length. This runs
// each call on fractions of many shapes, whose parts have up to a megabyte, under a CPU limit.

import big { Nat }
import random
import tasks
import introot/fraction { Fraction, Power }

const one = Nat.from_u64(1)

// A call may take as long as this many products of its fraction's length. With parts of a megabyte,
// that's ten seconds on the README's machine, and it allows for a slower one.
const most_products = 320

fn check<E: Copy + Shown>(what: Str, x: Fraction, holds: concurrent fn(Fraction) -> Bool fails E) {
  bits = max(x.numerator.magnitude.bit_length(), x.denominator.bit_length())
  limits = tasks.Limits { cpu: :total(time_to_multiply(bits) * most_products) }
  is_right = tasks.isolated(limits, () => holds(x)) catch e { panic("{what}: {e}") }
  if not is_right { panic("wrong answer: {what}") }
}

fn time_to_multiply(bits: Size) -> Duration {
  var rng = random.new(bits)
  (a, b) = (random_number(edit rng, bits), random_number(edit rng, bits))
  rounds = 4
  start = Clock.monotonic()
  for _ in 0..rounds {
    if a.mul(b).is_zero() { panic("neither factor is zero") }
  }

  (Clock.monotonic() - start) / rounds
}

fn random_number(edit rng: random.Rng, length: Size) -> Nat {
  words = List.filled_by(length.ceil_div(64), _ => rng.next())
  Nat.from_limbs(words).low_bits(length - 1).add(one.shl(length - 1))
}

fn raised(base: u64, exponent: Size) -> Nat { Nat.from_u64(base).pow(exponent) }

fn over(top: Nat, bottom: Nat) -> Fraction {
  Fraction { numerator: top.to_integer(), denominator: bottom }
}

fn negated(x: Fraction) -> Fraction { Fraction { ..x, numerator: x.numerator.neg() } }

// Returns this Fibonacci number and the next.
fn fibonacci(index: Size) -> (Nat, Nat) {
  var current = Nat.zero(), next = one
  for bit in reverse 0..63 {
    odd = current.mul(current).add(next.mul(next))
    even_after = next.mul(current.shl(1).add(next))
    even_before = even_after.checked_sub(odd) else panic("the numbers never fall")
    (current, next) = if (index >> bit) % 2 == 1 { (odd, even_after) } else { (even_before, odd) }
  }

  (current, next)
}

fn check_known_fractions() {
  no_power = over(raised(3, 5_300_001), raised(5, 3_600_001))
  check("no exact root", no_power, x => fraction.exact_root(x, 2) is none)
  check("no perfect power", no_power, x => fraction.perfect_power(x) is none)

  factor = raised(7, 700_001)
  expanded = over(raised(3, 1_300_000).mul(factor), raised(5, 900_000).mul(factor))
  check("an exact root behind a long factor", expanded, x => {
    fraction.exact_root(x, 2) == over(raised(3, 650_000), raised(5, 450_000))
  })

  check("a power behind a long factor", expanded, x => {
    fraction.perfect_power(x) == Power { base: Fraction(1_594_323, 1_953_125), exponent: 100_000 }
  })

  growth = over(raised(105, 300_000), raised(100, 300_000))
  check("a power of unreduced parts", growth, x => {
    fraction.perfect_power(x) == Power { base: Fraction(21, 20), exponent: 300_000 }
  })

  check("a negative power of unreduced parts", negated(growth), x => {
    fraction.perfect_power(x)
      == Power { base: negated(over(raised(21, 32), raised(20, 32))), exponent: 9375 }
  })

  (f, g) = fibonacci(3_000_000)
  six = Nat.from_u64(6)
  check("Fibonacci numbers", over(g.mul(six), f.mul(six)), x => {
    fraction.exact_root(x, 1) == over(g, f)
  })
}

// A continued fraction's value is `top / bottom`, which is always in lowest terms. Without its last
// term, it's `last_top / last_bottom`.
data Continued { top: Nat, bottom: Nat, last_top: Nat, last_bottom: Nat }

// Draws one whose terms have `bits` bits in all. Those are the quotients that reducing it will
// meet.
fn continued(edit rng: random.Rng, bits: Size, longest_term: Size) -> Continued {
  if bits <= longest_term {
    term = random_number(edit rng, bits)
    return Continued { top: term, bottom: one, last_top: one, last_bottom: Nat.zero() }
  }

  front_bits = rng.between(1, bits - 1)

  // allow(may-not-terminate): both calls have fewer bits.
  a = continued(edit rng, front_bits, longest_term)
  b = continued(edit rng, bits - front_bits, longest_term)
  Continued {
    top: a.top.mul(b.top).add(a.last_top.mul(b.bottom)),
    bottom: a.bottom.mul(b.top).add(a.last_bottom.mul(b.bottom)),
    last_top: a.top.mul(b.last_top).add(a.last_top.mul(b.last_bottom)),
    last_bottom: a.bottom.mul(b.last_top).add(a.last_bottom.mul(b.last_bottom)),
  }
}

// Draws a fraction of about `bits` bits as a base's power in other terms, and tries every call.
fn check_drawn_fraction(edit rng: random.Rng, bits: Size, longest_term: Size) {
  exponent = [1, 1, 1, 2, 15, 1009][rng.below(6)]
  factor_bits = [1, 100, bits / 2, bits - bits / 16][rng.below(4)]
  drawn = continued(edit rng, (bits - factor_bits) / exponent, longest_term)
  (top, bottom) = if rng.chance(0.5) {
    (drawn.top, drawn.bottom)
  } else {
    (drawn.bottom, drawn.top)
  }

  factor = random_number(edit rng, factor_bits)
  expanded = over(top.pow(exponent).mul(factor), bottom.pow(exponent).mul(factor))
  lowest = over(top.pow(exponent), bottom.pow(exponent))
  base = over(top, bottom)

  shape = "{bits} bits, {factor_bits} shared, terms up to {longest_term}, exponent {exponent}"
  check("exact root of {shape}", expanded, x => fraction.exact_root(x, exponent) == base)
  check("power of {shape}", expanded, x => {
    fraction.perfect_power(x) == if exponent > 1 { Power { base, exponent } } else { none }
  })

  check("root of {shape}", expanded, x => {
    fraction.root(x, 3, :decimal(12), :floor) == fraction.root(lowest, 3, :decimal(12), :floor)
  })

  ten = Nat.from_u64(10)
  check("log of {shape}", expanded, x => fraction.log(x, ten) == fraction.log(lowest, ten))
}

fn main() {
  var rng = random.new(1)
  for bits in [1 << 20, 1 << 21] {
    for longest_term in [1, 8, 64, 130, 5000, bits / 16, bits / 2, bits] {
      check_drawn_fraction(edit rng, bits, longest_term)
    }
  }

  check_known_fractions()
}
