// Takes exact roots of known fractions whose parts have up to a megabyte each, and writes them as
// powers. Each call first has to reduce its fraction, and mustn't take minutes over that.

import big { Nat }
import introot/fraction { Fraction, Power }
import ./helpers/checks { check_in_time }
import ./helpers/samples { over }

fn raised(base: u64, exponent: Size) -> Nat { Nat.from_u64(base).pow(exponent) }

fn negated(x: Fraction) -> Fraction { Fraction { ..x, numerator: x.numerator.neg() } }

// Returns this Fibonacci number and the next.
fn fibonacci(index: Size) -> (Nat, Nat) {
  var current = Nat.zero(), next = Nat.from_u64(1)
  for bit in reverse 0..63 {
    odd = current.mul(current).add(next.mul(next))
    even_after = next.mul(current.shl(1).add(next))
    even_before = even_after.checked_sub(odd) else panic("the numbers never fall")
    (current, next) = if (index >> bit) % 2 == 1 { (odd, even_after) } else { (even_before, odd) }
  }

  (current, next)
}

fn main() {
  no_power = over(raised(3, 5_300_001), raised(5, 3_600_001))
  check_in_time("no exact root", no_power, x => fraction.exact_root(x, 2) is none)
  check_in_time("no perfect power", no_power, x => fraction.perfect_power(x) is none)

  factor = raised(7, 700_001)
  expanded = over(raised(3, 1_300_000).mul(factor), raised(5, 900_000).mul(factor))
  check_in_time("an exact root behind a long factor", expanded, x => {
    fraction.exact_root(x, 2) == over(raised(3, 650_000), raised(5, 450_000))
  })

  check_in_time("a power behind a long factor", expanded, x => {
    fraction.perfect_power(x) == Power { base: Fraction(1_594_323, 1_953_125), exponent: 100_000 }
  })

  growth = over(raised(105, 300_000), raised(100, 300_000))
  check_in_time("a power of unreduced parts", growth, x => {
    fraction.perfect_power(x) == Power { base: Fraction(21, 20), exponent: 300_000 }
  })

  check_in_time("a negative power of unreduced parts", negated(growth), x => {
    fraction.perfect_power(x)
      == Power { base: negated(over(raised(21, 32), raised(20, 32))), exponent: 9375 }
  })

  (f, g) = fibonacci(3_000_000)
  six = Nat.from_u64(6)
  check_in_time("Fibonacci numbers", over(g.mul(six), f.mul(six)), x => {
    fraction.exact_root(x, 1) == over(g, f)
  })
}
