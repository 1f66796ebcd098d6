// Times the package's calls on numbers from one word to a million bits.

import big { Nat }
import introot
import random
import extra/timing

const ten = Nat.from_u64(10)

fn time_size(words: Size) {
  var rng = random.new(words)
  numbers = List.filled_by(64, _ => Nat.from_limbs(List.filled_by(words, _ => rng.next())))
  random_inputs = timing.inputs(numbers)

  // A power with a large prime exponent is the slowest to recognize, as each smaller prime is
  // tried.
  powers = timing.inputs([Nat.from_u64(3).pow(largest_prime_below(40 * words))])

  report = timing.run(timing.Options { rounds: 10, time_per_case: 300ms }, (edit bench) => {
    bench.time("sqrt", random_inputs, n => introot.sqrt(n))
    bench.time("cube root", random_inputs, n => introot.root(n, 3))
    bench.time("17th root", random_inputs, n => introot.root(n, 17))
    bench.time("log to base 10", random_inputs, n => introot.log(n, ten))
    bench.time("is_square", random_inputs, n => introot.is_square(n))
    bench.time("is_cube", random_inputs, n => introot.is_cube(n))
    bench.time("perfect_power", random_inputs, n => introot.perfect_power(n))
    bench.time("perfect_power of 3^p", powers, n => introot.perfect_power(n))
  })

  Console.print("{64 * words} bits\n{report.text()}")
}

fn largest_prime_below(limit: Size) -> Size {
  for candidate in reverse 2..limit {
    if not has_factor(candidate) { return candidate }
  }

  panic("the limit is above 2")
}

fn has_factor(n: Size) -> Bool {
  for divisor in 2..=n.isqrt() {
    if n % divisor == 0 { return true }
  }

  false
}

fn main() {
  for words in [1, 4, 64, 1024, 16_384] { time_size(words) }
}
