// Times the calls of a factoring or computer-algebra program, on short, medium and long numbers.
// It prints a checksum of the answers, so two builds can be compared, and logs the times.
//
// To run only some of the sizes, name them, as in `load short long`. Add `by-call` to see each
// call's share.

import big { Nat }
import introot
import random

const one = Nat.from_u64(1)
const ten = Nat.from_u64(10)

// Numbers are made a batch at a time, so that the program's memory is mostly the package's.
table Tier | count: Int | batch: Int | least_bits: Int | most_bits: Int {
  short    | 2_000_000  | 1000       | 64              | 512
  medium   | 100_000    | 100        | 1024            | 8192
  long     | 50         | 1          | 100_000         | 2_000_000
}

type Call = is_square | is_cube | perfect_power | sqrt | cube_root | higher_root | log

data Case { n: Nat, degree: Int }

fn random_number(edit rng: random.Rng, bits: Size) -> Nat {
  words = List.filled_by(bits.ceil_div(64), _ => rng.next())
  Nat.from_limbs(words).low_bits(bits - 1).add(one.shl(bits - 1))
}

fn true_power(edit rng: random.Rng, bits: Size) -> Nat {
  exponent = match rng.below(10) {
    0..=3 => 2
    4..=6 => 3
    // Small exponents and large ones are both common.
    7 => rng.between(4, min(100, bits / 2))
    else => rng.between(4, bits / 2)
  }

  random_number(edit rng, bits / exponent).pow(exponent)
}

fn product(first: Int, last: Int) -> Nat {
  if first == last { return Nat.from_u64(u64(first)) }
  middle = (first + last) / 2

  // allow(may-not-terminate): each call halves the range.
  product(first, middle).mul(product(middle + 1, last))
}

fn factorial_within(bits: Size) -> Nat {
  var last = 1, length = 0.0
  while length + F64(last + 1).log2() < F64(bits) {
    last += 1
    length += F64(last).log2()
  }

  product(1, last)
}

fn round_number(edit rng: random.Rng, bits: Size) -> Nat {
  kind = rng.below(3)
  if kind == 0 { return factorial_within(bits) }

  // Half of the factors are tiny, and 1 is among them.
  factor_bits = rng.between(1, if rng.chance(0.5) { 8 } else { bits / 2 })
  factor = random_number(edit rng, factor_bits)
  if kind == 1 { return factor.shl(bits - factor_bits) }
  factor.mul(ten.pow((bits - factor_bits) * 3 / 10))
}

fn make_case(edit rng: random.Rng, tier: Tier, index: Int) -> Case {
  bits = 64 * rng.between(tier.least_bits.ceil_div(64), tier.most_bits / 64)
  n = match if tier is :long { index % 10 } else { rng.below(10) } {
    0 => true_power(edit rng, bits)
    1 if rng.chance(0.5) => true_power(edit rng, bits).add(one)
    1 => true_power(edit rng, bits).checked_sub(one) else panic("a power isn't zero")
    2 => round_number(edit rng, bits)
    else => random_number(edit rng, bits - rng.below(32))
  }

  Case { n, degree: rng.between(4, 100) }
}

fn digest(n: Nat) -> u64 { (n.limbs.first() else 0) +% 3 *% (n.limbs.last() else 0) }

fn root_digest(found: introot.Root) -> u64 { digest(found.root) +% 7 *% digest(found.remainder) }

fn answer(call: Call, case: Case) -> u64 {
  match call {
    :is_square => u64(introot.is_square(case.n))
    :is_cube => u64(introot.is_cube(case.n))
    :perfect_power => match introot.perfect_power(case.n) {
      some(found) => digest(found.base) +% u64(found.exponent)
      none => 0
    }
    :sqrt => root_digest(introot.sqrt(case.n))
    :cube_root => root_digest(introot.root(case.n, 3))
    :higher_root => root_digest(introot.root(case.n, case.degree))
    :log => u64(introot.log(case.n, ten))
  }
}

// Asks each number every question in turn, or with `is_by_call`, times each question separately.
fn run(tier: Tier, is_by_call: Bool) -> Duration {
  groups: List<List<Call>> = if is_by_call { Call.all.map(call => [call]) } else { [copy Call.all] }
  var rng = random.new(Int(tier)), checksum: u64 = 0, times = groups.map(_ => 0s)
  for start in 0..tier.count by tier.batch {
    cases = List.filled_by(tier.batch, i => make_case(edit rng, tier, start + i))
    for at, calls in groups {
      began = Clock.monotonic()
      for case in cases {
        for call in calls { checksum = checksum *% 31 +% answer(call, case) }
      }

      times[at] += Clock.monotonic() - began
    }
  }

  Console.print("{tier.name}: {checksum.hex(16)}")
  if is_by_call {
    for call in Call.all { Log.line("  {call}: {times[Int(call)].ms()} ms") }
  }

  total = Duration.from_ms(times.sum(time => time.ms()))
  Log.line("{tier}: {total.ms()} ms")
  total
}

fn main() {
  words = Env.args().map(argument => argument.utf8_lossy())
  named = Tier.all.filter(tier => words.has(tier.name))
  var total = 0s
  for tier in Tier.all {
    if named.is_empty() or named.has(tier) { total += run(tier, words.has("by-call")) }
  }

  Log.line("all: {total.ms()} ms")
}
