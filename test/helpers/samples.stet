// Numbers for tests and scripts to try.

import big { Nat }
import random
import introot/fraction { Fraction }

pub const one = Nat.from_u64(1)

// Returns a number of exactly `bits` bits. For half of the seeds, it's mostly long runs of zeros
// and ones, which reach the carries and corrections that evenly random bits almost never do.
pub fn number(bits: Size, seed: u64) -> Nat {
  if bits == 0 { return Nat.zero() }

  var rng = random.new(seed)
  has_runs = rng.chance(0.5)
  var limbs = List<u64>(), run: u64 = 0
  for _ in 0..bits.ceil_div(64) {
    if not has_runs {
      limbs.push(rng.next())
    } else if rng.chance(0.4) {
      limbs.push(run ^ (u64.max_value() <<% rng.below(64)))
      run = ~run
    } else {
      limbs.push(run)
    }
  }

  Nat.from_limbs(limbs).low_bits(bits - 1).add(one.shl(bits - 1))
}

// Returns a number of exactly `bits` bits, which are evenly random.
pub fn random_number(edit rng: random.Rng, bits: Size) -> Nat {
  words = List.filled_by(bits.ceil_div(64), _ => rng.next())
  Nat.from_limbs(words).low_bits(bits - 1).add(one.shl(bits - 1))
}

pub fn before(n: Nat) -> Nat { n.checked_sub(one) else panic("nothing comes before zero") }

// Returns a positive number with the numbers on each side of it.
pub fn around(n: Nat) -> List<Nat> { [before(n), n, n.add(one)] }

pub fn over(top: Nat, bottom: Nat) -> Fraction {
  Fraction { numerator: top.to_integer(), denominator: bottom }
}
