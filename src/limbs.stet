// Arithmetic in place on *limbs*, which are a number's digits in base 2^64, with the lowest first.

import big { Nat }
import u128 { U128 }

// Returns `a * b + c + d`, which always fits in two words.
pub inline fn multiply_add(a: u64, b: u64, c: u64, d: u64) -> U128 {
  u128.mul_wide(a, b).wrapping_add(U128 { low: c }).wrapping_add(U128 { low: d })
}

// Returns `a - b - borrow` and the next borrow. Written this way, it becomes one instruction.
pub inline fn subtract_borrowing(a: u64, b: u64, borrow: u64) -> (u64, u64) {
  difference = a -% b
  (difference -% borrow, u64(a < b) | u64(difference < borrow))
}

// Adds `factor` times `other` to `total`, and returns the carry out of the top limb.
pub fn add_multiple(edit total: [u64], other: [u64], factor: u64) -> u64 {
  require total.size == other.size

  var carry: u64 = 0
  for i, limb in other {
    sum = multiply_add(limb, factor, total[i], carry)
    total[i] = sum.low
    carry = sum.high
  }

  carry
}

// Subtracts `factor` times `other` from `total`, and returns what the top limb has to borrow.
pub inline fn subtract_multiple(edit total: [u64], other: [u64], factor: u64) -> u64 {
  require total.size == other.size

  // `t - x` is `~(~t + x)`, so this can use an addition's short chain of carries.
  var borrow: u64 = 0
  for i, limb in other {
    sum = multiply_add(limb, factor, ~total[i], borrow)
    total[i] = ~sum.low
    borrow = sum.high
  }

  borrow
}

// Returns the 64 bits of `n` that start at bit `start`.
pub inline fn word_at(n: Nat, start: Size) -> u64 {
  at = start / 64

  // A number goes on with zeros above its top limb.
  straddling_word(n.limbs.get(at) else 0, n.limbs.get(at + 1) else 0, start % 64)
}

inline fn straddling_word(low: u64, high: u64, shift: Int) -> u64 {
  require 0 <= shift < 64

  // A shift by 64 isn't allowed, so `high` moves in two steps.
  (low >> shift) | ((high <<% 1) <<% (63 - shift))
}

// Returns the number in `limbs` divided by 2^bits, rounded down. It reuses the list's memory.
pub fn into_shifted_nat(take limbs: List<u64>, bits: Size) -> Nat {
  skipped = bits / 64
  shift = bits % 64
  if skipped >= limbs.size { return Nat.zero() }

  last = limbs.size - skipped - 1
  for i in 0..last {
    limbs[i] = straddling_word(limbs[i + skipped], limbs[i + skipped + 1], shift)
  }

  limbs[last] = limbs[last + skipped] >> shift
  var size = last + 1
  while size > 0 and limbs[size - 1] == 0 { size -= 1 }
  limbs.truncate(size)
  Nat { limbs }
}
