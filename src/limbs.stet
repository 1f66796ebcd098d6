// Arithmetic in place on *limbs*, which are a number's digits in base 2^64, with the lowest first.

import big { Nat, limbs_value, place_value, power }
import u128
import ./laws
import ./meaning { has_twos }

// Returns `a + b + carry` and the next carry. Written this way, it becomes one instruction.
pub inline fn add_carrying(a: u64, b: u64, carry: u64) -> (u64, u64) {
  partial = a +% b
  sum = partial +% carry
  (sum, u64(partial < a) | u64(sum < partial))
}

// Returns `a - b - borrow` and the next borrow, likewise.
pub inline fn subtract_borrowing(a: u64, b: u64, borrow: u64) -> (u64, u64) {
  difference = a -% b
  (difference -% borrow, u64(a < b) | u64(difference < borrow))
}

// Returns `block * factor + carry`, as its low limbs and its top one.
pub inline fn multiply_block<size>(block: [u64], factor: u64, carry: u64) -> ([u64; size], u64) {
  require block.size == size

  var low = [u64(0); size], high = carry, bit: u64 = 0
  for i in 0..size {
    product = u128.mul_wide(block[i], factor)
    (low[i], bit) = add_carrying(product.low, high, bit)
    high = product.high
  }

  (low, high +% bit)
}

// Adds `block * factor + carry` to `total`, or subtracts it, and returns what's carried or borrowed
// at the top. Multiplying a whole block first leaves two unbroken chains of carries.
pub inline fn combine_block<size>(
  edit total: [u64],
  block: [u64],
  factor: u64,
  carry: u64,
  is_subtracted: Bool,
) -> u64 {
  require total.size == size, block.size == size

  (low, high) = multiply_block<size>(block, factor, carry)
  var bit: u64 = 0
  if is_subtracted {
    for i in 0..size { (total[i], bit) = subtract_borrowing(total[i], low[i], bit) }
  } else {
    for i in 0..size { (total[i], bit) = add_carrying(total[i], low[i], bit) }
  }

  high +% bit
}

inline fn combine(edit total: [u64], other: [u64], factor: u64, is_subtracted: Bool) -> u64 {
  require total.size == other.size

  var carry: u64 = 0, at: Size = 0
  if other.size & 1 != 0 {
    carry = combine_block<1>(edit total[..1], other[..1], factor, 0, is_subtracted)
    at = 1
  }

  if other.size & 2 != 0 {
    carry =
      combine_block<2>(edit total[at..at + 2], other[at..at + 2], factor, carry, is_subtracted)
    at += 2
  }

  while at + 4 <= other.size {
    carry =
      combine_block<4>(edit total[at..at + 4], other[at..at + 4], factor, carry, is_subtracted)
    at += 4
  }

  carry
}

// Adds `factor` times `other` to `total`, and returns the carry out of the top limb.
pub inline fn add_multiple(edit total: [u64], other: [u64], factor: u64) -> u64 {
  require total.size == other.size

  combine(edit total, other, factor, is_subtracted: false)
}

// Subtracts `factor` times `other` from `total`, and returns what the top limb has to borrow.
pub inline fn subtract_multiple(edit total: [u64], other: [u64], factor: u64) -> u64 {
  require total.size == other.size

  combine(edit total, other, factor, is_subtracted: true)
}

// Subtracts a number that's no longer than `total`, and returns what the top limb has to borrow.
pub fn subtract(edit total: [u64], other: [u64]) -> Int {
  require other.size <= total.size

  var borrow: u64 = 0
  for i, edit limb in total {
    (limb, borrow) = subtract_borrowing(limb, other.get(i) else 0, borrow)
  }

  Int(borrow)
}

// Adds a word to a number that has room for the sum.
pub inline fn add_word(edit total: [u64], word: u64) {
  require total.size >= 2

  // The first carry is a toss-up, so it's added without a branch.
  var carry: u64 = 0, at = 2
  (total[0], carry) = add_carrying(total[0], word, 0)
  (total[1], carry) = add_carrying(total[1], 0, carry)
  while carry != 0 {
    (total[at], carry) = add_carrying(total[at], 0, carry)
    at += 1
  }
}

// Returns the 64 bits of `n` that start at bit `start`, which may be negative.
pub inline fn word_at(n: [u64], start: Int) -> u64 {
  at = start >> 6

  // A number goes on with zeros at both ends.
  straddling_word(n.get(at) else 0, n.get(at + 1) else 0, start & 63)
}

pub inline fn straddling_word(low: u64, high: u64, shift: Int) -> u64 {
  require 0 <= shift < 64

  // A shift by 64 isn't allowed, so `high` moves in two steps.
  (low >> shift) | ((high <<% 1) <<% (63 - shift))
}

// Returns the number in `limbs` divided by 2^bits, rounded down. It reuses the list's memory.
pub fn into_shifted_nat(take limbs: List<u64>, bits: Size) -> Nat {
  skipped = bits / 64
  shift = bits % 64
  if skipped >= limbs.size { return Nat.zero() }

  last = limbs.size - skipped - 1
  for i in 0..last {
    limbs[i] = straddling_word(limbs[i + skipped], limbs[i + skipped + 1], shift)
  }

  limbs[last] = limbs[last + skipped] >> shift
  limbs.truncate(last + 1)
  into_nat(limbs)
}

// Returns the number in `limbs`, which may have zeros at the top. It reuses the list's memory.
pub inline fn into_nat(take limbs: List<u64>) -> Nat {
  var size = limbs.size
  while size > 0 and limbs[size - 1] == 0 { size -= 1 }
  limbs.truncate(size)
  Nat { limbs }
}

// Returns `high` with the limbs `low` written after it.
pub fn joined(high: Nat, low: [u64]) -> Nat {
  var limbs = List<u64>()
  limbs.reserve_exact(low.size + high.limbs.size)
  limbs.extend(low)
  limbs.extend(high.limbs)
  into_nat(limbs)
}

// Returns how many times 2 divides a positive number.
pub inline fn count_twos(n: [u64]) -> Size {
  claim has_twos(limbs_value(n), result)

  var at = 0
  while n[at] == 0 {
    invariant 0 <= at and every i in 0..at { i < n.size and n[i] == 0 }

    at += 1
  }

  proof big.value_of_zeros(n[..at])
  proof big.value_split_at_limb(n, at)
  proof big.limb_place_value(at)
  proof twos_of_low_limb(n[at], limbs_value(n[at + 1..]))
  proof laws.twos_add(limbs_value(n[at..]), n[at].trailing_zeros(), 64 * at)
  64 * at + n[at].trailing_zeros()
}

// A number whose lowest limb isn't 0 has that limb's factors of 2.
proof fn twos_of_low_limb(low: u64, above: Int) {
  require low != 0, above >= 0

  claim has_twos(low + above * (1 << 64), low.trailing_zeros())

  spec twos = low.trailing_zeros()
  spec odd = low >> twos
  prove twos < 64 and odd % 2 == 1 and odd <<% twos == low by bits
  prove low == odd * (1 << twos) by { cases twos }
  big.power_of_two_is_shift(twos)
  big.exponents_add(2, 63 - twos, twos)
  big.power_of_two_is_shift(63)
  laws.twos_of_odd_multiple(odd + 2 * above * power(2, 63 - twos), twos)
}
