// Arithmetic in place on *limbs*, which are a number's digits in base 2^64, with the lowest first.

import big { Nat, limbs_value, place_value, power }
import u128 { U128 }
import ./laws
import ./limb_laws { straddled }
import ./meaning { has_twos }

// Returns `a + b + carry` and the next carry. Written this way, it becomes one instruction.
pub inline fn add_carrying(a: u64, b: u64, carry: u64) -> (u64, u64) {
  claim result.1 <= 1
  claim if carry <= 1 { result.0 + result.1 * (1 << 64) == a + b + carry }

  partial = a +% b
  sum = partial +% carry
  (sum, u64(partial < a) | u64(sum < partial))
}

// Returns `a - b - borrow` and the next borrow, likewise.
pub inline fn subtract_borrowing(a: u64, b: u64, borrow: u64) -> (u64, u64) {
  claim result.1 <= 1
  claim if borrow <= 1 { result.0 - result.1 * (1 << 64) == a - b - borrow }

  difference = a -% b
  (difference -% borrow, u64(a < b) | u64(difference < borrow))
}

// Returns `block * factor + carry`, as its low limbs and its top one.
pub inline fn multiply_block<size>(block: [u64], factor: u64, carry: u64) -> ([u64; size], u64) {
  require block.size == size

  claim limbs_value(result.0) + place_value(2 * size) * result.1
    == limbs_value(block) * factor + carry

  var low = [u64(0); size], high = carry, bit: u64 = 0
  for i in 0..size {
    invariant bit <= 1 and high + bit < 1 << 64
    invariant limbs_value(low[..i]) + place_value(2 * i) * (high + bit)
      == limbs_value(block[..i]) * factor + carry

    spec total = block[i] * factor + high + bit
    product = u128.mul_wide(block[i], factor)
    (low[i], bit) = add_carrying(product.low, high, bit)
    high = product.high
    proof big.prefix_value_step(low, i)
    proof big.prefix_value_step(block, i)
    proof big.limb_and_carry_value(i, low[i], high + bit, total)
  }

  (low, high +% bit)
}

// Whether `after`, with `carry` above it, is `before` plus `amount`. If the amount was subtracted
// instead, `carry` is what was borrowed.
pub spec fn is_combined(
  before: [u64],
  after: [u64],
  carry: Int,
  amount: Int,
  is_subtracted: Bool,
) -> Bool {
  change = amount - place_value(2 * before.size) * carry
  limbs_value(after) == limbs_value(before) + if is_subtracted { -change } else { change }
}

// Adds `block * factor + carry` to `total`, or subtracts it, and returns what's carried or borrowed
// at the top. Multiplying a whole block first leaves two unbroken chains of carries.
pub inline fn combine_block<size>(
  edit total: [u64],
  block: [u64],
  factor: u64,
  carry: u64,
  is_subtracted: Bool,
) -> u64 {
  require total.size == size, block.size == size

  claim is_combined(old total, total, result, limbs_value(block) * factor + carry, is_subtracted)

  (low, high) = multiply_block<size>(block, factor, carry)
  bit = if is_subtracted {
    subtract_block<size>(edit total, low)
  } else {
    add_block<size>(edit total, low)
  }

  proof big.value_upper_bound(block)
  proof big.value_upper_bound(total)
  proof big.value_upper_bound(old total)
  prove limbs_value(block) * factor <= (place_value(2 * size) - 1) * ((1 << 64) - 1)
  prove high + bit < 1 << 64
  high +% bit
}

// Adds `block`, and returns the carry out of the top limb.
pub inline fn add_block<size>(edit total: [u64], block: [u64; size]) -> u64 {
  require total.size == size

  claim limbs_value(total) + place_value(2 * size) * result
    == limbs_value(old total) + limbs_value(block)

  var bit: u64 = 0
  for i in 0..size {
    invariant bit <= 1
      and limbs_value(total) + place_value(2 * i) * bit
        == limbs_value(old total) + limbs_value(block[..i])

    spec before = total
    (total[i], bit) = add_carrying(total[i], block[i], bit)
    proof big.value_after_store(before, i, total[i])
    proof big.prefix_value_step(block, i)
  }

  bit
}

// Subtracts `block`, and returns what the top limb has to borrow.
pub inline fn subtract_block<size>(edit total: [u64], block: [u64; size]) -> u64 {
  require total.size == size

  claim limbs_value(total) - place_value(2 * size) * result
    == limbs_value(old total) - limbs_value(block)

  var bit: u64 = 0
  for i in 0..size {
    invariant bit <= 1
      and limbs_value(total) - place_value(2 * i) * bit
        == limbs_value(old total) - limbs_value(block[..i])

    spec before = total
    (total[i], bit) = subtract_borrowing(total[i], block[i], bit)
    proof big.value_after_store(before, i, total[i])
    proof big.prefix_value_step(block, i)
  }

  bit
}

inline fn combine(edit total: [u64], other: [u64], factor: u64, is_subtracted: Bool) -> u64 {
  require total.size == other.size

  claim is_combined(old total, total, result, limbs_value(other) * factor, is_subtracted)

  spec sign = if is_subtracted { -1 } else { 1 }
  var carry: u64 = 0, at: Size = 0
  if other.size & 1 != 0 {
    carry = combine_at<1>(edit total, other, 0, factor, 0, is_subtracted)
    at = 1
  }

  if other.size & 2 != 0 {
    carry = combine_at<2>(edit total, other, at, factor, carry, is_subtracted)
    at += 2
  }

  while at + 4 <= other.size {
    invariant at <= other.size and (other.size - at) % 4 == 0
    invariant limbs_value(total)
      == limbs_value(old total) + sign * combined_so_far(other, at, factor, carry)

    carry = combine_at<4>(edit total, other, at, factor, carry, is_subtracted)
    at += 4
  }

  carry
}

// How much of the product has gone into the total, once `count` limbs are done.
spec fn combined_so_far(other: [u64], count: Int, factor: Int, carry: Int) -> Int {
  require 0 <= count <= other.size

  limbs_value(other[..count]) * factor - place_value(2 * count) * carry
}

// Takes `combine` through the `size` limbs that start at `at`.
inline fn combine_at<size>(
  edit total: [u64],
  other: [u64],
  at: Size,
  factor: u64,
  carry: u64,
  is_subtracted: Bool,
) -> u64 {
  require total.size == other.size, at + size <= other.size

  spec change =
    combined_so_far(other, at + size, factor, result) - combined_so_far(other, at, factor, carry)

  claim limbs_value(total) == limbs_value(old total) + if is_subtracted { -change } else { change }

  next = combine_block<size>(
    edit total[at..at + size],
    other[at..at + size],
    factor,
    carry,
    is_subtracted,
  )
  proof limb_laws.window_changed(old total, total, at, at + size)
  proof limb_laws.split(other[..at + size], at)
  proof big.place_value_of_sum(2 * at, 2 * size)
  next
}

// Adds `factor` times `other` to `total`, and returns the carry out of the top limb.
pub inline fn add_multiple(edit total: [u64], other: [u64], factor: u64) -> u64 {
  require total.size == other.size

  claim limbs_value(total) + place_value(2 * total.size) * result
    == limbs_value(old total) + limbs_value(other) * factor

  combine(edit total, other, factor, is_subtracted: false)
}

// Subtracts `factor` times `other` from `total`, and returns what the top limb has to borrow.
pub inline fn subtract_multiple(edit total: [u64], other: [u64], factor: u64) -> u64 {
  require total.size == other.size

  claim limbs_value(total) - place_value(2 * total.size) * result
    == limbs_value(old total) - limbs_value(other) * factor

  combine(edit total, other, factor, is_subtracted: true)
}

// Adds a word to a number that has room for the sum.
pub inline fn add_word(edit total: [u64], word: u64) {
  require total.size >= 2

  claim limbs_value(total) == limbs_value(old total) + word

  // The first carry is a toss-up, so it's added without a branch.
  first_carry = add_at(edit total, 0, word)
  var carry = add_at(edit total, 1, first_carry), at = 2
  while carry != 0 {
    invariant at >= 0
      and limbs_value(total) + place_value(2 * at) * carry == limbs_value(old total) + word

    carry = add_at(edit total, at, carry)
    at += 1
  }
}

// Adds a word to one limb, and returns the carry out of it.
inline fn add_at(edit total: [u64], at: Int, word: u64) -> u64 {
  require 0 <= at < total.size

  claim limbs_value(total) + place_value(2 * at + 2) * result
    == limbs_value(old total) + place_value(2 * at) * word

  (sum, carry) = add_carrying(total[at], word, 0)
  proof big.value_after_store(total, at, sum)
  total[at] = sum
  carry
}

// Subtracts a word from a number that's at least as large.
pub fn subtract_word(edit total: [u64], word: u64) {
  claim limbs_value(total) == limbs_value(old total) - word

  var borrow = word, at = 0
  while borrow != 0 {
    invariant at >= 0
      and limbs_value(total) - place_value(2 * at) * borrow == limbs_value(old total) - word

    (difference, next) = subtract_borrowing(total[at], borrow, 0)
    proof big.value_after_store(total, at, difference)
    (total[at], borrow) = (difference, next)
    at += 1
  }
}

// Subtracts from the top limb what the limbs below it had to borrow.
pub inline fn take_from_top(edit total: [u64], borrow: u64) {
  require total.size > 0

  spec last = total.size - 1

  claim limbs_value(total)
    == limbs_value((old total)[..last]) + place_value(2 * last) * ((old total)[last] - borrow)

  total[total.size - 1] -= borrow
  proof big.prefix_value_step(total, last)
}

// Rounds a word down to a multiple of 2^count.
pub inline fn without_low_bits(word: u64, count: Size) -> u64 {
  require count < 64

  claim result % (1 << count) == 0

  word & ~((u64(1) << count) - 1)
}

// Returns true if the top limbs show that `n` is less than `limit * factor`, which has one limb
// more than `limit`. So false may only mean that it's close.
pub inline fn is_plainly_below(n: [u64], limit: [u64], factor: u64) -> Bool {
  require 0 < limit.size < n.size

  claim if result { limbs_value(n) < limbs_value(limit) * factor }
  claim if result { limbs_value(n[..limit.size + 1]) == limbs_value(n) }

  last = limit.size - 1
  var above: u64 = 0
  for i in last + 2..n.size { above |= n[i] }

  proof if above == 0 { limb_laws.zeros_above(n, last + 2) }
  proof big.value_split_at_limb(n[..last + 2], last)
  proof big.value_split_at_limb(limit, last)
  top = U128 { high: n[last + 1], low: n[last] }
  prove limbs_value(n[..last + 2]) < place_value(2 * last) * (top.value() + 1)
  prove limbs_value(limit) >= place_value(2 * last) * limit[last]
  prove if top.value() < limit[last] * factor {
    place_value(2 * last) * (top.value() + 1) <= place_value(2 * last) * limit[last] * factor
  }

  above == 0 and top.less(u128.mul_wide(limit[last], factor))
}

// Returns the 64 bits of `n` that start at bit `start`, which may be negative.
pub inline fn word_at(n: [u64], start: Int) -> u64 {
  claim if start >= 0 { result == limb_laws.word(limbs_value(n), start) }

  at = start >> 6
  proof if start >= 0 { limb_laws.straddled_is_word(n, at, start & 63) }

  // A number goes on with zeros at both ends.
  straddling_word(n.get(at) else 0, n.get(at + 1) else 0, start & 63)
}

pub inline fn straddling_word(low: u64, high: u64, shift: Int) -> u64 {
  require 0 <= shift < 64

  claim result == straddled(low, high, shift)

  proof limb_laws.straddled_by_shifts(low, high, shift)

  // A shift by 64 isn't allowed, so `high` moves in two steps.
  (low >> shift) | ((high <<% 1) <<% (63 - shift))
}

// Returns the number in `limbs` divided by 2^bits, rounded down. It reuses the list's memory.
pub fn into_shifted_nat(take limbs: List<u64>, bits: Size) -> Nat {
  claim result.value() == limbs_value(old limbs) / power(2, bits)

  spec given = limbs
  skipped = bits / 64
  shift = bits % 64
  size = max(limbs.size - skipped, 0)
  proof limb_laws.fits_when_shifted(given, size, bits)
  if size == 0 { return Nat.zero() }

  last = size - 1
  for i in 0..last {
    invariant every done in 0..i {
      limbs[done] == limb_laws.word(limbs_value(given), bits + 64 * done)
    }

    proof limb_laws.straddled_is_word(given, i + skipped, shift)
    limbs[i] = straddling_word(limbs[i + skipped], limbs[i + skipped + 1], shift)
  }

  proof limb_laws.straddled_is_word(given, last + skipped, shift)
  limbs[last] = straddling_word(limbs[last + skipped], 0, shift)
  limbs.truncate(size)
  proof limb_laws.value_of_all_words(limbs, limbs_value(given), bits)
  into_nat(limbs)
}

// Returns the number in `limbs`, which may have zeros at the top. It reuses the list's memory.
pub inline fn into_nat(take limbs: List<u64>) -> Nat {
  claim result.value() == limbs_value(old limbs)

  var size = limbs.size
  while size > 0 and limbs[size - 1] == 0 { size -= 1 }

  proof limb_laws.zeros_above(limbs, size)
  limbs.truncate(size)
  Nat { limbs }
}

// Returns `high` with the limbs `low` written after it.
pub fn joined(high: Nat, low: [u64]) -> Nat {
  claim result.value() == high.value() * place_value(2 * low.size) + limbs_value(low)

  proof big.value_of_concat(low, high.limbs)
  var limbs = List<u64>()
  limbs.reserve_exact(low.size + high.limbs.size)
  limbs.extend(low)
  limbs.extend(high.limbs)
  into_nat(limbs)
}

// Returns how many times 2 divides a positive number.
pub inline fn count_twos(n: [u64]) -> Size {
  claim has_twos(limbs_value(n), result)

  var at = 0
  while n[at] == 0 { at += 1 }

  proof big.value_of_zeros(n[..at])
  proof big.value_split_at_limb(n, at)
  proof big.limb_place_value(at)
  proof limb_laws.twos_of_low_limb(n[at], limbs_value(n[at + 1..]))
  proof laws.twos_add(limbs_value(n[at..]), n[at].trailing_zeros(), 64 * at)
  64 * at + n[at].trailing_zeros()
}
