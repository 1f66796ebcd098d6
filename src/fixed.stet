// Numbers of a fixed count of limbs, kept in arrays. Every loop here is unrolled, and nothing
// branches on a number's real length, which a processor can't predict.

import big { Nat, limbs_value, place_value, power }
import u128
import ./limb_laws { word }
import ./limbs

// Returns the limbs of a positive number, with zeros above them.
pub inline fn from_nat<size>(n: Nat) -> [u64; size] {
  require 0 < n.limbs.size <= size

  claim limbs_value(result) == n.value()

  var padded = [u64(0); size]
  for i in 0..size { padded[i] = limb_or_zero(n, i) }

  proof limb_laws.zeros_above(padded, n.limbs.size)
  prove padded[..n.limbs.size] == n.limbs
  padded
}

// Returns `n * 2^bits`, whose top limb has to be the array's.
pub inline fn shifted_up<size>(n: Nat, bits: Size) -> [u64; size] {
  require n.limbs.size > 0, bits < 192

  claim limbs_value(result) == n.value() * power(2, bits) % place_value(2 * size)

  var shifted = [u64(0); size], below: u64 = 0
  for i in 0..size {
    invariant below == limb_laws.limb(n.limbs, i - 1 - bits / 64)
    invariant every done in 0..i { shifted[done] == word(n.value() * power(2, bits), 64 * done) }

    at = i - bits / 64
    limb = if 2 <= i < size - 1 { n.limbs[at] } else { limb_or_zero(n, at) }
    proof limb_laws.straddled_by_shifts(below, limb, bits % 64)
    proof limb_laws.word_when_shifted_up(n.limbs, bits, i)
    shifted[i] = (limb <<% (bits % 64)) | ((below >> 1) >> (63 - bits % 64))
    below = limb
  }

  proof limb_laws.value_of_words(shifted, n.value() * power(2, bits), 0)
  shifted
}

inline fn limb_or_zero(n: Nat, at: Int) -> u64 {
  require n.limbs.size > 0

  claim result == limb_laws.limb(n.limbs, at)

  nearest = min(max(at, 0), n.limbs.size - 1)
  n.limbs[nearest] * u64(nearest == at)
}

// Returns the number in the first `size` limbs, divided by 2^bits and rounded down.
pub inline fn shifted_down<size>(n: [u64], bits: Size) -> Nat {
  require n.size >= size, bits < 192

  claim result.value() == limbs_value(n[..size]) / power(2, bits)

  var padded = [u64(0); size + 3], shifted = [u64(0); size]
  for i in 0..size { padded[i] = n[i] }
  prove every i in 0..size + 3 { padded[i] == limb_laws.limb(n[..size], i) }
  for i in 0..size {
    invariant every done in 0..i {
      shifted[done] == word(limbs_value(n[..size]), bits + 64 * done)
    }

    proof limb_laws.straddled_is_word(n[..size], i + bits / 64, bits % 64)
    shifted[i] = limbs.straddling_word(padded[i + bits / 64], padded[i + bits / 64 + 1], bits % 64)
  }

  proof limb_laws.fits_when_shifted(n[..size], size, bits)
  proof limb_laws.value_of_all_words(shifted, limbs_value(n[..size]), bits)
  to_nat(shifted)
}

pub inline fn to_nat<size>(n: [u64; size]) -> Nat {
  claim result.value() == limbs_value(n)

  var used = 0
  for i in 0..size {
    invariant 0 <= used <= i and every above in used..i { n[above] == 0 }

    used = if n[i] != 0 { i + 1 } else { used }
  }

  proof limb_laws.zeros_above(n, used)
  var list = n.list()
  list.truncate(used)
  Nat { limbs: list }
}

// Subtracts `other`, and returns 1 if that wrapped around, or else 0.
pub inline fn subtract<size>(edit total: [u64; size], other: [u64; size]) -> u64 {
  claim (result == 0) == (limbs_value(old total) >= limbs_value(other))
  claim if result == 0 {
    limbs_value(total) == limbs_value(old total) - limbs_value(other)
  }

  borrow = limbs.subtract_block<size>(edit total, other)
  proof big.value_upper_bound(total)
  borrow
}

pub inline fn product<left, right>(a: [u64; left], b: [u64; right]) -> [u64; left + right] {
  claim limbs_value(result) == limbs_value(a) * limbs_value(b)

  var total = [u64(0); left + right]
  proof big.value_of_zeros(total)
  for j in 0..right {
    invariant limbs_value(total) == limbs_value(a) * limbs_value(b[..j])
    invariant every above in left + j..left + right { total[above] == 0 }

    add_row<left>(edit total, j, a, b[j])
    proof big.prefix_value_step(b, j)
  }

  prove b[..right] == b[..]
  total
}

// Adds `block * factor` to the limbs from `at` up. Its top limb lands where there's still a zero.
inline fn add_row<size>(edit total: [u64], at: Size, block: [u64], factor: u64) {
  require block.size == size, at + size < total.size
  proved require total[at + size] == 0

  claim limbs_value(total)
    == limbs_value(old total) + place_value(2 * at) * limbs_value(block) * factor
  claim every above in at + size + 1..total.size { total[above] == (old total)[above] }

  top = limbs.combine_block<size>(edit total[at..at + size], block, factor, 0, false)
  proof limb_laws.window_changed(old total, total, at, at + size)
  proof big.value_after_store(total, at + size, top)
  proof big.place_value_of_sum(2 * at, 2 * size)
  total[at + size] = top
}

// Each product of two different limbs is needed twice, so this finds those once and doubles them.
inline fn square<size>(n: [u64; size]) -> [u64; 2 * size] {
  require size <= 4

  var total = [u64(0); 2 * size]
  if size > 1 { add_cross_products<0, size>(edit total, n) }
  if size > 2 { add_cross_products<1, size>(edit total, n) }
  if size > 3 { add_cross_products<2, size>(edit total, n) }

  var carry: u64 = 0
  for i in 1..2 * size {
    (total[i], carry) = limbs.add_carrying(total[i], total[i], carry)
  }

  var own = [u64(0); 2 * size]
  for i in 0..size {
    limb_square = u128.mul_wide(n[i], n[i])
    (own[2 * i], own[2 * i + 1]) = (limb_square.low, limb_square.high)
  }

  total[0] = own[0]
  carry = 0
  for i in 1..2 * size {
    (total[i], carry) = limbs.add_carrying(total[i], own[i], carry)
  }

  total
}

// Adds the products of limb `at` with the limbs above it.
inline fn add_cross_products<at, size>(edit total: [u64; 2 * size], n: [u64; size]) {
  edit place = total[2 * at + 1..at + size]
  total[at + size] = limbs.combine_block<size - at - 1>(edit place, n[at + 1..], n[at], 0, false)
}

// Returns a power that is known to fit in four limbs.
pub inline fn power_in_four(base: u64, exponent: Size) -> [u64; 4] {
  require exponent < 256

  // Each half of the exponent has a power that fits in half of the limbs.
  var low: u64 = 1, factor = base
  for bit in 2..8 {
    low = low *% base_or_one(factor, exponent >> bit)
    factor = factor *% factor
  }

  double_exponent(double_exponent([low], base, exponent / 2), base, exponent)
}

// Returns a power that is known to fit in eight limbs.
pub inline fn power_in_eight(base: u64, exponent: Size) -> [u64; 8] {
  require exponent < 512

  double_exponent(power_in_four(base, exponent / 2), base, exponent)
}

// Given the power of half the exponent, rounded down, returns the whole power.
inline fn double_exponent<size>(half: [u64; size], base: u64, exponent: Size) -> [u64; 2 * size] {
  whole = product(square(half), [base_or_one(base, exponent)])
  var raised = [u64(0); 2 * size]
  for i in 0..2 * size { raised[i] = whole[i] }
  raised
}

// Returns `base` to the power of the exponent's lowest bit.
inline fn base_or_one(base: u64, exponent: Int) -> u64 {
  if exponent & 1 == 1 { base } else { 1 }
}
