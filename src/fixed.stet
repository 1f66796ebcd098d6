// Numbers of a fixed count of limbs, kept in arrays. Every loop here is unrolled, and nothing
// branches on a number's real length, which a processor can't predict.

import big { Nat, limbs_value, place_value, power }
import u128
import ./laws
import ./limb_laws { word }
import ./limbs

// Returns the limbs of a positive number, with zeros above them.
pub inline fn from_nat<size>(n: Nat) -> [u64; size] {
  require 0 < n.limbs.size <= size

  claim limbs_value(result) == n.value()

  var padded = [u64(0); size]
  for i in 0..size { padded[i] = limb_or_zero(n, i) }

  proof limb_laws.zeros_above(padded, n.limbs.size)
  prove padded[..n.limbs.size] == n.limbs
  padded
}

// Returns `n * 2^bits`, whose top limb has to be the array's.
pub inline fn shifted_up<size>(n: Nat, bits: Size) -> [u64; size] {
  require n.limbs.size > 0, bits < 192

  claim limbs_value(result) == n.value() * power(2, bits) % place_value(2 * size)

  var shifted = [u64(0); size], below: u64 = 0
  for i in 0..size {
    invariant below == limb_laws.limb(n.limbs, i - 1 - bits / 64)

    at = i - bits / 64
    limb = if 2 <= i < size - 1 { n.limbs[at] } else { limb_or_zero(n, at) }
    proof limb_laws.straddled_by_shifts(below, limb, bits % 64)
    proof limb_laws.word_when_shifted_up(n.limbs, bits, i)
    shifted[i] = (limb <<% (bits % 64)) | ((below >> 1) >> (63 - bits % 64))
    below = limb
  }

  proof limb_laws.value_of_words(shifted, n.value() * power(2, bits), 0)
  shifted
}

inline fn limb_or_zero(n: Nat, at: Int) -> u64 {
  require n.limbs.size > 0

  claim result == limb_laws.limb(n.limbs, at)

  nearest = min(max(at, 0), n.limbs.size - 1)
  n.limbs[nearest] * u64(nearest == at)
}

// Returns the number in the first `size` limbs, divided by 2^bits and rounded down.
pub inline fn shifted_down<size>(n: [u64], bits: Size) -> Nat {
  require n.size >= size, bits < 192

  claim result.value() == limbs_value(n[..size]) / power(2, bits)

  var padded = [u64(0); size + 3], shifted = [u64(0); size]
  for i in 0..size { padded[i] = n[i] }
  for i in 0..size {
    invariant every done in 0..i {
      shifted[done] == word(limbs_value(n[..size]), bits + 64 * done)
    }

    proof limb_laws.straddled_is_word(n[..size], i + bits / 64, bits % 64)
    shifted[i] = limbs.straddling_word(padded[i + bits / 64], padded[i + bits / 64 + 1], bits % 64)
  }

  proof limb_laws.value_of_all_words(shifted, limbs_value(n[..size]), bits)
  to_nat(shifted)
}

pub inline fn to_nat<size>(n: [u64; size]) -> Nat {
  claim result.value() == limbs_value(n)

  var used = 0
  for i in 0..size {
    invariant 0 <= used <= i and every above in used..i { n[above] == 0 }

    used = if n[i] != 0 { i + 1 } else { used }
  }

  proof limb_laws.zeros_above(n, used)
  var list = n.list()
  list.truncate(used)
  Nat { limbs: list }
}

// Subtracts `other`, and returns 1 if that wrapped around, or else 0.
pub inline fn subtract<size>(edit total: [u64; size], other: [u64; size]) -> u64 {
  claim (result == 0) == (limbs_value(old total) >= limbs_value(other))
  claim if result == 0 {
    limbs_value(total) == limbs_value(old total) - limbs_value(other)
  }

  limbs.subtract_block<size>(edit total, other)
}

pub inline fn product<left, right>(a: [u64; left], b: [u64; right]) -> [u64; left + right] {
  claim limbs_value(result) == limbs_value(a) * limbs_value(b)

  var total = [u64(0); left + right]
  for j in 0..right {
    invariant limbs_value(total) == limbs_value(a) * limbs_value(b[..j])

    add_row<left>(edit total, j, a, b[j])
  }

  total
}

// Adds `block * factor` to the limbs from `at` up. Its top limb lands where there's still a zero.
inline fn add_row<size>(edit total: [u64], at: Size, block: [u64], factor: u64) {
  require block.size == size, at + size < total.size
  proved require total[at + size] == 0

  claim limbs_value(total)
    == limbs_value(old total) + place_value(2 * at) * limbs_value(block) * factor
  claim every above in at + size + 1..total.size { total[above] == (old total)[above] }

  top = limbs.combine_block<size>(edit total[at..at + size], block, factor, 0, false)
  proof limb_laws.window_changed(old total, total, at, at + size)
  proof big.value_after_store(total, at + size, top)
  proof big.place_value_of_sum(2 * at, 2 * size)
  total[at + size] = top
}

// Each product of two different limbs is needed twice, so this finds those once and doubles them.
inline fn square<size>(n: [u64; size]) -> [u64; 2 * size] {
  require size <= 4

  claim limbs_value(result) == limbs_value(n) * limbs_value(n)

  var total = [u64(0); 2 * size]
  if size > 1 { add_cross_products<0, size>(edit total, n) }
  if size > 2 { add_cross_products<1, size>(edit total, n) }
  if size > 3 { add_cross_products<2, size>(edit total, n) }

  var own = [u64(0); 2 * size]
  for i in 0..size {
    invariant limbs_value(own) == own_squares(n, i)
      and every above in 2 * i..2 * size { own[above] == 0 }

    limb_square = u128.mul_wide(n[i], n[i])
    proof big.value_after_store(own, 2 * i, limb_square.low)
    own[2 * i] = limb_square.low
    proof big.value_after_store(own, 2 * i + 1, limb_square.high)
    own[2 * i + 1] = limb_square.high
  }

  // The square fits, so neither sum carries.
  proof square_in_parts(n, size)
  proof big.value_upper_bound(n)
  proof big.place_value_of_sum(2 * size, 2 * size)
  prove limbs_value(n) * limbs_value(n) < place_value(4 * size)
  prove limbs_value(total) == cross_products(n, size)
  cross = copy total
  _ = limbs.add_block<2 * size>(edit total, cross)
  _ = limbs.add_block<2 * size>(edit total, own)
  total
}

// The squares of the first `count` limbs, each at its place.
spec fn own_squares(n: [u64], count: Int) -> Int {
  require count <= n.size

  if count <= 0 { return 0 }
  own_squares(n, count - 1) + place_value(4 * (count - 1)) * (n[count - 1] * n[count - 1])
}

// The products of each of the first `count` limbs with the limbs above it, likewise.
spec fn cross_products(n: [u64], count: Int) -> Int {
  require count <= n.size

  if count <= 0 { return 0 }
  cross_products(n, count - 1) + place_value(4 * count - 2) * limbs_value(n[count..]) * n[count - 1]
}

proof fn square_in_parts(n: [u64], count: Int) {
  require 0 <= count <= n.size

  spec above = limbs_value(n[count..])

  claim limbs_value(n) * limbs_value(n)
    == own_squares(n, count)
      + 2 * cross_products(n, count)
      + place_value(4 * count) * (above * above)

  decreases count

  if count > 0 {
    square_in_parts(n, count - 1)
    big.limb_place_value(2 * count - 2)
  }
}

// Adds the products of limb `at` with the limbs above it.
inline fn add_cross_products<at, size>(edit total: [u64; 2 * size], n: [u64; size]) {
  proved require limbs_value(total) == cross_products(n, at)
  proved require every above in at + size..2 * size { total[above] == 0 }

  claim limbs_value(total) == cross_products(n, at + 1)
  claim every above in at + 1 + size..2 * size { total[above] == 0 }

  add_row<size - at - 1>(edit total, 2 * at + 1, n[at + 1..], n[at])
}

// A power in `size` limbs. If it doesn't fit, `spill` isn't 0, and the limbs mean nothing.
pub data Raised<size> { limbs: [u64; size], spill: u64 }

// Whether these are the limbs and the spill of a `Raised` for this value.
pub spec fn holds(limbs: [u64], spill: u64, value: Int) -> Bool {
  if spill == 0 { limbs_value(limbs) == value } else { value >= place_value(2 * limbs.size) }
}

inline fn power_in_one(base: u64, exponent: Size) -> Raised<1> {
  require exponent < 64
  proved require base >= 1

  claim holds(result.limbs, result.spill, power(base, exponent))

  var low: u64 = 1, spill: u64 = 0, factor = base, factor_spill: u64 = 0
  spec var exact_low = 1
  spec var exact_factor = Int(base)
  for bit in 0..6 {
    invariant exact_low * power(exact_factor, exponent >> bit) == power(base, exponent)
    invariant holds_in_word(low, spill, exact_low)
      and holds_in_word(factor, factor_spill, exact_factor)

    left = exponent >> bit
    prove exponent >> (bit + 1) == left / 2
    proof laws.halve_exponent(exact_factor, left)
    (low, spill) = word_product(
      low,
      base_or_one(factor, left),
      spill | if left & 1 == 1 { factor_spill } else { 0 },
    )
    spec exact_low *= if left % 2 == 1 { exact_factor } else { 1 }
    (factor, factor_spill) = word_product(factor, factor, factor_spill)
    spec exact_factor *= exact_factor
  }

  Raised { limbs: [low], spill }
}

spec fn holds_in_word(low: u64, spill: u64, value: Int) -> Bool {
  value >= 1 and if spill == 0 { low == value } else { value >= 1 << 64 }
}

// Returns a product's low word, and adds its high one to the spill.
inline fn word_product(a: u64, b: u64, spill: u64) -> (u64, u64) {
  claim if spill == 0 and a * b >= 1 { holds_in_word(result.0, result.1, a * b) }
  claim if spill != 0 { result.1 != 0 }

  whole = u128.mul_wide(a, b)
  (whole.low, spill | whole.high)
}

pub inline fn power_in_four(base: u64, exponent: Size) -> Raised<4> {
  require exponent < 256
  proved require base >= 1

  claim holds(result.limbs, result.spill, power(base, exponent))

  // If a power fits, that of half the exponent fits in half of the limbs.
  half = double_exponent(power_in_one(base, exponent / 4), base, exponent / 2)
  double_exponent(half, base, exponent)
}

pub inline fn power_in_eight(base: u64, exponent: Size) -> Raised<8> {
  require exponent < 512
  proved require base >= 1

  claim holds(result.limbs, result.spill, power(base, exponent))

  double_exponent(power_in_four(base, exponent / 2), base, exponent)
}

// Given the power of half the exponent, rounded down, returns the whole power.
inline fn double_exponent<size>(half: Raised<size>, base: u64, exponent: Size) -> Raised<2 * size> {
  proved require base >= 1, holds(half.limbs, half.spill, power(base, exponent / 2))

  claim holds(result.limbs, result.spill, power(base, exponent))

  whole = product(square(half.limbs), [base_or_one(base, exponent)])
  var low = [u64(0); 2 * size]
  for i in 0..2 * size { low[i] = whole[i] }

  spec root = power(base, exponent / 2)
  proof big.exponents_add(base, exponent / 2, exponent / 2)
  proof big.place_value_of_sum(2 * size, 2 * size)
  prove power(base, exponent) == root * root * base_or_one(base, exponent)
  prove if half.spill != 0 {
    power(base, exponent) >= root * root >= place_value(4 * size)
  }

  prove if half.spill == 0 { limbs_value(whole) == power(base, exponent) }
  proof big.prefix_value_step(whole, 2 * size)
  prove whole[..2 * size] == low[..] and whole[..2 * size + 1] == whole[..]
  Raised { limbs: low, spill: half.spill | whole[2 * size] }
}

// Returns `base` to the power of the exponent's lowest bit.
inline fn base_or_one(base: u64, exponent: Int) -> u64 {
  if exponent & 1 == 1 { base } else { 1 }
}
