// Facts about the values of lists of limbs. None of this is compiled.
//
// `place_value(2 * i)` is `big`'s name for the weight of limb `i`, which is 2^(64 i).

import big { Nat, bit_size, limbs_value, place_value, power }
import ./laws
import ./meaning { has_twos }

pub proof fn split(limbs: [u64], at: Int) {
  require 0 <= at <= limbs.size

  claim limbs_value(limbs)
    == limbs_value(limbs[..at]) + place_value(2 * at) * limbs_value(limbs[at..])

  prove limbs[..at] + limbs[at..] == limbs

  big.value_of_concat(limbs[..at], limbs[at..])
}

// Changing only the limbs from `start` to `end` changes the number by that much, at their place.
pub proof fn window_changed(before: [u64], after: [u64], start: Int, end: Int) {
  require 0 <= start <= end <= before.size, after.size == before.size
  require after[..start] == before[..start], after[end..] == before[end..]

  claim limbs_value(after) - limbs_value(before)
    == place_value(2 * start) * (limbs_value(after[start..end]) - limbs_value(before[start..end]))

  split(before[..end], start)
  split(after[..end], start)
}

pub proof fn zeros_above(limbs: [u64], size: Int) {
  require 0 <= size <= limbs.size, every i in size..limbs.size { limbs[i] == 0 }

  claim limbs_value(limbs[..size]) == limbs_value(limbs)
}

// A number whose lowest limb isn't 0 has that limb's factors of 2.
pub proof fn twos_of_low_limb(low: u64, above: Int) {
  require low != 0, above >= 0

  claim has_twos(low + above * (1 << 64), low.trailing_zeros())

  spec twos = low.trailing_zeros()
  spec odd = low >> twos
  prove low == odd * (1 << twos)
  big.power_of_two_is_shift(twos)
  big.exponents_add(2, 63 - twos, twos)
}

pub proof fn zeros_below(limbs: [u64], at: Int) {
  require 0 <= at <= limbs.size, every i in 0..at { limbs[i] == 0 }

  claim limbs_value(limbs) == place_value(2 * at) * limbs_value(limbs[at..])
}

pub proof fn three_limbs(limbs: [u64]) {
  require limbs.size == 3

  claim limbs_value(limbs) == limbs[0] + limbs[1] * (1 << 64) + limbs[2] * (1 << 128)
}

// A number goes on with zeros at both ends.
pub spec fn limb(limbs: [u64], at: Int) -> u64 {
  if 0 <= at < limbs.size { limbs[at] } else { 0 }
}

// The 64 bits of `n` that start at bit `start`.
pub spec fn word(n: Int, start: Int) -> Int { n / power(2, start) % (1 << 64) }

// The 64 bits of two limbs that start at bit `shift`.
pub spec fn straddled(low: u64, high: u64, shift: Int) -> Int {
  opaque

  word(low + high * (1 << 64), shift)
}

pub proof fn straddled_by_shifts(low: u64, high: u64, shift: Int) {
  require 0 <= shift < 64

  claim straddled(low, high, shift) == (low >> shift) | ((high <<% 1) <<% (63 - shift))
  claim straddled(low, high, 64 - shift) == (high <<% shift) | ((low >> 1) >> (63 - shift))

  spec both = low + high * (1 << 64)
  big.power_of_two_is_shift(shift)
  prove both / (1 << shift) % (1 << 64) == (low >> shift) | ((high <<% 1) <<% (63 - shift))

  prove both / (1 << (64 - shift)) % (1 << 64) == (high <<% shift) | ((low >> 1) >> (63 - shift))
}

// Two neighboring limbs hold any word that starts in the lower one.
pub proof fn straddled_is_word(limbs: [u64], at: Int, shift: Int) {
  require at >= 0, 0 <= shift <= 64

  claim straddled(limb(limbs, at), limb(limbs, at + 1), shift)
    == word(limbs_value(limbs), 64 * at + shift)

  spec both = limb(limbs, at) + limb(limbs, at + 1) * (1 << 64)
  spec above = limbs_value(limbs) / place_value(2 * at + 4)
  limb_of_quotient(limbs, at)
  big.limb_place_value(at)
  big.exponents_add(2, 64 * at, shift)
  big.division_by_product(limbs_value(limbs), power(2, 64 * at), power(2, shift))
  word_ignores_the_top(both, above, shift)
}

proof fn limb_of_quotient(limbs: [u64], at: Int) {
  require at >= 0

  spec n = limbs_value(limbs)

  claim n / place_value(2 * at) == limb(limbs, at) + (1 << 64) * (n / place_value(2 * at + 2))

  big.division_by_product(n, place_value(2 * at), 1 << 64)
  if at < limbs.size {
    big.value_split_at_limb(limbs, at)
    big.division_is_unique(
      n,
      place_value(2 * at),
      limbs_value(limbs[at..]),
      limbs_value(limbs[..at]),
    )
  } else {
    big.value_upper_bound(limbs)
    places_grow(limbs.size, at)
  }
}

pub proof fn places_grow(low: Int, high: Int) {
  require 0 <= low <= high

  claim place_value(2 * low) <= place_value(2 * high)
}

proof fn word_ignores_the_top(low: Int, above: Int, shift: Int) {
  require low >= 0, above >= 0, 0 <= shift <= 64

  claim word(low + above * (1 << 128), shift) == word(low, shift)

  spec unit = power(2, shift)
  spec moved = above * power(2, 64 - shift)
  big.exponents_add(2, shift, 64 - shift)
  big.division_is_unique(low + above * (1 << 128), unit, low / unit + moved * (1 << 64), low % unit)
}

// Consecutive words of a number are its limbs, once it's shifted down and cut off.
pub proof fn value_of_words(words: [u64], n: Int, start: Int) {
  require n >= 0, start >= 0, every i in 0..words.size { words[i] == word(n, start + 64 * i) }

  claim limbs_value(words) == n / power(2, start) % place_value(2 * words.size)
  decreases words.size

  if words.size > 0 {
    spec last = words.size - 1
    value_of_words(words[..last], n, start)
    big.prefix_value_step(words, last)
    big.limb_place_value(last)
    big.exponents_add(2, start, 64 * last)
    big.division_by_product(n, power(2, start), power(2, 64 * last))
    laws.remainder_by_product(n / power(2, start), place_value(2 * last), 1 << 64)
  }
}

// The same, where the words cover all of the number.
pub proof fn value_of_all_words(words: [u64], n: Int, start: Int) {
  require n >= 0, start >= 0, every i in 0..words.size { words[i] == word(n, start + 64 * i) }
  require n < place_value(2 * words.size) * power(2, start)

  claim limbs_value(words) == n / power(2, start)

  value_of_words(words, n, start)
}

// Shifting a number down by whole limbs leaves it that many fewer.
pub proof fn fits_when_shifted(limbs: [u64], size: Int, bits: Int) {
  require size >= 0, bits >= 0, limbs.size <= size + bits / 64

  claim limbs_value(limbs) < place_value(2 * size) * power(2, bits)

  big.value_upper_bound(limbs)
  big.limb_place_value(limbs.size)
  big.limb_place_value(size)
  big.exponents_add(2, 64 * size, bits)
  big.power_of_two_is_monotonic(64 * limbs.size, 64 * size + bits)
}

// Shifting up by `bits` is the same as adding three zero limbs, and shifting down by the rest.
pub proof fn word_when_shifted_up(limbs: [u64], bits: Int, i: Int) {
  require 0 <= bits < 192, i >= 0

  spec at = i - bits / 64

  claim straddled(limb(limbs, at - 1), limb(limbs, at), 64 - bits % 64)
    == word(limbs_value(limbs) * power(2, bits), 64 * i)

  spec zeros: [u64] = [0, 0, 0]
  spec shifted = limbs_value(limbs) * power(2, bits)
  spec unit = power(2, 192 - bits)
  straddled_is_word(zeros + limbs, at + 2, 64 - bits % 64)
  big.value_of_concat(zeros, limbs)
  big.exponents_add(2, bits, 192 - bits)
  big.exponents_add(2, 192 - bits, 64 * i)
  big.division_by_product(shifted * unit, unit, power(2, 64 * i))
  big.division_is_unique(shifted * unit, unit, shifted, 0)
}

// A number has just the limbs that its bits need.
pub proof fn size_from_bits(n: Nat) {
  claim n.limbs.size == (bit_size(n.value()) + 63) / 64

  spec size = n.limbs.size
  if size > 0 {
    big.value_upper_bound(n.limbs)
    big.limb_place_value(size)
    big.bit_size_at_most(n.value(), 64 * size)
    big.value_split_at_limb(n.limbs, size - 1)
    big.limb_place_value(size - 1)
    big.bit_size_upper_bound(n.value())
    if bit_size(n.value()) <= 64 * (size - 1) {
      big.power_of_two_is_monotonic(bit_size(n.value()), 64 * (size - 1))
    }
  }
}

pub proof fn bits_from_top_limb(n: Nat) {
  require n.limbs.size > 0

  spec last = n.limbs.size - 1
  spec width = 64 - n.limbs[last].leading_zeros()

  claim bit_size(n.value()) == 64 * last + width

  big.power_of_two_is_shift(width - 1)
  big.value_split_at_limb(n.limbs, last)
  big.limb_place_value(last)
  big.exponents_add(2, 64 * last, width)
  big.bit_size_from_bounds(n.value(), 64 * last + width)
}

// A number that's shifted up loses nothing if the limbs have room for its bits.
pub proof fn fits_when_shifted_up(n: Int, bits: Int, size: Int) {
  require n >= 0, bits >= 0, bit_size(n) + bits <= 64 * size

  claim n * power(2, bits) % place_value(2 * size) == n * power(2, bits)

  big.bit_size_upper_bound(n)
  big.exponents_add(2, bit_size(n), bits)
  big.power_of_two_is_monotonic(bit_size(n) + bits, 64 * size)
  big.limb_place_value(size)
}

// A number ends in as many zero bits as its lowest limb does.
pub proof fn low_zeros(limbs: [u64], count: Int) {
  require limbs.size > 0, 0 <= count <= 64, limbs[0] % (1 << count) == 0

  claim limbs_value(limbs) % power(2, count) == 0

  big.power_of_two_is_shift(count)
  big.exponents_add(2, count, 64 - count)
}

pub proof fn three_bits_of_low_limb(limbs: [u64], start: Int) {
  require limbs.size > 0, 0 <= start <= 61

  claim (limbs[0] >> start) % 8 == limbs_value(limbs) / power(2, start) % 8

  big.power_of_two_is_shift(start)
  spec above = limbs_value(limbs[1..])
  prove (limbs[0] >> start) % 8 == (limbs[0] + above * (1 << 64)) / (1 << start) % 8
}
