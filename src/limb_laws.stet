// Facts about the values of lists of limbs. None of this is compiled.
//
// `place_value(2 * i)` is `big`'s name for the weight of limb `i`, which is 2^(64 i).

import big { limbs_value, place_value, power }
import ./laws
import ./meaning { has_twos }

pub proof fn split(limbs: [u64], at: Int) {
  require 0 <= at <= limbs.size

  claim limbs_value(limbs)
    == limbs_value(limbs[..at]) + place_value(2 * at) * limbs_value(limbs[at..])

  prove limbs[..at] + limbs[at..] == limbs

  big.value_of_concat(limbs[..at], limbs[at..])
}

// Changing only the limbs from `start` to `end` changes the number by that much, at their place.
pub proof fn window_changed(before: [u64], after: [u64], start: Int, end: Int) {
  require 0 <= start <= end <= before.size, after.size == before.size
  require after[..start] == before[..start], after[end..] == before[end..]

  claim limbs_value(after) - limbs_value(before)
    == place_value(2 * start) * (limbs_value(after[start..end]) - limbs_value(before[start..end]))

  split(before, end)
  split(after, end)
  split(before[..end], start)
  split(after[..end], start)
  prove before[..end][..start] == after[..end][..start]
  prove before[..end][start..] == before[start..end] and after[..end][start..] == after[start..end]
}

pub proof fn zeros_above(limbs: [u64], size: Int) {
  require 0 <= size <= limbs.size, every i in size..limbs.size { limbs[i] == 0 }

  claim limbs_value(limbs[..size]) == limbs_value(limbs)

  split(limbs, size)
  big.value_of_zeros(limbs[size..])
}

// A number whose lowest limb isn't 0 has that limb's factors of 2.
pub proof fn twos_of_low_limb(low: u64, above: Int) {
  require low != 0, above >= 0

  claim has_twos(low + above * (1 << 64), low.trailing_zeros())

  spec twos = low.trailing_zeros()
  spec odd = low >> twos
  prove twos < 64 and odd % 2 == 1 and odd <<% twos == low by bits
  prove low == odd * (1 << twos) by { cases twos }
  big.power_of_two_is_shift(twos)
  big.exponents_add(2, 63 - twos, twos)
  big.power_of_two_is_shift(63)
  laws.twos_of_odd_multiple(odd + 2 * above * power(2, 63 - twos), twos)
}
