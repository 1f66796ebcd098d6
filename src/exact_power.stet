// Exact powers, by `big`'s proved multiplication alone.

import big { Nat, power }
import ./laws
import ./limbs

// From a power of this many bits, it's faster to set the base's factors of 2 aside.
const shortest_long_bits = 12_800

pub inline fn of(base: Nat, exponent: Size) -> Nat {
  claim result.value() == power(base.value(), exponent)

  is_long = exponent >= 2 and base.bit_length() >= shortest_long_bits / exponent + 2
  if is_long and not base.is_odd() { of_even(base, exponent) } else { base.pow(exponent) }
}

fn of_even(base: Nat, exponent: Size) -> Nat {
  claim result.value() == power(base.value(), exponent)

  twos = limbs.count_twos(base.limbs)
  odd = base.shr(twos)
  proof laws.power_of_shifted(odd.value(), twos, exponent)
  odd.pow(exponent).shl(twos * exponent)
}
