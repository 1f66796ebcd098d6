// Products and powers. Each uses `big`'s multiplication for short numbers, and a
// Fourier transform for long ones.

import big { Nat }
import ./limbs
import ./long_product

// If both factors have this many limbs, the transform was measured to be faster.
const shortest_long_limbs = 100

inline fn are_long(a: Nat, b: Nat) -> Bool {
  min(a.limbs.size, b.limbs.size) >= shortest_long_limbs
}

pub fn product(a: Nat, b: Nat) -> Nat {
  if not are_long(a, b) { return a.mul(b) }
  limbs.into_nat(long_product.window(a.limbs, b.limbs, 0, a.limbs.size + b.limbs.size))
}

pub inline fn power(base: Nat, exponent: Size) -> Nat {
  tested claim result.value() == big.power(base.value(), exponent)

  is_long = exponent >= 2 and base.bit_length() >= 128 * shortest_long_limbs / exponent + 2
  if is_long { long_power(base, exponent) } else { base.pow(exponent) }
}

fn long_power(base: Nat, exponent: Size) -> Nat {
  // allow(may-not-terminate): the factors of 2 are set aside once, and other calls halve the exponent.
  if not base.is_odd() {
    twos = limbs.count_twos(base.limbs)
    return power(base.shr(twos), exponent).shl(twos * exponent)
  }

  half = power(base, exponent / 2)
  if exponent % 2 == 0 { return product(half, half) }
  product(product(half, half), base)
}
