// Nearly exact quotients. A long one is found by multiplying by the divisor's reciprocal, and that
// comes from Newton steps, each of which doubles its precision.

import big { Integer, Nat }
import ./multiply

// Up to this many bits of quotient, `big`'s division was measured to be faster.
const longest_short_bits = 16_000

const one = Nat.from_u64(1)

// Each stage keeps this many more bits than it needs, to absorb its rounding.
const spare_bits = 8

// Returns `n * 2^shift / divisor`, off by less than 1.2. Tests lower `short_bits`, so that small
// numbers take several steps.
pub fn of(n: Nat, shift: Size, divisor: Nat, short_bits: Size = longest_short_bits) -> Nat {
  require not divisor.is_zero(), short_bits >= 64

  bits = n.bit_length() + shift - divisor.bit_length() + 1
  if bits <= short_bits or bits > divisor.bit_length() { return exact(n, shift, divisor) }

  // A reciprocal of half the length gives the quotient's first half, and then its second.
  half = bits / 2 + spare_bits
  inverse = reciprocal(divisor, half, short_bits)
  ignored = max(n.bit_length() - half - spare_bits, 0)
  first = multiply.shifted_product(n.shr(ignored), inverse, n.bit_length() + 1 - ignored)
  lengthen(first, bits - half, n, shift, divisor, inverse, half)
}

fn exact(n: Nat, shift: Size, divisor: Nat) -> Nat {
  (n.shl(shift).div_rem(divisor) else panic("the divisor isn't zero")).quotient
}

// Returns `2^bits` over the divisor scaled to be just below 1, off by less than 1.3.
fn reciprocal(divisor: Nat, bits: Size, short_bits: Size) -> Nat {
  top = divisor.shr(max(divisor.bit_length() - bits - spare_bits, 0))
  if bits <= short_bits / 2 { return exact(one, top.bit_length() + bits, top) }

  half = bits / 2 + spare_bits

  // allow(may-not-terminate): each call nearly halves the precision.
  inverse = reciprocal(top, half, short_bits)
  lengthen(inverse, bits - half, one, top.bit_length() + bits, top, inverse, half)
}

// Given `first`, which is within 4 of the quotient `n * 2^shift / divisor` without its last `added`
// bits, returns that whole quotient. `inverse` is the divisor's reciprocal to `precision` bits.
fn lengthen(
  first: Nat,
  added: Size,
  n: Nat,
  shift: Size,
  divisor: Nat,
  inverse: Nat,
  precision: Size,
) -> Nat {
  length = divisor.bit_length()
  gap = multiply.shortfall(
    n,
    shift - added,
    first,
    divisor,
    length - added - spare_bits,
    length + 2,
  )
  step = multiply.shifted_product(gap.magnitude, inverse, precision + spare_bits)
  multiply.corrected(first, added, Integer.from_sign_and_magnitude(gap.negative, step))
}
