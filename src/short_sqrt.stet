// The square root of a short number, found one limb at a time as in long division. Its time is
// quadratic, but it works in place, so it's the fastest way up to a few thousand bits.

import big { Nat }
import u128 { U128 }
import ./limbs
import ./meaning { is_root }
import ./word

// Returns the square root of `n`, rounded down, and its remainder.
pub fn sqrt(n: Nat) -> (Nat, Nat) {
  tested claim is_root(n.value(), 2, result.0.value(), result.1.value())

  bits = n.bit_length()
  if bits > 126 { return sqrt_by_limbs(n) }

  (root, remainder) = match n.limbs[..] {
    [] => (u64(0), u64(0))
    [low] => word.root(low, 2)
    [low, high, ..] => word.wide_sqrt(high, low)
  }

  (Nat.from_u64(root), Nat.from_u64(remainder))
}

fn sqrt_by_limbs(n: Nat) -> (Nat, Nat) {
  // Each limb comes from dividing by twice the root so far. `n` is scaled by 4^scale so that this
  // divisor fills `size` limbs exactly, which makes its top limbs a good stand-in for all of it.
  doubled_bits = (n.bit_length() + 1) / 2 + 1
  size = doubled_bits.ceil_div(64)
  scale = 64 * size - doubled_bits

  var rest = n.shl(2 * scale).limbs, doubled = List<u64>.filled(size, 0)
  (top, top_rest) = word.wide_sqrt(rest[2 * size - 1], rest[2 * size - 2])
  doubled[size - 1] = 2 * top
  rest[2 * size - 2] = top_rest

  for at in reverse 0..size - 1 {
    // The lowest `scale` bits of the scaled root are a fraction, so they're left at zero.
    unit = if at == 0 { u64(1) << scale } else { 1 }
    find_next_limb(edit rest[2 * at..size + at + 1], edit doubled[at..], unit)
  }

  rest.truncate(size + 1)
  (limbs.into_shifted_nat(doubled, scale + 1), limbs.into_shifted_nat(rest, 2 * scale))
}

// Extends the root by one limb, which is a multiple of the power of two `unit`.
//
// On entry, `doubled[1..]` is twice the root so far, and `rest` is its remainder with the input's
// next two limbs below it. On return, `doubled` is twice the longer root, and `rest` is its
// remainder.
inline fn find_next_limb(edit rest: [u64], edit doubled: [u64], unit: u64) {
  require doubled.size >= 2, rest.size == doubled.size + 1

  // With B = 2^64, a new limb q adds (2 * root * B + q) * q to the root's square.
  size = doubled.size
  var limb = guess_limb(rest[size - 2..], doubled[size - 2..]) & ~(unit - 1)
  loop {
    doubled[0] = limb
    borrow = limbs.subtract_multiple(edit rest[..size], doubled, limb)
    if borrow <= rest[size] {
      rest[size] -= borrow
      break
    }

    // The guess was too large. The carry from undoing it cancels the borrow.
    _ = limbs.add_multiple(edit rest[..size], doubled, limb)
    limb -= unit
  }

  doubled[0] = limb <<% 1
  doubled[1] |= limb >> 63
}

// Divides three limbs by two, as in Knuth's Algorithm D, or returns the largest limb if that's
// less. Since it leaves out the divisor's other limbs, it can only err on the high side.
inline fn guess_limb(rest: [u64], divisor: [u64]) -> u64 {
  require rest.size == 3, divisor.size == 2

  if rest[2] >= divisor[1] { return u64.max_value() }

  (quotient, left) = rest[2].div_wide(rest[1], divisor[1])
  is_over = U128 { high: left, low: rest[0] }.less(u128.mul_wide(quotient, divisor[0]))
  quotient - u64(is_over)
}
