// The square root of a short number, found one limb at a time as in long division. Its time is
// quadratic, but it works in place, so it's the fastest way up to a few thousand bits.

import big { Nat }
import u128 { U128 }
import ./fixed
import ./limbs
import ./meaning { is_root }
import ./word

// Returns the square root of `n`, rounded down, and its remainder.
pub fn sqrt(n: Nat) -> (Nat, Nat) {
  tested claim is_root(n.value(), 2, result.0.value(), result.1.value())

  // Each limb comes from dividing by twice the root so far. `n` is scaled by 4^scale so that this
  // divisor fills `size` limbs exactly, which makes its top limbs a good stand-in for all of it.
  doubled_bits = (n.bit_length() + 1) / 2 + 1
  size = doubled_bits.ceil_div(64)
  scale = 64 * size - doubled_bits
  match size {
    1 => sqrt_in_word(n)
    2 => sqrt_in_arrays<2>(n, scale)
    3 => sqrt_in_arrays<3>(n, scale)
    4 => sqrt_in_arrays<4>(n, scale)
    5 => sqrt_in_arrays<5>(n, scale)
    else => sqrt_in_lists(n, size, scale)
  }
}

inline fn sqrt_in_word(n: Nat) -> (Nat, Nat) {
  (root, remainder) = match n.limbs[..] {
    [] => (u64(0), u64(0))
    [low] => word.sqrt(low)
    [low, high, ..] => word.wide_sqrt(high, low)
  }

  (fixed.to_nat([root]), fixed.to_nat([remainder]))
}

inline fn sqrt_in_arrays<size>(n: Nat, scale: Size) -> (Nat, Nat) {
  var rest = fixed.shifted_up<2 * size>(n, 2 * scale), doubled = [u64(0); size]
  find_first_limb(edit rest, edit doubled)

  // The steps are written out, so that each is compiled for its own length.
  if size > 4 { find_limb(edit rest, edit doubled, 3, scale) }
  if size > 3 { find_limb(edit rest, edit doubled, 2, scale) }
  if size > 2 { find_limb(edit rest, edit doubled, 1, scale) }
  find_limb(edit rest, edit doubled, 0, scale)
  (fixed.shifted_down<size>(doubled, scale + 1), fixed.shifted_down<size + 1>(rest, 2 * scale))
}

fn sqrt_in_lists(n: Nat, size: Size, scale: Size) -> (Nat, Nat) {
  var rest = n.shl(2 * scale).limbs, doubled = List<u64>.filled(size, 0)
  find_first_limb(edit rest, edit doubled)
  for at in reverse 0..size - 1 { find_limb(edit rest, edit doubled, at, scale) }

  rest.truncate(size + 1)
  (limbs.into_shifted_nat(doubled, scale + 1), limbs.into_shifted_nat(rest, 2 * scale))
}

inline fn find_first_limb(edit rest: [u64], edit doubled: [u64]) {
  require doubled.size > 0, rest.size == 2 * doubled.size

  (root, remainder) = word.wide_sqrt(rest[rest.size - 1], rest[rest.size - 2])
  doubled[doubled.size - 1] = 2 * root
  rest[rest.size - 2] = remainder
}

inline fn find_limb(edit rest: [u64], edit doubled: [u64], at: Size, scale: Size) {
  require at + 2 <= doubled.size, rest.size == 2 * doubled.size

  // The lowest `scale` bits of the scaled root are a fraction, so they're left at zero.
  unit = if at == 0 { u64(1) << scale } else { 1 }
  extend(edit rest[2 * at..doubled.size + at + 1], edit doubled[at..], unit)
}

// Extends the root by one limb, which is a multiple of the power of two `unit`.
//
// On entry, `doubled[1..]` is twice the root so far, and `rest` is its remainder with the input's
// next two limbs below it. On return, `doubled` is twice the longer root, and `rest` is its
// remainder.
inline fn extend(edit rest: [u64], edit doubled: [u64], unit: u64) {
  require doubled.size >= 2, rest.size == doubled.size + 1

  // With B = 2^64, a new limb q adds (2 * root * B + q) * q to the root's square.
  size = doubled.size
  doubled[0] = guess_limb(rest[size - 2..], doubled) & ~(unit - 1)
  var borrow = limbs.subtract_multiple(edit rest[..size], doubled, doubled[0])
  if borrow > rest[size] { borrow = retry(edit rest, edit doubled, unit) }

  rest[size] -= borrow
  doubled[1] |= doubled[0] >> 63
  doubled[0] = doubled[0] <<% 1
}

// Undoes a limb that was too large, and tries smaller ones until one fits. Returns its borrow.
fn retry(edit rest: [u64], edit doubled: [u64], unit: u64) -> u64 {
  require doubled.size >= 2, rest.size == doubled.size + 1

  size = doubled.size
  loop {
    // The carry from undoing it cancels the borrow.
    _ = limbs.add_multiple(edit rest[..size], doubled, doubled[0])
    doubled[0] -= unit
    borrow = limbs.subtract_multiple(edit rest[..size], doubled, doubled[0])
    if borrow <= rest[size] { return borrow }
  }
}

// Divides three limbs by the divisor's top two, as in Knuth's Algorithm D, or returns the largest
// limb if that's less. Since it leaves out the divisor's other limbs, it can only err on the high
// side.
inline fn guess_limb(rest: [u64], divisor: [u64]) -> u64 {
  require rest.size == 3, divisor.size >= 2

  top = divisor[divisor.size - 1]
  if rest[2] >= top { return u64.max_value() }
  (quotient, left) = rest[2].div_wide(rest[1], top)

  // In the first step, the divisor's second limb is the one that's being guessed.
  second = if divisor.size == 2 { quotient } else { divisor[divisor.size - 2] }
  quotient - u64(U128 { high: left, low: rest[0] }.less(u128.mul_wide(quotient, second)))
}
