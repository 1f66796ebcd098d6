// The square root of a short number, found one limb at a time as in long division. Its time is
// quadratic, but it works in place. root_method.stet says which numbers count as short.
//
// The proof doesn't depend on how a limb is guessed. The steps keep the remainder exact whatever
// the guess, and the end checks that it's too small for the next root.

import big { Nat, bit_size, limbs_value, place_value, power }
import u128 { U128 }
import ./fixed
import ./laws
import ./limb_laws
import ./limbs
import ./meaning { is_root }
import ./settle
import ./word

// Returns the square root of `n`, rounded down, and its remainder.
pub fn sqrt(n: Nat) -> (Nat, Nat) {
  claim is_root(n.value(), 2, result.0.value(), result.1.value())

  // Each limb comes from dividing by twice the root so far. `n` is scaled by 4^scale so that this
  // divisor fills `size` limbs exactly, which makes its top limbs a good stand-in for all of it.
  doubled_bits = (n.bit_length() + 1) / 2 + 1
  size = doubled_bits.ceil_div(64)
  scale = 64 * size - doubled_bits
  match size {
    1 => sqrt_in_word(n)
    2 => sqrt_in_arrays<2>(n, scale)
    3 => sqrt_in_arrays<3>(n, scale)
    4 => sqrt_in_arrays<4>(n, scale)
    5 => sqrt_in_arrays<5>(n, scale)
    else => sqrt_in_lists(n, size, scale)
  }
}

inline fn sqrt_in_word(n: Nat) -> (Nat, Nat) {
  proved require bit_size(n.value()) <= 128

  claim is_root(n.value(), 2, result.0.value(), result.1.value())

  proof limb_laws.size_from_bits(n)
  (root, remainder) = match n.limbs[..] {
    [] => (u64(0), u64(0))
    [low] => word.sqrt(low)
    [low, high, ..] => word.wide_sqrt(high, low)
  }

  (fixed.to_nat([root]), fixed.to_nat([remainder]))
}

inline fn sqrt_in_arrays<size>(n: Nat, scale: Size) -> (Nat, Nat) {
  proved require scale < 64, bit_size(n.value()) + 2 * scale <= 128 * size

  claim is_root(n.value(), 2, result.0.value(), result.1.value())

  proof limb_laws.fits_when_shifted_up(n.value(), 2 * scale, 2 * size)
  var rest = fixed.shifted_up<2 * size>(n, 2 * scale), doubled = [u64(0); size]
  find_first_limb(edit rest, edit doubled)

  // The steps are written out, so that each is compiled for its own length.
  if size > 4 { find_limb(edit rest, edit doubled, 3, scale) }
  if size > 3 { find_limb(edit rest, edit doubled, 2, scale) }
  if size > 2 { find_limb(edit rest, edit doubled, 1, scale) }
  find_limb(edit rest, edit doubled, 0, scale)

  root = fixed.shifted_down<size>(doubled, scale + 1)
  if not limbs.is_plainly_below(rest, doubled, u64(1) << scale) {
    return settle.root_near(n, 2, root)
  }

  proof steps_give_root(n.value(), scale, limbs_value(doubled), limbs_value(rest))
  (root, fixed.shifted_down<size + 1>(rest, 2 * scale))
}

fn sqrt_in_lists(n: Nat, size: Size, scale: Size) -> (Nat, Nat) {
  proved require size >= 2, scale < 64

  claim is_root(n.value(), 2, result.0.value(), result.1.value())

  var rest = n.shl(2 * scale).limbs, doubled = List<u64>.filled(size, 0)
  find_first_limb(edit rest, edit doubled)
  for at in reverse 0..size - 1 {
    // The remainder is exact at every step, whichever limbs were guessed.
    invariant quadrupled(rest, doubled) == 4 * n.value() * power(2, 2 * scale)
    invariant if at == 0 { limbs_value(doubled) % power(2, scale + 1) == 0 }

    find_limb(edit rest, edit doubled, at, scale)
  }

  is_settled = limbs.is_plainly_below(rest, doubled, u64(1) << scale)
  proof if is_settled {
    steps_give_root(n.value(), scale, limbs_value(doubled), limbs_value(rest))
  }

  root = limbs.into_shifted_nat(doubled, scale + 1)
  if not is_settled { return settle.root_near(n, 2, root) }
  rest.truncate(size + 1)
  (root, limbs.into_shifted_nat(rest, 2 * scale))
}

// Four times the number that has this remainder and this doubled root. No step changes it.
spec fn quadrupled(rest: [u64], doubled: [u64]) -> Int {
  limbs_value(doubled) * limbs_value(doubled) + 4 * limbs_value(rest)
}

// Whether the limbs from `at` up are twice a number, and those below are still zero.
spec fn is_found_down_to(doubled: [u64], at: Int) -> Bool {
  0 <= at < doubled.size and doubled[at] % 2 == 0 and every i in 0..at { doubled[i] == 0 }
}

proof fn steps_give_root(n: Int, scale: Int, doubled: Int, rest: Int) {
  require n >= 0, 0 <= scale < 64, doubled >= 0, doubled % power(2, scale + 1) == 0
  require doubled * doubled + 4 * rest == 4 * n * power(2, 2 * scale)
  require 0 <= rest < doubled * (1 << scale)

  claim is_root(n, 2, doubled / power(2, scale + 1), rest / power(2, 2 * scale))

  spec whole = doubled / power(2, scale + 1)
  spec root = whole * power(2, scale)
  prove doubled == 2 * root
  big.power_of_two_is_shift(scale)
  laws.square_and_cube(root)
  laws.root_scales_back(n, 2, scale, root, rest)
}

inline fn find_first_limb(edit rest: [u64], edit doubled: [u64]) {
  require doubled.size > 0, rest.size == 2 * doubled.size
  proved require every limb in doubled { limb == 0 }

  claim quadrupled(rest, doubled) == 4 * limbs_value(old rest)
  claim is_found_down_to(doubled, doubled.size - 1)

  at = doubled.size - 1
  (root, remainder) = word.wide_sqrt(rest[2 * at + 1], rest[2 * at])
  proof big.value_of_zeros(doubled)
  proof big.value_after_store(doubled, at, 2 * root)
  doubled[at] = 2 * root
  rest[2 * at] = remainder
  proof big.value_after_store(rest, 2 * at + 1, 0)
  rest[2 * at + 1] = 0

  proof laws.square_and_cube(root)
  proof big.place_value_of_sum(2 * at, 2 * at)
}

inline fn find_limb(edit rest: [u64], edit doubled: [u64], at: Size, scale: Size) {
  require at + 2 <= doubled.size, rest.size == 2 * doubled.size
  proved require scale < 64, is_found_down_to(doubled, at + 1)

  claim quadrupled(rest, doubled) == quadrupled(old rest, old doubled)
  claim is_found_down_to(doubled, at)
  claim if at == 0 { limbs_value(doubled) % power(2, scale + 1) == 0 }

  // The lowest `scale` bits of the scaled root are a fraction, so they're left at zero.
  extend(
    edit rest[2 * at..doubled.size + at + 1],
    edit doubled[at..],
    if at == 0 { scale } else { 0 },
  )

  proof limb_laws.window_changed(old rest, rest, 2 * at, doubled.size + at + 1)
  proof limb_laws.zeros_below(old doubled, at)
  proof limb_laws.zeros_below(doubled, at)
  proof big.place_value_of_sum(2 * at, 2 * at)
  proof if at == 0 { limb_laws.low_zeros(doubled, scale + 1) }
}

// Extends the root by one limb, whose lowest `zeros` bits are zero.
//
// On entry, `doubled[1..]` is twice the root so far, and `rest` is its remainder with the input's
// next two limbs below it. On return, `doubled` is twice the longer root, and `rest` is its
// remainder.
inline fn extend(edit rest: [u64], edit doubled: [u64], zeros: Size) {
  require doubled.size >= 2, rest.size == doubled.size + 1, zeros < 64
  proved require doubled[0] == 0, doubled[1] % 2 == 0

  claim quadrupled(rest, doubled) == quadrupled(old rest, old doubled)
  claim doubled[0] % (1 << (zeros + 1)) == 0

  // With B = 2^64, a new limb q adds (2 * root * B + q) * q to the root's square.
  size = doubled.size
  doubled[0] = limbs.without_low_bits(guess_limb(rest[size - 2..], doubled), zeros)
  var borrow = limbs.subtract_multiple(edit rest[..size], doubled, doubled[0])
  if borrow > rest[size] {
    borrow = retry(edit rest[..size], edit doubled, zeros, borrow, rest[size])
  }

  limbs.take_from_top(edit rest, borrow)
  proof big.prefix_value_step(old rest, size)
  prove (old rest)[..size + 1] == old rest
  prove limbs_value(doubled) == limbs_value(old doubled) + doubled[0]
  prove limbs_value(rest) == limbs_value(old rest) - limbs_value(doubled) * doubled[0]
  double_low_limb(edit doubled, zeros)
}

inline fn double_low_limb(edit doubled: [u64], zeros: Size) {
  require doubled.size >= 2
  proved require zeros < 64, doubled[0] % (1 << zeros) == 0, doubled[1] % 2 == 0

  claim limbs_value(doubled) == limbs_value(old doubled) + (old doubled)[0]
  claim doubled[0] % (1 << (zeros + 1)) == 0

  limb = doubled[0]
  doubled[1] |= limb >> 63
  doubled[0] = limb <<% 1
}

// Undoes a limb that was too large, and tries smaller ones until the borrow is at most `top`, which
// is the limb above `rest`. Returns that borrow.
fn retry(edit rest: [u64], edit doubled: [u64], zeros: Size, first_borrow: u64, top: u64) -> u64 {
  require doubled.size >= 2, rest.size == doubled.size, zeros < 64
  proved require doubled[0] % (1 << zeros) == 0

  claim undone(rest, doubled, result) == undone(old rest, old doubled, first_borrow)
  claim doubled[1..] == (old doubled)[1..] and doubled[0] % (1 << zeros) == 0

  var borrow = first_borrow
  while borrow > top {
    borrow -= limbs.add_multiple(edit rest, doubled, doubled[0])
    doubled[0] = limbs.without_low_bits(doubled[0] - 1, zeros)
    borrow += limbs.subtract_multiple(edit rest, doubled, doubled[0])
  }

  borrow
}

// What `rest` was before the lowest limb of `doubled` was tried.
spec fn undone(rest: [u64], doubled: [u64], borrow: Int) -> Int {
  require doubled.size > 0

  limbs_value(rest) - place_value(2 * rest.size) * borrow + limbs_value(doubled) * doubled[0]
}

// Divides three limbs by the divisor's top two, as in Knuth's Algorithm D, or returns the largest
// limb if that's less. Since it leaves out the divisor's other limbs, it can only err on the high
// side.
inline fn guess_limb(rest: [u64], divisor: [u64]) -> u64 {
  require rest.size == 3, divisor.size >= 2

  top = divisor[divisor.size - 1]
  if rest[2] >= top { return u64.max_value() }
  (quotient, left) = rest[2].div_wide(rest[1], top)

  // In the first step, the divisor's second limb is the one that's being guessed.
  second = if divisor.size == 2 { quotient } else { divisor[divisor.size - 2] }
  quotient - u64(U128 { high: left, low: rest[0] }.less(u128.mul_wide(quotient, second)))
}
