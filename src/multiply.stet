// Products, parts of products and powers. Each uses `big`'s multiplication for short numbers, and a
// Fourier transform for long ones.

import big { Integer, Nat }
import ./limbs
import ./long_product

// If both factors have this many limbs, the transform was measured to be faster.
const shortest_long_limbs = 100

inline fn are_long(a: Nat, b: Nat) -> Bool {
  min(a.limbs.size, b.limbs.size) >= shortest_long_limbs
}

pub fn product(a: Nat, b: Nat) -> Nat {
  if not are_long(a, b) { return a.mul(b) }
  limbs.into_nat(long_product.window(a.limbs, b.limbs, 0, a.limbs.size + b.limbs.size))
}

pub inline fn power(base: Nat, exponent: Size) -> Nat {
  tested claim result.value() == big.power(base.value(), exponent)

  is_long = exponent >= 2 and base.bit_length() >= 128 * shortest_long_limbs / exponent + 2

  // allow(may-not-terminate): factors of 2 are set aside once, and other calls halve the exponent.
  if is_long { long_power(base, exponent) } else { base.pow(exponent) }
}

fn long_power(base: Nat, exponent: Size) -> Nat {
  if not base.is_odd() {
    twos = limbs.count_twos(base.limbs)
    return power(base.shr(twos), exponent).shl(twos * exponent)
  }

  half = power(base, exponent / 2)
  if exponent % 2 == 0 { return product(half, half) }
  lopsided_product(product(half, half), base)
}

// Multiplies each half of a much longer number separately. That's as fast, and its transforms need
// half the memory.
fn lopsided_product(long: Nat, short: Nat) -> Nat {
  if not are_long(long, short) or long.limbs.size < 6 * short.limbs.size {
    return product(long, short)
  }

  middle = long.limbs.size / 2
  size = long.limbs.size + short.limbs.size
  var total = long_product.window(long.limbs[..middle], short.limbs, 0, middle + short.limbs.size)
  upper = long_product.window(long.limbs[middle..], short.limbs, 0, size - middle)
  total.grow_to(size, 0)
  _ = limbs.add(edit total[middle..], upper)
  limbs.into_nat(total)
}

// Returns `a * b / 2^dropped`, off by less than 1.01.
pub fn shifted_product(a: Nat, b: Nat, dropped: Size) -> Nat {
  size = a.limbs.size + b.limbs.size
  if not are_long(a, b) or dropped / 64 >= size - 1 {
    return limbs.into_shifted_nat(a.mul(b).limbs, dropped)
  }

  // The limb below absorbs the window's error, and the one above keeps it from wrapping around.
  start = max(dropped / 64 - 1, 0)
  limbs.into_shifted_nat(
    long_product.window(a.limbs, b.limbs, start, size + 1),
    dropped - 64 * start,
  )
}

// Returns `(target * 2^shift - a * b) / 2^low`, off by less than 3. The caller knows that the
// difference is below 2^high either way, so only the middle of the product is needed.
pub fn shortfall(target: Nat, shift: Int, a: Nat, b: Nat, low: Size, high: Size) -> Integer {
  require low < high

  // The window has room for a sign, even after its own error.
  end = (high + 1) / 64 + 1
  start = max(low / 64 - 1, 0)
  var gap = List<u64>()
  if are_long(a, b) {
    gap = long_product.window(a.limbs, b.limbs, start, end)
  } else {
    gap = a.mul(b).limbs
    gap.grow_to(end, 0)
    gap.remove_range(0, start)
    gap.truncate(end - start)
  }

  var borrow: u64 = 0
  for i, edit limb in gap {
    wanted = limbs.word_at(target.limbs, 64 * (start + i) - shift)
    (limb, borrow) = limbs.subtract_borrowing(wanted, limb, borrow)
  }

  // Flipping the bits negates it, but for 1 in the lowest limb.
  is_negative = gap[gap.size - 1] >> 63 == 1
  if is_negative {
    for edit limb in gap { limb = ~limb }
  }

  Integer.from_sign_and_magnitude(is_negative, limbs.into_shifted_nat(gap, low - 64 * start))
}

// Returns `target - a * b` exactly, where the caller knows that it's below 2^bits either way.
pub fn difference(target: Nat, a: Nat, b: Nat, bits: Size) -> Integer {
  if not are_long(a, b) { return target.to_integer().sub(a.mul(b).to_integer()) }

  // With W for the range of these limbs, everything is modulo W + 1, where W counts as -1. There's
  // a limb to spare, so the difference has a top limb of all zeros or all ones.
  (found, carry) = long_product.wrapped(a.limbs, b.limbs, bits / 64 + 2)

  // Flipping a number's bits gives W - 1 minus it, which is 2 less than its negative.
  var gap = found, wraps = carry + 2
  for edit limb in gap { limb = ~limb }
  for part in 0..target.limbs.size.ceil_div(gap.size) {
    piece = target.limbs.chunk_up_to(part, gap.size)
    wraps += if part % 2 == 0 {
      -limbs.add(edit gap, piece)
    } else {
      limbs.subtract(edit gap, piece)
    }
  }

  // The limbs are now within `wraps` of the difference, or of W + 1 more than it.
  if gap[gap.size - 1] >> 63 == 0 { return limbs.into_nat(gap).to_integer().add_int(wraps) }
  for edit limb in gap { limb = ~limb }
  Integer.from_sign_and_magnitude(true, limbs.into_nat(gap)).add_int(wraps - 2)
}

// Returns `n * 2^bits + step`, where the caller knows that's not negative.
pub fn corrected(n: Nat, bits: Size, step: Integer) -> Nat {
  if not step.negative { return n.shl(bits).add(step.magnitude) }
  n.shl(bits).checked_sub(step.magnitude)
    else panic("a correction is smaller than what it corrects")
}
