// Parts of products, for estimates. Each uses `big`'s multiplication for short numbers, and a
// Fourier transform for long ones. The transform's rounding bound isn't proved, so no answer may
// rest on these: settle.stet checks each estimate by a power that's proved exact.

import big { Integer, Nat }
import ./limbs
import ./long_product

// If both factors have this many limbs, the transform was measured to be faster.
const shortest_long_limbs = 100

inline fn are_long(a: Nat, b: Nat) -> Bool {
  min(a.limbs.size, b.limbs.size) >= shortest_long_limbs
}

// Returns `a * b / 2^dropped`, off by less than 1.01.
pub fn shifted_product(a: Nat, b: Nat, dropped: Size) -> Nat {
  size = a.limbs.size + b.limbs.size
  if not are_long(a, b) or dropped / 64 >= size - 1 {
    return limbs.into_shifted_nat(a.mul(b).limbs, dropped)
  }

  // The limb below absorbs the window's error, and the one above keeps it from wrapping around.
  start = max(dropped / 64 - 1, 0)
  limbs.into_shifted_nat(
    long_product.window(a.limbs, b.limbs, start, size + 1),
    dropped - 64 * start,
  )
}

// Returns `(target * 2^shift - a * b) / 2^low`, off by less than 3. The caller knows that the
// difference is below 2^high either way, so only the middle of the product is needed.
pub fn shortfall(target: Nat, shift: Int, a: Nat, b: Nat, low: Size, high: Size) -> Integer {
  require low < high

  // The window has room for a sign, even after its own error.
  end = (high + 1) / 64 + 1
  start = max(low / 64 - 1, 0)
  var gap = List<u64>()
  if are_long(a, b) {
    gap = long_product.window(a.limbs, b.limbs, start, end)
  } else {
    gap = a.mul(b).limbs
    gap.grow_to(end, 0)
    gap.remove_range(0, start)
    gap.truncate(end - start)
  }

  var borrow: u64 = 0
  for i, edit limb in gap {
    wanted = limbs.word_at(target.limbs, 64 * (start + i) - shift)
    (limb, borrow) = limbs.subtract_borrowing(wanted, limb, borrow)
  }

  // Flipping the bits negates it, but for 1 in the lowest limb.
  is_negative = gap[gap.size - 1] >> 63 == 1
  if is_negative {
    for edit limb in gap { limb = ~limb }
  }

  Integer.from_sign_and_magnitude(is_negative, limbs.into_shifted_nat(gap, low - 64 * start))
}

// Returns `n * 2^bits + step`, where the caller knows that's not negative.
pub fn corrected(n: Nat, bits: Size, step: Integer) -> Nat {
  if not step.negative { return n.shl(bits).add(step.magnitude) }
  n.shl(bits).checked_sub(step.magnitude)
    else panic("a correction is smaller than what it corrects")
}
