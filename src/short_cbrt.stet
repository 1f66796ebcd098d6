// The cube root of a short number, found one limb at a time as in long division. Its time is
// quadratic, but it needs no estimate and no separate cube, so it's the fastest way up to a few
// thousand bits.
//
// With x for the root so far, the steps keep `tripled`, which is 3x, `slope`, which is 3x^2, and
// `rest`, the remainder. Each is lined up with the top of its array, and grows downward.

import big { Nat }
import u128 { U128 }
import ./fixed
import ./leading
import ./limbs
import ./meaning { is_root }

// Returns the cube root of `n`, rounded down, and its remainder.
pub fn cbrt(n: Nat) -> (Nat, Nat) {
  require n.limbs.size > 0

  tested claim is_root(n.value(), 3, result.0.value(), result.1.value())

  // `n` is scaled by 8^scale so that the root's top limb has 62 bits, and tripling it can't carry.
  top = leading.of(n)
  padded_bits = (top.bits + 2) / 3 + 2
  size = (padded_bits + 63) / 64
  scale = 64 * size - padded_bits
  match size {
    1 => cbrt_in_word(n, top, scale)
    2 => cbrt_in_arrays<2>(n, top, scale)
    3 => cbrt_in_arrays<3>(n, top, scale)
    else => cbrt_in_lists(n, top, size, scale)
  }
}

inline fn cbrt_in_word(n: Nat, top: leading.Leading, scale: Size) -> (Nat, Nat) {
  guess = first_limb_or_next(fixed.shifted_up<3>(n, 3 * scale), top) >> scale
  (root, remainder) = step_down(fixed.from_nat<3>(n), guess)
  (Nat { limbs: [root] }, fixed.to_nat([remainder[0], remainder[1]]))
}

inline fn cbrt_in_arrays<size>(n: Nat, top: leading.Leading, scale: Size) -> (Nat, Nat) {
  var rest = fixed.shifted_up<3 * size>(n, 3 * scale), root = [u64(0); size]
  var tripled = [u64(0); size], slope = [u64(0); 2 * size]
  root[size - 1] = find_first_limb(edit rest, edit slope, edit tripled, top)

  // The steps are written out, so that each is compiled for its own length.
  if size > 2 {
    root[1] = find_limb(edit rest, edit slope, edit tripled, 1, scale)
  }

  root[0] = find_limb(edit rest, edit slope, edit tripled, 0, scale)
  (fixed.shifted_down<size>(root, scale), fixed.shifted_down<2 * size + 1>(rest, 3 * scale))
}

fn cbrt_in_lists(n: Nat, top: leading.Leading, size: Size, scale: Size) -> (Nat, Nat) {
  var rest = n.shl(3 * scale).limbs, root = List<u64>.filled(size, 0)
  var tripled = List<u64>.filled(size, 0), slope = List<u64>.filled(2 * size, 0)
  root[size - 1] = find_first_limb(edit rest, edit slope, edit tripled, top)
  for at in reverse 0..size - 1 {
    root[at] = find_limb(edit rest, edit slope, edit tripled, at, scale)
  }

  rest.truncate(2 * size + 1)
  (limbs.into_shifted_nat(root, scale), limbs.into_shifted_nat(rest, 3 * scale))
}

inline fn find_first_limb(
  edit rest: [u64],
  edit slope: [u64],
  edit tripled: [u64],
  top: leading.Leading,
) -> u64 {
  require tripled.size > 0, slope.size == 2 * tripled.size, rest.size == 3 * tripled.size

  at = tripled.size - 1
  first = [rest[3 * at], rest[3 * at + 1], rest[3 * at + 2]]
  (root, remainder) = step_down(first, first_limb_or_next(first, top))
  (rest[3 * at], rest[3 * at + 1]) = (remainder[0], remainder[1])
  tripled[at] = 3 * root
  product = u128.mul_wide(tripled[at], root)
  (slope[2 * at], slope[2 * at + 1]) = (product.low, product.high)
  root
}

// Returns the 62-bit root of the scaled number's top three limbs, or rarely the next integer.
inline fn first_limb_or_next(first: [u64; 3], top: leading.Leading) -> u64 {
  // This has 40 good bits, and one Newton step makes that 70.
  mantissa = top.rough_cube_root()
  rough = Int(mantissa * F64(1 << 61))

  // The difference of the cubes is below 2^148, so these 64 bits of it hold its sign too.
  var gap = copy first
  _ = fixed.subtract(edit gap, cube(u64(rough)))
  leading_gap = F64(Int.wrap(limbs.straddling_word(gap[1], gap[2], 24)))
  step = leading_gap * (leading.power_of_two(88 - 122) / (3.0 * mantissa * mantissa))

  // The offset makes the conversion round down, and its fraction is a margin for the error.
  u64(rough + Int(step + (F64(1 << 32) + 1.0 / 1024.0)) - (1 << 32))
}

// Lowers a guess that's never too small to the root, and returns that with its remainder.
inline fn step_down(n: [u64; 3], guess: u64) -> (u64, [u64; 3]) {
  var root = guess
  loop {
    var remainder = copy n
    if fixed.subtract(edit remainder, cube(root)) == 0 { return (root, remainder) }
    root -= 1
  }
}

inline fn cube(n: u64) -> [u64; 3] { fixed.product(fixed.product([n], [n]), [n]) }

inline fn find_limb(
  edit rest: [u64],
  edit slope: [u64],
  edit tripled: [u64],
  at: Size,
  scale: Size,
) -> u64 {
  require at + 2 <= tripled.size, slope.size == 2 * tripled.size, rest.size == 3 * tripled.size

  // The lowest `scale` bits of the scaled root are a fraction, so they're left at zero.
  unit = if at == 0 { u64(1) << scale } else { 1 }
  extend(
    edit rest[3 * at..slope.size + at + 1],
    edit slope[2 * at..],
    edit tripled[at..],
    unit,
    at == 0,
  )
}

// Finds and returns the root's next limb, which is a multiple of the power of two `unit`.
//
// On entry, `tripled` has one zero limb at its bottom and `slope` has two, while `rest` has the
// input's next three. On return they're all for the longer root, or just `rest` is if `is_last`.
inline fn extend(
  edit rest: [u64],
  edit slope: [u64],
  edit tripled: [u64],
  unit: u64,
  is_last: Bool,
) -> u64 {
  require tripled.size >= 2, slope.size == 2 * tripled.size, rest.size == slope.size + 1

  // With B = 2^64, a new limb q adds (3(xB)^2 + (3xB + q) * q) * q to the root's cube.
  size = slope.size
  tripled[0] = guess_limb(rest[size - 2..], slope, tripled) & ~(unit - 1)
  raise_slope(edit slope, tripled, tripled[0])
  var borrow = limbs.subtract_multiple(edit rest[..size], slope, tripled[0])
  if borrow > rest[size] { borrow = retry(edit rest, edit slope, edit tripled, unit) }

  rest[size] -= borrow
  limb = tripled[0]
  if not is_last {
    // Another (3xB + 2q) * q brings the slope to 3(xB + q)^2.
    limbs.add_word(edit tripled, limb)
    raise_slope(edit slope, tripled, limb)
    limbs.add_word(edit tripled, limb)
  }

  limb
}

inline fn raise_slope(edit slope: [u64], tripled: [u64], limb: u64) {
  require tripled.size >= 2, slope.size == 2 * tripled.size

  carry = limbs.add_multiple(edit slope[..tripled.size], tripled, limb)
  limbs.add_word(edit slope[tripled.size..], carry)
}

// Undoes a limb that was too large, and tries smaller ones until one fits. Returns its borrow.
fn retry(edit rest: [u64], edit slope: [u64], edit tripled: [u64], unit: u64) -> u64 {
  require tripled.size >= 2, slope.size == 2 * tripled.size, rest.size == slope.size + 1

  size = slope.size
  loop {
    // The carry from undoing it cancels the borrow.
    _ = limbs.add_multiple(edit rest[..size], slope, tripled[0])
    owed = limbs.subtract_multiple(edit slope[..tripled.size], tripled, tripled[0])
    _ = limbs.subtract(edit slope[tripled.size..], [owed])

    tripled[0] -= unit
    raise_slope(edit slope, tripled, tripled[0])
    borrow = limbs.subtract_multiple(edit rest[..size], slope, tripled[0])
    if borrow <= rest[size] { return borrow }
  }
}

// Returns a guess at the next limb, which can only err on the high side.
inline fn guess_limb(rest: [u64], slope: [u64], tripled: [u64]) -> u64 {
  require rest.size == 3, tripled.size >= 2, slope.size == 2 * tripled.size

  var divisor = U128 { high: slope[slope.size - 1], low: slope[slope.size - 2] }
  if rest[2] > divisor.high { return u64.max_value() }

  // In the first step, the new limb reaches the divisor's top two. Any low guess will do for that,
  // and this one is off by at most 2^-57 of the limb's range.
  if tripled.size == 2 and rest[2] < divisor.high {
    (rough, _) = rest[2].div_wide(rest[1], divisor.high)
    divisor = divisor.wrapping_add(U128 { low: tripled[1].mul_high(max(rough, 64) - 64) })
  }

  divide(rest, divisor)
}

// Divides three limbs by two, as in Knuth's Algorithm D, or returns the largest limb if that's
// less. The result is rarely one too large.
inline fn divide(rest: [u64], divisor: U128) -> u64 {
  require rest.size == 3, rest[2] <= divisor.high, 0 < divisor.high < 1 << 63

  // Both are shifted up until the divisor's top bit is set.
  down = divisor.high.bit_width()
  high = limbs.straddling_word(divisor.low, divisor.high, down)
  rest_high = limbs.straddling_word(rest[1], rest[2], down)
  if rest_high >= high { return u64.max_value() }

  (quotient, left) = rest_high.div_wide(limbs.straddling_word(rest[0], rest[1], down), high)
  owed = u128.mul_wide(quotient, divisor.low <<% (64 - down))
  quotient - u64(U128 { high: left, low: rest[0] <<% (64 - down) }.less(owed))
}
