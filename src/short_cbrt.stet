// The cube root of a short number, found one limb at a time as in long division. Its time is
// quadratic, but it needs no estimate and no separate cube. root_method.stet says which numbers
// count as short.
//
// With x for the root so far, the steps keep `tripled`, which is 3x, `slope`, which is 3x^2, and
// `rest`, the remainder. Each is lined up with the top of its array, and grows downward.
//
// As with a square root, the proof doesn't depend on how a limb is guessed.

import big { Nat, bit_size, limbs_value, place_value, power }
import u128 { U128 }
import ./fixed
import ./laws
import ./leading
import ./limb_laws
import ./limbs
import ./meaning { is_root }
import ./settle

// Returns the cube root of `n`, rounded down, and its remainder.
pub fn cbrt(n: Nat) -> (Nat, Nat) {
  require n.limbs.size > 0

  claim is_root(n.value(), 3, result.0.value(), result.1.value())

  // `n` is scaled by 8^scale so that the root's top limb has 62 bits, and tripling it can't carry.
  top = leading.of(n)
  padded_bits = (top.bits + 2) / 3 + 2
  size = (padded_bits + 63) / 64
  scale = 64 * size - padded_bits
  match size {
    1 => cbrt_in_word(n, top, scale)
    2 => cbrt_in_arrays<2>(n, top, scale)
    3 => cbrt_in_arrays<3>(n, top, scale)
    else => cbrt_in_lists(n, top, size, scale)
  }
}

inline fn cbrt_in_word(n: Nat, top: leading.Leading, scale: Size) -> (Nat, Nat) {
  claim is_root(n.value(), 3, result.0.value(), result.1.value())

  guess = first_limb_or_next(fixed.shifted_up<3>(n, 3 * scale), top) >> scale
  (root, rest) = step_down(fixed.from_nat<3>(n), guess)

  // The next cube is 3x(x + 1) + 1 more.
  if rest[2] != 0 or u128.mul_wide(3 * root, root + 1).less(U128 { high: rest[1], low: rest[0] }) {
    return settle.root_near(n, 3, Nat.from_u64(root))
  }

  proof limb_laws.three_limbs(rest)
  (Nat { limbs: [root] }, fixed.to_nat([rest[0], rest[1]]))
}

inline fn cbrt_in_arrays<size>(n: Nat, top: leading.Leading, scale: Size) -> (Nat, Nat) {
  proved require scale < 64, bit_size(n.value()) + 3 * scale <= 192 * size

  claim is_root(n.value(), 3, result.0.value(), result.1.value())

  proof limb_laws.fits_when_shifted_up(n.value(), 3 * scale, 3 * size)
  var rest = fixed.shifted_up<3 * size>(n, 3 * scale), root = [u64(0); size]
  var tripled = [u64(0); size], slope = [u64(0); 2 * size]
  find_first_limb(edit root, edit rest, edit slope, edit tripled, top)

  // The steps are written out, so that each is compiled for its own length.
  if size > 2 {
    find_limb(edit root, edit rest, edit slope, edit tripled, 1, scale)
  }

  find_limb(edit root, edit rest, edit slope, edit tripled, 0, scale)

  found = fixed.shifted_down<size>(root, scale)
  if not limbs.is_plainly_below(rest, slope, u64(1) << scale) {
    return settle.root_near(n, 3, found)
  }

  proof steps_give_root(n.value(), scale, limbs_value(root), limbs_value(rest), limbs_value(slope))
  (found, fixed.shifted_down<2 * size + 1>(rest, 3 * scale))
}

fn cbrt_in_lists(n: Nat, top: leading.Leading, size: Size, scale: Size) -> (Nat, Nat) {
  proved require size >= 2, scale < 64

  claim is_root(n.value(), 3, result.0.value(), result.1.value())

  var rest = n.shl(3 * scale).limbs, root = List<u64>.filled(size, 0)
  var tripled = List<u64>.filled(size, 0), slope = List<u64>.filled(2 * size, 0)
  find_first_limb(edit root, edit rest, edit slope, edit tripled, top)
  for at in reverse 0..size - 1 {
    // The remainder is exact at every step, whichever limbs were guessed.
    invariant cubed(root, rest) == n.value() * power(2, 3 * scale)
    invariant if at == 0 {
      is_finished(root, slope, scale)
    } else {
      is_found_down_to(root, slope, tripled, at)
    }

    find_limb(edit root, edit rest, edit slope, edit tripled, at, scale)
  }

  is_settled = limbs.is_plainly_below(rest, slope, u64(1) << scale)
  proof if is_settled {
    steps_give_root(n.value(), scale, limbs_value(root), limbs_value(rest), limbs_value(slope))
  }

  found = limbs.into_shifted_nat(root, scale)
  if not is_settled { return settle.root_near(n, 3, found) }
  rest.truncate(2 * size + 1)
  (found, limbs.into_shifted_nat(rest, 3 * scale))
}

// The number that has this root and remainder. No step changes it.
spec fn cubed(root: [u64], rest: [u64]) -> Int {
  limbs_value(root) * limbs_value(root) * limbs_value(root) + limbs_value(rest)
}

// Whether the three agree, and the root's limbs below `at` are still zero.
spec fn is_found_down_to(root: [u64], slope: [u64], tripled: [u64], at: Int) -> Bool {
  0 <= at < root.size
    and tripled.size == root.size
    and slope.size == 2 * root.size
    and limbs_value(tripled) == 3 * limbs_value(root)
    and limbs_value(slope) == 3 * limbs_value(root) * limbs_value(root)
    and (every i in 0..at { root[i] == 0 and tripled[i] == 0 })
    and every i in 0..2 * at { slope[i] == 0 }
}

// The last step leaves no fraction in the root, and the slope a little short.
spec fn is_finished(root: [u64], slope: [u64], scale: Int) -> Bool {
  limbs_value(root) % power(2, scale) == 0
    and limbs_value(slope) <= 3 * limbs_value(root) * limbs_value(root)
}

proof fn steps_give_root(n: Int, scale: Int, root: Int, rest: Int, slope: Int) {
  require n >= 0, 0 <= scale < 64, root >= 0, root % power(2, scale) == 0
  require root * root * root + rest == n * power(2, 3 * scale)
  require 0 <= rest < slope * (1 << scale), slope <= 3 * root * root

  claim is_root(n, 3, root / power(2, scale), rest / power(2, 3 * scale))

  spec unit = power(2, scale)
  big.power_of_two_is_shift(scale)
  prove rest < 3 * root * root * unit
  laws.square_and_cube(root)
  laws.root_scales_back(n, 3, scale, root, rest)
}

inline fn find_first_limb(
  edit root: [u64],
  edit rest: [u64],
  edit slope: [u64],
  edit tripled: [u64],
  top: leading.Leading,
) {
  require root.size > 0,
    tripled.size == root.size,
    slope.size == 2 * root.size,
    rest.size == 3 * root.size
  proved require every i in 0..root.size { root[i] == 0 and tripled[i] == 0 }
  proved require every i in 0..slope.size { slope[i] == 0 }

  claim cubed(root, rest) == limbs_value(old rest)
  claim is_found_down_to(root, slope, tripled, root.size - 1)

  at = root.size - 1
  first = [rest[3 * at], rest[3 * at + 1], rest[3 * at + 2]]
  (limb, remainder) = step_down(first, first_limb_or_next(first, top))
  for i in 0..3 { rest[3 * at + i] = remainder[i] }
  root[at] = limb
  tripled[at] = 3 * limb
  product = u128.mul_wide(tripled[at], limb)
  (slope[2 * at], slope[2 * at + 1]) = (product.low, product.high)

  proof limb_laws.window_changed(old rest, rest, 3 * at, 3 * at + 3)
  proof limb_laws.zeros_below(root, at)
  proof limb_laws.zeros_below(tripled, at)
  proof limb_laws.zeros_below(slope, 2 * at)
  prove limbs_value(root[at..]) == limb and limbs_value(tripled[at..]) == 3 * limb
  prove limbs_value(slope[2 * at..]) == 3 * limb * limb
  proof big.place_value_of_sum(2 * at, 2 * at)
  proof big.place_value_of_sum(2 * at, 4 * at)
}

// Returns the 62-bit root of the scaled number's top three limbs, or rarely the next integer.
inline fn first_limb_or_next(first: [u64; 3], top: leading.Leading) -> u64 {
  // This has 40 good bits, and one Newton step makes that 70.
  mantissa = top.rough_cube_root()
  rough = Int(mantissa * F64(1 << 61))

  // The difference of the cubes is below 2^148, so these 64 bits of it hold its sign too.
  var gap = copy first
  _ = fixed.subtract(edit gap, cube(u64(rough)))
  leading_gap = F64(Int.wrap(limbs.straddling_word(gap[1], gap[2], 24)))
  step = leading_gap * (leading.power_of_two(88 - 122) / (3.0 * mantissa * mantissa))

  // The offset makes the conversion round down, and its fraction is a margin for the error.
  u64(rough + Int(step + (F64(1 << 32) + 1.0 / 1024.0)) - (1 << 32))
}

// Lowers a guess until its cube is at most `n`, and returns it with its remainder.
inline fn step_down(n: [u64; 3], guess: u64) -> (u64, [u64; 3]) {
  claim result.0 * result.0 * result.0 + limbs_value(result.1) == limbs_value(n)

  var root = guess
  loop {
    var remainder = copy n
    if fixed.subtract(edit remainder, cube(root)) == 0 { return (root, remainder) }
    root -= 1
  }
}

inline fn cube(n: u64) -> [u64; 3] {
  claim limbs_value(result) == n * n * n

  fixed.product(fixed.product([n], [n]), [n])
}

inline fn find_limb(
  edit root: [u64],
  edit rest: [u64],
  edit slope: [u64],
  edit tripled: [u64],
  at: Size,
  scale: Size,
) {
  require at + 2 <= root.size,
    tripled.size == root.size,
    slope.size == 2 * root.size,
    rest.size == 3 * root.size
  proved require scale < 64, is_found_down_to(root, slope, tripled, at + 1)

  claim cubed(root, rest) == cubed(old root, old rest)
  claim if at == 0 {
    is_finished(root, slope, scale)
  } else {
    is_found_down_to(root, slope, tripled, at)
  }

  // The lowest `scale` bits of the scaled root are a fraction, so they're left at zero.
  limb = extend(
    edit rest[3 * at..slope.size + at + 1],
    edit slope[2 * at..],
    edit tripled[at..],
    if at == 0 { scale } else { 0 },
    at == 0,
  )

  proof big.value_after_store(root, at, limb)
  root[at] = limb

  spec place = place_value(2 * at)
  proof limb_laws.window_changed(old rest, rest, 3 * at, slope.size + at + 1)
  proof limb_laws.zeros_below(old tripled, at)
  proof limb_laws.zeros_below(tripled, at)
  proof limb_laws.zeros_below(old slope, 2 * at)
  proof limb_laws.zeros_below(slope, 2 * at)
  proof big.place_value_of_sum(2 * at, 2 * at)
  proof big.place_value_of_sum(2 * at, 4 * at)
  proof step_at_place(
    limbs_value(old root),
    place,
    limb,
    limbs_value((old tripled)[at..]),
    limbs_value((old slope)[2 * at..]),
  )
  spec tripled_part = limbs_value((old tripled)[at..])
  spec factor = limbs_value((old slope)[2 * at..]) + (tripled_part + limb) * limb
  spec next = limbs_value(old root) + place * limb
  prove limbs_value(root) == next
  prove limbs_value(old rest) - limbs_value(rest) == place * place * place * (factor * limb) by {
    big.multiply_both_sides(place, place_value(4 * at), place * place)
    big.multiply_both_sides(factor * limb, place_value(6 * at), place * place * place)
    big.multiply_both_sides(
      place_value(6 * at),
      limbs_value((old rest)[3 * at..slope.size + at + 1])
        - limbs_value(rest[3 * at..slope.size + at + 1]),
      factor * limb,
    )
  }

  prove limbs_value(slope) == place * place * limbs_value(slope[2 * at..])
  proof big.multiply_both_sides(
    place * place,
    limbs_value(slope[2 * at..]),
    if at == 0 { factor } else { factor + (tripled_part + 2 * limb) * limb },
  )
  proof big.multiply_both_sides(limbs_value(root) + next, limbs_value(root), next)
  prove limbs_value(slope) <= 3 * next * next
  prove limbs_value(slope) <= 3 * limbs_value(root) * limbs_value(root)
  proof if at == 0 { limb_laws.low_zeros(root, scale) }
}

// `extend` works on the limbs from some place up. This says what its sums come to in whole numbers.
proof fn step_at_place(root: Int, place: Int, limb: Int, tripled: Int, slope: Int) {
  require root >= 0, place > 0, limb >= 0
  require place * tripled == 3 * root, place * place * slope == 3 * root * root

  spec next = root + place * limb
  spec factor = slope + (tripled + limb) * limb

  claim next * next * next == root * root * root + place * place * place * (factor * limb)
  claim 3 * next * next == place * place * (factor + (tripled + 2 * limb) * limb)
  claim 3 * next * next >= place * place * factor
}

// Finds and returns the root's next limb, whose lowest `zeros` bits are zero.
//
// On entry, `tripled` has one zero limb at its bottom and `slope` has two, while `rest` has the
// input's next three. On return they're all for the longer root, or just `rest` is if `is_last`.
inline fn extend(
  edit rest: [u64],
  edit slope: [u64],
  edit tripled: [u64],
  zeros: Size,
  is_last: Bool,
) -> u64 {
  require tripled.size >= 2, slope.size == 2 * tripled.size, rest.size == slope.size + 1, zeros < 64
  proved require tripled[0] == 0

  // With B = 2^64, a new limb q adds (3(xB)^2 + (3xB + q) * q) * q to the root's cube.
  spec factor = limbs_value(old slope) + (limbs_value(old tripled) + result) * result

  claim limbs_value(rest) == limbs_value(old rest) - factor * result and result % (1 << zeros) == 0
  claim if is_last {
    limbs_value(slope) == factor
  } else {
    limbs_value(slope) == factor + (limbs_value(old tripled) + 2 * result) * result
      and limbs_value(tripled) == limbs_value(old tripled) + 3 * result
  }

  size = slope.size
  tripled[0] = limbs.without_low_bits(guess_limb(rest[size - 2..], slope, tripled), zeros)
  raise_slope(edit slope, tripled, tripled[0])
  var borrow = limbs.subtract_multiple(edit rest[..size], slope, tripled[0])
  if borrow > rest[size] {
    borrow = retry(edit rest[..size], edit slope, edit tripled, zeros, borrow, rest[size])
  }

  limbs.take_from_top(edit rest, borrow)
  limb = tripled[0]
  proof big.prefix_value_step(old rest, size)
  prove (old rest)[..size + 1] == old rest
  prove limbs_value(tripled) == limbs_value(old tripled) + limb
  prove limbs_value(rest) == limbs_value(old rest) - limbs_value(slope) * limb
  if not is_last {
    // Another (3xB + 2q) * q brings the slope to 3(xB + q)^2.
    limbs.add_word(edit tripled, limb)
    raise_slope(edit slope, tripled, limb)
    limbs.add_word(edit tripled, limb)
  }

  limb
}

inline fn raise_slope(edit slope: [u64], tripled: [u64], limb: u64) {
  require tripled.size >= 2, slope.size == 2 * tripled.size

  claim limbs_value(slope) == limbs_value(old slope) + limbs_value(tripled) * limb

  carry = limbs.add_multiple(edit slope[..tripled.size], tripled, limb)
  limbs.add_word(edit slope[tripled.size..], carry)
  proof limb_laws.split(old slope, tripled.size)
  proof limb_laws.split(slope, tripled.size)
}

inline fn lower_slope(edit slope: [u64], tripled: [u64], limb: u64) {
  require slope.size == 2 * tripled.size

  claim limbs_value(slope) == limbs_value(old slope) - limbs_value(tripled) * limb

  borrow = limbs.subtract_multiple(edit slope[..tripled.size], tripled, limb)
  limbs.subtract_word(edit slope[tripled.size..], borrow)
  proof limb_laws.split(old slope, tripled.size)
  proof limb_laws.split(slope, tripled.size)
}

// Undoes a limb that was too large, and tries smaller ones until the borrow is at most `top`, which
// is the limb above `rest`. Returns that borrow.
fn retry(
  edit rest: [u64],
  edit slope: [u64],
  edit tripled: [u64],
  zeros: Size,
  first_borrow: u64,
  top: u64,
) -> u64 {
  require tripled.size >= 2, slope.size == 2 * tripled.size, rest.size == slope.size, zeros < 64
  proved require tripled[0] % (1 << zeros) == 0

  spec before = undone(old rest, old slope, old tripled, first_borrow)

  claim undone(rest, slope, tripled, result) == before
  claim tripled[1..] == (old tripled)[1..] and tripled[0] % (1 << zeros) == 0

  var borrow = first_borrow
  while borrow > top {
    borrow -= limbs.add_multiple(edit rest, slope, tripled[0])
    lower_slope(edit slope, tripled, tripled[0])
    tripled[0] = limbs.without_low_bits(tripled[0] - 1, zeros)
    raise_slope(edit slope, tripled, tripled[0])
    borrow += limbs.subtract_multiple(edit rest, slope, tripled[0])
  }

  borrow
}

// What `rest` and `slope` were before the lowest limb of `tripled` was tried.
spec fn undone(rest: [u64], slope: [u64], tripled: [u64], borrow: Int) -> (Int, Int) {
  require tripled.size > 0

  (
    limbs_value(rest) - place_value(2 * rest.size) * borrow + limbs_value(slope) * tripled[0],
    limbs_value(slope) - limbs_value(tripled) * tripled[0],
  )
}

// Returns a guess at the next limb, which can only err on the high side.
inline fn guess_limb(rest: [u64], slope: [u64], tripled: [u64]) -> u64 {
  require rest.size == 3, tripled.size >= 2, slope.size == 2 * tripled.size

  var divisor = U128 { high: slope[slope.size - 1], low: slope[slope.size - 2] }
  if rest[2] > divisor.high { return u64.max_value() }

  // In the first step, the new limb reaches the divisor's top two. Any low guess will do for that,
  // and this one is off by at most 2^-57 of the limb's range.
  if tripled.size == 2 and rest[2] < divisor.high {
    (rough, _) = rest[2].div_wide(rest[1], divisor.high)
    divisor = divisor.wrapping_add(U128 { low: tripled[1].mul_high(max(rough, 64) - 64) })
  }

  divide(rest, divisor)
}

// Divides three limbs by two, as in Knuth's Algorithm D, or returns the largest limb if that's
// less. The result is rarely one too large.
inline fn divide(rest: [u64], divisor: U128) -> u64 {
  require rest.size == 3, rest[2] <= divisor.high, 0 < divisor.high < 1 << 63

  // Both are shifted up until the divisor's top bit is set.
  down = divisor.high.bit_width()
  high = limbs.straddling_word(divisor.low, divisor.high, down)
  rest_high = limbs.straddling_word(rest[1], rest[2], down)
  if rest_high >= high { return u64.max_value() }

  (quotient, left) = rest_high.div_wide(limbs.straddling_word(rest[0], rest[1], down), high)
  owed = u128.mul_wide(quotient, divisor.low <<% (64 - down))
  quotient - u64(U128 { high: left, low: rest[0] <<% (64 - down) }.less(owed))
}
