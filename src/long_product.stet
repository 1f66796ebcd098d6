// The product of two long numbers, by cutting them into short digits and multiplying those as
// polynomials in floats. The digits are short enough that rounding can't change any coefficient.
//
// The first half of the digits are the real parts of the coefficients, and the second half are the
// imaginary parts. So a product that's too long wraps around, and is subtracted from its own
// bottom.

import cpu/simd512
import ./fourier { Row, lanes }
import ./limbs

// Four digits make a *pack*, which has to fit in an Int with room for a carry.
type DigitBits = Int where 1 <= it <= 15

const rows_per_block = 8
const packs_per_block = rows_per_block * lanes / 4

// Adding this to a float of up to 51 bits rounds it, and leaves that integer in its low bits.
const rounder = 6_755_399_441_055_744.0
const rounder_bits = rounder.bits()

data Shape { rows: Size, digit_bits: DigitBits }

// Returns the limbs of `a * b` from `start` to just before `end`. If `start` isn't 0, that number
// may be off by 2 either way, and wraps around if so. Leaving out both ends saves time.
pub fn window(a: [u64], b: [u64], start: Size, end: Size) -> List<u64> {
  require a.size > 0, b.size > 0, start < end

  shape = shape_for(a.size, b.size, max(max(a.size, b.size), max(end, a.size + b.size - start)))
  limbs_of(coefficients(a, b, shape), shape.digit_bits, start, end)
}

fn coefficients(a: [u64], b: [u64], shape: Shape) -> List<Row> {
  var product = digits_of(a, shape), other = if a == b { List<Row>() } else { digits_of(b, shape) }
  fourier.multiply(edit product, edit other)
  product
}

// Returns the shortest transform that holds `size` limbs, and is exact for factors of these sizes.
fn shape_for(a_size: Size, b_size: Size, size: Size) -> Shape {
  var rows = rows_per_block, digit_bits = 15
  loop {
    while not is_exact(a_size, b_size, Shape { rows, digit_bits }) { digit_bits -= 1 }

    // Balancing can give each factor one more digit.
    if (2 * lanes * rows - 2) * digit_bits >= 64 * size { return Shape { rows, digit_bits } }

    // The sizes are powers of two and three times those, in whole blocks.
    rows += if rows % 3 == 0 { rows / 3 } else { max(rows / 2, rows_per_block) }
  }
}

// Returns true if no coefficient can be off by a half, even if every digit is as large as can be.
fn is_exact(a_size: Size, b_size: Size, shape: Shape) -> Bool {
  digits = (F64(64 * a_size + 32) * F64(64 * b_size + 32)).sqrt() / F64(shape.digit_bits)
  digits * F64(1 << (2 * shape.digit_bits - 2)) * fourier.error_bound(shape.rows) < 0.5
}

// Returns *balanced* digits, which may be negative and are only half as large as plain ones. A
// digit whose top bit is set has the radix taken off it, and the next one is 1 more.
simd fn digits_of(n: [u64], shape: Shape) -> List<Row> {
  simd512.enable()
  var rows = List<Row>()
  rows.reserve_exact(shape.rows)
  for i in 0..shape.rows {
    real = digits_at(n, i, shape.digit_bits)
    rows.push(Row { real, imaginary: digits_at(n, shape.rows + i, shape.digit_bits) })
  }

  rows
}

inline fn digits_at(n: [u64], row: Size, bits: DigitBits) -> [F64; lanes] {
  // Each digit is read with the bit below it.
  start = row * lanes * bits - 1
  if start >= 64 * n.size { return [0.0; lanes] }

  // The row lies within these limbs. Only the first and last rows need tests for the number's ends.
  at = start >> 6
  (bottom, middle, top) = if 0 <= at < n.size - 2 {
    (n[at], n[at + 1], n[at + 2])
  } else {
    (n.get(at) else 0, n.get(at + 1) else 0, n.get(at + 2) else 0)
  }

  var digits = [0.0; lanes]
  for k in 0..lanes {
    place = (start & 63) + k * bits
    low = if place < 64 { bottom } else if place < 128 { middle } else { top }
    high = if place < 64 { middle } else { top }
    field = limbs.straddling_word(low, high, place & 63) & ((u64(2) << bits) - 1)
    balanced = ((field +% 1) >> 1) -% (field & (u64(1) << bits))
    digits[k] = F64.from_bits(rounder_bits +% balanced) - rounder
  }

  digits
}

// Adds up the coefficients, each at its own place, and returns a range of the sum's limbs.
simd fn limbs_of(rows: [Row], bits: DigitBits, start: Size, end: Size) -> List<u64> {
  require start < end

  simd512.enable()

  // A block has 64 digits, so it makes exactly `bits` limbs. What's carried out of the blocks below
  // the first is too small to reach limb `start`.
  first_block = max(start - 1, 0) / bits
  end_block = end.ceil_div(bits)
  var found = List<u64>.filled((end_block - first_block) * bits + 1, 0), carry = 0
  for block in first_block..end_block {
    (lows, highs) = packs_in(rows, block, bits)
    at = (block - first_block) * bits
    edit out = found[at..at + bits + 1]
    var place: Size = 0, limb: u64 = 0
    for i in 0..packs_per_block {
      sum = carry + lows[i]
      carry = (sum >> (4 * bits)) + highs[i]
      pack = u64(sum & ((1 << (4 * bits)) - 1))

      limb |= pack <<% (place % 64)
      out[place / 64] = limb
      place += 4 * bits
      limb = if place % 64 < 4 * bits { pack >> (4 * bits - place % 64) } else { limb }
    }
  }

  found.remove_range(0, start - first_block * bits)
  found.truncate(end - start)
  found
}

// Adds up each four coefficients of a block. A sum is too long for a word, so it comes in two
// parts, of which the high one belongs with the next sum.
inline fn packs_in(
  rows: [Row],
  block: Size,
  bits: DigitBits,
) -> ([Int; packs_per_block], [Int; packs_per_block]) {
  scale = 1.0 / F64(rows.size)
  first = block * rows_per_block
  var whole = [[0; lanes]; rows_per_block]
  if first < rows.size {
    for i in 0..rows_per_block { whole[i] = rounded(rows[first + i].real, scale) }
  } else {
    for i in 0..rows_per_block {
      whole[i] = rounded(rows[first - rows.size + i].imaginary, scale)
    }
  }

  var lows = [0; packs_per_block], highs = [0; packs_per_block]
  for half in 0..2 {
    for k in 0..lanes {
      row = 4 * half + k / 2
      at = 4 * (k % 2)
      low = whole[row][at] + (whole[row][at + 1] << bits)
      high = whole[row][at + 2] + (whole[row][at + 3] << bits)
      lows[lanes * half + k] = low + ((high & ((1 << (2 * bits)) - 1)) << (2 * bits))
      highs[lanes * half + k] = high >> (2 * bits)
    }
  }

  (lows, highs)
}

// Rounds coefficients, which have at most 46 bits and a sign whenever `is_exact` holds.
inline fn rounded(floats: [F64; lanes], scale: F64) -> [Int; lanes] {
  var whole = [0; lanes]
  for k in 0..lanes {
    raised = floats[k].mul_add(scale, rounder + F64(1 << 46))
    whole[k] = Int(raised.bits() % (1 << 47)) - (1 << 46)
  }

  whole
}
