// The product of two long numbers, by cutting them into short digits and multiplying those as
// polynomials in floats. The digits are short enough that rounding can't change any coefficient.
//
// The first half of the digits are the real parts of the coefficients, and the second half are the
// imaginary parts. So a product that's too long wraps around, and is subtracted from its own
// bottom.

import cpu/simd512
import ./fourier { Row, lanes }
import ./limbs

// Digits are moved four at a time, in a *pack* that has to fit in a word with a bit to spare.
type DigitBits = Int where 1 <= it <= 15

const packs_per_row = lanes / 4

// Adding this to a float of up to 51 bits rounds it, and leaves that integer in its low bits.
const rounder = 6_755_399_441_055_744.0
const rounder_bits = rounder.bits()

data Shape { rows: Size, digit_bits: DigitBits }

// Returns the limbs of `a * b` from `start` to just before `end`. If `start` isn't 0, that number
// may be off by 2 either way, and wraps around if so. Leaving out both ends saves time.
pub fn window(a: [u64], b: [u64], start: Size, end: Size) -> List<u64> {
  require a.size > 0, b.size > 0, start < end

  shape = shape_for(a.size, b.size, max(max(a.size, b.size), max(end, a.size + b.size - start)))
  var product = digits_of(a, shape), other = if a == b { List<Row>() } else { digits_of(b, shape) }
  fourier.multiply(edit product, edit other)
  other = []
  limbs_of(product, shape.digit_bits, start, end)
}

// Returns the shortest transform that holds `size` limbs, and is exact for factors of these sizes.
fn shape_for(a_size: Size, b_size: Size, size: Size) -> Shape {
  var rows = 4, digit_bits = 15
  loop {
    while not is_exact(a_size, b_size, Shape { rows, digit_bits }) { digit_bits -= 1 }

    // Balancing can give each factor one more digit.
    if (2 * lanes * rows - 2) * digit_bits >= 64 * size { return Shape { rows, digit_bits } }
    rows *= 2
  }
}

// Returns true if no coefficient can be off by a half, even if every digit is as large as can be.
fn is_exact(a_size: Size, b_size: Size, shape: Shape) -> Bool {
  digits = (F64(64 * a_size + 32) * F64(64 * b_size + 32)).sqrt() / F64(shape.digit_bits)
  digits * F64(1 << (2 * shape.digit_bits - 2)) * fourier.error_bound(shape.rows) < 0.5
}

// Returns *balanced* digits, which may be negative and are only half as large as plain ones. A
// digit whose top bit is set has the radix taken off it, and the next one is 1 more.
simd fn digits_of(n: [u64], shape: Shape) -> List<Row> {
  simd512.enable()
  var rows = List.filled(shape.rows, fourier.zero_row)
  used = (64 * n.size + 1).ceil_div(lanes * shape.digit_bits)
  for i in 0..min(used, rows.size) { rows[i].real = digits_at(n, i, shape.digit_bits) }
  for i in rows.size..used {
    rows[i - rows.size].imaginary = digits_at(n, i, shape.digit_bits)
  }

  rows
}

inline fn digits_at(n: [u64], row: Size, bits: DigitBits) -> [F64; lanes] {
  // Each digit is read with the bit below it.
  start = row * lanes * bits - 1
  first = limbs.word_at(n, start)
  second = limbs.word_at(n, start + 4 * bits)

  var digits = [0.0; lanes]
  for k in 0..lanes {
    pack = if k < 4 { first } else { second }
    field = (pack >> ((k % 4) * bits)) & ((u64(2) << bits) - 1)
    balanced = ((field +% 1) >> 1) -% (field & (u64(1) << bits))
    digits[k] = F64.from_bits(rounder_bits +% balanced) - rounder
  }

  digits
}

// Adds up the coefficients, each at its own place, and returns a range of the sum's limbs.
simd fn limbs_of(rows: [Row], bits: DigitBits, start: Size, end: Size) -> List<u64> {
  require start < end

  simd512.enable()

  // What's carried out of the rows below this one is too small to reach the first limb.
  first_row = max(64 * start - 64, 0) / (lanes * bits)
  end_row = (64 * end).ceil_div(lanes * bits)
  scale = 1.0 / F64(rows.size)
  mask = (1 << (2 * bits)) - 1

  var found = List<u64>.filled(end - start, 0), carry = 0, limb: u64 = 0
  for row in first_row..end_row {
    floats = if row < rows.size { rows[row].real } else { rows[row - rows.size].imaginary }
    var whole = [0; lanes]
    for k in 0..lanes {
      whole[k] = Int.wrap(floats[k].mul_add(scale, rounder).bits() -% rounder_bits)
    }

    for half in 0..packs_per_row {
      low = carry + whole[4 * half] + (whole[4 * half + 1] << bits)
      high = (low >> (2 * bits)) + whole[4 * half + 2] + (whole[4 * half + 3] << bits)
      carry = high >> (2 * bits)
      pack = u64(low & mask) | (u64(high & mask) << (2 * bits))

      at = (packs_per_row * row + half) * 4 * bits
      limb |= pack <<% (at % 64)
      if start <= at / 64 < end { found[at / 64 - start] = limb }
      limb = if at % 64 + 4 * bits >= 64 { (pack >> 1) >> (63 - at % 64) } else { limb }
    }
  }

  found
}
