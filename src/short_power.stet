// The leading limbs of a power, in arrays of a fixed size. These are floating-point numbers in all
// but name: the top bit is always set, and a shift says what the limbs are to be multiplied by.

import ./limbs

// Each product is too small by less than this many of its last bits, for up to six limbs.
pub const lost_bits = 4

// Returns the leading limbs of `base^exponent`, and the power of two to multiply them by.
pub inline fn of<size>(base: [u64; size], exponent: Int) -> ([u64; size], Int) {
  require size <= 6, base[size - 1] >> 63 == 1, exponent >= 1

  var raised = copy base, shift = 0
  for bit in reverse 0..exponent.bit_width() - 1 {
    (square, square_shift) = leading_product(raised, raised)
    (raised, shift) = (square, 2 * shift + square_shift)
    if (exponent >> bit) & 1 == 1 {
      (product, product_shift) = leading_product(raised, base)
      (raised, shift) = (product, shift + product_shift)
    }
  }

  (raised, shift)
}

inline fn leading_product<size>(a: [u64; size], b: [u64; size]) -> ([u64; size], Int) {
  // These are the product's limbs from `size - 1` up, without the carries from those below.
  var top = [u64(0); size + 1]
  add_row<1, size>(edit top, a, b)
  if size >= 2 { add_row<2, size>(edit top, a, b) }
  if size >= 3 { add_row<3, size>(edit top, a, b) }
  if size >= 4 { add_row<4, size>(edit top, a, b) }
  if size >= 5 { add_row<5, size>(edit top, a, b) }
  if size >= 6 { add_row<6, size>(edit top, a, b) }

  // The top bit is clear half of the time, and then this doubles the product without a branch.
  unused = Int(~top[size] >> 63)
  var product = [u64(0); size]
  for i in 0..size {
    product[i] = (top[i + 1] <<% unused) | ((top[i] >> 63) & u64(unused))
  }

  (product, 64 * size - unused)
}

// Adds the products of limb `count - 1` of `b` with the top `count` limbs of `a`.
inline fn add_row<count, size>(edit top: [u64; size + 1], a: [u64; size], b: [u64; size]) {
  top[count] =
    limbs.combine_block<count>(edit top[..count], a[size - count..], b[count - 1], 0, false)
}
