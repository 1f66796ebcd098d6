// Rules out the degrees whose roots are short, by computing them as floats, eight at a time. A root
// that isn't very near a whole number can't be exact.

import ./leading { Leading }

// A float can usually tell that a root of up to this many bits isn't whole.
pub const longest_bits = 40

// Such a root is off by less than half of this much of itself.
const margin = 1.0 / F64(1 << 44)

const lanes = 8

// The series for 2^x, from its highest term. It's good to 2^-47 for an x of up to a half.
const series = power_series()

fn power_series() -> [F64; 12] {
  var terms = [1.0; 12]
  for exponent in 1..12 {
    terms[11 - exponent] = terms[12 - exponent] * F64(2).ln() / F64(exponent)
  }

  terms
}

// Returns the position of the first degree in an ascending list that isn't ruled out, or none if
// there isn't one up to `limit`.
pub simd fn first_possible(top: Leading, degrees: [Size], limit: Size) -> Size? {
  log2 = F64(top.bits - 1) + top.log2_fraction()
  for at in 0..degrees.size by lanes {
    if degrees[at] > limit { break }

    // The last row is filled up with its last degree.
    var row = [0.0; lanes]
    if at + lanes <= degrees.size {
      for k in 0..lanes { row[k] = F64(degrees[at + k]) }
    } else {
      for k in 0..lanes { row[k] = F64(degrees[min(at + k, degrees.size - 1)]) }
    }

    var possible: u64 = 0
    for k in 0..lanes {
      possible |= if (row[k] <= F64(limit)) & may_be_whole(log2 / row[k]) { u64(1) << k } else { 0 }
    }

    if possible != 0 { return at + possible.trailing_zeros() }
  }

  none
}

// Returns false only if 2 to this power is certainly not a whole number.
inline fn may_be_whole(log2: F64) -> Bool {
  // Adding this rounds a float, and leaves the bits of an exponent field for it at the bottom.
  offset = F64(1 << 52) + 1023.0
  rounded = log2 + offset
  fraction = log2 - (rounded - offset)

  var root = series[0]
  for i in 1..series.size { root = root.mul_add(fraction, series[i]) }
  root *= F64.from_bits(rounded.bits() <<% 52)
  (log2 > F64(longest_bits)) | ((root - root.round_half_even()).abs() <= root * margin)
}
