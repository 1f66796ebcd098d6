// Whole-number logarithms. The leading bits usually settle one in constant time, and only a number
// that's very near a power of the base needs that power computed.

import big { Nat }
import ./estimate
import ./exact

// The ratio of two float logarithms is off by less than 1e-15 of itself. This allows 100 times
// that.
const tolerance = 1e-13

// Returns the largest exponent for which the power of `base` is at most `n`.
pub fn log(n: Nat, base: Nat) -> Int {
  require not n.is_zero(), base.bit_length() >= 2

  // For a power of two, the answer is in the number's length.
  base_log = base.bit_length() - 1
  if exact.count_twos(base) == base_log { return (n.bit_length() - 1) / base_log }

  ratio = log2(n) / log2(base)
  lowest = whole_part(ratio * (1.0 - tolerance))
  var exponent = whole_part(ratio * (1.0 + tolerance))
  while exponent > lowest and base.pow(exponent).compare(n) > 0 { exponent -= 1 }
  exponent
}

fn log2(n: Nat) -> F64 { F64(n.bit_length() - 1) + estimate.log2_fraction(n) }

fn whole_part(ratio: F64) -> Int {
  ratio.to_int() else panic("a logarithm is below a bit count")
}
