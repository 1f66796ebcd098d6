// Whole-number logarithms. The leading bits usually settle one in constant time, and only a number
// that's very near a power of the base needs that power computed.

import big { Nat }
import ./leading { Leading }
import ./limbs
import ./multiply

// The ratio of two float logarithms is off by less than 1e-15 of itself. This allows 100 times
// that.
const tolerance = 1e-13

// Returns the largest exponent for which the power of `base` is at most `n`.
pub fn log(n: Nat, base: Nat) -> Int {
  require not n.is_zero(), base.bit_length() >= 2

  top = leading.of(n)
  base_top = leading.of(base)

  // For a power of two, the answer is in the number's length.
  base_log = base_top.bits - 1
  if base_top.word == 1 << 63 and limbs.count_twos(base.limbs) == base_log {
    return (top.bits - 1) / base_log
  }

  ratio = log2(top) / log2(base_top)
  lowest = Int(ratio * (1.0 - tolerance))
  var exponent = Int(ratio * (1.0 + tolerance))
  while exponent > lowest and multiply.power(base, exponent).compare(n) > 0 { exponent -= 1 }
  exponent
}

inline fn log2(top: Leading) -> F64 { F64(top.bits - 1) + top.log2_fraction() }
