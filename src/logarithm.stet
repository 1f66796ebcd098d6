// Whole-number logarithms. The leading bits usually settle one in constant time, and only a number
// that's very near a power of the base needs that power computed.

import big { Nat }
import ./leading { Leading }
import ./limbs
import ./exact_power

// The ratio of two float logarithms is off by less than 1e-15 of itself. This allows 100 times
// that.
const tolerance = 1e-13

// Item `i` is 1 over the base-2 logarithm of `i`, from 2 up.
const inverse_logs = List.filled_by(65, base => 1.0 / F64(max(base, 2)).log2())

// Returns the largest exponent for which the power of `base` is at most `n`.
pub inline fn log(n: Nat, base: Nat) -> Int {
  require not n.is_zero(), base.limbs.size > 1 or base.limbs[0] >= 2

  // For a small base, a table's rough logarithm settles all but one number in a hundred.
  top = leading.of(n)
  if base.limbs is [small] and small < u64(inverse_logs.size) {
    ratio = (F64(top.bits - 1) + top.rough_log2_fraction()) * inverse_logs[Int(small)]
    error = leading.rough_log2_error + ratio * tolerance
    if Int(ratio - error) == Int(ratio + error) { return Int(ratio + error) }
  }

  close_log(n, top, base)
}

fn close_log(n: Nat, top: Leading, base: Nat) -> Int {
  require base.bit_length() >= 2

  base_top = leading.of(base)

  // For a power of two, the answer is in the number's length.
  base_log = base_top.bits - 1
  if base_top.word == 1 << 63 and limbs.count_twos(base.limbs) == base_log {
    return (top.bits - 1) / base_log
  }

  ratio = log2(top) / log2(base_top)
  lowest = Int(ratio * (1.0 - tolerance))
  var exponent = Int(ratio * (1.0 + tolerance))
  while exponent > lowest and exact_power.of(base, exponent).compare(n) > 0 { exponent -= 1 }
  exponent
}

inline fn log2(top: Leading) -> F64 { F64(top.bits - 1) + top.log2_fraction() }
