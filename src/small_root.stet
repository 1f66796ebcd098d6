// Roots that are small enough for a float to find, of numbers of up to eight limbs. One power in
// fixed limbs then gives the remainder.

import big { Nat }
import ./fixed
import ./leading
import ./settle

pub const longest_limbs = 8

// A float's guess at a root of this many bits is one too large for only one number in 64.
const longest_root_bits = 43

// Returns true if `root` can take this number, given that the degree is less than its length.
pub inline fn can_take(n: Nat, degree: Int) -> Bool {
  top = leading.of(n)

  // Just below four or eight limbs, the power of a guess that's too large might not fit in them.
  is_near_top = (top.bits % 256 == 0) & (top.word >= u64.max_value() <<% 32)
  (n.limbs.size <= longest_limbs)
    & ((top.bits - 1) / longest_root_bits < degree)
    & (not is_near_top)
}

// Returns the root of `n`, rounded down, and its remainder.
pub inline fn root(n: Nat, degree: Int) -> (Nat, Nat) {
  require n.limbs.size > 0, 2 <= degree < 64 * n.limbs.size

  (mantissa, exponent) = leading.of(n).root(degree)

  // With this margin, the guess is never too small.
  guess = u64(Int(mantissa * (1.0 + 2.0 * leading.root_error) * leading.power_of_two(exponent)))
  remainder = if n.limbs.size <= 4 {
    excess(n, fixed.power_in_four(guess, degree))
  } else {
    excess(n, fixed.power_in_eight(guess, degree))
  }

  match take remainder {
    some(found) => (Nat { limbs: [guess] }, found)
    none => settle.root_near(n, degree, Nat.from_u64(guess - 1))
  }
}

// Returns `n - raised`, or none if that's negative.
inline fn excess<size>(n: Nat, raised: [u64; size]) -> Nat? {
  var left = fixed.from_nat<size>(n)
  if fixed.subtract(edit left, raised) == 0 { fixed.to_nat(left) } else { none }
}
