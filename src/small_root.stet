// Roots that are small enough for a float to find, of numbers of up to eight limbs. One power in
// fixed limbs then gives the remainder, and another shows that the next integer is too large.

import big { Nat, limbs_value }
import ./fixed { Raised }
import ./leading
import ./meaning { is_root }
import ./settle

pub const longest_limbs = 8

// A float's guess at a root of this many bits is one too large for only one number in 64.
const longest_root_bits = 43

// Returns true if `root` can take this number, given that the degree is less than its length.
pub inline fn can_take(n: Nat, degree: Int) -> Bool {
  (n.limbs.size <= longest_limbs) & ((leading.of(n).bits - 1) / longest_root_bits < degree)
}

// Returns the root of `n`, rounded down, and its remainder.
pub inline fn root(n: Nat, degree: Int) -> (Nat, Nat) {
  require n.limbs.size > 0, 2 <= degree < 64 * n.limbs.size

  claim is_root(n.value(), degree, result.0.value(), result.1.value())

  (mantissa, exponent) = leading.of(n).root(degree)

  // With this margin, an exact root isn't rounded down to the integer before it.
  guess = u64(Int(mantissa * (1.0 + 2.0 * leading.root_error) * leading.power_of_two(exponent)))
  match take remainder_if_root(n, degree, guess) {
    some(remainder) => (Nat { limbs: [guess] }, remainder)
    none => settle.root_near(n, degree, Nat.from_u64(guess - 1))
  }
}

// Returns the remainder if `guess` is the root, and otherwise none.
inline fn remainder_if_root(n: Nat, degree: Size, guess: u64) -> Nat? {
  require n.limbs.size > 0, degree < 64 * n.limbs.size, guess >= 1

  claim if result is some(remainder) { is_root(n.value(), degree, guess, remainder.value()) }

  if n.limbs.size <= 4 {
    return excess(n, fixed.power_in_four(guess, degree), fixed.power_in_four(guess + 1, degree))
  }

  excess(n, fixed.power_in_eight(guess, degree), fixed.power_in_eight(guess + 1, degree))
}

// Returns `n - raised`, if `n` is at least that and is less than `next`.
inline fn excess<size>(n: Nat, raised: Raised<size>, next: Raised<size>) -> Nat? {
  claim if result is some(remainder) {
    raised.spill == 0
      and remainder.value() == n.value() - limbs_value(raised.limbs)
      and n.value()
        < if next.spill == 0 { limbs_value(next.limbs) } else { big.place_value(2 * size) }
  }

  var left = fixed.from_nat<size>(n), beyond = copy left
  is_too_large = raised.spill | fixed.subtract(edit left, raised.limbs) != 0
  is_too_small = next.spill | fixed.subtract(edit beyond, next.limbs) == 0
  if is_too_large | is_too_small { none } else { fixed.to_nat(left) }
}
