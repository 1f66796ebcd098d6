// A stand-in for a fraction's root, in quarters of its last place. If the root is a whole number of
// half places, the stand-in equals it. Otherwise it's the odd quarter between the same two halves.
// A rounding only ever compares a number with halves, so it does the same to both.

import big { Integer, Nat }
import ../introot
import ./exact_power

// Returns the stand-in for the root of `numerator / denominator`, which has the numerator's sign.
pub fn of_root(
  numerator: Integer,
  denominator: Nat,
  degree: Int,
  radix: u64,
  places: Size,
) -> Integer {
  require not denominator.is_zero(), degree >= 1

  magnitude = numerator.magnitude
  is_huge = places == 0 and degree >= max(2 * magnitude.bit_length(), denominator.bit_length())
  found = if magnitude.is_zero() {
    Nat.zero()
  } else if is_huge {
    near_one(magnitude, denominator)
  } else {
    scaled = magnitude.mul(exact_power.of(Nat.from_u64(radix), places * degree))
    by_whole_root(scaled, denominator, degree)
  }

  Integer.from_sign_and_magnitude(numerator.negative, found)
}

// Under a huge degree, the root is between 1/2 and 3/2, on the same side of 1 as the fraction is.
// That saves working with 2^degree, which may be far too large to compute.
fn near_one(numerator: Nat, denominator: Nat) -> Nat {
  Nat.from_u64(u64(4 + numerator.compare(denominator)))
}

// Multiplying a fraction by 2^degree doubles its root, whose whole part then counts halves.
fn by_whole_root(numerator: Nat, denominator: Nat, degree: Size) -> Nat {
  division = numerator.shl(degree).div_rem(denominator) else panic("the denominator isn't zero")
  halves = introot.root(division.quotient, degree)
  is_exact = division.remainder.is_zero() and halves.remainder.is_zero()
  halves.root.shl(1).add(Nat.from_u64(if is_exact { 0 } else { 1 }))
}
