// Exact roots, logarithms and perfect powers of integers of any size.
//
// Numbers are `big.Nat`s. To make one from machine words, call `Nat.from_limbs`.
//
// Careful: how long a call takes depends on its values, so don't use this package for a secret.

pub module

import big { Nat, power }
import ./src/exact
import ./src/laws
import ./src/logarithm
import ./src/meaning { is_log, is_root }
import ./src/perfect
import ./src/root_method
import ./src/tables

// Which root or power is meant: 2 for a square, 3 for a cube, and so on. If the number comes from
// outside, check it with `Degree.of`.
pub type Degree = Int where it >= 1

// The whole part of a number's root, and the amount by which the number exceeds that part's power.
pub data Root { root: Nat, remainder: Nat }

// Returns the largest number whose square is at most `n`, with the remainder.
pub fn sqrt(n: Nat) -> Root {
  claim is_root(n.value(), 2, result.root.value(), result.remainder.value())

  (root, remainder) = root_method.sqrt(n)
  Root { root, remainder }
}

// Returns the largest number whose power of this degree is at most `n`, with the remainder.
pub fn root(n: Nat, degree: Degree) -> Root {
  claim is_root(n.value(), degree, result.root.value(), result.remainder.value())

  proof laws.powers_of_zero_and_one(degree)
  if degree == 1 or n.is_zero() { return Root { root: n, remainder: Nat.zero() } }
  if degree == 2 { return sqrt(n) }

  // Here 2^degree exceeds `n`, and may be far too large to compute.
  if degree >= n.bit_length() {
    proof big.power_of_two_is_monotonic(n.bit_length(), degree)
    one = Nat.from_u64(1)
    return Root { root: one, remainder: n.checked_sub(one) else panic("n isn't zero") }
  }

  (found, remainder) = if degree == 3 {
    root_method.cbrt(n)
  } else {
    root_method.higher_root(n, degree)
  }

  Root { root: found, remainder }
}

// Looks `n` up in tables of the remainders that powers can leave, which takes no long arithmetic.
// False means that it isn't a power of this degree, and true only that it may be. There are tables
// for the primes up to 61, so if none of those divides the degree, the answer is always true.
pub fn could_be_power(n: Nat, degree: Degree) -> Bool {
  claim if meaning.is_power(n.value(), degree) { result }

  tables.could_be_power(n, degree)
}

// Returns the number whose power of this degree is exactly `n`, or none if there isn't one. Where
// there isn't, it's usually far faster than `root`.
pub fn exact_root(n: Nat, degree: Degree) -> Nat? {
  claim if result is some(base) { power(base.value(), degree) == n.value() }
  claim (result is not none) == meaning.is_power(n.value(), degree)

  exact.root(n, degree)
}

// Returns true if `n` is some number's power of this degree. 0 and 1 are powers of every degree.
pub fn is_power(n: Nat, degree: Degree) -> Bool {
  claim result == meaning.is_power(n.value(), degree)

  exact_root(n, degree) is not none
}

// Returns true if `n` is some number's square.
pub inline fn is_square(n: Nat) -> Bool {
  claim result == meaning.is_power(n.value(), 2)

  // Most numbers are refused in a few nanoseconds, so without `inline` the call itself would show.
  exact.root(n, 2) is not none
}

// Returns true if `n` is some number's cube.
pub fn is_cube(n: Nat) -> Bool {
  claim result == meaning.is_power(n.value(), 3)

  exact.root(n, 3) is not none
}

// The number `base` to the power `exponent`.
pub data Power { base: Nat, exponent: Int }

// Writes `n` as a power with the largest possible exponent, so 64 is 2^6. Returns none if no
// exponent above 1 fits. 0 and 1 have no largest exponent, and are reported as squares.
pub fn perfect_power(n: Nat) -> Power? {
  claim if result is some(found) {
    found.exponent >= 2 and power(found.base.value(), found.exponent) == n.value()
  }

  // No power is missed, and above 1, no exponent is larger than the one that's reported.
  claim every degree: Degree {
    if degree >= 2 and meaning.is_power(n.value(), degree) {
      result is some(found) and (n.value() <= 1 or degree <= found.exponent)
    }
  }

  claim if n.value() <= 1 { result is some(found) and found.exponent == 2 }

  if n.bit_length() <= 1 { return Power { base: n, exponent: 2 } }
  (base, exponent) = try perfect.largest_power(n, is_odd_only: false)
  Power { base, exponent }
}

// Why a logarithm doesn't exist.
pub type LogError = number_is_zero | base_below_two

pub LogError is Shown {
  fn text(self) -> Text {
    match self {
      :number_is_zero => "zero has no logarithm"
      :base_below_two => "a logarithm's base must be at least 2"
    }
  }
}

// Returns the largest exponent for which the power of `base` is at most `n`.
pub fn log(n: Nat, base: Nat) -> Int fails LogError {
  claim fails == (n.value() == 0 or base.value() < 2)
  claim if base.value() < 2 { fails :base_below_two }
  claim if base.value() >= 2 and n.value() == 0 { fails :number_is_zero }
  claim if succeeds { is_log(n.value(), base.value(), result) }

  if base.to_u64() is some(small) and small < 2 { fail :base_below_two }
  if n.is_zero() { fail :number_is_zero }
  logarithm.log(n, base)
}
