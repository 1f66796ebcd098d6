// Slow and obvious versions of the package's functions, for tests to compare with. They're written
// from SPEC.md, and call nothing of the package's.

import big { Nat }

// Finds the root one bit at a time, from the top, and returns it with its remainder.
pub fn root(n: Nat, degree: Size) -> (Nat, Nat) {
  var found = Nat.zero()
  for bit in reverse 0..=n.bit_length() / degree {
    larger = found.add(Nat.from_u64(1).shl(bit))
    if larger.pow(degree).compare(n) <= 0 { found = larger }
  }

  remainder = n.checked_sub(found.pow(degree)) else panic("the root's power is at most n")
  (found, remainder)
}

// Tries every exponent that could fit a number above 1, from the largest down.
pub fn perfect_power(n: Nat, is_odd_only: Bool = false) -> (Nat, Int)? {
  for exponent in reverse 2..=n.bit_length() {
    if is_odd_only and exponent % 2 == 0 { continue }
    (base, remainder) = root(n, exponent)
    if remainder.is_zero() { return (base, exponent) }
  }

  none
}

// Multiplies by the base until the product passes `n`.
pub fn log(n: Nat, base: Nat) -> Int {
  var exponent = 0, next = base
  while next.compare(n) <= 0 {
    next = next.mul(base)
    exponent += 1
  }

  exponent
}
