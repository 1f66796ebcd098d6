// Slow and obvious versions of the package's functions, for tests to compare with. They're written
// from the requirements, and call nothing of the package's.

import big { Integer, Nat }

// Finds the root one bit at a time, from the top, and returns it with its remainder.
pub fn root(n: Nat, degree: Size) -> (Nat, Nat) {
  var found = Nat.zero()
  for bit in reverse 0..=n.bit_length() / degree {
    larger = found.add(Nat.from_u64(1).shl(bit))
    if larger.pow(degree).compare(n) <= 0 { found = larger }
  }

  remainder = n.checked_sub(found.pow(degree)) else panic("the root's power is at most n")
  (found, remainder)
}

// Tries every exponent that could fit a number above 1, from the largest down.
pub fn perfect_power(n: Nat, is_odd_only: Bool = false) -> (Nat, Int)? {
  for exponent in reverse 2..=n.bit_length() {
    if is_odd_only and exponent % 2 == 0 { continue }
    (base, remainder) = root(n, exponent)
    if remainder.is_zero() { return (base, exponent) }
  }

  none
}

// Multiplies by the base until the product passes `n`.
pub fn log(n: Nat, base: Nat) -> Int {
  var exponent = 0, next = base
  while next.compare(n) <= 0 {
    next = next.mul(base)
    exponent += 1
  }

  exponent
}

// Multiplies the fraction by the base until it reaches 1, or divides until it is below the base.
pub fn fraction_log(numerator: Nat, denominator: Nat, base: Nat) -> Int {
  var exponent = 0, top = numerator, bottom = denominator
  while top.compare(bottom) < 0 {
    top = top.mul(base)
    exponent -= 1
  }

  while top.compare(bottom.mul(base)) >= 0 {
    bottom = bottom.mul(base)
    exponent += 1
  }

  exponent
}

// Rounds `scale` times the root of a fraction, and says whether the answer is below (-1), equal to
// (0) or above (1) the true one. It only compares powers, and never divides.
pub fn rounded_root(
  numerator: Integer,
  denominator: Nat,
  degree: Size,
  scale: Nat,
  rounding: Round,
) -> (Integer, Int) {
  one = Nat.from_u64(1)
  target = numerator.magnitude.mul(scale.pow(degree))
  var whole = Nat.zero()
  for bit in reverse 0..=target.bit_length() / degree {
    larger = whole.add(one.shl(bit))
    if larger.pow(degree).mul(denominator).compare(target) <= 0 { whole = larger }
  }

  inner = Integer.from_sign_and_magnitude(numerator.negative, whole)
  if whole.pow(degree).mul(denominator) == target { return (inner, 0) }

  versus_half = target.shl(degree).compare(whole.shl(1).add(one).pow(degree).mul(denominator))
  goes_outward = match rounding {
    :floor => numerator.negative
    :ceiling => not numerator.negative
    :down => false
    :up => true
    :half_up => versus_half >= 0
    :half_down => versus_half > 0
    :half_even => versus_half > 0 or (versus_half == 0 and whole.is_odd())
  }

  sign = numerator.sign()
  if goes_outward { (inner.add_int(sign), sign) } else { (inner, -sign) }
}
