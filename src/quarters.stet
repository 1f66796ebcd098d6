// A stand-in for a fraction's root, in quarters of its last place. If the root is a whole number of
// half places, the stand-in equals it. Otherwise it's the odd quarter between the same two halves.
// A rounding only ever compares a number with halves, so it does the same to both.

import big { Integer, Nat, power }
import ../introot
import ./exact_power
import ./laws
import ./meaning { Number, TrueRoot }
import ./root_laws

// Whether `halves / 2` compares with `quarters / 4` as it does with the root.
spec fn compares_alike(root: TrueRoot, quarters: Int, halves: Int) -> Bool {
  (root.excess(halves) < 0) == (2 * halves < quarters)
    and (root.excess(halves) > 0) == (2 * halves > quarters)
}

pub spec fn stands_in(root: TrueRoot, quarters: Int) -> Bool {
  every halves: Number { compares_alike(root, quarters, halves.value) }
}

// Returns the stand-in for the root of `numerator / denominator`, which has the numerator's sign.
pub fn of_root(
  numerator: Integer,
  denominator: Nat,
  degree: Int,
  radix: u64,
  places: Size,
) -> Integer {
  require not denominator.is_zero(), degree >= 1

  spec root = TrueRoot {
    numerator: numerator.value(),
    denominator: denominator.value(),
    degree,
    scale: power(radix, places),
  }

  claim if radix >= 1 { stands_in(root, result.value()) }

  magnitude = numerator.magnitude
  is_huge = places == 0 and degree >= max(2 * magnitude.bit_length(), denominator.bit_length())
  found = if magnitude.is_zero() {
    Nat.zero()
  } else if is_huge {
    proof root_is_near_one(magnitude.value(), denominator.value(), degree)
    near_one(magnitude, denominator)
  } else {
    proof laws.exponents_multiply(radix, places, degree)
    scaled = magnitude.mul(exact_power.of(Nat.from_u64(radix), places * degree))
    by_whole_root(scaled, denominator, degree)
  }

  proof if radix >= 1 {
    laws.bases_multiply(2, root.scale, degree)
    stand_in_takes_sign(root, found.value())
  }

  Integer.from_sign_and_magnitude(numerator.negative, found)
}

// Under a huge degree, the root is between 1/2 and 3/2, on the same side of 1 as the fraction is.
// That saves working with 2^degree, which may be far too large to compute.
fn near_one(numerator: Nat, denominator: Nat) -> Nat {
  Nat.from_u64(u64(4 + numerator.compare(denominator)))
}

// Multiplying a fraction by 2^degree doubles its root, whose whole part then counts halves.
fn by_whole_root(numerator: Nat, denominator: Nat, degree: Size) -> Nat {
  require degree >= 1

  claim is_stand_in(
    numerator.value() * power(2, degree),
    denominator.value(),
    degree,
    result.value(),
  )

  division = numerator.shl(degree).div_rem(denominator) else panic("the denominator isn't zero")
  halves = introot.root(division.quotient, degree)
  proof whole_root_of_quotient(
    numerator.value() * power(2, degree),
    denominator.value(),
    degree,
    halves.root.value(),
  )
  is_exact = division.remainder.is_zero() and halves.remainder.is_zero()
  halves.root.shl(1).add(Nat.from_u64(if is_exact { 0 } else { 1 }))
}

// Returns the stand-in for a root, given its answer to `dropped` more places. That answer's `count`
// is less than a place below the root, equal to it or above it, as `order` is -1, 0 or 1.
//
// The radix is even, so each half of a shorter place is a whole count of the longer ones. None of
// them can lie between the root and the point half a place from `count` on the root's side.
pub fn of_answer(count: Integer, order: Int, radix: u64, dropped: Int) -> Integer {
  require -1 <= order <= 1, radix >= 2, radix % 2 == 0, dropped >= 1

  claim is_quotient_stand_in(2 * count.value() - order, power(radix, dropped), result.value())

  point = count.shl(1).sub_int(order)
  proof root_laws.powers_grow(2, radix, dropped)
  proof root_laws.exponents_grow(2, point.magnitude.bit_length(), dropped)

  // The divisor would exceed the point, and may be far too large to compute.
  if dropped >= point.magnitude.bit_length() { return Integer.from_int(point.sign()) }

  divisor = exact_power.of(Nat.from_u64(radix), dropped)
  halves = point.magnitude.div_rem(divisor) else panic("a power of the radix isn't zero")
  found = halves.quotient.shl(1).add(Nat.from_u64(if halves.remainder.is_zero() { 0 } else { 1 }))
  Integer.from_sign_and_magnitude(point.negative, found)
}

// Whether `quarters` is the stand-in for `top / bottom` halves.
pub spec fn is_quotient_stand_in(top: Int, bottom: Int, quarters: Int) -> Bool {
  if quarters % 2 == 0 {
    quarters * bottom == 2 * top
  } else {
    (quarters - 1) * bottom < 2 * top < (quarters + 1) * bottom
  }
}

// Whether `quarters` is the stand-in for the number of halves whose power is `top / bottom`.
spec fn is_stand_in(top: Int, bottom: Int, degree: Int, quarters: Int) -> Bool {
  halves = quarters / 2
  quarters >= 0
    and power(halves, degree) * bottom <= top < power(halves + 1, degree) * bottom
    and (quarters % 2 == 0) == (power(halves, degree) * bottom == top)
}

proof fn whole_root_of_quotient(top: Int, bottom: Int, degree: Int, root: Int) {
  require top >= 0, bottom > 0, power(root, degree) <= top / bottom < power(root + 1, degree)

  claim power(root, degree) * bottom <= top < power(root + 1, degree) * bottom
  claim (power(root, degree) * bottom == top)
    == (top % bottom == 0 and power(root, degree) == top / bottom)
}

proof fn root_is_near_one(numerator: Int, denominator: Int, degree: Int) {
  require numerator > 0, denominator > 0
  require degree >= 2 * big.bit_size(numerator), degree >= big.bit_size(denominator)

  spec quarters = if numerator < denominator { 3 } else if numerator == denominator { 4 } else { 5 }

  claim is_stand_in(numerator * power(2, degree), denominator, degree, quarters)

  big.bit_size_upper_bound(numerator)
  big.bit_size_lower_bound(numerator)
  laws.powers_of_zero_and_one(degree)
  big.power_of_two_is_monotonic(big.bit_size(denominator), degree)
  three_halves_grow(big.bit_size(numerator), degree)
  prove numerator * power(2, degree) < power(3, degree)
  prove denominator < numerator * power(2, degree)
}

// Every two factors of 3/2 more than double a number.
proof fn three_halves_grow(bits: Int, degree: Int) {
  require bits >= 0, degree >= 2 * bits

  claim power(2, bits) * power(2, degree) <= power(3, degree)
  decreases degree

  if degree > 2 * bits {
    three_halves_grow(bits, degree - 1)
  } else if bits > 0 {
    three_halves_grow(bits - 1, degree - 2)
  }
}

// Powers grow with their bases, so the two nearest halves decide for all the others.
proof fn neighbors_decide(top: Int, bottom: Int, degree: Int, quarters: Int, halves: Int) {
  require bottom > 0, degree >= 1, halves >= 0, is_stand_in(top, bottom, degree, quarters)

  claim (power(halves, degree) * bottom < top) == (2 * halves < quarters)
  claim (power(halves, degree) * bottom > top) == (2 * halves > quarters)
  claim power(halves, degree) * bottom >= 0

  root_laws.powers_grow(halves, quarters / 2, degree)
  root_laws.powers_grow(quarters / 2 + 1, halves, degree)
}

proof fn stand_in_takes_sign(root: TrueRoot, quarters: Int) {
  require root.denominator > 0, root.degree >= 1, root.scale >= 1
  require is_stand_in(
    root.numerator.abs() * power(2 * root.scale, root.degree),
    root.denominator,
    root.degree,
    quarters,
  )

  spec signed = if root.numerator < 0 { -quarters } else { quarters }
  spec top = root.numerator.abs() * power(2 * root.scale, root.degree)

  claim stands_in(root, signed)

  prove every halves: Number { compares_alike(root, signed, halves.value) } by {
    neighbors_decide(top, root.denominator, root.degree, quarters, halves.value.abs())
  }
}

// A rounding does the same to the root as to its stand-in.
pub proof fn rounds_alike(root: TrueRoot, quarters: Int, rounding: Round, count: Int) {
  require root.degree >= 1, root.scale >= 1, stands_in(root, quarters)
  require big.is_rounded_quotient(count, quarters, 4, rounding)

  claim root.rounds_to(rounding, count)
  claim (root.excess(2 * count) < 0) == (4 * count < quarters)
  claim (root.excess(2 * count) > 0) == (4 * count > quarters)
  claim root.excess(2 * count - 2) < 0 < root.excess(2 * count + 2)
  claim (root.numerator < 0) == (quarters < 0)

  laws.powers_of_zero_and_one(root.degree)
}

proof fn excess_grows(root: TrueRoot, low: Int, high: Int) {
  require root.denominator > 0, root.degree >= 1

  claim if low < high { root.excess(low) < root.excess(high) }

  root_laws.powers_grow(low.abs(), high.abs(), root.degree)
  root_laws.powers_grow(high.abs(), low.abs(), root.degree)
}

pub proof fn rounding_is_unique(root: TrueRoot, rounding: Round, a: Int, b: Int) {
  require root.denominator > 0, root.degree >= 1
  require root.rounds_to(rounding, a), root.rounds_to(rounding, b)

  claim a == b

  spec (low, high) = (min(a, b), max(a, b))
  excess_grows(root, 2 * low + 2, 2 * high)
  excess_grows(root, 2 * low, 2 * high - 2)
  excess_grows(root, 2 * low + 1, 2 * high - 1)
}

// A number and the root keep their order when both are counted in a finer place.
proof fn excess_scales(root: TrueRoot, factor: Int, halves: Int) {
  require factor >= 1, root.degree >= 1

  spec finer = TrueRoot { ..root, scale: root.scale * factor }

  claim finer.excess(halves * factor).sign() == root.excess(halves).sign()

  laws.bases_multiply(halves.abs(), factor, root.degree)
  laws.bases_multiply(2 * root.scale, factor, root.degree)
  prove finer.excess(halves * factor) == root.excess(halves) * power(factor, root.degree)
}

// What `of_answer` finds from a longer answer stands in for the root itself.
pub proof fn answer_stands_in(root: TrueRoot, factor: Int, count: Int, order: Int, quarters: Int) {
  spec finer = TrueRoot { ..root, scale: root.scale * factor }

  require root.denominator > 0, root.degree >= 1, factor >= 2, factor % 2 == 0
  require finer.is_near(count, order), is_quotient_stand_in(2 * count - order, factor, quarters)

  claim stands_in(root, quarters)

  prove every halves: Number { compares_alike(root, quarters, halves.value) } by {
    spec fine = halves.value * factor
    excess_scales(root, factor, halves.value)

    // It's a whole count of the finer place, so it's `count` itself or at least a place away.
    prove fine % 2 == 0
    prove (2 * halves.value < quarters) == (fine < 2 * count - order)
    prove (2 * halves.value > quarters) == (fine > 2 * count - order)
    excess_grows(finer, fine, 2 * count - 2)
    excess_grows(finer, 2 * count + 2, fine)
  }
}
