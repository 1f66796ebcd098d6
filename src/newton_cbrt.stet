// The cube root of a long number, by Newton's method with the remainder carried along, as in
// newton_sqrt.stet. Each step nearly doubles the root's length.

import big { Nat, limbs_value, place_value, power }
import ./laws
import ./limb_laws
import ./limbs
import ./meaning { is_root }
import ./short_cbrt

const one = Nat.from_u64(1)
const three = Nat.from_u64(3)

// Returns the cube root of a positive `n`, rounded down, and its remainder. The steps start from
// the root of its top `short_limbs` limbs or fewer.
pub fn by_steps(n: Nat, short_limbs: Size) -> (Nat, Nat) {
  require n.limbs.size > 0, short_limbs >= 7

  claim is_root(n.value(), 3, result.0.value(), result.1.value())

  if n.limbs.size <= short_limbs { return short_cbrt.cbrt(n) }

  // The root so far has 21 more bits than the step adds, so the guess is rarely too large.
  added = (n.limbs.size - 2) / 6

  // allow(may-not-terminate): each call nearly halves the number's length.
  (root, remainder) = by_steps(Nat { limbs: copy n.limbs[3 * added..] }, short_limbs)
  proof limb_laws.split(n.limbs, 3 * added)
  extend(root, remainder, n.limbs[..3 * added])
}

// Given a number's root and remainder, returns those of that number with the limbs `low` written
// after it. The root gets a third as many new limbs, and must already be longer than that.
fn extend(root: Nat, remainder: Nat, low: [u64]) -> (Nat, Nat) {
  proved require low.size % 3 == 0

  spec n =
    (power(root.value(), 3) + remainder.value()) * place_value(2 * low.size) + limbs_value(low)

  claim is_root(n, 3, result.0.value(), result.1.value())

  added = low.size / 3
  tripled = root.mul(three)
  slope = root.mul(root).mul(three)
  step = limbs.joined(remainder, low[2 * added..]).div_rem(slope) else panic("the root isn't zero")
  guess = root.shl(64 * added).add(step.quotient)

  // With B for the new limbs' range, a quotient q adds 3(xB)^2 q + (3xB + q) q^2 to the cube of the
  // root x. The division accounts for the first term.
  left = limbs.joined(step.remainder, low[..2 * added])
  owed = tripled.shl(64 * added).add(step.quotient).mul(step.quotient.mul(step.quotient))

  spec unit = place_value(2 * added)
  proof big.limb_place_value(added)
  proof big.place_value_of_sum(2 * added, 2 * added)
  proof big.place_value_of_sum(2 * added, 4 * added)
  proof limb_laws.split(low, 2 * added)
  proof big.value_upper_bound(low[..2 * added])
  proof laws.square_and_cube(root.value())
  proof laws.square_and_cube(guess.value() - 1)
  proof laws.square_and_cube(guess.value())
  proof laws.square_and_cube(guess.value() + 1)
  prove remainder.value() * unit + limbs_value(low[2 * added..])
    == slope.value() * step.quotient.value() + step.remainder.value()
  proof left_is_below_slope(
    root.value(),
    unit,
    step.quotient.value(),
    step.remainder.value(),
    limbs_value(low[..2 * added]),
  )
  prove n == power(guess.value(), 3) + left.value() - owed.value()
  prove left.value() < 3 * guess.value() * guess.value()
  if left.checked_sub(owed) is some(rest) { return (guess, rest) }

  // x^3 - (x - 1)^3 is 3x(x - 1) + 1.
  smaller = guess.checked_sub(one) else panic("the guess isn't zero")
  freed = guess.mul(smaller).mul(three).add(one)
  (smaller, left.add(freed).checked_sub(owed) else panic("the guess is at most 1 over"))
}

// What the division leaves is too little for the cube after the guess's.
proof fn left_is_below_slope(root: Int, unit: Int, quotient: Int, remainder: Int, low: Int) {
  require root >= 0, unit > 0, quotient >= 0, remainder < 3 * root * root, low < unit * unit

  spec guess = root * unit + quotient

  claim remainder * unit * unit + low < 3 * guess * guess
}
