// Turns a guess at a root into the exact root and its remainder. The answer doesn't depend on the
// guess, and only the time does: a right guess usually costs one power, and each step away another.

import big { Nat, power }
import ./laws
import ./meaning { is_root }
import ./exact_power

// Returns the root of `n`, rounded down, and its remainder.
pub fn root_near(n: Nat, degree: Size, take guess: Nat) -> (Nat, Nat) {
  require degree >= 1

  claim is_root(n.value(), degree, result.0.value(), result.1.value())

  var root = guess, is_next_too_large = false
  loop {
    // After a step down, the next power is the one that was just found to be too large.
    invariant if is_next_too_large { n.value() < power(root.value() + 1, degree) }

    raised = exact_power.of(root, degree)
    if n.checked_sub(raised) is some(remainder) {
      if is_next_too_large or is_below_tangent(root, degree, raised, remainder) {
        return (root, remainder)
      }

      return climb(n, degree, root, remainder)
    }

    root = root.checked_sub(Nat.from_u64(1)) else panic("zero's power is never too large")
    is_next_too_large = true
  }
}

// Steps up from a `start` whose power is `n - start_remainder`, until the next power is too large.
fn climb(n: Nat, degree: Size, take start: Nat, take start_remainder: Nat) -> (Nat, Nat) {
  proved require n.value() == power(start.value(), degree) + start_remainder.value()

  claim is_root(n.value(), degree, result.0.value(), result.1.value())

  var root = start, remainder = start_remainder
  loop {
    next = root.add(Nat.from_u64(1))
    remainder = n.checked_sub(exact_power.of(next, degree)) else return (root, remainder)
    root = next
  }
}

// The next integer's power exceeds `raised` by at least the curve's slope, which is
// `degree * raised / root`. Returns true if the leading bits show that `remainder` is less than
// that, which saves computing the next power.
fn is_below_tangent(root: Nat, degree: Size, raised: Nat, remainder: Nat) -> Bool {
  require degree >= 1

  claim if result { remainder.value() * root.value() < degree * raised.value() }
  claim if result and raised.value() == power(root.value(), degree) {
    raised.value() + remainder.value() < power(root.value() + 1, degree)
  }

  root_shift = max(root.bit_length() - 30, 0)
  remainder_shift = max(raised.bit_length() - 60 - root_shift, 0)
  root_top = leading(root, root_shift) else return false
  remainder_top = leading(remainder, remainder_shift) else return false
  raised_top = leading(raised, root_shift + remainder_shift) else return false

  proof laws.next_power_is_past_tangent(root.value(), degree, remainder.value())
  proof big.exponents_add(2, root_shift, remainder_shift)
  proof laws.products_compare_by_leading_parts(
    remainder.value(),
    power(2, remainder_shift),
    root.value(),
    power(2, root_shift),
    degree,
    raised.value(),
  )
  (i128(remainder_top) + 1) * (i128(root_top) + 1) <= i128(degree) * raised_top
}

// Returns `n / 2^shift`, rounded down, if that fits in an Int.
fn leading(n: Nat, shift: Size) -> Int? {
  claim if result is some(top) { top == n.value() / power(2, shift) }

  Int.of(try n.shr(shift).to_u64())
}
