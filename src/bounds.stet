// Compares a power with a number by the power's leading limbs alone. Every product is rounded the
// same way, so the result is certainly on that side of the real power, with no error to work out.

import big { Nat, limbs_value, place_value, power }
import ./limb_laws
import ./limbs

pub type Rounding = down | up

// The number `mantissa`, with `shift` limbs of zeros after it.
pub data Bound { mantissa: Nat, shift: Size }

pub spec fn Bound.value(self) -> Int {
  opaque

  @mantissa.value() * place_value(2 * @shift)
}

pub fn Bound.bit_length(self) -> Int {
  claim result >= 0
    and @value() < power(2, result)
    and (result == 0 or power(2, result - 1) <= @value())

  bits = @mantissa.bit_length()
  if bits == 0 { return 0 }
  proof big.limb_place_value(@shift)
  proof big.exponents_add(2, bits - 1, 64 * @shift)
  bits + 64 * @shift
}

// Whether `bound` is what `exact` might be rounded to.
pub spec fn is_rounded(bound: Int, exact: Int, rounding: Rounding) -> Bool {
  0 <= exact and match rounding {
    :down => 0 <= bound <= exact
    :up => exact <= bound
  }
}

// Returns true if `size` limbs of the power show that it's above `n`.
pub fn is_power_above(base: Nat, exponent: Size, n: Nat, size: Size) -> Bool {
  claim if result { power(base.value(), exponent) > n.value() }

  lower = power_bound(base, exponent, size, :down)
  proof big.limb_place_value(lower.shift)
  lower.mantissa.compare(n.shr(64 * lower.shift)) > 0
}

// Returns true if `size` limbs of the power show that it's below `n`.
pub fn is_power_below(base: Nat, exponent: Size, n: Nat, size: Size) -> Bool {
  claim if result { power(base.value(), exponent) < n.value() }

  upper = power_bound(base, exponent, size, :up)
  proof big.limb_place_value(upper.shift)
  proof big.at_most_quotient(upper.mantissa.value() + 1, n.value(), place_value(2 * upper.shift))
  upper.mantissa.compare(n.shr(64 * upper.shift)) < 0
}

// Raises `base` to a power, and rounds each product to `size` limbs.
pub fn power_bound(base: Nat, exponent: Size, size: Size, rounding: Rounding) -> Bound {
  claim is_rounded(result.value(), power(base.value(), exponent), rounding)

  if exponent == 0 { return Bound { mantissa: Nat.from_u64(1), shift: 0 } }
  factor = rounded(base, 0, size, rounding)
  var raised = factor
  for bit in reverse 0..exponent.bit_width() - 1 {
    invariant is_rounded(raised.value(), power(base.value(), exponent >> bit), rounding)

    spec half = exponent >> (bit + 1)
    prove half == (exponent >> bit) / 2
    proof big.exponents_add(base.value(), half, half)
    raised = raised.times(raised, size, rounding)
    prove is_rounded(raised.value(), power(base.value(), 2 * half), rounding)
    if (exponent >> bit) & 1 == 1 {
      proof products_stay_rounded(
        raised.value(),
        power(base.value(), 2 * half),
        factor.value(),
        base.value(),
        rounding,
      )
      raised = raised.times(factor, size, rounding)
      prove is_rounded(raised.value(), power(base.value(), 2 * half + 1), rounding)
      prove exponent >> bit == 2 * half + 1
    }
  }

  raised
}

proof fn products_stay_rounded(a: Int, exact_a: Int, b: Int, exact_b: Int, rounding: Rounding) {
  require is_rounded(a, exact_a, rounding), is_rounded(b, exact_b, rounding)

  claim is_rounded(a * b, exact_a * exact_b, rounding)
}

inline fn Bound.times(self, other: Bound, size: Size, rounding: Rounding) -> Bound {
  claim is_rounded(result.value(), @value() * other.value(), rounding)

  proof big.place_value_of_sum(2 * @shift, 2 * other.shift)
  rounded(@mantissa.mul(other.mantissa), @shift + other.shift, size, rounding)
}

// Keeps the top `size` limbs of `mantissa`, in its own memory.
inline fn rounded(take mantissa: Nat, shift: Size, size: Size, rounding: Rounding) -> Bound {
  claim is_rounded(result.value(), (old mantissa).value() * place_value(2 * shift), rounding)

  dropped = mantissa.limbs.size - size
  if dropped <= 0 { return Bound { mantissa, shift } }

  spec whole = mantissa.limbs
  var kept = take mantissa.limbs
  kept.remove_range(0, dropped)
  proof limb_laws.split(whole, dropped)
  proof big.value_upper_bound(whole[..dropped])
  proof big.place_value_of_sum(2 * dropped, 2 * shift)
  prove kept == whole[dropped..]
  if rounding is :up {
    proof big.value_after_push(kept, 0)
    kept.push(0)
    limbs.add_word(edit kept, 1)
  }

  proof products_stay_rounded(
    limbs_value(kept) * place_value(2 * dropped),
    limbs_value(whole),
    place_value(2 * shift),
    place_value(2 * shift),
    rounding,
  )
  Bound { mantissa: limbs.into_nat(kept), shift: shift + dropped }
}
