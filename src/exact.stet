// Finds a root only if it's exact. The tests run from the cheapest to the dearest, so long
// arithmetic is left for numbers that are nearly certain to be powers.

import big { Nat, power }
import ./bounds
import ./estimate
import ./factor_laws
import ./laws
import ./limb_laws
import ./limbs
import ./meaning { has_twos, is_power, is_root }
import ./root_laws
import ./root_method
import ./settle
import ./small_root
import ./tables
import ./word

const one = Nat.from_u64(1)

// Whether `found` is the exact root of `n`, or is none because there isn't one.
pub spec fn is_exact_root(n: Int, degree: Int, found: Nat?) -> Bool {
  if found is some(root) { power(root.value(), degree) == n } else { not is_power(n, degree) }
}

// Returns the number whose power of this degree is `n`, if there is one.
pub inline fn root(n: Nat, degree: Int) -> Nat? {
  require degree >= 1

  claim is_exact_root(n.value(), degree, result)

  if n.is_zero() { return n }
  match degree {
    1 => n
    2 => if ends_like_square(n) { as_square(n) } else { none }
    3 => if has_twos_of_power(n, 3) { as_cube(n) } else { none }
    else => higher_root(n, degree)
  }
}

// A power has `degree` times as many factors of 2 as its root.
inline fn has_twos_of_power(n: Nat, degree: Int) -> Bool {
  require degree >= 1

  claim if is_power(n.value(), degree) { result }

  twos = limbs.count_twos(n.limbs)
  proof factor_laws.degree_divides_count(n.value(), degree, 2, twos)
  twos % degree == 0
}

// A square has an even count of factors of 2, and what's left of it is 1 modulo 8.
inline fn ends_like_square(n: Nat) -> Bool {
  claim if is_power(n.value(), 2) { result }

  twos = limbs.count_twos(n.limbs)
  ending = if twos <= 61 { n.limbs[0] >> twos } else { limbs.word_at(n.limbs, twos) }

  spec odd = n.value() / power(2, twos)
  proof factor_laws.degree_divides_count(n.value(), 2, 2, twos)
  proof if is_power(odd, 2) { factor_laws.odd_square_is_one_modulo_8(odd) }
  proof if twos <= 61 { limb_laws.three_bits_of_low_limb(n.limbs, twos) }
  prove ending % 8 == odd % 8
  (u64(twos) & 1) | ((ending & 7) ^ 1) == 0
}

// Without `inline`, perfect_power was measured to be up to 5% slower.
inline fn as_square(n: Nat) -> Nat? {
  claim is_exact_root(n.value(), 2, result)

  if tables.could_be_low_power(n, 2) { if_exact(n, 2, root_method.sqrt(n)) } else { none }
}

fn as_cube(n: Nat) -> Nat? {
  claim is_exact_root(n.value(), 3, result)

  if tables.could_be_low_power(n, 3) { if_exact(n, 3, root_method.cbrt(n)) } else { none }
}

fn higher_root(n: Nat, degree: Int) -> Nat? {
  proved require n.value() >= 1, degree >= 2

  claim is_exact_root(n.value(), degree, result)

  bits = n.bit_length()
  proof laws.powers_of_zero_and_one(degree)
  if bits == 1 { return n }

  // Any other root is at least 2, and its power has more than `degree` bits.
  proof if is_power(n.value(), degree) { root_laws.degree_is_below_length(n.value(), degree) }
  if degree >= bits or not has_twos_of_power(n, degree) { return none }
  if not tables.could_be_power(n, degree) { return none }
  if small_root.can_take(n, degree) { return if_exact(n, degree, small_root.root(n, degree)) }
  root_from_guess(n, degree, estimate.guess_root(n, degree))
}

// Returns the exact root, if there is one. A good guess usually shows that there isn't, without a
// long power, and a bad one only costs time.
fn root_from_guess(n: Nat, degree: Size, take guess: Nat) -> Nat? {
  require degree >= 1, not guess.is_zero()

  claim is_exact_root(n.value(), degree, result)

  if not ends_like_root(guess, degree, n, limbs.count_twos(n.limbs))
      and is_only_candidate(guess, degree, n) {
    return none
  }

  if_exact(n, degree, settle.root_near(n, degree, guess))
}

// Returns true if leading limbs show that `n` lies between the powers of the guess's two neighbors.
fn is_only_candidate(guess: Nat, degree: Size, n: Nat) -> Bool {
  require degree >= 1

  claim if result and is_power(n.value(), degree) { power(guess.value(), degree) == n.value() }

  // The top limb may hold only one bit, and the others keep 16 more than the guess has.
  size = (guess.bit_length() + 16).ceil_div(64) + 1
  below = guess.checked_sub(one) else return false
  proof if is_power(n.value(), degree) {
    root_laws.root_is_between(n.value(), degree, guess.value() - 1, guess.value() + 1)
  }

  bounds.is_power_below(below, degree, n, size)
    and bounds.is_power_above(guess.add(one), degree, n, size)
}

inline fn if_exact(n: Nat, degree: Int, take found: (Nat, Nat)) -> Nat? {
  proved require degree >= 1, is_root(n.value(), degree, found.0.value(), found.1.value())

  claim is_exact_root(n.value(), degree, result)

  proof root_laws.remainder_decides(n.value(), degree, found.0.value(), found.1.value())
  if found.1.is_zero() { take found.0 } else { none }
}

// Compares the low bits of the guess's power with those of `n`. For a degree that has no tables,
// this is what saves computing the whole power. It skips the factors of 2, since a low word of
// zeros would match any other.
fn ends_like_root(guess: Nat, degree: Int, n: Nat, twos: Size) -> Bool {
  proved require degree >= 1, has_twos(n.value(), twos)

  claim if power(guess.value(), degree) == n.value() { result }

  guess_twos = limbs.count_twos(guess.limbs)
  proof if power(guess.value(), degree) == n.value() {
    factor_laws.factors_of_power(guess.value(), degree, 2, guess_twos)
    factor_laws.count_is_unique(n.value(), 2, twos, guess_twos * degree)
    laws.base_can_be_reduced(guess.value() / power(2, guess_twos), degree, 1 << 64)
  }

  guess_twos * degree == twos
    and word.wrapping_power(limbs.word_at(guess.limbs, guess_twos), degree)
      == limbs.word_at(n.limbs, twos)
}
