// Finds a root only if it's exact. The tests run from the cheapest to the dearest, so long
// arithmetic is left for numbers that are nearly certain to be powers.

import big { Nat, power }
import ./estimate
import ./factor_laws
import ./laws
import ./limb_laws
import ./limbs
import ./meaning { has_twos, is_power }
import ./exact_power
import ./newton_cbrt
import ./newton_sqrt
import ./small_root
import ./tables
import ./word

// Returns the number whose power of this degree is `n`, if there is one.
pub inline fn root(n: Nat, degree: Int) -> Nat? {
  require degree >= 1

  tested claim if result is some(found) { power(found.value(), degree) == n.value() }

  if n.is_zero() { return n }
  match degree {
    1 => n
    2 => if ends_like_square(n) { as_square(n) } else { none }
    // A power has `degree` times as many factors of 2 as its root.
    3 => if limbs.count_twos(n.limbs) % 3 == 0 { as_cube(n) } else { none }
    else => higher_root(n, degree)
  }
}

// A square has an even count of factors of 2, and what's left of it is 1 modulo 8.
inline fn ends_like_square(n: Nat) -> Bool {
  claim if is_power(n.value(), 2) { result }

  twos = limbs.count_twos(n.limbs)
  ending = if twos <= 61 { n.limbs[0] >> twos } else { limbs.word_at(n.limbs, twos) }

  spec odd = n.value() / power(2, twos)
  proof factor_laws.degree_divides_count(n.value(), 2, 2, twos)
  proof if is_power(odd, 2) { factor_laws.odd_square_is_one_modulo_8(odd) }
  proof if twos <= 61 { limb_laws.three_bits_of_low_limb(n.limbs, twos) }
  prove ending % 8 == odd % 8
  (u64(twos) & 1) | ((ending & 7) ^ 1) == 0
}

fn as_square(n: Nat) -> Nat? {
  if tables.could_be_low_power(n, 2) { if_exact(newton_sqrt.sqrt(n)) } else { none }
}

fn as_cube(n: Nat) -> Nat? {
  if not tables.could_be_low_power(n, 3) { return none }
  if_exact(newton_cbrt.cbrt(n))
}

fn higher_root(n: Nat, degree: Int) -> Nat? {
  bits = n.bit_length()
  if bits == 1 { return n }

  // Any other root is at least 2, and its power has more than `degree` bits.
  if degree >= bits or limbs.count_twos(n.limbs) % degree != 0 { return none }
  if tables.could_be_power(n, degree) { guessed(n, degree) } else { none }
}

// Returns the root if the estimate of it turns out to be exact.
fn guessed(n: Nat, degree: Int) -> Nat? {
  require 3 <= degree < n.bit_length()

  guess = estimate.guess_root(n, degree)
  if not ends_like_root(guess, degree, n, limbs.count_twos(n.limbs)) { return none }
  if small_root.can_take(n, degree) { return if_exact(small_root.root(n, degree)) }
  if exact_power.of(guess, degree) == n { guess } else { none }
}

inline fn if_exact(take found: (Nat, Nat)) -> Nat? {
  if found.1.is_zero() { take found.0 } else { none }
}

// Compares the low bits of the guess's power with those of `n`. For a degree that has no tables,
// this is what saves computing the whole power. It skips the factors of 2, since a low word of
// zeros would match any other.
fn ends_like_root(guess: Nat, degree: Int, n: Nat, twos: Size) -> Bool {
  proved require degree >= 1, has_twos(n.value(), twos)

  claim if power(guess.value(), degree) == n.value() { result }

  guess_twos = limbs.count_twos(guess.limbs)
  proof if power(guess.value(), degree) == n.value() {
    factor_laws.factors_of_power(guess.value(), degree, 2, guess_twos)
    factor_laws.count_is_unique(n.value(), 2, twos, guess_twos * degree)
    laws.base_can_be_reduced(guess.value() / power(2, guess_twos), degree, 1 << 64)
  }

  guess_twos * degree == twos
    and word.wrapping_power(limbs.word_at(guess.limbs, guess_twos), degree)
      == limbs.word_at(n.limbs, twos)
}
