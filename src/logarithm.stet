// Whole-number logarithms. A table usually settles one in constant time. Failing that, floats
// propose one and a few limbs of its powers confirm it, so only a number that's very near a power
// of the base needs that power computed.

import big { Nat, power }
import ./bounds
import ./exact_power
import ./laws
import ./leading { Leading }
import ./limbs
import ./meaning { is_log }
import ./rough_log

// Enough to tell a power from a number that shares its first 64 bits, whatever the exponent.
const compared_limbs = 3

// Returns the largest exponent for which the power of `base` is at most `n`.
pub inline fn log(n: Nat, base: Nat) -> Int {
  require not n.is_zero(), base.limbs.size > 1 or base.limbs[0] >= 2

  claim is_log(n.value(), base.value(), result)

  // For a small base, the table settles all but one number in a hundred.
  if max(n.bit_length(), base.bit_length()) <= rough_log.longest_bits {
    (n_log, base_log) = (rough_log.of(n), rough_log.of(base))
    exponent = base_log.exponent_within(n_log)
    if base_log.is_power_above(exponent + 1, n_log) { return exponent }
  }

  close_log(n, base)
}

fn close_log(n: Nat, base: Nat) -> Int {
  require not n.is_zero(), base.bit_length() >= 2

  claim is_log(n.value(), base.value(), result)

  // For a power of two, the answer is in the number's length.
  base_log = base.bit_length() - 1
  if limbs.count_twos(base.limbs) == base_log {
    proof log_of_power_of_two(n.value(), base.value(), base_log)
    return (n.bit_length() - 1) / base_log
  }

  log_near(n, base, Int(log2(leading.of(n)) / log2(leading.of(base))))
}

inline fn log2(top: Leading) -> F64 { F64(top.bits - 1) + top.log2_fraction() }

// Steps from a guess to the logarithm. A bad guess only costs time.
fn log_near(n: Nat, base: Nat, guess: Size) -> Size {
  claim is_log(n.value(), base.value(), result)

  var exponent = guess
  if is_power_above(base, exponent, n) {
    loop {
      // So the first power that isn't above `n` is the last one that fits.
      invariant power(base.value(), exponent) > n.value()

      exponent -= 1
      if not is_power_above(base, exponent, n) { return exponent }
    }
  }

  while not is_power_above(base, exponent + 1, n) { exponent += 1 }

  exponent
}

fn is_power_above(base: Nat, exponent: Size, n: Nat) -> Bool {
  claim result == (power(base.value(), exponent) > n.value())

  if bounds.is_power_above(base, exponent, n, compared_limbs) { return true }
  if bounds.is_power_below(base, exponent, n, compared_limbs) { return false }
  exact_power.of(base, exponent).compare(n) > 0
}

proof fn log_of_power_of_two(n: Int, base: Int, twos: Int) {
  require n >= 1, twos >= 1, 0 < base < power(2, twos + 1), meaning.has_twos(base, twos)

  spec exponent = (big.bit_size(n) - 1) / twos

  claim is_log(n, base, exponent)

  prove base == power(2, twos)
  big.bit_size_lower_bound(n)
  big.bit_size_upper_bound(n)
  laws.exponents_multiply(2, twos, exponent)
  laws.exponents_multiply(2, twos, exponent + 1)
  big.power_of_two_is_monotonic(big.bit_size(n), twos * (exponent + 1))
}
