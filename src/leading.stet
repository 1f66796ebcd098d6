// Logarithms and roots of a number's leading bits, as floats. Each is a table lookup and a short
// series, which is several times faster than the standard library's functions, and nearly as exact.

import big { Nat }
import ./limb_laws

// A root from here is off by less than this much of itself.
pub const root_error = 1.0 / F64(1 << 50)

// The tables divide the numbers from 1 to 2 into this many steps, so each series only has to cover
// 1/256 on either side of a step's middle.
const steps = 128

const ln_2 = F64(2).ln()
const cube_roots_of_twos = [1.0, F64(2).cbrt(), F64(4).cbrt()]

// What's known of the middle of a step.
data Middle { inverse: F64, log2: F64, cube_root: F64 }

const middles = middle_table()
const powers_of_two = power_table()

fn middle_table() -> [Middle; steps] {
  var found = [Middle { inverse: 1.0, log2: 0.0, cube_root: 1.0 }; steps]
  for step in 0..steps {
    value = 1.0 + (F64(step) + 0.5) / F64(steps)
    found[step] = Middle { inverse: 1.0 / value, log2: value.log2(), cube_root: value.cbrt() }
  }

  found
}

fn power_table() -> [F64; steps + 1] {
  var found = [1.0; steps + 1]
  for step in 1..=steps { found[step] = (F64(step) / F64(steps)).exp2() }
  found
}

// A positive number's length, and its first 64 bits, of which the highest is set.
pub data Leading { bits: Size, word: u64 }

pub inline fn of(n: Nat) -> Leading {
  require n.limbs.size > 0

  claim result.bits == big.bit_size(n.value())

  proof limb_laws.bits_from_top_limb(n)
  size = n.limbs.size
  top = n.limbs[size - 1]
  unused = top.leading_zeros()

  // This is arithmetic and not an `if`, since a number's size is hard to predict.
  below = n.limbs[max(size - 2, 0)] * u64(size > 1)
  Leading { bits: 64 * size - unused, word: (top <<% unused) | ((below >> 1) >> (63 - unused)) }
}

// Returns the base-2 logarithm without its whole part, which is `bits - 1`. It's off by less than
// 2^-51.
pub inline fn Leading.log2_fraction(self) -> F64 {
  middle = middles[Int(@word >> 56) % steps]
  u = @offset_from(middle)
  square = u * u
  series =
    u + square * ((u * (1.0 / 3.0) - 0.5) + square * ((u * 0.2 - 0.25) - square * (1.0 / 6.0)))
  middle.log2 + series * (1.0 / ln_2)
}

// Returns the `u` for which the leading bits are `1 + u` times the middle of their step.
inline fn Leading.offset_from(self, middle: Middle) -> F64 {
  F64(Int(@word % (1 << 56)) - (1 << 55)) * (middle.inverse / 9_223_372_036_854_775_808.0)
}

// Returns the root as a float from 1 to 2, and the power of two that it has to be multiplied by.
pub inline fn Leading.root(self, degree: Int) -> (F64, Size) {
  require @bits > 0, degree > 0

  // Multiples of the degree in the logarithm only move the root's point. Leaving them out keeps the
  // rounding error as small for a long number as for a short one.
  fraction = (F64((@bits - 1) % degree) + @log2_fraction()) * (1.0 / F64(degree))
  (exp2(fraction), (@bits - 1) / degree)
}

// Returns the float that `root(3)` does, sooner, but only to 40 bits.
pub inline fn Leading.rough_cube_root(self) -> F64 {
  require @bits > 0

  middle = middles[Int(@word >> 56) % steps]
  u = @offset_from(middle)
  square = u * u
  series =
    (1.0 + u * (1.0 / 3.0)) + square * (u * (5.0 / 81.0) - 1.0 / 9.0 - square * (10.0 / 243.0))
  series * (middle.cube_root * cube_roots_of_twos[(@bits - 1) % 3])
}

// Returns 2 to a power from 0 to 1.
inline fn exp2(fraction: F64) -> F64 {
  step = Int(fraction * F64(steps) + 0.5)
  u = (fraction - F64(step) / F64(steps)) * ln_2
  square = u * u
  series = u + square * ((0.5 + u * (1.0 / 6.0)) + square * (1.0 / 24.0 + u * (1.0 / 120.0)))
  powers_of_two[step] + powers_of_two[step] * series
}

// Returns 2 to a whole power.
pub inline fn power_of_two(exponent: Int) -> F64 {
  require -1022 <= exponent <= 1023

  F64.from_bits(u64(exponent + 1023) << 52)
}
