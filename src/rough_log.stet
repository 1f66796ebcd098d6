// Base-2 logarithms to about two places, from a table of the leading eight bits. Unlike a float's,
// each comes as a range of whole numbers that's proved to hold the real one.

import big { Nat, bit_size, power }
import ./bounds
import ./laws
import ./limbs
import ./meaning { Number }
import ./root_laws

// A logarithm is counted in units of 1 / scale.
const scale = 1 << 32

// The logarithm of a longer number might not fit in an Int.
pub const longest_bits = 1 << 30

const table_bits = 8

// The range of the logarithm of `number`.
pub type Log { pub readonly number: ProofOnly<Number>, range: Range }
  claim is_in(@number.value, @range)

data Range { low: Int, high: Int }

// Raising to the power `scale` states a fractional logarithm in whole numbers.
spec fn is_in(n: Int, range: Range) -> Bool {
  n >= 1
    and 0 <= range.low
    and 0 <= range.high
    and power(2, range.low) <= scaled(n) <= power(2, range.high)
}

spec fn scaled(n: Int) -> Int {
  opaque

  power(n, scale)
}

// Item `i` is for the number `i + 1`.
type Table { ranges: List<Range> }
  claim every i, range in @ranges { is_in(i + 1, range) }

const small_logs = Table.new(1 << table_bits)

fn Table.new(size: Size) -> Table {
  var ranges = List<Range>()
  for i in 0..size { ranges.push(range_by_power(Nat.from_u64(u64(i + 1)))) }

  Table { ranges }
}

// The logarithm times `scale` is the length of that power.
fn range_by_power(n: Nat) -> Range {
  require not n.is_zero()

  claim is_in(n.value(), result)

  lower = bounds.power_bound(n, scale, 2, :down)
  upper = bounds.power_bound(n, scale, 2, :up)
  Range { low: max(lower.bit_length() - 1, 0), high: upper.bit_length() }
}

pub inline fn of(n: Nat) -> Log {
  require not n.is_zero(), n.bit_length() <= longest_bits

  claim result.number.value == n.value()

  shift = max(n.bit_length() - table_bits, 0)
  proof top_is_short(n.value(), shift)
  of_top(proof_only(Number { value: n.value() }), Int(limbs.word_at(n.limbs, shift)), shift)
}

pub inline fn of_word(n: u64) -> Log {
  require n != 0

  claim result.number.value == n

  shift = max(n.bit_width() - table_bits, 0)
  proof big.power_of_two_is_shift(shift)
  of_top(proof_only(Number { value: n }), Int(n >> shift), shift)
}

proof fn top_is_short(n: Int, shift: Int) {
  require n >= 0, shift >= 0, bit_size(n) <= shift + table_bits

  claim n / power(2, shift) < 1 << table_bits
}

// `n` lies between `top` and the next number, both shifted up.
inline fn of_top(n: ProofOnly<Number>, top: Int, shift: Size) -> Log {
  proved require n.value >= 0, top == n.value / power(2, shift)

  claim result.number.value == n.value

  next = top + Int(shift > 0)
  low = small_logs.at(top).low
  high = small_logs.at(next).high
  proof shift_adds(next, shift, small_logs.at(next))
  proof scaling_keeps_order(top * power(2, shift), n.value)
  proof scaling_keeps_order(n.value, next * power(2, shift))
  Log { number: n, range: Range { low: low + shift * scale, high: high + shift * scale } }
}

inline fn Table.at(self, n: Int) -> Range {
  claim is_in(n, result)

  @ranges[n - 1]
}

proof fn shift_adds(n: Int, shift: Int, range: Range) {
  require is_in(n, range), shift >= 0

  claim power(2, range.low + shift * scale)
    <= scaled(n * power(2, shift))
    <= power(2, range.high + shift * scale)

  laws.power_of_shifted(n, shift, scale)
  big.exponents_add(2, range.low, shift * scale)
  big.exponents_add(2, range.high, shift * scale)
}

proof fn scaling_keeps_order(a: Int, b: Int) {
  require a >= 0, b >= 0

  claim (a <= b) == (scaled(a) <= scaled(b))

  root_laws.powers_grow(a, b, scale)
  root_laws.powers_grow(b, a, scale)
}

proof fn exponent_multiplies(base: Int, exponent: Int, range: Range) {
  require is_in(base, range), exponent >= 0

  claim power(2, range.low * exponent)
    <= scaled(power(base, exponent))
    <= power(2, range.high * exponent)

  laws.exponents_multiply(base, scale, exponent)
  laws.exponents_multiply(2, range.high, exponent)
  if exponent > 0 {
    root_laws.powers_grow(power(2, range.low), scaled(base), exponent)
    root_laws.powers_grow(scaled(base), power(2, range.high), exponent)
  }
}

// Returns true if the logarithms show that this number's power is above the other number.
pub inline fn Log.is_power_above(self, exponent: Size, other: Log) -> Bool {
  claim if result { power(@number.value, exponent) > other.number.value }

  proof exponent_multiplies(@number.value, exponent, @range)
  proof big.power_of_two_is_monotonic(
    min(other.range.high + 1, @range.low * exponent),
    @range.low * exponent,
  )
  proof scaling_keeps_order(power(@number.value, exponent), other.number.value)
  i128(@range.low) * exponent > other.range.high
}

// Returns an exponent for which this number's power is at most the other. It's usually the largest.
pub inline fn Log.exponent_within(self, other: Log) -> Size {
  claim power(@number.value, result) <= other.number.value

  exponent = other.range.low / @range.high
  proof exponent_multiplies(@number.value, exponent, @range)
  proof big.power_of_two_is_monotonic(@range.high * exponent, other.range.low)
  proof scaling_keeps_order(power(@number.value, exponent), other.number.value)
  exponent
}

// Returns an exponent past which this number's powers have more than `bits` bits.
pub inline fn Log.exponent_limit(self, bits: Size) -> Size {
  claim power(@number.value, result + 1) >= power(2, bits)

  // Whole 64ths are close enough, and keep the dividend within an Int.
  coarse = @range.low / (scale / 64)
  limit = 64 * bits / coarse
  proof exponent_multiplies(@number.value, limit + 1, @range)
  proof laws.exponents_multiply(2, bits, scale)
  proof big.power_of_two_is_monotonic(bits * scale, @range.low * (limit + 1))
  proof scaling_keeps_order(power(2, bits), power(@number.value, limit + 1))
  limit
}
