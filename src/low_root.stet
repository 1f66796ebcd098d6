// Rules out the odd degrees whose roots would be short. The low word of an odd number decides the
// low word of any exact root of an odd degree, and if that word has the wrong length, there's no
// such root.
//
// Modulo 2^64, every odd number is a power of 5 or the negative of one. So a root's low word comes
// from dividing that exponent by the degree. Everything here is exact.

import big { Nat, bit_size, power }
import ./laws
import ./meaning { Number, is_power }
import ./root_laws { root_of }
import ./word

// A degree whose root has this many bits is ruled out for all but one number in 256.
pub const longest_bits = 56

// An odd number's length, and its low word as `sign * 5^exponent`.
pub type Ending { pub readonly number: ProofOnly<Number>, bits: Size, sign: u64, exponent: u64 }
  claim @number.value > 0 and @number.value % 2 == 1 and @bits == bit_size(@number.value)
  claim @sign == 1 or @sign == u64.max_value()
  claim low(@number.value) == low(@sign * power(5, @exponent))

spec fn low(n: Int) -> Int { n % (1 << 64) }

// The low words of the powers of 5. `by_byte[256 * i + byte]` is for the exponent `byte * 256^i`.
// The exponent's upper half needs no table, since 5^(2^32) is 1 plus a `step` whose square is 0.
type Powers { by_byte: [u64; 4 * 256], step: u64 }
  claim every i in 0..4 * 256 { @by_byte[i] == low(power(5, exponent_at(i))) }
  claim @step + 1 == low(power(5, 1 << 32)) and low(@step * @step) == 0

const powers = Powers.new()

// `step` is 2^34 times an odd number, which this undoes.
const step_inverse = word.inverse(powers.step >> 34)

inline fn exponent_at(i: Int) -> Int {
  require 0 <= i < 4 * 256

  (i % 256) << (8 * (i / 256))
}

fn Powers.new() -> Powers {
  var by_byte = [u64(0); 4 * 256]
  for i in 0..4 * 256 { by_byte[i] = word.wrapping_power(5, exponent_at(i)) }

  step = word.wrapping_power(5, 1 << 32) - 1
  if step *% step != 0 { panic("5^(2^32) is 1 modulo 2^32") }
  Powers { by_byte, step }
}

// Returns the low word of 5 to this power.
inline fn Powers.of(self, exponent: u64) -> u64 {
  claim result == low(power(5, exponent))

  upper = exponent >> 32
  var raised = 1 +% upper *% @step
  proof powers_near_one(@step, upper)
  proof laws.base_can_be_reduced(power(5, 1 << 32), upper, 1 << 64)
  proof laws.exponents_multiply(5, 1 << 32, upper)
  for i in reverse 0..4 {
    invariant raised == low(power(5, upper_bytes(exponent, i)))

    at = 256 * i + Int((exponent >> (8 * i)) & 255)
    proof exponents_add(upper_bytes(exponent, i + 1), exponent_at(at))
    raised = raised *% @by_byte[at]
  }

  raised
}

// The exponent with its lowest `count` bytes cleared.
spec fn upper_bytes(exponent: u64, count: Int) -> Int {
  require 0 <= count <= 4

  claim result >= 0

  exponent - exponent % (1 << (8 * count))
}

pub fn of(n: Nat) -> Ending {
  require n.is_odd()

  claim result.number.value == n.value()

  // The powers of 5 are the words that are 1 modulo 4.
  sign = if n.limbs[0] % 4 == 1 { 1 } else { u64.max_value() }

  // Multiplying by 5^(2^bit) flips bit `bit + 2`, and none below it. That brings the word to 1.
  var left = sign *% n.limbs[0], factor: u64 = 5, added: u64 = 0
  for bit in 0..32 {
    flip = (left >> (bit + 2)) & 1
    left = left *% if flip == 1 { factor } else { 1 }
    added |= flip << bit
    factor = factor *% factor
  }

  exponent = (((left >> 34) *% step_inverse) <<% 32) -% added
  if sign *% powers.of(exponent) != n.limbs[0] { panic("every odd word has an exponent") }
  proof laws.term_can_be_reduced(0, sign, power(5, exponent), 1 << 64)
  Ending { number: proof_only(Number { value: n.value() }), bits: n.bit_length(), sign, exponent }
}

// Returns false only if the number isn't a power of this odd degree.
pub inline fn Ending.allows(self, degree: Size) -> Bool {
  require degree % 2 == 1

  claim if is_power(@number.value, degree) { result }

  inverse = word.inverse(u64(degree))
  root = @sign *% powers.of(@exponent *% inverse)

  proof if is_power(@number.value, degree) {
    root_laws.power_of_root(@number.value, degree)
    root_by_inverse(root_of(@number.value, degree), degree, inverse)
    power_of_ending(@number.value, @sign, @exponent, inverse)
    prove root == low(root_of(@number.value, degree))
    word_is_short_enough(root, root_of(@number.value, degree), degree)
    word_is_long_enough(root, root_of(@number.value, degree), degree)
  }

  // The word may only be too short if the root has more words above it.
  width = root.bit_width()
  (width - 1) * degree < @bits and (@bits <= width * degree or @bits > 64 * degree)
}

proof fn word_is_short_enough(part: u64, root: Int, degree: Int) {
  require part <= root, degree >= 1

  spec below = part.bit_width() - 1

  claim below * degree < bit_size(power(root, degree))

  if part > 0 {
    big.power_of_two_is_shift(below)
    root_laws.powers_grow(power(2, below), root, degree)
    laws.exponents_multiply(2, below, degree)
    big.bit_size_upper_bound(power(root, degree))
    root_laws.exponents_grow(2, bit_size(power(root, degree)), below * degree)
  }
}

proof fn word_is_long_enough(part: u64, root: Int, degree: Int) {
  require root >= 0, part == low(root), degree >= 1

  spec bits = bit_size(power(root, degree))
  spec width = part.bit_width()

  claim bits <= width * degree or bits > 64 * degree

  big.power_of_two_is_shift(64)
  if root < 1 << 64 {
    root_laws.powers_grow(root, power(2, width), degree)
    laws.exponents_multiply(2, width, degree)
    big.bit_size_at_most(power(root, degree), width * degree)
  } else {
    root_laws.powers_grow(power(2, 64), root, degree)
    big.bit_size_upper_bound(power(root, degree))
    root_laws.exponents_grow(2, bits, 64 * degree)
  }
}

proof fn products_wrap(a: Int, b: Int) {
  require a >= 0, b >= 0

  claim low(low(a) * low(b)) == low(a * b)
}

proof fn exponents_add(a: Int, b: Int) {
  require a >= 0, b >= 0

  claim low(low(power(5, a)) * low(power(5, b))) == low(power(5, a + b))

  big.exponents_add(5, a, b)
}

proof fn powers_near_one(step: Int, exponent: Int) {
  require step >= 0, low(step * step) == 0, exponent >= 0

  claim low(power(1 + step, exponent)) == low(1 + exponent * step)
  decreases exponent

  if exponent > 0 {
    powers_near_one(step, exponent - 1)
    laws.term_can_be_reduced(1 + exponent * step, exponent - 1, step * step, 1 << 64)
  }
}

// Squaring an odd number `count` times leaves it 1 modulo 2^(count + 1).
proof fn squares_approach_one(odd: Int, count: Int) {
  require odd > 0, odd % 2 == 1, count >= 0

  claim power(odd, power(2, count)) % power(2, count + 1) == 1
  decreases count

  if count > 0 {
    squares_approach_one(odd, count - 1)
    big.exponents_add(odd, power(2, count - 1), power(2, count - 1))
  }
}

// So only an exponent's low word matters to an odd number's power.
proof fn exponents_wrap(odd: Int, exponent: Int) {
  require odd > 0, odd % 2 == 1, exponent >= 0

  claim low(power(odd, exponent)) == low(power(odd, low(exponent)))

  spec period = power(2, 63)
  spec turns = 2 * (exponent / (1 << 64))
  squares_approach_one(odd, 63)
  laws.exponents_multiply(odd, period, turns)
  laws.base_can_be_reduced(power(odd, period), turns, 1 << 64)
  laws.powers_of_zero_and_one(turns)
  big.exponents_add(odd, period * turns, low(exponent))
  products_wrap(power(odd, period * turns), power(odd, low(exponent)))
}

// Raising a power to the inverse of its degree gives back its base's low word.
proof fn root_by_inverse(root: Int, degree: Int, inverse: Int) {
  require root >= 0,
    degree >= 1,
    inverse >= 0,
    low(degree * inverse) == 1,
    power(root, degree) % 2 == 1

  claim low(power(power(root, degree), inverse)) == low(root)

  laws.exponents_multiply(root, degree, inverse)
  exponents_wrap(root, degree * inverse)
}

proof fn power_of_ending(n: Int, sign: u64, exponent: u64, odd: Int) {
  require n >= 0, sign == 1 or sign == u64.max_value(), odd >= 0, odd % 2 == 1
  require low(n) == low(sign * power(5, exponent))

  claim low(power(n, odd)) == low(sign * low(power(5, low(exponent * odd))))

  laws.base_can_be_reduced(n, odd, 1 << 64)
  laws.base_can_be_reduced(sign * power(5, exponent), odd, 1 << 64)
  laws.bases_multiply(sign, power(5, exponent), odd)
  laws.exponents_multiply(5, exponent, odd)
  exponents_wrap(5, exponent * odd)
  odd_power_of_sign(sign, odd)
  products_wrap(power(sign, odd), power(5, exponent * odd))
}

proof fn odd_power_of_sign(sign: u64, odd: Int) {
  require sign == 1 or sign == u64.max_value(), odd >= 0, odd % 2 == 1

  claim low(power(sign, odd)) == sign

  laws.halve_exponent(sign, odd)
  laws.base_can_be_reduced(sign * sign, odd / 2, 1 << 64)
  laws.powers_of_zero_and_one(odd / 2)
  products_wrap(power(sign * sign, odd / 2), sign)
}
