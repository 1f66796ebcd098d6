// The remainder of a long number by a fixed word, in one pass with one multiplication a limb.

import big { Nat, limbs_value, place_value }
import u128 { U128 }
import ./laws

const block_size = 8

// Below this, the ten products of a block add up to less than 2^128.
pub const limit: u64 = 1 << 60

// `weights[i]` is 2^(64 i) modulo `value`, which is what limb `i` of a block counts for. The last
// two are for the total of the blocks above it.
pub type Modulus { pub readonly value: u64, weights: [u64; block_size + 2] } where 1 < value < limit
  claim every i, weight in @weights { weight == place_value(2 * i) % @value }

pub fn Modulus.new(value: u64) -> Modulus {
  require 1 < value < limit

  claim result.value == value

  var weights = [u64(1); block_size + 2]
  for i in 1..weights.size {
    invariant every done in 0..i { weights[done] == place_value(2 * done) % value }

    (quotient, weight) = weights[i - 1].div_wide(0, value)
    proof big.division_is_unique(weights[i - 1] * (1 << 64), value, quotient, weight)
    weights[i] = weight
  }

  Modulus { value, weights }
}

// The items from `start` to just before `end` of a list, and their product.
pub data Run { start: Size, end: Size, product: Modulus }

// Splits a list of moduli into runs that are as long as one Modulus can serve.
pub fn runs_within_limit(moduli: [u64]) -> List<Run> {
  require moduli.size > 0

  var runs = List<Run>(), start = 0, product: u64 = 1
  for at, each in moduli {
    if product >= limit / each {
      runs.push(Run { start, end: at, product: Modulus(product) })
      (start, product) = (at, 1)
    }

    product *= each
  }

  runs.push(Run { start, end: moduli.size, product: Modulus(product) })
  runs
}

pub fn Modulus.remainder_of(self, n: Nat) -> u64 {
  claim result == n.value() % @value

  // The top block is the short one.
  var at = n.limbs.size - n.limbs.size % block_size
  var total = @weigh(n.limbs[at..], U128 {})
  while at > 0 {
    invariant 0 <= at <= n.limbs.size and at % block_size == 0
    invariant total.value() % @value == limbs_value(n.limbs[at..]) % @value
    decreases at

    at -= block_size
    proof big.value_of_concat(n.limbs[at..at + block_size], n.limbs[at + block_size..])
    prove n.limbs[at..at + block_size] + n.limbs[at + block_size..] == n.limbs[at..]
    proof laws.term_can_be_replaced(
      limbs_value(n.limbs[at..at + block_size]),
      place_value(2 * block_size),
      total.value(),
      limbs_value(n.limbs[at + block_size..]),
      @value,
    )
    total = @weigh(n.limbs[at..at + block_size], total)
  }

  // Weighing the high word leaves a quotient that fits in a word.
  folded = u128.mul_wide(total.high, @weights[1]).wrapping_add(U128 { low: total.low })
  (quotient, remainder) = folded.high.div_wide(folded.low, @value)
  proof laws.term_can_be_reduced(total.low, total.high, 1 << 64, @value)
  proof big.division_is_unique(folded.value(), @value, quotient, remainder)
  remainder
}

// Returns a number with the same remainder as `block + above * 2^(64 * block_size)`.
inline fn Modulus.weigh(self, block: [u64], above: U128) -> U128 {
  require block.size <= block_size

  claim result.value() % @value
    == (limbs_value(block) + place_value(2 * block_size) * above.value()) % @value

  var total = U128 {}
  for i, limb in block {
    // The total never wraps, and has the remainder of the limbs so far.
    invariant total.value() <= i * (1 << 124)
    invariant total.value() % @value == limbs_value(block[..i]) % @value

    proof big.prefix_value_step(block, i)
    total = @add_limb(total, limb, i)
  }

  // These come last, so that a block needn't wait for the one above it.
  total = @add_limb(total, above.low, block_size)
  @add_limb(total, above.high, block_size + 1)
}

// Adds what `limb` counts for at this place in a block.
inline fn Modulus.add_limb(self, total: U128, limb: u64, place: Int) -> U128 {
  require 0 <= place < block_size + 2
  proved require total.value() <= place * (1 << 124)

  claim result.value() <= (place + 1) * (1 << 124)
  claim result.value() % @value == (total.value() + limb * place_value(2 * place)) % @value

  proof laws.term_can_be_reduced(total.value(), limb, place_value(2 * place), @value)
  prove limb * @weights[place] <= 1 << 124
  total.wrapping_add(u128.mul_wide(limb, @weights[place]))
}
