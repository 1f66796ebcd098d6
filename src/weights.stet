// However many of Euclid's steps are taken on two numbers `a` and `b`, they lead to a pair of sums
// `first * a + second * b`. So steps can be worked out on the numbers' leading bits alone, and then
// taken all at once by applying their weights. No weights can lose a common factor.

import big { Integer }
import ./meaning { has_common_factors }

pub data Weights { first: Integer, second: Integer }

// The same for steps that were worked out in one word, where it's too slow to allocate Integers.
pub data WordWeights { first: Int, second: Int }

pub fn Weights.apply(self, a: Integer, b: Integer) -> Integer {
  claim result.value() == a.value() * @first.value() + b.value() * @second.value()
  claim has_common_factors(result.value(), a.value(), b.value())

  proof sum_keeps_factors(a.value(), b.value(), @first.value(), @second.value())
  a.mul(@first).add(b.mul(@second))
}

pub fn WordWeights.apply(self, a: Integer, b: Integer) -> Integer {
  claim result.value() == a.value() * @first + b.value() * @second
  claim has_common_factors(result.value(), a.value(), b.value())

  proof sum_keeps_factors(a.value(), b.value(), @first, @second)
  a.mul_int(@first).add(b.mul_int(@second))
}

// Returns the weights of this sum less `quotient` times the other, which is one of Euclid's steps.
pub fn Weights.less(self, quotient: Integer, other: Weights) -> Weights {
  Weights {
    first: @first.sub(other.first.mul(quotient)),
    second: @second.sub(other.second.mul(quotient)),
  }
}

pub fn WordWeights.less(self, quotient: Int, other: WordWeights) -> WordWeights {
  WordWeights { first: @first - quotient * other.first, second: @second - quotient * other.second }
}

pub fn WordWeights.widened(self) -> Weights {
  Weights { first: Integer.from_int(@first), second: Integer.from_int(@second) }
}

// The weights of `a` and `b` themselves, before any step.
pub const unchanged = (WordWeights { first: 1, second: 0 }, WordWeights { first: 0, second: 1 })

pub proof fn sum_keeps_factors(a: Int, b: Int, first: Int, second: Int) {
  claim has_common_factors(a * first + b * second, a, b)
}
