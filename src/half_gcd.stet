// Finds many of Euclid's steps at once, in the time of a few long products for each doubling of the
// length. The steps that remove a number's first so many bits depend only on twice that many, so
// they're found by the same method from shorter numbers.
//
// This follows Möller's "On Schönhage's algorithm and subquadratic integer gcd computation". No
// step may take either number below a *floor* of just over half the length. That keeps the weights
// shorter than the numbers, so the bits that were left out can never make a step wrong.
//
// None of it is proved. It only proposes weights, and lowest_terms.stet is safe with any.

import big { Integer, Nat }
import ./weights { Weights, WordWeights }

// Numbers of up to this many bits are worked on in Ints.
const word_bits = 62

// Up to this length, taking a word's steps at a time was measured to be faster than halving.
const longest_short_bits = 1000

// A number that the steps have led to, and the weights that give it.
data Sum { value: Integer, weights: Weights }

// Takes the steps that the numbers' top halves decide, which remove about a quarter of their
// length. Returns the positive pair that they lead to, in either order, or none if no step is
// certain.
pub fn leading_steps(larger: Nat, smaller: Nat) -> (Weights, Weights)? {
  dropped = larger.bit_length() / 2
  (upper, lower) = try halved(larger.shr(dropped), smaller.shr(dropped))
  (upper.weights, lower.weights)
}

// Subtracts the smaller number from the larger for as long as both stay at or above the floor.
// Returns the pair that's left, with the larger first, or none if there's no such step.
fn halved(larger: Nat, smaller: Nat) -> (Sum, Sum)? {
  bits = larger.bit_length()
  floor_bits = bits / 2 + 1
  if smaller.bit_length() <= floor_bits { return none }
  if bits <= word_bits {
    return halved_words(Int(larger.limbs[0]), Int(smaller.limbs[0]), 1 << floor_bits)
  }

  floor = Integer.from_int(1).shl(floor_bits)
  if larger.to_integer().sub(smaller.to_integer()).compare(floor) < 0 { return none }

  most_kept = if bits <= longest_short_bits { word_bits } else { bits / 2 + word_bits }
  var upper = Sum(larger.to_integer(), weights.unchanged.0)
  var lower = Sum(smaller.to_integer(), weights.unchanged.1)
  while upper.value.sub(lower.value).compare(floor) >= 0 {
    // Halving any more of the leading bits could pass the floor.
    length = upper.value.magnitude.bit_length()
    dropped = length - min(2 * (length - floor_bits), most_kept)

    // allow(may-not-terminate): each call nearly halves the length.
    leading = halved(upper.value.magnitude.shr(dropped), lower.value.magnitude.shr(dropped))
    if leading is some((top, bottom)) {
      (upper, lower) = (top.extended(dropped, upper, lower), bottom.extended(dropped, upper, lower))
    } else {
      upper = upper.divided(lower, floor)
    }

    if upper.value.compare(lower.value) < 0 { swap(edit upper, edit lower) }
  }

  (upper, lower)
}

// The same for numbers that fit in an Int. Lehmer's loop in lowest_terms.stet can't serve here,
// since it takes only whole quotients and knows no floor, and `halved` relies on stopping at one.
fn halved_words(larger: Int, smaller: Int, floor: Int) -> (Sum, Sum)? {
  if larger - smaller < floor { return none }

  var a = larger, b = smaller
  var (upper, lower) = weights.unchanged
  while a - b >= floor {
    quotient = (a - floor) / b
    a -= quotient * b
    upper = upper.less(quotient, lower)
    if a < b {
      swap(edit a, edit b)
      swap(edit upper, edit lower)
    }
  }

  (Sum(Integer.from_int(a), upper), Sum(Integer.from_int(b), lower))
}

fn Sum.new(take value: Integer, short: WordWeights) -> Sum {
  Sum { value, weights: short.widened() }
}

// Given this sum of `upper` and `lower` without their last `dropped` bits, returns that of the
// whole.
fn Sum.extended(self, dropped: Size, upper: Sum, lower: Sum) -> Sum {
  rest = @weights.apply(
    upper.value.magnitude.low_bits(dropped).to_integer(),
    lower.value.magnitude.low_bits(dropped).to_integer(),
  )
  combined = Weights {
    first: @weights.apply(upper.weights.first, lower.weights.first),
    second: @weights.apply(upper.weights.second, lower.weights.second),
  }

  Sum { value: @value.shl(dropped).add(rest), weights: combined }
}

// Subtracts `lower` as many times as the floor allows.
fn Sum.divided(self, lower: Sum, floor: Integer) -> Sum {
  division = @value.sub(floor).div_rem_truncated(lower.value) else panic("the floor is above zero")
  Sum {
    value: division.remainder.add(floor),
    weights: @weights.less(division.quotient, lower.weights),
  }
}
