// Limits an odd number's exponent by its small prime factors. The exponent divides the number of
// times that any prime divides the number, so a prime that divides it just once shows that it's no
// power.

import big { Nat }
import ./modulus { Modulus }
import ./primes

// What's known of every exponent that fits a number.
pub type Limit = divides(Size) | at_most(Size)

// Multiplying by `inverse`, modulo 2^64, divides a multiple of the prime by it. It takes any other
// word above `top_quotient`, and doing so twice tests for the prime's square likewise.
type Prime { value: u64, inverse: u64, top_quotient: u64, top_square_quotient: u64 }

// Odd primes whose squares all divide one word, so that one pass over a number serves them all.
// `next_log2` is the logarithm of a number that no later prime is below.
type Group { primes: List<Prime>, squares: Modulus, next_log2: F64 }

const groups = group_by_word(primes.up_to(1000)[1..])

// A longer number has more exponents to try, so it's worth another group for this many limbs.
const usual_limbs_per_group = 24

// Tests lower `limbs_per_group`, so that a shorter number meets every group.
pub inline fn of(n: Nat, limbs_per_group: Int = usual_limbs_per_group) -> Limit {
  require n.is_odd(), limbs_per_group > 0

  // The logarithm of a number that no prime factor of `n` is below.
  var least_log2 = 0.0, has_factor = false
  for group in groups.first_items(1 + n.limbs.size / limbs_per_group) {
    reduced = group.squares.remainder_of(n)

    // Which primes divide a number is hard to predict, so these are counted without a branch.
    var factors = 0, square_factors = 0
    for prime in group.primes {
      factors += Int(prime.divides(reduced))
      square_factors += Int(prime.square_divides(reduced))
    }

    if factors > square_factors { return :divides(1) }
    if factors > 0 {
      for prime in group.primes {
        if not prime.divides(reduced) { continue }
        if prime.count_in(n) is some(count) { return :divides(count) }
        if not has_factor { least_log2 = F64(prime.value).log2() }
        has_factor = true
      }
    }

    if not has_factor { least_log2 = group.next_log2 }
  }

  // The base is at least that number. Rounding up allows for the floats' error.
  :at_most(Int(F64(n.bit_length()) / least_log2) + 1)
}

inline fn Prime.divides(self, word: u64) -> Bool { word *% @inverse <= @top_quotient }

inline fn Prime.square_divides(self, word: u64) -> Bool {
  word *% @inverse *% @inverse <= @top_square_quotient
}

// Returns how many times this divides `n`, or none if that's too many to tell from one word.
fn Prime.count_in(self, n: Nat) -> Size? {
  highest_power = @value.pow(59 / @value.bit_width())
  var left = Modulus(highest_power).remainder_of(n), count = 0
  if left == 0 { return none }

  while @divides(left) {
    left = left *% @inverse
    count += 1
  }

  count
}

fn Prime.new(value: u64) -> Prime {
  // Each Newton step doubles the inverse's correct bits, of which it starts with three.
  var inverse = value
  for _ in 0..5 { inverse = inverse *% (2 -% value *% inverse) }

  top_quotient = u64.max_value() / value
  Prime { value, inverse, top_quotient, top_square_quotient: top_quotient / value }
}

fn group_by_word(ascending: [Size]) -> List<Group> {
  modulus.runs_within_limit(ascending.map(prime => u64(prime * prime))).map(run => {
    members = ascending[run.start..run.end]
    Group {
      primes: members.map(prime => Prime(u64(prime))),
      squares: run.product,
      next_log2: F64(ascending.get(run.end) else ascending[run.end - 1]).log2(),
    }
  })
}
