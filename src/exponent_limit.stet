// Limits an odd number's exponent by its small prime factors. The exponent divides the number of
// times that any prime divides the number, so a prime that divides it just once shows that it's no
// power.

import big { Nat, power }
import ./factor_laws
import ./laws
import ./meaning { has_factors, has_no_prime, is_power, is_prime }
import ./modulus { Modulus }
import ./primes
import ./root_laws
import ./rough_log
import ./word

// What's known of every exponent that fits a number.
pub type Limit = divides(Size) | at_most(Size)

pub spec fn Limit.holds_for(self, n: Int) -> Bool {
  every exponent: Int {
    if exponent >= 1 and is_power(n, exponent) {
      match self {
        :divides(multiple) => multiple % exponent == 0
        :at_most(limit) => exponent <= limit
      }
    }
  }
}

// Multiplying by `inverse`, modulo 2^64, divides a multiple of the prime by it. It takes any other
// word above `top_quotient`.
type Prime { value: u64, inverse: u64, top_quotient: u64, next: u64 }
  claim is_prime(@value) and has_no_prime(@value + 1, @next) and @next > @value
  claim @value * @inverse % (1 << 64) == 1 and @top_quotient == u64.max_value() / @value

// Odd primes whose squares all divide one word, so that one pass over a number serves them all.
type Group { primes: List<Prime>, squares: Modulus }
  claim every prime in @primes { @squares.value % (prime.value * prime.value) == 0 }

const groups = group_by_word(primes.up_to(1000)[1..])

// A longer number has more exponents to try, so it's worth another group for this many limbs.
const usual_limbs_per_group = 24

// Tests lower `limbs_per_group`, so that a shorter number meets every group.
pub inline fn of(n: Nat, limbs_per_group: Int = usual_limbs_per_group) -> Limit {
  require n.is_odd(), limbs_per_group > 0
  proved require n.value() >= 2

  claim result.holds_for(n.value())

  var least: u64 = 3
  for group in groups.first_items(1 + n.limbs.size / limbs_per_group) {
    reduced = group.squares.remainder_of(n)

    // Which primes divide a number is hard to predict, so these are found without a branch.
    var has_factor = false, has_single_factor = false
    for prime in group.primes {
      is_factor = prime.divides(reduced)
      is_single = is_factor & (not prime.divides(reduced *% prime.inverse))
      proof prime.read_remainder(n.value(), group.squares.value)
      proof prime.raises_least(n.value())
      has_factor |= is_factor
      has_single_factor |= is_single
      least = if (prime.value == least) & (not is_factor) { prime.next } else { least }
    }

    if has_single_factor { return :divides(1) }
    if not has_factor { continue }
    for prime in group.primes {
      if prime.divides(reduced) and prime.count_in(n) is some(count) {
        proof count_is_a_limit(n.value(), prime.value, count)
        return :divides(count)
      }
    }
  }

  // The base is at least `least`.
  limit = rough_log.of_word(least).exponent_limit(n.bit_length())
  prove every exponent: Int {
    if exponent >= 1 and is_power(n.value(), exponent) { exponent <= limit }
  } by {
    factor_laws.base_is_at_least(n.value(), exponent, least)
    root_laws.exponents_grow(least, limit + 1, exponent)
  }

  :at_most(limit)
}

spec fn has_no_factor_below(n: Int, least: Int) -> Bool {
  opaque

  every prime in 2..least { not is_prime(prime) or n % prime != 0 }
}

proof fn Prime.raises_least(self, n: Int) {
  claim if has_no_factor_below(n, @value) and n % @value != 0 { has_no_factor_below(n, @next) }
}

pub proof fn count_is_a_limit(n: Int, prime: Int, count: Size) {
  require n >= 0, is_prime(prime), has_factors(n, prime, count)

  claim Limit.divides(count).holds_for(n)

  prove every exponent: Int {
    if exponent >= 1 and is_power(n, exponent) { count % exponent == 0 }
  } by {
    factor_laws.degree_divides_count(n, exponent, prime, count)
  }
}

// A remainder by a multiple of the prime's square shows whether it divides `n`, and if just once.
proof fn Prime.read_remainder(self, n: Int, modulus: Int) {
  require n >= 0, modulus > 0, modulus % (@value * @value) == 0

  spec reduced = n % modulus

  claim if reduced % @value != 0 { n % @value != 0 }
  claim if reduced % @value == 0 and reduced / @value % @value != 0 {
    Limit.divides(1).holds_for(n)
  }

  if reduced % @value != 0 {} else if reduced / @value % @value != 0 {
    factor_laws.count_from_remainder(n, modulus, @value, 1)
    count_is_a_limit(n, @value, 1)
  }
}

inline fn Prime.divides(self, n: u64) -> Bool {
  claim result == (n % @value == 0) and (not result or n *% @inverse == n / @value)

  proof inverse_divides(n, @value, @inverse)
  n *% @inverse <= @top_quotient
}

proof fn inverse_divides(n: u64, divisor: u64, inverse: u64) {
  require divisor > 0, divisor * inverse % (1 << 64) == 1

  spec quotient = n * inverse % (1 << 64)

  claim (quotient <= u64.max_value() / divisor) == (n % divisor == 0)
  claim if n % divisor == 0 { quotient == n / divisor }

  laws.term_can_be_reduced(0, divisor, n * inverse, 1 << 64)
  laws.term_can_be_reduced(0, n, divisor * inverse, 1 << 64)
  prove divisor * quotient % (1 << 64) == n
  if n % divisor == 0 {
    laws.term_can_be_reduced(0, n / divisor, divisor * inverse, 1 << 64)
  }
}

// Returns how many times this divides `n`, or none if that's too many to tell from one word.
fn Prime.count_in(self, n: Nat) -> Size? {
  claim if result is some(count) { has_factors(n.value(), @value, count) }

  most = 59 / @value.bit_width()
  highest_power = @value.pow(most)
  var left = Modulus(highest_power).remainder_of(n), count = 0
  if left == 0 { return none }

  spec reduced = left
  while @divides(left) {
    invariant count >= 0 and left > 0 and reduced == power(@value, count) * left

    left = left *% @inverse
    count += 1
  }

  proof laws.powers_agree(@value, most)
  proof root_laws.exponents_grow(@value, most, count)
  prove count < most
  proof big.exponents_add(@value, count + 1, most - count - 1)
  proof factor_laws.multiple_divides(power(@value, count + 1), power(@value, most - count - 1))
  proof factor_laws.has_factors_of_product(left, @value, count)
  proof factor_laws.count_from_remainder(n.value(), highest_power, @value, count)
  count
}

fn Prime.new(prime: Size) -> Prime {
  require prime >= 3, primes.least_factor(prime) == prime

  value = u64(prime)
  Prime {
    value,
    inverse: word.inverse(value),
    top_quotient: u64.max_value() / value,
    next: u64(primes.after(prime)),
  }
}

fn Group.new(take members: List<Prime>, squares: Modulus) -> Group {
  if members.any(prime => squares.value % (prime.value * prime.value) != 0) {
    panic("each square divides the product")
  }

  Group { primes: members, squares }
}

fn group_by_word(ascending: [Size]) -> List<Group> {
  modulus.runs_within_limit(ascending.map(prime => u64(prime * prime))).map(run => {
    Group(ascending[run.start..run.end].map(prime => Prime(prime)), run.product)
  })
}
