import big
import ./factor_laws
import ./meaning { has_no_prime, is_prime }

// Returns the primes that are at most `limit`, in order, by the sieve of Eratosthenes.
pub fn up_to(limit: Size) -> List<Size> {
  if limit < 2 { return [] }

  // Item `i` stands for the odd number 2 * i + 1.
  var is_composite = List.filled((limit + 1) / 2, false), found: List<Size> = [2]
  for i in 1..is_composite.size {
    if is_composite[i] { continue }
    prime = 2 * i + 1
    found.push(prime)
    if prime > limit / prime { continue }
    for multiple in prime * prime / 2..is_composite.size by prime { is_composite[multiple] = true }
  }

  found
}

// Returns the smallest prime that divides `n`.
pub inline fn least_factor(n: Size) -> Size {
  require n >= 2

  claim is_prime(result) and n % result == 0 and (result == n) == is_prime(n)

  if n % 2 == 0 { return 2 }
  var divisor = 3
  while divisor * divisor <= n {
    invariant divisor >= 3 and divisor % 2 == 1 and every smaller in 2..divisor { n % smaller != 0 }

    if n % divisor == 0 {
      proof factor_laws.least_prime_divides(divisor)
      proof factor_laws.divisors_chain(factor_laws.least_prime(divisor), divisor, n)
      return divisor
    }

    proof factor_laws.divisors_chain(2, divisor + 1, n)
    divisor += 2
  }

  prove every larger in divisor..n { n % larger != 0 } by { no_larger_divisor(n, divisor, larger) }
  n
}

// A divisor above the square root would leave one below it as its quotient.
proof fn no_larger_divisor(n: Int, tried: Int, larger: Int) {
  require 2 <= tried <= larger < n,
    n < tried * tried,
    every smaller in 2..tried { n % smaller != 0 }

  claim n % larger != 0

  if n % larger == 0 {
    spec quotient = n / larger
    big.at_most_quotient(tried, n, larger)
    prove 2 <= quotient < tried
    big.division_is_unique(n, quotient, larger, 0)
    prove n % quotient != 0
  }
}

// Returns the first prime above `n`.
pub fn after(n: Size) -> Size {
  require n >= 1

  claim result > n and has_no_prime(n + 1, result)

  var next = n + 1
  while least_factor(next) < next {
    invariant next > n and has_no_prime(n + 1, next)

    next += 1
  }

  next
}
