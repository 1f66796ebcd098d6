import big
import ./factor_laws
import ./meaning { has_no_prime, is_prime }

// All the primes up to `limit`, in order.
pub type Primes { pub readonly list: List<Size>, pub readonly limit: Size }
  claim skips_no_prime(@list, @limit + 1)

pub fn Primes.new(limit: Size) -> Primes {
  claim result.limit == limit

  Primes { list: up_to(limit), limit }
}

// Whether no prime below `end` is missing between the items, or after them. Nothing relies on the
// items being prime, but all after the first are odd and above 1.
pub spec fn skips_no_prime(list: [Size], end: Int) -> Bool {
  (every at in 1..list.size {
    list[at] >= 3 and list[at] % 2 == 1 and has_no_prime(list[at - 1] + 1, list[at])
  }) and (list.size == 0 or has_no_prime(list[list.size - 1] + 1, end))
}

// Returns the primes that are at most `limit`, in order, by the sieve of Eratosthenes.
pub fn up_to(limit: Size) -> List<Size> {
  claim skips_no_prime(result, limit + 1)

  if limit < 2 { return [] }

  // Item `i` stands for the odd number 2 * i + 1.
  var is_composite = List.filled((limit + 1) / 2, false), found: List<Size> = [2]
  for i in 1..is_composite.size {
    invariant marks_no_prime(is_composite) and found.size > 0 and skips_no_prime(found, 2 * i + 1)

    if is_composite[i] { continue }
    prime = 2 * i + 1
    found.push(prime)
    if prime <= limit / prime { mark_multiples(edit is_composite, prime) }
  }

  found
}

spec fn marks_no_prime(is_composite: [Bool]) -> Bool {
  every i in 0..is_composite.size { not is_composite[i] or not is_prime(2 * i + 1) }
}

// Marks the odd multiples of an odd number, from its square up.
inline fn mark_multiples(edit is_composite: [Bool], odd: Size) {
  proved require odd >= 3, odd % 2 == 1, marks_no_prime(is_composite)

  claim marks_no_prime(is_composite)

  var at = odd * (odd / 2) + odd / 2
  spec var factor = Int(odd)
  while at < is_composite.size {
    invariant marks_no_prime(is_composite) and factor >= 2 and 2 * at + 1 == odd * factor

    proof no_product_is_prime(odd, factor)
    is_composite[at] = true
    at += odd
    spec factor += 2
  }
}

proof fn no_product_is_prime(a: Int, b: Int) {
  require a >= 2, b >= 2

  claim not is_prime(a * b)
}

// Returns the smallest prime that divides `n`.
pub inline fn least_factor(n: Size) -> Size {
  require n >= 2

  claim is_prime(result) and n % result == 0 and (result == n) == is_prime(n)

  if n % 2 == 0 { return 2 }
  var divisor = 3
  while divisor * divisor <= n {
    invariant divisor >= 3 and divisor % 2 == 1 and every smaller in 2..divisor { n % smaller != 0 }

    if n % divisor == 0 { return divisor }

    divisor += 2
  }

  prove every larger in divisor..n { n % larger != 0 } by { no_larger_divisor(n, divisor, larger) }
  n
}

// A divisor above the square root would leave one below it as its quotient.
proof fn no_larger_divisor(n: Int, tried: Int, larger: Int) {
  require 2 <= tried <= larger < n,
    n < tried * tried,
    every smaller in 2..tried { n % smaller != 0 }

  claim n % larger != 0

  if n % larger == 0 {
    spec quotient = n / larger
    big.division_is_unique(n, quotient, larger, 0)
  }
}

// Returns the first prime above `n`.
pub fn after(n: Size) -> Size {
  require n >= 1

  claim result > n and has_no_prime(n + 1, result)

  var next = n + 1
  while least_factor(next) < next { next += 1 }

  next
}
