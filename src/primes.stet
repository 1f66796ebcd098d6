// Returns the primes that are at most `limit`, in order, by the sieve of Eratosthenes.
pub fn up_to(limit: Size) -> List<Size> {
  if limit < 2 { return [] }

  // Item `i` stands for the odd number 2 * i + 1.
  var is_composite = List.filled((limit + 1) / 2, false), found: List<Size> = [2]
  for i in 1..is_composite.size {
    if is_composite[i] { continue }
    prime = 2 * i + 1
    found.push(prime)
    if prime > limit / prime { continue }
    for multiple in prime * prime / 2..is_composite.size by prime { is_composite[multiple] = true }
  }

  found
}

// Returns the smallest prime that divides `n`.
pub inline fn least_factor(n: Size) -> Size {
  require n >= 2

  if n % 2 == 0 { return 2 }
  var divisor = 3
  while divisor * divisor <= n {
    if n % divisor == 0 { return divisor }
    divisor += 2
  }

  n
}
