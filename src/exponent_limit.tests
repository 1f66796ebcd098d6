test "the limit is never below a prime's exponent, whether or not that prime is tried" {
  for prime in primes.up_to(1100) {
    for exponent in [2, 3, 100, 1700] {
      expect of(Nat.from_u64(u64(prime)).pow(exponent)) >= exponent
    }
  }
}

test "the limit is never below the exponent of a product" (left: u16, right: u16, exponent: u8) {
  base = Nat.from_u64((2 * u64(left) + 3) * (2 * u64(right) + 1))
  expect of(base.pow(1 + Int(exponent))) >= 1 + Int(exponent)
}

test "any tried prime that divides a long number just once rules out every exponent" {
  long = Nat.from_u64(1009).pow(1700)
  for prime in primes.up_to(1000) { expect of(long.mul(Nat.from_u64(u64(prime)))) == 1 }
}
