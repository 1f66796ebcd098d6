fn Limit.allows(self, exponent: Int) -> Bool {
  match self {
    :divides(multiple) => multiple % exponent == 0
    :at_most(limit) => exponent <= limit
  }
}

test "the limit allows a prime's exponent, whether or not that prime is tried" {
  for prime in primes.up_to(1100)[1..] {
    for exponent in [2, 3, 100, 1700] {
      expect of(Nat.from_u64(u64(prime)).pow(exponent), 4).allows(exponent)
    }
  }
}

test "the limit allows the exponent of a product" (left: u16, right: u16, exponent: u8) {
  base = Nat.from_u64((2 * u64(left) + 3) * (2 * u64(right) + 1))
  expect of(base.pow(1 + Int(exponent)), 4).allows(1 + Int(exponent))
}

test "any tried prime that divides a long number just once rules out every exponent" {
  long = Nat.from_u64(1009).pow(1700)
  for prime in primes.up_to(1000)[1..] {
    expect of(long.mul(Nat.from_u64(u64(prime))), 4) == :divides(1)
  }
}

test "a prime that divides a number a few times gives the exponent's multiple" {
  expect of(Nat.from_u64(3).pow(12).mul(Nat.from_u64(1009))) == :divides(12)
  expect of(Nat.from_u64(3).pow(60).mul(Nat.from_u64(23).pow(5))) == :divides(5)
}

// A looser limit would be right too, but each exponent under it costs time.
test "the limit is tight for the least prime that may divide a number" {
  for prime in [u64(3), 5, 23, 29] {
    expect of(Nat.from_u64(prime).pow(200)) is :at_most(limit) and limit <= 202
  }
}
