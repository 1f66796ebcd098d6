import ../tests/samples

test "each table has the remainder of every power" (base: u16) {
  for group in groups {
    for witness in group.members {
      left = tables.power_modulo(base, witness.degree, Int(witness.modulus))
      expect witness.remainders.has(u16(left)) and group.product.value % witness.modulus == 0
    }
  }
}

test "a power's degree is always tried" {
  for degree in primes.up_to(largest_degree)[2..] {
    n = samples.number(10, u64(degree)).pow(degree)
    expect first_root(n, degree, tried => if tried == degree { tried } else { none }) == degree
  }
}

test "few degrees are tried for any other number" {
  var tries = 0
  for seed in 0..20 {
    n = samples.number(64, u64(seed)).mul(Nat.from_u64(1_000_003)).add(Nat.from_u64(12_345))
    _ = first_root<Int>(n, largest_degree, _ => {
      tries += 1
      none
    })
  }

  expect tries < 20 * 3
}
