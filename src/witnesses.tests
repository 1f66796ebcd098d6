import ../test/helpers/samples

const degrees = primes.up_to(largest_degree)[2..]

fn allowed_degrees(n: Nat) -> List<Size> {
  var last = no_pass, found = List<Size>()
  for degree in degrees {
    if allows(n, degree, edit last) { found.push(degree) }
  }

  found
}

test "each table has the remainder of every power" (base: u16) {
  for witness in built.ascending {
    left = tables.power_modulo(base, witness.table.degree, witness.table.modulus)
    expect witness.table.remainders.has(u16(left))
    expect witness.product.value % u64(witness.table.modulus) == 0
  }
}

test "a power's degree is always tried" {
  for degree in degrees {
    expect allowed_degrees(samples.number(10, u64(degree)).pow(degree)).has(degree)
  }
}

test "few degrees are tried for any other number" {
  var tries = 0
  for seed in 0..20 {
    n = samples.number(64, u64(seed)).mul(Nat.from_u64(1_000_003)).add(Nat.from_u64(12_345))
    tries += allowed_degrees(n).size
  }

  expect tries < 20 * 3
}
