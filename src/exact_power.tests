import ../test/helpers/samples

test "a long power is big's, with or without factors of 2" {
  (bits, exponent) = each((7000, 2), (7000, 3), (6400, 7), (1500, 11), (3, 9001))
  base = samples.number(bits, u64(exponent)).shl(1).add(samples.one).shl(each(0, 3))
  expect of(base, exponent) == base.pow(exponent)
}

test "0, 1 and 2 have any power" {
  expect of(Nat.zero(), 1 << 40).is_zero() and of(samples.one, 1 << 40) == samples.one
  expect of(Nat.from_u64(2), 20_000) == samples.one.shl(20_000)
}
