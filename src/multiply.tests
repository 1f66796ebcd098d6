import ../tests/samples

test "a product is big's, on both sides of where the method changes" (seed: u64) {
  a = samples.number(64 * (shortest_long_limbs - 1) + Int(seed % 2), seed)
  b = samples.number(64 * shortest_long_limbs + Int(seed % 500), ~seed)
  expect product(a, b) == a.mul(b)
}

test "a long power is big's, with or without factors of 2" {
  (bits, exponent) = each((7000, 2), (7000, 3), (1500, 11), (3, 9001))
  base = samples.number(bits, u64(exponent)).shl(1).add(samples.one).shl(each(0, 3))
  expect power(base, exponent) == base.pow(exponent)
}

test "0, 1 and 2 have any power" {
  expect power(Nat.zero(), 1 << 40).is_zero() and power(samples.one, 1 << 40) == samples.one
  expect power(Nat.from_u64(2), 20_000) == samples.one.shl(20_000)
}
