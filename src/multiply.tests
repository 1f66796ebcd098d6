import ../tests/samples

test "a product is big's, on both sides of where the method changes" (seed: u64) {
  a = samples.number(64 * (shortest_long_limbs - 1) + Int(seed % 2), seed)
  b = samples.number(64 * shortest_long_limbs + Int(seed % 500), ~seed)
  expect product(a, b) == a.mul(b)
}

test "a long power is big's, with or without factors of 2" {
  (bits, exponent) = each((7000, 2), (7000, 3), (6400, 7), (1500, 11), (3, 9001))
  base = samples.number(bits, u64(exponent)).shl(1).add(samples.one).shl(each(0, 3))
  expect power(base, exponent) == base.pow(exponent)
}

test "0, 1 and 2 have any power" {
  expect power(Nat.zero(), 1 << 40).is_zero() and power(samples.one, 1 << 40) == samples.one
  expect power(Nat.from_u64(2), 20_000) == samples.one.shl(20_000)
}

// A short factor, or one that's long enough for the transform.
fn factor(is_long: Bool, seed: u64) -> Nat {
  samples.number(200 + Int(seed % 300) + 64 * shortest_long_limbs * Int(is_long), seed)
}

test "a shifted product is at most 1 off" (is_long: Bool, choice: u16, seed: u64) {
  (a, b) = (factor(is_long, seed), factor(is_long, ~seed))
  dropped = Int(choice) % (a.bit_length() + b.bit_length() + 100)
  error = shifted_product(a, b, dropped).to_integer().sub(a.mul(b).shr(dropped).to_integer())
  expect error.magnitude.bit_length() <= 1
}

test "a shortfall is the difference's top, whichever its sign" (
  is_long: Bool,
  negative: Bool,
  size: u16,
  choice: u16,
  seed: u64,
) {
  (a, b) = (factor(is_long, seed), factor(is_long, ~seed))
  high = 1 + Int(size) % a.bit_length()
  low = Int(choice) % high
  gap = Integer.from_sign_and_magnitude(negative, samples.number(high - Int(seed % 2), seed))
  target = a.mul(b).to_integer().add(gap).magnitude
  found = shortfall(target.shl(70), -70, a, b, low, high)
  expect found.shl(low).sub(gap).magnitude.compare(Nat.from_u64(3).shl(low)) < 0
}

test "a difference is exact, however small it is and whichever its sign" (
  is_long: Bool,
  negative: Bool,
  size: u16,
  seed: u64,
) {
  (a, b) = (factor(is_long, seed), factor(is_long, ~seed))
  for bits in [0, 1, 2, Int(size) % (a.bit_length() + b.bit_length() - 2)] {
    gap = Integer.from_sign_and_magnitude(negative, samples.number(bits, seed))
    expect difference(a.mul(b).to_integer().add(gap).magnitude, a, b, bits) == gap
  }
}
