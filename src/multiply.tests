import ../test/helpers/samples

test "a product is big's, on both sides of where the method changes" (seed: u64) {
  a = samples.number(64 * (shortest_long_limbs - 1) + Int(seed % 2), seed)
  b = samples.number(64 * shortest_long_limbs + Int(seed % 500), ~seed)
  expect shifted_product(a, b, 0) == a.mul(b)
}

// A short factor, or one that's long enough for the transform.
fn factor(is_long: Bool, seed: u64) -> Nat {
  samples.number(200 + Int(seed % 300) + 64 * shortest_long_limbs * Int(is_long), seed)
}

test "a shifted product is at most 1 off" (is_long: Bool, choice: u16, seed: u64) {
  (a, b) = (factor(is_long, seed), factor(is_long, ~seed))
  dropped = Int(choice) % (a.bit_length() + b.bit_length() + 100)
  error = shifted_product(a, b, dropped).to_integer().sub(a.mul(b).shr(dropped).to_integer())
  expect error.magnitude.bit_length() <= 1
}

test "a shortfall is the difference's top, whichever its sign" (
  is_long: Bool,
  negative: Bool,
  size: u16,
  choice: u16,
  seed: u64,
) {
  (a, b) = (factor(is_long, seed), factor(is_long, ~seed))
  high = 1 + Int(size) % a.bit_length()
  low = Int(choice) % high
  gap = Integer.from_sign_and_magnitude(negative, samples.number(high - Int(seed % 2), seed))
  target = a.mul(b).to_integer().add(gap).magnitude
  found = shortfall(target.shl(70), -70, a, b, low, high)
  expect found.shl(low).sub(gap).magnitude.compare(Nat.from_u64(3).shl(low)) < 0
}
