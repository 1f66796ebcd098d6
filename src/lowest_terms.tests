import ../test/helpers/samples

test "a fraction loses just the factor that `big` finds" (sizes: (u8, u8, u8), seed: u64) {
  factor = samples.number(1 + Int(sizes.2), seed)
  numerator = samples.number(3 * Int(sizes.0), seed +% 1).mul(factor)
  denominator = samples.number(1 + 3 * Int(sizes.1), seed +% 2).mul(factor)
  common = numerator.gcd(denominator)
  (top, bottom) = of(numerator, denominator)
  expect top.mul(common) == numerator and bottom.mul(common) == denominator
  expect of(numerator, denominator, long_limbs: 0) == (top, bottom)
}

test "zero, equal parts and neighbors are reduced, though their leading bits decide nothing" {
  n = samples.number(each(1, 61, 62, 63, 64, 65, 300), 1)
  next = n.add(samples.one)
  long_limbs = each(0, shortest_long_limbs)
  expect of(Nat.zero(), n, long_limbs) == (Nat.zero(), samples.one)
  expect of(n, n, long_limbs) == (samples.one, samples.one)
  expect of(n, next, long_limbs) == (n, next)
}

// Every quotient is 1, so these take the most steps for their length.
test "neighboring Fibonacci numbers have no common factor" {
  var a = samples.one, b = samples.one
  for _ in 0..500 {
    (a, b) = (b, a.add(b))
    expect of(a.shl(3), b.shl(3)) == (a, b)
    expect of(a.shl(3), b.shl(3), long_limbs: 0) == (a, b)
  }
}
