import big { Nat }
import ./fixed
import ../test/helpers/samples

// A product's error is doubled by each squaring after it, so in all it's about `exponent` times
// one.
fn expect_leading_limbs<size>(base: Nat, exponent: Int) {
  (found, shift) = of(fixed.from_nat<size>(base), exponent)
  expect found[size - 1] >> 63 == 1
  error = base.pow(exponent).shr(shift).checked_sub(fixed.to_nat(found))
  expect error is some(missing)
    and missing.compare(Nat.from_u64(u64(exponent) << (lost_bits + 1))) < 0
}

test "the leading limbs of a power are never too large, and barely too small" (
  choice: u8,
  seed: u64,
) {
  exponent = 1 + Int(choice) % 100
  expect_leading_limbs<2>(samples.number(128, seed), exponent)
  expect_leading_limbs<3>(samples.number(192, seed), exponent)
  expect_leading_limbs<4>(samples.number(256, seed), exponent)
  expect_leading_limbs<6>(samples.number(384, seed), exponent)
}

test "the top bit stays set for the smallest and largest bases" {
  smallest = samples.one.shl(255)
  for base in [smallest, smallest.add(samples.one), samples.before(smallest.shl(1))] {
    expect_leading_limbs<4>(base, each(2, 3, 64, 255))
  }
}
