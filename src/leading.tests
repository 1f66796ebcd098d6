import ../test/helpers/samples

test "the leading bits are the first 64" (size: u8, seed: u64) {
  n = samples.number(1 + Int(size), seed)
  expect of(n).bits == n.bit_length()
  expect of(n).word == n.shl(64).shr(n.bit_length()).to_u64()
}

test "a logarithm is the standard library's, at both ends of every step" {
  for step in steps..2 * steps {
    for word in [u64(step) << 56, (u64(step) << 56) + ((1 << 56) - 2048)] {
      expected = (F64(word) * power_of_two(-63)).log2()
      expect (Leading { bits: 64, word }.log2_fraction() - expected).abs() < power_of_two(-52)
    }
  }
}

test "a rough cube root has 40 good bits, at both ends of every step" {
  for step in steps..2 * steps {
    for word in [u64(step) << 56, (u64(step) << 56) + ((1 << 56) - 1)] {
      top = Leading { bits: 64 + step % 3, word }
      expect (top.rough_cube_root() - top.root(3).0).abs() < power_of_two(-40)
    }
  }
}

// Checks the promise exactly, by raising the ends of the allowed range to the power.
fn is_within_error(n: Nat, degree: Int) -> Bool {
  (mantissa, exponent) = of(n).root(degree)
  scaled = u64(mantissa * power_of_two(62))
  error = u64(F64(scaled) * root_error)
  low = Nat.from_u64(scaled - error).shl(exponent).pow(degree)
  high = Nat.from_u64(scaled + error).shl(exponent).pow(degree)
  low.compare(n.shl(62 * degree)) < 0 and n.shl(62 * degree).compare(high) < 0
}

test "a root is within its promised error" (size: u8, choice: u8, seed: u64) {
  n = samples.number(1 + 3 * Int(size), seed)
  for degree in [2 + Int(choice) % 4, 2 + Int(choice) % 100] { expect is_within_error(n, degree) }
}

test "a root is within its promised error beside a power of two" {
  degree = each(2, 3, 7, 49)
  for n in samples.around(samples.one.shl(degree * each(1, 20, 70))) {
    expect is_within_error(n, degree)
  }
}
