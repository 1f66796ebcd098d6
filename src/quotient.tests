import ../test/helpers/samples

// Checks the promise exactly: five times the error in `found * divisor` is below six divisors.
fn is_near(found: Nat, n: Nat, shift: Size, divisor: Nat) -> Bool {
  error = found.mul(divisor).to_integer().sub(n.shl(shift).to_integer()).magnitude
  error.mul(Nat.from_u64(5)).compare(divisor.mul(Nat.from_u64(6))) < 0
}

test "a quotient is within its promised error" (size: u8, less: u8, shift: u16, seed: u64) {
  divisor = samples.number(300 + 8 * Int(size), seed)
  moved = Int(shift) % divisor.bit_length()
  n = samples.number(max(2 * divisor.bit_length() - moved - Int(less), 0), ~seed)
  expect is_near(of(n, moved, divisor, 64), n, moved, divisor)
}

test "a quotient is within its promised error beside powers of two" {
  for divisor in samples.around(samples.one.shl(each(640, 1001))) {
    for n in samples.around(samples.one.shl(600)) {
      expect is_near(of(n, 630, divisor, 64), n, 630, divisor)
    }
  }
}

test "a quotient is within its promised error when its products are long" {
  divisor = samples.number(34_000, each(1, 2, 3))
  n = samples.number(34_000, 4)
  expect is_near(of(n, 33_000, divisor), n, 33_000, divisor)
}
