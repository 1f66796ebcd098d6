import ./test/helpers/samples

fn int(n: Int) -> Integer { Integer.from_int(n) }

test "a negative number's root is rounded down" {
  expect root(int(-9), 3) == Root { root: int(-3), remainder: Nat.from_u64(18) }
  expect root(int(-8), 3) == Root { root: int(-2), remainder: Nat.zero() }
  expect root(int(9), 3) == Root { root: int(2), remainder: samples.one }
  expect root(int(-1), Int.max_value()) == Root { root: int(-1), remainder: Nat.zero() }
}

test "a negative number has no even root" {
  expect root(int(-4), 2) fails EvenRootOfNegative {}
  expect exact_root(int(-4), 2) is none
  expect "{EvenRootOfNegative {}}" == "a negative number has no even root"
}

// The root would be -2, and the remainder 2^degree - 5.
test "a root whose remainder wouldn't fit in memory is refused" {
  expect root(int(-5), each(Int.max_value(), 1_000_000_000_001)) fails RemainderTooLong { .. }
  expect "{RemainderTooLong { max_extra_bits: 9 }}"
    == "the remainder would be longer than the number by more than max_extra_bits (9)"
}

test "the default allowance ends at a remainder that's 2^27 bits longer than the number" {
  degree = (1 << 27) + 3
  remainder = int(1).shl(degree).sub_int(5).magnitude
  expect root(int(-5), degree) == Root { root: int(-2), remainder }
  expect root(int(-5), degree + 1) fails EvenRootOfNegative {}
  expect root(int(-5), degree + 2) fails RemainderTooLong { max_extra_bits: 134_217_728 }
}

test "a root is refused just when its remainder is past the limit" (
  size: u8,
  choice: u8,
  seed: u64,
) {
  magnitude = samples.number(2 + Int(size), seed)
  n = Integer.from_sign_and_magnitude(true, magnitude)
  degree = (magnitude.bit_length() + 1 + Int(choice)) | 1
  remainder = n.sub(int(-2).pow(degree)).magnitude
  extra = remainder.bit_length() - magnitude.bit_length()
  expect root(n, degree, max_extra_bits: extra) == Root { root: int(-2), remainder }
  expect root(n, degree, max_extra_bits: extra - 1) fails RemainderTooLong { .. }
}

test "an odd root's power is at most the number, and the next is more" (
  size: u8,
  choice: u8,
  negative: Bool,
  seed: u64,
) {
  n = Integer.from_sign_and_magnitude(negative, samples.number(2 * Int(size), seed))
  degree = 1 + 2 * (Int(choice) % 20)
  found = root(n, degree)
  expect found.root.pow(degree).add(found.remainder.to_integer()) == n
  expect found.root.add_int(1).pow(degree).compare(n) > 0
  expect exact_root(found.root.pow(degree), degree) == found.root
}

test "a negative power has its largest odd exponent" {
  expect perfect_power(int(-64)) == Power { base: int(-4), exponent: 3 }
  expect perfect_power(int(64)) == Power { base: int(2), exponent: 6 }
  expect perfect_power(int(7).pow(60).neg()) == Power { base: int(-2401), exponent: 15 }
  expect perfect_power(int(-16)) is none
  expect perfect_power(int(-1)) == Power { base: int(-1), exponent: 3 }
  expect perfect_power(int(0)) == Power { base: int(0), exponent: 2 }
}

// The powers are listed by multiplying, so this takes no root at all.
test "every small integer is a power just when some base gives it, with the largest exponent" {
  limit = 2200
  var largest = Map<Int, Power>()
  for exponent in 2..=11 {
    for base in -47..=47 {
      raised = base.pow(exponent)
      if 1 < raised.abs() <= limit { largest[raised] = Power { base: int(base), exponent } }
    }
  }

  for n in -limit..=limit {
    if n.abs() > 1 { expect perfect_power(int(n)) == largest.get(n) }
  }
}
