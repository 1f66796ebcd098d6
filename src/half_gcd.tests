import ../test/helpers/samples

// Takes Euclid's steps one at a time, and takes back the subtraction that passes the floor.
fn plain_halved(larger: Nat, smaller: Nat) -> (Nat, Nat) {
  floor = samples.one.shl(larger.bit_length() / 2 + 1)
  var a = larger, b = smaller
  while b.compare(floor) >= 0 {
    remainder = (a.div_rem(b) else panic("the floor is above zero")).remainder
    if remainder.compare(floor) < 0 { return (remainder.add(b), b) }
    (a, b) = (b, remainder)
  }

  (a, b)
}

fn expect_plain_steps(a: Nat, b: Nat) {
  (larger, smaller) = if a.compare(b) < 0 { (b, a) } else { (a, b) }
  expected = plain_halved(larger, smaller)
  if halved(larger, smaller) is some((upper, lower)) {
    expect (upper.value.magnitude, lower.value.magnitude) == expected and expected.0 != larger
    for sum in [upper, lower] {
      expect sum.weights.apply(larger.to_integer(), smaller.to_integer()) == sum.value
    }
  } else {
    expect expected == (larger, smaller)
  }
}

test "every pair of small numbers takes the plain steps" {
  for a in 0..70 {
    for b in 0..=a {
      expect_plain_steps(Nat.from_u64(u64(a)), Nat.from_u64(u64(b)))
    }
  }
}

test "numbers beside each change of method take the plain steps" (seed: u64) {
  for bits in [61, 62, 63, 64, 65, 124, 125, longest_short_bits, longest_short_bits + 1] {
    expect_plain_steps(samples.number(bits, seed), samples.number(bits, ~seed))
  }
}

test "long numbers of unequal lengths take the plain steps" (size: u8, less: u8, seed: u64) {
  bits = 20 * Int(size)
  smaller = samples.number(bits - bits * Int(less) / 400, ~seed)
  expect_plain_steps(samples.number(bits, seed), smaller)
}

test "quotients of any lengths, in any order, give the plain steps" (lengths: [u8; 24], seed: u64) {
  var a = samples.one, b = Nat.zero()
  for at, length in lengths {
    quotient = samples.number(1 + Int(length) * Int(length) / 64, seed +% u64(at))
    (a, b) = (a.mul(quotient).add(b), a)
  }

  expect_plain_steps(a, b)
}

test "the leading steps leave a positive pair that's a quarter shorter, or nearly equal" (
  size: u8,
  seed: u64,
) {
  bits = 300 + 20 * Int(size)
  larger = samples.number(bits, seed).to_integer()
  smaller = samples.number(bits - 1, ~seed).to_integer()
  (upper, lower) = leading_steps(larger.magnitude, smaller.magnitude) else return
  (a, b) = (upper.apply(larger, smaller), lower.apply(larger, smaller))
  expect a.sign() > 0 and b.sign() > 0
  expect a.sub(b).magnitude.bit_length() <= 3 * bits / 4 + 4
}
