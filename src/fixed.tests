import ../test/helpers/samples

test "a number survives the trip through an array" (size: u8, seed: u64) {
  n = samples.number(1 + Int(size), seed)
  expect to_nat(from_nat<4>(n)) == n
}

test "shifts are a Nat's" (choice: u8, seed: u64) {
  bits = Int(choice) % 192
  n = samples.number(64 * 6 - Int(seed % 64) - bits, seed)
  shifted = shifted_up<6>(n, bits)
  expect to_nat(shifted) == n.shl(bits)
  expect shifted_down<6>(shifted, bits) == n
  expect shifted_down<4>(shifted, 191 - bits) == n.shl(bits).low_bits(256).shr(191 - bits)
}

test "products and differences are a Nat's" (a: [u64; 3], b: [u64; 3]) {
  expect to_nat(product(a, b)) == to_nat(a).mul(to_nat(b))

  var total = copy a
  borrow = subtract(edit total, b)
  expect to_nat(total).add(to_nat(b)) == to_nat(a).add(Nat.from_u64(borrow).shl(192))
}

test "a power that fits is a Nat's" (bits: u64, choice: u8) {
  base = max(bits >> (choice % 64), 2)
  for exponent in [0, 1, Int(choice) % (512 / base.bit_width()), 512 / base.bit_width()] {
    raised = power_in_eight(base, exponent)
    expect raised.spill == 0 and to_nat(raised.limbs) == Nat.from_u64(base).pow(exponent)
  }
}

test "a power spills just when it doesn't fit" {
  expect power_in_four(2, 255).spill == 0 and power_in_four(4, 128).spill != 0
  expect power_in_eight(3, 323).spill == 0 and power_in_eight(3, 324).spill != 0
  expect power_in_eight(1 << 63, 511).spill != 0
}
