import big { Nat }
import ../test/helpers/samples

fn product(a: Nat, b: Nat) -> Nat {
  Nat.from_limbs(window(a.limbs, b.limbs, 0, a.limbs.size + b.limbs.size))
}

test "a product and a square are big's" (left: u8, right: u8, seed: u64) {
  a = samples.number(1 + 30 * Int(left), seed)
  b = samples.number(1 + 30 * Int(right), ~seed)
  expect product(a, b) == a.mul(b)
  expect product(a, a) == a.mul(a)
}

test "a window is within 2 of the product's limbs" (left: u8, right: u8, choice: u16, seed: u64) {
  a = samples.number(1 + 20 * Int(left), seed)
  b = samples.number(1 + 20 * Int(right), ~seed)
  total = a.limbs.size + b.limbs.size
  start = Int(choice) % total
  size = 1 + Int(choice) / 256 % (total - start)

  found = Nat.from_limbs(window(a.limbs, b.limbs, start, start + size))
  expected = a.mul(b).shr(64 * start).low_bits(64 * size)
  raised = found.add(samples.one.shl(64 * size)).add(Nat.from_u64(2))
  error = raised.checked_sub(expected) else panic("a window has only its own limbs")
  expect error.low_bits(64 * size).bit_length() <= 64 and error.low_limbs(1)[0] <= 4
}

// These have the largest balanced digits, all of one sign, which gives the largest coefficients.
test "a product is exact for the worst digits" {
  size = each(7, 100, 470)
  bits = shape_for(size, size, 2 * size).digit_bits
  ones = samples.before(samples.one.shl(64 * size / bits * bits))
  spaced = (ones.div_rem(samples.before(samples.one.shl(bits))) else panic("not zero")).quotient
  for n in [spaced.shl(bits - 1), spaced.mul(samples.before(samples.one.shl(bits - 1))), ones] {
    expect product(n, n) == n.mul(n)
    expect product(n, spaced.shl(bits - 1)) == n.mul(spaced.shl(bits - 1))
  }
}

test "longer factors get shorter digits" {
  expect [100, 16_000, 1 << 30].map(size => shape_for(size, size, 2 * size).digit_bits)
    == [15, 14, 4]
}
