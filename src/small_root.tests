import ../tests/plain
import ../tests/samples

fn expect_plain_root(n: Nat, degree: Size) {
  if degree < n.bit_length() and can_take(n, degree) {
    expect root(n, degree) == plain.root(n, degree)
  }
}

test "a small root is the plain one" (size: u8, choice: u8, seed: u64) {
  n = samples.number(3 + 2 * Int(size), seed)
  for degree in [2 + Int(choice) % 16, 2 + 2 * Int(choice)] { expect_plain_root(n, degree) }
}

test "a small root steps up exactly at a power" (size: u8, choice: u8, seed: u64) {
  base = samples.number(2 + Int(size) % longest_root_bits, seed)
  degree = 2 + Int(choice) % (512 / base.bit_length())
  for n in samples.around(base.pow(degree)) { expect_plain_root(n, degree) }
}

test "the largest numbers that are taken don't overflow their limbs" {
  bits = 64 * each(4, 8)
  n = samples.before(Nat.from_u64(0xffff_ffff).shl(bits - 32))
  expect can_take(n, 16) and not can_take(n.add(samples.one), 16)
  for degree in [2, 8, 16, 32, 64, 128, 255, 256, 511] { expect_plain_root(n, degree) }
}
