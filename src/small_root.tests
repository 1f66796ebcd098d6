import ../test/helpers/plain
import ../test/helpers/samples

fn expect_plain_root(n: Nat, degree: Size) {
  if degree < n.bit_length() and can_take(n, degree) {
    expect root(n, degree) == plain.root(n, degree)
  }
}

test "a small root is the plain one" (size: u8, choice: u8, seed: u64) {
  n = samples.number(3 + 2 * Int(size), seed)
  for degree in [2 + Int(choice) % 16, 2 + 2 * Int(choice)] { expect_plain_root(n, degree) }
}

test "a small root steps up exactly at a power" (size: u8, choice: u8, seed: u64) {
  base = samples.number(2 + Int(size) % longest_root_bits, seed)
  degree = 2 + Int(choice) % (512 / base.bit_length())
  for n in samples.around(base.pow(degree)) { expect_plain_root(n, degree) }
}

test "the largest numbers have their root, though a guess's power may overflow the limbs" {
  bits = 64 * each(4, 8)
  for n in [
    samples.before(Nat.from_u64(0xffff_ffff).shl(bits - 32)),
    samples.before(samples.one.shl(bits)),
  ] {
    expect can_take(n, 16)
    for degree in [2, 8, 16, 32, 64, 128, 255, 256, 511] { expect_plain_root(n, degree) }
  }
}

test "only the root itself passes the check of a guess" (size: u8, choice: u8, seed: u64) {
  n = samples.number(20 + Int(size) * 490 / 255, seed)
  degree = 9 + Int(choice) % (n.bit_length() - 9)
  (found, remainder) = plain.root(n, degree)
  right = found.limbs[0]
  for guess in [1, max(right - 1, 1), right, right + 1, 2 * right, u64.max_value() - 1] {
    expect remainder_if_root(n, degree, guess) == if guess == right { remainder } else { none }
  }
}
