import ../tests/plain
import ../tests/samples

test "every small number gets the plain answer" {
  for small in 2..=2200 {
    n = Nat.from_u64(u64(small))
    expect largest_power(n, false) == plain.perfect_power(n)
  }
}

test "powers and their neighbors get the plain answer" (base: u16, choice: u8, is_odd_only: Bool) {
  for n in samples.around(Nat.from_u64(u64(base) + 3).pow(1 + Int(choice) % 18)) {
    expect largest_power(n, is_odd_only) == plain.perfect_power(n, is_odd_only)
  }
}

test "a long base's exponent is found whole" (size: u8, choice: u8, seed: u64) {
  // A number that 31 divides just once is no power itself.
  base = samples.number(Int(size) / 2, seed).mul(Nat.from_u64(31 * 31)).add(Nat.from_u64(31))
  exponent = 2 + Int(choice) % 100
  expect largest_power(base.pow(exponent), false) == (base, exponent)
}

test "the exponent's limit is never too tight, even for the smallest bases" {
  base = Nat.from_u64(each(2, 3, 5, 6, 7, 11, 12, 13, 17, 19, 23, 29, 31, 37, 45))
  for exponent in [2, 3, 64, 67, 360, 997, 1009, 1024] {
    expect largest_power(base.pow(exponent), false) == (base, exponent)
  }
}

test "factors of 2 don't decide the exponent alone" {
  n = Nat.from_u64(3).pow(90).shl(60)
  expect largest_power(n, false) == (Nat.from_u64(27 * 4), 30)
  expect largest_power(Nat.from_u64(3).pow(91).shl(60), false) is none
}
