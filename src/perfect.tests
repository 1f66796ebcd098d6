import ../test/helpers/plain
import ../test/helpers/samples

test "every small number gets the plain answer" {
  for small in 2..=2200 {
    n = Nat.from_u64(u64(small))
    expect largest_power(n, false) == plain.perfect_power(n)
  }
}

test "powers and their neighbors get the plain answer" (base: u16, choice: u8, is_odd_only: Bool) {
  for n in samples.around(Nat.from_u64(u64(base) + 3).pow(1 + Int(choice) % 18)) {
    expect largest_power(n, is_odd_only) == plain.perfect_power(n, is_odd_only)
  }
}

test "a long base's exponent is found whole" (size: u8, choice: u8, seed: u64) {
  // A number that 31 divides just once is no power itself.
  base = samples.number(Int(size) / 2, seed).mul(Nat.from_u64(31 * 31)).add(Nat.from_u64(31))
  exponent = 2 + Int(choice) % 100
  expect largest_power(base.pow(exponent), false) == (base, exponent)
}

test "the exponent's limit is never too tight, even for the smallest bases" {
  base = Nat.from_u64(each(2, 3, 5, 6, 7, 11, 12, 13, 17, 19, 23, 29, 31, 37, 45))
  for exponent in [2, 3, 64, 67, 360, 997, 1009, 1024] {
    expect largest_power(base.pow(exponent), false) == (base, exponent)
  }
}

test "factors of 2 don't decide the exponent alone" {
  n = Nat.from_u64(3).pow(90).shl(60)
  expect largest_power(n, false) == (Nat.from_u64(27 * 4), 30)
  expect largest_power(Nat.from_u64(3).pow(91).shl(60), false) is none
}

test "a base with no small factor is found, whether its low word or a table has to spot it" {
  base = Nat.from_u64(
    each(
      1009,
      4_294_967_311,
      1_099_511_627_689,
      1_099_511_627_791,
      (1 << 56) - 5,
      (1 << 56) + 81,
      (1 << 61) - 1,
    )
  )
  for exponent in [5, 7, 13, 35, 67, 101] {
    expect largest_power(base.pow(exponent), false) == (base, exponent)
    expect largest_power(base.pow(2 * exponent), true) == (base.pow(2), exponent)
    expect largest_power(base.pow(exponent).add(Nat.from_u64(2)), false) is none
  }
}

test "a long run of factors of 2 is set aside and put back" {
  expect largest_power(samples.one.shl(192), true) == (samples.one.shl(64), 3)
  expect largest_power(samples.one.shl(128), true) is none
  expect largest_power(Nat.from_u64(10).pow(97), false) == (Nat.from_u64(10), 97)
  expect largest_power(Nat.from_u64(9).shl(200), false) == (Nat.from_u64(3).shl(100), 2)
}
