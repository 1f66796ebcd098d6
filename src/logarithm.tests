import ../test/helpers/plain
import ../test/helpers/samples

test "a logarithm is the plain one" (size: u8, base_size: u8, seed: u64) {
  n = samples.number(1 + 4 * Int(size), seed)
  base = samples.number(2 + Int(base_size), ~seed)
  expect log(n, base) == plain.log(n, base)
}

test "a logarithm steps up exactly at a power" (base_size: u8, choice: u8, seed: u64) {
  base = samples.number(2 + Int(base_size), seed)
  exponent = 1 + Int(choice) % 50
  raised = base.pow(exponent)
  expect log(raised, base) == exponent
  expect log(samples.before(raised), base) == exponent - 1
}

test "a number on either side of a power is placed right, at every distance from it" {
  base = Nat.from_u64(each(3, 10, u64.max_value()))
  raised = base.pow(200)
  for closeness in 2..=70 {
    gap = raised.shr(closeness)
    expect log(raised.add(gap), base) == 200
    expect log(raised.checked_sub(gap) else panic("the gap is smaller"), base) == 199
  }
}

test "every base with a table entry steps up exactly at its powers" {
  for small in 2..=257 {
    base = Nat.from_u64(u64(small))
    for exponent in 1..=25 {
      expect log(base.pow(exponent), base) == exponent
      expect log(samples.before(base.pow(exponent)), base) == exponent - 1
    }
  }
}

test "a guess that is off either way still gives the plain logarithm" (
  size: u8,
  base_size: u8,
  guess: u8,
  seed: u64,
) {
  n = samples.number(1 + 2 * Int(size), seed)
  base = samples.number(2 + Int(base_size) / 4, ~seed)
  expect log_near(n, base, guess % 32) == plain.log(n, base)
}
