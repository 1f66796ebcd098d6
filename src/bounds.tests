import ../test/helpers/samples

test "a power is neither above nor below itself" (size: u8, exponent: u8, seed: u64) {
  base = samples.number(size, seed)
  raised = base.pow(exponent % 40)
  for kept in 1..=4 {
    expect not is_power_above(base, exponent % 40, raised, kept)
    expect not is_power_below(base, exponent % 40, raised, kept)
  }
}

test "three limbs tell a power from a number that shares its first 100 bits" (
  size: u8,
  choice: u8,
  seed: u64,
) {
  base = samples.number(110 + Int(size), seed)
  exponent = 1 + Int(choice) % 40
  raised = base.pow(exponent)
  expect is_power_below(base, exponent, raised.add(raised.shr(100)), 3)
  expect is_power_above(
    base,
    exponent,
    raised.checked_sub(raised.shr(100)) else panic("it's less"),
    3,
  )
}

test "rounding up carries into a new limb" {
  ones = samples.before(samples.one.shl(192))
  expect power_bound(ones, 1, 2, :up) == Bound { mantissa: samples.one.shl(128), shift: 1 }
}
