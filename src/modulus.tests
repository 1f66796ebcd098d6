fn plain_remainder(n: Nat, value: u64) -> u64? {
  (try n.div_rem(Nat.from_u64(value))).remainder.to_u64()
}

test "a remainder is the one that long division gives" (limbs: List<u64>, bits: u64) {
  value = max(bits % limit, 2)
  n = Nat.from_limbs(limbs)
  expect Modulus(value).remainder_of(n) == plain_remainder(n, value)
}

test "full limbs and the largest moduli don't overflow a block's total" {
  n = Nat.from_limbs(List.filled(each(0..=25), u64.max_value()))
  for value in [2, limit - 1, limit - 12_345_678_901, limit / 3 * 2] {
    expect Modulus(value).remainder_of(n) == plain_remainder(n, value)
  }
}

test "moduli are split into runs whose products stay below the limit" {
  runs = runs_within_limit([1 << 20, 1 << 30, 1 << 10, 7])
  expect runs.map(run => (run.start, run.end, run.product.value)) == [(0, 2, 1 << 50), (2, 4, 7168)]
}
