import ../test/helpers/samples

test "each range in the table is one unit wide, and holds the float's logarithm" {
  for n in 1..=1 << table_bits {
    Range { low, high } = small_logs.at(n)
    expect high == low + 1 and F64(low) <= F64(n).log2() * F64(scale) < F64(high)
  }
}

test "a longer number's range is under 1/80 wide" (size: u8, seed: u64) {
  n = samples.number(1 + 3 * Int(size), seed)
  Range { low, high } = of(n).range
  expect low / scale == n.bit_length() - 1 and high - low < scale / 80
  if n.to_u64() is some(small) { expect of_word(small).range == of(n).range }
}
