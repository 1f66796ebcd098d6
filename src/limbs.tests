fn with_top(limbs: [u64], top: u64) -> Nat { Nat.from_limbs(copy limbs + [top]) }

test "adding a multiple carries, and subtracting it borrows the same" (
  pairs: List<(u64, u64)>,
  factor: u64,
) {
  before = pairs.map(pair => pair.0)
  other = pairs.map(pair => pair.1)
  product = Nat.from_limbs(other).mul(Nat.from_u64(factor))

  var total = copy before
  carry = add_multiple(edit total, other, factor)
  expect with_top(total, carry) == Nat.from_limbs(before).add(product)
  expect subtract_multiple(edit total, other, factor) == carry
  expect total == before
}

test "a word's carry and borrow run as far as they need to" (word: u64, ones: u8) {
  before = List.filled(1 + Int(ones) % 5, u64.max_value()) + [7]
  var total = copy before
  add_word(edit total, word)
  expect Nat.from_limbs(total) == Nat.from_limbs(before).add(Nat.from_u64(word))
  subtract_word(edit total, word)
  expect total == before
}

test "shifting in place agrees with a Nat's shift" (limbs: List<u64>, bits: u8) {
  expect into_shifted_nat(limbs, bits) == Nat.from_limbs(limbs).shr(bits)
}

test "a word can be read from any bit, even past the top" (limbs: List<u64>, start: u8) {
  n = Nat.from_limbs(limbs)
  expect word_at(n.limbs, start) == n.shr(start).low_bits(64).to_u64()
  expect word_at(n.limbs, -Int(start)) == n.shl(start).low_bits(64).to_u64()
}

test "the top limbs settle a comparison, unless it's close" {
  expect is_plainly_below([9, 14, 0], [9, 5], 3) and is_plainly_below([9, 14, 0, 0], [0, 5], 3)
  expect not is_plainly_below([0, 15, 0], [9, 5], 3) and not is_plainly_below([0, 0, 1], [9, 5], 3)
  expect not is_plainly_below([0, 0, 0, 1], [9, 5], 3)
}
