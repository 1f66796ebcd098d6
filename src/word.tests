import big { Nat }
import ../test/helpers/plain

fn as_nats(pair: (u64, u64)) -> (Nat, Nat) { (Nat.from_u64(pair.0), Nat.from_u64(pair.1)) }

test "a word's square root steps up exactly at a square" (bits: u32) {
  root = max(u64(bits), 1)
  expect sqrt(root * root) == (root, 0)
  expect sqrt(root * root - 1).0 == root - 1
  expect sqrt(root * root + 2 * root) == (root, 2 * root)
}

test "the square root of two words is the plain one" (bits: u64, low: u64) {
  high = max(bits >> 2, 1)
  expect as_nats(wide_sqrt(high, low)) == plain.root(Nat.from_limbs([low, high]), 2)
}

test "the square root of two words is right at the ends of its range" {
  high: u64 = each(1, 2, 1 << 60, (1 << 62) - 1)
  low: u64 = each(0, 1, u64.max_value())
  expect as_nats(wide_sqrt(high, low)) == plain.root(Nat.from_limbs([low, high]), 2)
}

test "a wrapping power is the low word of the whole one" (base: u64, exponent: u8) {
  expect wrapping_power(base, exponent) == Nat.from_u64(base).pow(exponent).low_limbs(1)[0]
}

test "every odd word has its inverse" (bits: u64) {
  for low in 0..128 {
    odd = (bits <<% 8) | u64(2 * low + 1)
    expect odd *% inverse(odd) == 1
  }
}
