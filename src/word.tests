import big { Nat }
import ../tests/plain

test root {
  0, 2                     => (0, 0)
  1, 2                     => (1, 0)
  26, 3                    => (2, 18)
  27, 3                    => (3, 0)
  0xffff_ffff_ffff_ffff, 2 => (0xffff_ffff, 0x1_ffff_fffe)
  1 << 63, 63              => (2, 0)
  1 << 63, 64              => (1, 0x7fff_ffff_ffff_ffff)
  5, Int.max_value()       => (1, 4)
}

fn as_nats(pair: (u64, u64)) -> (Nat, Nat) { (Nat.from_u64(pair.0), Nat.from_u64(pair.1)) }

test "a word's root is the plain one" (n: u64, choice: u8) {
  degree = 2 + Int(choice) % 70
  expect as_nats(root(n, degree)) == plain.root(Nat.from_u64(n), degree)
}

test "the root steps up exactly at each of the largest and smallest powers in a word" {
  for degree in 2..64 {
    (largest, _) = root(u64.max_value(), degree)
    for offset in 0..min(Int(largest) - 1, 20) {
      for base in [2 + u64(offset), largest - u64(offset)] {
        expect root(base.pow(degree), degree) == (base, 0)
        expect root(base.pow(degree) - 1, degree).0 == base - 1
      }
    }
  }
}

test "the square root of two words is the plain one" (bits: u64, low: u64) {
  high = max(bits >> 2, 1)
  expect as_nats(wide_sqrt(high, low)) == plain.root(Nat.from_limbs([low, high]), 2)
}

test "the square root of two words is right at the ends of its range" {
  high: u64 = each(1, 2, 1 << 60, (1 << 62) - 1)
  low: u64 = each(0, 1, u64.max_value())
  expect as_nats(wide_sqrt(high, low)) == plain.root(Nat.from_limbs([low, high]), 2)
}
