import ../test/helpers/plain
import ../test/helpers/samples

test "a short number's square root is the plain one" (limbs: List<u64>) {
  n = Nat.from_limbs(limbs.first_items(12))
  expect sqrt(n) == plain.root(n, 2)
}

test "numbers of every length up to eleven limbs have the plain root" {
  for bits in 0..=704 {
    n = samples.number(bits, u64(bits))
    expect sqrt(n) == plain.root(n, 2)
  }
}

test "the root steps up exactly at a square" (bits: u8, seed: u64) {
  root = samples.number(1 + 3 * Int(bits), seed)
  below = samples.before(root)
  expect sqrt(root.pow(2)) == (root, Nat.zero())
  expect sqrt(samples.before(root.pow(2))) == (below, below.shl(1))
}

test "a number of all ones has the largest remainder, at every scale" {
  for bits in 1..=200 {
    root = samples.before(samples.one.shl(bits))
    expect sqrt(samples.before(samples.one.shl(2 * bits))) == (root, root.shl(1))
  }
}
