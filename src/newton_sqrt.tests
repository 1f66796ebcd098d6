import ../tests/plain
import ../tests/samples

test "several Newton steps give the plain root" (size: u8, seed: u64) {
  n = samples.number(250 + 4 * Int(size), seed)
  expect sqrt(n, 256) == plain.root(n, 2)
}

test "the root steps up exactly at a square" (size: u8, seed: u64) {
  root = samples.number(120 + 5 * Int(size), seed)
  below = samples.before(root)
  expect sqrt(root.pow(2), 256) == (root, Nat.zero())
  expect sqrt(samples.before(root.pow(2)), 256) == (below, below.shl(1))
}

test "the root is right where the method changes, and beyond" {
  bits = each(
    longest_short_bits,
    longest_short_bits + 1,
    5 * longest_short_bits,
    shortest_estimated_bits,
  )
  n = samples.number(bits, each(1, 2, 3, 4))
  (root, remainder) = sqrt(n)
  expect root.pow(2).add(remainder) == n
  expect root.add(samples.one).pow(2).compare(n) > 0
}
