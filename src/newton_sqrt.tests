import ../test/helpers/plain
import ../test/helpers/samples

test "several Newton steps give the plain root" (size: u8, seed: u64) {
  n = samples.number(250 + 4 * Int(size), seed)
  expect by_steps(n, 4) == plain.root(n, 2)
}

test "the root steps up exactly at a square" (size: u8, seed: u64) {
  root = samples.number(120 + 5 * Int(size), seed)
  below = samples.before(root)
  expect by_steps(root.pow(2), 4) == (root, Nat.zero())
  expect by_steps(samples.before(root.pow(2)), 4) == (below, below.shl(1))
}
