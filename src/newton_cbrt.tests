import ../test/helpers/plain
import ../test/helpers/samples

test "several Newton steps give the plain root" (size: u8, seed: u64) {
  n = samples.number(440 + 5 * Int(size), seed)
  expect by_steps(n, 7) == plain.root(n, 3)
}

test "the root steps up exactly at a cube" (size: u8, seed: u64) {
  root = samples.number(140 + 4 * Int(size), seed)
  below = samples.before(root)
  expect by_steps(root.pow(3), 7) == (root, Nat.zero())
  expect by_steps(samples.before(root.pow(3)), 7) == (below, root.mul(below).mul(three))
}
