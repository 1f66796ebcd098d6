import ../tests/plain
import ../tests/samples

test "short numbers get the plain roots too" (size: u8, seed: u64) {
  n = samples.number(4 + 3 * Int(size), seed)
  expect sqrt(n) == plain.root(n, 2)
  expect cbrt(n) == plain.root(n, 3)
}

test "a long root steps up exactly at a power" {
  root = samples.number(each(6500, 7600, 9000), each(1, 2, 3))
  below = samples.before(root)
  expect sqrt(root.pow(2)) == (root, Nat.zero())
  expect sqrt(root.pow(2).add(samples.one)) == (root, samples.one)
  expect sqrt(samples.before(root.pow(2))) == (below, below.shl(1))
  expect cbrt(root.pow(3)) == (root, Nat.zero())
  expect cbrt(root.pow(3).add(samples.one)) == (root, samples.one)
  expect cbrt(samples.before(root.pow(3))) == (below, root.mul(below).mul(Nat.from_u64(3)))
}
