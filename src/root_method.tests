import ../test/helpers/plain
import ../test/helpers/samples

test "an estimate gives short numbers their plain roots too" (size: u8, seed: u64) {
  n = samples.number(4 + 3 * Int(size), seed)
  expect by_estimate(n, 2) == plain.root(n, 2)
  expect by_estimate(n, 3) == plain.root(n, 3)
}

test "a long estimated root steps up exactly at a power" {
  root = samples.number(each(6500, 7600, 9000), each(1, 2, 3))
  below = samples.before(root)
  expect by_estimate(root.pow(2), 2) == (root, Nat.zero())
  expect by_estimate(root.pow(2).add(samples.one), 2) == (root, samples.one)
  expect by_estimate(samples.before(root.pow(2)), 2) == (below, below.shl(1))
  expect by_estimate(root.pow(3), 3) == (root, Nat.zero())
  expect by_estimate(root.pow(3).add(samples.one), 3) == (root, samples.one)
  expect by_estimate(samples.before(root.pow(3)), 3)
    == (below, root.mul(below).mul(Nat.from_u64(3)))
}

fn expect_root(n: Nat, degree: Size, found: (Nat, Nat)) {
  (root, remainder) = found
  expect root.pow(degree).add(remainder) == n
  expect root.add(samples.one).pow(degree).compare(n) > 0
}

const longest_short_bits = 64 * longest_short_limbs

test "a square root is right where the method changes, and beyond" {
  change = each(longest_short_bits + 1, 5 * longest_short_bits, shortest_estimated_sqrt_bits)
  n = samples.number(change - each(0, 1), each(1, 2, 3, 4))
  expect_root(n, 2, sqrt(n))
}

test "a cube root is right where the method changes" {
  change = each(longest_short_bits + 1, shortest_estimated_cbrt_bits)
  n = samples.number(change - each(0, 1), each(1, 2))
  expect_root(n, 3, cbrt(n))
}
