import ../test/helpers/plain
import ../test/helpers/samples

test "a short number's cube root is the plain one" (limbs: List<u64>) {
  n = Nat.from_limbs(limbs.first_items(16)).add(samples.one)
  expect cbrt(n) == plain.root(n, 3)
}

test "numbers of every length up to twelve limbs have the plain root" {
  for bits in 1..=768 {
    n = samples.number(bits, u64(bits))
    expect cbrt(n) == plain.root(n, 3)
  }
}

fn expect_step_at(root: Nat) {
  below = samples.before(root)
  largest_remainder = root.mul(below).mul(Nat.from_u64(3))
  expect cbrt(root.pow(3)) == (root, Nat.zero())
  expect cbrt(samples.before(root.pow(3))) == (below, largest_remainder)
}

test "the root steps up exactly at a cube" (bits: u8, seed: u64) {
  expect_step_at(samples.number(2 + 2 * Int(bits), seed))
}

test "the root steps up exactly at and beside a power of two, at every scale" {
  for bits in 2..=260 {
    for root in samples.around(samples.one.shl(bits)) { expect_step_at(root) }
  }
}
