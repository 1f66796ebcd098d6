import ../test/helpers/samples

// Checks the file's promise directly: the scaled root lies strictly between x - 2 and x + 2.
fn is_within_two(n: Nat, degree: Int, precision: Int) -> Bool {
  x = root_at(n, degree, precision)
  scale = (precision - root_bits(n, degree)) * degree
  target = n.shl(max(scale, 0))
  low = samples.before(samples.before(x)).pow(degree).shl(max(-scale, 0))
  high = x.add(Nat.from_u64(2)).pow(degree).shl(max(-scale, 0))
  low.compare(target) < 0 and target.compare(high) < 0
}

test "an estimate is within 2 at every precision" (size: u8, choice: u8, extra: u8, seed: u64) {
  degree = 2 + Int(choice) % 41
  n = samples.number(degree + 1 + 8 * Int(size), seed)
  expect is_within_two(n, degree, float_precision)
  expect is_within_two(n, degree, wide_precision)
  expect is_within_two(n, degree, 13 + Int(extra))
}

test "an estimate is within 2 beside a power of two, where the root's length changes" {
  degree = each(2, 3, 4, 7, 64, 255)
  for n in samples.around(samples.one.shl(degree * each(2, 38, 39, 64))) {
    for precision in [float_precision, float_precision + 1, 90, 96, 97, 200, 372, 373] {
      expect is_within_two(n, degree, precision)
    }
  }
}

test "the guess for an exact power is its root" (size: u8, choice: u8, seed: u64) {
  degree = 2 + Int(choice) % 41
  root = samples.number(2 + Int(size), seed)
  expect guess_root(root.pow(degree), degree) == root
}

test "a degree in the thousands loses no accuracy" {
  root = samples.number(each(38, 39, 70), 1)
  expect guess_root(root.pow(2003), 2003) == root
}
