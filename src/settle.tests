import ../test/helpers/plain
import ../test/helpers/samples

test "a guess that is off either way still gives the plain root" (size: u8, choice: u8, seed: u64) {
  degree = 1 + Int(choice) % 12
  for n in samples.around(samples.number(1 + Int(size) / 4, seed).pow(degree)) {
    expected = plain.root(n, degree)
    for guess in samples.around(expected.0.add(samples.one)) {
      expect root_near(n, degree, guess) == expected
    }

    if expected.0.checked_sub(Nat.from_u64(2)) is some(low) {
      expect root_near(n, degree, low) == expected
    }
  }
}

test "the leading bits rule out the next integer, even for a remainder that nearly reaches it" {
  root = samples.number(200, u64(each(0..20)))
  raised = root.pow(5)
  gap = root.add(samples.one).pow(5).checked_sub(raised) else panic("powers grow")
  expect is_below_tangent(root, 5, raised, gap.mul(Nat.from_u64(1023)).shr(10))
  expect not is_below_tangent(root, 5, raised, gap)
}
