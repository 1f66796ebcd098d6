import big { Nat }
import ./primes
import ../tests/samples

test "a power's degree is never ruled out, however long its root is" (
  size: u8,
  choice: u8,
  seed: u64,
) {
  degree = 2 + Int(choice)
  for bits in [2 + Int(size) % 50, longest_bits, longest_bits + 1] {
    top = leading.of(samples.number(bits, seed).pow(degree))
    expect first_possible(top, [degree], degree) == 0
    expect first_possible(top, [degree], degree - 1) is none
  }
}

test "only a power's own degree is left, wherever it is in the list" {
  degrees = primes.up_to(160)[10..]
  for at, degree in degrees {
    expect first_possible(leading.of(Nat.from_u64(101).pow(degree)), degrees, 160) == at
  }
}
