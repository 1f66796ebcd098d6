import ./primes
import ../test/helpers/plain
import ../test/helpers/samples

fn plain_exact_root(n: Nat, degree: Size) -> Nat? {
  (found, remainder) = plain.root(n, degree)
  if remainder.is_zero() { found } else { none }
}

test "a power is found, with or without factors of 2" (size: u8, choice: u8, twos: u8, seed: u64) {
  degree = 1 + Int(choice) % 80
  base = samples.number(Int(size) / 2, seed).shl(Int(twos) % 70)
  expect root(base.pow(degree), degree) == base
}

test "numbers near a power get the plain answer" (size: u8, choice: u8, seed: u64) {
  degree = 1 + Int(choice) % 80
  for n in samples.around(samples.number(1 + Int(size) / 16, seed).pow(degree)) {
    expect root(n, degree) == plain_exact_root(n, degree)
  }
}

test "every small number gets the plain answer" {
  for small in 0..=1100 {
    n = Nat.from_u64(u64(small))
    for degree in 1..=11 { expect root(n, degree) == plain_exact_root(n, degree) }
  }
}

// Adding a multiple of every modulus changes nothing that the cheap tests look at.
test "a number that passes every cheap test is still checked in full" {
  degree = each(2, 3, 15, 67)
  base = samples.one.shl(3000 / degree * 4).add(Nat.from_u64(12_345))
  var disguise = samples.one.shl(64)
  for prime in primes.up_to(2000) { disguise = disguise.mul(Nat.from_u64(u64(prime))) }

  n = base.pow(degree).add(disguise)
  expect tables.could_be_power(n, degree) and ends_like_root(base, degree, n, 0)
  expect root(n, degree) is none
}

test "a guess that is off either way still gives the plain answer" (
  size: u8,
  choice: u8,
  seed: u64,
) {
  degree = 2 + Int(choice) % 20
  base = samples.number(3 + Int(size) / 2, seed)
  for n in samples.around(base.pow(degree)) {
    for guess in samples.around(samples.before(base)) + [base.add(one), base.add(one).add(one)] {
      expect root_from_guess(n, degree, guess) == if n == base.pow(degree) { base } else { none }
    }
  }
}

// Otherwise a number that isn't a power would cost a whole root.
test "the estimate is shown to be the only candidate" (size: u8, choice: u8, seed: u64) {
  degree = 4 + Int(choice) % 70
  n = samples.number(degree + 1 + 30 * Int(size), seed)
  expect is_only_candidate(estimate.guess_root(n, degree), degree, n)
}
