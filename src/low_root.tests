import ./primes
import ../test/helpers/samples

test "the table gives the low word of any power of 5" (exponent: u64) {
  expect powers.of(exponent) == word.wrapping_power(5, Int(exponent % (1 << 62)))
}

// `of` panics if the exponent that it finds doesn't give the word back.
test "every odd word has its exponent" (bits: u64) {
  for shift in 0..64 {
    for odd in [(bits <<% shift) | 1, ~(bits <<% shift) | 1] {
      expect of(Nat.from_u64(odd)).allows(1)
    }
  }
}

test "a power's degree is never ruled out, however long its root is" (
  size: u8,
  choice: u8,
  seed: u64,
) {
  degree = 1 + 2 * (Int(choice) / 2)
  for bits in [1 + Int(size) % 80, longest_bits, 63, 64] {
    expect of(samples.number(bits, seed).shl(1).add(samples.one).pow(degree)).allows(degree)
  }
}

test "only a power's own degree is left, wherever it is in the list" {
  degrees = primes.up_to(160)[10..]
  for degree in degrees {
    ending = of(Nat.from_u64(101).pow(degree))
    expect degrees.filter(each => ending.allows(each)) == [degree]
  }
}

// Such numbers are common in number theory, and every root of their low word is 1 or -1.
test "no degree is left for a number beside a power of two" {
  n = each(samples.one.shl(1000).add(samples.one), samples.before(samples.one.shl(1000)))
  expect not primes.up_to(1000)[7..].any(degree => of(n).allows(degree))
}
