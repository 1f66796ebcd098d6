// Runs each call on fractions with parts of about a million bits, and takes roots to a million
// places and shortens them. Each answer is checked against its definition.

import big { Integer, Nat }
import random
import introot/fraction { Fraction, Power }
import ./helpers/checks { check, check_within, time_to_multiply }
import ./helpers/samples { one, over, random_number }

const bits = 1 << 20
const ten = Nat.from_u64(10)

// Shortening may take as long as this many products of the count's length. With a million places,
// that's under a second on the README's machine.
const most_shortening_products = 80

// Checks that the root is less than half a place from the count, and on the side that's reported.
fn check_nearest(x: Fraction, degree: Size, places: Size) {
  found = fraction.root(x, degree, :decimal(places), :half_even)
  target = x.numerator.mul(ten.pow(places * degree).to_integer()).shl(degree)
  denominator = x.denominator.to_integer()
  orders = [-1, 0, 1].map(offset => {
    halves = found.count.shl(1).add_int(offset)
    halves.pow(degree).mul(denominator).compare(target)
  })

  check(orders[0] < 0 and orders[2] > 0, "root of degree {degree}")
  check(found.side == fraction.Side.all[orders[1] + 1], "side of a root of degree {degree}")
}

// Checks that shortening gives what taking the root to fewer places does, under a CPU limit.
fn check_shortened(x: Fraction, degree: Size, places: Size) {
  long = fraction.root(x, degree, :decimal(places), :ceiling)
  limit = time_to_multiply(long.count.magnitude.bit_length()) * most_shortening_products
  for fewer in [0, 6, places / 2, places - 1] {
    expected = fraction.root(x, degree, :decimal(fewer), :half_even)
    check_within("{fewer} places", limit, () => long.shortened(fewer, :half_even) == expected)
  }
}

fn check_power(edit rng: random.Rng, exponent: Size) {
  // 1009 divides the denominator just once, so it's no power itself. One more shares no factor.
  bottom = random_number(edit rng, bits / 2 / exponent)
    .mul(Nat.from_u64(1009 * 1009))
    .add(Nat.from_u64(1009))
  base = over(bottom.add(one), bottom)
  factor = random_number(edit rng, bits / 2)
  x = over(bottom.add(one).pow(exponent).mul(factor), bottom.pow(exponent).mul(factor))
  check(fraction.exact_root(x, exponent) == base, "exact root of degree {exponent}")
  check(fraction.perfect_power(x) == Power { base, exponent }, "exponent {exponent}")
}

fn check_logarithms(edit rng: random.Rng) {
  exponent = 150_000
  factor = random_number(edit rng, bits / 2)
  raised = ten.pow(exponent).mul(factor)
  check(fraction.log(over(raised, factor), ten) == exponent, "logarithm of a power")
  check(fraction.log(over(raised, factor.add(one)), ten) == exponent - 1, "logarithm below it")
  check(fraction.log(over(factor, raised), ten) == -exponent, "logarithm of an inverse power")
  check(fraction.log(over(factor, raised.add(one)), ten) == -exponent - 1, "logarithm below that")
}

fn main() {
  var rng = random.new(1)
  two = Fraction(2, 1)
  check_nearest(two, 2, 1_000_000)
  check_nearest(Fraction(105, 100), 12, 30_000)
  check_nearest(Fraction(-1, 5), 100_001, 3)
  check_nearest(over(random_number(edit rng, bits), random_number(edit rng, bits / 2)), 7, 1000)

  text = fraction.root(two, 2, :decimal(1_000_000), :floor).decimal() else panic("it's decimal")
  check(text.size == 1_000_002 and text.starts_with("1.41421356237309504880"), "a million places")

  check_shortened(two, 2, 1_000_000)
  check_shortened(Fraction(-5, 2), 1, 1_000_000)

  for exponent in [6, 10_007] { check_power(edit rng, exponent) }
  check_logarithms(edit rng)
}
