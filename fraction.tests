import ./test/helpers/plain
import ./test/helpers/samples

const to_nearest: List<Round> = [:half_up, :half_down, :half_even]

fn Root.is_at(self, count: Int, side: Side) -> Bool {
  @count == Integer.from_int(count) and @side == side
}

fn Root.reads(self, text: Str, side: Side) -> Bool { @decimal() == text and @side == side }

fn of_parts(negative: Bool, magnitude: Nat, denominator: Nat) -> Fraction {
  Fraction { numerator: Integer.from_sign_and_magnitude(negative, magnitude), denominator }
}

fn whole(n: Integer) -> Fraction { Fraction { numerator: n, denominator: samples.one } }

// Returns an exact root as a caller would rebuild it from storage.
fn stored(count: Int, places: PlaceCount) -> Root {
  Root { count: Integer.from_int(count), places: :decimal(places), side: :equal }
}

// Returns the same value in other terms.
fn Fraction.expanded(self, factor: Nat) -> Fraction {
  of_parts(@numerator.negative, @numerator.magnitude.mul(factor), @denominator.mul(factor))
}

fn plain_root(x: Fraction, degree: Size, places: Places, rounding: Round) -> Root {
  scale = match places {
    :decimal(count) => Nat.from_u64(10).pow(count)
    :binary(count) => samples.one.shl(count)
  }

  (count, order) = plain.rounded_root(x.numerator, x.denominator, degree, scale, rounding)
  Root { count, places, side: Side.all[order + 1] }
}

fn expect_plain_roots(x: Fraction, degree: Size, places: Places, factor: Nat) {
  for rounding in Round.all {
    expected = plain_root(x, degree, places, rounding)
    expect root(x, degree, places, rounding) == expected
    expect root(x.expanded(factor), degree, places, rounding) == expected
  }
}

// Shortens to `fewer` places from each rounding to each, both at once and a place at a time.
fn expect_plain_shortening(x: Fraction, degree: Size, is_decimal: Bool, more: Size, fewer: Size) {
  long: Places = if is_decimal { :decimal(more) } else { :binary(more) }
  short: Places = if is_decimal { :decimal(fewer) } else { :binary(fewer) }
  answers = Round.all.map(first => root(x, degree, long, first))
  for rounding in Round.all {
    expected = plain_root(x, degree, short, rounding)
    for answer in answers { expect answer.shortened(fewer, rounding) == expected }

    var stepped = answers[Int(rounding)]
    for places in reverse fewer..more { stepped = stepped.shortened(places, rounding) }
    expect stepped == expected
  }
}

test "a root is a count of its last place" {
  expect root(Fraction(105, 100), 12, :decimal(12), each(to_nearest)).is_at(1004074123784, :above)
  expect root(Fraction(2, 1), 3, :binary(32), :floor).is_at(5411319704, :below)
  expect root(Fraction(18, 8), 2, :decimal(3), each(Round.all)).is_at(1500, :equal)
}

test "a tie goes the way that was asked" {
  expect root(Fraction(25, 16), 2, :decimal(1), :half_up).is_at(13, :above)
  expect root(Fraction(25, 16), 2, :decimal(1), each(:half_down, :half_even)).is_at(12, :below)
  expect root(Fraction(-343, 8), 3, :decimal(0), each(:half_up, :half_even)).is_at(-4, :below)
  expect root(Fraction(-343, 8), 3, :decimal(0), :half_down).is_at(-3, :above)
}

test "a negative root's floor is away from zero" {
  expect root(Fraction(-9, 1), 3, :decimal(0), :floor).is_at(-3, :below)
  expect root(Fraction(-9, 1), 3, :decimal(0), :down).is_at(-2, :above)
  expect root(Fraction(-1, 1_000_000_000), 3, :decimal(2), each(to_nearest)).is_at(0, :above)
  expect root(Fraction(-1, 1_000_000_000), 3, :decimal(2), :floor).is_at(-1, :below)
}

test "with no places, the largest degree is answered, and needs no allowance" {
  degree = Int.max_value()
  places: Places = each(:decimal(0), :binary(0))
  expect root(Fraction(-5, 1), degree, places, :floor, max_extra_bits: 0).is_at(-2, :below)
  expect root(Fraction(1, 5), degree, places, :floor).is_at(0, :below)
  for rounding in to_nearest {
    expect root(Fraction(-5, 1), degree, places, rounding).is_at(-1, :above)
    expect root(Fraction(1, 5), degree, places, rounding).is_at(1, :above)
  }
}

test "a root is refused just when its degree times its places' bits is past the allowance" {
  two = Fraction(2, 1)
  expect root(two, 2, :decimal(5), :floor, max_extra_bits: 40).is_at(141421, :below)
  expect root(two, 2, :decimal(5), :floor, max_extra_bits: 39) fails TooLong { max_extra_bits: 39 }
  expect root(two, 3, :binary(5), :floor, max_extra_bits: 15).is_at(40, :below)
  expect root(two, 3, :binary(5), :floor, max_extra_bits: 14) fails TooLong { max_extra_bits: 14 }
}

test "too many places are refused whatever the fraction" {
  x = Fraction(each(0, 1, 2), 1)
  most = Int.max_value()
  expect root(x, (1 << 25) + 1, :decimal(1), :floor) fails TooLong { .. }
  expect root(x, most, :decimal(1), :floor) fails TooLong { .. }
  expect root(x, most, :decimal(most), :floor) fails TooLong { .. }
  expect root(x, 1, :binary(most), :floor) fails TooLong { .. }
}

test "a root's refusals come in order: the denominator, the sign and then the length" {
  expect root(Fraction(-2, 0), 1 << 26, :decimal(1), :floor) fails ZeroDenominator {}
  expect root(Fraction(-2, 1), 1 << 26, :decimal(1), :floor) fails EvenRootOfNegative {}
  expect "{ZeroDenominator {}}" == "a fraction's denominator can't be zero"
  expect "{TooLong { max_extra_bits: 39 }}"
    == "the degree times the places' bits is more than max_extra_bits (39)"
}

// These degrees lie on both sides of the one from which no root is taken.
test "every small fraction's root is the plain one" {
  degree = each(1..=13)
  for numerator in (if degree % 2 == 0 { 0 } else { -33 })..=33 {
    for denominator in 1..=17 {
      x = Fraction(numerator, u64(denominator))
      expect_plain_roots(x, degree, :decimal(0), Nat.from_u64(6))
    }
  }
}

test "a long fraction's root is the plain one, in any terms" (
  sizes: (u8, u8, u8),
  choices: (u8, u8),
  negative: Bool,
  is_decimal: Bool,
  seed: u64,
) {
  degree = 1 + Int(choices.0) % 20
  count = Int(choices.1) % 30
  x = of_parts(
    negative and degree % 2 == 1,
    samples.number(sizes.0, seed),
    samples.number(1 + Int(sizes.1), seed +% 1),
  )
  places: Places = if is_decimal { :decimal(count) } else { :binary(count) }
  expect_plain_roots(x, degree, places, samples.number(1 + Int(sizes.2), seed +% 2))
}

test "a root at or barely beside a count or a tie is the plain one" (
  size: u8,
  choices: (u8, u8),
  negative: Bool,
  seed: u64,
) {
  degree = 1 + Int(choices.0) % 13
  count = Int(choices.1) % 5
  halves = samples.number(1 + Int(size) % 80, seed)
  fineness = samples.number(100, seed +% 1)
  denominator = Nat.from_u64(10).pow(count).shl(1).pow(degree).mul(fineness)
  for magnitude in samples.around(halves.pow(degree).mul(fineness)) {
    x = of_parts(negative and degree % 2 == 1, magnitude, denominator)
    expect_plain_roots(x, degree, :decimal(count), Nat.from_u64(3))
  }
}

test "a count may be longer than a word" {
  nearest = root(Fraction(2, 1), 2, :decimal(20), each(to_nearest))
  expect nearest.decimal() == "1.41421356237309504880" and nearest.side == :below
  ceiling = root(Fraction(2, 1), 2, :decimal(20), :ceiling)
  expect ceiling.decimal() == "1.41421356237309504881" and ceiling.side == :above
}

test "a root's text has a digit before the point, all its places, and no minus on zero" {
  expect root(Fraction(105, 100), 12, :decimal(12), :half_even).decimal() == "1.004074123784"
  expect root(Fraction(18, 8), 2, :decimal(3), :floor).decimal() == "1.500"
  expect root(Fraction(-1, 1_000_000_000), 3, :decimal(2), :half_even).decimal() == "0.00"
  expect root(Fraction(-1, 1_000_000_000), 3, :decimal(2), :floor).decimal() == "-0.01"
  expect root(Fraction(-1, 2), 1, :decimal(2), :floor).decimal() == "-0.50"
  expect root(Fraction(-2469, 2), 1, :decimal(1), :floor).decimal() == "-1234.5"
  expect root(Fraction(-9, 1), 3, :decimal(0), :floor).decimal() == "-3"
  expect root(Fraction(-1, 9), 3, :decimal(0), :ceiling).decimal() == "0"
}

test "a root's text is its count's whole part and then its places" (
  size: u8,
  choice: u8,
  negative: Bool,
  seed: u64,
) {
  places = 1 + Int(choice) % 90
  count = Integer.from_sign_and_magnitude(negative, samples.number(size, seed))
  parts = count.magnitude.div_rem(Nat.from_u64(10).pow(places)) else panic("a power isn't zero")
  sign = if count.sign() < 0 { "-" } else { "" }
  expect Root { count, places: :decimal(places), side: :equal }.decimal()
    == "{sign}{parts.quotient}.{parts.remainder.decimal().pad_start(places, '0')}"
}

test "a binary root has no text" {
  expect root(Fraction(2, 1), 2, :binary(each(0, 8)), :floor).decimal() is none
}

test "a stored root with too many places has no text" {
  expect stored(5, each(Int.max_value(), 1_000_000_000_000, (1 << 25) + 1)).decimal() is none
}

test "a stored root has its text with the most places that the allowance pays for" {
  most = 1 << 25
  zeros = "0".repeat(most - 1)
  expect stored(5, most).decimal() == "0.{zeros}5"
  expect stored(5, most + 1).decimal(max_extra_bits: (1 << 27) + 4) == "0.0{zeros}5"
}

test "a text needs 4 bits of allowance for each place, and none for its count" {
  expect stored(-5, 3).decimal(max_extra_bits: 12) == "-0.005"
  expect stored(-5, 3).decimal(max_extra_bits: 11) is none
  expect stored(-5, 0).decimal(max_extra_bits: 0) == "-5"
}

test "a long count needs no more allowance than its places do" {
  count = Integer.from_int(10).pow(100).neg()
  zeros = "0".repeat(99)
  expect Root { count, places: :decimal(0), side: :equal }.decimal(0) == "-1{zeros}0"

  tenths = Root { count, places: :decimal(1), side: :equal }
  expect tenths.decimal(max_extra_bits: 4) == "-1{zeros}.0"
  expect tenths.decimal(max_extra_bits: 3) is none
}

test "a root that's too long for a text has one once it's shortened" {
  long = root(Fraction(0, 1), 1, :decimal((1 << 25) + 1), :floor, max_extra_bits: (1 << 27) + 4)
  expect long.decimal() is none
  expect long.shortened(2, each(Round.all)).reads("0.00", :equal)
}

test "a root has its text under the allowance that it was taken with" {
  found = root(Fraction(2, 1), 2, :decimal(5), :floor, max_extra_bits: 40)
  expect found.decimal(max_extra_bits: 40) == "1.41421"
}

test "the text can be passed as a function of the root alone" {
  expect [stored(5, 1), stored(5, 1 << 40)].filter_map(Root.decimal) == ["0.5"]
}

test "the monthly rate is shortened for a statement" {
  monthly = root(Fraction(105, 100), 12, :decimal(12), :half_even)
  expect monthly.shortened(6, :half_even).is_at(1004074, :below)
  expect monthly.shortened(6, :half_even).reads("1.004074", :below)
  expect monthly.shortened(6, :ceiling).reads("1.004075", :above)
  expect monthly.shortened(4, :half_even).reads("1.0041", :above)
}

test "a shortened root can be shortened again, in another rounding" {
  shorter = root(Fraction(2, 1), 2, :decimal(20), :floor).shortened(10, :half_even)
  expect shorter.reads("1.4142135624", :above)
  expect shorter.shortened(3, :floor).reads("1.414", :below)
  expect shorter.shortened(0, :up).reads("2", :above)
  expect shorter.shortened(3, :floor).shortened(0, :up).reads("2", :above)
}

test "a negative root is shortened away from zero by floor, and has no minus on zero" {
  long = root(Fraction(-9, 1), 3, :decimal(6), :half_even)
  expect long.decimal() == "-2.080084"
  expect long.shortened(3, :floor).reads("-2.081", :below)
  expect long.shortened(3, :down).reads("-2.080", :above)

  tiny = root(Fraction(-1, 1_000_000_000), 3, :decimal(3), :half_even)
  expect tiny.decimal() == "-0.001"
  expect tiny.shortened(2, :half_even).reads("0.00", :above)
  expect tiny.shortened(2, :floor).reads("-0.01", :below)
}

test "a shortened exact root stays exact, or ties the way that was asked" {
  long = root(Fraction(25, 16), 2, :decimal(4), :half_even)
  expect long.decimal() == "1.2500"
  expect long.shortened(2, each(Round.all)).reads("1.25", :equal)
  expect long.shortened(1, :half_up).reads("1.3", :above)
  expect long.shortened(1, each(:half_down, :half_even)).reads("1.2", :below)
}

test "shortening may carry into a new digit" {
  long = root(Fraction(9999, 100), 2, :decimal(6), :half_even)
  expect long.shortened(2, :half_even).reads("10.00", :above)
  expect long.shortened(2, :floor).reads("9.99", :below)
}

test "a shortened binary root stays binary" {
  long = root(Fraction(2, 1), 3, :binary(32), :floor)
  for (rounding, count, side) in [(Round.half_even, 323, Side.above), (:floor, 322, :below)] {
    shorter = long.shortened(8, rounding)
    expect shorter.is_at(count, side) and shorter.places == :binary(8) and shorter.decimal() is none
  }
}

test "shortening is refused unless the places are fewer" {
  monthly = root(Fraction(105, 100), 12, :decimal(12), :half_even)
  expect monthly.shortened(each(12, 13, Int.max_value()), :floor) fails NotShorter { places: 12 }

  bare = root(Fraction(2, 1), 2, each(:decimal(0), :binary(0)), :floor)
  expect bare.shortened(0, :floor) fails NotShorter { places: 0 }
  expect "{NotShorter { places: 12 }}"
    == "a root can only be shortened to fewer places than it has (12)"
}

test "a longer answer that only looks like a tie, or exact, isn't rounded twice" {
  under_tie = root(Fraction(1249, 1000), 1, :decimal(2), :half_even)
  expect under_tie.reads("1.25", :above)
  expect under_tie.shortened(1, :half_up).reads("1.2", :below)

  over_tie = root(Fraction(1251, 1000), 1, :decimal(2), :half_even)
  expect over_tie.reads("1.25", :below)
  expect over_tie.shortened(1, :half_even).reads("1.3", :above)

  under_two = root(Fraction(1999, 1000), 1, :decimal(2), :half_even)
  expect under_two.reads("2.00", :above)
  expect under_two.shortened(1, :floor).reads("1.9", :below)
  expect under_two.shortened(1, :ceiling).reads("2.0", :above)

  under_zero = root(Fraction(-1, 1000), 1, :decimal(2), :half_even)
  expect under_zero.reads("0.00", :above)
  expect under_zero.shortened(1, :up).reads("-0.1", :below)
}

test "a rebuilt root's side decides what looks like a tie" {
  rebuilt = Root { count: Integer.from_int(5), places: :binary(2), side: each(Side.all) }
  shorter = rebuilt.shortened(1, :half_even)
  expect if rebuilt.side is :below { shorter.is_at(3, :above) } else { shorter.is_at(2, :below) }
}

// With the degree 1, these lie on every quarter of the longer place, on both sides of 0.
test "every small fraction's shortened root is the plain one" {
  degree = each(1..=3)
  for numerator in (if degree == 2 { 0 } else { -84 })..=84 {
    expect_plain_shortening(Fraction(numerator, 40), degree, is_decimal: true, more: 1, fewer: 0)
    expect_plain_shortening(Fraction(numerator, 32), degree, is_decimal: false, more: 3, fewer: 0)
  }
}

test "a shortened root at or barely beside a count or a tie is the plain one" (
  size: u8,
  choices: (u8, u8, u8),
  negative: Bool,
  is_decimal: Bool,
  seed: u64,
) {
  degree = 1 + Int(choices.0) % 5
  fewer = Int(choices.1) % 5
  more = fewer + 1 + Int(choices.2) % 25
  halves = samples.number(1 + Int(size) % 80, seed)
  fineness = samples.number(1 + Int(size) % 127, seed +% 1)
  radix = Nat.from_u64(if is_decimal { 10 } else { 2 })
  denominator = radix.pow(fewer).shl(1).pow(degree).mul(fineness)
  for magnitude in samples.around(halves.pow(degree).mul(fineness)) {
    x = of_parts(negative and degree % 2 == 1, magnitude, denominator)
    expect_plain_shortening(x, degree, is_decimal, more, fewer)
  }
}

test "a short count is shortened from any number of places" {
  zero = root(Fraction(0, 1), 1, :decimal(1 << 50), :floor, max_extra_bits: 1 << 52)
  expect zero.shortened(2, each(Round.all)).reads("0.00", :equal)

  tiny = Root { count: Integer.from_int(-7), places: :decimal(Int.max_value()), side: :equal }
  expect tiny.shortened(2, :floor).reads("-0.01", :below)
  expect tiny.shortened(2, :half_up).reads("0.00", :above)
  expect tiny.shortened(Int.max_value() - 1, :half_up).is_at(-1, :below)

  expect stored(5, Int.max_value()).shortened(2, each(to_nearest)).reads("0.00", :below)
  expect stored(5, Int.max_value()).shortened(2, :ceiling).reads("0.01", :above)
}

test "an exact root is in lowest terms" {
  expect exact_root(Fraction(18, 8), 2) == Fraction(3, 2)
  expect exact_root(Fraction(-16, 54), 3) == Fraction(-2, 3)
  expect exact_root(Fraction(0, 7), 5) == Fraction(0, 1)
  expect exact_root(Fraction(-6, 4), 1) == Fraction(-3, 2)
  expect exact_root(Fraction(-7, 7), Int.max_value()) == Fraction(-1, 1)
}

test "an exact root needs both parts to be powers, and a sign that fits" {
  expect exact_root(each(Fraction(4, 3), Fraction(3, 4), Fraction(-4, 9)), 2) is none
  expect exact_root(Fraction(each(-4, 0, 4), 0), 2) fails ZeroDenominator {}
}

test "a long power's exact root is found in any terms" (
  sizes: (u8, u8),
  choice: u8,
  negative: Bool,
  seed: u64,
) {
  degree = 1 + Int(choice) % 9
  bottom = samples.number(1 + Int(sizes.0), seed)

  // One more than a multiple of the denominator shares no factor with it.
  top = bottom.mul(Nat.from_u64(seed)).add(samples.one)
  base = of_parts(negative and degree % 2 == 1, top, bottom)
  raised = Fraction { numerator: base.numerator.pow(degree), denominator: bottom.pow(degree) }
  expect exact_root(raised.expanded(samples.number(1 + Int(sizes.1), seed +% 1)), degree) == base
}

// At the first length, the numerator is a limb too short to be reduced by halving.
test "a long fraction is reduced on both sides of the length where the method changes" {
  n = each(31_968, 32_000)
  (x, square, cube) = (samples.one.shl(n), samples.one.shl(2 * n), samples.one.shl(3 * n))
  expect exact_root(of_parts(false, samples.before(square), samples.before(cube)), 1)
    == of_parts(false, x.add(samples.one), square.add(x).add(samples.one))
}

test "a fraction's parts may be at the ends of their words" {
  least = Int.min_value()
  expect perfect_power(Fraction(least, 1)) == Power { base: Fraction(-2, 1), exponent: 63 }
  expect exact_root(Fraction(least, u64.max_value()), 1)
    == of_parts(true, samples.one.shl(63), samples.before(samples.one.shl(64)))
}

test "a perfect power has the largest exponent that both parts share" {
  expect perfect_power(Fraction(16, 729)) == Power { base: Fraction(4, 27), exponent: 2 }
  expect perfect_power(Fraction(2, 128)) == Power { base: Fraction(1, 2), exponent: 6 }
  expect perfect_power(Fraction(-1, 64)) == Power { base: Fraction(-1, 4), exponent: 3 }
  expect perfect_power(each(Fraction(8, 9), Fraction(-1, 16))) is none
  expect perfect_power(Fraction(each(0, 4), 0)) fails ZeroDenominator {}
}

test "in any terms, 0 and 1 are squares and -1 is a cube" {
  expect perfect_power(Fraction(0, 7)) == Power { base: Fraction(0, 1), exponent: 2 }
  expect perfect_power(Fraction(7, 7)) == Power { base: Fraction(1, 1), exponent: 2 }
  expect perfect_power(Fraction(-7, 7)) == Power { base: Fraction(-1, 1), exponent: 3 }
}

test "one prime's power over another's has the greatest common divisor of their exponents" (
  counts: (u8, u8),
  multiple: u8,
  negative: Bool,
  seed: u64,
) {
  for (top, bottom) in [(2, 3), (3, 2), (1009, 1_000_003)] {
    top_count = Int(counts.0) % 9 * (1 + Int(multiple) % 30)
    bottom_count = (1 + Int(counts.1) % 9) * (1 + Int(multiple) % 30)
    var exponent = top_count.gcd(bottom_count)
    while negative and exponent % 2 == 0 { exponent /= 2 }

    base = of_parts(
      negative,
      Nat.from_u64(u64(top)).pow(top_count / exponent),
      Nat.from_u64(u64(bottom)).pow(bottom_count / exponent),
    )
    x = of_parts(negative, base.numerator.magnitude.pow(exponent), base.denominator.pow(exponent))
    found = perfect_power(x.expanded(samples.number(70, seed)))
    if exponent == 1 { expect found is none } else { expect found == Power { base, exponent } }
  }
}

// The powers are listed by multiplying, so this takes no root at all.
test "every small fraction is a power just when some base gives it, with the largest exponent" {
  limit = 81
  var largest = Map<(Int, Int), Power>()
  for exponent in 2..=6 {
    for top in -9..=9 {
      for bottom in 1..=9 {
        if top.gcd(bottom) > 1 or (top < 0 and exponent % 2 == 0) { continue }
        for factor in 1..=limit {
          largest[(factor * top.pow(exponent), factor * bottom.pow(exponent))] = Power {
            base: Fraction(top, u64(bottom)),
            exponent,
          }
        }
      }
    }
  }

  for top in -limit..=limit {
    for bottom in 1..=limit {
      if top == 0 or top.abs() == bottom { continue }
      expect perfect_power(Fraction(top, u64(bottom))) == largest.get((top, bottom))
    }
  }
}

test "a logarithm rounds down, on both sides of 1" {
  ten = Nat.from_u64(10)
  expect log(Fraction(1, 1000), ten) == -3
  expect log(Fraction(999, 1_000_000), ten) == -4
  expect log(Fraction(1999, 2), ten) == 2
  expect log(Fraction(7, 7), ten) == 0
  expect log(Fraction(6, 7), ten) == -1
}

test "a logarithm's refusals come in order: the denominator, the base and then the sign" {
  low_base = Nat.from_u64(each(0, 1))
  expect log(Fraction(each(-1, 0, 1), 0), low_base) fails ZeroDenominator {}
  expect log(Fraction(each(-1, 0, 1), 2), low_base) fails LogError.base_below_two
  expect log(each(Fraction(0, 5), Fraction(-1, 2)), Nat.from_u64(10)) fails LogError.not_positive
  expect "{LogError.not_positive}" == "only a positive fraction has a logarithm"
  expect "{LogError.base_below_two}" == "a logarithm's base must be at least 2"
}

test "every small fraction's logarithm is the plain one" {
  base = Nat.from_u64(each(2, 3, 4, 10, 100))
  for top in 1..=65 {
    for bottom in 1..=65 {
      x = Fraction(top, u64(bottom))
      expect log(x, base) == plain.fraction_log(x.numerator.magnitude, x.denominator, base)
    }
  }
}

test "the logarithm at or barely beside a power or its inverse is the plain one" (
  sizes: (u8, u8),
  choice: u8,
  seed: u64,
) {
  base = samples.number(2 + Int(sizes.0) % 130, seed)
  factor = samples.number(1 + Int(sizes.1), seed +% 1)
  for part in samples.around(base.pow(1 + Int(choice) % 20).mul(factor)) {
    expect log(of_parts(false, part, factor), base) == plain.fraction_log(part, factor, base)
    expect log(of_parts(false, factor, part), base) == plain.fraction_log(factor, part, base)
  }
}

test "a whole number in any terms has the answers of the integer calls" (
  sizes: (u8, u8),
  choices: (u8, u8),
  negative: Bool,
  seed: u64,
) {
  degree = 1 + Int(choices.0) % 12
  factor = samples.number(1 + Int(sizes.1), seed)
  base = samples.number(1 + Int(sizes.0) % 70, seed +% 1)
  for magnitude in samples.around(base.pow(1 + Int(choices.1) % 12)) {
    n = Integer.from_sign_and_magnitude(negative, magnitude)
    x = whole(n).expanded(factor)

    expect exact_root(x, degree) == signed.exact_root(n, degree).map(found => whole(found))
    expect perfect_power(x) == signed.perfect_power(n)
      .map(found => Power { base: whole(found.base), exponent: found.exponent })

    if n.sign() > 0 {
      expect log(x, base.add(samples.one)) == introot.log(magnitude, base.add(samples.one))
    }

    if n.negative and degree % 2 == 0 {
      expect root(x, degree, :decimal(0), :floor) fails EvenRootOfNegative {}
    } else {
      expected = signed.root(n, degree)
      side: Side = if expected.remainder.is_zero() { :equal } else { :below }
      expect root(x, degree, :decimal(0), :floor)
        == Root { count: expected.root, places: :decimal(0), side }
    }
  }
}
