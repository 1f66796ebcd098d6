// Roots, perfect powers and logarithms of fractions of any size.

pub module

import big { Integer, Nat, power }
import ./introot { Degree }
import ./signed { default_max_extra_bits }
import ./src/fraction_laws
import ./src/fraction_log
import ./src/laws
import ./src/lowest_terms
import ./src/meaning {
  Ratio, TrueRoot, is_fraction_log, is_fraction_power, is_in_lowest_terms, is_power_of,
}
import ./src/quarters
import ./src/root_laws
import ./src/shared_power

// It needn't be in lowest terms. Every call refuses one whose denominator is 0.
pub data Fraction { numerator: Integer, denominator: Nat }

// Returns a fraction whose parts each fit in a word.
pub fn Fraction.new(numerator: Int, denominator: u64) -> Fraction {
  Fraction { numerator: Integer.from_int(numerator), denominator: Nat.from_u64(denominator) }
}

// A fraction with a denominator of 0 has no value.
pub data ZeroDenominator {}

pub ZeroDenominator is Shown {
  fn text(self) -> Text { "a fraction's denominator can't be zero" }
}

// No power of an even degree is negative.
pub type EvenRootOfNegative = signed.EvenRootOfNegative

// The degree times the places' bits exceeds `max_extra_bits`.
pub data TooLong { max_extra_bits: Size }

pub TooLong is Shown {
  fn text(self) -> Text {
    "the degree times the places' bits is more than max_extra_bits ({@max_extra_bits})"
  }
}

// A root can only be shortened to fewer than the `places` that it has.
pub data NotShorter { places: PlaceCount }

pub NotShorter is Shown {
  fn text(self) -> Text {
    "a root can only be shortened to fewer places than it has ({@places})"
  }
}

// If the number comes from outside, check it with `PlaceCount.of`.
pub type PlaceCount = Int where it >= 0

// How many places a root has after its point.
pub type Places = decimal(PlaceCount) | binary(PlaceCount)

fn Places.count(self) -> PlaceCount {
  match self {
    :decimal(count) | :binary(count) => count
  }
}

fn Places.radix(self) -> u64 {
  match self {
    :decimal(_) => 10
    :binary(_) => 2
  }
}

// What each place counts for against `max_extra_bits`.
fn Places.bits_each(self) -> Int {
  match self {
    :decimal(_) => 4
    :binary(_) => 1
  }
}

// Returns another number of places of the same kind.
fn Places.with_count(self, count: PlaceCount) -> Places {
  match self {
    :decimal(_) => :decimal(count)
    :binary(_) => :binary(count)
  }
}

// Where an answer lies, compared with the true root.
pub type Side = below | equal | above

// A rounded root, as a whole count of its last place. So 1.25 is 125 to two decimal places.
pub data Root { count: Integer, places: Places, side: Side }

// Writes the answer with all of its places, as in "-0.50". Returns none if those are binary, or if
// 4 bits for each come to more than `max_extra_bits`.
pub fn Root.decimal(self, max_extra_bits: Size = default_max_extra_bits) -> Text? {
  claim (result is not none) == (@places is :decimal(count) and 4 * count <= max_extra_bits)

  // However many places were stored, the text is longer than the count's by no more than the
  // allowance pays for.
  claim if result is some(text) { text.size <= @count.decimal().size + max_extra_bits / 4 + 2 }

  :decimal(places) = @places else return none
  if places > max_extra_bits / @places.bits_each() { return none }
  if places == 0 { return @count.decimal() }

  sign = if @count.negative { "-" } else { "" }
  digits = @count.magnitude.decimal().pad_start(places + 1, '0')
  point = digits.size - places
  "{sign}{digits[..point]}.{digits[point..]}"
}

// Returns the root of `x`, rounded once to these places. Of the two roots of an even degree, it
// takes the one that isn't negative. In a `Round`, "up" is away from zero, and "down" is toward it.
//
// Each place makes the working number longer by its bits times the degree, counting 4 bits for a
// decimal place. The call is refused if that comes to more than `max_extra_bits`.
pub fn root(
  x: Fraction,
  degree: Degree,
  places: Places,
  rounding: Round,
  max_extra_bits: Size = default_max_extra_bits,
) -> Root fails ZeroDenominator | EvenRootOfNegative | TooLong {
  spec extra_bits = degree * match places {
    :decimal(count) => 4 * count
    :binary(count) => count
  }

  claim if x.denominator.value() == 0 {
    fails ZeroDenominator {}
  } else if x.numerator.value() < 0 and degree % 2 == 0 {
    fails EvenRootOfNegative {}
  } else if extra_bits > max_extra_bits {
    fails TooLong { .. }
  } else {
    succeeds and result.places == places and result.is_rounded(x, degree, rounding)
  }

  // Whatever the rounding, an answer is less than a place from the root, on the side that it says,
  // and never has the wrong sign.
  claim if succeeds { result.is_near(x, degree) }
  claim if succeeds {
    if x.numerator.value() < 0 { result.count.value() <= 0 } else { result.count.value() >= 0 }
  }

  proof x.numerator.magnitude.equals_by_value(Nat { limbs: [] })
  if x.denominator.is_zero() { fail ZeroDenominator {} }
  if x.numerator.negative and degree % 2 == 0 { fail EvenRootOfNegative {} }

  // This divides the limit, since the product could overflow.
  if places.count() > max_extra_bits / places.bits_each() / degree {
    fail TooLong { max_extra_bits }
  }

  stand_in = quarters.of_root(x.numerator, x.denominator, degree, places.radix(), places.count())
  answer = rounded(stand_in, places, rounding)
  spec truth = x.true_root(degree, places)
  proof quarters.rounds_alike(truth, stand_in.value(), rounding, answer.count.value())
  answer
}

// Returns this root to fewer places of the same kind. It's the true root that's rounded, and not
// this answer, so the result is what `root` gives for those places and that rounding.
pub fn Root.shortened(self, places: PlaceCount, rounding: Round) -> Root fails NotShorter {
  claim match @places {
    :decimal(count) if places < count => succeeds and result.places == :decimal(places)
    :binary(count) if places < count => succeeds and result.places == :binary(places)
    :decimal(count) | :binary(count) => fails NotShorter { places: count }
  }

  // Whichever root this answer was taken of, that root is rounded once. The result is near it in
  // turn, so the same goes for shortening it again.
  claim every x: Fraction, degree: Degree {
    if succeeds and @is_near(x, degree) {
      result.is_rounded(x, degree, rounding) and result.is_near(x, degree)
    }
  }

  if places >= @places.count() { fail NotShorter { places: @places.count() } }

  order = match @side {
    :below => -1
    :equal => 0
    :above => 1
  }

  dropped = @places.count() - places
  stand_in = quarters.of_answer(@count, order, @places.radix(), dropped)
  answer = rounded(stand_in, @places.with_count(places), rounding)
  spec factor = power(@places.radix(), dropped)
  proof big.exponents_add(@places.radix(), places, dropped)
  prove every x: Fraction, degree: Degree {
    if @is_near(x, degree) {
      answer.is_rounded(x, degree, rounding) and answer.is_near(x, degree)
    }
  } by {
    spec truth = x.true_root(degree, answer.places)
    quarters.answer_stands_in(truth, factor, @count.value(), order, stand_in.value())
    quarters.rounds_alike(truth, stand_in.value(), rounding, answer.count.value())
  }

  answer
}

// Whether this has the count that the root of `x` rounds to.
spec fn Root.is_rounded(self, x: Fraction, degree: Int, rounding: Round) -> Bool {
  x.true_root(degree, @places).rounds_to(rounding, @count.value())
}

// Whether this is less than a place from the root of `x`, and on the side of it that it says.
spec fn Root.is_near(self, x: Fraction, degree: Int) -> Bool {
  order = match @side {
    :below => -1
    :equal => 0
    :above => 1
  }

  x.denominator.value() > 0 and x.true_root(degree, @places).is_near(@count.value(), order)
}

// This works out the scale for itself, so that a slip in `Places.radix` or `Places.count` would
// break the claims.
internal spec fn Fraction.true_root(self, degree: Int, places: Places) -> TrueRoot {
  scale = match places {
    :decimal(count) => power(10, count)
    :binary(count) => power(2, count)
  }

  TrueRoot { numerator: @numerator.value(), denominator: @denominator.value(), degree, scale }
}

// Rounds a root's stand-in, which counts quarters of the last of these places.
fn rounded(stand_in: Integer, places: Places, rounding: Round) -> Root {
  count = stand_in.div_rounded(Integer.from_int(4), rounding) else panic("4 isn't zero")
  order = count.mul_int(4).compare(stand_in)
  Root {
    count,
    places,
    side: if order < 0 { :below } else if order == 0 { :equal } else { :above },
  }
}

// Returns the fraction whose power of this degree is exactly `x`, in lowest terms, or none if there
// isn't one. Of the two roots of an even degree, it returns the one that isn't negative.
pub fn exact_root(x: Fraction, degree: Degree) -> Fraction? fails ZeroDenominator {
  claim fails == (x.denominator.value() == 0)
  claim if succeeds and result is some(found) { found.is_lowest_root(x, degree) }
  claim if succeeds { (result is not none) == x.is_power(degree) }

  lowest = reduced(x)
  numerator = try signed.exact_root(lowest.numerator, degree)
  denominator = try introot.exact_root(lowest.denominator, degree)
  found = Fraction { numerator, denominator }
  proof fraction_laws.roots_of_lowest_parts(x.ratio(), degree, found.ratio())
  found
}

// Whether this is in lowest terms, has the sign of `x`, and has `x` as its power of this degree.
spec fn Fraction.is_lowest_root(self, x: Fraction, degree: Int) -> Bool {
  (top, bottom) = (@numerator.value(), @denominator.value())
  is_in_lowest_terms(top, bottom)
    and (top < 0) == (x.numerator.value() < 0)
    and is_power_of(x.numerator.value(), x.denominator.value(), degree, top, bottom)
}

spec fn Fraction.is_power(self, degree: Int) -> Bool {
  is_fraction_power(@numerator.value(), @denominator.value(), degree)
}

spec fn Fraction.ratio(self) -> Ratio {
  Ratio { top: @numerator.value(), bottom: @denominator.value() }
}

// In lowest terms, a fraction is a power just when both of its parts are.
fn reduced(x: Fraction) -> Fraction fails ZeroDenominator {
  claim fails == (x.denominator.value() == 0)
  claim if succeeds {
    fraction_laws.reduces_to(x.ratio(), result.ratio())
      and (result.numerator.value() < 0) == (x.numerator.value() < 0)
  }

  claim every degree: Degree {
    if succeeds and x.is_power(degree) { fraction_laws.are_powers(result.ratio(), degree) }
  }

  if x.denominator.is_zero() { fail ZeroDenominator {} }
  (magnitude, denominator) = lowest_terms.of(x.numerator.magnitude, x.denominator)
  numerator = Integer.from_sign_and_magnitude(x.numerator.negative, magnitude)
  lowest = Fraction { numerator, denominator }
  prove every degree: Degree {
    if x.is_power(degree) { fraction_laws.are_powers(lowest.ratio(), degree) }
  } by {
    fraction_laws.lowest_parts_are_powers(x.ratio(), lowest.ratio(), degree)
  }

  lowest
}

// The fraction `base` to the power `exponent`.
pub data Power { base: Fraction, exponent: Int }

// Writes `x` as a power with the largest possible exponent and a base in lowest terms, so -1/64 is
// (-1/4)^3. Returns none if no exponent above 1 fits. 0 and 1 are reported as squares, and -1 as a
// cube.
pub fn perfect_power(x: Fraction) -> Power? fails ZeroDenominator {
  spec is_zero_or_one =
    x.numerator.value() == 0 or x.numerator.value().abs() == x.denominator.value()

  claim fails == (x.denominator.value() == 0)
  claim if succeeds and result is some(found) {
    found.exponent >= 2 and found.base.is_lowest_root(x, found.exponent)
  }

  // No power is missed, and apart from 0, 1 and -1, no exponent is larger than the one that's
  // reported.
  claim every degree: Degree {
    if succeeds and degree >= 2 and x.is_power(degree) {
      result is some(found) and (is_zero_or_one or degree <= found.exponent)
    }
  }

  claim if succeeds and is_zero_or_one {
    result is some(found) and found.exponent == if x.numerator.value() < 0 { 3 } else { 2 }
  }

  lowest = reduced(x)
  proof fraction_laws.zero_and_one_are_whole(x.ratio(), lowest.ratio())
  if lowest.denominator.bit_length() == 1 {
    signed.Power { base, exponent } = try signed.perfect_power(lowest.numerator)
    proof laws.powers_of_zero_and_one(exponent)
    return Power { base: Fraction { numerator: base, denominator: lowest.denominator }, exponent }
  }

  negative = lowest.numerator.negative
  (magnitude, denominator, exponent) =
    try shared_power.largest(lowest.numerator.magnitude, lowest.denominator, is_odd_only: negative)
  proof root_laws.power_of_negative(magnitude.value(), exponent)
  base = Fraction { numerator: Integer.from_sign_and_magnitude(negative, magnitude), denominator }
  proof fraction_laws.roots_of_lowest_parts(x.ratio(), exponent, base.ratio())
  Power { base, exponent }
}

// Why a logarithm doesn't exist.
pub type LogError = not_positive | base_below_two

pub LogError is Shown {
  fn text(self) -> Text {
    match self {
      :not_positive => "only a positive fraction has a logarithm"
      :base_below_two => "a logarithm's base must be at least 2"
    }
  }
}

// Returns the largest exponent for which the power of `base` is at most `x`. It's negative if `x`
// is below 1.
pub fn log(x: Fraction, base: Nat) -> Int fails ZeroDenominator | LogError {
  spec numerator = x.numerator.value()
  spec denominator = x.denominator.value()

  claim if denominator == 0 {
    fails ZeroDenominator {}
  } else if base.value() < 2 {
    fails LogError.base_below_two
  } else if numerator <= 0 {
    fails LogError.not_positive
  } else {
    succeeds and is_fraction_log(numerator, denominator, base.value(), result)
  }

  if x.denominator.is_zero() { fail ZeroDenominator {} }
  if base.bit_length() < 2 { fail LogError.base_below_two }
  if x.numerator.sign() <= 0 { fail LogError.not_positive }
  fraction_log.of(x.numerator.magnitude, x.denominator, base)
}
