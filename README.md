# introot
introot is a Stet package that takes roots and logarithms of integers and fractions of any size, and recognizes perfect powers. A root that's taken through a float goes wrong once the number outgrows a double. This package's answers are exact, or are rounded just once, in the way that you ask.

## Getting started
Make a program, and add this package's folder to it:

    stet new app tool empty
    cd app
    stet add PATH/TO/introot local/introot

Put this in src/main.stet, and run it with `stet run`. The comments show what it prints.

```stet
import big { Nat }
import local/introot
import local/introot/fraction { Fraction }

fn main() {
  n = Nat.from_u64(10).pow(60)
  found = introot.root(n.add(Nat.from_u64(7)), 3)
  Console.print("{found.root}, remainder {found.remainder}")  // 100000000000000000000, remainder 7

  if introot.perfect_power(n) is some(power) {
    Console.print("{power.base}^{power.exponent}")  // 10^60
  }

  // The monthly rate that makes 5% a year is the twelfth root of 105/100.
  monthly = fraction.root(Fraction(105, 100), 12, :decimal(12), :half_even)
  for rate in [monthly, monthly.shortened(6, :half_even)] {
    text = rate.decimal() else panic("the places are decimal")
    Console.print("{text} ({rate.side})")  // 1.004074123784 (above), then 1.004074 (below)
  }
}
```

To try the package in its own folder, run `stet run demo/main.stet -- 1024 72`, which describes the numbers that you give it. Read [Limits](#limits) before you pass it anything from outside.

## What's proved
These rules hold at any length, for every call that returns, given `big`'s own proved arithmetic. The claims are in introot.stet, signed.stet, fraction.stet and proved.stet, in the terms of src/meaning.stet.

- An integer root's power never exceeds the number, the next integer's power always does, and the remainder is the difference.
- `exact_root` returns a root whenever an exact one exists, and never any other. `is_power`, `is_square` and `is_cube` are true for just those numbers, and no quick test rejects one.
- `perfect_power` returns none only if no exponent of 2 or more fits. Otherwise its base to its exponent is the input, and no larger exponent fits, except that 0 and 1 are squares and -1 is a cube.
- The base raised to `log`'s answer never exceeds the input, and the next power always does.
- The rules for `exact_root`, `perfect_power` and `log` hold for fractions too. An exact root or a power's base has its input's sign, and is in lowest terms.
- A fraction's `root` has the count that the true root rounds to, and its side is right. The count is less than a place from the true root, and never has the opposite sign.
- `shortened` gives just what `root` gives for the fewer places and that rounding, however often an answer of `root` is shortened.
- `decimal()` gives a text exactly when the places are decimal and within its allowance, as they are under the allowance that the root was taken with. The text is longer than the count's own by at most a quarter of the allowance, plus 2 characters.
- `signed.root`'s remainder never has more bits than twice the number's plus the allowance.
- Each call fails in exactly the cases that are listed below, and a fraction's calls fail in the order that's given.

No proof relies on a float. The estimates, the guesses at each word of a root, the Fourier transform and the choice of steps that reduce a fraction aren't proved, but what they propose is checked on every call. So a mistake in one could make a call panic, or be so slow that it seems to hang, but couldn't make it answer wrongly.

## What's only tested
- It's only tested that every call ends and doesn't panic. Indexes, overflows and a few facts that the proofs use, such as a word's inverse, are checked as the code runs.
- Time and memory are only tested. That includes that no degree or number of places fills memory under the default allowance, and that a short count is cheap to shorten from any number of places.
- The characters of `decimal()`'s text are only tested, and so is the fraction that `Fraction(105, 100)` makes. The proofs start from a fraction's two parts, and end at the count, the places and the side.
- It's only tested that a fraction's answers are the same in any terms, and agree with the integer calls for a whole number. The claims describe each answer by the fraction's value alone, but none compares those calls.
- It's only tested that the estimates are close, and that the Fourier transform rounds within its bound. Those error bounds were worked out by hand.
- It's only tested that the quick tests reject nearly all random numbers. A large factorial plus 1 passes every remainder table, and so takes longer.

The tests compare the calls with slow, plain versions, and the scripts in test/ try awkward, long and huge inputs. [AGENTS.md](AGENTS.md) says how to run them.

## The calls
### Integers
Numbers are `big.Nat`s, and `Nat.from_limbs` makes one from any number of machine words.

| Call | What it returns |
|-|-|
| `root(n, degree)`, `sqrt(n)` | The whole part of the root, and the remainder. |
| `exact_root(n, degree)` | The root if it's exact, or else none. |
| `is_power(n, degree)`, `is_square(n)`, `is_cube(n)` | Whether the root is exact. |
| `could_be_power(n, degree)` | The answer of the remainder tables alone. False is certain, and true means "perhaps". It's always true if no prime up to 61 divides the degree. |
| `perfect_power(n)` | The base and the largest exponent, or none if `n` isn't a perfect power. |
| `log(n, base)` | The whole part of the logarithm. It fails if `n` is 0 or the base is below 2. |

`local/introot/signed` has `root`, `exact_root` and `perfect_power` for `big.Integer`s, which may be negative. Its `root` rounds down, so the cube root of -9 is -3, with a remainder of 18. It fails with `EvenRootOfNegative` for an even root of a negative number, and with `RemainderTooLong` past its allowance.

### Fractions
A `Fraction` has a `big.Integer` as its `numerator` and a `big.Nat` as its `denominator`, and needn't be in lowest terms. Every call first fails with `ZeroDenominator` if the denominator is 0.

| Call | What it returns |
|-|-|
| `root(x, degree, places, rounding)` | The rounded root as a signed `count` of its last place, and its `side`: `:below`, `:equal` or `:above` the true root. It fails with `EvenRootOfNegative`, and after that with `TooLong` past its allowance. |
| `exact_root(x, degree)` | The root in lowest terms if it's a fraction, or else none. |
| `perfect_power(x)` | The base in lowest terms and the largest exponent, or none. So -1/64 is (-1/4)^3. |
| `log(x, base)` | The largest exponent whose power doesn't exceed `x`, which may be negative. It fails with `:base_below_two`, and after that with `:not_positive`. |

Places are `:decimal(n)` or `:binary(n)`. The rounding is one of Stet's `Round`s:

| Rounding | Where it goes |
|-|-|
| `:floor`, `:ceiling` | To the count below, or the one above. |
| `:down`, `:up` | Toward zero, or away from it. |
| `:half_down`, `:half_up`, `:half_even` | To the nearest count, with ties toward zero, away from zero or to an even count. |

A root's `decimal()` gives its text with all of its places, or none if they're binary or past its allowance.

A root's `shortened(places, rounding)` gives it to fewer places of the same kind, and fails with `NotShorter` if they aren't fewer. It rounds the true root, and not the longer text. So 1.249 to two places is 1.25 (above), and that shortens to 1.2 even with ties away from zero.

## Limits
- **Don't use the package for secrets,** since a call's time depends on its values.
- **A degree below 1 panics,** and so do fewer than 0 places. If they come from outside, check them with `Degree.of` and `PlaceCount.of`.
- **If you store a root, store its `side` too.** A `Root` that you build yourself shortens correctly only if its side is right and its count is less than a place from the true root. Nothing checks that.
- **Nothing limits the length of a number, a fraction or a stored count.** Limit those yourself if time matters, and always in a script build.

Three calls take an optional last argument, `max_extra_bits`. This is their *allowance*, which keeps a huge degree or number of places from filling your memory. It defaults to 2^27 bits, which is 16 MiB. A decimal place counts as 4 bits, and a binary place as 1.

| Call | When it's past the allowance |
|-|-|
| `signed.root` | The number is below -1, and the degree exceeds its length in bits by more than the allowance. For an odd degree d from 3 up, the root of -5 is -2, with a remainder of 2^d - 5. |
| `fraction.root` | The degree times the places' bits exceeds the allowance. So 0 places are never too long. |
| `decimal` | The places' bits exceed the allowance. The default allows 2^25 places. |

If you raise the allowance for a root, you may have to raise it for the text too, as in `monthly.decimal(max_extra_bits: 1 << 30)`. Shortening needs no allowance.

The default suits native code, and is far too slow for other builds. In a script, as for a web page, pass `max_extra_bits: 1 << 19` to both `root` and `decimal`. That keeps a short fraction's root and its text to about a second, and allows a square root 65,536 decimal places. In Wasm, `1 << 22` keeps them to about a second.

## How it works
Floats only ever propose an answer, and proved whole-number arithmetic then confirms or corrects it.

- **Square and cube roots** are found a word at a time, as in long division. Beyond 8,000 bits, each Newton step doubles the root's length, and from about 100,000 bits they're estimated as higher roots are.
- **Higher roots** start from a float's 50 bits, and each Newton step nearly doubles them. Long products in that estimate use a Fourier transform in floats. One exact power then gives the remainder, and shows whether the estimate has to move.
- **Power tests** look at the factors of 2, and then at small tables of the remainders that powers can leave. Few numbers get as far as long arithmetic.
- **Perfect powers** have their exponent narrowed by how often small primes divide them. Each prime degree that's left meets a quick test before its root is taken.
- **Logarithms** come from the leading bits, unless the number is very near one of the base's powers.
- **A fraction's rounded root** comes from one whole root, which counts half places, and from whether anything was left over. Shortening it takes one division.
- **A fraction's exact root or perfect power** comes from those of its parts, once it's reduced by taking many of Euclid's steps at once.

## Speed
These times were measured on one core of a busy Xeon server. The first table is bench/main.stet's, for a native build, and its numbers are random except in the last row.

| Call | 64 bits | 4,096 bits | 1,048,576 bits |
|-|-:|-:|-:|
| `sqrt` | 31 ns | 1.3 µs | 3.9 ms |
| `root`, of degree 3 | 55 ns | 1.9 µs | 5.6 ms |
| `root`, of degree 17 | 110 ns | 2.7 µs | 9.4 ms |
| `log`, to base 10 | 15 ns | 16 ns | 14 ns |
| `is_cube` | 6 ns | 54 ns | 11 µs |
| `perfect_power` | 70 ns | 340 ns | 1.7 ms |
| `perfect_power`, of 3 to a large prime | 490 ns | 7.7 µs | 13 ms |

On long numbers, Wasm takes 2 to 25 times as long as native code, and a script takes 50 to 200 times as long. Both were run under Node 22.

| Call | Native | Wasm (`--lib wasm`) | Script (`--lib js`) |
|-|-:|-:|-:|
| The square root of 2, to a million decimal places | 0.06 s | 1.1 s | 13 s |
| Its text | 0.25 s | 0.7 s | 13 s |
| Shortening it to 6 places | 0.01 s | 0.03 s | 2 s |
| Shortening it to 500,000 places | 0.07 s | 0.14 s | 5.5 s |
| The same root to 2^24 places, which is the whole default allowance | 1.3 s | 33 s | 270 s |
| `exact_root` of a fraction with a million bits in each part | 0.25 s | 0.65 s | 13 s |

Natively, a short fraction's root that uses the whole default allowance takes up to about 2 s and 220 MB, and shortening 2^25 decimal places takes up to about 4 s. Text often takes far longer than its root. Taking 1/3 to 2^25 places takes 0.5 s, and writing its text takes 14 to 23 s.

A fraction's `exact_root` and `perfect_power` spend most of their time reducing it, which `root` and `log` don't do. Natively, that takes 3 s with a megabyte in each part, and doubling the length takes about 2.2 times as long.
