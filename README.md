# introot
Exact roots, logarithms and perfect powers of integers and fractions of any size, as a Stet package. A root that's taken through a float goes wrong once the number outgrows a double. These are exact, or rounded just once, in the way that you ask.

Add it to a program with `stet add PATH/TO/introot local/introot`, and then:

```stet
import big { Nat }
import local/introot

fn main() {
  ten = Nat.from_u64(10)
  n = ten.pow(60)

  found = introot.root(n.add(Nat.from_u64(7)), 3)
  Console.print("{found.root}, remainder {found.remainder}")  // 100000000000000000000, remainder 7
  Console.print("{introot.is_square(n)}")  // true
  Console.print("{introot.log(n, ten)}")  // 60

  if introot.perfect_power(n) is some(power) {
    Console.print("{power.base}^{power.exponent}")  // 10^60
  }
}
```

Numbers are `big.Nat`s, and `Nat.from_limbs` makes one from any number of machine words. A degree is any Int from 1 up.

| Call | What it returns |
|-|-|
| `root(n, degree)`, `sqrt(n)` | The whole part of the root, and the remainder. |
| `exact_root(n, degree)` | The root if it's exact, or else none. |
| `is_power(n, degree)`, `is_square(n)`, `is_cube(n)` | Whether the root is exact. |
| `could_be_power(n, degree)` | The answer of the remainder tables alone. False is certain, and true means "perhaps". It's always true if no prime up to 61 divides the degree. |
| `perfect_power(n)` | The base and the largest exponent, or none if `n` isn't a perfect power. |
| `log(n, base)` | The whole part of the logarithm. It fails if `n` is 0 or the base is below 2. |

For numbers that may be negative, `import local/introot/signed` has `root`, `exact_root` and `perfect_power` for `big.Integer`s. Its roots round down, so the cube root of -9 is -3, and an even root of a negative number is refused.

Rounding down can make a remainder huge: for an odd degree d from 3 up, the root of -5 is -2, with a remainder of 2^d - 5. So `signed.root` fails with `RemainderTooLong` if a number is below -1, and the degree exceeds its length in bits by more than `max_extra_bits`. That optional third argument defaults to 2^27, which allows a remainder of 16 MiB.

How long a call takes depends on its values, so don't use the package for secrets.

demo/main.stet describes the numbers that you give it:

    stet build demo/main.stet -o tmp/demo
    tmp/demo 1024 515377520732011331036461129765621272702107522001

## Fractions
The monthly rate that makes 5% a year is the twelfth root of 105/100. Here it is to twelve places:

```stet
import local/introot/fraction { Fraction }

fn main() {
  monthly = fraction.root(Fraction(105, 100), 12, :decimal(12), :half_even)
  text = monthly.decimal() else panic("the places are decimal")
  Console.print("{text} ({monthly.side})")  // 1.004074123784 (above)
}
```

To run that here, use `stet run demo/monthly_rate.stet`.

A `Fraction` has a `big.Integer` as its `numerator` and a `big.Nat` as its `denominator`, and needn't be in lowest terms. `Fraction(105, 100)` makes one from two words. Every call fails with `ZeroDenominator` if the denominator is 0, ahead of any other failure.

| Call | What it returns |
|-|-|
| `root(x, degree, places, rounding)` | The rounded root as a signed `count` of its last place, and its `side`: `:below`, `:equal` or `:above` the true root. |
| `exact_root(x, degree)` | The root in lowest terms if it's a fraction, or else none. |
| `perfect_power(x)` | The base in lowest terms and the largest exponent, or none. So -1/64 is (-1/4)^3. |
| `log(x, base)` | The largest exponent whose power doesn't exceed `x`, which may be negative. It fails with `:base_below_two`, and after that with `:not_positive`. |

Places are `:decimal(n)` or `:binary(n)`. A root's `decimal()` gives its text with all of its places, or none if they're binary or past the allowance (below). The rounding is one of Stet's `Round`s:

| Rounding | Where it goes |
|-|-|
| `:floor`, `:ceiling` | To the count below, or the one above. |
| `:down`, `:up` | Toward zero, or away from it. |
| `:half_down`, `:half_up`, `:half_even` | To the nearest count, with ties toward zero, away from zero or to an even count. |

`root` fails with `EvenRootOfNegative` for an even root of a negative fraction. After that, it fails with `TooLong` if the degree times the places' bits exceeds `max_extra_bits`, counting 4 bits for a decimal place and 1 for a binary one. That optional fifth argument defaults to 2^27. So 0 places are never too long, whatever the degree.

The text has the same allowance, so that a stored root with a damaged number of places can't fill your memory. `decimal()` returns none if 4 bits for each place come to more than its own optional `max_extra_bits`. That defaults to 2^27 too, which allows 2^25 places. A root always has its decimal text under the allowance that it was taken with. So if you raised that for the root, you may have to raise it for the text too, as in `found.decimal(max_extra_bits: 1 << 30)`.

### Shortening a root
A root's `shortened(places, rounding)` gives it to fewer places of the same kind, in any rounding. It needs neither the fraction nor the degree, and no allowance. Here's the monthly rate to six places:

```stet
import local/introot/fraction { Fraction }

fn main() {
  monthly = fraction.root(Fraction(105, 100), 12, :decimal(12), :half_even)
  printed = monthly.shortened(6, :half_even)
  text = printed.decimal() else panic("the places are decimal")
  Console.print("{text} ({printed.side})")  // 1.004074 (below)
}
```

To run that here, use `stet run demo/short_rate.stet`.

The answer is the one that `root` gives for those places and that rounding, and it can be shortened again. It's the true root that's rounded, so this can differ from rounding the longer text: 1.249 to two places is 1.25 (above), and that shortens to 1.2 even with ties away from zero. So if you store a root to shorten later, store its `side` too.

The call fails with `NotShorter` if you ask for as many places as the root has, or more.

## How it works
Floats only ever propose an answer. Whole-number arithmetic, which is proved, then confirms or corrects it.

- **Square and cube roots** start a word at a time, as in long division. Beyond 8,000 bits, each Newton step doubles the root's length and carries the remainder along. From about 100,000 bits, they're estimated as higher roots are.
- **Higher roots** start from a float's 50 bits, and each Newton step nearly doubles them. One exact power then gives the remainder, and shows whether the estimate has to move.
- **Power tests** look at the factors of 2, and then at tables of the remainders that powers can leave. The tables cover the prime degrees up to 61, in under 4 KB. A higher degree has a short root, which is estimated and compared with the number's low bits. Bounds on its two neighbors' powers show that no other root could fit.
- **Perfect powers** have their exponent narrowed by how often small primes divide them. If that leaves it open, each prime degree meets a test of its root's low word if that root is short, or else one rough table, before any long arithmetic. Those tables stop at the degree 1,000, and beyond it a long root is estimated.
- **Logarithms** come from a table of the leading bits. If that can't decide, a few words of the base's powers do, unless the number is very near one of them.
- **Long products in estimates,** of 100 words and more, use a Fourier transform in floats. It relies on fused multiply-add, so expect it to be slow where that's emulated, as in JavaScript. Every long product that an answer rests on is `big`'s.
- **A fraction's rounded root** comes from one whole root, which counts half places, and from whether anything was left over. That's all that a rounding needs to know. With 0 places and a huge degree, it's enough to compare the fraction with 1.
- **A shortened root** comes from one division of the longer count. With the side, that says which two half places the true root lies between.
- **A fraction's exact root or perfect power** is found from those of its parts, in lowest terms. Reducing long parts takes many of Euclid's steps at once, and finds them in the same way from the parts' top halves.
- **A fraction's logarithm** is found from that of its parts' quotient.

Numbers of up to eight words are mostly worked on in unrolled code, which allocates only the answer.

## Speed
All times are for native builds, on one core of a busy Xeon server, except under Other builds below.

These are bench/main.stet's times, for random numbers except in the last row:

| Call | 64 bits | 4,096 bits | 1,048,576 bits |
|-|-:|-:|-:|
| `sqrt` | 31 ns | 1.3 µs | 3.9 ms |
| `root`, of degree 3 | 55 ns | 1.9 µs | 5.6 ms |
| `root`, of degree 17 | 110 ns | 2.7 µs | 9.4 ms |
| `log`, to base 10 | 15 ns | 16 ns | 14 ns |
| `is_cube` | 6 ns | 54 ns | 11 µs |
| `perfect_power` | 70 ns | 340 ns | 1.7 ms |
| `perfect_power`, of 3 to a large prime | 490 ns | 7.7 µs | 13 ms |

At a million bits, half or more of a root's time goes to the exact power that checks it.

bench/load.stet makes the calls of a factoring program, on 2.1 million numbers of up to 2,000,000 bits. They take 3.7 s on that machine, or 3.9 s without AVX-512, and the program peaks at 2.8 MB.

The square root of 2 to a million decimal places takes 0.06 s, or 0.3 s with its text. Roots of short fractions that used the whole default allowance took up to about 2 s and 220 MB. Shortening that square root takes at most about 0.1 s, and shortening a root with the 2^25 decimal places that the default allows takes up to about 4 s.

Text takes time of its own, and often far more than the root does. Taking 1/3 to 2^25 places takes 0.5 s, and writing its text has taken from 14 to 23 s.

A fraction's `exact_root` and `perfect_power` first reduce it, which takes most of their time. `root` and `log` don't reduce it. No length is refused, and doubling it takes about 2.2 times as long. These times are for random parts, and a power takes about as long. A long shared factor only saves time.

| Bits in each part | 65,536 | A million | 2 million | 8 million (1 MB) | 16 million |
|-|-:|-:|-:|-:|-:|
| `exact_root` or `perfect_power` | 8 ms | 0.25 s | 0.55 s | 3 s | 7 s |

### Other builds
On long numbers, Wasm takes 2 to 25 times as long as native code, and a script, as for a web page, takes 50 to 200 times as long. These were measured on the same machine, under Node 22:

| Call | Native | Wasm (`--lib wasm`) | Script (`--lib js`) |
|-|-:|-:|-:|
| The square root of 2, to a million decimal places | 0.06 s | 1.1 s | 13 s |
| Its text | 0.25 s | 0.7 s | 13 s |
| Shortening it to 6 places | 0.01 s | 0.03 s | 2 s |
| Shortening it to 500,000 places | 0.07 s | 0.14 s | 5.5 s |
| The same root to 2^24 places, which is the whole default allowance | 1.3 s | 33 s | 270 s |
| `exact_root` of a fraction with a million bits in each part | 0.25 s | 0.65 s | 13 s |

So in a script, pass `max_extra_bits: 1 << 19` to both `root` and `decimal`. That keeps a short fraction's root and its text to about a second, and allows a square root 65,536 decimal places. In Wasm, `1 << 22` keeps them to about a second. No allowance limits the length of a fraction or of a stored count, so in a script, limit those yourself.

## What's proved
These hold for numbers of any length, for every call that returns, given `big`'s own proved arithmetic. The claims are on the functions in introot.stet, signed.stet, fraction.stet and proved.stet, in the terms of src/meaning.stet.

For integers:
- The root from `root` or `sqrt` has a power that never exceeds the number, the next integer's power always does, and the remainder is the difference.
- `exact_root` returns a root whenever an exact one exists, and never any other. `is_power`, `is_square` and `is_cube` are true for just those numbers.
- `could_be_power` is true for every power. No other quick test rejects one either.
- `perfect_power` returns none only if the number is no power with an exponent of 2 or more. Otherwise the base to that exponent is the number, and no larger exponent fits, except that 0 and 1 are squares.
- The base raised to `log`'s answer never exceeds the number, and the next power always does. It fails exactly when the number is 0 or the base is below 2.
- In `signed`, those rules for `root`, `exact_root` and `perfect_power` hold for negative numbers too, and -1 is a cube.
- `signed.root` fails exactly when it's asked for an even root of a negative number, or the degree is past its limit. Its remainder never has more bits than twice the number's plus `max_extra_bits`.

For fractions:
- `root` has the count that the true root rounds to, in each of the seven roundings, and its side is right. The count is less than a place from the true root, and never has the opposite sign.
- `shortened` gives just what `root` gives for the fewer places and that rounding, however often an answer is shortened. If you build a `Root` yourself, this holds only if its side is right and its count is less than a place from the true root. Nothing checks that.
- `exact_root` returns a root exactly when the fraction is some fraction's power of that degree. That root is in lowest terms, and has the fraction's sign.
- `perfect_power` returns none only if the fraction is no fraction's power with an exponent of 2 or more. Otherwise the base is in lowest terms, its power is the fraction, and no larger exponent fits, except that 0 and 1 are squares and -1 is a cube.
- The base raised to `log`'s answer never exceeds the fraction, and the next power always does.
- `decimal()` gives a text exactly when the places are decimal and within its allowance, as they are under the allowance that the root was taken with. Whatever places were stored, the text is longer than the count's own by at most a quarter of the allowance, plus 2 characters.
- Each call fails in exactly the cases that are listed under Fractions, and in that order.

No proof relies on a float. The estimates, the guesses at each word of a root and the Fourier transform aren't proved, but what they propose is checked on every call. So a mistake in one could make a call slow or panic, and couldn't make it answer wrongly. An estimate is corrected by 1 at a time, so one that was far off would seem to hang. Reducing a fraction is partly checked too: it's proved that no common factor is missed, and every call checks that both parts divide exactly. Choosing its steps isn't proved, so a mistake there could also make a call slow or panic.

## What's only tested
- That every call ends, and doesn't panic. Indexes and overflows that aren't proved safe are checked as the code runs. So are a few facts that the proofs use, such as a word's inverse, and the program panics if one is false.
- The characters of a root's text from `decimal()`, and that `Fraction(105, 100)` makes the fraction that it names. The proofs start from a fraction's two parts, and end at the count, the places and the side.
- How much time and memory a call takes. That includes that no degree or number of places fills memory under the default `max_extra_bits`, and that a short count is cheap to shorten from any number of places.
- That the estimates are close, and that the Fourier transform rounds within its bound. Those error bounds were worked out by hand.
- That the quick tests reject nearly all random numbers, for the degrees that they cover. A number such as a large factorial plus 1 passes every remainder table, and so takes longer.
- That a fraction's answers are the same in any terms, and agree with the integer calls for a whole number. The claims describe each answer by the fraction's value alone, but none compares those calls.

The tests compare the calls with the slow versions in test/helpers/plain.tests, mostly at and beside exact powers, and feed wrong guesses to the code that corrects them. test/awkward.stet runs the calls on a third of a million numbers with long runs of zeros and ones. test/long_integer_answers.stet checks numbers of a million bits and more, including those whose digits make a float product round worst. test/long_fraction_answers.stet checks fractions of that length, and takes a root to a million places and shortens it. test/fraction_shape_times.stet limits each call's time on long fractions of many shapes, and test/megabyte_fraction_times.stet limits that of reducing parts of up to a megabyte. test/huge_degrees.stet gives the calls degrees up to the largest Int, and test/huge_places.stet does the same with places.
