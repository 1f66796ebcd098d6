# introot
Exact roots, logarithms and perfect powers of integers of any size, as a Stet package. A root that's taken through a float goes wrong once the number outgrows a double, and these never round.

Add it to a program with `stet add PATH/TO/introot local/introot`, and then:

```stet
import big { Nat }
import local/introot

fn main() {
  ten = Nat.from_u64(10)
  n = ten.pow(60)

  found = introot.root(n.add(Nat.from_u64(7)), 3)
  Console.print("{found.root}, remainder {found.remainder}")  // 100000000000000000000, remainder 7
  Console.print("{introot.is_square(n)}")  // true
  Console.print("{introot.log(n, ten)}")  // 60

  if introot.perfect_power(n) is some(power) {
    Console.print("{power.base}^{power.exponent}")  // 10^60
  }
}
```

Numbers are `big.Nat`s, and `Nat.from_limbs` makes one from any number of machine words. A degree is any Int from 1 up.

| Call | What it returns |
|-|-|
| `root(n, degree)`, `sqrt(n)` | The whole part of the root, and the remainder. |
| `exact_root(n, degree)` | The root if it's exact, or else none. |
| `is_power(n, degree)`, `is_square(n)`, `is_cube(n)` | Whether the root is exact. |
| `could_be_power(n, degree)` | The answer of the remainder tables alone. False is certain, and true means "perhaps". |
| `perfect_power(n)` | The base and the largest exponent, or none if `n` isn't a perfect power. |
| `log(n, base)` | The whole part of the logarithm. It fails if `n` is 0 or the base is below 2. |

For numbers that may be negative, `import local/introot/signed` has `root`, `exact_root` and `perfect_power` for `big.Integer`s. Its roots round down, so the cube root of -9 is -3, and an even root of a negative number is refused.

How long a call takes depends on its values, so don't use the package for secrets.

demo/main.stet describes the numbers that you give it:

    stet build demo/main.stet -o tmp/demo
    tmp/demo 1024 515377520732011331036461129765621272702107522001

## How it works
- **Square and cube roots** start a word at a time, as in long division. Beyond 8,000 bits, each Newton step doubles the root's length and carries the remainder along. The longest are estimated as higher roots are.
- **Higher roots** start from a float's 50 bits, and each Newton step nearly doubles them. One exact power then gives the remainder.
- **Power tests** look at the factors of 2, and then at tables of the remainders that powers can leave. The tables cover the prime degrees up to 61, in under 4 KB. A higher degree has a short root, which is estimated and compared with the number's low bits.
- **Perfect powers** have their exponent narrowed by how often small primes divide them. Each prime degree that's left meets one rough table, or a float if its root is short, before any long arithmetic.
- **Logarithms** come from the leading bits, unless the number is very near a power of the base.
- **Long products,** of 100 words and more, use a Fourier transform in floats. Its digits are short enough that rounding can't change a product, by a worst-case bound. It relies on fused multiply-add, so expect it to be slow where that's emulated, as in JavaScript. Shorter products and divisions are `big`'s.

Numbers of up to eight words are mostly worked on in unrolled code, which allocates only the answer.

## Speed
These are bench/main.stet's times on one core of a busy 2 GHz Xeon server, for random numbers except in the last row:

| Call | 64 bits | 4,096 bits | 1,048,576 bits |
|-|-:|-:|-:|
| `sqrt` | 49 ns | 1.8 µs | 3.6 ms |
| `root`, of degree 3 | 82 ns | 2.5 µs | 4.0 ms |
| `log` | 15 ns | 17 ns | 19 ns |
| `is_cube` | 9 ns | 73 ns | 29 µs |
| `perfect_power` | 79 ns | 310 ns | 1.2 ms |
| `perfect_power`, of 3 to a large prime | 680 ns | 5.3 µs | 12 ms |

bench/load.stet makes the calls of a factoring program, on 2.1 million numbers of up to 2,000,000 bits. They take 3.7 s on that machine, or 4.1 s without AVX-512, and the program peaks at 3.3 MB.

## What's proved
These hold for every call that returns, given `big`'s own proved arithmetic.
- The remainder tables for the degrees up to 61 never reject a true power: `could_be_power` is true for every one.
- `log` fails only and always for 0 or a base below 2, and `signed.root` for an even root of a negative number.

## What's only tested
- Every root and its remainder, and the long products that they use. The floats' error bounds were worked out by hand.
- That the tables reject nearly all numbers that aren't powers.
- That a root from `exact_root` is exact, and that it and the `is_` calls miss no power. Their other shortcuts (the factors of 2, the estimate and the low bits) aren't proved.
- That `perfect_power` finds every perfect power, with the right base and the largest exponent. Its own rough tables and floats aren't proved.
- The value of a logarithm, and the results in `signed`.
- That every call ends, and doesn't panic. Indexes and overflows that aren't proved safe are checked as the code runs.

The tests compare these with the slow versions in tests/plain.tests, mostly at and beside exact powers. test/large.stet checks numbers of a million bits and more against the definitions, including those whose digits make a float product round worst.
