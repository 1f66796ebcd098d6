# introot
Exact roots, logarithms and perfect powers of integers of any size, as a Stet package. A root that's taken through a float goes wrong once the number outgrows a double, and these never round.

Add it to a program with `stet add PATH/TO/introot local/introot`, and then:

```stet
import big { Nat }
import local/introot

fn main() {
  ten = Nat.from_u64(10)
  n = ten.pow(60)

  found = introot.root(n.add(Nat.from_u64(7)), 3)
  Console.print("{found.root}, remainder {found.remainder}")  // 100000000000000000000, remainder 7
  Console.print("{introot.is_square(n)}")  // true
  Console.print("{introot.log(n, ten)}")  // 60

  if introot.perfect_power(n) is some(power) {
    Console.print("{power.base}^{power.exponent}")  // 10^60
  }
}
```

Numbers are `big.Nat`s, and `Nat.from_limbs` makes one from any number of machine words. A degree is any Int from 1 up.

| Call | What it returns |
|-|-|
| `root(n, degree)`, `sqrt(n)` | The whole part of the root, and the remainder. |
| `exact_root(n, degree)` | The root if it's exact, or else none. |
| `is_power(n, degree)`, `is_square(n)`, `is_cube(n)` | Whether the root is exact. |
| `could_be_power(n, degree)` | The answer of the remainder tables alone. False is certain, and true means "perhaps". |
| `perfect_power(n)` | The base and the largest exponent, or none if `n` isn't a perfect power. |
| `log(n, base)` | The whole part of the logarithm. It fails if `n` is 0 or the base is below 2. |

For numbers that may be negative, `import local/introot/signed` has `root`, `exact_root` and `perfect_power` for `big.Integer`s. Its roots round down, so the cube root of -9 is -3, and an even root of a negative number is refused.

How long a call takes depends on its values, so don't use the package for secrets.

demo/main.stet describes the numbers that you give it:

    stet build demo/main.stet -o tmp/demo
    tmp/demo 1024 515377520732011331036461129765621272702107522001

## How it works
- **Square roots** start a word at a time, as in long division. Beyond 8,000 bits, each Newton step doubles the root's length and carries the remainder along.
- **Higher roots** start from a float's 50 bits, and each Newton step nearly doubles them. One exact power then gives the remainder and checks the estimate.
- **Power tests** look at the factors of 2, and then at tables of the remainders that powers can leave. The tables cover the prime degrees up to 61, in under 4 KB. A higher degree has a short root, which is estimated and compared with the number's low bits.
- **Logarithms** come from the leading bits, unless the number is very near a power of the base.

Multiplication and division are `big`'s. These are bench/main.stet's times on one core of a Xeon server, for random numbers except in the last row:

| Call | 64 bits | 4,096 bits | 1,048,576 bits |
|-|-:|-:|-:|
| `sqrt` | 23 ns | 1.3 µs | 6.5 ms |
| `root`, of degree 3 | 57 ns | 3.5 µs | 8.3 ms |
| `log` | 31 ns | 31 ns | 31 ns |
| `is_cube` | 9 ns | 34 ns | 6.5 µs |
| `perfect_power` | 81 ns | 4.2 µs | 2.1 ms |
| `perfect_power`, of 3 to a large prime | 370 ns | 55 µs | 22 ms |

## What's proved
These hold for every call that returns, given `big`'s own proved arithmetic.
- The remainder tables never reject a true power: `could_be_power` is true for every one.
- For a cube or higher root of a number of more than one word, the root's power never exceeds the number, the next integer's power always does, and the remainder is the difference. The estimate isn't proved, but it's checked and corrected on every call, so a bad one could only cost time.
- A cube or higher root that `exact_root` returns is exact, since its power is checked on every call.
- `log` fails only and always for 0 or a base below 2, and `signed.root` for an even root of a negative number.

## What's only tested
- Square roots, and `root` of a single word.
- That the tables reject nearly all numbers that aren't powers.
- That `exact_root` and the `is_` calls miss no power. Their other shortcuts (the factors of 2, the estimate and the low bits) aren't proved.
- That `perfect_power` finds every perfect power, with the right base and the largest exponent.
- The value of a logarithm, and the results in `signed`.
- That every call ends, and doesn't panic. Indexes and overflows that aren't proved safe are checked as the code runs.

The tests compare these with the slow versions in tests/plain.tests, mostly at and beside exact powers. test/large.stet checks million-bit numbers against the definitions.
