# Reviews

## 2027-01-07, at 602fc44
**No bug found.** I added the package to a program of my own, and compared about 6 million calls with GMP and Python. None answered wrongly, panicked or hung, apart from what's listed for the owner below.

- **Integers,** of up to 2^27 bits: every call, at and beside exact powers, with long runs of zeros and ones, and at the root lengths where the method changes. Logarithms went past 2^30 bits. I timed `perfect_power` on factorials, 2^n ± 1, 10^n ± 1 and large prime powers of about 16 million bits, which took 2 s at most.
- **Fractions:** every call, on ties, near ties and unreduced terms, in all seven roundings and both kinds of place, with the text. Each shortened root, in chains down to 0 places, was compared with the true root rounded once.
- **Limits:** the order of refusals, degrees of 2^63 - 1, and both sides of `max_extra_bits`. Roots that used the whole allowance took at most 1.6 s and 220 MB, as the README says.
- **Other builds:** smaller runs of the comparison passed as JavaScript, and for integers under valgrind, which has no AVX-512.

### For the owner to decide
The README or the notes allow each of these, but a user could be hurt by them.

1. **A long fraction's `exact_root` takes minutes.** `fraction.exact_root` of 3^5300001 / 5^3600001 (1 MB a part), with degree 2, took 148 s to answer none. `fraction.root` of it to 12 places takes 0.03 s, and GMP finds the parts' common divisor in 1.5 s. The README says that reducing is quadratic, here and in `perfect_power`. No allowance limits it, so a program that takes fractions from outside has to limit their length itself.
2. **A `Root` that's rebuilt from storage isn't checked.** 1.249 to two places is 1.25 (above). Rebuilt as 1.25 (equal), as by someone who stored only the text, it shortens to 1.3 with ties away from zero, where the true root gives 1.2. And `decimal()` has no limit on the places: for a count of 5, it ends the program by running out of memory with 10^12 places, and by an overflow with 2^63 - 1. `root` never returns such a `Root` under the default allowance.

## 2027-01-07, at 94b1cae
**No bug found.** This second review looked where the one above didn't. The answers are proved, so it mostly sought a panic or a hang in the unproved estimates. I made about 5 million calls from a program that added the package, and checked them with GMP or against the answer that the input was built from.

- **Inputs aimed at the estimates,** of up to 2^24 bits: roots whose runs of zeros or ones start at each Newton step's precision, roots with repeating digits of 7 to 16 bits, powers changed in one bit, and numbers on either side of the margin below the next power. No call took much over 0.3 s.
- **Longer numbers,** of 2^29 to 2.9 billion bits, with degrees from 2 to just past 2^26, where the first step's precision falls short. Each root was right, and took under a minute. At about 2^27 bits, `perfect_power` was slowest on 6000000! + 1, at 27 s, which is what GMP takes.
- **Fractions with long parts,** of up to 2^25 bits and very unequal lengths: `root`, `shortened` and `log` took 5 s at most. Reducing was right on continued fractions whose terms are all 1, or lie beside 2^31, 2^62 and 2^64. So was `perfect_power`, on parts with different exponents.
- **As a user would:** the README's commands, `stet run`, `stet release`, generated arguments in a caller's own tests, 64 tasks at once, `Fraction` at the ends of its words, and builds for JavaScript and Wasm.

### For the owner to decide
The two points above are still open. The README allows this one too, but gives no idea of its size.

1. **As JavaScript, a root that the default allowance permits can take minutes.** The answers that I checked were right. The README only says to expect the Fourier transform to be slow there, and all of its times are native. But shortening uses none of the package's transform, and still misses the ticket's "about a second at most". A program that relies on `max_extra_bits` to limit its work needs a far lower one there, or a Wasm build.

   | The square root of 2 | Native | `--lib wasm` | `--lib js` |
   |-|-:|-:|-:|
   | To a million decimal places | 0.06 s | 1 s | 20 s |
   | To 2^24 places, which is the whole allowance | 1.3 s | 34 s | 348 s |
   | Shortened from a million places to 6 | | 0.06 s | 2.5 s |
   | Shortened from a million places to 500,000 | | 0.15 s | 7.5 s |
