# Reviews

## 2027-01-07, at 602fc44
**No bug found.** I added the package to a program of my own, and compared about 6 million calls with GMP and Python. None answered wrongly, panicked or hung, apart from what's listed for the owner below.

- **Integers,** of up to 2^27 bits: every call, at and beside exact powers, with long runs of zeros and ones, and at the root lengths where the method changes. Logarithms went past 2^30 bits. I timed `perfect_power` on factorials, 2^n ± 1, 10^n ± 1 and large prime powers of about 16 million bits, which took 2 s at most.
- **Fractions:** every call, on ties, near ties and unreduced terms, in all seven roundings and both kinds of place, with the text. Each shortened root, in chains down to 0 places, was compared with the true root rounded once.
- **Limits:** the order of refusals, degrees of 2^63 - 1, and both sides of `max_extra_bits`. Roots that used the whole allowance took at most 1.6 s and 220 MB, as the README says.
- **Other builds:** smaller runs of the comparison passed as JavaScript, and for integers under valgrind, which has no AVX-512.

### For the owner to decide
The README or the notes allow each of these, but a user could be hurt by them.

1. **A long fraction's `exact_root` takes minutes.** `fraction.exact_root` of 3^5300001 / 5^3600001 (1 MB a part), with degree 2, took 148 s to answer none. `fraction.root` of it to 12 places takes 0.03 s, and GMP finds the parts' common divisor in 1.5 s. The README says that reducing is quadratic, here and in `perfect_power`. No allowance limits it, so a program that takes fractions from outside has to limit their length itself.
2. **A `Root` that's rebuilt from storage isn't checked.** 1.249 to two places is 1.25 (above). Rebuilt as 1.25 (equal), as by someone who stored only the text, it shortens to 1.3 with ties away from zero, where the true root gives 1.2. And `decimal()` has no limit on the places: for a count of 5, it ends the program by running out of memory with 10^12 places, and by an overflow with 2^63 - 1. `root` never returns such a `Root` under the default allowance.
