# Notes

## Open questions
- **Which way does the odd root of a negative number round?** SPEC.md asks for "the whole part", which suggests that the cube root of -9 is -2. It also says that the root's power never exceeds the input, and -8 exceeds -9. We keep the second rule: the root is -3, with a remainder of 18.
- **How long may a negative number's remainder be?** Rounding down gives it about as many bits as the degree, however short the number is. We refuse a degree that exceeds the number's length by more than 2^27 bits (16 MiB), unless the caller raises `max_extra_bits`. Rounding toward zero would need no limit.
- **Are 0, 1 and -1 perfect powers?** They have no largest exponent. We report them as powers, with the smallest exponent that fits: 0^2, 1^2 and (-1)^3.
- **Must short numbers use Newton's method too?** SPEC.md says that the precision doubles at each Newton step. We read that as the method for long numbers. A square or cube root of a number of up to 8,000 bits is found a word at a time, which is faster, and Newton's steps start from there.

## Rules that must always hold
1. A root raised to its power never exceeds my number, and the next integer's power always does.
2. The root's power plus the remainder is exactly my number.
3. The quick tests never reject a true power.
4. I'm told that my number is a square, a cube or a higher power exactly when it is one.
5. A perfect power greater than one is reported with its largest possible exponent.
6. The base raised to a logarithm never exceeds my number, and the next power always does.
7. No degree, however large, crashes my program or fills its memory, unless I raise `max_extra_bits`.

## Other rules
- 0 and 1 are powers of every degree, and every number is its own root of degree 1.
- A degree may exceed the number's length by any amount. The root of a positive number is then 1. Below -1, an odd root is then -2, up to `signed.root`'s limit.
- A degree below 1 is a mistake in the calling code, and panics. `Degree.of` checks one that comes from outside.
- A negative perfect power is reported with its largest odd exponent, so -64 is (-4)^3, and -16 isn't one.
- Of the two even roots of a positive number, the positive one is returned.
- If both the number and the base of a logarithm are out of range, the failure names the base.
