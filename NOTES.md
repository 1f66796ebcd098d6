# Notes

## Open questions
None.

## Rules that must always hold
1. A root raised to its power never exceeds my number, and the next integer's power always does. The root's power plus the remainder is exactly my number.
2. The quick tests never reject a true power.
3. I'm told that my number or fraction is a square, a cube or a higher power exactly when it is one.
4. A perfect power, whole or a fraction, is reported with its largest possible exponent, unless it's 0, 1 or -1.
5. The base raised to a logarithm never exceeds my number or fraction, and the next power always does.
6. No degree and no stored number of places, however large, crashes my program or fills its memory, unless I raise `max_extra_bits`. That goes for integers and fractions alike.
7. A rounded root is the true root rounded once, to exactly the places and in the rounding that I asked for, and I'm told truly which side of it the answer lies on. That goes for a shortened one too, however often it was shortened.
8. A fraction's answers depend only on its value. For a whole number, they agree with the integer calls wherever both answer the same question.
9. A root that was taken under an allowance always has its decimal text under that allowance.

## Other rules
- 0 and 1 are powers of every degree, and every number is its own root of degree 1.
- A degree may exceed the number's length by any amount. The root of a positive number is then 1. Below -1, an odd root is then -2, up to `signed.root`'s limit.
- A negative perfect power is reported with its largest odd exponent, so -64 is (-4)^3, and -16 isn't one.
- Of the two even roots of a positive number, the positive one is returned.
- A negative integer or fraction has no exact root of an even degree. That's an answer of none, and not a refusal.
- If both the number and the base of an integer's logarithm are out of range, the failure names the base.
- Too many places are refused even for a fraction that's 0 or 1.
- With parts of a megabyte, a fraction's exact root or perfect power takes about ten seconds at most natively, and doubling the length takes well under four times as long.
- Shortening takes time and memory by the length of the count, however many places are dropped.
