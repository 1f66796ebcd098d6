# Notes

## Open questions
None.

## Rules that must always hold
1. A root raised to its power never exceeds my number, and the next integer's power always does.
2. The root's power plus the remainder is exactly my number.
3. The quick tests never reject a true power.
4. I'm told that my number is a square, a cube or a higher power exactly when it is one.
5. A perfect power greater than one is reported with its largest possible exponent.
6. The base raised to a logarithm never exceeds my number, and the next power always does.
7. No degree, however large, crashes my program or fills its memory, unless I raise `max_extra_bits`.
8. A rounded root is the true root rounded once, as I asked, and I'm told truly which side of it the answer lies on. That goes for a shortened one too, however often it was shortened.
9. A fraction's answers depend only on its value. For a whole number, they agree with the integer calls wherever both answer the same question.
10. The rules for exact roots, largest exponents, logarithms and huge degrees (4 to 7) hold for fractions too.
11. A shortened root has exactly the places that I asked for, in the rounding that I asked for.
12. No stored number of places, however large, crashes my program or fills its memory, unless I raise `max_extra_bits`.
13. A root that was taken under an allowance always has its decimal text under that allowance.

## Other rules
- A negative integer's root with its remainder rounds down, so the cube root of -9 is -3, with a remainder of 18. Below -1, it's refused if the degree exceeds the number's length by more than `max_extra_bits`, which is 2^27 unless the caller sets it.
- As perfect powers, 0 and 1 are squares, and -1 is a cube. So are the fractions that equal them.
- Short numbers needn't use Newton's method.
- The correction of an estimate needs no cap.
- The proofs are worth the speed that they cost.
- 0 and 1 are powers of every degree, and every number is its own root of degree 1.
- A degree may exceed the number's length by any amount. The root of a positive number is then 1. Below -1, an odd root is then -2, up to `signed.root`'s limit.
- A degree below 1 is a mistake in the calling code, and panics. `Degree.of` checks one that comes from outside. The same goes for fewer than 0 places, and `PlaceCount.of`.
- A negative perfect power is reported with its largest odd exponent, so -64 is (-4)^3, and -16 isn't one.
- Of the two even roots of a positive number, the positive one is returned.
- If both the number and the base of a logarithm are out of range, the failure names the base.
- Every call on a fraction refuses a denominator of 0 first. A rounded root then refuses an even root of a negative fraction, and only then too many places, even for a fraction that's 0 or 1.
- A negative fraction has no exact root of an even degree. That's an answer of none, as for an integer, and not a refusal.
- An answer in binary places has no text, even with 0 places.
- A text's allowance counts only its places, so a count of any length has its text with 0 places.
- No fraction is refused for its length. With parts of a megabyte, an exact root or a perfect power takes about ten seconds at most natively, and doubling the length takes well under four times as long.
- Shortening rounds the true root, and not the longer answer's digits (rule 8). So 1.25 (above) shortens to 1.2 with ties away from zero, since its root is no tie, and 2.00 (above) shortens to 1.9 by floor.
- Shortening a `Root` that the caller built takes it at its word: the true root is less than a place from its count, and its side is right. That can't be checked.
- Shortening takes time and memory by the length of the count, however many places are dropped.
