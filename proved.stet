// Rules that compare several of the package's calls. Nothing calls this.

import ./fraction { Fraction, PlaceCount, Places }
import ./introot { Degree }
import ./src/quarters

// Shortening a root gives the same answer as taking it to the fewer places.
pub fn shortening_agrees_with_root(
  x: Fraction,
  degree: Degree,
  places: Places,
  first: Round,
  fewer: PlaceCount,
  rounding: Round,
  max_extra_bits: Size,
) -> Bool {
  claim if succeeds { result }

  long = fraction.root(x, degree, places, first, max_extra_bits)
  shorter = long.shortened(fewer, rounding)
  direct = fraction.root(x, degree, shorter.places, rounding, max_extra_bits)
  proof quarters.rounding_is_unique(
    x.true_root(degree, shorter.places),
    rounding,
    shorter.count.value(),
    direct.count.value(),
  )
  proof shorter.count.equals_by_value(direct.count)
  shorter == direct
}

// A root that was taken to decimal places under an allowance has its text under that allowance.
pub fn root_has_its_text(
  x: Fraction,
  degree: Degree,
  places: PlaceCount,
  rounding: Round,
  max_extra_bits: Size,
) -> Bool {
  claim if succeeds { result }

  found = fraction.root(x, degree, :decimal(places), rounding, max_extra_bits)
  found.decimal(max_extra_bits) is not none
}
