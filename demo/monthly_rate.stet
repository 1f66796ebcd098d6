// An example of a fraction's root: the monthly rate that makes 5% a year.

import introot/fraction { Fraction }

fn main() {
  monthly = fraction.root(Fraction(105, 100), 12, :decimal(12), :half_even)
  text = monthly.decimal() else panic("the places are decimal")
  Console.print("{text} ({monthly.side})")  // 1.004074123784 (above)
}
