// An example of shortening: a monthly rate that's kept to twelve places, printed to six.

import introot/fraction { Fraction }

fn main() {
  monthly = fraction.root(Fraction(105, 100), 12, :decimal(12), :half_even)
  printed = monthly.shortened(6, :half_even)
  text = printed.decimal() else panic("the places are decimal")
  Console.print("{text} ({printed.side})")  // 1.004074 (below)
}
