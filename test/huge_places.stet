// A number of places may come from a damaged record, so it mustn't be able to crash a program or
// fill its memory. This runs every call that reads one, on numbers of every length.

import big { Integer }
import random
import tasks
import introot/fraction { Fraction, PlaceCount, Places, Root }
import ./helpers/checks { check }

// The default allowance of 2^27 bits pays for this many decimal places.
const most_places = 1 << 25

const limits = tasks.Limits { memory: 256 << 20 }

fn check_text(root: Root) {
  size = if root.places is :decimal(places) and places <= most_places {
    sign = if root.count.negative { 1 } else { 0 }
    point = if places > 0 { 1 } else { 0 }
    sign + point + max(root.count.magnitude.decimal().size, places + 1)
  } else {
    none
  }

  check(root.decimal().map(text => text.size) == size, "text for {root}")
}

fn check_every_call(count: Integer, places: PlaceCount, fewer: PlaceCount) {
  for kind in [Places.decimal(places), :binary(places)] {
    stored = Root { count: copy count, places: kind, side: :equal }
    check_text(stored)

    shorter = stored.shortened(fewer, :up)
    check(shorter.count.sign() == count.sign(), "shortening for {stored}")
    check_text(shorter)

    is_allowed = places <= if kind is :decimal(_) { most_places } else { 4 * most_places }
    zero = fraction.root(Fraction(0, 1), 1, kind, :floor) catch _ {
      check(not is_allowed, "refusal for {stored}")
      continue
    }

    check(is_allowed and zero.count.is_zero(), "root for {stored}")
  }
}

fn main() {
  var rng = random.new(1)
  counts =
    [0, 5, -5, Int.min_value()].map(n => Integer.from_int(n)) + [Integer.from_int(3).pow(500)]
  for shift in 0..63 {
    longest = Int.max_value() >> shift
    for places in [longest, longest / 2 + 1, rng.between(longest / 2 + 1, longest)] {
      for count in counts {
        fewer = rng.below(places) >> rng.below(8)
        tasks.isolated(limits, () => check_every_call(count, places, fewer))
      }
    }
  }
}
