// Chooses the way to take a cube root.

import big { Nat }
import ./long_root
import ./short_cbrt

// Up to this many limbs, finding the root a limb at a time was measured to be faster.
const longest_short_limbs = 200

// Returns the cube root of a positive number, rounded down, and its remainder.
pub inline fn of(n: Nat) -> (Nat, Nat) {
  if n.limbs.size <= longest_short_limbs { short_cbrt.cbrt(n) } else { long_root.cbrt(n) }
}
