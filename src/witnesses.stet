// A first, rough test for each prime degree from 5 up: one small table of remainders, which passes
// about one number in `degree`. Several degrees share each pass over a number, so this is the cheap
// way to try them all.

import big { Nat }
import ./modulus { Modulus }
import ./primes
import ./tables

const largest_degree = 1000

// `modulus` is a prime that's 1 more than a multiple of the degree, so powers leave few remainders.
type Witness { degree: Int, modulus: u64, remainders: List<u16> }

// All the members' moduli divide `product`.
type Group { product: Modulus, members: List<Witness> }

const groups = group_by_word(primes.up_to(largest_degree)[2..].map(degree => Witness(degree)))

// Returns the highest degree up to `limit` that `first_root` covers.
pub inline fn reach(limit: Size) -> Size { min(limit, largest_degree) }

// Calls `root` with each prime degree from 5 to `limit` that `n` may be a power of, in order, and
// returns its first answer.
pub inline fn first_root<T>(n: Nat, limit: Size, root: fn(Int) -> T?) -> T? {
  for group in groups {
    if group.members[0].degree > limit { break }
    reduced = group.product.remainder_of(n)
    for witness in group.members {
      if witness.degree > limit { break }
      if not witness.remainders.has(u16(reduced % witness.modulus)) { continue }
      if take root(witness.degree) is some(found) { return found }
    }
  }

  none
}

fn Witness.new(degree: Int) -> Witness {
  var prime = 2 * degree + 1
  while primes.least_factor(prime) < prime { prime += 2 * degree }

  // Besides 0, the powers leave exactly (prime - 1) / degree remainders.
  var remainders: List<u16> = [0], base = 1
  while remainders.size <= (prime - 1) / degree {
    remainders.push_unique(u16(tables.power_modulo(base, degree, prime)))
    base += 1
  }

  Witness { degree, modulus: u64(prime), remainders }
}

fn group_by_word(ascending: [Witness]) -> List<Group> {
  modulus.runs_within_limit(ascending.map(witness => witness.modulus)).map(run => {
    Group { product: run.product, members: copy ascending[run.start..run.end] }
  })
}
