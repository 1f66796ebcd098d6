// A first, rough test for each prime degree from 5 up: one small table of remainders, which passes
// about one number in `degree`. Several degrees share each pass over a number, so this is the cheap
// way to try them all.

import big { Nat, power }
import ./laws
import ./meaning { is_power }
import ./modulus { Modulus }
import ./primes
import ./root_laws { root_of }
import ./tables

const largest_degree = 1000

// `modulus` is a prime that's 1 more than a multiple of the degree, so powers leave few remainders.
// For most degrees, a list of those is smaller than one of tables.stet's BitTables would be.
type RemainderList { degree: Int, modulus: u16, remainders: List<u16> }
  where degree >= 1 and modulus > 0

spec fn RemainderList.lists_every_power(self) -> Bool {
  opaque

  every base in 0..Int(@modulus) { @remainders.has(u16.wrap(power(base, @degree) % @modulus)) }
}

// Neighboring witnesses have the same `product`.
type Witness { table: RemainderList, product: Modulus }
  where product.value % u64(table.modulus) == 0

// `positions[degree]` is where a prime degree's witness is. The claim is here, and not on
// RemainderList, since a proof only assumes a constant's outermost claims.
type Witnesses { ascending: List<Witness>, positions: [u8; largest_degree + 1] }
  claim every witness in @ascending { witness.table.lists_every_power() }

const built = Witnesses.new()

// The remainder that the last pass over a number found.
pub type Pass { modulus: u64, remainder: u64 }

pub const no_pass = Pass { modulus: 1, remainder: 0 }

pub spec fn Pass.is_over(self, n: Int) -> Bool { @modulus > 0 and @remainder == n % @modulus }

// Returns the highest degree up to `limit` that has a witness.
pub inline fn reach(limit: Size) -> Size { min(limit, largest_degree) }

// Returns false only if `n` isn't a power of this degree, which must be a prime from 5 up that's
// within reach. It passes over `n` again only if the last pass doesn't serve.
pub fn allows(n: Nat, degree: Int, edit last: Pass) -> Bool {
  proved require last.is_over(n.value())

  claim last.is_over(n.value())
  claim if is_power(n.value(), degree) { result }

  witness = built.ascending[built.positions[degree]]
  if witness.table.degree != degree { panic("only the primes from 5 up have witnesses") }
  if last.modulus != witness.product.value {
    last = Pass { modulus: witness.product.value, remainder: witness.product.remainder_of(n) }
  }

  proof witness.table.has_remainder_of_power(n.value(), last.modulus)
  witness.table.remainders.has(u16(last.remainder % u64(witness.table.modulus)))
}

proof fn RemainderList.has_remainder_of_power(self, n: Int, product: Int) {
  require n >= 0, product > 0, product % @modulus == 0, @lists_every_power()

  claim if is_power(n, @degree) { @remainders.has(u16(n % product % @modulus)) }

  spec base = root_of(n, @degree)
  root_laws.power_of_root(n, @degree)
  laws.base_can_be_reduced(base, @degree, @modulus)
}

fn RemainderList.new(degree: Int) -> RemainderList {
  require degree >= 1

  claim result.lists_every_power()

  var prime = 2 * degree + 1
  while primes.least_factor(prime) < prime { prime += 2 * degree }

  // Multiplying a base by `turn` doesn't change its power's remainder, so few need that worked out.
  turn = tables.power_modulo(2, (prime - 1) / degree, prime)
  if tables.power_modulo(turn, degree, prime) != 1 { panic("Fermat's little theorem is true") }

  var remainders = List<u16>(), is_done = List.filled(prime, false)
  for first in 0..prime {
    if is_done[first] { continue }
    remainder = u16(tables.power_modulo(first, degree, prime))
    remainders.push_unique(remainder)
    var base = first
    while not is_done[base] {
      invariant is_done.size == prime and every earlier in 0..first { is_done[earlier] }
      invariant 0 <= base < prime and (base == first or is_done[first])
      invariant covers(remainders, is_done, degree) and power(base, degree) % prime == remainder

      is_done[base] = true
      proof turn_keeps_remainder(base, turn, degree, prime)
      base = base * turn % prime
    }
  }

  RemainderList { degree, modulus: u16(prime), remainders }
}

// Whether the list has the remainder of the power of each base that's done.
spec fn covers(remainders: [u16], is_done: [Bool], degree: Int) -> Bool {
  every base in 0..is_done.size {
    if is_done[base] { remainders.has(u16.wrap(power(base, degree) % is_done.size)) }
  }
}

proof fn turn_keeps_remainder(base: Int, turn: Int, degree: Int, modulus: Int) {
  require base >= 0, turn >= 0, modulus > 0, power(turn, degree) % modulus == 1

  claim power(base * turn % modulus, degree) % modulus == power(base, degree) % modulus

  laws.base_can_be_reduced(base * turn, degree, modulus)
  laws.bases_multiply(base, turn, degree)
}

fn Witnesses.new() -> Witnesses {
  lists = primes.up_to(largest_degree)[2..].map(degree => RemainderList(degree))
  var ascending = List<Witness>(), positions = [u8(0); largest_degree + 1]
  for run in modulus.runs_within_limit(lists.map(each => u64(each.modulus))) {
    for table in lists[run.start..run.end] {
      positions[table.degree] = u8(ascending.size)
      ascending.push(Witness { table, product: run.product })
    }
  }

  Witnesses { ascending, positions }
}
