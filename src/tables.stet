// The quick tests. A power can leave only a few of the possible remainders: a square is 0, 1, 2 or
// 4 modulo 7, and a cube is 0, 1 or 6. The compiler builds tables of those remainders, and a number
// that leaves any other one isn't a power.

import big { Nat, power }
import ./laws
import ./meaning { is_power }
import ./modulus { Modulus }
import ./primes

// Each prime degree up to this one has tables. Higher ones would need larger tables, and gain less,
// since their roots are short enough to estimate quickly.
pub const largest_degree = 61

// A degree gets tables until about one number in this many passes them all, or until the product of
// their moduli fills a word.
const wanted_odds = 100_000

// Enough moduli for every degree's tables.
const moduli = primes.up_to(2000)

// Bit `r` is set if some power leaves the remainder `r`.
type BitTable { degree: Int, modulus: Int, bits: List<u64> }
  where modulus > 0 and 64 * bits.size >= modulus

spec fn BitTable.has_every_power(self) -> Bool {
  opaque

  every base in 0..@modulus { is_set(@bits, power(base, @degree) % @modulus) }
}

// The tables for one prime degree. All their moduli divide `product`, so one pass over a long
// number serves them all.
type Filter { degree: Int, product: Modulus, tables: List<BitTable> } where degree >= 2

spec fn Filter.is_sound(self) -> Bool {
  opaque

  every each in @tables {
    each.degree == @degree and @product.value % each.modulus == 0 and each.has_every_power()
  }
}

// `squares` needs only the number's lowest limb, and rejects five numbers in six. The claims are
// here, and not on the parts, since a proof only assumes a constant's outermost claims.
type Filters { ascending: List<Filter>, squares: BitTable }
  where ascending.size >= 2 and ascending[0].degree == 2 and ascending[1].degree == 3
  claim every filter in @ascending { filter.is_sound() }
  claim @squares.degree == 2 and @squares.has_every_power()

const filters = Filters.new()

fn Filters.new() -> Filters {
  var ascending = List<Filter>()
  for degree in primes.up_to(largest_degree) { ascending.push(Filter(degree)) }
  Filters { ascending, squares: BitTable(2, 256) }
}

// Returns false only if `n` isn't a power of this degree.
pub fn could_be_power(n: Nat, degree: Int) -> Bool {
  require degree >= 1

  claim if is_power(n.value(), degree) { result }

  proof laws.power_of_multiple_is_power(n.value(), degree, 2)
  if degree % 2 == 0 and not filters.squares.allows_low_byte(n) { return false }
  passes_all(filters.ascending, n, degree)
}

// The same for a square or a cube, with no search, since `Filters` is only built if theirs are its
// first two. It skips the table for 256.
pub inline fn could_be_low_power(n: Nat, degree: Int) -> Bool {
  require 2 <= degree <= 3

  claim if is_power(n.value(), degree) { result }

  filters.ascending[degree - 2].allows(n)
}

// A sixth power, say, is both a square and a cube, so every filter whose degree divides it applies.
fn passes_all(ascending: [Filter], n: Nat, degree: Int) -> Bool {
  require degree >= 1
  proved require every filter in ascending { filter.is_sound() }

  claim if is_power(n.value(), degree) { result }

  for filter in ascending {
    if filter.degree > degree { break }
    proof laws.power_of_multiple_is_power(n.value(), degree, filter.degree)
    if degree % filter.degree == 0 and not filter.allows(n) { return false }
  }

  true
}

fn Filter.new(degree: Int) -> Filter {
  require degree >= 2

  claim result.is_sound()

  var tables = List<BitTable>(), product: u64 = 1, odds = 1

  // If a prime is 1 more than a multiple of the degree, about one remainder in `degree` is a
  // power's. For any other prime they all are, so its table would reject nothing.
  for prime in moduli.filter(prime => prime % degree == 1) {
    if odds >= wanted_odds or product >= modulus.limit / u64(prime) { break }

    tables.push(BitTable(degree, prime))
    product *= u64(prime)
    odds *= degree
  }

  Filter { degree, product: Modulus(product), tables }
}

fn Filter.allows(self, n: Nat) -> Bool {
  proved require @is_sound()

  claim if is_power(n.value(), @degree) { result }

  reduced = if n.limbs is [only] { only } else { @product.remainder_of(n) }
  prove if is_power(n.value(), @degree) {
    every each in @tables { each.allows(reduced) }
  } by {
    prove every each in @tables { each.allows(reduced) } by {
      laws.remainder_of_remainder(n.value(), @product.value, each.modulus)
      each.passes_powers(n.value(), reduced)
    }
  }

  @tables.all(each => each.allows(reduced))
}

fn BitTable.new(degree: Int, modulus: Int) -> BitTable {
  require degree >= 0, modulus > 0

  claim result.degree == degree and result.modulus == modulus and result.has_every_power()

  var bits = List<u64>.filled(modulus.ceil_div(64), 0)
  for base in 0..modulus { set_bit(edit bits, power_modulo(base, degree, modulus)) }

  BitTable { degree, modulus, bits }
}

inline fn BitTable.allows(self, n: u64) -> Bool { has_bit(@bits, Int(n % u64(@modulus))) }

inline fn BitTable.allows_low_byte(self, n: Nat) -> Bool {
  require @modulus == 256
  proved require @has_every_power()

  claim if is_power(n.value(), @degree) { result }

  low = n.limbs.first() else 0
  proof @passes_powers(n.value(), low)
  has_bit(@bits, Int(low % 256))
}

// A table allows any word that leaves the same remainder as a power does.
proof fn BitTable.passes_powers(self, n: Int, reduced: u64) {
  require @has_every_power()

  claim if is_power(n, @degree) and reduced % @modulus == n % @modulus { @allows(reduced) }

  prove every base: meaning.Number {
    if base.value >= 0 and power(base.value, @degree) == n and reduced % @modulus == n % @modulus {
      @allows(reduced)
    }
  } by {
    laws.base_can_be_reduced(base.value, @degree, @modulus)
  }
}

pub fn power_modulo(base: Int, exponent: Int, modulus: Int) -> Int {
  require base >= 0, exponent >= 0, modulus > 0

  claim result == power(base, exponent) % modulus and 0 <= result < modulus

  var raised = 1 % modulus, square = base, left = exponent
  while left > 0 {
    invariant raised * power(square, left) % modulus == power(base, exponent) % modulus
    decreases left

    proof laws.square_and_multiply(raised, square, left, modulus)
    if left % 2 == 1 { raised = raised * square % modulus }
    square = square * square % modulus
    left /= 2
  }

  raised
}

spec fn is_set(bits: [u64], at: Int) -> Bool {
  0 <= at < 64 * bits.size and (bits[at / 64] >> (at % 64)) & 1 == 1
}

inline fn has_bit(bits: [u64], at: Int) -> Bool { (bits[at / 64] >> (at % 64)) & 1 == 1 }

fn set_bit(edit bits: [u64], at: Int) {
  require 0 <= at < 64 * bits.size

  claim every other in 0..64 * bits.size {
    is_set(bits, other) == (other == at or is_set(old bits, other))
  }

  bits[at / 64] |= u64(1) << (at % 64)
}
