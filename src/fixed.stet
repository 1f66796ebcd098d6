// Numbers of a fixed count of limbs, kept in arrays. Every loop here is unrolled, and nothing
// branches on a number's real length, which a processor can't predict.

import big { Nat }
import ./limbs

// Returns the limbs of a positive number, with zeros above them.
pub inline fn from_nat<size>(n: Nat) -> [u64; size] {
  require 0 < n.limbs.size <= size

  var padded = [u64(0); size]
  for i in 0..size {
    padded[i] = n.limbs[min(i, n.limbs.size - 1)] * u64(i < n.limbs.size)
  }

  padded
}

pub inline fn to_nat<size>(n: [u64; size]) -> Nat {
  var used = 0
  for i in 0..size { used = max(used, (i + 1) * Int(n[i] != 0)) }

  var list = List<u64>.filled(size, 0)
  for i in 0..size { list[i] = n[i] }
  list.truncate(used)
  Nat { limbs: list }
}

// Subtracts `other`, and returns 1 if that wrapped around, or else 0.
pub inline fn subtract<size>(edit total: [u64; size], other: [u64; size]) -> u64 {
  var borrow: u64 = 0
  for i in 0..size {
    (total[i], borrow) = limbs.subtract_borrowing(total[i], other[i], borrow)
  }

  borrow
}

pub inline fn product<left, right>(a: [u64; left], b: [u64; right]) -> [u64; left + right] {
  var total = [u64(0); left + right]
  for j in 0..right {
    var carry: u64 = 0
    for i in 0..left {
      sum = limbs.multiply_add(a[i], b[j], total[i + j], carry)
      total[i + j] = sum.low
      carry = sum.high
    }

    total[left + j] = carry
  }

  total
}

// Returns a power that is known to fit in four limbs.
pub inline fn power_in_four(base: u64, exponent: Size) -> [u64; 4] {
  require exponent < 256

  // Each half of the exponent has a power that fits in half of the limbs.
  var low: u64 = 1, square = base
  for bit in 2..8 {
    low = low *% base_or_one(square, exponent >> bit)
    square = square *% square
  }

  double_exponent(double_exponent([low], base, exponent / 2), base, exponent)
}

// Returns a power that is known to fit in eight limbs.
pub inline fn power_in_eight(base: u64, exponent: Size) -> [u64; 8] {
  require exponent < 512

  double_exponent(power_in_four(base, exponent / 2), base, exponent)
}

// Given the power of half the exponent, rounded down, returns the whole power.
inline fn double_exponent<size>(half: [u64; size], base: u64, exponent: Size) -> [u64; 2 * size] {
  whole = product(product(half, half), [base_or_one(base, exponent)])
  var raised = [u64(0); 2 * size]
  for i in 0..2 * size { raised[i] = whole[i] }
  raised
}

// Returns `base` to the power of the exponent's lowest bit.
inline fn base_or_one(base: u64, exponent: Int) -> u64 {
  if exponent & 1 == 1 { base } else { 1 }
}
