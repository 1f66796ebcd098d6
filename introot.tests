import ./test/helpers/plain
import ./test/helpers/samples

fn nat(digits: Str) -> Nat { Nat.parse_decimal(digits) else panic("not a number") }

test "a square root is exact where a double's is wrong" {
  expect sqrt(nat("81129638414606699710187514626048"))
    == Root { root: nat("9007199254740992"), remainder: nat("18014398509481984") }
}

test "the square root of 2 comes out to fifty places" {
  expect sqrt(nat("10").pow(100).shl(1)).root
    == nat("141421356237309504880168872420969807856967187537694")
}

fn plain_root(n: Nat, degree: Size) -> Root {
  (found, remainder) = plain.root(n, degree)
  Root { root: found, remainder }
}

test "the cube root of 2 comes out to fifty places" {
  expect root(nat("10").pow(150).shl(1), 3).root
    == nat("125992104989487316476721060727822835057025146470150")
}

test "any root is the plain one" (size: u8, choice: u8, seed: u64) {
  n = samples.number(3 * Int(size), seed)
  for degree in [1 + Int(choice) % 8, 1 + Int(choice)] {
    expect root(n, degree) == plain_root(n, degree)
  }
}

test "a root steps up exactly at a power" (size: u8, choice: u8, seed: u64) {
  degree = 2 + Int(choice) % 30
  base = samples.number(1 + Int(size), seed)
  raised = base.pow(degree)
  expect root(raised, degree) == Root { root: base, remainder: Nat.zero() }
  expect root(raised.add(samples.one), degree) == Root { root: base, remainder: samples.one }
  expect root(samples.before(raised), degree).root == samples.before(base)
}

fn word_root(n: u64, degree: Degree) -> (u64, u64) {
  found = root(Nat.from_u64(n), degree)
  (found.root.low_limbs(1)[0], found.remainder.low_limbs(1)[0])
}

test word_root {
  0, 2                     => (0, 0)
  1, 2                     => (1, 0)
  26, 3                    => (2, 18)
  27, 3                    => (3, 0)
  0xffff_ffff_ffff_ffff, 2 => (0xffff_ffff, 0x1_ffff_fffe)
  1 << 63, 63              => (2, 0)
  1 << 63, 64              => (1, 0x7fff_ffff_ffff_ffff)
  5, Int.max_value()       => (1, 4)
}

test "a word's root is the plain one" (n: u64, choice: u8) {
  degree = 2 + Int(choice) % 70
  expect root(Nat.from_u64(n), degree) == plain_root(Nat.from_u64(n), degree)
}

test "the root steps up exactly at each of the largest and smallest powers in a word" {
  for degree in 2..64 {
    (largest, _) = word_root(u64.max_value(), degree)
    for offset in 0..min(Int(largest) - 1, 20) {
      for base in [2 + u64(offset), largest - u64(offset)] {
        expect word_root(base.pow(degree), degree) == (base, 0)
        expect word_root(base.pow(degree) - 1, degree).0 == base - 1
      }
    }
  }
}

test "a degree near the number's length, or far beyond it, has a root of 1 or 2" {
  n = samples.one.shl(200)
  expect root(n, 200) == Root { root: nat("2"), remainder: Nat.zero() }
  expect root(n, each(201, Int.max_value()))
    == Root { root: samples.one, remainder: samples.before(n) }
  expect root(Nat.zero(), Int.max_value()) == Root { root: Nat.zero(), remainder: Nat.zero() }
}

test "squares, cubes and higher powers are told apart" {
  n = nat("1000000007").pow(15)
  expect is_cube(n) and is_power(n, 5) and is_power(n, 15)
  expect not is_square(n) and not is_power(n, 9) and not is_power(n, Int.max_value())
  expect is_square(n.mul(nat("1000000007"))) and not is_cube(n.shl(1))
  expect exact_root(n, 15) == nat("1000000007")
  expect could_be_power(n, 15) and not could_be_power(n, 2)
}

test "the quick test says perhaps unless a prime with tables divides the degree" {
  three = nat("3")
  expect could_be_power(three, 67) and not is_power(three, 67)
  expect not could_be_power(three, 2 * 67)
}

test "0 and 1 are powers of every degree" {
  n = each(Nat.zero(), samples.one)
  expect exact_root(n, each(1, 2, 3, 64, Int.max_value())) == n
}

test "a perfect power is reported with its largest exponent" {
  expect perfect_power(nat("64")) == Power { base: nat("2"), exponent: 6 }
  expect perfect_power(nat("1000").pow(40)) == Power { base: nat("10"), exponent: 120 }
  expect perfect_power(nat("72")) is none
  expect perfect_power(samples.before(samples.one.shl(521))) is none
}

test "0 and 1 are reported as squares" {
  n = each(Nat.zero(), samples.one)
  expect perfect_power(n) == Power { base: n, exponent: 2 }
}

test "a logarithm counts digits where a double miscounts them" {
  ten = nat("10")
  expect log(nat("999999999999999999"), ten) == 17
  expect log(ten.pow(400), ten) == 400
  expect log(samples.one, ten) == 0
}

test "zero has no logarithm, and nothing has one to the base 0 or 1" {
  expect log(Nat.zero(), nat("2")) fails :number_is_zero
  expect log(nat("5"), each(Nat.zero(), samples.one)) fails :base_below_two
  expect log(Nat.zero(), samples.one) fails :base_below_two
  expect "{LogError.number_is_zero}" == "zero has no logarithm"
}
