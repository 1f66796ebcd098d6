import ./tests/samples

fn nat(digits: Str) -> Nat { Nat.parse_decimal(digits) else panic("not a number") }

test "a square root is exact where a double's is wrong" {
  expect sqrt(nat("81129638414606699710187514626048"))
    == Root { root: nat("9007199254740992"), remainder: nat("18014398509481984") }
}

test "the square root of 2 comes out to fifty places" {
  expect sqrt(nat("10").pow(100).shl(1)).root
    == nat("141421356237309504880168872420969807856967187537694")
}
