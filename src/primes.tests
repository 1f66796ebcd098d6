test "the sieve finds what trial division does, up to every small limit" {
  var expected = List<Size>()
  for limit in 0..400 {
    if limit >= 2 and expected.all(prime => limit % prime != 0) { expected.push(limit) }
    expect up_to(limit) == expected
  }
}

expect up_to(100_000).size == 9592

test "a least factor is the first prime that divides the number" {
  for n in 2..400 {
    expect least_factor(n) == up_to(n).first_where(prime => n % prime == 0)
  }
}

test after {
  1   => 2
  2   => 3
  23  => 29
  997 => 1009
}
