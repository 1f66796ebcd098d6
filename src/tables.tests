import random
import ../test/helpers/samples

test "a table holds exactly the remainders of powers" {
  expect [u64(0), 1, 2, 3, 4, 5, 6].filter(n => BitTable(2, 7).allows(n)) == [0, 1, 2, 4]
  expect [u64(0), 1, 2, 3, 4, 5, 6].filter(n => BitTable(3, 7).allows(n)) == [0, 1, 6]
}

test "a true power is never rejected" (size: u8, choice: u8, seed: u64) {
  degree = 1 + Int(choice) % 130
  expect could_be_power(samples.number(size, seed).pow(degree), degree)
}

test "a square's and a cube's own tables give the same answer" (limbs: List<u64>) {
  n = Nat.from_limbs(limbs.first_items(2))
  for degree in [2, 3] {
    expect could_be_low_power(n, degree) == passes_all(filters.ascending, n, degree)
    expect could_be_low_power(n.pow(degree), degree)
  }
}

test "the powers of every remainder pass every table" {
  set_time_limit(120s)
  for filter in filters.ascending {
    for base in 0..(filter.tables.last()?.modulus else panic("every degree has tables")) {
      expect could_be_power(Nat.from_u64(u64(base)).pow(filter.degree), filter.degree)
    }
  }
}

test "each degree's tables reject nearly all other numbers" {
  var rng = random.new(1)
  numbers = List.filled_by(1000, _ => Nat.from_limbs([rng.next(), rng.next()]))
  for degree in 2..=largest_degree { expect numbers.count(n => could_be_power(n, degree)) <= 2 }
}

test "the tables take less than 4 KB in all" {
  expect filters.ascending.sum(filter => filter.tables.sum(each => 8 * each.bits.size)) < 4096
}
