// Limits a number's exponent by its small prime factors. The exponent divides the number of times
// that any prime divides the number, so a prime that divides it just once shows that it's no power.

import big { Nat }
import ./exact
import ./modulus { Modulus }
import ./primes

// Odd primes whose squares all divide one word, so that one pass over a number serves them all.
type Group { primes: List<u64>, squares: Modulus }

const groups = group_by_word(primes.up_to(1000)[1..])

// A longer number has more exponents to try, so it's worth another group for this many limbs.
const limbs_per_group = 4

// Returns a number that no exponent of `n` can exceed.
pub fn of(n: Nat) -> Size {
  require n.bit_length() >= 2

  twos = exact.count_twos(n)
  if twos > 0 { return twos }

  // No prime below `least_factor` divides `n`.
  var least_factor: u64 = 3, has_factor = false
  for group in groups.first_items(1 + n.limbs.size / limbs_per_group) {
    reduced = group.squares.remainder_of(n)
    for prime in group.primes {
      if reduced % prime == 0 {
        if reduced % (prime * prime) != 0 { return 1 }
        has_factor = true
      } else if not has_factor {
        least_factor = prime + 2
      }
    }
  }

  // The base is at least that factor, so each multiplication by it adds at least this many bits.
  (n.bit_length() - 1) / (least_factor.bit_width() - 1)
}

fn group_by_word(ascending: [Size]) -> List<Group> {
  var found = List<Group>(), members = List<u64>(), product: u64 = 1
  for each in ascending {
    prime = u64(each)
    if product >= modulus.limit / (prime * prime) {
      found.push(Group { primes: replace(edit members, []), squares: Modulus(product) })
      product = 1
    }

    members.push(prime)
    product *= prime * prime
  }

  found.push(Group { primes: members, squares: Modulus(product) })
  found
}
