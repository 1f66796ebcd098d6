// Facts about prime factors. None of this is compiled.

import big { power }
import ./laws
import ./meaning { has_factors, is_power, is_prime }
import ./root_laws { root_of }

pub proof fn multiple_divides(factor: Int, quotient: Int) {
  require factor > 0, quotient >= 0

  claim factor * quotient % factor == 0 and factor * quotient / factor == quotient
}

// A divisor of a divisor is a divisor.
pub proof fn divisors_chain(small: Int, middle: Int, n: Int) {
  require small > 0, middle > 0, n >= 0

  claim if middle % small == 0 and n % middle == 0 { n % small == 0 }
}

// Euclid's lemma: a prime that divides a product divides one of its factors.
pub proof fn prime_divides_a_factor(prime: Int, a: Int, b: Int) {
  require is_prime(prime), a >= 0, b >= 0, a * b % prime == 0

  claim a % prime == 0 or b % prime == 0
  decreases a

  if a >= prime {
    prime_divides_a_factor(prime, a % prime, b)
  } else if a >= 2 {
    // The prime's remainder by `a` is smaller, and isn't 0.
    prove prime % a != 0
    prime_divides_a_factor(prime, prime % a, b)
  }
}

pub proof fn prime_divides_base(prime: Int, base: Int, exponent: Int) {
  require is_prime(prime), base >= 0, exponent >= 0

  claim if power(base, exponent) % prime == 0 { base % prime == 0 }
  decreases exponent

  if exponent > 0 and power(base, exponent) % prime == 0 {
    prime_divides_a_factor(prime, base, power(base, exponent - 1))
    prime_divides_base(prime, base, exponent - 1)
  }
}

pub proof fn has_factors_of_product(rest: Int, prime: Int, count: Int) {
  require prime >= 2, rest >= 0, rest % prime != 0, count >= 0

  claim has_factors(power(prime, count) * rest, prime, count)
  claim power(prime, count) * rest / power(prime, count) == rest
}

// Only one count is right.
pub proof fn count_is_unique(n: Int, prime: Int, a: Int, b: Int) {
  require n >= 0, prime >= 2, has_factors(n, prime, a), has_factors(n, prime, b)

  claim a == b

  if a != b {
    spec low = min(a, b)
    spec high = max(a, b)
    spec extra = power(prime, high - low - 1) * (n / power(prime, high))
    big.exponents_add(prime, low, high - low)
    prove n == power(prime, low) * (prime * extra)
    multiple_divides(power(prime, low), prime * extra)
    multiple_divides(prime, extra)
  }
}

// How many times a prime divides a positive number.
spec fn count_of(n: Int, prime: Int) -> Int {
  opaque

  claim result >= 0
  decreases n

  if prime >= 2 and n > 0 and n % prime == 0 { 1 + count_of(n / prime, prime) } else { 0 }
}

proof fn count_of_is_right(n: Int, prime: Int) {
  require n > 0, prime >= 2

  claim has_factors(n, prime, count_of(n, prime))
  decreases n

  if n % prime == 0 { count_of_is_right(n / prime, prime) }
}

// A power has `degree` times as many of each prime as its base, and without them it's still the
// power of the base without them.
pub proof fn factors_of_power(base: Int, degree: Int, prime: Int, count: Int) {
  require base >= 0, degree >= 1, is_prime(prime), has_factors(base, prime, count)

  spec n = power(base, degree)

  claim has_factors(n, prime, count * degree)
  claim n / power(prime, count * degree) == power(base / power(prime, count), degree)

  spec rest = base / power(prime, count)
  laws.bases_multiply(power(prime, count), rest, degree)
  laws.exponents_multiply(prime, count, degree)
  prime_divides_base(prime, rest, degree)
  has_factors_of_product(power(rest, degree), prime, count * degree)
}

// So a power's degree divides the count of each of its primes.
pub proof fn degree_divides_count(n: Int, degree: Int, prime: Int, count: Int) {
  require n >= 0, degree >= 1, is_prime(prime), has_factors(n, prime, count)

  claim if is_power(n, degree) {
    count % degree == 0 and is_power(n / power(prime, count), degree)
  }

  if is_power(n, degree) {
    spec base = root_of(n, degree)
    root_laws.power_of_root(n, degree)
    count_of_is_right(base, prime)
    factors_of_power(base, degree, prime, count_of(base, prime))
    count_is_unique(n, prime, count, count_of(base, prime) * degree)
  }
}

pub proof fn odd_square_is_one_modulo_8(n: Int) {
  require n % 2 == 1, is_power(n, 2)

  claim n % 8 == 1

  spec root = root_of(n, 2)
  root_laws.power_of_root(n, 2)
  laws.base_can_be_reduced(root, 2, 8)
  laws.square_and_cube(root % 8)
  prove n % 8 == 1 by { cases root % 8 }
}

// The smallest divisor of `n` from `start` up.
spec fn least_divisor(n: Int, start: Int) -> Int {
  require start >= 2
  decreases n - start

  claim if n >= start { start <= result <= n and n % result == 0 }
  claim every divisor in start..result { n % divisor != 0 }

  if start >= n { n } else if n % start == 0 { start } else { least_divisor(n, start + 1) }
}

pub spec fn least_prime(n: Int) -> Int {
  opaque

  least_divisor(n, 2)
}

pub proof fn least_prime_divides(n: Int) {
  require n >= 2

  spec prime = least_prime(n)

  claim is_prime(prime) and prime <= n and n % prime == 0
}

// A number has as many of a prime as its remainder by a higher power of that prime does.
pub proof fn count_from_remainder(n: Int, modulus: Int, prime: Int, count: Int) {
  require n >= 0, modulus > 0, has_factors(n % modulus, prime, count)
  require modulus % power(prime, count + 1) == 0

  claim has_factors(n, prime, count)

  spec unit = power(prime, count)
  spec multiple = n / modulus * (modulus / (prime * unit))
  spec rest = n % modulus / unit
  prove n == unit * (rest + prime * multiple)
  big.division_is_unique(rest + prime * multiple, prime, rest / prime + multiple, rest % prime)
}

// A power's base is at least the power's least prime.
pub proof fn base_is_at_least(n: Int, degree: Int, least: Int) {
  require n >= 2, degree >= 1, least >= 0, is_power(n, degree)
  require every prime in 2..least { not is_prime(prime) or n % prime != 0 }

  claim power(least, degree) <= n

  spec base = root_of(n, degree)
  root_laws.power_of_root(n, degree)
  root_laws.degree_is_below_length(n, degree)
  least_prime_divides(base)
  multiple_divides(base, power(base, degree - 1))
  root_laws.powers_grow(least, base, degree)
}

// A divisor of `n * prime` either divides `n` or has that prime as a factor.
pub proof fn divisor_without_prime(divisor: Int, n: Int, prime: Int) {
  require is_prime(prime), divisor > 0, n >= 0, n * prime % divisor == 0

  claim if divisor % prime == 0 { n % (divisor / prime) == 0 } else { n % divisor == 0 }

  spec quotient = n * prime / divisor
  prime_divides_a_factor(prime, divisor, quotient)
  if divisor % prime != 0 {
    big.multiply_both_sides(divisor, quotient, prime * (quotient / prime))
  }
}

// If a number's prime power is also a power of some degree, the number is a power of what's left of
// that degree without the prime.
pub proof fn root_is_power(root: Int, prime: Int, degree: Int) {
  require root >= 0, is_prime(prime), degree >= 1, is_power(power(root, prime), degree)

  claim is_power(root, if degree % prime == 0 { degree / prime } else { degree })

  if degree % prime == 0 {
    spec base = root_of(power(root, prime), degree)
    spec inner = power(base, degree / prime)
    root_laws.power_of_root(power(root, prime), degree)
    laws.exponents_multiply(base, degree / prime, prime)
    root_laws.powers_grow(inner, root, prime)
    root_laws.powers_grow(root, inner, prime)
  } else {
    root_keeps_other_degree(root, prime, degree)
  }
}

// This takes the root's prime factors out one at a time. The degree divides each one's count.
proof fn root_keeps_other_degree(root: Int, prime: Int, degree: Int) {
  require root >= 0, is_prime(prime), degree >= 1, degree % prime != 0
  require is_power(power(root, prime), degree)

  claim is_power(root, degree)
  decreases root

  if root <= 1 {
    laws.powers_of_zero_and_one(degree)
  } else {
    spec factor = least_prime(root)
    spec count = count_of(root, factor)
    spec rest = root / power(factor, count)
    count_of_is_right(root, factor)
    factors_of_power(root, prime, factor, count)
    degree_divides_count(power(root, prime), degree, factor, count * prime)
    divisor_without_prime(degree, count, prime)
    root_keeps_other_degree(rest, prime, degree)
    root_laws.power_of_root(rest, degree)
    laws.exponents_multiply(factor, count / degree, degree)
    laws.bases_multiply(power(factor, count / degree), root_of(rest, degree), degree)
  }
}
