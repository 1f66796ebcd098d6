// The terms that the package's claims are written in. None of this is compiled.

import big { power }

// Whether `root` is the whole part of the root of `n`, and `remainder` is what it leaves over.
pub spec fn is_root(n: Int, degree: Int, root: Int, remainder: Int) -> Bool {
  power(root, degree) <= n < power(root + 1, degree) and remainder == n - power(root, degree)
}

// Whether `guess` is the whole part of the root of `n`, or one more than that.
pub spec fn is_root_or_next(n: Int, degree: Int, guess: Int) -> Bool {
  guess >= 1 and power(guess - 1, degree) <= n < power(guess + 1, degree)
}

// A number for `any` and `every` to range over. A plain Int there would stop at 64 bits.
pub spec data Natural { value: Int }

// Whether `n` is some number's power of this degree.
pub spec fn is_power(n: Int, degree: Int) -> Bool {
  any base: Natural { base.value >= 0 and power(base.value, degree) == n }
}

// Whether `n` is an odd number times 2^count.
pub spec fn has_twos(n: Int, count: Int) -> Bool {
  count >= 0 and n % power(2, count) == 0 and n / power(2, count) % 2 == 1
}
