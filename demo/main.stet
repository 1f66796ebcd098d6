// A program that uses the package. It describes each number on its command line.

import big { Nat }
import introot
import system

fn describe(n: Nat) {
  Console.print("{n}")
  for (name, degree) in [("square", 2), ("cube", 3)] {
    found = introot.root(n, degree)
    Console.print("  {name} root: {found.root}, remainder {found.remainder}")
  }

  logarithm = "{introot.log(n, Nat.from_u64(10))}" catch e { "{e}" }
  Console.print("  logarithm to base 10: {logarithm}")

  match introot.perfect_power(n) {
    some(found) => Console.print("  perfect power: {found.base}^{found.exponent}")
    none => Console.print("  not a perfect power")
  }
}

fn main() -> u8 {
  arguments = Env.args()
  if arguments.is_empty() {
    Log.line("usage: demo NUMBER...")
    return 2
  }

  for argument in arguments {
    n = Nat.parse_decimal(argument.utf8_lossy(), system.no_limit) else {
      Log.line("expected only decimal digits, but found {argument.utf8_lossy()}")
      return 2
    }

    describe(n)
  }

  0
}
