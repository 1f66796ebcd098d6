import system { FakeEnv, FakeLog, FakeStdout }

test "the demo describes a perfect power" {
  var stdout = FakeStdout.new()
  env = FakeEnv { arguments: ["1024"] }
  code = with Console = edit stdout, Log = FakeLog.new(), Env = env { main() }
  expect code == 0
  expect stdout.out.utf8_lossy() == """
    1024
      square root: 32, remainder 0
      cube root: 10, remainder 24
      logarithm to base 10: 3
      perfect power: 2^10

    """
}

test "the demo describes zero, and a number that's no power" {
  var stdout = FakeStdout.new()
  env = FakeEnv { arguments: ["0", "72"] }
  code = with Console = edit stdout, Log = FakeLog.new(), Env = env { main() }
  expect code == 0
  expect stdout.out.utf8_lossy() == """
    0
      square root: 0, remainder 0
      cube root: 0, remainder 0
      logarithm to base 10: zero has no logarithm
      perfect power: 0^2
    72
      square root: 8, remainder 8
      cube root: 4, remainder 8
      logarithm to base 10: 1
      not a perfect power

    """
}

test "the demo refuses anything but a number" {
  var stdout = FakeStdout.new()
  env = FakeEnv { arguments: each(List<Text>(), ["-1"], ["1e9"]) }
  code = with Console = edit stdout, Log = FakeLog.new(), Env = env { main() }
  expect code == 2 and stdout.out.is_empty()
}
