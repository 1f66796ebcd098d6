import system { FakeStdout }

test "the example prints the monthly rate" {
  var stdout = FakeStdout.new()
  code = with Console = edit stdout { main() }
  expect code == 0 and stdout.out.utf8_lossy() == "1.004074123784 (above)\n"
}
