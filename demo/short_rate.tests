import system { FakeStdout }

test "the example prints the monthly rate to six places" {
  var stdout = FakeStdout.new()
  code = with Console = edit stdout { main() }
  expect code == 0 and stdout.out.utf8_lossy() == "1.004074 (below)\n"
}
