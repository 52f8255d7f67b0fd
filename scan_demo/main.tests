import system { FakeStdout }

test "it prints what README.md says" {
  var stdout = FakeStdout.new()
  with Console = edit stdout { expect main() == 0 }
  expect stdout.out.utf8_lossy() == "35% of blue light, with a spread of 22\n"
}
