import system { FakeStdout }

test "it prints what README.md says" {
  var stdout = FakeStdout.new()
  with Console = edit stdout { expect main() == 0 }
  expect stdout.out.utf8_lossy() == "80% of blue light\n52% of blue light\n24% of blue light\n"
}
