import system { FakeStdout }

test "the morning needs two white references, and little lamp time" {
  var stdout = FakeStdout.new()
  with Console = edit stdout { expect main() == 0 }
  printed = stdout.out.utf8_lossy()
  expect printed.count("white reference") == 2
  expect printed.contains("27.1 °C (temperature_changed)")
  expect printed.contains("on for 14 s")
}
