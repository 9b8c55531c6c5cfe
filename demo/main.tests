import system { FakeStdout }

test "the demo prints what README.md shows" {
  var stdout = FakeStdout.new()
  code = with Console = edit stdout { main() }
  expect code == 0
  expect stdout.out.utf8_lossy().lines() == [
    "0x00 (overcurrent) and 0x10 (tasks[0].priority) collapse into 0x00",
    "The UART's priority becomes 0x40.",
  ]
}
