import system { FakeStdout }

test "the spread prints as README.md shows" {
  var stdout = FakeStdout.new()
  with Console = edit stdout { main() }
  expect stdout.out.utf8_lossy().lines() == [
    "0x08 (pwm) moves to 0x10",
    "0x48 (uart.send) moves to 0x50",
    "The tick's priority becomes 0xf0.",
    "a width of 2 has no room for 5 distinct priorities; the narrowest that has is 3",
  ]
}
