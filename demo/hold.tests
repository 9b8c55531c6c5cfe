import system { FakeStdout }

test "holding prints as README.md shows" {
  var stdout = FakeStdout.new()
  with Console = edit stdout { main() }
  expect stdout.out.utf8_lossy().lines() == [
    "0x40 (timer) moves to 0x30",
    "0x50 (uart.receive) moves to 0x40",
    "The radio's priority is 0x60.",
    "a width of 4 has no room for 0x50 (uart.receive) and 0x58 (uart.send); the narrowest that has is 5",
    "there's no priority at `uart`",
  ]
}
