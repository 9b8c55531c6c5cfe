import system { FakeStdout }

test "the failure prints as README.md shows" {
  var stdout = FakeStdout.new()
  code = with Console = edit stdout { main() }
  expect code == 1
  expect stdout.out.utf8_lossy().lines() == [
    "once it's truncated, uart breaks its rule `receive < send`",
    "0x00 (overcurrent) and 0x08 (pwm) collapse into 0x00",
    "0x40 (uart.receive) and 0x48 (uart.send) collapse into 0x40",
  ]
}
