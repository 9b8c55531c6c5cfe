// A number, a text or a time holds no priority, so it mustn't stop a record from being checked.

import priorities { Priority, check }

data Uart { name: Literal, started: MonotonicTime, priority: Priority }

test "a record with a literal and a monotonic time is checked" {
  uart = Uart { name: "console", started: Clock.monotonic(), priority: 17 }
  expect check(uart, 4).truncated == Uart { ..uart, priority: 16 }
}
