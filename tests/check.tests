import priorities {
  BrokenRule, Collapse, DistinctPriority, Priority, Width, check, find_collapses, find_fields,
}

data Uart { baud: u32, priority: Priority, stop_bits: u8 }
data Board { name: Str, tick: Priority, uart: Uart, fault: u8 } where fault < 0x40, "priority"

const board = Board {
  name: "demo",
  tick: 0x4f,
  uart: Uart { baud: 9601, priority: 0x41, stop_bits: 0x0f },
  fault: 0x3f,
}

test "each priority is truncated, and nothing else is" {
  uart = Uart { baud: 9601, priority: 0x40, stop_bits: 0x0f }
  expect check(board, 4).truncated == Board { name: "demo", tick: 0x40, uart, fault: 0x30 }
}

test "a collapse is reported with the values as they were written" {
  priorities: List<DistinctPriority> = [
    DistinctPriority { value: 0x41, paths: ["uart.priority"] },
    DistinctPriority { value: 0x4f, paths: ["tick"] },
  ]

  expect check(board, 4).collapses == [Collapse { level: 0x40, priorities }]
  expect check(board, 5).collapses.is_empty()
}

test "at eight bits nothing is changed or flagged" {
  report = check(board, 8)
  expect report.truncated == board and report.collapses.is_empty()
}

test "a truncated record passes a second check untouched" (
  uarts: (Uart, Uart, Uart),
  width: Width,
) {
  once = check(uarts, width).truncated
  again = check(once, width)
  expect again.truncated == once and again.collapses.is_empty()
}

data Task { priority: Priority where it > 0 }
data Kernel { worker: Task }

test "a field that's truncated out of its range is named" {
  kernel = Kernel { worker: Task { priority: 0x10 } }
  expect check(kernel, 4).truncated == kernel
  expect check(kernel, 3) fails BrokenRule { path: "worker.priority", rule: "it > 0", .. }
}

data Link { receive: Priority, send: Priority } where send < 0xf0, receive < send
data Radio { link: Link }

test "a section whose rule needs the lost order is named, and its collapse can still be found" {
  radio = Radio { link: Link { receive: 0x40, send: 0x41 } }
  expect check(radio, 4) fails BrokenRule { path: "link", rule: "receive < send", .. }
  expect check(radio.link, 4) fails BrokenRule { path: "", rule: "receive < send", .. }
  expect find_collapses(find_fields(radio), 4).map(group => group.level) == [0x40]
}

pub type Watchdog { warning: Priority, reset: Priority }
  claim @warning != @reset

Watchdog is priorities.Config

test "a check fails if truncation breaks a type's claim" {
  expect check(Watchdog { warning: 1, reset: 2 }, 4) fails BrokenRule {
    path: "",
    rule: "@warning != @reset",
    ..,
  }
}

test "a broken rule says where and what" {
  expect "{BrokenRule { path: "link", rule: "a < b" }}"
    == "once it's truncated, link breaks its rule `a < b`"
  expect "{BrokenRule { path: "", rule: "a < b" }}"
    == "once it's truncated, the configuration breaks its rule `a < b`"
}
