// A check that fails still lists every group.

import priorities { Config, Priority, Width, check }

// The lines that a check's failure prints. A newline at the end would add an empty one.
fn printed(config: any Config, width: Width) -> List<Text> {
  _ = check(config, width) catch failure { return "{failure}".split('\n').map(line => "{line}") }
  []
}

data Link { receive: Priority, send: Priority } where receive < send
data MotorBoard { overcurrent: Priority, pwm: Priority, uart: Link, can: Link, tick: Priority }

const motor_board = MotorBoard {
  overcurrent: 0x00,
  pwm: 0x08,
  uart: Link { receive: 0x40, send: 0x48 },
  can: Link { receive: 0x60, send: 0x64 },
  tick: 0xf0,
}

test "a failure lists every group, even those that broke no rule" {
  expect printed(motor_board, 4) == [
    "once it's truncated, uart breaks its rule `receive < send`",
    "0x00 (overcurrent) and 0x08 (pwm) collapse into 0x00",
    "0x40 (uart.receive) and 0x48 (uart.send) collapse into 0x40",
    "0x60 (can.receive) and 0x64 (can.send) collapse into 0x60",
  ]
}

test "the groups are those of the width that was asked for" {
  expect printed(motor_board, 5) == [
    "once it's truncated, can breaks its rule `receive < send`",
    "0x60 (can.receive) and 0x64 (can.send) collapse into 0x60",
  ]

  report = check(motor_board, 6)
  expect report.truncated == motor_board and report.collapses.is_empty()
}

data Kernel { worker: Priority where it > 0, log: Priority }

test "a failure with no groups prints just its rule" {
  expect printed(Kernel { worker: 0x08, log: 0x40 }, 4)
    == ["once it's truncated, worker breaks its rule `it > 0`"]
}

data FaultKernel { worker: Priority where it > 0, log: Priority, fault: Priority }

test "a group has the field that broke, and those after it" {
  expect printed(FaultKernel { worker: 0x08, log: 0x08, fault: 0x00 }, 4) == [
    "once it's truncated, worker breaks its rule `it > 0`",
    "0x00 (fault) and 0x08 (worker, log) collapse into 0x00",
  ]
}

data Sleeper { reserved: Set<Priority>, wake: Priority }

test "a set's items that became equal are listed as they were written" {
  expect printed(Sleeper { reserved: Set<Priority>.of([0x31, 0x50, 0x32]), wake: 0x3f }, 4) == [
    "once it's truncated, reserved breaks its rule `no two keys are equal`",
    "0x31 (reserved[0]) and 0x32 (reserved[2]) and 0x3f (wake) collapse into 0x30",
  ]
}

test "so are a map's keys, and its values" {
  expect printed(Map<Priority, Priority>.of_pairs([(0x11, 0x21), (0x12, 0x22)]), 4) == [
    "once it's truncated, the configuration breaks its rule `no two keys are equal`",
    "0x11 (keys[0]) and 0x12 (keys[1]) collapse into 0x10",
    "0x21 ([17]) and 0x22 ([18]) collapse into 0x20",
  ]
}

test "a rule of the whole configuration has its groups too, at a width of zero" {
  expect printed(Link { receive: 0x40, send: 0xc0 }, 0) == [
    "once it's truncated, the configuration breaks its rule `receive < send`",
    "0x40 (receive) and 0xc0 (send) collapse into 0x00",
  ]
}
