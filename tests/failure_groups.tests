// A check that fails still lists every group.

import priorities { Config, Field, Priority, Width, check, find_collapses }

// The lines that a check's failure prints. A newline at the end would add an empty one.
fn printed(config: any Config, width: Width) -> List<Text> {
  _ = check(config, width) catch failure { return "{failure}".split('\n').map(line => "{line}") }
  []
}

data Link { receive: Priority, send: Priority } where receive < send
data MotorBoard { overcurrent: Priority, pwm: Priority, uart: Link, can: Link, tick: Priority }

const motor_board = MotorBoard {
  overcurrent: 0x00,
  pwm: 0x08,
  uart: Link { receive: 0x40, send: 0x48 },
  can: Link { receive: 0x60, send: 0x64 },
  tick: 0xf0,
}

test "a failure lists every group, even those that broke no rule" {
  expect printed(motor_board, 4) == [
    "once it's truncated, uart breaks its rule `receive < send`",
    "0x00 (overcurrent) and 0x08 (pwm) collapse into 0x00",
    "0x40 (uart.receive) and 0x48 (uart.send) collapse into 0x40",
    "0x60 (can.receive) and 0x64 (can.send) collapse into 0x60",
  ]
}

test "a failure's groups are those of the width that was asked for" {
  expect printed(motor_board, 5) == [
    "once it's truncated, can breaks its rule `receive < send`",
    "0x60 (can.receive) and 0x64 (can.send) collapse into 0x60",
  ]

  report = check(motor_board, 6)
  expect report.truncated == motor_board and report.collapses.is_empty()
}

data Kernel { worker: Priority where it > 0, log: Priority }

test "a failure with no groups prints just its rule" {
  expect printed(Kernel { worker: 0x08, log: 0x40 }, 4)
    == ["once it's truncated, worker breaks its rule `it > 0`"]
}

data FaultKernel { worker: Priority where it > 0, log: Priority, fault: Priority }

test "a failure's group has the field that broke, and those after it" {
  expect printed(FaultKernel { worker: 0x08, log: 0x08, fault: 0x00 }, 4) == [
    "once it's truncated, worker breaks its rule `it > 0`",
    "0x00 (fault) and 0x08 (worker, log) collapse into 0x00",
  ]
}

data Sleeper { reserved: Set<Priority>, wake: Priority }

test "a set's items that became equal are listed as they were written" {
  expect printed(Sleeper { reserved: Set<Priority>.of([0x31, 0x50, 0x32]), wake: 0x3f }, 4) == [
    "once it's truncated, reserved breaks its rule `no two keys are equal`",
    "0x31 (reserved[0]) and 0x32 (reserved[2]) and 0x3f (wake) collapse into 0x30",
  ]
}

test "a map's keys that became equal, and its values, are listed as they were written" {
  expect printed(Map<Priority, Priority>.of_pairs([(0x11, 0x21), (0x12, 0x22)]), 4) == [
    "once it's truncated, the configuration breaks its rule `no two keys are equal`",
    "0x11 (keys[0]) and 0x12 (keys[1]) collapse into 0x10",
    "0x21 ([17]) and 0x22 ([18]) collapse into 0x20",
  ]
}

test "a rule of the whole configuration has its groups too, at a width of zero" {
  expect printed(Link { receive: 0x40, send: 0xc0 }, 0) == [
    "once it's truncated, the configuration breaks its rule `receive < send`",
    "0x40 (receive) and 0xc0 (send) collapse into 0x00",
  ]
}

// It can break a field's rule or a record's, and merge a set's items or a map's keys.
data Station {
  links: List<Link>,
  workers: Map<Priority, Kernel>,
  reserved: Set<Priority>,
  wake: Priority,
}

// Written by hand, so that it shares nothing with the walk.
fn fields_of(station: Station) -> List<Field> {
  var fields = List<Field>()
  for at, link in station.links {
    fields.push(Field { path: "links[{at}].receive", value: link.receive })
    fields.push(Field { path: "links[{at}].send", value: link.send })
  }

  for at, value in station.workers.keys() {
    fields.push(Field { path: "workers.keys[{at}]", value })
  }

  for key, kernel in station.workers {
    fields.push(Field { path: "workers[{key}].worker", value: kernel.worker })
    fields.push(Field { path: "workers[{key}].log", value: kernel.log })
  }

  for at, value in station.reserved.keys() { fields.push(Field { path: "reserved[{at}]", value }) }
  fields.push(Field { path: "wake", value: station.wake })
  fields
}

test "a check lists the same groups whether it succeeds or fails" (station: Station, width: Width) {
  groups = find_collapses(fields_of(station), width)
  report = check(station, width) catch broken {
    expect broken.collapses == groups
    rule_line = "once it's truncated, {broken.path} breaks its rule `{broken.rule}`"
    expect printed(station, width) == [rule_line] + groups.map(group => "{group}")
    return
  }

  expect report.collapses == groups
}

test "a check returns no record that breaks a rule or has lost an entry" (
  station: Station,
  width: Width,
) {
  report = check(station, width) catch _ { return }
  after = report.truncated
  expect after.links.all(link => link.receive < link.send)
  expect after.workers.values().all(kernel => kernel.worker > 0)
  expect after.links.size == station.links.size
  expect after.workers.size == station.workers.size
  expect after.reserved.size == station.reserved.size
}
