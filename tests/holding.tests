// Spreading around fields that are held.

import priorities { BrokenBySpread, NoSuchPriority, Priority, TooMany, Width, check, spread_around }
import ./helpers { holding, spread_out }

data Uart { receive: Priority, send: Priority }
data Board { timer: Priority, uart: Uart, radio: Priority, tick: Priority }

const board = Board {
  timer: 0x40,
  uart: Uart { receive: 0x50, send: 0x58 },
  radio: 0x60,
  tick: 0xff,
}

const every_path = ["timer", "uart.receive", "uart.send", "radio", "tick"]

test "other priorities give way to a held field, whatever the list's order and repeats" {
  expect holding(board, 4, ["radio"]).lines() == [
    "0x30 0x40 0x50 0x60 0xf0",
    "0x40 (timer) moves to 0x30",
    "0x50 (uart.receive) moves to 0x40",
  ]

  expect holding(board, 4, ["tick", "radio", "tick"]) == holding(board, 4, ["radio"])
}

test "with nothing held, any field may move" {
  expect holding(board, 4, []).lines()
    == ["0x40 0x50 0x60 0x70 0xf0", "0x58 (uart.send) moves to 0x60", "0x60 (radio) moves to 0x70"]
}

test "a held field is only truncated, and isn't a move" {
  expect holding(board, 5, every_path) == "0x40 0x50 0x58 0x60 0xf8"
}

test "held fields can crowd the ones between them" {
  expect holding(board, 4, ["timer", "radio"])
    == "a width of 4 has no room for 0x40 (timer) and 0x50 (uart.receive) and 0x58 (uart.send) and 0x60 (radio); the narrowest that has is 5"
}

test "held values count among the distinct ones" {
  expect holding(board, 2, ["radio"])
    == "a width of 2 has no room for 5 distinct priorities; the narrowest that has is 3"
}

test "for the narrowest width, a held field is wherever that width truncates it" {
  // Two bits put the radio on 0x40, which leaves too few levels under it. Three put it on 0x60.
  expect spread_around(board, 2, ["radio"]) fails TooMany { narrowest: 3, .. }
  expect spread_around(board, 2, ["timer", "radio"]) fails TooMany { narrowest: 5, .. }
}

test "two held fields aren't allowed to collapse" {
  expect holding(board, 4, every_path)
    == "a width of 4 has no room for 0x50 (uart.receive) and 0x58 (uart.send); the narrowest that has is 5"
}

test "holding every field gives the check's record, if that loses no order" (
  any_board: Board,
  width: Width,
) {
  report = check(any_board, width)
  if report.collapses.is_empty() {
    result = spread_around(any_board, width, every_path)
    expect result.spread == report.truncated and result.moves.is_empty()
  } else {
    expect holding(any_board, width, every_path).contains("has no room")
  }
}

test "a field that has a held field's value stays with it" {
  levels: List<Priority> = [0x40, 0x48, 0x48]
  expect holding(levels, 4, ["[2]"]).lines() == ["0x30 0x40 0x40", "0x40 ([0]) moves to 0x30"]
}

data Task { name: Str, priority: Priority }

test "a configuration may borrow, and what's returned outlives the paths" {
  tasks: List<Task> = [Task { name: "log", priority: 0x40 }, Task { name: "ble", priority: 0x48 }]
  var paths: List<Text> = ["[1].priority"]
  result = spread_around(tasks, 4, paths)
  paths.clear()
  expect result.spread
    == [Task { name: "log", priority: 0x30 }, Task { name: "ble", priority: 0x40 }]
}

data Kernel { tasks: Map<Text, Priority> }

const kernel = Kernel {
  tasks: Map<Text, Priority>.of_pairs([("log", 0x80), ("ble", 0x8c), ("idle", 0xa4)]),
}

test "a map's value is held by its key" {
  expect holding(kernel, 4, [`tasks["ble"]`]).lines()
    == ["0x70 0x80 0xa0", `0x80 (tasks["log"]) moves to 0x70`]
}

test "a key that's a priority is held by its position, and shows in a path as it was written" {
  boosts = Map<Priority, Priority>.of_pairs([(0x12, 0x11), (0x11, 0x12)])
  expect holding(boosts, 4, [each("keys[0]", "[17]")]).lines()
    == ["0x10 0x00 0x00 0x10", "0x11 (keys[1], [18]) moves to 0x00"]
}

data Sleep { reserved: Set<Priority>, wake: Priority }

test "a set's item is held by its position, and the set keeps its order" {
  sleep = Sleep { reserved: Set<Priority>.of([0x31, 0x50, 0x32]), wake: 0x3f }
  expect holding(sleep, 4, ["reserved[0]"]).lines() == [
    "0x30 0x60 0x40 0x50",
    "0x32 (reserved[2]) moves to 0x40",
    "0x3f (wake) moves to 0x50",
    "0x50 (reserved[1]) moves to 0x60",
  ]
}

data Bus { priority: Priority, children: List<Bus> = [] }

test "a type that holds itself is spread, and its deepest field can be held" {
  child = Bus { priority: 0x44, children: [Bus { priority: 0x48 }] }
  root = Bus { priority: 0x40, children: [child] }
  expect spread_out(root, 4).lines()[0] == "0x30 0x40 0x50"
  expect holding(root, 4, ["children[0].children[0].priority"]).lines() == [
    "0x20 0x30 0x40",
    "0x40 (priority) moves to 0x20",
    "0x44 (children[0].priority) moves to 0x30",
  ]
}

type Fast = Priority where it >= 0x50, it > 0
type Slow = Priority where it < 0xa0, it < 0xf0
data Buses { adc: Fast, spi: Priority, usb: Priority, log: Priority, sd: Slow, tick: Priority }

test "the fields that aren't held keep their bounds" {
  buses = Buses { adc: 0x50, spi: 0x54, usb: 0x58, log: 0x90, sd: 0x94, tick: 0xff }
  expect holding(buses, 4, ["tick"]).lines() == [
    "0x50 0x60 0x70 0x80 0x90 0xf0",
    "0x54 (spi) moves to 0x60",
    "0x58 (usb) moves to 0x70",
    "0x90 (log) moves to 0x80",
  ]
}

data Worker { level: Priority where it > 0 }

test "a held field that's truncated out of its bounds is crowded by itself" {
  expect holding(Worker { level: 0x08 }, 4, ["level"])
    == "a width of 4 has no room for 0x08 (level); the narrowest that has is 5"
}

data Link { receive: Priority where it != 0x40, send: Priority }

test "giving way to a held field can break a rule that isn't a bound" {
  link = Link { receive: 0x50, send: 0x58 }
  expect spread_around(link, 4, ["send"]) fails BrokenBySpread {
    path: "receive",
    rule: "it != 0x40",
  }

  expect holding(link, 4, ["send"]) == "once it's spread, receive breaks its rule `it != 0x40`"
}

test "with no paths, spread_around answers as spread does" (
  any_board: Board,
  buses: Buses,
  link: Link,
  width: Width,
) {
  expect holding(any_board, width, []) == spread_out(any_board, width)
  expect holding(buses, width, []) == spread_out(buses, width)
  expect holding(link, width, []) == spread_out(link, width)
}

test "the first path that names no priority fails, before there are too many" {
  expect spread_around(board, 2, ["radio", "uart", "tock"]) fails NoSuchPriority { path: "uart" }
  expect spread_around(board, 2, ["tock", "uart", "tock"]) fails NoSuchPriority { path: "tock" }
  expect holding(board, 2, ["radio", "uart", "tock"]) == "there's no priority at `uart`"
}

test "a path that names no priority fails before crowding or a broken rule does" {
  expect spread_around(board, 4, ["timer", "radio", "tock"]) fails NoSuchPriority { path: "tock" }
  expect spread_around(Link { receive: 0x50, send: 0x58 }, 4, [
    "send", "tock",
  ]) fails NoSuchPriority { path: "tock" }
}

data Sparse { divider: u8, wake: Priority?, levels: List<Priority>, kernel: Kernel }

test "only a priority's whole path names it" {
  sparse = Sparse { divider: 1, wake: none, levels: [0x10], kernel }
  path = each(
    "",
    "divider",
    "wake",
    "levels",
    "levels[1]",
    "levels[00]",
    "Levels[0]",
    " levels[0]",
    "kernel.tasks[ble]",
    "kernel.tasks.keys[0]",
    "kernel.tasks.values[0]",
    `tasks["ble"]`,
  )
  expect spread_around(sparse, 4, ["levels[0]", path]) fails NoSuchPriority { path }
}

test "the empty path names a configuration that is itself a priority" {
  expect holding(Box<Priority>.of(0x48), 4, [""]) == "0x40"
  expect holding(List<Priority>(), 4, [""]) == "there's no priority at ``"
}
