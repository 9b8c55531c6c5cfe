// Spreading, where no bound is in the way.

import priorities { BrokenBySpread, Move, Priority, TooMany, Width, check, spread }
import ./helpers { spread_out }

data Link { receive: Priority, send: Priority } where receive < send
data Board { overcurrent: Priority, pwm: Priority, uart: Link, can: Link, tick: Priority }

const board = Board {
  overcurrent: 0x00,
  pwm: 0x08,
  uart: Link { receive: 0x40, send: 0x48 },
  can: Link { receive: 0x60, send: 0x64 },
  tick: 0xf0,
}

test "a value that would collapse moves to the next level" {
  expect spread_out(board, 4).lines() == [
    "0x00 0x10 0x40 0x50 0x60 0x70 0xf0",
    "0x08 (pwm) moves to 0x10",
    "0x48 (uart.send) moves to 0x50",
    "0x64 (can.send) moves to 0x70",
  ]

  expect spread(board, 4).moves[1] == Move { value: 0x48, paths: ["uart.send"], level: 0x50 }
}

test "a move can push its neighbors along, and a value that's only truncated isn't a move" {
  expect spread_out(board, 3).lines() == [
    "0x00 0x20 0x40 0x60 0x80 0xa0 0xe0",
    "0x08 (pwm) moves to 0x20",
    "0x48 (uart.send) moves to 0x60",
    "0x60 (can.receive) moves to 0x80",
    "0x64 (can.send) moves to 0xa0",
  ]
}

test "a board that fits is unchanged" {
  result = spread(board, 6)
  expect result.spread == board and result.moves.is_empty()
}

test "there can be too many values for the levels" {
  expect spread(board, 2) fails TooMany { width: 2, count: 7, narrowest: 3 }
  expect spread_out(board, 2)
    == "a width of 2 has no room for 7 distinct priorities; the narrowest that has is 3"
}

data Buses { adc: Priority, spi: Priority, i2c: Priority, usb: Priority, log: Priority }

test "a spread moves values down, if that takes fewer steps" {
  expect spread_out(Buses { adc: 0x50, spi: 0x54, i2c: 0x54, usb: 0x58, log: 0x9c }, 4).lines()
    == ["0x40 0x50 0x50 0x60 0x90", "0x50 (adc) moves to 0x40", "0x58 (usb) moves to 0x60"]
}

fn spread_list(values: List<Priority>, width: Width) -> List<Priority> {
  spread(values, width).spread
}

test spread_list {
  [], 0                       => []
  [0x77, 0x77], 0             => [0x00, 0x00]
  [0x48, 0x40], 4             => [0x50, 0x40]              // A tie goes to the higher levels.
  [0x40, 0x48, 0x48, 0x48], 4 => [0x40, 0x50, 0x50, 0x50]  // A value counts once.
  [0xfd, 0xfe, 0xff], 4       => [0xd0, 0xe0, 0xf0]
  [0, 1, 2, 3], 2             => [0x00, 0x40, 0x80, 0xc0]
}

test "all 256 values need all eight bits" (width: Width) {
  all = List.filled_by(256, value => Priority(u8(value)))
  if width == 8 {
    expect spread_list(all, width) == all
  } else {
    expect spread(all, width) fails TooMany { count: 256, narrowest: 8, .. }
  }
}

data Sleep { reserved: Set<Priority>, wake: Priority }

test "a set's items are spread, and keep their order" {
  expect spread_out(Sleep { reserved: Set<Priority>.of([0x31, 0x50, 0x32]), wake: 0x3f }, 4).lines()
    == ["0x20 0x50 0x30 0x40", "0x31 (reserved[0]) moves to 0x20", "0x3f (wake) moves to 0x40"]
}

test "a map's keys are spread, and a move's paths show them as they were written" {
  boosts = Map<Priority, Priority>.of_pairs([(0x12, 0x11), (0x11, 0x12)])
  result = spread(boosts, 4)
  expect result.spread.keys() == [0x20, 0x10] and result.spread.values() == [0x10, 0x20]
  expect result.moves == [Move { value: 0x12, paths: ["keys[0]", "[17]"], level: 0x20 }]
}

test "where the check has no groups, spreading gives the same record" (
  any_board: Board,
  width: Width,
) {
  report = check(any_board, width) catch _ { return }
  if report.collapses.is_empty() {
    result = spread(any_board, width)
    expect result.spread == report.truncated and result.moves.is_empty()
  }
}

data Radio { receive: Priority, send: Priority where it != 0x50 }

test "no other placing is tried if the best one breaks a rule" {
  radio = Radio { receive: 0x40, send: 0x48 }
  expect spread(radio, 4) fails BrokenBySpread { path: "send", rule: "it != 0x50" }
  expect spread_out(radio, 4) == "once it's spread, send breaks its rule `it != 0x50`"
}

data Gap { low: Priority, high: Priority } where Int(high) - low < 0x10

test "a spread words a broken rule of the whole configuration as a check does" {
  expect spread_out(Gap { low: 0x40, high: 0x48 }, 4)
    == "once it's spread, the configuration breaks its rule `Int(high) - low < 0x10`"
}

data Unreserved { a: Priority, b: Priority where it != 0x80 }

test "the narrowest width that has room may still break a rule that isn't a bound" {
  pair = Unreserved { a: 0x40, b: 0x48 }
  expect spread_out(pair, 0)
    == "a width of 0 has no room for 2 distinct priorities; the narrowest that has is 1"
  expect spread_out(pair, 1) == "once it's spread, b breaks its rule `it != 0x80`"
}
