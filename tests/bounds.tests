// Where bounds are found, how they steer a spread, and what it says when they leave no room.
// bound_forms.tests has which ways of writing a rule make it a bound.

import priorities { Crowded, DistinctPriority, Priority, TooMany, spread }
import ./helpers { spread_out }

data Buses {
  adc: Priority where it >= 0x50,
  spi: Priority,
  i2c: Priority,
  usb: Priority,
  log: Priority,
}

test "a bound sends the neighbors the other way" {
  expect spread_out(Buses { adc: 0x50, spi: 0x54, i2c: 0x54, usb: 0x58, log: 0x9c }, 4).lines()
    == ["0x50 0x60 0x60 0x70 0x90", "0x54 (spi, i2c) moves to 0x60", "0x58 (usb) moves to 0x70"]
}

data Kernel { worker: Priority where it > 0, log: Priority, idle: Priority, tick: Priority }

test "one field's bound moves every field that holds its value" {
  expect spread_out(Kernel { worker: 0x08, log: 0x08, idle: 0xf8, tick: 0xff }, 4).lines()
    == ["0x10 0x10 0xe0 0xf0", "0x08 (worker, log) moves to 0x10", "0xf8 (idle) moves to 0xe0"]
}

type Fast = Priority where it >= 0x50, it > 0
type Slow = Priority where it < 0xa0, it < 0xf0
data Doubled { adc: Fast, spi: Priority, usb: Priority, log: Priority, sd: Slow }

test "the tighter of two bounds counts, from below and from above" {
  doubled = Doubled { adc: 0x50, spi: 0x54, usb: 0x58, log: 0x90, sd: 0x94 }
  expect spread_out(doubled, 4).lines()[0] == "0x50 0x60 0x70 0x80 0x90"
}

data Tight {
  fault: Priority,
  adc: Priority where it >= 0x50,
  spi: Priority,
  usb: Priority,
  tick: Priority,
} where usb < 0x70

const tight = Tight { fault: 0x00, adc: 0x50, spi: 0x54, usb: 0x58, tick: 0xf0 }

test "bounds can crowd some neighbors" {
  expect spread_out(tight, 4)
    == "a width of 4 has no room for 0x50 (adc) and 0x54 (spi) and 0x58 (usb); the narrowest that has is 5"

  run: List<DistinctPriority> = [
    DistinctPriority { value: 0x50, paths: ["adc"] },
    DistinctPriority { value: 0x54, paths: ["spi"] },
    DistinctPriority { value: 0x58, paths: ["usb"] },
  ]

  _ = spread(tight, 4) catch Crowded(crowded) {
    expect crowded == Crowded { width: 4, priorities: run, narrowest: 5 }
    return
  }

  expect false
}

test "too many values are reported before crowding, and their narrowest width goes by the bounds" {
  expect spread(tight, 2) fails TooMany { width: 2, count: 5, narrowest: 5 }
}

data Runs {
  a: Priority where it >= 0x10,
  b: Priority,
  c: Priority where it < 0x30,
  d: Priority where it >= 0x50,
  e: Priority where it < 0x60,
  f: Priority where it >= 0x80,
  g: Priority where it < 0x90,
}

test "the crowded run that's named is the shortest, and then the lowest" {
  expect spread_out(Runs { a: 0x10, b: 0x11, c: 0x12, d: 0x50, e: 0x51, f: 0x80, g: 0x81 }, 4)
    == "a width of 4 has no room for 0x50 (d) and 0x51 (e); the narrowest that has is 5"
}

data Pinned { low: Priority, pin: Priority where it == 0x48, same: Priority }

test "a pinned value stays, and is crowded by itself if it isn't a level" {
  pinned = Pinned { low: 0x47, pin: 0x48, same: 0x48 }
  expect spread_out(pinned, 5) == "0x40 0x48 0x48"
  expect spread_out(pinned, 4)
    == "a width of 4 has no room for 0x48 (pin, same); the narrowest that has is 5"
}

const ceiling = 5 << 4
const floor: u8 = 0x20

type Managed = Priority where it >= ceiling + 1
type Worker = Managed where it < 0xf0
type Bus = distinct u8 where it > 0x10, it < 0xf0, "priority"
type Dma = distinct Worker
type Raised = u8 where it > floor

data Places {
  typed: Managed,
  refined: Worker,
  bus: Bus,
  dma: Dma,
  under_mark: Raised where it < 0xf0, "priority",
  by_record: Priority,
  by_mark: u8,
} where 0x70 < by_record and by_record < 0x90, 0xa0 < by_mark <= 0xb0, "priority"

test "a bound may be on the type, on one that it refines, on the field or on the record" {
  places = Places {
    typed: 0x51,
    refined: 0x51,
    bus: Bus(0x11),
    dma: Dma(0x51),
    under_mark: 0x21,
    by_record: 0x71,
    by_mark: 0xa1,
  }

  expect spread_out(places, 4).lines()[0] == "0x60 0x60 0x20 0x60 0x30 0x80 0xb0"
}

type Nonzero = Priority where it > 0
type Mode = polled | dma(channel: u8, priority: Nonzero)
data Holder<T> { held: T }

// Where a single priority of 1 is put. It's only above 0 if its bound was found.
fn placed(config: any priorities.Config) -> Text { spread_out(config, 4).lines()[0] }

test "a bound is found wherever a priority is" {
  expect placed(Holder<Worker> { held: 0x51 }) == "0x60"
  expect placed(Holder { held: Dma(0x51) }) == "0x60"
  expect placed(Holder<Nonzero?> { held: 1 }) == "0x10"
  expect placed(Holder<List<Nonzero>> { held: [1] }) == "0x10"
  expect placed(Holder<[Nonzero; 1]> { held: [1] }) == "0x10"
  expect placed(Holder<(u8, Nonzero)> { held: (1, 1) }) == "0x10"
  expect placed(Holder { held: Mode.dma(1, 1) }) == "0x10"
  expect placed(Box<Nonzero>.of(1)) == "0x10"
  expect placed(Frozen<Nonzero>.of(1)) == "0x10"
  expect placed(Set<Nonzero>.of([1])) == "0x10"
  expect placed(Map<Nonzero, u8>.of_pairs([(1, 1)])) == "0x10"
  expect placed(Map<u8, Nonzero>.of_pairs([(1, 1)])) == "0x10"
}

data Marked {
  list: List<Raised> where it.size <= 1, "priority",
  slots: [Raised?; 1] where it[0] != 0xff, "priority",
  set: Set<Raised> where it.size <= 1, "priority",
  map: Map<Raised, Raised> where it.size <= 1, "priority",
}

test "the items of a marked collection keep their own bounds, and its size isn't one" {
  set = Set<Raised>.of([0x21])
  map = Map<Raised, Raised>.of_pairs([(0x21, 0x21)])
  expect placed(Marked { list: [0x21], slots: [none], set: Set(), map: Map() }) == "0x30"
  expect placed(Marked { list: [], slots: [0x21], set: Set(), map: Map() }) == "0x30"
  expect placed(Marked { list: [], slots: [none], set, map: Map() }) == "0x30"
  expect placed(Marked { list: [], slots: [none], set: Set(), map }) == "0x30"
}

data Bystanders { level: Priority, divider: u8 where it > 0, count: Int, levels: List<Priority> }
  where divider < 9, count == 1, levels.size == 1

test "a rule on another byte that has the same value isn't a bound, nor one on a size" {
  expect placed(Bystanders { level: 1, divider: 1, count: 1, levels: [0x41] }) == "0x00 0x40"
}

data Sleep { first: Priority, wake: Priority? } where wake == 0x40

test "a record can pin what an optional holds" {
  expect placed(Sleep { first: 0x41, wake: 0x40 }) == "0x50 0x40"
  expect spread(Sleep { first: 0x41, wake: 0x40 }, 1) fails Crowded { narrowest: 2, .. }
}

type Low = Priority where it < 0x10
type Idle = polled | interrupt(Low)
data Vacant { levels: List<Low>, wake: Low?, idle: Idle, a: Priority, b: Priority }

test "a bound only counts where there's a priority to bound" {
  vacant = Vacant { levels: [], wake: none, idle: :polled, a: 0x00, b: 0x08 }
  expect spread_out(vacant, 4).lines() == ["0x00 0x10", "0x08 (b) moves to 0x10"]
  expect spread_out(Vacant { ..vacant, wake: 0x08 }, 4)
    == "a width of 4 has no room for 0x00 (a) and 0x08 (wake, b); the narrowest that has is 5"
}
