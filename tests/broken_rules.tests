// Which rule a failed check names, and where it says that rule is.

import priorities { Config, Priority, check }

type Nonzero = Priority where it > 0

// The rule that four bits break, as "path: rule".
fn broken(config: any Config) -> Text {
  _ = check(config, 4) catch failure { return "{failure.path}: {failure.rule}" }
  "none"
}

data Holder<T> { held: T }
data Task { stack_words: u8 = 1, priority: Nonzero }

type Mode =
  | polled
  | interrupt(Nonzero)
  | dma(Task)
  | duplex(receive: Nonzero, send: Nonzero)
  | timed(u8, Nonzero)
  | idle(wake: Nonzero)

fn broken_in(mode: Mode) -> Text { broken(Holder { held: mode }) }

test broken_in {
  :polled                    => "none"
  :interrupt(0x11)           => "none"
  :interrupt(1)              => "held.interrupt: it > 0"
  :dma(Task { priority: 1 }) => "held.dma.priority: it > 0"
  :duplex(1, 0x80)           => "held.duplex.receive: it > 0"
  :duplex(0x80, 1)           => "held.duplex.send: it > 0"
  :timed(1, 1)               => "held.timed.1: it > 0"
  :idle(1)                   => "held.idle.wake: it > 0"
}

test "a failure names a map's value by its key" {
  tasks =
    Map<Text, Task>.of_pairs([("motor", Task { priority: 0x80 }), ("log", Task { priority: 1 })])
  expect broken(Holder { held: tasks }) == `held["log"].priority: it > 0`
}

test "a failure's path shows a key as it was written, though the key is truncated too" {
  levels = Map<Priority, Nonzero>.of_pairs([(17, 0x80), (33, 1)])
  expect broken(Holder { held: levels }) == "held[33]: it > 0"
}

test "a failure names a map's key and a set's item by their positions" {
  names = Map<Nonzero, Text>.of_pairs([(0x80, "a"), (1, "b")])
  expect broken(Holder { held: names }) == "held.keys[1]: it > 0"
  expect broken(Holder { held: Set<Nonzero>.of([0x80, 1]) }) == "held[1]: it > 0"
}

test "a failure names an array's item and a tuple's part by their positions" {
  expect broken(Holder<[Nonzero; 2]> { held: [0x80, 1] }) == "held[1]: it > 0"
  expect broken(Holder<(u8, Nonzero)> { held: (1, 1) }) == "held.1: it > 0"
}

type DmaPriority = distinct Nonzero

test "an optional, a Box, a Frozen and a distinct type add nothing to the path" {
  expect broken(Holder<Nonzero?> { held: 1 }) == "held: it > 0"
  expect broken(Holder { held: Box<Nonzero>.of(1) }) == "held: it > 0"
  expect broken(Holder { held: Frozen<Nonzero>.of(1) }) == "held: it > 0"
  expect broken(Holder { held: DmaPriority(1) }) == "held: it > 0"
}

type Ranged = Priority where it < 0xf0, it > 3
type Unreserved = Ranged where it != 16

test "the rule that's named is the one that broke, among several" {
  expect broken(Holder<Unreserved> { held: 4 }) == "held: it > 3"
  expect broken(Holder<Unreserved> { held: 17 }) == "held: it != 16"
}

type Rising = List<Priority> where it.size == 2, it[0] < it[1]

test "a rule on a whole list is named at the list" {
  expect broken(Holder<Rising> { held: [17, 18] }) == "held: it[0] < it[1]"
}

data Link { receive: Nonzero, send: Nonzero } where receive < send

test "the first broken rule is named, and a field's comes before its record's" {
  expect broken(Link { receive: 1, send: 2 }) == "receive: it > 0"
  expect broken(Holder<List<Nonzero>> { held: [0x80, 1, 2] }) == "held[1]: it > 0"
}

test "in a map, a key's broken rule comes first, then a value's, and then keys that collapse" {
  expect broken(Map<Nonzero, Nonzero>.of_pairs([(17, 1), (2, 0x80)])) == "keys[1]: it > 0"
  expect broken(Map<Nonzero, Nonzero>.of_pairs([(17, 0x80), (18, 1)])) == "[18]: it > 0"
  expect broken(Map<Nonzero, Nonzero>.of_pairs([(17, 0x80), (18, 0x80)]))
    == ": no two keys are equal"
}
