// How far a mark reaches. Each test looks at both what's found and what's truncated.

import priorities { Priority, check }
import ./helpers { listed }

data Timer { overflow: u8, prescaler: u8, compare: u8, captures: List<u8> }
  where compare < 0xf0, "priority",
    prescaler < 0xf0,
    overflow < 0xf0, "priority",
    captures.size <= 4, "priority"

test "each of a record's marks is honored" {
  timer = Timer { overflow: 17, prescaler: 33, compare: 49, captures: [65] }
  expect listed(timer) == "overflow=17 compare=49 captures[0]=65"
  expect check(timer, 4).truncated
    == Timer { overflow: 16, prescaler: 33, compare: 48, captures: [64] }
}

data Neighbors { divider: u8, level: u8 } where divider < 0xf0, level < 0xf0, "priority"

test "a message marks only the condition before it" {
  expect listed(Neighbors { divider: 17, level: 33 }) == "level=33"
  expect check(Neighbors { divider: 17, level: 33 }, 4).truncated
    == Neighbors { divider: 17, level: 32 }
}

data Reserved { levels: Set<u8> where it.size <= 4, "priority", pins: Set<u8> }

test "a mark on a set is on each of its items" {
  reserved = Reserved { levels: Set<u8>.of([33, 17]), pins: Set<u8>.of([1, 2]) }
  expect listed(reserved) == "levels[0]=33 levels[1]=17"

  truncated = check(reserved, 4).truncated
  expect truncated.levels.keys() == [32, 16] and truncated.pins.keys() == [1, 2]
}

data Vectors { levels: Map<u8, u8> where it.size <= 4, "priority", pins: Map<u8, u8> }

test "a mark on a map is on its values, and not its keys" {
  pins = Map<u8, u8>.of_pairs([(1, 2)])
  vectors = Vectors { levels: Map<u8, u8>.of_pairs([(2, 17), (1, 33)]), pins }
  expect listed(vectors) == "levels[2]=17 levels[1]=33"
  expect check(vectors, 4).truncated
    == Vectors { levels: Map<u8, u8>.of_pairs([(2, 16), (1, 32)]), pins }
}

data Remap { levels: Map<Priority, u8> where it.size <= 4, "priority" }

test "a marked map's keys may have a mark of their own, and come first" {
  remap = Remap { levels: Map<Priority, u8>.of_pairs([(17, 33), (49, 65)]) }
  expect listed(remap) == "levels.keys[0]=17 levels.keys[1]=49 levels[17]=33 levels[49]=65"
  expect check(remap, 4).truncated.levels == Map<Priority, u8>.of_pairs([(16, 32), (48, 64)])
}

// An optional, a Box and a Frozen can't have a `where`, so a mark only reaches them from outside.
data Slots { levels: [u8?; 2] where it[0] != 0xff, "priority", pins: [u8?; 2] }

test "a mark reaches through an array and an optional" {
  slots = Slots { levels: [none, 17], pins: [33, none] }
  expect listed(slots) == "levels[1]=17"
  expect check(slots, 4).truncated == Slots { levels: [none, 16], pins: [33, none] }
}

type Small = u8 where it < 100
type Channel = distinct u8

data Wrapped {
  small: List<Small> where it.size <= 4, "priority",
  channels: List<Channel> where it.size <= 4, "priority",
  boxed: List<Box<u8>> where it.size <= 4, "priority",
  shared: List<Frozen<u8>> where it.size <= 4, "priority",
}

fn wrapped(level: Small) -> Wrapped {
  Wrapped {
    small: [level],
    channels: [Channel(level)],
    boxed: [Box<u8>.of(level)],
    shared: [Frozen<u8>.of(level)],
  }
}

test "a mark reaches through a refined type, a distinct one, a Box and a Frozen" {
  expect listed(wrapped(17)) == "small[0]=17 channels[0]=17 boxed[0]=17 shared[0]=17"
  expect check(wrapped(17), 4).truncated == wrapped(16)
}
