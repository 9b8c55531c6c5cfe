// Maps and sets, and how a key's text goes into a path.

import priorities { BrokenRule, NoSuchPriority, Priority, check, spread_around }
import ./helpers { holding, listed }

data Task { stack_words: u8, priority: Priority }
data Kernel { tasks: Map<Text, Task>, vectors: Map<u8, Priority> }

fn kernel(motor: u8, log: u8, vector: u8) -> Kernel {
  Kernel {
    tasks: Map<Text, Task>.of_pairs([
      ("motor", Task { stack_words: 99, priority: motor }),
      ("a\"].b", Task { stack_words: 77, priority: log }),
    ]),
    vectors: Map<u8, Priority>.of_pairs([(0x25, vector)]),
  }
}

test "a map's entries go by their keys" {
  expect listed(kernel(1, 2, 3))
    == `tasks["motor"].priority=1 tasks["a\"].b"].priority=2 vectors[37]=3`
}

test "a map keeps its keys and their order" {
  truncated = check(kernel(0x11, 0x22, 0x33), 4).truncated
  expect truncated == kernel(0x10, 0x20, 0x30)
  expect truncated.tasks.keys() == ["motor", "a\"].b"]
}

data Levels { names: Map<Priority, Text>, reserved: Set<Priority> }

fn levels(named: [Priority; 2], reserved: [Priority; 2]) -> Levels {
  Levels {
    names: Map<Priority, Text>.of_pairs([(named[0], "a"), (named[1], "b")]),
    reserved: Set.of(reserved),
  }
}

test "keys that are priorities are found and truncated too" {
  expect listed(levels([1, 2], [3, 4]))
    == "names.keys[0]=1 names.keys[1]=2 reserved[0]=3 reserved[1]=4"
  expect check(levels([0x11, 0x22], [0x33, 0x44]), 4).truncated
    == levels([0x10, 0x20], [0x30, 0x40])
}

test "an entry is never lost to keys that collapse" {
  expect check(levels([0x11, 0x12], [0x30, 0x40]), 4) fails BrokenRule {
    path: "names",
    rule: "no two keys are equal",
    ..,
  }

  expect check(levels([0x10, 0x20], [0x31, 0x32]), 4) fails BrokenRule {
    path: "reserved",
    rule: "no two keys are equal",
    ..,
  }
}

// Its text leaves out the channel.
data Source { unit: u8, channel: u8 }

Source is Shown {
  fn text(self) -> Text { "dma{@unit}" }
}

data Routing { sources: Map<Source, Priority> }

fn routing(units: [u8; 2]) -> Routing {
  Routing {
    sources: Map<Source, Priority>.of_pairs([
      (Source { unit: units[0], channel: 0 }, 17),
      (Source { unit: units[1], channel: 1 }, 18),
    ]),
  }
}

test "a key goes by its own text, unless that doesn't tell it from another" {
  expect listed(routing([1, 2])) == "sources[dma1]=17 sources[dma2]=18"
  expect listed(routing([1, 1])) == "sources.values[0]=17 sources.values[1]=18"
}

test "where keys print alike, a value is held by its position, as the check prints it" {
  sources = Map<Source, Priority>.of_pairs([
    (Source { unit: 1, channel: 0 }, 0x40),
    (Source { unit: 1, channel: 1 }, 0x48),
  ])

  expect holding(sources, 4, ["values[1]"]).lines()
    == ["0x30 0x40", "0x40 (values[0]) moves to 0x30"]
  expect spread_around(sources, 4, ["[dma1]"]) fails NoSuchPriority { path: "[dma1]" }
}

data Wrapping { unit: u8 }

Wrapping is Shown {
  fn text(self) -> Text { "dma\n{@unit}" }
}

test "a line break in a key's text stays in its path, and has to be in the path to hold" {
  sources =
    Map<Wrapping, Priority>.of_pairs([(Wrapping { unit: 1 }, 0x40), (Wrapping { unit: 2 }, 0x48)])
  expect spread_around(sources, 4, ["[dma\n2]"]).spread.values() == [0x30, 0x40]
  expect holding(sources, 4, ["[dma 2]"]) == "there's no priority at `[dma 2]`"
}
