// A type that has a place for a priority is accepted, whatever its value. test/no_priority.sh has
// the types that have none.

import priorities { Config, Priority, check }
import ./helpers { listed }

data Board { a: Priority, b: Priority, c: u8 where it < 0xf0, "priority" }

const board = Board { a: 0x41, b: 0x42, c: 0x42 }

fn groups(config: any Config) -> List<Text> { check(config, 4).collapses.map(group => "{group}") }

test "a var keeps its marks if its type is written, and so does a tuple that's passed as it is" {
  var pair: (Priority, Priority) = (board.a, board.b)
  expect check(pair, 4).truncated == (0x40, 0x40)
  expect groups(pair) == ["0x41 (0) and 0x42 (1) collapse into 0x40"]
  expect groups((board.a, board.c)) == ["0x41 (0) and 0x42 (1) collapse into 0x40"]
}

fn expect_unchanged<T: Config + Equal>(config: T) {
  report = check(config, 4)
  expect report.truncated == config and report.collapses.is_empty()
}

data Listed { levels: List<Priority> }
data Sleep { wake: Priority? }
data Vectors { levels: [Priority; 0] }
type Mode = polled(period: u8) | interrupt(Priority)

test "a place needn't have a priority in it" {
  expect_unchanged(Listed { levels: [] })
  expect_unchanged(Sleep { wake: none })
  expect_unchanged(Map<Priority, Text>())
  expect_unchanged(Vectors { levels: [] })
  expect_unchanged(Mode.polled(0x41))
}

data Pair<T> { x: T, y: T }

// These are README.md's. Each is beside a priority, since it wouldn't build by itself.
test "marks that Stet leaves out of an inferred type aren't noticed beside others" {
  var pair = (board.a, board.b)
  expect listed((board.a, pair)) == "0=65"
  expect listed((board.a, [board.b, board.c])) == "0=65"
  expect listed((board.a, Pair { x: board.a, y: board.c })) == "0=65"
}

test "a written type keeps them, and so does a whole record" {
  levels: [Priority; 2] = [board.a, board.c]
  var whole = board
  whole.b = 0x43
  expect listed(levels) == "[0]=65 [1]=66"
  expect listed(Pair<Priority> { x: board.a, y: board.c }) == "x=65 y=66"
  expect listed(whole) == "a=65 b=67 c=66"
}
