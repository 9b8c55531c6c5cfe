// A type that has a place for a priority is accepted, whatever its value. test/no_priority.sh has
// the types that have none.

import priorities { Config, Priority, check }
import ./helpers { listed }
import ./plain_uart

data Board { a: Priority, b: Priority, c: u8 where it < 0xf0, "priority" }

const board = Board { a: 0x41, b: 0x42, c: 0x42 }

fn groups(config: any Config) -> List<Text> { check(config, 4).collapses.map(group => "{group}") }

test "a var keeps its marks if its type is written, and so does a tuple that's passed as it is" {
  var pair: (Priority, Priority) = (board.a, board.b)
  expect check(pair, 4).truncated == (0x40, 0x40)
  expect groups(pair) == ["0x41 (0) and 0x42 (1) collapse into 0x40"]
  expect groups((board.a, board.c)) == ["0x41 (0) and 0x42 (1) collapse into 0x40"]
}

fn expect_unchanged<T: Config + Equal>(config: T) {
  report = check(config, 4)
  expect report.truncated == config and report.collapses.is_empty()
}

data Listed { levels: List<Priority> }
data Sleep { wake: Priority? }
data Vectors { levels: [Priority; 0] }
type Mode = polled(period: u8) | interrupt(Priority)

test "a place needn't have a priority in it" {
  expect_unchanged(Listed { levels: [] })
  expect_unchanged(Sleep { wake: none })
  expect_unchanged(Map<Priority, Text>())
  expect_unchanged(Vectors { levels: [] })
  expect_unchanged(Mode.polled(0x41))
}

data Pair<T> { x: T, y: T }

// These are README.md's. Each is beside a priority, since it wouldn't build by itself.
test "marks that Stet leaves out of an inferred type aren't noticed beside others" {
  var pair = (board.a, board.b)
  expect listed((board.a, pair)) == "0=65"
  expect listed((board.a, [board.b, board.c])) == "0=65"
  expect listed((board.a, Pair { x: board.a, y: board.c })) == "0=65"
}

test "a written type keeps its marks, and so does a whole record" {
  levels: [Priority; 2] = [board.a, board.c]
  var whole = board
  whole.b = 0x43
  expect listed(levels) == "[0]=65 [1]=66"
  expect listed(Pair<Priority> { x: board.a, y: board.c }) == "x=65 y=66"
  expect listed(whole) == "a=65 b=67 c=66"
}

data Uart { level: Priority }
data Serial { debug: plain_uart.Uart, modem: Uart }
data SerialBoard { tick: Priority, serial: Serial }

test "a plain record doesn't hide the place in another module's record of the same name" {
  serial = Serial { debug: plain_uart.Uart { level: 0x43 }, modem: Uart { level: 0x42 } }
  config = SerialBoard { tick: 0x41, serial }
  expect groups(config) == ["0x41 (tick) and 0x42 (serial.modem.level) collapse into 0x40"]
  expect check(config, 4).truncated.serial.debug.level == 0x43
}

table Irq | priority: Priority {
  uart    | 0x41
  spi     | 0x42
}

test "a table's column is checked by passing its values, as README.md advises" {
  column = Irq.all.map(irq => irq.priority)
  expect check(column, 4).truncated == [0x40, 0x40]
  expect groups(column) == ["0x41 ([0]) and 0x42 ([1]) collapse into 0x40"]
}
