import priorities { Opaque, Priority }
import ./helpers { listed }

data Uart { baud: u32, priority: Priority, stop_bits: u8 }
data Serial { console: Uart, modem: Uart }
data Board { name: Text, tick: Priority, serial: Serial }

test "priorities are found through nested sections, and other bytes aren't" {
  console = Uart { baud: 9600, priority: 2, stop_bits: 1 }
  modem = Uart { baud: 300, priority: 3, stop_bits: 2 }
  board = Board { name: "demo", tick: 1, serial: Serial { console, modem } }
  expect listed(board) == "tick=1 serial.console.priority=2 serial.modem.priority=3"
}

type TaskPriority = u8 where it >= 1, "is the idle task's", it <= 200, "priority"
type DmaPriority = distinct Priority

data Marks {
  own_rule: u8 where it < 100, "priority",
  named_type: TaskPriority,
  narrowed: Priority where it >= 3,
  distinct_type: DmaPriority,
  capitalized: u8 where it < 100, "Priority",
  record_rule: u8,
} where 1 <= record_rule <= 99, "priority"

test "a mark may be on the field, on its type or on the record" {
  marks = Marks {
    own_rule: 1,
    named_type: 2,
    narrowed: 3,
    distinct_type: DmaPriority(4),
    capitalized: 5,
    record_rule: 6,
  }

  expect listed(marks)
    == "own_rule=1 named_type=2 narrowed=3 distinct_type=4 capitalized=5 record_rule=6"
}

// A section with no priorities only builds beside one that has some.
const tick: Priority = 9

data Lookalikes {
  priority: u8,
  ranged: u8 where it <= 0xff,
  grouping: u8 where it < 8, "priority grouping is from 0 to 7",
} where priority < 100, "is too high"

test "a name, a range or another message isn't a mark" {
  expect listed((tick, Lookalikes { priority: 1, ranged: 2, grouping: 3 })) == "0=9"
}

data Wrapped { pair: (u8, Priority), boxed: Box<Priority>, shared: Frozen<Uart> }

test "a tuple's parts go by position, and a Box or a Frozen adds nothing to a path" {
  uart = Uart { baud: 9600, priority: 4, stop_bits: 1 }
  wrapped = Wrapped { pair: (1, 2), boxed: Box<Priority>.of(3), shared: Frozen.of(uart) }
  expect listed(wrapped) == "pair.1=2 boxed=3 shared.priority=4"
}

pub type Vault { priority: Priority }
Vault is priorities.Config

test "a record's private fields are found if it lends them" {
  expect listed(Vault { priority: 1 }) == "priority=1"
}

type Spare { priority: Priority }
Spare is Opaque

type Volts = Decimal(2)

data Misc {
  label: Str,
  gain: F64,
  supply: Volts,
  is_on: Bool,
  period: Duration,
  count: Size,
  spare: Spare,
}

test "numbers, text, times and a type that says it's opaque are passed over" {
  misc = Misc {
    label: "a",
    gain: 0.5,
    supply: 3.30,
    is_on: true,
    period: 1s,
    count: 3,
    spare: Spare { priority: 1 },
  }

  expect listed((tick, misc)) == "0=9"
}
