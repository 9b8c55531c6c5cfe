// A number, a text or a time holds no priority, so it mustn't stop a record from being checked.

import priorities { Config, Field, Opaque, Priority, check, find_fields, spread }
import time
import ./helpers { holding }

data Uart { name: Literal, started: MonotonicTime, priority: Priority }

test "a record with a literal and a monotonic time is checked" {
  uart = Uart { name: "console", started: Clock.monotonic(), priority: 17 }
  expect check(uart, 4).truncated == Uart { ..uart, priority: 16 }
}

fn expect_kept_as_it_is<T: Config + Equal>(value: T) {
  level: Priority = 17
  expect find_fields((value, level)) == [Field { path: "1", value: 17 }]
  expect check((value, level), 4).truncated.0 == value
}

type Volts = Decimal(2)
data Board { pins: List<u8> }
type PinId = index of Board.pins

test "each of the language's numbers is passed over" (
  unsigned: (u8, u16, u32, u64, Size),
  signed: (i8, i16, i32, Int, i128),
  supply: Volts,
  pin: u8,
) {
  expect_kept_as_it_is((unsigned, signed, supply, PinId(pin), F32(pin), F64(pin)))
}

test "each of the language's kinds of text is passed over" (text: Text, char: Char, is_on: Bool) {
  literal: Literal = "console"
  expect_kept_as_it_is((text, text[..], char, is_on, literal))
}

data Firmware { image: Path, source: Url, priority: Priority }

// A Path can't be compared, so it goes by how it prints.
test "a Path and a Url are passed over" {
  firmware = Firmware { image: "boards/demo.bin", source: "https://example.com/a", priority: 17 }
  truncated = check(firmware, 4).truncated
  expect truncated.image.display() == "boards/demo.bin" and truncated.priority == 16
  expect Str(truncated.source) == "https://example.com/a"
}

test "each of the language's times is passed over" (period: Duration, built: Moment, nanos: Int) {
  expect_kept_as_it_is((period, built, Clock.monotonic(), time.Timestamp.from_nanos(nanos)))
}

data Vendor { level: Priority }
Vendor is Opaque

data VendorBoard { vendor: Vendor, a: Priority, b: Priority }

test "a priority inside an opaque record isn't spread, and can't be held" {
  board = VendorBoard { vendor: Vendor { level: 0x44 }, a: 0x40, b: 0x48 }
  result = spread(board, 4)
  expect result.moves.map(move => "{move}") == ["0x48 (b) moves to 0x50"]
  expect result.spread.vendor.level == 0x44
  expect holding(board, 4, ["vendor.level"]) == "there's no priority at `vendor.level`"
}
