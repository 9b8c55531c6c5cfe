// Which ways of writing a limit make it a bound. README.md has the rule, and these examples.

import priorities { BrokenBySpread, Config, Priority, spread }
import ./helpers { spread_out }

data Board<T> { adc: T, spi: Priority, usb: Priority }

// `adc` is 0x50 and can't be lower, but the fewest steps would take it down to 0x40.
fn is_bound<T: Config>(adc: T) -> Bool {
  board = Board { adc, spi: 0x54, usb: 0x58 }
  _ = spread(board, 4) catch BrokenBySpread(_) { return false }
  expect spread_out(board, 4).lines()[0] == "0x50 0x60 0x70"
  true
}

const least: u8 = 0x50
const pins: [u8; 2] = [0x50, 0x60]

type Flipped = Priority where 0x90 > it >= least
type Joined = Priority where it >= 0x20 and it >= 0x50 and it < 0x90
type Arithmetic = Priority where it >= (0x4f + 1) % 0x100
type Masked = Priority where it >= (0xff ^ 0xaf)
type Chosen = Priority where it >= (if pins.size == 2 { max(least, 1) } else { 0 })
type Converted = Priority where it >= u8('P')

test "comparisons with fixed numbers are bounds" {
  expect is_bound<Flipped>(0x50)
  expect is_bound<Joined>(0x50)
  expect is_bound<Arithmetic>(0x50)
  expect is_bound<Masked>(0x50)
  expect is_bound<Chosen>(0x50)
  expect is_bound<Converted>(0x50)
}

const wrapped: u8 = 0x4f +% 1

type Wrapped = Priority where it >= wrapped
type Lettered = Priority where it >= 'P'
type Indexed = Priority where it >= pins[0]
type Negated = Priority where not (it < 0x50)
type Shifted = Priority where it - 1 >= 0x4f
type Either = Priority where it >= 0x50 or it == 0x00
type PartlyFixed = Priority where it >= 0x50 and it < wrapped + 0x40

test "a limit that isn't a plain comparison with a fixed number isn't a bound" {
  expect not is_bound<Wrapped>(0x50)
  expect not is_bound<Lettered>(0x50)
  expect not is_bound<Indexed>(0x50)
  expect not is_bound<Negated>(0x50)
  expect not is_bound<Shifted>(0x50)
  expect not is_bound<Either>(0x50)
  expect not is_bound<PartlyFixed>(0x50)
}

const inverted: u8 = ~0x0f
const top: u8 = 0xff ^ 0x0f

data Inverted { low: Priority, high: Priority where it < inverted }
data Topped { low: Priority, high: Priority where it < top }

test "a constant that's made with ~ isn't fixed, but one with ^ is" {
  expect spread_out(Inverted { low: 0xe0, high: 0xe8 }, 4)
    == "once it's spread, high breaks its rule `it < inverted`"
  expect spread_out(Topped { low: 0xe0, high: 0xe8 }, 4).lines()[0] == "0xd0 0xe0"
}

data Sized<ceiling> { level: Priority where it >= ceiling }
data Typed<Level> { level: Level }
type Managed = Priority where it >= 0x50

test "a size parameter isn't fixed, but a type parameter brings its bounds" {
  expect not is_bound(Sized<0x50> { level: 0x50 })
  expect is_bound(Typed<Managed> { level: 0x50 })
}

type Bus = distinct Priority
data OnBus { level: Bus where it >= Bus(0x50) }
type ManagedBus = distinct Managed

type Line = distinct u8
data OnLine { level: Line where it >= Line(0x50), "priority" }

test "a distinct Priority has the bounds of the type beneath, and a distinct u8 can have its own" {
  expect not is_bound(OnBus { level: Bus(0x50) })
  expect is_bound(ManagedBus(0x50))
  expect is_bound(OnLine { level: Line(0x50) })
}

type Kernel = Priority where it >= 0x50, it != 0x80
type Adc = distinct Kernel

data Apart { adc: Adc, spi: Priority, usb: Priority }
data Together { adc: Priority where it >= 0x50 and it != 0x80, spi: Priority, usb: Priority }

test "a limit counts beside another condition, but not in one with it" {
  expect spread_out(Apart { adc: Adc(0x50), spi: 0x54, usb: 0x58 }, 4).lines()[0]
    == "0x50 0x60 0x70"
  expect spread_out(Together { adc: 0x50, spi: 0x54, usb: 0x58 }, 4)
    == "once it's spread, adc breaks its rule `it >= 0x50 and it != 0x80`"
}

data Both { a: Priority, b: Priority } where a > 0 and b > 0

test "a rule on two priorities isn't a bound" {
  expect spread_out(Both { a: 1, b: 0x80 }, 4)
    == "once it's spread, the configuration breaks its rule `a > 0 and b > 0`"
}

fn shifted(level: u8) -> u8 { level << 4 }
const worked_out = shifted(1)
data Computed { level: Priority where it >= worked_out + 1 }

test "a limit that takes a call to work out isn't a bound, but its rule is still kept" {
  expect spread_out(Computed { level: 0x11 }, 4)
    == "once it's spread, level breaks its rule `it >= worked_out + 1`"
}

data Holder<T> { held: T }
type Matched = Priority where it is 1..=9
data Boxed { level: Box<Priority> } where level.value > 0

pub type Claimed { level: Priority }
  claim @level > 0

Claimed is priorities.Config

test "a pattern, a rule that reaches inside a field, and a claim aren't bounds" {
  expect spread(Holder<Matched> { held: 1 }, 4) fails BrokenBySpread { rule: "it is 1..=9", .. }
  expect spread(Boxed { level: Box<Priority>.of(1) }, 4) fails BrokenBySpread {
    rule: "level.value > 0",
    ..,
  }

  expect spread(Claimed { level: 1 }, 4) fails BrokenBySpread { rule: "@level > 0", .. }
}
