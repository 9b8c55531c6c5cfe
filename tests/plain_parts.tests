// A part whose type has no place for a priority isn't looked into, however large it is. If it were,
// these would run out of time.

import priorities { Config, Field, Priority, check, find_fields, spread, spread_around }

data Channel { wave: Frozen<List<u8>>, priority: Priority }

fn has_its_wave(channel: Channel) -> Bool {
  wave = channel.wave.value
  wave.size == 1_000_000 and wave.first() == 3 and wave.last() == 3
}

test "channels that share a wave don't each pay for it" {
  wave = Frozen.of(List.filled(1_000_000, u8(3)))
  channels = List.filled_by(2000, i => Channel { wave, priority: u8(i % 4) })
  expect find_fields(channels).size == 2000

  report = check(channels, 4)
  expect report.collapses.map(group => group.priorities.map(priority => priority.paths.size))
    == [[500, 500, 500, 500]]
  expect report.truncated.all(channel => channel.priority == 0 and has_its_wave(channel))

  for result in [spread(channels, 4), spread_around(channels, 4, ["[0].priority"])] {
    expect result.moves.map(move => (move.value, move.level)) == [(1, 0x10), (2, 0x20), (3, 0x30)]
    expect result.spread.all(has_its_wave) and result.spread[1999].wave == wave
  }
}

data Stereo { left: Frozen<List<Priority>>, right: Frozen<List<Priority>> }

test "a shared Frozen that holds priorities is reported under each path" {
  shared = Frozen<List<Priority>>.of([0x41, 0x42])
  report = check(Stereo { left: shared, right: shared }, 4)
  expect report.truncated.left.value == [0x40, 0x40]
  expect report.truncated.right.value == [0x40, 0x40]
  expect report.collapses.map(group => "{group}")
    == ["0x41 (left[0], right[0]) and 0x42 (left[1], right[1]) collapse into 0x40"]
}

data Dma { buffer: List<u8>, priority: Priority, next: Box<Dma>? }

fn dma_chain(length: Int, priority: Priority) -> Dma {
  var chain = Dma { buffer: List.filled(65_536, u8(0x48)), priority, next: none }
  for at in 1..length {
    chain = Dma { buffer: List.filled(65_536, u8.wrap(at)), priority, next: Box.of(chain) }
  }

  chain
}

test "linked records don't pay for their plain buffers" {
  report = check(dma_chain(1000, 0x48), 4)
  expect report.collapses.is_empty()
  expect report.truncated == dma_chain(1000, 0x40)
}

// Each half is shared, so this takes little memory, but no walk of its bytes would ever end.
type Endless = byte(u8) | halves(Frozen<Endless>, Frozen<Endless>)

fn endless() -> Frozen<Endless> {
  var whole = Frozen.of(Endless.byte(0x41))
  for _ in 0..64 { whole = Frozen.of(Endless.halves(whole, whole)) }
  whole
}

// The configuration has to have just one priority, of 0x41.
fn expect_calls_end(config: any Config) {
  [field] = find_fields(config) else panic("there should be one priority")
  for after in [
    check(config, 4).truncated,
    spread(config, 4).spread,
    spread_around(config, 4, [field.path]).spread,
  ] {
    expect find_fields(after) == [Field { path: field.path, value: 0x40 }]
  }
}

data Section<T> { plain: T, priority: Priority }
type Case<T> = idle | busy(T, Priority)

// These are the shapes that can have a part with no place beside a part that has one.
fn expect_never_walked<T: Config + Owned>(plain: T) {
  level: Priority = 0x41
  expect_calls_end(Section { plain, priority: level })
  expect_calls_end((level, plain))
  expect_calls_end(Case.busy(plain, level))
  expect_calls_end(Map<Priority, T>.of_pairs([(level, plain)]))
  expect_calls_end(Frozen.of(Section { plain, priority: level }))
}

data Holder<T> { held: T }
type Named = distinct Holder<Frozen<Endless>>

test "no call looks into a part that has no place, wherever it is and whatever its shape" {
  plain = endless()
  expect_never_walked(plain)
  expect_never_walked(plain.value)
  expect_never_walked(some(plain))
  expect_never_walked([plain, plain])
  expect_never_walked(List.filled(2, plain))
  expect_never_walked(Map.of_pairs([(1, plain)]))
  expect_never_walked(Box.of(plain))
  expect_never_walked(Named(Holder { held: plain }))
}
