// A part whose type has no place for a priority isn't looked into, however large it is. If it were,
// these would run out of time.

import priorities { Priority, check, find_fields, spread, spread_around }

data Channel { wave: Frozen<List<u8>>, priority: Priority }

fn has_its_wave(channel: Channel) -> Bool {
  wave = channel.wave.value
  wave.size == 1_000_000 and wave.first() == 3 and wave.last() == 3
}

test "channels that share a wave don't each pay for it" {
  wave = Frozen.of(List.filled(1_000_000, u8(3)))
  channels = List.filled_by(2000, i => Channel { wave, priority: u8(i % 4) })
  expect find_fields(channels).size == 2000

  report = check(channels, 4)
  expect report.collapses.map(group => group.priorities.map(priority => priority.paths.size))
    == [[500, 500, 500, 500]]
  expect report.truncated.all(channel => channel.priority == 0 and has_its_wave(channel))

  for result in [spread(channels, 4), spread_around(channels, 4, ["[0].priority"])] {
    expect result.moves.map(move => (move.value, move.level)) == [(1, 0x10), (2, 0x20), (3, 0x30)]
    expect result.spread.all(has_its_wave) and result.spread[1999].wave == wave
  }
}

data Stereo { left: Frozen<List<Priority>>, right: Frozen<List<Priority>> }

test "a shared Frozen that holds priorities is reported under each path" {
  shared = Frozen<List<Priority>>.of([0x41, 0x42])
  report = check(Stereo { left: shared, right: shared }, 4)
  expect report.truncated.left.value == [0x40, 0x40]
  expect report.truncated.right.value == [0x40, 0x40]
  expect report.collapses.map(group => "{group}")
    == ["0x41 (left[0], right[0]) and 0x42 (left[1], right[1]) collapse into 0x40"]
}

data Dma { buffer: List<u8>, priority: Priority, next: Box<Dma>? }

fn dma_chain(length: Int, priority: Priority) -> Dma {
  var chain = Dma { buffer: List.filled(65_536, u8(0x48)), priority, next: none }
  for at in 1..length {
    chain = Dma { buffer: List.filled(65_536, u8.wrap(at)), priority, next: Box.of(chain) }
  }

  chain
}

test "nor do linked records pay for their buffers" {
  report = check(dma_chain(1000, 0x48), 4)
  expect report.collapses.is_empty()
  expect report.truncated == dma_chain(1000, 0x40)
}
