// Which level each distinct priority gets. This knows nothing of configurations or paths.

part of priorities

// A level for each of some values, from the lowest up. `distance` adds up how far they are from
// where truncation would put them. Levels are evenly spaced, so it's in proportion to their steps.
data Placing { levels: List<u8>, distance: Int }

fn count_levels(width: Width) -> Int { 1 << width }

fn is_level(level: u8, width: Width) -> Bool { truncate(level, width) == level }

fn distance_to(level: u8, value: u8, width: Width) -> Int {
  (Int(level) - Int(truncate(value, width))).abs()
}

// Returns the levels of the placing with the fewest steps, or none if there's no placing.
fn best_placing(values: [u8], width: Width) -> List<u8>? {
  // best[at] is the best placing of values[at..] on the levels that have been tried.
  var best = List<Placing?>.filled(values.size, none)
  best.push(Placing { levels: [], distance: 0 })
  for byte in reverse 0..256 {
    level = u8(byte)
    if not is_level(level, width) { continue }
    for at, value in values {
      rest = best[at + 1] else continue
      distance = distance_to(level, value, width) + rest.distance

      // Higher levels were tried first, so they win a tie.
      if best[at] is some(higher) and higher.distance <= distance { continue }
      best[at] = Placing { levels: [level].list() + rest.levels, distance }
    }
  }

  best[0]?.levels
}
