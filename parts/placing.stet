// Which level each distinct priority gets. This knows nothing of configurations or paths.

part of priorities

// A distinct priority, with the bounds of all the fields that hold it. Lists of these are in order,
// from the lowest value up.
data Demand { value: u8, bounds: Bounds }

// A level for each of some demands. `distance` adds up how far they are from where
// truncation would put them. Levels are evenly spaced, so it's in proportion to their steps.
data Placing { levels: List<u8>, distance: Int }

fn count_levels(width: Width) -> Int { 1 << width }

fn Demand.allows(self, level: u8, width: Width) -> Bool {
  truncate(level, width) == level and @bounds.low <= level <= @bounds.high
}

fn Demand.distance_to(self, level: u8, width: Width) -> Int {
  (Int(level) - Int(truncate(@value, width))).abs()
}

// Returns the levels of the placing with the fewest steps, or none if there's no placing.
fn best_placing(demands: [Demand], width: Width) -> List<u8>? {
  // best[at] is the best placing of demands[at..] on the levels that have been tried.
  var best = List<Placing?>.filled(demands.size, none)
  best.push(Placing { levels: [], distance: 0 })
  for byte in reverse 0..256 {
    level = u8(byte)
    for at, demand in demands {
      if not demand.allows(level, width) { continue }
      rest = best[at + 1] else continue
      distance = demand.distance_to(level, width) + rest.distance

      // Higher levels were tried first, so they win a tie.
      if best[at] is some(higher) and higher.distance <= distance { continue }
      best[at] = Placing { levels: [level].list() + rest.levels, distance }
    }
  }

  best[0]?.levels
}

// Returns how many of the demands, from the first on, have a placing by themselves.
fn count_placeable(demands: [Demand], width: Width) -> Int {
  // Giving each the lowest level that it can have leaves the most room for the rest.
  var placed = 0
  for level in 0..256 {
    if placed < demands.size and demands[placed].allows(u8(level), width) { placed += 1 }
  }

  placed
}

// Returns the start and end of the shortest run that has no placing, the lowest if several tie. The
// demands as a whole have to have none.
fn shortest_crowded_run(demands: [Demand], width: Width) -> (Int, Int) {
  var start = 0, end = demands.size
  for first in 0..demands.size {
    last = first + count_placeable(demands[first..], width)
    if last < demands.size and last + 1 - first < end - start {
      start = first
      end = last + 1
    }
  }

  (start, end)
}

fn narrowest_width(demands: [Demand]) -> Width {
  for width in 0..=8 {
    if count_placeable(demands, width) == demands.size { return width }
  }

  panic("at eight bits, each priority can stay as it was written")
}
