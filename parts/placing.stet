// Which level each distinct priority gets. This knows nothing of configurations or paths.

part of priorities

// A distinct priority, with the bounds of all the fields that hold it. Lists of these are in order,
// from the lowest value up. A held one can only have the level that it truncates to, which depends
// on the width, as its bounds don't.
data Demand { value: u8, bounds: Bounds, is_held: Bool }

// A value and the level that it gets.
data Slot { value: u8, level: u8 }

// A slot for each of some demands. `distance` adds up how far they are from where truncation would
// put them. Levels are evenly spaced, so it's in proportion to their steps.
data Placing { slots: List<Slot>, distance: Int } where distance <= 0xff * slots.size

fn count_levels(width: Width) -> Int { 1 << width }

fn Demand.allows(self, level: u8, width: Width) -> Bool {
  truncate(level, width) == level
    and @bounds.low <= level <= @bounds.high
    and (not @is_held or level == truncate(@value, width))
}

fn Demand.distance_to(self, level: u8, width: Width) -> Int {
  (Int(level) - Int(truncate(@value, width))).abs()
}

// Returns the slots of the placing with the fewest steps, or none if there's no placing.
fn best_placing(demands: [Demand], width: Width) -> List<Slot>? {
  claim if result is some(slots) {
    are_for(slots, demands) and is_best(levels_in(slots), demands, 0, width)
  }

  claim if result is none { has_no_placing(demands, 0, width) }

  // best[at] is the best placing of demands[at..] on the levels that have been tried.
  var best = List<Placing?>.filled(demands.size, none)
  best.push(Placing { slots: [], distance: 0 })
  for level in reverse 0..256 {
    invariant every i in 0..=demands.size { is_answer(best[i], demands[i..], level, width) }

    // No demand allows a byte that isn't a level, and on a narrow chip that's most of them.
    if truncate(u8(level), width) != level { continue }
    for at in 0..demands.size {
      invariant every i in 0..at { is_answer(best[i], demands[i..], level, width) }

      // The later entries haven't used this level yet, so it's given to one demand at most.
      invariant every i in at..=demands.size { is_answer(best[i], demands[i..], level + 1, width) }

      try_level(edit best[at], best[at + 1], demands[at..], u8(level), width)
    }
  }

  best[0]?.slots
}

// Gives the first demand this level, if that beats the best placing on higher levels. `rest` is the
// best placing of the others on higher levels.
fn try_level(edit best: Placing?, rest: Placing?, demands: [Demand], level: u8, width: Width) {
  require demands.size > 0
  claim if is_answer(old best, demands, level + 1, width)
      and is_answer(rest, demands[1..], level + 1, width) {
    is_answer(best, demands, level, width)
  }

  proof placings_by_first_level(demands, level, width)
  if not demands[0].allows(level, width) { return }
  others = rest else return
  distance = demands[0].distance_to(level, width) + others.distance

  // A tie goes to the higher level.
  if best is some(higher) and higher.distance <= distance { return }
  slots = [Slot { value: demands[0].value, level }].list() + others.slots
  prove levels_in(slots)[0] == level and levels_in(slots)[1..] == levels_in(others.slots)
  best = Placing { slots, distance }
}

// A placing from `level` up either leaves that level free, or gives it to the first demand.
proof fn placings_by_first_level(demands: [Demand], level: u8, width: Width) {
  require demands.size > 0
  claim every assigned: [u8] {
    is_placing(assigned, demands, level, width)
      == (is_placing(assigned, demands, level + 1, width)
        or (assigned.size > 0
          and assigned[0] == level
          and demands[0].allows(level, width)
          and is_placing(assigned[1..], demands[1..], level + 1, width)))
  }
}

// Returns how many of the demands, from the first on, have a placing by themselves.
fn count_placeable(demands: [Demand], width: Width) -> Int {
  claim 0 <= result <= demands.size
  claim not has_no_placing(demands[..result], 0, width)
  claim every size in result + 1..=demands.size { has_no_placing(demands[..size], 0, width) }

  // Giving each the lowest level that it can have leaves the most room for the rest.
  var placed = 0
  spec var lowest: [u8] = []
  for level in 0..256 {
    invariant is_placing(lowest, demands[..placed], 0, width)
    invariant every given in lowest { given < level }
    invariant every size in placed + 1..=demands.size {
      every other: [u8] {
        if is_placing(other, demands[..size], 0, width) { other[placed] >= level }
      }
    }

    if placed < demands.size and demands[placed].allows(u8(level), width) {
      spec lowest = lowest + [u8(level)]
      placed += 1
    }
  }

  placed
}

// Returns the start and end of the shortest run that has no placing, the lowest if several tie.
fn shortest_crowded_run(demands: [Demand], width: Width) -> (Int, Int) {
  claim 0 <= result.0 <= result.1 <= demands.size
  claim if has_no_placing(demands, 0, width) {
    has_no_placing(demands[result.0..result.1], 0, width)
  }

  claim every first in 0..demands.size {
    is_no_shorter_run(demands, first, result.0, result.1, width)
  }

  var start = 0, end = demands.size
  for first in 0..demands.size {
    invariant 0 <= start <= end <= demands.size and start <= first

    // The run so far is the best of those that start earlier.
    invariant every earlier in 0..first { is_no_shorter_run(demands, earlier, start, end, width) }

    last = first + count_placeable(demands[first..], width)
    prove every stop in first..=last { not has_no_placing(demands[first..stop], 0, width) } by {
      a_shorter_run_has_a_placing(demands[first..][..last - first], stop - first, width)
    }

    if last < demands.size and last + 1 - first < end - start {
      start = first
      end = last + 1
    }
  }

  (start, end)
}

proof fn a_shorter_run_has_a_placing(demands: [Demand], size: Int, width: Width) {
  require 0 <= size <= demands.size, not has_no_placing(demands, 0, width)
  claim not has_no_placing(demands[..size], 0, width)

  prove every assigned: [u8] {
    if is_placing(assigned, demands, 0, width) {
      is_placing(assigned[..size], demands[..size], 0, width)
    }
  }
}

// Eight bits always have room, since each priority as it was written is within its bounds, and is
// where a hold puts it. That's `full_width_has_room` and `full_width_has_room_around` in
// proved.stet.
fn narrowest_width(demands: [Demand]) -> Width {
  claim result == 8 or not has_no_placing(demands, 0, result)
  claim every narrower in 0..result { has_no_placing(demands, 0, narrower) }

  for width in 0..8 {
    if count_placeable(demands, width) == demands.size { return width }
  }

  8
}

// Whether the assigned levels rise from `floor` or above, and each is one that its demand allows.
spec fn is_placing(assigned: [u8], demands: [Demand], floor: Int, width: Width) -> Bool {
  assigned.size == demands.size and every i, level in assigned {
    truncate(level, width) == level
      and floor <= level
      and demands[i].bounds.low <= level <= demands[i].bounds.high
      and (if demands[i].is_held { level == truncate(demands[i].value, width) })
      and every j in 0..i { assigned[j] < level }
  }
}

spec fn has_no_placing(demands: [Demand], floor: Int, width: Width) -> Bool {
  every assigned: [u8] { not is_placing(assigned, demands, floor, width) }
}

spec fn is_best(assigned: [u8], demands: [Demand], floor: Int, width: Width) -> Bool {
  is_placing(assigned, demands, floor, width) and every other: [u8] {
    if is_placing(other, demands, floor, width) { is_as_good(assigned, other, demands, width) }
  }
}

spec fn is_as_good(assigned: [u8], other: [u8], demands: [Demand], width: Width) -> Bool {
  own = total_distance(assigned, demands, width)
  others = total_distance(other, demands, width)
  own < others or (own == others and wins_a_tie(assigned, other))
}

spec fn total_distance(assigned: [u8], demands: [Demand], width: Width) -> Int {
  if assigned.is_empty() or demands.is_empty() { return 0 }
  truncated = Int(truncate(demands[0].value, width))
  max(assigned[0] - truncated, truncated - assigned[0])
    + total_distance(assigned[1..], demands[1..], width)
}

// Whether `assigned` is the higher at the first difference, if there is one.
spec fn wins_a_tie(assigned: [u8], other: [u8]) -> Bool {
  if assigned.is_empty() or other.is_empty() { return true }
  assigned[0] > other[0] or (assigned[0] == other[0] and wins_a_tie(assigned[1..], other[1..]))
}

// Whether each run from `first` that has no placing is longer than start..end, or as long and no
// lower.
spec fn is_no_shorter_run(
  demands: [Demand],
  first: Int,
  start: Int,
  end: Int,
  width: Width,
) -> Bool {
  require 0 <= first

  every stop in first..=demands.size {
    if has_no_placing(demands[first..stop], 0, width) {
      stop - first > end - start or (stop - first == end - start and first >= start)
    }
  }
}

spec fn is_answer(best: Placing?, demands: [Demand], floor: Int, width: Width) -> Bool {
  placing = best else return has_no_placing(demands, floor, width)
  are_for(placing.slots, demands)
    and is_best(levels_in(placing.slots), demands, floor, width)
    and placing.distance == total_distance(levels_in(placing.slots), demands, width)
}

spec fn levels_in(slots: [Slot]) -> [u8] { slots.map(slot => slot.level) }

spec fn are_for(slots: [Slot], demands: [Demand]) -> Bool {
  slots.size == demands.size and every i, slot in slots { slot.value == demands[i].value }
}
