// What a spread reports: the values that it moved, or why there's no room for them.

part of priorities

// A value as it was written, whose `level` isn't where truncation would put it.
pub data Move { value: u8, paths: List<Text>, level: u8 }

// There are more distinct priorities than levels. `narrowest` is the least width with a placing.
pub data TooMany { width: Width, count: Int, narrowest: Width }

// There are levels enough, but the bounds and the held fields allow no placing. `priorities` is the
// shortest run of neighbors that has none even by itself. `narrowest` is for the whole
// configuration.
pub data Crowded { width: Width, priorities: List<DistinctPriority>, narrowest: Width }

Move is Shown {
  fn text(self) -> Text {
    "{DistinctPriority { value: @value, paths: @paths }} moves to 0x{@level.hex(2)}"
  }
}

TooMany is Shown {
  fn text(self) -> Text {
    no_room_line(@width, "{@count} distinct priorities", @narrowest)
  }
}

Crowded is Shown {
  fn text(self) -> Text {
    no_room_line(@width, joined_with_and(@priorities), @narrowest)
  }
}

fn no_room_line(width: Width, what: Str, narrowest: Width) -> Text {
  "a width of {width} has no room for {what}; the narrowest that has is {narrowest}"
}

// Returns the level for each value that the fields hold, and the moves among those.
fn place_fields(
  fields: [Field],
  bounds_for: [Bounds; 256],
  held: Held,
  width: Width,
) -> ([u8; 256], List<Move>) fails TooMany | Crowded {
  spec values = values_of(fields)

  claim if succeeds {
    is_spread(values, levels_of(values, :placed(result.0)), width)
  }

  claim if succeeds {
    levels_of(values, :placed(result.0)) == values.map(value => moved(value, result.1, width))
  }

  claim if succeeds {
    every value in values {
      if held[value] { result.0[value] == truncate(value, width) }
    }
  }

  claim if succeeds {
    every move in result.1 { not held[move.value] }
  }

  claim every levels: Levels {
    if keeps_bounds(levels, bounds_for)
        and keeps_held(levels, held, width)
        and is_spread(values, levels_of(values, levels), width) {
      succeeds
    }
  }

  priorities = distinct_priorities(fields)
  proof just_the_values_are_gathered(priorities, fields)
  level_for = place(priorities, bounds_for, held, width)
  (level_for, find_moves(priorities, level_for, width))
}

// Returns each priority's level, by its value, or says why there's no room for them.
fn place(
  priorities: [DistinctPriority],
  bounds_for: [Bounds; 256],
  held: Held,
  width: Width,
) -> [u8; 256] fails TooMany | Crowded {
  proved require are_rising(priorities)
  claim if succeeds { keeps_apart(:placed(result), priorities, width) }
  claim if succeeds {
    every priority in priorities {
      if held[priority.value] { result[priority.value] == truncate(priority.value, width) }
    }
  }

  claim every levels: Levels {
    if keeps_bounds(levels, bounds_for)
        and keeps_held(levels, held, width)
        and keeps_apart(levels, priorities, width) {
      succeeds
    }
  }

  demands = priorities.map(priority => Demand {
    value: priority.value,
    bounds: bounds_for[priority.value],
    is_held: held[priority.value],
  })

  if best_placing(demands, width) is some(slots) { return level_table(slots) }

  prove every levels: Levels {
    if keeps_bounds(levels, bounds_for)
        and keeps_held(levels, held, width)
        and keeps_apart(levels, priorities, width) {
      is_placing(priorities.map(priority => level_of(priority.value, levels)), demands, 0, width)
    }
  }

  narrowest = narrowest_width(demands)
  if demands.size > count_levels(width) { fail TooMany { width, count: demands.size, narrowest } }
  (start, end) = shortest_crowded_run(demands, width)
  fail Crowded { width, priorities: priorities[start..end], narrowest }
}

// Gives each slot's value its level. No field holds any other value.
fn level_table(slots: [Slot]) -> [u8; 256] {
  proved require slots.all_distinct(slot => slot.value)
  claim every slot in slots { result[slot.value] == slot.level }

  var level_for = [u8(0); 256]
  for slot in slots { level_for[slot.value] = slot.level }

  level_for
}

fn find_moves(priorities: [DistinctPriority], level_for: [u8; 256], width: Width) -> List<Move> {
  claim every priority in priorities {
    moved(priority.value, result, width) == level_for[priority.value]
  }

  priorities
    .filter(priority => level_for[priority.value] != truncate(priority.value, width))
    .map(priority => Move {
      value: priority.value,
      paths: priority.paths,
      level: level_for[priority.value],
    })
}

// Whether each of `after` is a level, and any two compare as they do in `before`.
pub spec fn is_spread(before: [u8], after: [u8], width: Width) -> Bool {
  after.size == before.size and all_stay(after, :truncated(width)) and every i in 0..before.size {
    every j in 0..before.size { (after[i] < after[j]) == (before[i] < before[j]) }
  }
}

// Where the moves say that a value goes.
pub spec fn moved(value: u8, moves: [Move], width: Width) -> u8 {
  if moves.find_where(move => move.value == value) is some(at) {
    moves[at].level
  } else {
    truncate(value, width)
  }
}

spec fn are_rising(priorities: [DistinctPriority]) -> Bool {
  every i, priority in priorities {
    every j in 0..i { priorities[j].value < priority.value }
  }
}

// Whether `levels` gives each of the priorities a level of its own, in their order.
spec fn keeps_apart(levels: Levels, priorities: [DistinctPriority], width: Width) -> Bool {
  every i, priority in priorities {
    truncate(level_of(priority.value, levels), width) == level_of(priority.value, levels)
      and every j in 0..i {
        level_of(priorities[j].value, levels) < level_of(priority.value, levels)
      }
  }
}
