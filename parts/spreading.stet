// What `spread` reports: the values that it moved, or why it couldn't.

part of priorities

// A value as it was written, whose `level` isn't where truncation would put it.
pub data Move { value: u8, paths: List<Text>, level: u8 }

// There are more distinct priorities than levels. `narrowest` is the least width with a placing.
pub data TooMany { width: Width, count: Int, narrowest: Width }

// There are levels enough, but the bounds allow no placing. `priorities` is the shortest run of
// neighbors that has none even by itself. `narrowest` is for the whole configuration.
pub data Crowded { width: Width, priorities: List<DistinctPriority>, narrowest: Width }

// The placing that was chosen breaks a rule that isn't a bound. Its fields are as a BrokenRule's.
pub data BrokenBySpread { path: Text, rule: Text }

Move is Shown {
  fn text(self) -> Text {
    "{DistinctPriority { value: @value, paths: @paths }} moves to 0x{@level.hex(2)}"
  }
}

TooMany is Shown {
  fn text(self) -> Text {
    no_room_line(@width, "{@count} distinct priorities", @narrowest)
  }
}

Crowded is Shown {
  fn text(self) -> Text { no_room_line(@width, listed(@priorities), @narrowest) }
}

BrokenBySpread is Shown {
  fn text(self) -> Text { broken_rule_line("spread", @path, @rule) }
}

fn no_room_line(width: Width, what: Str, narrowest: Width) -> Text {
  "a width of {width} has no room for {what}; the narrowest that has is {narrowest}"
}

// Returns a level for each of the priorities, or says why there's no room for them.
fn place(priorities: [DistinctPriority], bounds: [Bounds; 256], width: Width) -> List<u8>
    fails TooMany | Crowded {
  demands =
    priorities.map(priority => Demand { value: priority.value, bounds: bounds[priority.value] })
  if best_placing(demands, width) is some(levels) { return levels }

  narrowest = narrowest_width(demands)
  if demands.size > count_levels(width) { fail TooMany { width, count: demands.size, narrowest } }
  (start, end) = shortest_crowded_run(demands, width)
  fail Crowded { width, priorities: priorities[start..end], narrowest }
}

// Gives each of the priorities its level. No field holds any other value.
fn level_table(priorities: [DistinctPriority], levels: [u8]) -> [u8; 256] {
  require levels.size == priorities.size

  var by_value = [u8(0); 256]
  for at, priority in priorities { by_value[priority.value] = levels[at] }
  by_value
}

fn find_moves(priorities: [DistinctPriority], by_value: [u8; 256], width: Width) -> List<Move> {
  var moves = List<Move>()
  for priority in priorities {
    level = by_value[priority.value]
    if level != truncate(priority.value, width) {
      moves.push(Move { value: priority.value, paths: priority.paths, level })
    }
  }

  moves
}
