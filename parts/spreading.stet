// What `spread` reports: the values that it moved, or why it couldn't.

part of priorities

// A value as it was written, whose `level` isn't where truncation would put it.
pub data Move { value: u8, paths: List<Text>, level: u8 }

// There are more distinct priorities than levels. `narrowest` is the least width with a placing.
pub data TooMany { width: Width, count: Int, narrowest: Width }

// The placing that was chosen breaks a rule. `path` and `rule` are as in a `BrokenRule`.
pub data BrokenBySpread { path: Text, rule: Text }

Move is Shown {
  fn text(self) -> Text {
    "{DistinctPriority { value: @value, paths: @paths }} moves to 0x{@level.hex(2)}"
  }
}

TooMany is Shown {
  fn text(self) -> Text {
    no_room_line(@width, "{@count} distinct priorities", @narrowest)
  }
}

BrokenBySpread is Shown {
  fn text(self) -> Text { broken_rule_line("spread", @path, @rule) }
}

fn no_room_line(width: Width, what: Str, narrowest: Width) -> Text {
  "a width of {width} has no room for {what}; the narrowest that has is {narrowest}"
}

// Returns a level for each of the priorities, or says why there's no room for them.
fn place(priorities: [DistinctPriority], width: Width) -> List<u8> fails TooMany {
  values = priorities.map(priority => priority.value)
  if best_placing(values, width) is some(levels) { return levels }

  var narrowest = width
  while count_levels(narrowest) < values.size { narrowest += 1 }
  fail TooMany { width, count: values.size, narrowest }
}

// Gives each of the priorities its level. No field holds any other value.
fn level_table(priorities: [DistinctPriority], levels: [u8]) -> [u8; 256] {
  require levels.size == priorities.size

  var by_value = [u8(0); 256]
  for at, priority in priorities { by_value[priority.value] = levels[at] }
  by_value
}

fn find_moves(priorities: [DistinctPriority], by_value: [u8; 256], width: Width) -> List<Move> {
  var moves = List<Move>()
  for priority in priorities {
    level = by_value[priority.value]
    if level != truncate(priority.value, width) {
      moves.push(Move { value: priority.value, paths: priority.paths, level })
    }
  }

  moves
}
