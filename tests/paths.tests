// The proofs leave out the text of paths, so this compares it with a hand-written model.

import priorities { BrokenRule, Field, Priority, Width, check, find_fields }

type Nonzero = Priority where it > 0
type Mode = polled | interrupt(Nonzero) | dma(channel: u8, priority: Nonzero) | timed(u8, Nonzero)
data Task { stack_words: u8, priority: Frozen<Nonzero> }

data Board {
  tasks: List<Task?>,
  ports: Map<u8, List<Mode>>,
  vectors: List<[(u8, Box<Nonzero>); 2]>,
}

fn fields_of(board: Board) -> List<Field> {
  var fields = List<Field>()
  for at, slot in board.tasks {
    if slot is some(task) {
      fields.push(Field { path: "tasks[{at}].priority", value: task.priority.value })
    }
  }

  for number, modes in board.ports {
    for at, mode in modes {
      path = "ports[{number}][{at}]"
      match mode {
        :polled => {}
        :interrupt(value) => fields.push(Field { path: "{path}.interrupt", value })
        :dma(_, value) => fields.push(Field { path: "{path}.dma.priority", value })
        :timed(_, value) => fields.push(Field { path: "{path}.timed.1", value })
      }
    }
  }

  for at, pair in board.vectors {
    for side, vector in pair {
      fields.push(Field { path: "vectors[{at}][{side}].1", value: vector.1.value })
    }
  }

  fields
}

test "each field is found at its path" (board: Board) {
  expect find_fields(board) == fields_of(board)
}

test "a failure names the first field that's truncated to zero" (board: Board, width: Width) {
  if fields_of(board).first_where(field => Int(field.value) < (256 >> width)) is some(first) {
    expect check(board, width) fails BrokenRule { path: first.path, rule: "it > 0", .. }
  } else {
    expect check(board, width) succeeds
  }
}

test "no two fields share a path, whatever text is in the keys" (
  sections: Map<Text, Map<Text, Priority>>,
  owners: Map<(Priority, Text), Set<Priority>>,
) {
  paths = find_fields((sections, owners)).map(field => field.path)
  expect Set.of(paths).size == paths.size
}

// A key that may print as anything, even as another key does, or as the rest of a path.
data Label { id: u8, pieces: List<Piece> } where pieces.size <= 3

table Piece  | text: Str {
  letter     | "a"
  next_key   | "]["
  next_field | "].0["
  position   | "0"
}

Label is Shown {
  fn text(self) -> Text { @pieces.map(piece => piece.text).join("") }
}

type Labeled = Map<Label, (Map<Label, Nonzero>, Nonzero)>

test "no two fields share a path, however the keys print" (
  nested: Map<Label, Map<Label, Nonzero>>,
  labeled: Labeled,
  owners: Map<(Priority, Label), Nonzero>,
) {
  paths = find_fields((nested, labeled, owners)).map(field => field.path)
  expect Set.of(paths).size == paths.size
}

test "a failure's path is that of the field that broke, and of no other" (
  labeled: Labeled,
  width: Width,
) {
  fields = find_fields(labeled)
  if fields.first_where(field => Int(field.value) < (256 >> width)) is some(first) {
    expect check(labeled, width) fails BrokenRule { path: first.path, rule: "it > 0", .. }
    expect fields.count(field => field.path == first.path) == 1
  } else {
    expect check(labeled, width) succeeds
  }
}

// No one map has two keys that print alike here, but both paths would be `[a][a][a]`.
test "a key's text can't pass for a deeper path" {
  short = Label { id: 0, pieces: [:letter] }
  long = Label { id: 0, pieces: [:letter, :next_key, :letter] }
  nested = Map<Label, Map<Label, Nonzero>>.of_pairs([
    (short, Map<Label, Nonzero>.of_pairs([(long, 1)])),
    (long, Map<Label, Nonzero>.of_pairs([(short, 2)])),
  ])

  expect find_fields(nested).map(field => field.path) == ["values[0][a][a]", "values[1][a]"]
}
