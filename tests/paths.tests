// The proofs leave out the text of paths, so this compares it with a hand-written model.

import priorities { BrokenRule, Field, Priority, Width, check, find_fields }

type Nonzero = Priority where it > 0
type Mode = polled | interrupt(Nonzero) | dma(channel: u8, priority: Nonzero) | timed(u8, Nonzero)
data Task { stack_words: u8, priority: Frozen<Nonzero> }

data Board {
  tasks: List<Task?>,
  ports: Map<u8, List<Mode>>,
  vectors: List<[(u8, Box<Nonzero>); 2]>,
}

fn fields_of(board: Board) -> List<Field> {
  var fields = List<Field>()
  for at, slot in board.tasks {
    if slot is some(task) {
      fields.push(Field { path: "tasks[{at}].priority", value: task.priority.value })
    }
  }

  for number, modes in board.ports {
    for at, mode in modes {
      path = "ports[{number}][{at}]"
      match mode {
        :polled => {}
        :interrupt(value) => fields.push(Field { path: "{path}.interrupt", value })
        :dma(_, value) => fields.push(Field { path: "{path}.dma.priority", value })
        :timed(_, value) => fields.push(Field { path: "{path}.timed.1", value })
      }
    }
  }

  for at, pair in board.vectors {
    for side, vector in pair {
      fields.push(Field { path: "vectors[{at}][{side}].1", value: vector.1.value })
    }
  }

  fields
}

test "each field is found at its path" (board: Board) {
  expect find_fields(board) == fields_of(board)
}

test "a failure names the first field that's truncated to zero" (board: Board, width: Width) {
  if fields_of(board).first_where(field => Int(field.value) < (256 >> width)) is some(first) {
    expect check(board, width) fails BrokenRule { path: first.path, rule: "it > 0" }
  } else {
    expect check(board, width) succeeds
  }
}

test "no two fields share a path, whatever text is in the keys" (
  sections: Map<Text, Map<Text, Priority>>,
  owners: Map<(Priority, Text), Set<Priority>>,
) {
  paths = find_fields((sections, owners)).map(field => field.path)
  expect Set.of(paths).size == paths.size
}
