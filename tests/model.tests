// Compares the walk with a model that's written by hand for one type.

import priorities { Field, Priority, Width, check, find_collapses, find_fields, spread }

data Task { name: Text, stack_words: u8, priority: Priority }
type Mode = polled | dma(channel: u8, priority: Priority)

data Controller {
  tick: u8,
  tasks: List<Task>,
  vectors: [(u8, Priority); 2],
  watchdog: Priority?,
  ports: Map<u8, Mode>,
} where tick <= 0xfe, "priority"

// Replaces each priority with what `visit` returns for it.
fn rewritten(take controller: Controller, visit: fn(Str, u8) -> u8) -> Controller {
  var after = controller
  after.tick = visit("tick", after.tick)
  for at, edit task in after.tasks { task.priority = visit("tasks[{at}].priority", task.priority) }
  for at, edit vector in after.vectors { vector.1 = visit("vectors[{at}].1", vector.1) }
  if after.watchdog is some(priority) { after.watchdog = visit("watchdog", priority) }
  for number, mode in controller.ports {
    if mode is :dma(channel, priority) {
      after.ports[number] = :dma(channel, visit("ports[{number}].dma.priority", priority))
    }
  }

  after
}

test "a controller is checked as the model says" (controller: Controller, width: Width) {
  var fields = List<Field>()
  expected = rewritten(controller, (path, value) => {
    fields.push(Field { path, value })
    u8(Int(value) - Int(value) % (256 >> width))
  })

  report = check(controller, width)
  expect find_fields(controller) == fields
  expect report.truncated == expected
  expect report.collapses == find_collapses(fields, width)
}

test "a spread changes each priority as its moves say, and nothing else" (
  controller: Controller,
  width: Width,
) {
  result = spread(controller, width) catch priorities.TooMany(too_many) {
    expect too_many.count == Set.of(find_fields(controller).map(field => field.value)).size
    expect too_many.count > 1 << width
    return
  }

  expect result.spread == rewritten(controller, (path, value) => {
    move = result.moves.first_where(move => move.value == value and move.paths.has(path))
    move?.level else u8(Int(value) - Int(value) % (256 >> width))
  })
}
