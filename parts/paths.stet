// How a path is spelled, as in `uart.priority`, `tasks[0]` or `tasks["motor"]`. The whole
// configuration's is empty, and an optional, a Box and a Frozen add nothing.

part of priorities

// A tuple's parts have no names, so they go by their positions.
fn part_path(parent: Str, name: Str, index: Int) -> Text {
  if name.is_empty() { joined(parent, "{index}") } else { joined(parent, name) }
}

// A case's only value needs no step of its own, unless it has a name.
fn case_path(parent: Str, case: Str, case_size: Int, name: Str, index: Int) -> Text {
  path = joined(parent, case)
  if case_size == 1 and name.is_empty() { path } else { part_path(path, name, index) }
}

// An item of a list, an array or a set goes by its position. If this weren't inline, a check of
// many small arrays would do a tenth more work.
inline fn item_path(parent: Str, at: Int) -> Text { "{parent}[{at}]" }

// A map's keys are the items of a part called `keys`.
fn keys_path(parent: Str) -> Text { joined(parent, "keys") }

// A map's values go by their keys. But a key's type may print as it likes, so they go by their
// positions if those paths wouldn't tell them apart.
fn value_paths<K: Shown + Copy>(parent: Str, keys: [K]) -> List<Text> {
  claim result.size == keys.size

  // A list of one key prints with its brackets, and quotes a text.
  by_key = keys.map(key => "{parent}{[key]}")
  if are_told_apart(by_key) { return by_key }

  values = joined(parent, "values")
  List.filled_by(keys.size, at => item_path(values, at))
}

// Whether no path starts with another, so that they still differ whatever steps are added to them.
fn are_told_apart(paths: [Text]) -> Bool {
  // In sorted order, the paths that start with one come right after it.
  var sorted = paths.map(path => path[..])
  sorted.sort()
  for at in 1..sorted.size {
    if sorted[at].starts_with(sorted[at - 1]) { return false }
  }

  true
}

fn joined(parent: Str, step: Str) -> Text {
  if parent.is_empty() { step } else { "{parent}.{step}" }
}
