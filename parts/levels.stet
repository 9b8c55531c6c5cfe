// Where the walk puts each priority, for a check and for a spread alike.

part of priorities

// Which level the walk gives each value: the one that it truncates to, or the one in a table.
internal type Levels = truncated(Width) | placed([u8; 256])

internal fn level_of(value: u8, levels: Levels) -> u8 {
  // The walk's claims share this with its code, so it has a claim of its own.
  claim if levels is :truncated(width) { result == truncate(value, width) }

  match levels {
    :truncated(width) => truncate(value, width)
    :placed(level_for) => level_for[value]
  }
}

spec fn levels_of(values: [u8], levels: Levels) -> [u8] {
  values.map(value => level_of(value, levels))
}

// Whether each of the values is its own level.
spec fn all_stay(values: [u8], levels: Levels) -> Bool {
  every value in values { level_of(value, levels) == value }
}
