// Which values `spread_around` holds still.

part of priorities

// For each value, whether a held field has it. Equal stays equal, so that holds the others too.
type Held = [Bool; 256]

const none_held: Held = [false; 256]

fn find_held(fields: [Field], paths: [Str]) -> Held {
  wanted = Set.of(paths)
  var held = none_held
  for field in fields {
    if wanted.has(field.path) { held[field.value] = true }
  }

  held
}
