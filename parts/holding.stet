// Which values `spread_around` holds still.

part of priorities

// A path to hold isn't that of a priority field. It's the first such in the list, as it was given.
pub data NoSuchPriority { path: Text }

NoSuchPriority is Shown {
  fn text(self) -> Text { "there's no priority at `{@path}`" }
}

// For each value, whether a held field has it. Equal stays equal, so that holds the others too.
type Held = [Bool; 256]

const none_held: Held = [false; 256]

fn find_held(fields: [Field], paths: [Str]) -> Held fails NoSuchPriority {
  wanted = Set.of(paths)
  var held = none_held, found = Set<Str>()
  for field in fields {
    if wanted.has(field.path) {
      held[field.value] = true
      found.add(field.path)
    }
  }

  if paths.first_where(path => not found.has(path)) is some(path) { fail NoSuchPriority { path } }
  held
}
