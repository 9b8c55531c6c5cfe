// Which values `spread_around` holds still.

part of priorities

// A path to hold isn't that of a priority field. It's the first such in the list, as it was given.
pub data NoSuchPriority { path: Text }

NoSuchPriority is Shown {
  fn text(self) -> Text { "there's no priority at `{@path}`" }
}

// For each value, whether a held field has it. Equal stays equal, so that holds the others too.
type Held = [Bool; 256]

const none_held: Held = [false; 256]

// Without this, the search for a proof that `spread` finds any room there is gives up.
proof fn nothing_is_held() {
  claim every value: u8 { not none_held[value] }
}

fn find_held(fields: [Field], paths: [Str]) -> Held fails NoSuchPriority {
  claim succeeds == paths.all(path => names_a_field(path, fields))
  claim if fails unknown { is_first_unknown(unknown.path, paths, fields) }
  claim if succeeds {
    every value: u8 { result[value] == is_held(value, fields, paths) }
  }

  claim if paths.is_empty() { succeeds and identical(result, none_held) }

  wanted = Set.of(paths)
  var held = none_held, found = Set<Str>()
  for at, field in fields {
    invariant every path in paths { found.has(path) == names_a_field(path, fields[..at]) }
    invariant every value: u8 { held[value] == is_held(value, fields[..at], paths) }

    if wanted.has(field.path) {
      held[field.value] = true
      found.add(field.path)
    }
  }

  if paths.first_where(path => not found.has(path)) is some(path) { fail NoSuchPriority { path } }
  held
}

spec fn is_held(value: u8, fields: [Field], paths: [Str]) -> Bool {
  any field in fields { field.value == value and paths.has(field.path) }
}

spec fn names_a_field(path: Str, fields: [Field]) -> Bool {
  any field in fields { field.path == path }
}

spec fn is_first_unknown(path: Str, paths: [Str], fields: [Field]) -> Bool {
  not names_a_field(path, fields) and any at in 0..paths.size {
    paths[at] == path and every earlier in 0..at { names_a_field(paths[earlier], fields) }
  }
}

// Whether `after`, which has a level for each field, only truncates the ones at `paths`.
spec fn holds_still(fields: [Field], after: [u8], paths: [Str], width: Width) -> Bool {
  after.size == fields.size and every i, field in fields {
    if paths.has(field.path) { after[i] == truncate(field.value, width) }
  }
}

// Whether the levels only truncate each held value.
spec fn keeps_held(levels: Levels, held: Held, width: Width) -> Bool {
  every value: u8 {
    if held[value] { level_of(value, levels) == truncate(value, width) }
  }
}
