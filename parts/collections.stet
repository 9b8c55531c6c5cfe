// Optionals, lists and arrays. A mark on one of these goes to each of its items.

part of priorities

pub Optional<T: Config> is Config {
  can_be_marked = T.can_be_marked

  fn reaches_mark(edit seen: Set<Str>) -> Bool { T.reaches_mark(edit seen) }

  spec fn priority_values(self, is_marked: Bool) -> [u8] {
    if self is some(value) { value.priority_values(is_marked) } else { [] }
  }

  spec fn rewrites_to(self, after: Self, is_marked: Bool, levels: Levels) -> Bool {
    value = self else return after is none
    after is some(kept) and value.rewrites_to(kept, is_marked, levels)
  }

  fn collect(self, path: Str, is_marked: Bool, edit found: List<Field>) {
    if self is some(value) { value.collect(path, is_marked, edit found) }
  }

  // A record's `where wake == 0x10` is a bound on what an optional holds.
  fn narrow(self, is_marked: Bool, bounds: Bounds, edit bounds_for: [Bounds; 256]) {
    if self is some(value) { value.narrow(is_marked, bounds, edit bounds_for) }
  }

  fn rewritten(self, path: Str, is_marked: Bool, levels: Levels) -> Self fails BrokenRule {
    if self is some(value) { some(value.rewritten(path, is_marked, levels)) } else { none }
  }
}

pub List<T: Config> is Config {
  can_be_marked = T.can_be_marked

  fn reaches_mark(edit seen: Set<Str>) -> Bool { T.reaches_mark(edit seen) }

  spec fn priority_values(self, is_marked: Bool) -> [u8] { values_in_items(self, is_marked) }

  spec fn rewrites_to(self, after: Self, is_marked: Bool, levels: Levels) -> Bool {
    items_rewrite_to(self, after, is_marked, levels)
  }

  fn collect(self, path: Str, is_marked: Bool, edit found: List<Field>) {
    collect_items(self[..], at => item_path(path, at), is_marked, edit found)
  }

  fn narrow(self, is_marked: Bool, _bounds: Bounds, edit bounds_for: [Bounds; 256]) {
    narrow_items(self, is_marked, edit bounds_for)
  }

  fn rewritten(self, path: Str, is_marked: Bool, levels: Levels) -> Self fails BrokenRule {
    var items = copy self
    rewrite_items(self[..], edit items, at => item_path(path, at), is_marked, levels)
    items
  }
}

// This repeats List's line, since Stet has no line for both. One `every` block could serve them,
// but a dot doesn't find a block's members, so a caller's `list.priority_values(false)` wouldn't
// build.
pub Array<T: Config, n> is Config {
  can_be_marked = T.can_be_marked

  fn reaches_mark(edit seen: Set<Str>) -> Bool { T.reaches_mark(edit seen) }

  spec fn priority_values(self, is_marked: Bool) -> [u8] { values_in_items(self, is_marked) }

  spec fn rewrites_to(self, after: Self, is_marked: Bool, levels: Levels) -> Bool {
    items_rewrite_to(self, after, is_marked, levels)
  }

  fn collect(self, path: Str, is_marked: Bool, edit found: List<Field>) {
    collect_items(self[..], at => item_path(path, at), is_marked, edit found)
  }

  fn narrow(self, is_marked: Bool, _bounds: Bounds, edit bounds_for: [Bounds; 256]) {
    narrow_items(self, is_marked, edit bounds_for)
  }

  fn rewritten(self, path: Str, is_marked: Bool, levels: Levels) -> Self fails BrokenRule {
    var items = copy self
    rewrite_items(self[..], edit items, at => item_path(path, at), is_marked, levels)
    items
  }
}
