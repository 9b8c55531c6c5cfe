// Optionals, lists and arrays. A mark on one of these goes to each of its items.

part of priorities

pub Optional<T: Config> is Config {
  can_be_marked = T.can_be_marked

  fn reaches_mark(edit seen: Set<Str>) -> Bool { T.reaches_mark(edit seen) }

  spec fn priority_values(self, is_marked: Bool) -> [u8] {
    if self is some(value) { value.priority_values(is_marked) } else { [] }
  }

  spec fn rewrites_to(self, after: Self, is_marked: Bool, levels: Levels) -> Bool {
    value = self else return after is none
    after is some(kept) and value.rewrites_to(kept, is_marked, levels)
  }

  fn collect(self, path: Str, is_marked: Bool, edit found: List<Field>) {
    if self is some(value) { value.collect(path, is_marked, edit found) }
  }

  // A record's `where wake == 0x10` is a bound on what an optional holds.
  fn narrow(self, is_marked: Bool, bounds: Bounds, edit by_value: [Bounds; 256]) {
    if self is some(value) { value.narrow(is_marked, bounds, edit by_value) }
  }

  fn rewritten(self, path: Str, is_marked: Bool, levels: Levels) -> Self fails BrokenRule {
    if self is some(value) { some(value.rewritten(path, is_marked, levels)) } else { none }
  }
}

pub List<T: Config> is Config {
  can_be_marked = T.can_be_marked

  fn reaches_mark(edit seen: Set<Str>) -> Bool { T.reaches_mark(edit seen) }

  spec fn priority_values(self, is_marked: Bool) -> [u8] { values_in_items(self, is_marked) }

  spec fn rewrites_to(self, after: Self, is_marked: Bool, levels: Levels) -> Bool {
    items_rewrite_to(self, after, is_marked, levels)
  }

  fn collect(self, path: Str, is_marked: Bool, edit found: List<Field>) {
    collect_items(self, path, is_marked, edit found)
  }

  fn narrow(self, is_marked: Bool, _bounds: Bounds, edit by_value: [Bounds; 256]) {
    narrow_items(self, is_marked, edit by_value)
  }

  fn rewritten(self, path: Str, is_marked: Bool, levels: Levels) -> Self fails BrokenRule {
    var items = copy self
    rewrite_items(self, edit items, path, is_marked, levels)
    items
  }
}

pub Array<T: Config, n> is Config {
  can_be_marked = T.can_be_marked

  fn reaches_mark(edit seen: Set<Str>) -> Bool { T.reaches_mark(edit seen) }

  spec fn priority_values(self, is_marked: Bool) -> [u8] { values_in_items(self, is_marked) }

  spec fn rewrites_to(self, after: Self, is_marked: Bool, levels: Levels) -> Bool {
    items_rewrite_to(self, after, is_marked, levels)
  }

  fn collect(self, path: Str, is_marked: Bool, edit found: List<Field>) {
    collect_items(self, path, is_marked, edit found)
  }

  fn narrow(self, is_marked: Bool, _bounds: Bounds, edit by_value: [Bounds; 256]) {
    narrow_items(self, is_marked, edit by_value)
  }

  fn rewritten(self, path: Str, is_marked: Bool, levels: Levels) -> Self fails BrokenRule {
    var items = copy self
    rewrite_items(self, edit items, path, is_marked, levels)
    items
  }
}

spec fn values_in_items<T: Config>(items: [T], is_marked: Bool) -> [u8] {
  items.flat_map(item => item.priority_values(is_marked))
}

spec fn items_rewrite_to<T: Config>(
  items: [T],
  after: [T],
  is_marked: Bool,
  levels: Levels,
) -> Bool {
  after.size == items.size
    and every i, item in items { item.rewrites_to(after[i], is_marked, levels) }
}

spec fn rewrites_only_to<T: Config>(item: T, done: T, is_marked: Bool, levels: Levels) -> Bool {
  every after: T {
    if item.rewrites_to(after, is_marked, levels) { identical(done, after) }
  }
}

// Whether the item's type has no value that it could be rewritten to.
spec fn breaks_a_rule<T: Config>(item: T, is_marked: Bool, levels: Levels) -> Bool {
  every after: T { not item.rewrites_to(after, is_marked, levels) }
}

fn collect_items<T: Config>(items: [T], path: Str, is_marked: Bool, edit found: List<Field>) {
  claim values_of(found) == values_of(old found) + values_in_items(items, is_marked)

  for at, item in items { item.collect(item_path(path, at), is_marked, edit found) }
}

fn narrow_items<T: Config>(items: [T], is_marked: Bool, edit by_value: [Bounds; 256]) {
  claim every after: [T] {
    every levels: Levels {
      if items_rewrite_to(items, after, is_marked, levels) and keeps_bounds(levels, old by_value) {
        keeps_bounds(levels, by_value)
      }
    }
  }

  for item in items { item.narrow(is_marked, unbounded, edit by_value) }
}

// Writes the rewritten items to `out`.
fn rewrite_items<T: Config>(items: [T], edit out: [T], path: Str, is_marked: Bool, levels: Levels)
    fails BrokenRule {
  from items
  require out.size == items.size
  claim if succeeds {
    values_in_items(out, is_marked) == levels_of(values_in_items(items, is_marked), levels)
  }

  claim if all_stay(values_in_items(items, is_marked), levels) {
    succeeds and identical(out, items)
  }

  claim if succeeds { items_rewrite_to(items, out, is_marked, levels) }
  claim if succeeds {
    every i, item in items { rewrites_only_to(item, out[i], is_marked, levels) }
  }

  claim if fails {
    any item in items { breaks_a_rule(item, is_marked, levels) }
  }

  for at, item in items {
    // Each item that's done is a rewriting of the original, and the only one.
    invariant every i in 0..at { items[i].rewrites_to(out[i], is_marked, levels) }
    invariant every i in 0..at { rewrites_only_to(items[i], out[i], is_marked, levels) }
    invariant values_in_items(out[..at], is_marked)
      == levels_of(values_in_items(items[..at], is_marked), levels)
    invariant if all_stay(values_in_items(items, is_marked), levels) {
      identical(out[..at], items[..at])
    }

    out[at] = item.rewritten(item_path(path, at), is_marked, levels)
    proof one_more_item(out, at, is_marked)
    proof one_more_item(items, at, is_marked)
  }
}

// The loops above and in keyed.stet are proved without this, but only after a long search.
proof fn one_more_item<T: Config>(items: [T], at: Int, is_marked: Bool) {
  require 0 <= at < items.size

  claim values_in_items(items[..at + 1], is_marked)
    == values_in_items(items[..at], is_marked) + items[at].priority_values(is_marked)
}
