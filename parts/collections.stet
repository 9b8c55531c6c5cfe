// Optionals, lists and arrays. A mark on one of these goes to each of its items.

part of priorities

pub Optional<T: Config> is Config {
  can_be_marked = T.can_be_marked

  spec fn priority_values(self, is_marked: Bool) -> [u8] {
    if self is some(value) { value.priority_values(is_marked) } else { [] }
  }

  spec fn truncates_to(self, after: Self, is_marked: Bool, width: Width) -> Bool {
    value = self else return after is none
    after is some(kept) and value.truncates_to(kept, is_marked, width)
  }

  fn collect(self, path: Str, is_marked: Bool, edit found: List<Field>) {
    if self is some(value) { value.collect(path, is_marked, edit found) }
  }

  fn truncated(self, path: Str, is_marked: Bool, width: Width) -> Self fails BrokenRule {
    if self is some(value) { some(value.truncated(path, is_marked, width)) } else { none }
  }
}

pub List<T: Config> is Config {
  can_be_marked = T.can_be_marked

  spec fn priority_values(self, is_marked: Bool) -> [u8] { values_in_items(self, is_marked) }

  spec fn truncates_to(self, after: Self, is_marked: Bool, width: Width) -> Bool {
    items_truncate_to(self, after, is_marked, width)
  }

  fn collect(self, path: Str, is_marked: Bool, edit found: List<Field>) {
    collect_items(self, path, is_marked, edit found)
  }

  fn truncated(self, path: Str, is_marked: Bool, width: Width) -> Self fails BrokenRule {
    var items = copy self
    truncate_items(self, edit items, path, is_marked, width)
    items
  }
}

pub Array<T: Config, n> is Config {
  can_be_marked = T.can_be_marked

  spec fn priority_values(self, is_marked: Bool) -> [u8] { values_in_items(self, is_marked) }

  spec fn truncates_to(self, after: Self, is_marked: Bool, width: Width) -> Bool {
    items_truncate_to(self, after, is_marked, width)
  }

  fn collect(self, path: Str, is_marked: Bool, edit found: List<Field>) {
    collect_items(self, path, is_marked, edit found)
  }

  fn truncated(self, path: Str, is_marked: Bool, width: Width) -> Self fails BrokenRule {
    var items = copy self
    truncate_items(self, edit items, path, is_marked, width)
    items
  }
}

spec fn values_in_items<T: Config>(items: [T], is_marked: Bool) -> [u8] {
  items.flat_map(item => item.priority_values(is_marked))
}

spec fn items_truncate_to<T: Config>(
  items: [T],
  after: [T],
  is_marked: Bool,
  width: Width,
) -> Bool {
  after.size == items.size
    and every i, item in items { item.truncates_to(after[i], is_marked, width) }
}

spec fn truncates_only_to<T: Config>(item: T, done: T, is_marked: Bool, width: Width) -> Bool {
  every after: T {
    if item.truncates_to(after, is_marked, width) { identical(done, after) }
  }
}

// Whether the item's type has no value that could be its truncation.
spec fn breaks_a_rule<T: Config>(item: T, is_marked: Bool, width: Width) -> Bool {
  every after: T { not item.truncates_to(after, is_marked, width) }
}

fn collect_items<T: Config>(items: [T], path: Str, is_marked: Bool, edit found: List<Field>) {
  claim values_of(found) == values_of(old found) + values_in_items(items, is_marked)

  for at, item in items { item.collect("{path}[{at}]", is_marked, edit found) }
}

// Writes the truncated items to `out`.
fn truncate_items<T: Config>(items: [T], edit out: [T], path: Str, is_marked: Bool, width: Width)
    fails BrokenRule {
  from items
  require out.size == items.size
  claim if succeeds {
    values_in_items(out, is_marked) == truncate_each(values_in_items(items, is_marked), width)
  }

  claim if all_fit(values_in_items(items, is_marked), width) { succeeds and identical(out, items) }
  claim if succeeds { items_truncate_to(items, out, is_marked, width) }
  claim if succeeds {
    every i, item in items { truncates_only_to(item, out[i], is_marked, width) }
  }

  claim if fails {
    any item in items { breaks_a_rule(item, is_marked, width) }
  }

  for at, item in items {
    invariant every i in 0..at { items[i].truncates_to(out[i], is_marked, width) }
    invariant every i in 0..at { truncates_only_to(items[i], out[i], is_marked, width) }
    invariant values_in_items(out[..at], is_marked)
      == truncate_each(values_in_items(items[..at], is_marked), width)
    invariant if all_fit(values_in_items(items, is_marked), width) {
      identical(out[..at], items[..at])
    }

    out[at] = item.truncated("{path}[{at}]", is_marked, width)
    proof one_more_item(out, at, is_marked)
    proof one_more_item(items, at, is_marked)
  }
}

// The loops above and in keyed.stet are proved without this, but only after a long search.
proof fn one_more_item<T: Config>(items: [T], at: Int, is_marked: Bool) {
  require 0 <= at < items.size

  claim values_in_items(items[..at + 1], is_marked)
    == values_in_items(items[..at], is_marked) + items[at].priority_values(is_marked)
}
