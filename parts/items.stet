// The loops over a collection's items, which lists, arrays, sets and maps share.

part of priorities

// Items that can be read where they are. A map has no slice of its values, and `values()` would
// copy each of them, with all that's below it.
trait Items {
  type Item: Config

  spec all(self) -> [Self.Item]

  count(self) -> Int uses nothing
    claim result == @all().size

  item(self, at: Int) -> read Self.Item uses nothing
    require 0 <= at < @count()
    claim identical(result, @all()[at])
}

Slice<T: Config> is Items {
  spec fn all(self) -> [T] { self }
  fn count(self) -> Int { @size }
  fn item(self, at: Int) -> read T { self[at] }
}

Map<K: Key, V: Config> is Items {
  spec fn all(self) -> [V] { @values() }
  fn count(self) -> Int { @size }
  fn item(self, at: Int) -> read V { @value_at(at) }
}

// This and `rewrite_items` are inline so that their guards, and those in `path_of`, are proved
// where they're called. Otherwise those would need claims, which a caller's release might not
// prove.
inline fn collect_items<I: Items>(
  items: I,
  path_of: fn(Int) -> Text,
  is_marked: Bool,
  edit found: List<Field>,
) {
  claim values_of(found) == values_of(old found) + values_in_items(items.all(), is_marked)

  for at in 0..items.count() {
    // The items that are done have added just their priorities.
    invariant values_of(found)
      == values_of(old found) + values_in_items(items.all()[..at], is_marked)

    items.item(at).collect(path_of(at), is_marked, edit found)

    // This one adds its own.
    proof one_more_item(items.all(), at, is_marked)
  }
}

fn narrow_items<T: Config>(items: [T], is_marked: Bool, edit bounds_for: [Bounds; 256]) {
  claim every after: [T] {
    every levels: Levels {
      if items_rewrite_to(items, after, is_marked, levels)
          and keeps_bounds(levels, old bounds_for) {
        keeps_bounds(levels, bounds_for)
      }
    }
  }

  for item in items { item.narrow(is_marked, unbounded, edit bounds_for) }
}

// Writes the rewritten items to `out`.
inline fn rewrite_items<I: Items>(
  items: I,
  edit out: [I.Item],
  path_of: fn(Int) -> Text,
  is_marked: Bool,
  levels: Levels,
) fails BrokenRule {
  from items
  require out.size == items.count()

  spec before = items.all()

  claim if succeeds {
    values_in_items(out, is_marked) == levels_of(values_in_items(before, is_marked), levels)
  }

  claim if all_stay(values_in_items(before, is_marked), levels) {
    succeeds and identical(out, before)
  }

  claim if succeeds { items_rewrite_to(before, out, is_marked, levels) }
  claim if succeeds {
    every i, item in before { rewrites_only_to(item, out[i], is_marked, levels) }
  }

  claim if fails {
    any item in before { breaks_a_rule(item, is_marked, levels) }
  }

  for at in 0..items.count() {
    // Each item that's done is a rewriting of the original.
    invariant every i in 0..at { before[i].rewrites_to(out[i], is_marked, levels) }

    // It's also the only one.
    invariant every i in 0..at { rewrites_only_to(before[i], out[i], is_marked, levels) }
    invariant values_in_items(out[..at], is_marked)
      == levels_of(values_in_items(before[..at], is_marked), levels)
    invariant if all_stay(values_in_items(before, is_marked), levels) {
      identical(out[..at], before[..at])
    }

    out[at] = items.item(at).rewritten(path_of(at), is_marked, levels)

    // This item's priorities come after those that are done.
    proof one_more_item(out, at, is_marked)

    // They did in the original too.
    proof one_more_item(before, at, is_marked)
  }
}

spec fn values_in_items<T: Config>(items: [T], is_marked: Bool) -> [u8] {
  items.flat_map(item => item.priority_values(is_marked))
}

spec fn items_rewrite_to<T: Config>(
  items: [T],
  after: [T],
  is_marked: Bool,
  levels: Levels,
) -> Bool {
  after.size == items.size
    and every i, item in items { item.rewrites_to(after[i], is_marked, levels) }
}

spec fn rewrites_only_to<T: Config>(item: T, done: T, is_marked: Bool, levels: Levels) -> Bool {
  every after: T {
    if item.rewrites_to(after, is_marked, levels) { identical(done, after) }
  }
}

// Whether the item's type has no value that it could be rewritten to.
spec fn breaks_a_rule<T: Config>(item: T, is_marked: Bool, levels: Levels) -> Bool {
  every after: T { not item.rewrites_to(after, is_marked, levels) }
}

// A caller's release may have to prove the loops above for its own types. So they keep this and
// their other steps, even where this package's types can do without them.
proof fn one_more_item<T: Config>(items: [T], at: Int, is_marked: Bool) {
  require 0 <= at < items.size

  claim values_in_items(items[..at + 1], is_marked)
    == values_in_items(items[..at], is_marked) + items[at].priority_values(is_marked)
}
