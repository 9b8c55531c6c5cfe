// Maps and sets. Their keys may hold priorities too, and truncation can make two keys equal. That
// would drop an entry, so it's reported as a broken rule.

part of priorities

pub Set<K: Config + Key + Owned> is Config {
  can_be_marked = K.can_be_marked

  spec fn priority_values(self, is_marked: Bool) -> [u8] { values_in_items(@keys(), is_marked) }

  spec fn truncates_to(self, after: Self, is_marked: Bool, width: Width) -> Bool {
    items_truncate_to(@keys(), after.keys(), is_marked, width)
  }

  fn collect(self, path: Str, is_marked: Bool, edit found: List<Field>) {
    collect_items(@keys(), path, is_marked, edit found)
  }

  fn truncated(self, path: Str, is_marked: Bool, width: Width) -> Self fails BrokenRule {
    proof maps_go_by_entries()
    set = Set.of(@keys().truncated(path, is_marked, width))
    if set.size < @size { fail merged_keys(path) }
    set
  }
}

pub Map<K: Config + Key + Shown + Owned, V: Config + Owned> is Config {
  can_be_marked = V.can_be_marked

  spec fn priority_values(self, is_marked: Bool) -> [u8] {
    values_in_items(@keys(), false) + values_in_items(@values(), is_marked)
  }

  spec fn truncates_to(self, after: Self, is_marked: Bool, width: Width) -> Bool {
    items_truncate_to(@keys(), after.keys(), false, width)
      and items_truncate_to(@values(), after.values(), is_marked, width)
  }

  fn collect(self, path: Str, is_marked: Bool, edit found: List<Field>) {
    collect_items(@keys(), joined(path, "keys"), false, edit found)
    collect_values(self, path, is_marked, edit found)
  }

  fn truncated(self, path: Str, is_marked: Bool, width: Width) -> Self fails BrokenRule {
    proof maps_go_by_entries()

    // Editing these in place keeps their sizes, which a caller's release has to see for any K and
    // V.
    var keys = @keys(), values = @values()
    truncate_items(@keys(), edit keys, joined(path, "keys"), false, width)
    truncate_values(self, edit values, path, is_marked, width)
    proof no_other_map(self, keys, values, is_marked, width)
    zipped(keys, values) else fail merged_keys(path)
  }
}

// If any map is a truncation of this one, it has these keys and values, so the keys are distinct.
proof fn no_other_map<K: Config + Key + Shown + Owned, V: Config + Owned>(
  map: Map<K, V>,
  keys: [K],
  values: [V],
  is_marked: Bool,
  width: Width,
) {
  require keys.size == map.size, values.size == map.size
  require every i, key in map.keys() { truncates_only_to(key, keys[i], false, width) }
  require every i, value in map.values() { truncates_only_to(value, values[i], is_marked, width) }
  claim every after: Map<K, V> {
    if map.truncates_to(after, is_marked, width) {
      identical(keys, after.keys())
        and identical(values, after.values())
        and keys.all_distinct(key => key)
    }
  }
}

fn collect_values<K: Key + Shown + Copy, V: Config + Owned>(
  map: Map<K, V>,
  path: Str,
  is_marked: Bool,
  edit found: List<Field>,
) {
  claim values_of(found) == values_of(old found) + values_in_items(map.values(), is_marked)

  paths = value_paths(path, map.keys())
  for at in 0..map.size {
    invariant values_of(found)
      == values_of(old found) + values_in_items(map.values()[..at], is_marked)

    map.value_at(at).collect(paths[at], is_marked, edit found)
    proof one_more_item(map.values(), at, is_marked)
  }
}

// Writes the map's truncated values to `out`.
fn truncate_values<K: Key + Shown + Copy, V: Config + Owned>(
  map: Map<K, V>,
  edit out: [V],
  path: Str,
  is_marked: Bool,
  width: Width,
) fails BrokenRule {
  require out.size == map.size

  spec before = values_in_items(map.values(), is_marked)

  claim if succeeds {
    values_in_items(out, is_marked) == truncate_each(before, width)
  }

  claim if all_fit(before, width) { succeeds and identical(out, map.values()) }
  claim if succeeds { items_truncate_to(map.values(), out, is_marked, width) }
  claim if succeeds {
    every i, value in map.values() { truncates_only_to(value, out[i], is_marked, width) }
  }

  claim if fails {
    any value in map.values() { breaks_a_rule(value, is_marked, width) }
  }

  paths = value_paths(path, map.keys())
  for at in 0..map.size {
    // Each value that's done is a truncation of the original, and the only one.
    invariant every i in 0..at {
      map.values()[i].truncates_to(out[i], is_marked, width)
        and truncates_only_to(map.values()[i], out[i], is_marked, width)
    }

    // The values that are done hold the truncated priorities, as in `truncate_items`.
    invariant values_in_items(out[..at], is_marked)
      == truncate_each(values_in_items(map.values()[..at], is_marked), width)
    invariant if all_fit(before, width) { identical(out[..at], map.values()[..at]) }

    out[at] = map.value_at(at).truncated(paths[at], is_marked, width)
    proof one_more_item(out, at, is_marked)
    proof one_more_item(map.values(), at, is_marked)
  }
}

// Returns none if two of the keys are equal.
fn zipped<K: Key + Copy + Owned, V: Copy + Owned>(keys: [K], values: [V]) -> Map<K, V>? {
  require keys.size == values.size
  claim (result is not none) == keys.all_distinct(key => key)
  claim if result is some(map) {
    identical(map.keys(), keys) and identical(map.values(), values)
  }

  var map = Map<K, V>()
  for at, key in keys {
    invariant identical(map.keys(), keys[..at]) and identical(map.values(), values[..at])

    if map.has(key) { return none }
    map[key] = values[at]
  }

  map
}

// A map's values go by their keys. But a key's type may print as it likes, so they go by their
// positions if those paths wouldn't tell them apart.
fn value_paths<K: Shown + Copy>(parent: Str, keys: [K]) -> List<Text> {
  claim result.size == keys.size

  // A list of one key prints with its brackets, and quotes a text.
  by_key = keys.map(key => "{parent}{[key]}")
  if are_told_apart(by_key) { return by_key }

  values = joined(parent, "values")
  List.filled_by(keys.size, at => "{values}[{at}]")
}

// Whether no path starts with another, so that they still differ whatever steps are added to them.
fn are_told_apart(paths: [Text]) -> Bool {
  // In sorted order, the paths that start with one come right after it.
  var sorted = paths.map(path => path[..])
  sorted.sort()
  for at in 1..sorted.size {
    if sorted[at].starts_with(sorted[at - 1]) { return false }
  }

  true
}

fn merged_keys(path: Str) -> BrokenRule { BrokenRule { path, rule: "no two keys are equal" } }
