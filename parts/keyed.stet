// Maps and sets. Their keys may hold priorities too, and new levels can make two keys equal. That
// would drop an entry, so it's reported as a broken rule.

part of priorities

pub Set<K: Config + Key + Owned> is Config {
  can_be_marked = K.can_be_marked

  fn reaches_mark(edit seen: Set<Str>) -> Bool { K.reaches_mark(edit seen) }

  spec fn priority_values(self, is_marked: Bool) -> [u8] { values_in_items(@keys(), is_marked) }

  spec fn rewrites_to(self, after: Self, is_marked: Bool, levels: Levels) -> Bool {
    items_rewrite_to(@keys(), after.keys(), is_marked, levels)
  }

  fn collect(self, path: Str, is_marked: Bool, edit found: List<Field>) {
    collect_items(@keys()[..], at => item_path(path, at), is_marked, edit found)
  }

  fn narrow(self, is_marked: Bool, _bounds: Bounds, edit bounds_for: [Bounds; 256]) {
    narrow_items(@keys(), is_marked, edit bounds_for)
  }

  fn rewritten(self, path: Str, is_marked: Bool, levels: Levels) -> Self fails BrokenRule {
    proof maps_go_by_entries()
    set = Set.of(@keys().rewritten(path, is_marked, levels))
    if set.size < @size { fail merged_keys(path) }
    set
  }
}

pub Map<K: Config + Key + Shown + Owned, V: Config + Owned> is Config {
  can_be_marked = V.can_be_marked

  fn reaches_mark(edit seen: Set<Str>) -> Bool {
    K.reaches_mark(edit seen) or V.reaches_mark(edit seen)
  }

  spec fn priority_values(self, is_marked: Bool) -> [u8] {
    values_in_part(@keys(), false) + values_in_part(@values(), is_marked)
  }

  spec fn rewrites_to(self, after: Self, is_marked: Bool, levels: Levels) -> Bool {
    part_rewrites_to(@keys(), after.keys(), false, levels)
      and part_rewrites_to(@values(), after.values(), is_marked, levels)
  }

  fn collect(self, path: Str, is_marked: Bool, edit found: List<Field>) {
    if may_hold<List<K>>(false) {
      parent = keys_path(path)
      collect_items(@keys()[..], at => item_path(parent, at), false, edit found)
    }

    if may_hold<List<V>>(is_marked) {
      paths = value_paths(path, @keys())
      collect_items(self, at => paths[at], is_marked, edit found)
    }
  }

  fn narrow(self, is_marked: Bool, _bounds: Bounds, edit bounds_for: [Bounds; 256]) {
    if may_hold<List<K>>(false) { narrow_items(@keys(), false, edit bounds_for) }
    if may_hold<List<V>>(is_marked) { narrow_items(@values(), is_marked, edit bounds_for) }
  }

  fn rewritten(self, path: Str, is_marked: Bool, levels: Levels) -> Self fails BrokenRule {
    proof maps_go_by_entries()

    // Editing these in place keeps their sizes, which a caller's release has to see for any K and
    // V.
    var keys = @keys(), values = @values()
    if may_hold<List<K>>(false) {
      parent = keys_path(path)
      rewrite_items(@keys()[..], edit keys, at => item_path(parent, at), false, levels)
    }

    if may_hold<List<V>>(is_marked) { rewrite_values(self, edit values, path, is_marked, levels) }
    proof no_other_map(self, keys, values, is_marked, levels)
    zipped(keys, values) else fail merged_keys(path)
  }
}

// If these lines were in Map's own `rewritten`, a chain that's linked through maps would keep one
// more of its records on the stack.
fn rewrite_values<K: Key + Shown + Copy, V: Config + Owned>(
  map: Map<K, V>,
  edit out: [V],
  path: Str,
  is_marked: Bool,
  levels: Levels,
) fails BrokenRule {
  require out.size == map.size

  paths = value_paths(path, map.keys())
  rewrite_items(map, edit out, at => paths[at], is_marked, levels)
}

// If any map is a rewriting of this one, it has these keys and values, so the keys are distinct.
proof fn no_other_map<K: Config + Key + Shown + Owned, V: Config + Owned>(
  map: Map<K, V>,
  keys: [K],
  values: [V],
  is_marked: Bool,
  levels: Levels,
) {
  require every after: List<K> {
    if part_rewrites_to(map.keys(), after, false, levels) { identical(keys, after) }
  }

  require every after: List<V> {
    if part_rewrites_to(map.values(), after, is_marked, levels) { identical(values, after) }
  }

  claim every after: Map<K, V> {
    if map.rewrites_to(after, is_marked, levels) {
      identical(keys, after.keys())
        and identical(values, after.values())
        and keys.all_distinct(key => key)
    }
  }
}

// Returns none if two of the keys are equal.
fn zipped<K: Key + Copy + Owned, V: Copy + Owned>(keys: [K], values: [V]) -> Map<K, V>? {
  require keys.size == values.size
  claim (result is not none) == keys.all_distinct(key => key)
  claim if result is some(map) {
    identical(map.keys(), keys) and identical(map.values(), values)
  }

  var map = Map<K, V>()
  for at, key in keys {
    invariant identical(map.keys(), keys[..at]) and identical(map.values(), values[..at])

    if map.has(key) { return none }
    map[key] = values[at]
  }

  map
}
