// Maps and sets. Their keys may hold priorities too, and truncation can make two keys equal. That
// would drop an entry, so it's reported as a broken rule.

part of priorities

pub Set<K: Config + Key + Owned> is Config {
  can_be_marked = K.can_be_marked

  fn reaches_mark(edit seen: Set<Str>) -> Bool { K.reaches_mark(edit seen) }

  spec fn priority_values(self, is_marked: Bool) -> [u8] { values_in_items(@keys(), is_marked) }

  spec fn rewrites_to(self, after: Self, is_marked: Bool, levels: Levels) -> Bool {
    items_rewrite_to(@keys(), after.keys(), is_marked, levels)
  }

  fn collect(self, path: Str, is_marked: Bool, edit found: List<Field>) {
    collect_items(@keys(), path, is_marked, edit found)
  }

  fn narrow(self, is_marked: Bool, _bounds: Bounds, edit by_value: [Bounds; 256]) {
    narrow_items(@keys(), is_marked, edit by_value)
  }

  fn rewritten(self, path: Str, is_marked: Bool, levels: Levels) -> Self fails BrokenRule {
    proof maps_go_by_entries()
    set = Set.of(@keys().rewritten(path, is_marked, levels))
    if set.size < @size { fail merged_keys(path) }
    set
  }
}

pub Map<K: Config + Key + Shown + Owned, V: Config + Owned> is Config {
  can_be_marked = V.can_be_marked

  fn reaches_mark(edit seen: Set<Str>) -> Bool {
    K.reaches_mark(edit seen) or V.reaches_mark(edit seen)
  }

  spec fn priority_values(self, is_marked: Bool) -> [u8] {
    values_in_part(@keys(), false) + values_in_part(@values(), is_marked)
  }

  spec fn rewrites_to(self, after: Self, is_marked: Bool, levels: Levels) -> Bool {
    part_rewrites_to(@keys(), after.keys(), false, levels)
      and part_rewrites_to(@values(), after.values(), is_marked, levels)
  }

  fn collect(self, path: Str, is_marked: Bool, edit found: List<Field>) {
    if may_hold<List<K>>(false) { collect_items(@keys(), keys_path(path), false, edit found) }

    if may_hold<List<V>>(is_marked) { collect_values(self, path, is_marked, edit found) }
  }

  fn narrow(self, is_marked: Bool, _bounds: Bounds, edit by_value: [Bounds; 256]) {
    if may_hold<List<K>>(false) { narrow_items(@keys(), false, edit by_value) }
    if may_hold<List<V>>(is_marked) { narrow_items(@values(), is_marked, edit by_value) }
  }

  fn rewritten(self, path: Str, is_marked: Bool, levels: Levels) -> Self fails BrokenRule {
    proof maps_go_by_entries()

    // Editing these in place keeps their sizes, which a caller's release has to see for any K and
    // V.
    var keys = @keys(), values = @values()
    if may_hold<List<K>>(false) {
      rewrite_items(@keys(), edit keys, keys_path(path), false, levels)
    }

    if may_hold<List<V>>(is_marked) { rewrite_values(self, edit values, path, is_marked, levels) }
    proof no_other_map(self, keys, values, is_marked, levels)
    zipped(keys, values) else fail merged_keys(path)
  }
}

// If any map is a rewriting of this one, it has these keys and values, so the keys are distinct.
proof fn no_other_map<K: Config + Key + Shown + Owned, V: Config + Owned>(
  map: Map<K, V>,
  keys: [K],
  values: [V],
  is_marked: Bool,
  levels: Levels,
) {
  require every after: List<K> {
    if part_rewrites_to(map.keys(), after, false, levels) { identical(keys, after) }
  }

  require every after: List<V> {
    if part_rewrites_to(map.values(), after, is_marked, levels) { identical(values, after) }
  }

  claim every after: Map<K, V> {
    if map.rewrites_to(after, is_marked, levels) {
      identical(keys, after.keys())
        and identical(values, after.values())
        and keys.all_distinct(key => key)
    }
  }
}

fn collect_values<K: Key + Shown + Copy, V: Config + Owned>(
  map: Map<K, V>,
  path: Str,
  is_marked: Bool,
  edit found: List<Field>,
) {
  claim values_of(found) == values_of(old found) + values_in_items(map.values(), is_marked)

  paths = value_paths(path, map.keys())
  for at in 0..map.size {
    invariant values_of(found)
      == values_of(old found) + values_in_items(map.values()[..at], is_marked)

    map.value_at(at).collect(paths[at], is_marked, edit found)
    proof one_more_item(map.values(), at, is_marked)
  }
}

// Writes the map's rewritten values to `out`.
fn rewrite_values<K: Key + Shown + Copy, V: Config + Owned>(
  map: Map<K, V>,
  edit out: [V],
  path: Str,
  is_marked: Bool,
  levels: Levels,
) fails BrokenRule {
  require out.size == map.size

  spec before = values_in_items(map.values(), is_marked)

  claim if succeeds { values_in_items(out, is_marked) == levels_of(before, levels) }

  claim if all_stay(before, levels) { succeeds and identical(out, map.values()) }
  claim if succeeds { items_rewrite_to(map.values(), out, is_marked, levels) }
  claim if succeeds {
    every i, value in map.values() { rewrites_only_to(value, out[i], is_marked, levels) }
  }

  claim if fails {
    any value in map.values() { breaks_a_rule(value, is_marked, levels) }
  }

  paths = value_paths(path, map.keys())
  for at in 0..map.size {
    // Each value that's done is a rewriting of the original, and the only one.
    invariant every i in 0..at {
      map.values()[i].rewrites_to(out[i], is_marked, levels)
        and rewrites_only_to(map.values()[i], out[i], is_marked, levels)
    }

    // The values that are done hold the priorities' levels, as in `rewrite_items`.
    invariant values_in_items(out[..at], is_marked)
      == levels_of(values_in_items(map.values()[..at], is_marked), levels)
    invariant if all_stay(before, levels) { identical(out[..at], map.values()[..at]) }

    out[at] = map.value_at(at).rewritten(paths[at], is_marked, levels)
    proof one_more_item(out, at, is_marked)
    proof one_more_item(map.values(), at, is_marked)
  }
}

// Returns none if two of the keys are equal.
fn zipped<K: Key + Copy + Owned, V: Copy + Owned>(keys: [K], values: [V]) -> Map<K, V>? {
  require keys.size == values.size
  claim (result is not none) == keys.all_distinct(key => key)
  claim if result is some(map) {
    identical(map.keys(), keys) and identical(map.values(), values)
  }

  var map = Map<K, V>()
  for at, key in keys {
    invariant identical(map.keys(), keys[..at]) and identical(map.values(), values[..at])

    if map.has(key) { return none }
    map[key] = values[at]
  }

  map
}
