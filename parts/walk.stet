// Goes through a configuration without knowing its type. This has the trait, and how a byte, an
// opaque type, a wrapper, a record and a variant meet it. collections.stet and keyed.stet have the
// rest.

part of priorities

// A type that can be searched for priorities. Most need no line for this, since they meet it by
// their shape. In each member, `is_marked` says whether a rule has marked this value as a priority.
pub trait Config: Copy reads, builds {
  else "Give a record with private fields the line `T is priorities.Config \{ may read, build }`, or a type that holds no priorities `T is priorities.Opaque`."

  // Whether it's a u8, or a collection of them.
  internal const can_be_marked: Bool = false

  // Whether a rule marks anything in this type. A type may hold itself, so this can't be a
  // constant, and it passes over the records and variants that are in `seen`, by their full names.
  internal reaches_mark(edit seen: Set<Str>) -> Bool uses nothing

  // The values of the priorities inside, in the order of their declarations.
  spec priority_values(self, is_marked: Bool) -> [u8]

  // Whether `after` is this value with its priorities at their levels, and all else as it was.
  spec rewrites_to(self, after: Self, is_marked: Bool, levels: Levels) -> Bool

  internal collect(self, path: Str, is_marked: Bool, edit found: List<Field>)
    claim values_of(found) == values_of(old found) + @priority_values(is_marked)

  // Narrows each priority's entry in `bounds_for` to its field's bounds. `bounds` has the ones that
  // the rules around this value put on it.
  internal narrow(self, is_marked: Bool, bounds: Bounds, edit bounds_for: [Bounds; 256])
    // No bound is made up: any levels that the type's own rules allow are still allowed.
    claim every after: Self {
      every levels: Levels {
        if @rewrites_to(after, is_marked, levels)
            and are_within(after.priority_values(is_marked), bounds)
            and keeps_bounds(levels, old bounds_for) {
          keeps_bounds(levels, bounds_for)
        }
      }
    }

  internal rewritten(self, path: Str, is_marked: Bool, levels: Levels) -> Self fails BrokenRule
    from self
    claim if succeeds {
      result.priority_values(is_marked) == levels_of(@priority_values(is_marked), levels)
    }
    claim if all_stay(@priority_values(is_marked), levels) { succeeds and identical(result, self) }
    claim if succeeds { @rewrites_to(result, is_marked, levels) }
    // Every value of a type keeps that type's rules, so only a broken rule can make this fail.
    claim every after: Self {
      if @rewrites_to(after, is_marked, levels) { succeeds and identical(result, after) }
    }
}

// This is `rewrites_to` for truncation. It's for callers' own claims, since they can't name Levels.
pub spec fn Config.truncates_to(self, after: Self, is_marked: Bool, width: Width) -> Bool {
  @rewrites_to(after, is_marked, :truncated(width))
}

pub u8 is Config {
  can_be_marked = true

  fn reaches_mark(edit _seen: Set<Str>) -> Bool { false }

  spec fn priority_values(self, is_marked: Bool) -> [u8] {
    if is_marked { [self] } else { [] }
  }

  spec fn rewrites_to(self, after: Self, is_marked: Bool, levels: Levels) -> Bool {
    after == if is_marked { level_of(self, levels) } else { self }
  }

  fn collect(self, path: Str, is_marked: Bool, edit found: List<Field>) {
    if is_marked { found.push(Field { path, value: self }) }
  }

  fn narrow(self, is_marked: Bool, bounds: Bounds, edit bounds_for: [Bounds; 256]) {
    if is_marked { bounds_for[self] = bounds_for[self].within(bounds) }
  }

  fn rewritten(self, _path: Str, is_marked: Bool, levels: Levels) -> u8 {
    if is_marked { level_of(self, levels) } else { self }
  }
}

// The first block that fits a type answers for it, so this has to come before those for shapes.
every Opaque is Config {
  fn reaches_mark(edit _seen: Set<Str>) -> Bool { false }

  spec fn priority_values(self, _is_marked: Bool) -> [u8] { [] }

  spec fn rewrites_to(self, after: Self, _is_marked: Bool, _levels: Levels) -> Bool {
    identical(after, self)
  }

  fn collect(self, _path: Str, _is_marked: Bool, edit _found: List<Field>) {}

  fn narrow(self, _is_marked: Bool, _bounds: Bounds, edit _by_value: [Bounds; 256]) {}

  fn rewritten(self, _path: Str, _is_marked: Bool, _levels: Levels) -> Self { self }
}

// A field's own `where` gives it a refined type, so that's found here too.
every wrapper of Config is Config {
  can_be_marked = wraps_markable<Self>()

  fn reaches_mark(edit seen: Set<Str>) -> Bool {
    if has_mark<Self> { return true }
    for _<F> in Self {
      if F.reaches_mark(edit seen) { return true }
    }

    false
  }

  spec fn priority_values(self, is_marked: Bool) -> [u8] {
    var values: [u8] = []
    for part in Self {
      values = values + self[part].priority_values(is_marked or has_mark<Self>)
    }

    values
  }

  spec fn rewrites_to(self, after: Self, is_marked: Bool, levels: Levels) -> Bool {
    for part in Self {
      if not self[part].rewrites_to(after[part], is_marked or has_mark<Self>, levels) {
        return false
      }
    }

    true
  }

  fn collect(self, path: Str, is_marked: Bool, edit found: List<Field>) {
    for part in Self {
      self[part].collect(path, is_marked or has_mark<Self>, edit found)
    }
  }

  fn narrow(self, is_marked: Bool, bounds: Bounds, edit bounds_for: [Bounds; 256]) {
    for part in Self {
      self[part].narrow(
        is_marked or has_mark<Self>,
        bounds.within(own_bounds<Self>),
        edit bounds_for,
      )
    }
  }

  fn rewritten(self, path: Str, is_marked: Bool, levels: Levels) -> Self fails BrokenRule {
    Self {
      for part => self[part].rewritten(path, is_marked or has_mark<Self>, levels)
    } catch Unmet(unmet) {
      fail BrokenRule { path, rule: Self.facts.rules[unmet.rule].source }
    }
  }
}

every record of Config is Config {
  fn reaches_mark(edit seen: Set<Str>) -> Bool {
    if not seen.add(Self.facts.full_name) { return false }
    for part<F> in Self {
      if marked_fields<Self>[part.index] or F.reaches_mark(edit seen) { return true }
    }

    false
  }

  spec fn priority_values(self, _is_marked: Bool) -> [u8] {
    var values: [u8] = []
    for part in Self {
      values = values + values_in_part(self[part], marked_fields<Self>[part.index])
    }

    values
  }

  spec fn rewrites_to(self, after: Self, _is_marked: Bool, levels: Levels) -> Bool {
    for part in Self {
      if not part_rewrites_to(self[part], after[part], marked_fields<Self>[part.index], levels) {
        return false
      }
    }

    true
  }

  fn collect(self, path: Str, _is_marked: Bool, edit found: List<Field>) {
    for part<F> in Self {
      is_marked = marked_fields<Self>[part.index]
      if may_hold<F>(is_marked) {
        self[part].collect(part_path(path, part.name, part.index), is_marked, edit found)
      }
    }
  }

  fn narrow(self, _is_marked: Bool, _bounds: Bounds, edit bounds_for: [Bounds; 256]) {
    for part<F> in Self {
      is_marked = marked_fields<Self>[part.index]
      if may_hold<F>(is_marked) {
        self[part].narrow(is_marked, field_bounds<Self>[part.index], edit bounds_for)
      }
    }
  }

  fn rewritten(self, path: Str, _is_marked: Bool, levels: Levels) -> Self fails BrokenRule {
    Self {
      for part => rewritten_part(
        self[part],
        part_path(path, part.name, part.index),
        marked_fields<Self>[part.index],
        levels,
      )
    } catch Unmet(unmet) {
      fail BrokenRule { path, rule: Self.facts.rules[unmet.rule].source }
    }
  }
}

every variant of Config is Config {
  fn reaches_mark(edit seen: Set<Str>) -> Bool {
    if not seen.add(Self.facts.full_name) { return false }
    for case in Self {
      for _<F> in case {
        if F.reaches_mark(edit seen) { return true }
      }
    }

    false
  }

  spec fn priority_values(self, _is_marked: Bool) -> [u8] {
    match self {
      for case(held) => {
        var values: [u8] = []
        for part in case { values = values + values_in_part(held[part], false) }
        values
      }
    }
  }

  spec fn rewrites_to(self, after: Self, _is_marked: Bool, levels: Levels) -> Bool {
    match self {
      for case(held) => {
        case(kept) = after else return false
        for part in case {
          if not part_rewrites_to(held[part], kept[part], false, levels) { return false }
        }

        true
      }
    }
  }

  fn collect(self, path: Str, _is_marked: Bool, edit found: List<Field>) {
    match self {
      for case(held) => for part<F> in case {
        if may_hold<F>(false) {
          held[part].collect(
            case_path(path, case.name, case.size, part.name, part.index),
            false,
            edit found,
          )
        }
      }
    }
  }

  fn narrow(self, _is_marked: Bool, _bounds: Bounds, edit bounds_for: [Bounds; 256]) {
    match self {
      for case(held) => for part<F> in case {
        if may_hold<F>(false) { held[part].narrow(false, unbounded, edit bounds_for) }
      }
    }
  }

  fn rewritten(self, path: Str, _is_marked: Bool, levels: Levels) -> Self fails BrokenRule {
    match self {
      for case(held) => case {
        for part => rewritten_part(
          held[part],
          case_path(path, case.name, case.size, part.name, part.index),
          false,
          levels,
        )
      }
    }
  }
}
