// Which types have a place for a priority. The walk passes over a part that has none, and a whole
// configuration that has none is refused.

part of priorities

// Whether the walk has to look into a part, which may be large or shared. It's asked of a record's
// fields, a case's values, and a map's keys and its values, which are two parts that are both
// Lists. The other shapes have one type of part, so they're passed over as a whole.
fn may_hold<T: Config>(is_marked: Bool) -> Bool { is_marked or has_place<T> }

// Whether the type has a place for a priority, without a mark from outside it.
const has_place<T: Config>: Bool = find_place<T>()

fn find_place<T: Config>() -> Bool {
  var seen = Set<Str>()
  T.reaches_mark(edit seen)
}

// Naming this stops the build if T has no place. Such a configuration would pass every check.
const must_have_place<T: Config>: () = refuse_if_no_place<T>()

fn refuse_if_no_place<T: Config>() fails Refused {
  if not has_place<T> {
    fail Refused {
      message: "This configuration's type has no priority. Check its marks, and write the type out, since one that's inferred can lose them.",
    }
  }
}

// These two take `may_hold` at its word, as the claims do the marks, so that a caller's release can
// prove those for any type. proved.stet shows that nothing is missed, by a description of its own.
spec fn values_in_part<T: Config>(value: T, is_marked: Bool) -> [u8] {
  if may_hold<T>(is_marked) { value.priority_values(is_marked) } else { [] }
}

spec fn part_rewrites_to<T: Config>(value: T, after: T, is_marked: Bool, levels: Levels) -> Bool {
  if may_hold<T>(is_marked) {
    value.rewrites_to(after, is_marked, levels)
  } else {
    identical(after, value)
  }
}

// If this `if` were in the record's own code, an unoptimized build would keep another copy of the
// part on the stack for each level of a chain.
fn rewritten_part<T: Config>(value: T, path: Str, is_marked: Bool, levels: Levels) -> T
    fails BrokenRule {
  from value

  if may_hold<T>(is_marked) { value.rewritten(path, is_marked, levels) } else { value }
}
