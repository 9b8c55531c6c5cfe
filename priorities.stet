// Truncates the priorities in a controller's configuration to the bits that a chip implements, and
// flags the distinct priorities that collapse into one, or spreads them out so that none do.

pub module

must be proved
must only panic explicitly

import time
import type_parts { Array, Optional, Refused, Rule, Slice, Unmet }

// Truncating and grouping plain values.
part parts/truncation, parts/collapses

// The walk, which finds and rewrites the priorities in any type.
part parts/walk, parts/collections, parts/keyed, parts/items, parts/opaque
part parts/marks, parts/places, parts/paths, parts/levels, parts/broken_rules

// Choosing a spread's levels.
part parts/bounds, parts/holding, parts/placing, parts/spreading

pub data Report<T> { truncated: T, collapses: List<Collapse> }
pub data Spread<T> { spread: T, moves: List<Move> }

// Returns the configuration as a chip that implements `width` bits would hold it, and the groups of
// priorities whose order that loses. It fails if the truncated values break a rule of the
// configuration's own types, and the failure then has the same groups.
pub fn check<T: Config>(config: T, width: Width) -> Report<T> fails BrokenRule {
  spec before = config.priority_values(false)

  claim if succeeds {
    result.truncated.priority_values(false) == levels_of(before, :truncated(width))
  }

  claim if succeeds {
    result.collapses == find_collapses(find_fields(config), width)
  }

  claim if fails broken {
    broken.collapses == find_collapses(find_fields(config), width)
  }

  claim if succeeds { config.truncates_to(result.truncated, false, width) }

  // If the truncated values keep the rules of T, so that there is such a record, it's returned.
  claim every after: T {
    if config.truncates_to(after, false, width) { succeeds and identical(result.truncated, after) }
  }

  claim if all_stay(before, :truncated(width)) {
    succeeds and identical(result.truncated, config) and result.collapses.is_empty()
  }

  claim if width == 8 {
    succeeds and identical(result.truncated, config) and result.collapses.is_empty()
  }

  // Finding the groups first, just once, would raise a deep record's peak memory by a sixth.
  truncated = config.rewritten("", false, :truncated(width)) catch broken {
    fail BrokenRule { ..broken, collapses: find_collapses(find_fields(config), width) }
  }

  Report { truncated, collapses: find_collapses(find_fields(config), width) }
}

// Returns the configuration with each distinct priority on a level of its own, in the same order,
// within its bounds and as near as can be to where truncation would put it. It also returns the
// values that had to move.
pub fn spread<T: Config>(config: T, width: Width) -> Spread<T>
    fails TooMany | Crowded | BrokenBySpread {
  claim if succeeds { is_true_to(result, config, width) }
  claim if has_room(config, width, []) { succeeds or fails BrokenBySpread }

  proof nothing_is_held()
  spread_holding(config, find_fields(config), none_held, width)
}

// Spreads the configuration as `spread` does, but only truncates the fields at `paths`, and has the
// other priorities give way. A path is written as the check prints it.
pub fn spread_around<T: Config>(config: T, width: Width, paths: [Str]) -> Spread<T>
    fails NoSuchPriority | TooMany | Crowded | BrokenBySpread {
  from config

  spec fields = find_fields(config)

  claim if succeeds { is_true_to(result, config, width) }
  claim if has_room(config, width, paths) {
    succeeds or fails NoSuchPriority or fails BrokenBySpread
  }

  claim (fails NoSuchPriority) == paths.any(path => not names_a_field(path, fields))
  claim if fails NoSuchPriority(unknown) { is_first_unknown(unknown.path, paths, fields) }
  claim if succeeds {
    holds_still(fields, result.spread.priority_values(false), paths, width)
  }

  claim if succeeds {
    every field in fields {
      if paths.has(field.path) {
        every move in result.moves { move.value != field.value }
      }
    }
  }

  found = find_fields(config)
  held = find_held(found, paths)
  spread_holding(config, found, held, width)
}

// `from config` says that the result may borrow from the configuration, but not from `held`.
fn spread_holding<T: Config>(
  config: T,
  take fields: List<Field>,
  held: Held,
  width: Width,
) -> Spread<T> fails TooMany | Crowded | BrokenBySpread {
  from config

  (level_for, moves) = place_fields(fields, find_bounds(config), held, width)

  // Their paths would otherwise add to the peak of memory, which comes as the record is rewritten.
  drop(fields)
  rewritten = config.rewritten("", false, :placed(level_for)) catch broken {
    fail BrokenBySpread { path: broken.path, rule: broken.rule }
  }

  Spread { spread: rewritten, moves }
}

// Whether the priorities are spread out, each is where the moves say, and all else is as it was.
spec fn is_true_to<T: Config>(done: Spread<T>, config: T, width: Width) -> Bool {
  before = config.priority_values(false)
  after = done.spread.priority_values(false)
  is_spread(before, after, width)
    and after == before.map(value => moved(value, done.moves, width))
    and any levels: Levels { config.rewrites_to(done.spread, false, levels) }
}

// Whether some record of type T has the priorities spread out, around those at `paths`.
spec fn has_room<T: Config>(config: T, width: Width, paths: [Str]) -> Bool {
  before = config.priority_values(false)
  any after: T {
    any levels: Levels {
      config.rewrites_to(after, false, levels)
        and is_spread(before, levels_of(before, levels), width)
        and holds_still(find_fields(config), levels_of(before, levels), paths, width)
    }
  }
}

// Returns every priority field in a configuration, in the order of their declarations. If its type
// has no place for one, this stops the build, and so do the other calls, which all use it.
pub fn find_fields<T: Config>(config: T) -> List<Field> {
  claim values_of(result) == config.priority_values(false)

  _ = must_have_place<T>
  var found = List<Field>()
  config.collect("", false, edit found)
  found
}
