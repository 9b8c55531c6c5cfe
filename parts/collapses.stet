// Which priorities a chip can't tell apart.

part of priorities

// A priority field. Its path is written as in `timers[2].overflow`.
pub data Field { path: Text, value: u8 }

// One value as the designer wrote it, with the path of every field that holds it.
pub data DistinctPriority { value: u8, paths: List<Text> }

// Two or more distinct priorities, from the lowest up, that all truncate to `level`.
pub data Collapse { level: u8, priorities: List<DistinctPriority> }

DistinctPriority is Shown {
  fn text(self) -> Text { "0x{@value.hex(2)} ({@paths.join(", ")})" }
}

Collapse is Shown {
  fn text(self) -> Text {
    "{joined_with_and(@priorities)} collapse into 0x{@level.hex(2)}"
  }
}

fn joined_with_and(priorities: [DistinctPriority]) -> Text {
  priorities.map(priority => "{priority}").join(" and ")
}

// Returns the groups of distinct priorities that land on one level, from the lowest level up.
// Fields that were equal to begin with have no order to lose, so they aren't a group by themselves.
pub fn find_collapses(fields: [Field], width: Width) -> List<Collapse> {
  claim every a in fields {
    every b in fields { are_grouped(result, a, b) == lose_order(a, b, width) }
  }

  claim every group in result { is_true_collapse(group, fields, width) }
  claim every i in 1..result.size { result[i - 1].level < result[i].level }
  claim if width == 8 { result.is_empty() }
  claim if all_stay(values_of(fields), :truncated(width)) { result.is_empty() }

  distinct = distinct_priorities(fields)
  var collapses = List<Collapse>()
  for level in 0..256 {
    invariant every group in collapses {
      group.level < level and is_true_collapse(group, fields, width)
    }

    invariant every a in fields {
      every b in fields {
        if lose_order(a, b, width) and truncate(a.value, width) < level {
          are_grouped(collapses, a, b)
        }
      }
    }

    priorities = distinct.filter(priority => truncate(priority.value, width) == level)
    if priorities.size > 1 { collapses.push(Collapse { level: u8(level), priorities }) }
  }

  prove if all_stay(values_of(fields), :truncated(width)) { collapses.is_empty() } by {
    levels_never_collapse(fields, width)
  }

  collapses
}

// Gathers the fields by their values, from the lowest up.
fn distinct_priorities(fields: [Field]) -> List<DistinctPriority> {
  claim are_gathered_from(result, fields)
  claim every field in fields {
    any priority in result { lists(priority, field) }
  }

  var paths = List.filled(256, List<Text>())
  for at, field in fields {
    invariant every value in 0..256 { paths[value] == paths_of(fields[..at], value) }

    paths[field.value].push(field.path)
  }

  var distinct = List<DistinctPriority>()
  for value, holders in paths {
    invariant every priority in distinct { priority.value < value }
    invariant every field in fields {
      if field.value < value {
        any priority in distinct { lists(priority, field) }
      }
    }

    if not holders.is_empty() {
      distinct.push(DistinctPriority { value: u8(value), paths: holders })
    }
  }

  distinct
}

proof fn just_the_values_are_gathered(priorities: [DistinctPriority], fields: [Field]) {
  require are_gathered_from(priorities, fields)
  require every field in fields {
    any priority in priorities { lists(priority, field) }
  }

  claim have_values(priorities, values_of(fields))
}

proof fn levels_never_collapse(fields: [Field], width: Width) {
  require all_stay(values_of(fields), :truncated(width))
  claim every group: Collapse { not is_true_collapse(group, fields, width) }

  prove every group: Collapse {
    if is_true_collapse(group, fields, width) {
      group.priorities[0].value == group.priorities[1].value
    }
  } by {
    // Both are fields' values, so each is its own level, and that's the group's.
    prove values_of(fields).has(group.priorities[0].value)
    prove values_of(fields).has(group.priorities[1].value)
  }
}

spec fn values_of(fields: [Field]) -> [u8] { fields.map(field => field.value) }

spec fn have_values(priorities: [DistinctPriority], values: [u8]) -> Bool {
  priorities.all(priority => values.has(priority.value))
    and values.all(value => priorities.any(priority => priority.value == value))
}

// Whether the two fields differ as they were written, and not on the chip.
pub spec fn lose_order(a: Field, b: Field, width: Width) -> Bool {
  a.value != b.value and truncate(a.value, width) == truncate(b.value, width)
}

// Whether one group lists the two fields under different priorities.
pub spec fn are_grouped(collapses: [Collapse], a: Field, b: Field) -> Bool {
  any group in collapses { are_in(group.priorities, a, b) }
}

spec fn are_in(priorities: [DistinctPriority], a: Field, b: Field) -> Bool {
  any i in 0..priorities.size {
    any j in 0..priorities.size {
      i != j and lists(priorities[i], a) and lists(priorities[j], b)
    }
  }
}

spec fn lists(priority: DistinctPriority, field: Field) -> Bool {
  priority.value == field.value and priority.paths.has(field.path)
}

spec fn is_true_collapse(group: Collapse, fields: [Field], width: Width) -> Bool {
  group.priorities.size > 1
    and are_gathered_from(group.priorities, fields)
    and every priority in group.priorities { truncate(priority.value, width) == group.level }
}

// Whether the priorities rise, and each has the paths of just the fields that hold it.
spec fn are_gathered_from(priorities: [DistinctPriority], fields: [Field]) -> Bool {
  every i, priority in priorities {
    priority.paths.size > 0
      and priority.paths == paths_of(fields, priority.value)
      and every lower in priorities[..i] { lower.value < priority.value }
  }
}

spec fn paths_of(fields: [Field], value: Int) -> [Text] {
  fields.filter(field => field.value == value).map(field => field.path)
}
