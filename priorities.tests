// A refused type stops the caller's build, so these call the functions that its constants do.

type WidePriority = Int where 0 <= it <= 255, "priority"
data Section { level: u8 }
type MarkedSection = Section where it.level < 9, "priority"
type WidePriorities = List<u16> where it.size < 9, "priority"
type Small = u8 where it < 100
type SmallPriorities = List<Small?> where it.size < 9, "priority"

test "a marked type has to hold bytes" {
  expect find_mark<WidePriority>() fails Refused {
    message: "WidePriority is marked as a priority, so it has to be a u8, or a collection of them.",
    ..,
  }

  expect find_mark<MarkedSection>() fails Refused { .. }
  expect find_mark<WidePriorities>() fails Refused { .. }
  expect find_mark<SmallPriorities>()
}

type WideSet = Set<u16> where it.size < 9, "priority"
type WideArray = [u16; 2] where it[0] < 9, "priority"
type WideOptionals = List<u16?> where it.size < 9, "priority"
type WideBoxes = List<Box<u16>> where it.size < 9, "priority"
type WideValues = Map<u8, u16> where it.size < 9, "priority"
type WideKeys = Map<u16, u8> where it.size < 9, "priority"

test "a marked collection is judged by its items, and a map by its values" {
  expect find_mark<WideSet>() fails Refused { .. }
  expect find_mark<WideArray>() fails Refused { .. }
  expect find_mark<WideOptionals>() fails Refused { .. }
  expect find_mark<WideBoxes>() fails Refused { .. }
  expect find_mark<WideValues>() fails Refused { .. }
  expect find_mark<WideKeys>()
}

data WideField { level: u16 } where level < 256, "priority"

test "a field that its record marks has to hold bytes" {
  expect find_marked_fields<WideField>() fails Refused {
    message: "WideField.level is marked as a priority, so it has to be a u8, or a collection of them.",
    ..,
  }
}

data Pair { low: u8, high: u8 } where low < high, "priority"

test "a record's mark has to say which field it's for" {
  expect find_marked_fields<Pair>() fails Refused {
    message: "In Pair, the priority rule `low < high` has to be a range for one field.",
    ..,
  }
}

data Cached { level: Priority, total: Int = 0 }
Cached is Config { skip total }

test "a field can't be skipped" {
  expect find_marked_fields<Cached>() fails Refused {
    message: "Cached skips total, whose value would be lost. Say that its type is Opaque.",
    ..,
  }
}
