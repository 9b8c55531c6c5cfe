import priorities { Collapse, DistinctPriority, Field, Width, find_collapses }

fn field(path: Str, value: u8) -> Field { Field { path, value } }

test "priorities that land on one level are grouped, from the lowest up" {
  fields = [
    field("spi", 0x58),
    field("adc", 0xff),
    field("tick", 0x00),
    field("uart", 0x40),
    field("dma", 0xe0),
  ]

  expect find_collapses(fields, 3) == [
    Collapse {
      level: 0x40,
      priorities: [
        DistinctPriority { value: 0x40, paths: ["uart"] },
        DistinctPriority { value: 0x58, paths: ["spi"] },
      ],
    },
    Collapse {
      level: 0xe0,
      priorities: [
        DistinctPriority { value: 0xe0, paths: ["dma"] },
        DistinctPriority { value: 0xff, paths: ["adc"] },
      ],
    },
  ]
}

test "equal priorities aren't a collapse" {
  expect find_collapses([field("rx", 0x41), field("tx", 0x41)], each(0, 4, 8)).is_empty()
}

test "equal priorities share an entry when a third collapses with them" {
  fields = [field("rx", 0x40), field("spi", 0x48), field("tx", 0x40)]
  expect find_collapses(fields, 4) == [
    Collapse {
      level: 0x40,
      priorities: [
        DistinctPriority { value: 0x40, paths: ["rx", "tx"] },
        DistinctPriority { value: 0x48, paths: ["spi"] },
      ],
    },
  ]
}

test "neighbors on either side of a level's edge stay apart" {
  expect find_collapses([field("a", 0x4f), field("b", 0x50)], 4).is_empty()
}

test "no fields have no collapses" (width: Width) { expect find_collapses([], width).is_empty() }

test "every value at once fills every level" {
  width = each(0..8)
  collapses = find_collapses(List.filled_by(256, i => field("{i}", u8(255 - i))), width)
  expect collapses.size == 1 << width
  expect collapses.all(group => group.priorities.size == 256 >> width)
}

// The model's time grows with the cube of the size.
type Values = List<u8> where it.size <= 100

// The model takes each pair in turn, as SPEC.md does, and finds a level by dividing.
test "the grouped pairs are those that a plain model gives" (values: Values, width: Width) {
  fields = List.filled_by(values.size, i => field("{i}", values[i]))
  collapses = find_collapses(fields, width)
  step = 256 >> width
  for a in fields {
    for b in fields {
      is_flagged = collapses.any(group => {
        first = group.priorities.find_where(priority => priority.paths.has(a.path))
        second = group.priorities.find_where(priority => priority.paths.has(b.path))
        first is not none and second is not none and first != second
      })

      expect is_flagged == (a.value != b.value and Int(a.value) / step == Int(b.value) / step)
    }
  }
}

test "a collapse prints as one line" {
  collapses = find_collapses([field("rx", 0x40), field("spi", 0x4a), field("tx", 0x40)], 4)
  expect "{collapses[0]}" == "0x40 (rx, tx) and 0x4a (spi) collapse into 0x40"
}
