// Compares `spread` and `spread_around` with a model that tries every placing, and is written from
// the rules alone.

import priorities { Priority, Width, check, find_fields, spread, spread_around }
import random
import ./helpers { holding, spread_out }

type AtLeast = Priority where it >= 0x48
type Below = Priority where it < 0x70
type Between = Priority where 0x20 < it <= 0x60
type Pinned = Priority where it == 0x50

type Source = free(Priority) | at_least(AtLeast) | below(Below) | between(Between) | pinned(Pinned)

// A source as the model sees it.
data Modeled { path: Text, value: Int, low: Int, high: Int, is_held: Bool = false }

fn describe(at: Int, source: Source) -> Modeled {
  match source {
    :free(value) => Modeled { path: "[{at}].free", value, low: 0x00, high: 0xff }
    :at_least(value) => Modeled { path: "[{at}].at_least", value, low: 0x48, high: 0xff }
    :below(value) => Modeled { path: "[{at}].below", value, low: 0x00, high: 0x6f }
    :between(value) => Modeled { path: "[{at}].between", value, low: 0x21, high: 0x60 }
    :pinned(value) => Modeled { path: "[{at}].pinned", value, low: 0x50, high: 0x50 }
  }
}

fn levels_for(value: Int, fields: [Modeled], width: Int) -> List<Int> {
  holders = fields.filter(field => field.value == value)
  List
    .filled_by(1 << width, n => n * (256 >> width))
    .filter(level => holders.all(field => field.low <= level <= field.high))
    .filter(
      level => level <= value < level + (256 >> width) or not holders.any(field => field.is_held)
    )
}

// Every placing, in dictionary order.
fn all_placings(values: [Int], fields: [Modeled], width: Int) -> List<List<Int>> {
  var placings: List<List<Int>> = [[]]
  for value in values {
    levels = levels_for(value, fields, width)
    placings = placings.flat_map(start => {
      levels.filter(level => start.all(lower => lower < level)).map(level => start + [level].list())
    })
  }

  placings
}

// A wide chip has too many placings to list, so this only keeps the levels that they end on.
fn has_placing(values: [Int], fields: [Modeled], width: Int) -> Bool {
  var ends: List<Int> = [-1]
  for value in values {
    ends = levels_for(value, fields, width).filter(level => ends.any(end => end < level))
  }

  not ends.is_empty()
}

fn named(value: Int, fields: [Modeled]) -> Text {
  paths = fields.filter(field => field.value == value).map(field => field.path)
  "0x{value.hex(2)} ({paths.join(", ")})"
}

fn what_has_no_room(values: [Int], fields: [Modeled], width: Int) -> Text {
  if values.size > 1 << width { return "{values.size} distinct priorities" }
  for size in 1..=values.size {
    for start in 0..=values.size - size {
      run = values[start..start + size]
      if not has_placing(run, fields, width) {
        return run.map(value => named(value, fields)).join(" and ")
      }
    }
  }

  panic("there's room")
}

fn describe_all(sources: [Source], held: [Str]) -> List<Modeled> {
  var fields = List.filled_by(sources.size, at => describe(at, sources[at]))
  for edit field in fields { field.is_held = held.has(field.path) }
  fields
}

fn modeled(sources: [Source], width: Int, held: [Str] = []) -> Text {
  fields = describe_all(sources, held)
  for path in held {
    if not fields.any(field => field.path == path) { return "there's no priority at `{path}`" }
  }

  values = Set.of(fields.map(field => field.value)).keys().sorted()
  spacing = 256 >> width
  var chosen: List<Int>? = none, fewest = Int.max_value()
  for placing in all_placings(values, fields, width) {
    var steps = 0
    for at, level in placing { steps += (level / spacing - values[at] / spacing).abs() }
    if steps <= fewest {
      chosen = placing
      fewest = steps
    }
  }

  levels = chosen else {
    var narrowest = 0
    while not has_placing(values, fields, narrowest) { narrowest += 1 }
    what = what_has_no_room(values, fields, width)
    return "a width of {width} has no room for {what}; the narrowest that has is {narrowest}"
  }

  level_of = Map.of_pairs(List.filled_by(values.size, at => (values[at], levels[at])))
  var lines = fields.map(field => "0x{level_of[field.value].hex(2)}").join(" ")
  for value, level in level_of {
    if level / spacing != value / spacing {
      lines.add("\n{named(value, fields)} moves to 0x{level.hex(2)}")
    }
  }

  lines
}

// The model lists every placing, so these keep it small.
type Sources = List<Source> where it.size <= 5
type Narrow = Width where it <= 4

test "generated sources are spread as the model says" (sources: Sources, width: Narrow) {
  expect spread_out(sources, width) == modeled(sources, width)
}

// Generated values are seldom close, so these are drawn from around the bounds.
fn draw_source(edit rng: random.Rng) -> Source {
  value = u8(0x38 + 4 * rng.below(16))
  match rng.below(8) {
    0 | 1 if value >= 0x48 => :at_least(value)
    2 | 3 if value < 0x70 => :below(value)
    4 if value <= 0x60 => :between(value)
    5 if value >= 0x60 => :pinned(0x50)
    else => :free(value)
  }
}

test "sources that are close together are spread as the model says" (seed: u64) {
  var rng = random.new(seed)
  sources = List.filled_by(1 + rng.below(5), _ => draw_source(edit rng))
  for width in 1..=4 { expect spread_out(sources, width) == modeled(sources, width) }
}

test "at any size and width, a spread keeps every order and passes the check" (
  sources: List<Source>,
  width: Width,
) {
  fields = List.filled_by(sources.size, at => describe(at, sources[at]))
  values = Set.of(fields.map(field => field.value)).keys().sorted()
  if not has_placing(values, fields, width) {
    expect spread_out(sources, width).contains("has no room")
    return
  }

  after = spread(sources, width).spread
  levels = find_fields(after)
  expect levels.map(field => field.path) == fields.map(field => field.path)
  for i, a in fields {
    for j, b in fields {
      expect (a.value < b.value) == (levels[i].value < levels[j].value)
    }
  }

  report = check(after, width)
  expect report.truncated == after and report.collapses.is_empty()
}

// Paths in any order, with repeats. One in twenty names no priority.
fn draw_paths(sources: [Source], edit rng: random.Rng) -> List<Text> {
  List.filled_by(rng.below(sources.size + 1), _ => {
    at = rng.below(sources.size)
    if rng.below(20) == 0 { "[{at}]" } else { describe(at, sources[at]).path }
  })
}

test "generated sources are spread around held ones as the model says" (
  sources: Sources,
  width: Narrow,
  seed: u64,
) {
  var rng = random.new(seed)
  paths = draw_paths(sources, edit rng)
  expect holding(sources, width, paths) == modeled(sources, width, paths)
  expect holding(sources, width, []) == spread_out(sources, width)
}

test "sources that are close together are spread around held ones as the model says" (seed: u64) {
  var rng = random.new(seed)
  sources = List.filled_by(1 + rng.below(5), _ => draw_source(edit rng))
  paths = draw_paths(sources, edit rng)
  for width in 0..=4 {
    expect holding(sources, width, paths) == modeled(sources, width, paths)
  }
}

test "at any size and width, held fields stay still, and no order is lost for it" (
  marked: List<(Source, Bool)>,
  width: Width,
) {
  sources = marked.map(((source, _)) => source)
  var paths = List<Text>()
  for at, (source, is_held) in marked {
    if is_held { paths.push(describe(at, source).path) }
  }

  fields = describe_all(sources, paths)
  values = Set.of(fields.map(field => field.value)).keys().sorted()
  if not has_placing(values, fields, width) {
    expect holding(sources, width, paths).contains("has no room")
    return
  }

  result = spread_around(sources, width, paths)
  levels = find_fields(result.spread)
  for i, a in fields {
    if a.is_held {
      expect levels[i].value == a.value - a.value % (256 >> width)
      expect not result.moves.any(move => move.paths.has(a.path))
    }

    for j, b in fields {
      expect (a.value < b.value) == (levels[i].value < levels[j].value)
    }
  }

  report = check(result.spread, width)
  expect report.truncated == result.spread and report.collapses.is_empty()
}
