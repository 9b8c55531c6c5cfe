// Which rules are bounds. A type's are worked out when the caller's program is built.

part of priorities

// The lowest and highest levels that some rules allow. A rule may name a number outside a u8.
internal data Bounds { low: Int, high: Int }

const unbounded = Bounds { low: 0x00, high: 0xff }

fn Bounds.within(self, other: Bounds) -> Bounds {
  Bounds { low: max(@low, other.low), high: min(@high, other.high) }
}

// The bounds in a refined or distinct type's own `where`.
const own_bounds<W: wrapper of Config>: Bounds = bounds_on("", W.facts.rules)

// For each of a record's fields, the bounds in the record's own `where`.
const field_bounds<R: record of Config>: [Bounds] = find_field_bounds<R>()

fn find_field_bounds<R: record of Config>() -> List<Bounds> {
  var bounds = List<Bounds>()
  for part in R { bounds.push(bounds_on(part.name, R.facts.rules)) }
  bounds
}

// `name` is a field's, or empty for `it`. A range of sizes says nothing of the values inside.
fn bounds_on(name: Str, rules: [Rule]) -> Bounds {
  var bounds = unbounded
  for rule in rules {
    range = rule.range else continue
    if range.part != name or range.unit is not :number { continue }

    // Stet gives an integer's range by the ends that it includes, so `it > 0` starts at 1.
    if range.low?.whole is some(low) { bounds.low = max(bounds.low, low) }
    if range.high?.whole is some(high) { bounds.high = min(bounds.high, high) }
  }

  bounds
}

// Returns, for each value, the bounds of all the fields that hold it.
fn find_bounds<T: Config>(config: T) -> [Bounds; 256] {
  claim every after: T {
    every levels: Levels {
      if config.rewrites_to(after, false, levels) { keeps_bounds(levels, result) }
    }
  }

  var bounds_for = [unbounded; 256]
  config.narrow(false, unbounded, edit bounds_for)
  bounds_for
}

spec fn are_within(values: [u8], bounds: Bounds) -> Bool {
  every value in values { bounds.low <= value <= bounds.high }
}

spec fn keeps_bounds(levels: Levels, bounds_for: [Bounds; 256]) -> Bool {
  every value: u8 {
    bounds_for[value].low <= level_of(value, levels) <= bounds_for[value].high
  }
}
