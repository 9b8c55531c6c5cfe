// How a check or a spread fails if the new levels break a rule of the configuration's own types.

part of priorities

// Giving the priorities their levels made a value that its own type doesn't allow. `path` is empty
// for the whole configuration, and `rule` is the condition as it's written. `collapses` has every
// group in the configuration, whether or not it broke the rule.
//
// The walk fails with this for a check and a spread alike, and leaves `collapses` empty. `check`
// fills that in, and a spread passes the path and the rule on as a BrokenBySpread. So a caller only
// gets this for truncation, which is what its text says.
pub data BrokenRule { path: Text, rule: Text, collapses: List<Collapse> = [] }

// The placing that was chosen breaks a rule that isn't a bound. Its fields are as a BrokenRule's.
pub data BrokenBySpread { path: Text, rule: Text }

BrokenRule is Shown {
  fn text(self) -> Text {
    var lines = broken_rule_line("truncated", @path, @rule)
    for collapse in @collapses { lines.add("\n{collapse}") }
    lines
  }
}

BrokenBySpread is Shown {
  fn text(self) -> Text { broken_rule_line("spread", @path, @rule) }
}

fn broken_rule_line(change: Str, path: Str, rule: Str) -> Text {
  subject = if path.is_empty() { "the configuration" } else { path }

  // The rule may be wrapped in the source, and a script would take its second line for a group.
  quoted = "`{rule}`"
  unwrapped = quoted.lines().map(line => line.trim()).join(" ")
  "once it's {change}, {subject} breaks its rule {unwrapped}"
}

// A map or a set would lose an entry, which counts as breaking a rule.
fn merged_keys(path: Str) -> BrokenRule { BrokenRule { path, rule: "no two keys are equal" } }
