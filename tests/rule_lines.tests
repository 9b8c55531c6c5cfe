// However a rule is laid out, both failures that print one give it a single line.

import priorities { BrokenBySpread, BrokenRule, Collapse, DistinctPriority }

const group = Collapse {
  level: 0x40,
  priorities: [
    DistinctPriority { value: 0x40, paths: ["a"] },
    DistinctPriority { value: 0x48, paths: ["b"] },
  ],
}

test "the lines after a failure's first are just its groups" (rule: Text) {
  expect "{BrokenRule { path: "", rule, collapses: [group] }}".lines()[1..] == ["{group}"]
  expect "{BrokenBySpread { path: "", rule }}".lines().size == 1
}

test "a line break and the spaces around it become one space, and other spaces stay" {
  before = each("", " ", " \t")
  after = each("", "    ", "\t")
  wrap = "{before}{each("\n", "\r\n")}{after}"
  rule = "a  < b{wrap}and name != \" \"{wrap}and c < d"
  printed = "the configuration breaks its rule `a  < b and name != \" \" and c < d`"
  expect "{BrokenRule { path: "", rule }}" == "once it's truncated, {printed}"
  expect "{BrokenBySpread { path: "", rule }}" == "once it's spread, {printed}"
}
