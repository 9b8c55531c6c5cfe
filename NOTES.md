# Notes

## Open questions
- **Does a pattern count as reading `path` and `rule`?** A caller that reads them should build as it did before a failure had `collapses`. `failure.path` does, and so does `BrokenRule { path, rule, .. }`. But Stet has a pattern name every field or end in `..`, so one that's just `BrokenRule { path, rule }` needs that `..`, and the compiler says so. No failure with a third field could avoid that.

## Rules that must always hold
1. A truncated priority keeps the top bits of the original, and the rest are clear.
2. A priority that was lower than another is no higher after truncation.
3. Whether a check succeeds or fails, it lists the same groups: two fields are grouped together exactly when their values differ and their truncated values are equal. So no order is lost without a warning, and no warning is false.
4. At the full width of eight bits, the record is unchanged and nothing is flagged.
5. No marked field is missed, however deep it is, and each is reported by its own path. There are two limits: a priority inside an `Opaque` type, or in a `table`'s column, isn't found.
6. Nothing but a priority is ever changed.
7. The check fails only if the truncated values break a rule of the record's own types, or make two keys equal.
8. A check never returns a record that breaks one of its own rules or has lost an entry. A type's claim that can't be run is kept by the caller's release, which has to prove it.

## Other rules
- A group lists distinct values, each with the paths of the fields that hold it. Two fields are "grouped together" when they're under different values of one group. So with a = 0x40, b = 0x40 and c = 0x48 at four bits, a and b are each grouped with c, but not with each other.
- The mark is a `where` condition's message "priority", in any case. No other message is a mark or an error, whether it's misspelled or says more, as "priority grouping is from 0 to 7" does.
- A message belongs to the one condition before it, so a record's `where a < 9, b < 9, "priority"` marks only b.
- A mark on a Map is on its values, and not its keys.
- Fields are listed in the order of their declarations, with a Map's keys before its values. Collapses, and the priorities in each, go from the lowest value up.
- A path is written as in `uart.priority`, `tasks[0]`, `pair.1` or `tasks["motor"]`. A priority in a Map's key is at `names.keys[0]`, and one in a Set at `reserved[0]`, by position.
- If two of a Map's keys print alike, or one's path would start with another's, all of its values go by position, as in `tasks.values[0]`. Only a key with a text of its own can cause that.
- A variant adds its case's name to a path, and then the value's name or position, unless it's the case's only value and has no name. An optional, a Box and a Frozen add nothing.
- If several rules are broken, the failure names the first that's met, and a field's comes before its record's. In a Map, the keys' rules come first, then the values', and then keys that became equal.
- A failure prints its rule's line, and then each group on a line of its own, with no newline at the end.
- A failure's path shows a Map's key as it was written, even if that key is a priority.
- A line for `Config` that skips a field stops the build, since the truncated record would lose that field's value.
- So does a slice, a Deque, a Heap, a stored function, or a Map whose keys don't print.
- There's no limit on a record's depth. README.md says what depth costs.
