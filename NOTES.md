# Notes

## Open questions
None.

## Rules that must always hold
1. A truncated priority keeps the top bits of the original, and the rest are clear.
2. A priority that was lower than another is no higher after truncation.
3. Whether a check succeeds or fails, it lists the same groups: two fields are grouped together exactly when their values differ and their truncated values are equal. So no order is lost without a warning, and no warning is false.
4. At the full width of eight bits, the record is unchanged and nothing is flagged.
5. No marked field is missed, however deep it is, and each is reported by its own path. There are two limits: a priority inside an `Opaque` type, or in a `table`'s column, isn't found.
6. Nothing but a priority is ever changed.
7. The check fails only if the truncated values break a rule of the record's own types, or make two keys equal.
8. Neither a check nor a spread ever returns a record that breaks one of its own rules or has lost an entry. A type's claim that can't be run is kept by the caller's release, which has to prove it.
9. Any two priorities compare in a spread configuration just as they did as written: lower stays lower, and equal stays equal.
10. Checking a spread configuration at that width succeeds, changes nothing and lists no groups.
11. Spreading reports no room only when no placing exists.
12. In any configuration that `spread_around` returns, each held field is just where truncation puts it.
13. With no paths, `spread_around` answers just as `spread` does.
14. A configuration whose type has no place for a priority stops the build, in every call that takes one. That goes by the whole type, and never the value.

Rules 8 to 11 are for `spread` and `spread_around` alike.

## Other rules
- A group lists distinct values, each with the paths of the fields that hold it. Two fields are "grouped together" when they're under different values of one group. So with a = 0x40, b = 0x40 and c = 0x48 at four bits, a and b are each grouped with c, but not with each other.
- The mark is a `where` condition's message "priority", in any case. No other message is a mark or an error, whether it's misspelled or says more, as "priority grouping is from 0 to 7" does.
- A message belongs to the one condition before it, so a record's `where a < 9, b < 9, "priority"` marks only b.
- A mark on a Map is on its values, and not its keys.
- Fields are listed in the order of their declarations, with a Map's keys before its values. Collapses, and the priorities in each, go from the lowest value up.
- A path is written as in `uart.priority`, `tasks[0]`, `pair.1` or `tasks["motor"]`. A priority in a Map's key is at `names.keys[0]`, and one in a Set at `reserved[0]`, by position.
- If two of a Map's keys print alike, or one's path would start with another's, all of its values go by position, as in `tasks.values[0]`. Only a key with a text of its own can cause that.
- A variant adds its case's name to a path, and then the value's name or position, unless it's the case's only value and has no name. An optional, a Box and a Frozen add nothing.
- If several rules are broken, the failure names the first that's met, and a field's comes before its record's. In a Map, the keys' rules come first, then the values', and then keys that became equal.
- A failure prints its rule's line, and then each group on a line of its own, with no newline at the end.
- Where `BrokenRule` or `BrokenBySpread` prints its rule, each line break in it, with the spaces and tabs around it, becomes one space. The failure's `rule` stays as it's written.
- A failure's path shows a Map's key as it was written, even if that key is a priority. A key with a text of its own prints as that text, even if it has a line break.
- A pattern on a failure names every field, or ends in `..`.
- A placing gives each distinct value a level, a lower value a strictly lower one, within the bounds of every field that holds the value. A held value's level is the one that it truncates to. `spread` takes the one with the fewest steps from truncation, counting each value once. Among ties, it takes the higher level at the lowest value where they differ.
- A bound only counts where there's a priority to bound, so one on an empty list's items, an optional that's none or a variant's other case doesn't. A rule on a collection's size is never a bound.
- `spread` fails with too many values before it asks whether they're crowded, and with either before a broken rule. A crowded run is the shortest that has no placing by itself, and the lowest of those. It may be a single value.
- The narrowest width goes by the bounds and the held fields alone, so spreading at that width may still break another rule. A held field is wherever that width truncates it.
- If the chosen placing breaks a rule that isn't a bound, no other is tried. That failure picks its path and rule as a check's does, and has no groups.
- Holding a field holds its value, so every other field that has that value stays with it.
- Two held values that truncate to one level fail with `Crowded` or `TooMany`, since a spread never gives up an order. So holding every field gives the check's record just when the check succeeds and lists no groups.
- A held field keeps its bounds. If truncation takes it outside them, its value is crowded by itself.
- A path to hold has to be, byte for byte, the path of one priority in the configuration as it was written. A section, a collection, an unmarked byte or an optional that's none names no priority. The empty path names a configuration that is itself a priority.
- The first path in the list that names no priority fails before anything else does. It's printed as it was given, with no newline added.
- A place for a priority is a marked byte anywhere in the type, except inside an `Opaque` type or in a table's column. An array of no priorities, such as `[Priority; 0]`, counts as one, as an empty list does.
- A part whose type has no place for a priority is copied without a look inside, so a Frozen one is still shared in the result. A shared Frozen that holds priorities is reported under each sharer's path.
- A type that's refused for another reason gets that refusal's message, and not "has no priority".
- A line for `Config` that skips a field stops the build, since the truncated record would lose that field's value.
- So does a slice, a Deque, a Heap, a stored function, or a Map whose keys don't print.
- The package sets no limit on depth, but the stack and memory do. A chain's records have to fit on the stack together, or the program stops with "Depth". With an array of 65,536 bytes in each, that's about 1,000 in a built program, 500 in a test and 300 in `stet run`. Bytes in a List, a Box or a Frozen don't count. Memory grows with the square of the depth, to 1.1 GB for 4,000 levels through a Map. One flat List has neither limit, and README.md has more figures.
