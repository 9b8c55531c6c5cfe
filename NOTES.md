# Notes

## Rules that must always hold
1. A truncated priority keeps the top bits of the original, and the rest are clear. So one that was lower than another is no higher after truncation.
2. Whether a check succeeds or fails, it lists the same groups: two fields are grouped together exactly when their values differ and their truncated values are equal. So no order is lost without a warning, and no warning is false.
3. At the full width of eight bits, the record is unchanged and nothing is flagged.
4. No marked field is missed, however deep it is, and each is reported by its own path. There are two limits: a priority inside an `Opaque` type, or in a `table`'s column, isn't found.
5. A configuration whose type has no place for a priority stops the build, in every call that takes one. That goes by the whole type, and never the value.
6. No call changes anything but a priority, or returns a record that breaks one of its own rules or has lost an entry. A type's claim that can't be run is kept by the caller's release, which has to prove it.
7. The check fails only if the truncated values break a rule of the record's own types, or make two keys equal.
8. After `spread` or `spread_around`, any two priorities compare just as they did as written: lower stays lower, and equal stays equal. Checking the result at that width succeeds, changes nothing and lists no groups.
9. `spread` and `spread_around` report no room only when no placing exists.
10. In any configuration that `spread_around` returns, each held field is just where truncation puts it. With no paths, it answers just as `spread` does.

## Other rules
These are the ones that neither SPEC.md nor README.md gives.

### Marks and refusals
- A message belongs to the one condition before it, so a record's `where a < 9, b < 9, "priority"` marks only b.
- A mark on a Map is on its values, and not its keys.
- An array of no priorities, such as `[Priority; 0]`, counts as a place for one.
- A stored function stops the build. So does a line for `Config` that skips a field, since the truncated record would lose that field's value.
- A type that has no place for a priority, and is also refused for another reason, gets that other refusal's message.

### Groups and paths
- Two fields are "grouped together" when they're under different values of one group. So with a = 0x40, b = 0x40 and c = 0x48 at four bits, a and b are each grouped with c, but not with each other.
- Fields are listed in the order of their declarations, with a Map's keys before its values. Collapses, and the priorities in each, go from the lowest value up.
- A tuple's part is at `pair.1`. A priority in a Map's key is at `names.keys[0]`, and one in a Set at `reserved[0]`, by position.
- A variant adds its case's name to a path, and then the value's name or position, unless it's the case's only value and has no name. An optional, a Box and a Frozen add nothing.
- A path shows a Map's key as it was written, even if that key is a priority, and a key with a text of its own as that text, even if it has a line break. But if two of a Map's keys print alike, or one's path would start with another's, all of its values go by position, as in `tasks.values[0]`. Only a key with a text of its own can cause that.

### Failures
- If several rules are broken, the failure names the first that's met, and a field's comes before its record's. In a Map, the keys' rules come first, then the values', and then keys that became equal.
- Where a failure prints a rule, each line break in it, with the spaces and tabs around it, becomes one space. A path to hold is printed as it was given. No failure adds a newline at its end.
- A spread fails with too many values before it asks whether they're crowded, and with either before a broken rule. Of the shortest crowded runs it names the lowest, which may be a single value.

### Bounds and holds
- A bound only counts where there's a priority to bound, so one on an empty list's items, an optional that's none or a variant's other case doesn't. A rule on a collection's size is never a bound.
- The narrowest width goes by the bounds and the held fields alone, so spreading at that width may still break another rule.
- Holding a field holds its value, so every other field that has that value stays with it. It keeps its bounds too, and if truncation takes it outside them, its value is crowded by itself.
- Holding every field gives the check's record just when the check succeeds and lists no groups.
- A path to hold has to be, byte for byte, the path of one priority in the configuration as it was written. A section, a collection, an unmarked byte or an optional that's none names no priority. The empty path names a configuration that is itself a priority.
