# priorities

A chip implements only the top few bits of each eight-bit priority, so values that differ on paper can land on one level. This Stet package walks a configuration record of your own type, truncates every priority to the chip's width, and lists the ones that collapsed together, so that you can spread them out before flashing.

Add it to your program, where DIR is this folder:

    stet add DIR acme/priorities

```stet
import acme/priorities { Priority }

data Uart { baud: u32, priority: Priority }
data Task { name: Str, priority: Priority }
data Controller { overcurrent: Priority, uart: Uart, tasks: List<Task> }

fn main() {
  controller = Controller {
    overcurrent: 0x00,
    uart: Uart { baud: 115_200, priority: 0x48 },
    tasks: [Task { name: "motor", priority: 0x10 }, Task { name: "log", priority: 0xe0 }],
  }

  report = priorities.check(controller, 3)
  for collapse in report.collapses { Console.print("{collapse}") }
  Console.print("The UART's priority becomes 0x{report.truncated.uart.priority.hex(2)}.")
}
```

That's demo/main.stet, and it prints:

    0x00 (overcurrent) and 0x10 (tasks[0].priority) collapse into 0x00
    The UART's priority becomes 0x40.

| Call | What it returns |
|-|-|
| `check(config, width)` | The `truncated` record and its `collapses`. The width is from 0 to 8 bits. |
| `find_fields(config)` | The `path` and `value` of every priority field. |
| `find_collapses(fields, width)` | The collapses among those fields. |
| `truncate(priority, width)` | One truncated value. |

A collapse has a `level` and two or more distinct `priorities`, each with its original `value` and the `paths` of the fields that hold it.

## When a rule breaks
`check` fails with `BrokenRule` if truncation breaks one of your types' own rules, such as `where receive < send`, or makes two keys of a Map or a Set equal. The failure has the `path` and the `rule`, and the same `collapses` that a success would: every group in the configuration, whether or not it has to do with that rule. The list is empty if nothing collapsed.

```stet
data Link { receive: Priority, send: Priority } where receive < send
data Board { overcurrent: Priority, pwm: Priority, uart: Link }

fn main() -> u8 {
  board = Board { overcurrent: 0x00, pwm: 0x08, uart: Link { receive: 0x40, send: 0x48 } }
  _ = priorities.check(board, 4) catch broken {
    Console.print("{broken}")
    return 1
  }

  0
}
```

That's demo/broken_rule.stet, and it prints:

    once it's truncated, uart breaks its rule `receive < send`
    0x00 (overcurrent) and 0x08 (pwm) collapse into 0x00
    0x40 (uart.receive) and 0x48 (uart.send) collapse into 0x40

Catch the failure and print it, as that does. If it's logged, or ends `main`, Stet puts it on one line and cuts it at 1,000 bytes. To match it by a pattern, name all three fields or end with `..`, as in `BrokenRule { path, rule, .. }`.

## Marking a priority
A field is a priority if it's a `u8` with a rule whose message is "priority". `Priority` is such a type, and is the safest mark, since a misspelled message marks nothing.

```stet
data Timer {
  overflow: Priority,
  compare: Priority where it >= 0x20,            // with a rule of your own
  capture: u8 where it < 0xf0, "priority",       // marked by the field's rule
  channels: List<u8> where it.size <= 4, "priority",  // every item is one
  update: u8,
} where update < 0xf0, "priority"                // marked by the record's rule, a range for one field
```

The walk goes through records, tuples, variants, optionals, lists, arrays, maps, sets, Box and Frozen. It passes over the language's other numbers, text, paths, indexes and times. Anything that it can't look into stops your build, and so does a mark on what isn't a `u8`:

- For a record with private fields, write `pub Uart is priorities.Config { may read, build }` beside it.
- For a type that holds no priorities, write `pub Key is priorities.Opaque`. It's then copied without a look inside, so any priority that it does hold is missed. If the type is someone else's, declare a `distinct` type for it first.
- Use a List in place of a slice or a Deque, and Text in place of Str inside a Map or a Set.
- A Map's key has to print, since paths show it. Put one that doesn't, such as `[u8; 6]` or an optional, in a `data` record.

Only what the record holds is checked. A `table`'s columns belong to its type, so **a `Priority` column isn't found**, and nothing warns of that. To check one, pass its values, as in `check(Irq.all.map(irq => irq.priority), 4)`.

## What's proved
For every value and width:
- A truncated priority keeps the top bits of the original, and the rest are clear.
- A priority that was lower than another is no higher after truncation, and truncating again changes nothing.
- In any list of fields, two are grouped exactly when their values differ and their truncated values are equal. A group lists only those fields' paths, and there's no group at eight bits.

The walk is proved for every value of one sample type, `Controller` in proved.stet, at every width. It has nested records, a tuple, a variant, an optional, lists, arrays, maps, sets, a Box, a Frozen and a distinct type. Its marks are on types, fields, collections and a record, which has two. The proofs compare the walk with a description of that type that's written by hand:
- The values that are found are just those of the marked fields, in order.
- If `check` succeeds, each of those is truncated in the record that it returns. Everything else is as it was, including the other fields of a list's items, a map's unmarked keys, and the order of entries.
- If `check` succeeds, a priority that was lower than another is still lower, or else one group lists both values.
- If `check` fails, one group lists both values of any two priorities that differ and land on one level.
- Whether it succeeds or fails, the collapses are just those of the fields that were found.
- `check` succeeds whenever there's a record that holds the truncated values. So it fails only if they break a rule, or make two keys equal.
- At eight bits, `check` succeeds, the record is unchanged and nothing is flagged.

For `Link`, a sample with two priorities and a rule on their order, it's also proved that a failure gives the right path and rule.

Your own types go through the same code, but aren't covered by those proofs. The proofs of the walk are about calls that return, and assume Stet's model of maps and sets, which leaves out their hash tables.

## What's only tested
- The walk of other types, such as one that holds itself, has private fields or is `Opaque`. Generated controllers are compared with a hand-written model.
- The text of each field's path, and of what's printed. Paths are compared with a hand-written model too, and no two fields share one, even with keys that print alike.
- Which path and rule a `BrokenRule` names, for any type but `Link`.
- That a mark's case doesn't matter, and that other messages aren't marks.
- Which types are passed over, which types and marks are refused, and that those stop a build.

Your types' own rules are checked at run time, as the truncated record is built. The exception is a claim that can't be run, such as one about every Int, which is left to your release's proofs.

A million priorities take about 0.4 seconds and 200 MB in a List, and 1 second and 260 MB in a Map. A check that fails costs about as much as one that succeeds. For a type that holds itself, time and memory grow with the square of its depth: 1,000 levels take about 40 MB, and 4,000 take 600 MB.
