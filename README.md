# priorities

A chip implements only the top few bits of each eight-bit priority, so values that differ on paper can land on one level. This Stet package shows you that before you flash. It takes a configuration record of your own type, and a width, which is how many bits the chip implements, from 0 to 8.

- `check` truncates every priority to that width, and lists the ones that collapsed together.
- `spread` moves the priorities apart, so that none collapse.
- `spread_around` does the same, but holds still the ones that aren't yours to move.

## Running a check
Add the package to your program, where DIR is this folder:

    stet add DIR acme/priorities

Mark each priority by giving it the type `Priority`, which is a `u8`. The package finds those fields however deeply they're nested, and leaves everything else alone. To try any program on this page, save it as src/main.stet and run `stet run`.

```stet
import acme/priorities { Priority }

data Uart { baud: u32, priority: Priority }
data Task { name: Str, priority: Priority }
data Controller { overcurrent: Priority, uart: Uart, tasks: List<Task> }

fn main() {
  controller = Controller {
    overcurrent: 0x00,
    uart: Uart { baud: 115_200, priority: 0x48 },
    tasks: [Task { name: "motor", priority: 0x10 }, Task { name: "log", priority: 0xe0 }],
  }

  report = priorities.check(controller, 3)
  for collapse in report.collapses { Console.print("{collapse}") }
  Console.print("The UART's priority becomes 0x{report.truncated.uart.priority.hex(2)}.")
}
```

That's demo/main.stet, and it prints:

    0x00 (overcurrent) and 0x10 (tasks[0].priority) collapse into 0x00
    The UART's priority becomes 0x40.

The report has the `truncated` record and its `collapses`. A collapse has a `level` and two or more distinct `priorities`, each with its original `value` and the `paths` of the fields that hold it.

Three smaller calls do the check's steps one at a time. `find_fields(config)` returns the `path` and `value` of every priority field, `find_collapses(fields, width)` returns the collapses among those fields, and `truncate(priority, width)` truncates one value.

**A priority that isn't found isn't checked.** That can happen inside an `Opaque` type, in a table's column, or where Stet infers a type without its marks, as [Marking priorities](#marking-priorities) explains. So when you first use the package, look at what `find_fields` returns.

### When a rule breaks
`check` fails with `BrokenRule` if truncation breaks one of your types' own rules, such as `where receive < send`, or makes two keys of a Map or a Set equal. The failure has the `path` and the `rule`, and the same `collapses` that a success would: every group in the configuration, whether or not it has to do with that rule. The list is empty if nothing collapsed.

```stet
import acme/priorities { Priority }

data Link { receive: Priority, send: Priority } where receive < send
data Board { overcurrent: Priority, pwm: Priority, uart: Link }

fn main() -> u8 {
  board = Board { overcurrent: 0x00, pwm: 0x08, uart: Link { receive: 0x40, send: 0x48 } }
  _ = priorities.check(board, 4) catch broken {
    Console.print("{broken}")
    return 1
  }

  0
}
```

That's demo/broken_rule.stet, and it prints:

    once it's truncated, uart breaks its rule `receive < send`
    0x00 (overcurrent) and 0x08 (pwm) collapse into 0x00
    0x40 (uart.receive) and 0x48 (uart.send) collapse into 0x40

A rule that's wrapped in the source prints on one line, here and in a spread's failure. The `rule` itself stays as it's written.

Catch the failure and print it, as that does. If it's logged, or ends `main`, Stet puts it on one line and cuts it at 1,000 bytes. To match it by a pattern, name all three fields or end with `..`, as in `BrokenRule { path, rule, .. }`.

## Running a spread
`spread` gives each distinct priority a level of its own, so that lower stays lower and equal stays equal. It keeps each within its *bounds*, which are rules such as `where it > 0` that compare one priority with fixed numbers. Of the placings that do all that, it takes the one with the fewest steps in all from where truncation would put the values, counting each value once. A tie goes to the placing that's higher at the lowest value where they differ.

```stet
import acme/priorities { Priority, Width }

data Link { receive: Priority, send: Priority } where receive < send
data Board { overcurrent: Priority where it == 0x00, pwm: Priority, uart: Link, tick: Priority }

fn show(board: Board, width: Width) {
  result = priorities.spread(board, width) catch failure {
    Console.print("{failure}")
    return
  }

  for move in result.moves { Console.print("{move}") }
  Console.print("The tick's priority becomes 0x{result.spread.tick.hex(2)}.")
}

fn main() {
  uart = Link { receive: 0x40, send: 0x48 }
  board = Board { overcurrent: 0x00, pwm: 0x08, uart, tick: 0xff }
  show(board, 4)
  show(board, 2)
}
```

That's demo/spread.stet, and it prints:

    0x08 (pwm) moves to 0x10
    0x48 (uart.send) moves to 0x50
    The tick's priority becomes 0xf0.
    a width of 2 has no room for 5 distinct priorities; the narrowest that has is 3

The result has the `spread` record and its `moves`. A move has the `value` as it was written, the `paths` of the fields that hold it, and its `level`. Moves go from the lowest value up. A value that's only truncated, as `tick` is, isn't a move.

A spread can fail in three ways.

| It fails with | When | What it has |
|-|-|-|
| `TooMany` | There are more distinct values than levels. | It has the `width`, their `count`, and the `narrowest` width that has a placing, bounds included. |
| `Crowded` | There are levels enough, but the bounds allow no placing. | It has the `width`, the shortest run of neighboring `priorities` that has no placing by itself, and the `narrowest` width for the whole configuration. |
| `BrokenBySpread` | The chosen placing breaks a rule that [isn't a bound](#which-rules-are-bounds). No other placing is tried. | It has the `path` and the `rule`, which are picked as the check's are. |

### Holding some still
Some priorities aren't yours to move, such as those that a radio stack or a bootloader sets. `spread_around` takes their paths, written as the check prints them, in any order and with any repeats. A held field is only truncated, and is never a move. The others give way, with the same bounds, steps and ties as in `spread`.

```stet
import acme/priorities { Priority }

data Uart { receive: Priority, send: Priority }
data Board { timer: Priority, uart: Uart, radio: Priority, tick: Priority }

fn show(board: Board, held: [Str]) {
  result = priorities.spread_around(board, 4, held) catch failure {
    Console.print("{failure}")
    return
  }

  for move in result.moves { Console.print("{move}") }
  Console.print("The radio's priority is 0x{result.spread.radio.hex(2)}.")
}

fn main() {
  board = Board { timer: 0x40, uart: Uart { receive: 0x50, send: 0x58 }, radio: 0x60, tick: 0xff }
  show(board, ["radio"])
  show(board, ["uart.receive", "uart.send"])
  show(board, ["uart"])
}
```

That's demo/hold.stet, and it prints:

    0x40 (timer) moves to 0x30
    0x50 (uart.receive) moves to 0x40
    The radio's priority is 0x60.
    a width of 4 has no room for 0x50 (uart.receive) and 0x58 (uart.send); the narrowest that has is 5
    there's no priority at `uart`

Each path names one priority field, as in `uart.send` or `tasks["ble"]`. If one doesn't, the call fails with `NoSuchPriority`, which has the first such `path` and comes before any other failure.

The other three failures are as for `spread`. Held values count among the distinct ones, and may be in a crowded run. For the narrowest width, a held field is wherever that width truncates it. Holding never gives up an order, so there's no room for two held values that truncate to one level.

## What's proved
These are proved for every value and width:
- A truncated priority keeps the top bits of the original, and the rest are clear.
- A priority that was lower than another is no higher after truncation, and truncating again changes nothing.
- In any list of fields, two are grouped exactly when their values differ and their truncated values are equal. A group lists only those fields' paths, and there's no group at eight bits.

The search for a placing is proved by itself, at every width, for any distinct values, bounds and holds that it's given:
- The placing that it picks keeps their order, their bounds and their holds, has the fewest steps, and wins any tie. It finds none only if none exists.
- The run that it picks as crowded has no placing, and is the shortest and then the lowest such run.
- The width that it calls narrowest has a placing, as long as eight bits do, and no narrower one has.

The calls that take a configuration are proved for every value of one sample type, `Controller` in proved.stet, at every width. Your own types go through the same code, but aren't covered by these proofs. The sample has nested records, a tuple, a variant, an optional, lists, arrays, maps, sets, a Box, a Frozen and a distinct type, with marks on types, fields, collections and a record, and plain parts that are passed over. The proofs compare each call with a description of that type that's written by hand. They're about calls that return, and assume Stet's model of maps and sets, which leaves out their hash tables.

These are proved of `check`:
- The values that are found are just those of the marked fields, in order.
- If it succeeds, each of those is truncated in the record that it returns. Everything else is as it was, including the other fields of a list's items, a map's unmarked keys, and the order of entries.
- Whether it succeeds or fails, any two priorities that differ and land on one level are listed in one group, and no group is false.
- It fails only if the truncated values break a rule, or make two keys equal. For `Link`, a sample with two priorities and a rule on their order, it's also proved to name the right path and rule.
- At eight bits, it succeeds, the record is unchanged and nothing is flagged.

These are proved of both `spread` and `spread_around`:
- If it succeeds, any two priorities compare as they did, each is where its move says or else truncated, and everything else is as it was.
- Checking what it returns, at that width, succeeds, changes nothing and lists no groups.
- It reports no room only if there's no way to put the priorities on levels and keep their order, the record's rules and any holds. It never does at eight bits.

These are proved of `spread_around` alone:
- If it succeeds, each field at one of the paths is just where truncation puts it, and isn't a move.
- It fails with `NoSuchPriority` exactly when a path isn't one that `find_fields` gives, and names the first such.
- With no paths, it returns or fails just as `spread` does.

## What's only tested
- Only tests show that a spread succeeds when it should. No proof rules out a `BrokenBySpread` when no rule was broken.
- No proof says that a spread gives the search every bound, or returns the placing that the search picked. So for the whole call, the fewest steps and the ties are only tested, against a model that tries every placing.
- Tests cover which moves a spread lists and in what order, whether no room is `TooMany` or `Crowded`, and what those two and `BrokenBySpread` say.
- The walk of other types is only tested, such as one that holds itself, has private fields or is `Opaque`. Generated controllers are compared with a hand-written model.
- The text of each field's path is only tested, and so is whether a path holds the field that you meant. Paths are compared with a hand-written model too, and no two fields share one, even with keys that print alike.
- The text of what's printed is only tested. So are the path and rule that a `BrokenRule` names, for any type but `Link`.
- Tests show which forms of rule are bounds.
- Tests show that plain parts cost no more than a copy, and how long a chain can be.
- Tests show that a mark's case doesn't matter, and that other messages aren't marks.
- Tests show which types are passed over, which types and marks are refused, and that those stop a build. That includes a type with no place for a priority.

## Your types' own rules
Your types' rules aren't covered by those proofs. They're checked at run time, as the truncated or spread record is built. That calls for two cautions.

**A function that one of your rules calls is run on the truncated or spread values, and may panic on them.** Say that a record has `where gap(rx, tx) < 40`, and `gap` returns the `u8` `tx - rx - 1`. At four bits, 8 and 9 both become 0, so the check stops the program with an overflow in `gap`. Write such a function so that it has an answer for any values.

**A claim that can't be run isn't tested by a plain build, so a returned record may break it.** A claim about every Int is one of those, and so is one that calls a recursive spec function. It's left to your release's proofs, which have to show it for any values of the record's fields. So it may also block a release, even if it names no priority, as `claim @used == total(@stacks)` does if `total` is recursive. In that case, move the fields that it's about into a type of their own, and make that `Opaque`.

## Marking priorities
A field is a priority if it's a `u8` with a rule whose whole message is "priority", in any case. Any other message marks nothing, and isn't an error. So `Priority`, which is such a type, is the safest mark, since you can't misspell its message.

```stet
data Timer {
  overflow: Priority,
  compare: Priority where it >= 0x20,            // with a rule of your own
  capture: u8 where it < 0xf0, "priority",       // marked by the field's rule
  channels: List<u8> where it.size <= 4, "priority",  // every item is one
  update: u8,
} where update < 0xf0, "priority"                // marked by the record's rule, a range for one field
```

### Which types are searched
The package walks through records, tuples, variants, optionals, lists, arrays, maps, sets, Box and Frozen. It passes over the language's other numbers, text, paths, indexes and times, and any part whose type has no place for a priority. Anything that it can't look into stops your build, and so does a mark on what isn't a `u8`:

- For a record with private fields, write `pub Uart is priorities.Config { may read, build }` beside it.
- For a type that holds no priorities, write `pub Key is priorities.Opaque`. It's then copied without a look inside, so any priority that it does hold is missed. If the type is someone else's, declare a `distinct` type for it first.
- Use a List in place of a slice, a Deque or a Heap, and Text in place of Str inside a Map or a Set.
- A Map's key has to print, since paths show it. Put one that doesn't, such as `[u8; 6]` or an optional, in a `data` record.

Only what the record holds is checked. A `table`'s columns belong to its type, so **a `Priority` column isn't found**, and nothing warns of that if the configuration has other priorities. To check one, pass its values, as in `check(Irq.all.map(irq => irq.priority), 4)`.

### Keeping the marks
A mark is part of a type, and Stet can leave it out of a type that it infers. That happens in a `var`, and where values of differently marked types share an array or a type parameter. Writing the type keeps the marks, and so does passing a whole record, or a tuple that isn't in a `var`.

```stet
data Board { a: Priority, b: Priority, c: u8 where it < 0xf0, "priority" }
data Pair<T> { x: T, y: T }
```

| This loses its marks | This keeps them |
|-|-|
| `[board.a, board.c]` | `(board.a, board.c)`, or `levels: [Priority; 2] = [board.a, board.c]` |
| `var pair = (board.a, board.b)` | `var pair: (Priority, Priority) = (board.a, board.b)` |
| `Pair { x: board.a, y: board.c }` | `Pair<Priority> { x: board.a, y: board.c }` |

If a configuration's type has no place for a priority, `check`, `spread`, `spread_around` and `find_fields` stop your build, saying that it "has no priority". That goes by the whole type, and never the value. So an empty list of priorities is accepted, as are an optional that's none, a variant in another case, and a section with no priorities beside one that has some. What's inside an `Opaque` type or a table's column isn't a place.

**Losing only some of the marks isn't noticed.** `check((board.a, [board.b, board.c]), 4)` builds, and checks only `a`. The same goes for one misspelled mark among good ones. To see what's checked, look at what `find_fields` returns.

## Which rules are bounds
**A `where` condition is a bound just when all of it compares one priority with fixed numbers.**
- It has only `<`, `<=`, `==`, `>=` and `>`, chained or joined by `and`. Each has the priority alone on one side, as `it` or a field's name, and a fixed number on the other.
- A fixed number is an integer that's written out, or the size of a constant array or string. So is what's made from fixed numbers with `+ - * / % << >> & | ^`, `min`, `max`, `if` or a conversion such as `u8(…)`, and so is a `const` that's any of those. A character counts once it's made an integer.

So `it > 0`, `0x10 <= level < 0x80` and `it > 0 and it < 5 << 4` are bounds, and so is `it == 0x00`, which pins a priority. A bound may be on the priority's type, on a type beneath that, on its field, or on the record that has the field. It needn't be the mark. A value that several fields hold is kept within the bounds of them all.

Stet reports no other rule to a package as a range. Such a rule is still checked, but doesn't steer the placing, so the spread may fail with `BrokenBySpread`.

| This isn't a bound | This is |
|-|-|
| `it < top`, with `const top: u8 = ~0x0f` | The same, with `const top: u8 = 0xff ^ 0x0f` |
| `it >= least`, with `const least: u8 = 0x4f +% 1` | The same, with `0x4f + 1`, or `(0x4f + 1) % 0x100` if it may wrap |
| `it >= 'P'` | `it >= u8('P')` |
| A limit that comes from a function call, a record or an array's item | The number itself, or a `const` of it |
| A size parameter, as in `data Board<ceiling> { adc: Priority where it >= ceiling }` | A type parameter: `data Board<Level> { adc: Level }`, given `type Managed = Priority where it >= 0x50` |
| `adc: Bus where it >= Bus(0x50)`, with `type Bus = distinct Priority` | `adc: Bus`, with `type Bus = distinct Managed`. `Bus(0x50)` would only be fixed if `Bus` were a `distinct u8` |
| `adc: Priority where it >= 0x50 and it != 0x80` | The first of two conditions: `adc: Kernel`, with `type Kernel = Priority where it >= 0x50, it != 0x80` |
| `a > 0 and b > 0` | `a > 0, b > 0`, which is two bounds |
| `it is 1..=9` | `1 <= it <= 9` |
| `uart.priority > 0`, `level.value > 0`, or a type's `claim` | `it > 0`, on that priority's own field or type |

A rule such as `it != 0x50` or `receive < send` can't be made a bound, though a spread keeps every order anyway.

## Time, memory and depth
A million priorities take about 0.4 seconds and 200 MB in a List, and 1 second and 260 MB in a Map. A check that fails costs about as much as one that succeeds, and so does a spread, even with all 256 values in use. Holding a thousand paths adds about a tenth to a spread's time.

A part that has no place for a priority is only copied, and a Frozen one stays shared. So 2,000 channels that share a wave of a million plain bytes take under 0.01 seconds and 2 MB. A shared Frozen that does hold priorities is walked, copied and reported under each sharer's path, so give large plain data a Frozen of its own.

For a type that holds itself, depth is limited by both the stack and memory.

**The stack** is 64 MiB. Stet builds a record there before it goes into its Box, so a check or a spread needs room for every record in a chain at once, with its arrays. An unoptimized build needs two or three times that. Past the limit, the program stops with "Depth".

| Linked records, each with | The longest chain, measured |
|-|-|
| An array of 65,536 bytes, from `stet build` or `stet release` | 1,000 |
| The same, in `stet test` | 500 |
| The same, in `stet run` or `stet build --dev` | 300 |
| An array of 4,096 bytes, from `stet build` | 15,000 |

To get round that, keep the bytes in a List, a Box or a Frozen, which take almost no stack. A chain of 10,000 with Lists of 65,536 bytes is checked in a second. Or build with a larger `--stack`: 256 MiB holds 4,000 of the first kind.

**Memory and time** grow with the square of the depth, since each path spells out the whole way down. A List, an array or a Map also copies all that's below it at each level, plain bytes included.

| Linked through | 1,000 small records | 4,000 |
|-|-|-|
| A Box | 8 MB | 130 MB and 0.1 seconds |
| A List | 30 MB | 420 MB and 0.6 seconds |
| A Map | 70 MB | 1.1 GB and 2 to 4 seconds |

Those are for records with just a priority and a link called `next`, and other fields, names and keys change them. With 65,536 bytes in each record, a chain of 400 through a List takes 5 GB. So link large records through a Box, or keep their bytes in a Frozen. One flat List of the records has neither limit.
