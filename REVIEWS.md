# Reviews

## 2027-01-07, after `spread_around`
One small bug was found, and it's a refusal. No call returned a wrong record or a wrong group.

### What was tried
All of it was from a separate program that adds the package.
- 4,000 random lists of up to 23 bounded and held priorities, at every width, against a model written in Python from the tickets. Every record, move and message matched.
- About 50 ways to write a bound, with constants of other types and modules, and with two limits on one side.
- Marks on private types of another module, on nested collections and on a claim. Rules on a variant, on a list and in a claim.
- Holding each path that's printed for keys with newlines, escapes and brackets, and for keys that are records, tuples, lists and durations.
- A million priorities in a List, a Map and a Set, with up to a million held paths, and a 16 MB image beside two priorities. Each took under a second.

### Bug: two kinds of bound are ignored, and README.md doesn't list them
README.md says that a rule that compares one priority with constants is a bound, that a `const` made of arithmetic is fine, and which rules are exceptions. The last ticket allows exceptions, as long as README.md keeps that list. These two aren't bounds, and the list doesn't tell a reader so.

    const top: u8 = ~0x0f
    data Pair { low: Priority, high: Priority where it < top }

Spreading `Pair { low: 0xe0, high: 0xe8 }` at four bits should give 0xd0 and 0xe0, as it does if `top` is written `0xff ^ 0x0f`. It fails with "once it's spread, high breaks its rule `it < top`". A constant made with `+%` is ignored too.

    type Bus = distinct Priority
    data Board { adc: Bus where it >= Bus(0x50), spi: Priority, usb: Priority }

Spreading `Board { adc: Bus(0x50), spi: 0x54, usb: 0x58 }` at four bits should give 0x50, 0x60 and 0x70, as it does for `adc: Priority where it >= u8(0x50)`. It fails with "once it's spread, adc breaks its rule `it >= Bus(0x50)`". A `const` of type `Bus` is ignored too, and a bare number doesn't compile there.

### For the owner to decide
1. **An array of differently marked fields loses its marks, with no warning.** Say `a` is a `Priority` of 0x41, and `c` is a `u8 where it < 0xf0, "priority"` of 0x42. Then `check([board.a, board.c], 4)` succeeds, truncates neither and lists no group, because Stet makes that an array of plain bytes. A tuple of them is checked. README.md doesn't warn of this.
2. **A `table`'s `Priority` column is missed, with no warning,** as is a priority in an `Opaque` type. Two listed rows of 0x41 and 0x42 pass at four bits. README.md warns of both, and an earlier ticket accepts them.
3. **Holding two values that truncate to one level fails,** though the ticket says that holding every field gives the check's record. That's the open question in NOTES.md. The failure names both fields, and no order is lost.
4. **A rule's own function can panic on truncated values.** With `where gap(rx, tx) < 40`, where `gap` returns the u8 `tx - rx - 1`, checking 8 and 9 at four bits stops the program with an overflow in `gap`. Such arithmetic written in the `where` itself gives a `BrokenRule`.
5. **A rule that's wrapped over two lines prints on two,** and Stet's formatter wraps long ones. So a caller can't take every line of a `BrokenRule` after the first for a group.
6. **Depth can cost more than README.md's figure.** A type that holds itself through a Map took 1 GB at 4,000 levels, where README.md says 600 MB.

## 2027-01-07, a second look
Three bugs were found: a panic, a slow case and a refusal. No call returned a wrong record or a wrong group for a value whose type still had its marks, but see the first item for the owner.

### What was tried
All of it was from a separate program that adds the package.
- About 60 ways for a value to reach a call: locals, `var`s, constants, inferred generics, sorted and mapped lists, decoded JSON, and another module's fields and results.
- Marks on generic records and on what isn't a byte, chained rules, and rules that differ only in their messages. Map keys that are Chars, moments, variants or 3,000 bytes long.
- A caller's release: with `must not panic`, with claims that can't be run, with a claim that relies on `check`, and with a spread in a `const`.
- A record of 480 fields, arrays of 16 MB inside records, values that share a Frozen, and deep chains of small and of large records.

### Bug 1: a chain of large records runs out of stack
NOTES.md says that there's no limit on a record's depth, and README.md gives time and memory as its only costs.

    data Dma { buffer: [u8; 65536], priority: Priority, next: Box<Dma>? }

    var chain = Dma { buffer: [0; 65536], priority: 0x40, next: none }
    for _ in 1..600 { chain = Dma { buffer: [0; 65536], priority: 0x40, next: Box.of(chain) } }

`check(chain, 4)` should return the chain unchanged, with no groups. It stops the program with "stopped: Depth", in a release too. A chain of 400 is checked, and `find_fields` finds all 600. The caller can copy and compare a chain of 5,000. `spread` stops in the same way on a chain of 1,000. With buffers of 4 KB, `check` gets through 6,000 and stops on 8,000.

### Bug 2: a shared Frozen is paid for once for each value that shares it

    data Channel { wave: Frozen<List<u8>>, priority: Priority }

    wave = Frozen.of(List.filled(1_000_000, u8(3)))
    channels = List.filled_by(2000, i => Channel { wave, priority: u8(i % 4) })

That's about 1 MB, with 2,000 priorities and none in the wave, so `check(channels, 4)` should take well under a second. It gives the right group, but takes 109 seconds and 2 GB. With 1,000 channels it takes 49 seconds and 1 GB, or under 0.01 seconds and 2 MB if the wave is a distinct `Opaque` type. README.md says that the walk goes through a Frozen, and warns of no such cost.

### Bug 3: a bound on a record's size parameter is ignored, and README.md doesn't list it
This is of the same kind as the last review's bug.

    data Kernel<ceiling> { adc: Priority where it >= ceiling, spi: Priority, usb: Priority }

Spreading `Kernel<0x50> { adc: 0x50, spi: 0x54, usb: 0x58 }` at four bits should give 0x50, 0x60 and 0x70, as it does if the limit is a `const`. It fails with "once it's spread, adc breaks its rule `it >= ceiling`". A character, as in `it >= 'A'`, is ignored too.

### For the owner to decide
1. **A `var` with no written type can lose its marks, with no warning.** This is wider than the last review's first item, and it defeats that item's way round, a tuple. Stet infers a type without the marks, so each of these passes at four bits, with nothing truncated and no group, though the values are 0x41 and 0x42. Writing the `var`'s type keeps the marks, and so does a `var` of a whole record. README.md doesn't warn of this.
   - `var pair = (board.a, board.b)`, where both fields are `Priority`.
   - `var channels = copy board.channels`, whose type is `List<u8> where it.size <= 4, "priority"`.
   - With no `var`, `Pair { x: board.a, y: board.h }`, for `data Pair<T> { x: T, y: T }`, where `h` is a `Priority where it >= 0x20`.
2. **A claim that can't be run blocks a caller's release, even if it names no priority.** With `claim @used == total(@stacks)`, where `total` is a recursive spec function, the line `T is Config { may read, build }` makes the release prove that claim of any field values, which it can't. README.md only says that such a claim is left to the release's proofs. A plain `stet build` doesn't test one, so there `check` can return a record that breaks it.
3. **A limit that's joined by `and` to a rule that isn't one is no bound.** `adc: Priority where it >= 0x50 and it != 0x80` fails as bug 3 does. A field's own `where` can have only one condition, so that's the natural way to write it.
