# Reviews

## 2027-01-07, after `spread_around`
One small bug was found, and it's a refusal. No call returned a wrong record or a wrong group.

### What was tried
All of it was from a separate program that adds the package.
- 4,000 random lists of up to 23 bounded and held priorities, at every width, against a model written in Python from the tickets. Every record, move and message matched.
- About 50 ways to write a bound, with constants of other types and modules, and with two limits on one side.
- Marks on private types of another module, on nested collections and on a claim. Rules on a variant, on a list and in a claim.
- Holding each path that's printed for keys with newlines, escapes and brackets, and for keys that are records, tuples, lists and durations.
- A million priorities in a List, a Map and a Set, with up to a million held paths, and a 16 MB image beside two priorities. Each took under a second.

### Bug: two kinds of bound are ignored, and README.md doesn't list them
README.md says that a rule that compares one priority with constants is a bound, that a `const` made of arithmetic is fine, and which rules are exceptions. The last ticket allows exceptions, as long as README.md keeps that list. These two aren't bounds, and the list doesn't tell a reader so.

    const top: u8 = ~0x0f
    data Pair { low: Priority, high: Priority where it < top }

Spreading `Pair { low: 0xe0, high: 0xe8 }` at four bits should give 0xd0 and 0xe0, as it does if `top` is written `0xff ^ 0x0f`. It fails with "once it's spread, high breaks its rule `it < top`". A constant made with `+%` is ignored too.

    type Bus = distinct Priority
    data Board { adc: Bus where it >= Bus(0x50), spi: Priority, usb: Priority }

Spreading `Board { adc: Bus(0x50), spi: 0x54, usb: 0x58 }` at four bits should give 0x50, 0x60 and 0x70, as it does for `adc: Priority where it >= u8(0x50)`. It fails with "once it's spread, adc breaks its rule `it >= Bus(0x50)`". A `const` of type `Bus` is ignored too, and a bare number doesn't compile there.

### For the owner to decide
1. **An array of differently marked fields loses its marks, with no warning.** Say `a` is a `Priority` of 0x41, and `c` is a `u8 where it < 0xf0, "priority"` of 0x42. Then `check([board.a, board.c], 4)` succeeds, truncates neither and lists no group, because Stet makes that an array of plain bytes. A tuple of them is checked. README.md doesn't warn of this.
2. **A `table`'s `Priority` column is missed, with no warning,** as is a priority in an `Opaque` type. Two listed rows of 0x41 and 0x42 pass at four bits. README.md warns of both, and an earlier ticket accepts them.
3. **Holding two values that truncate to one level fails,** though the ticket says that holding every field gives the check's record. That's the open question in NOTES.md. The failure names both fields, and no order is lost.
4. **A rule's own function can panic on truncated values.** With `where gap(rx, tx) < 40`, where `gap` returns the u8 `tx - rx - 1`, checking 8 and 9 at four bits stops the program with an overflow in `gap`. Such arithmetic written in the `where` itself gives a `BrokenRule`.
5. **A rule that's wrapped over two lines prints on two,** and Stet's formatter wraps long ones. So a caller can't take every line of a `BrokenRule` after the first for a group.
6. **Depth can cost more than README.md's figure.** A type that holds itself through a Map took 1 GB at 4,000 levels, where README.md says 600 MB.
