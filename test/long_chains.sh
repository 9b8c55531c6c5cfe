#!/bin/sh
# Runs long chains of large records through a built program. A test can't, since it isn't optimized
# and takes more stack for each level.
set -e
. test/shared/caller.sh

cat > src/main.stet <<'END'
import acme/priorities { Config, Priority, check, find_fields, spread, spread_around }

type Buffer = [u8; 65_536]

// `before` has priorities of 0x48, and `after` is the same with 0x40.
fn show<T: Config + Equal>(before: T, after: T) {
  fields = find_fields(before)
  report = check(before, 4)
  is_right = report.truncated == after
    and report.collapses.is_empty()
    and spread(before, 4).spread == after
    and spread_around(before, 4, [fields[0].path]).spread == after
  Console.print("{fields.size} {is_right}")
}

fn buffer_for(at: Int) -> Buffer { [u8.wrap(at); 65_536] }

data Dma { buffer: Buffer, priority: Priority, next: Box<Dma>? }

fn dma(length: Int, priority: Priority) -> Dma {
  var chain = Dma { buffer: buffer_for(0), priority, next: none }
  for at in 1..length { chain = Dma { buffer: buffer_for(at), priority, next: Box.of(chain) } }
  chain
}

// The buffer is in a section, which comes after the link.
data Section { buffer: Buffer, priority: Priority }
data Ruled { next: Frozen<Ruled>?, section: Section } where section.priority > 0

fn ruled(length: Int, priority: Priority) -> Ruled {
  var chain = Ruled { next: none, section: Section { buffer: buffer_for(0), priority } }
  for at in 1..length {
    chain = Ruled { next: Frozen.of(chain), section: Section { buffer: buffer_for(at), priority } }
  }

  chain
}

type Cases = end | link(Buffer, Priority, Box<Cases>)

fn cases(length: Int, priority: Priority) -> Cases {
  var chain = Cases.end
  for at in 0..length { chain = Cases.link(buffer_for(at), priority, Box.of(chain)) }
  chain
}

fn main() {
  show(dma(400, 0x48), dma(400, 0x40))
  show(dma(600, 0x48), dma(600, 0x40))

  // These fill nine tenths of the stack, so they only fit if a level holds its record just once.
  show(dma(920, 0x48), dma(920, 0x40))
  show(ruled(920, 0x48), ruled(920, 0x40))
  show(cases(920, 0x48), cases(920, 0x40))
}
END
stet build
printed=$(tmp/main)
test "$printed" = "400 true
600 true
920 true
920 true
920 true"
