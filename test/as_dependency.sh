#!/bin/sh
# Adds the package to a new program, and runs a million priorities through a check, a spread and a
# spread around held fields that succeed, and ones that fail. Adding a package checks its guards for
# any types, which its own build doesn't.
set -e
. test/shared/caller.sh

cat > src/main.stet <<'END'
import acme/priorities { Priority }

data Task { stack_words: u8, priority: Priority }
data Controller { tasks: List<Task>, vectors: Map<Text, Priority>, reserved: Set<Priority> }

fn main() {
  tasks = List.filled_by(1_000_000, i => Task { stack_words: 1, priority: u8(i % 256) })
  report = priorities.check(Controller { tasks, vectors: Map(), reserved: Set() }, 4)
  flagged = report.collapses.sum(group => group.priorities.sum(priority => priority.paths.size))
  Console.print("{report.collapses.size} {flagged} {report.truncated.tasks[255].priority}")

  reserved = Set<Priority>.of([0x31, 0x32])
  _ = priorities.check(Controller { tasks, vectors: Map(), reserved }, 4) catch broken {
    listed = broken.collapses.sum(group => group.priorities.sum(priority => priority.paths.size))
    Console.print("{broken.path} {listed} {"{broken}".lines().size}")
  }

  // All 256 values are in use, so they only fit in eight bits.
  full = Controller { tasks, vectors: Map(), reserved }
  Console.print("{priorities.spread(full, 8).moves.size}")
  _ = priorities.spread(full, 7) catch failure { Console.print("{failure}") }

  // These take every level of seven bits, and all but the lowest have to move.
  packed = List.filled_by(1_000_000, i => Task { stack_words: 1, priority: u8(i % 128) })
  result = priorities.spread(Controller { tasks: packed, vectors: Map(), reserved }, 7)
  moved = result.moves.sum(move => move.paths.size)
  Console.print("{result.moves.size} {moved} {result.spread.tasks[127].priority}")

  // The last thousand are held on 0x40, so all the others have to move down.
  kernel = List.filled(999_000, Task { stack_words: 1, priority: 0x40 })
  stack = List.filled(1_000, Task { stack_words: 1, priority: 0x48 })
  radio = Controller { tasks: kernel + stack, vectors: Map(), reserved: Set() }
  var paths = List.filled_by(1_000, i => "tasks[{999_000 + i}].priority")
  around = priorities.spread_around(radio, 4, paths)
  gave_way = around.moves.sum(move => move.paths.size)
  after = around.spread.tasks
  Console.print("{gave_way} {after[0].priority} {after[999_999].priority}")

  paths.push("tasks[1000000].priority")
  _ = priorities.spread_around(radio, 4, paths) catch failure { Console.print("{failure}") }
}
END
stet build
test "$(tmp/main)" = "16 1000000 240
reserved 1000002 17
0
a width of 7 has no room for 256 distinct priorities; the narrowest that has is 8
127 992189 254
999000 48 64
there's no priority at \`tasks[1000000].priority\`"
