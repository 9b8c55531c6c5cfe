#!/bin/sh
# A type whose priorities can't be checked has to stop the caller's build. priorities.tests calls the
# functions that refuse one, but only a real build shows that the walk asks them.
set -e
. test/shared/caller.sh

# Prints a program that declares $1, and passes a `Settings` to the package.
program() {
  cat <<END
import acme/priorities

$1

fn count(all: List<Settings>) -> Int { priorities.check(all, 4).collapses.size }

fn main() { Console.print("{count([])}") }
END
}

expect_to_build "$(program 'data Settings { level: u8 where it < 9, "priority" }')"

expect_refusal "$(program 'data Settings { level: u16 where it < 9, "priority" }')" \
  'level is marked as a priority, so it has to be a u8'
expect_refusal "$(program 'data Settings { level: Int } where level < 9, "priority"')" \
  'Settings.level is marked as a priority, so it has to be a u8'
expect_refusal "$(program 'data Settings { low: u8, high: u8 } where low < high, "priority"')" \
  'has to be a range for one field'
expect_refusal "$(program 'data Settings { level: priorities.Priority, total: Int = 0 }
Settings is priorities.Config { skip total }')" \
  'Settings skips total, whose value would be lost'
expect_refusal "$(program 'data Settings { levels: [priorities.Priority] }')" \
  'or a type that holds no priorities `T is priorities.Opaque`'
expect_refusal "$(program 'data Settings { levels: Deque<priorities.Priority> }')" \
  'or a type that holds no priorities `T is priorities.Opaque`'
expect_refusal "$(program 'data Settings { levels: Map<[u8; 6], priorities.Priority> }')" \
  'It has to be Shown'

# README.md's way round a key that doesn't print.
expect_to_build "$(program 'data Mac { bytes: [u8; 6] }
data Settings { levels: Map<Mac, priorities.Priority> }')"

# A caller's line can't talk the walk into accepting a mark that it would then ignore.
expect_refusal "$(program 'data Uart { level: u8 }
Uart is priorities.Config { can_be_marked = true }
data Settings { uart: Uart where it.level < 9, "priority" }')" \
  'This member is `internal`'
