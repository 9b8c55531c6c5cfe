#!/bin/sh
# A type whose priorities can't be checked has to stop the caller's build. priorities.tests calls the
# functions that refuse one, but only a real build shows that the walk asks them.
set -e
package=$PWD
app=$(mktemp -d)
trap 'rm -rf "$app"' EXIT
cd "$app"
cp "$package/package.stet" .
mkdir src
echo 'fn main() {}' > src/main.stet
stet add "$package" acme/priorities

# Checks a program that declares $1, and passes a `Settings` to the package.
check_with() {
  cat > src/main.stet <<END
import acme/priorities

$1

fn count(all: List<Settings>) -> Int { priorities.check(all, 4).collapses.size }

fn main() { Console.print("{count([])}") }
END
  stet check > printed 2>&1
}

# Some of these types have no place for a priority either, which mustn't hide what's wrong with them.
expect_refusal() {
  if check_with "$1" || ! grep -qF "$2" printed || grep -q 'has no priority' printed; then
    echo "Expected \"$2\" for: $1"
    cat printed
    exit 1
  fi
}

check_with 'data Settings { level: u8 where it < 9, "priority" }' || { cat printed; exit 1; }

expect_refusal 'data Settings { level: u16 where it < 9, "priority" }' \
  'level is marked as a priority, so it has to be a u8'
expect_refusal 'data Settings { level: Int } where level < 9, "priority"' \
  'Settings.level is marked as a priority, so it has to be a u8'
expect_refusal 'data Settings { low: u8, high: u8 } where low < high, "priority"' \
  'has to be a range for one field'
expect_refusal 'data Settings { level: priorities.Priority, total: Int = 0 }
Settings is priorities.Config { skip total }' \
  'Settings skips total, whose value would be lost'
expect_refusal 'data Settings { levels: [priorities.Priority] }' \
  'or a type that holds no priorities `T is priorities.Opaque`'
expect_refusal 'data Settings { levels: Deque<priorities.Priority> }' \
  'or a type that holds no priorities `T is priorities.Opaque`'
expect_refusal 'data Settings { levels: Map<[u8; 6], priorities.Priority> }' 'It has to be Shown'

# README.md's way round a key that doesn't print.
check_with 'data Mac { bytes: [u8; 6] }
data Settings { levels: Map<Mac, priorities.Priority> }' || { cat printed; exit 1; }

# A caller's line can't talk the walk into accepting a mark that it would then ignore.
expect_refusal 'data Uart { level: u8 }
Uart is priorities.Config { can_be_marked = true }
data Settings { uart: Uart where it.level < 9, "priority" }' \
  'This member is `internal`'
