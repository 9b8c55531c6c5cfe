#!/bin/sh
# A configuration whose type has no place for a priority would pass every check, so it has to stop
# the caller's build.
set -e
. test/shared/caller.sh

# Prints a program that declares $1, and runs $2 with a `board` at hand.
program() {
  cat <<END
import acme/priorities { Priority }

data Board { a: Priority, b: Priority, c: u8 where it < 0xf0, "priority" }
$1

fn run(board: Board) {
  _ = board
  $2
}

fn main() { run(Board { a: 0x41, b: 0x42, c: 0x42 }) }
END
}

expect_no_priority() {
  expect_refusal "$(program "$1" "$2")" 'has no priority. Check its marks, and write the type out'
}

for call in 'check(@, 4)' 'spread(@, 4)' 'spread_around(@, 4, [])' 'find_fields(@)'; do
  start="_ = priorities.${call%@*}" end=${call#*@}
  expect_no_priority '' "$start[board.a, board.c]$end"
  expect_no_priority '' "var pair = (board.a, board.b)
  ${start}pair$end"
  expect_no_priority 'data Typo { a: u8 where it < 0xf0, "priorty", b: u8 } where b < 0xf0, "priorty"' \
    "${start}Typo { a: 0x41, b: 0x42 }$end"
  expect_no_priority 'table Irq | priority: Priority { uart | 0x41; spi | 0x42 }
data Enabled { irqs: List<Irq> }' "${start}Enabled { irqs: [:uart, :spi] }$end"
  expect_no_priority 'data Chain { byte: u8, next: Box<Chain>? }' \
    "${start}Chain { byte: 0x41, next: none }$end"
done

# A call that's added later has to be tried above too.
taking=$(sed -n 's/^pub fn \([a-z_]*\)[<(].*Config.*/\1/p' "$package"/priorities.stet "$package"/parts/*)
test "$(echo $taking)" = "check spread spread_around find_fields"

# Each of these has one byte, X, in a different spot. Whether it builds depends on X's mark alone.
shapes='data Holder<T> { id: u8, held: T }
type Either<T> = plain(u8) | held(u8, T)
data Chain<T> { next: Box<Chain<T>>?, held: T }
data Ping<T> { pong: List<Pong<T>> }
type Pong<T> = ping(Ping<T>) | held(T)
type Named = distinct X
type Short = List<X> where it.size < 9
data Sealed { level: Priority }
Sealed is priorities.Opaque'

for shape in X 'X?' 'List<X>' '[X; 2]' 'Set<X>' 'Map<X, u8>' 'Map<u8, X>' 'Box<X>' 'Frozen<X>' \
  '(u8, X)' Named Short 'Holder<X>' 'Either<X>' 'Chain<X>' 'Ping<X>' '(Sealed, X)' \
  '(Chain<u8>, Chain<X>)' '(Pong<u8>, Ping<X>)' 'Holder<Holder<X>>'; do
  passing="_ = priorities.check(List<$shape>(), 4)"
  expect_no_priority "type X = u8 where it < 0xf0
$shapes" "$passing"
  expect_to_build "$(program "type X = u8 where it < 0xf0, \"priority\"
$shapes" "$passing")"
done
