#!/bin/sh
# A failure prints its rule on one line, since a script may take each later line for a group. This
# isn't in tests/, where the formatter would unwrap these rules.
set -e
. test/shared/caller.sh

cat > src/main.stet <<'END'
import acme/priorities { BrokenBySpread, Priority }

data Link { receive: Priority, send: Priority, other: Priority }
  where receive < send
    and send < other

data Reserved { receive: Priority, send: Priority, other: Priority }
  where send != 0x50
    and receive < send

fn main() {
  _ = priorities.check(Link { receive: 0x40, send: 0x48, other: 0x80 }, 4) catch broken {
    Console.print("{broken}")
    Console.print("{broken.rule == "receive < send\n    and send < other"}")
  }

  reserved = Reserved { receive: 0x40, send: 0x48, other: 0x80 }
  _ = priorities.spread(reserved, 4) catch BrokenBySpread(broken) {
    Console.print("{broken}")
    Console.print("{broken.rule == "send != 0x50\n    and receive < send"}")
  }
}
END
stet build --dev
tmp/main > printed
diff - printed <<'END'
once it's truncated, the configuration breaks its rule `receive < send and send < other`
0x40 (receive) and 0x48 (send) collapse into 0x40
true
once it's spread, the configuration breaks its rule `send != 0x50 and receive < send`
true
END
