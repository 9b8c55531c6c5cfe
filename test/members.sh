#!/bin/sh
# A caller's line may give any member of Config that isn't `internal`, and the proofs don't cover
# what it gives. So each member that runs has to be internal, including one that's added later.
set -e
members=$(sed -n '/^pub trait Config/,/^}/p' parts/walk.stet | grep '^  [a-z]' | grep -v '^  else ')
if echo "$members" | grep -Ev '^  (internal|spec) '; then
  echo "A caller could replace those members of Config. Make them internal."
  exit 1
fi
