#!/bin/sh
# Each program in README.md has to run as it's shown, and print the indented lines that follow it.
set -e
. test/shared/caller.sh

# This writes N.stet for each block of code, and N.expected for the output that's shown after it.
awk '
  /^```stet/ { n += 1; is_code = 1; next }
  /^```/ { is_code = 0; next }
  is_code { print > (n ".stet"); next }
  n && /^    / { print substr($0, 5) > (n ".expected") }
' "$package/README.md"

programs=$(grep -l '^fn main' *.stet)
for program in $programs; do
  cp "$program" src/main.stet
  stet build --dev

  # One of them shows a failure, and exits with 1.
  status=0
  tmp/main > printed || status=$?
  diff "${program%.stet}.expected" printed
  if grep -q 'return 1' "$program"; then test $status = 1; else test $status = 0; fi
done
