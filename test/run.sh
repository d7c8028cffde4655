#!/bin/sh
# Runs the built program at its full default size, in an empty folder.
set -eu

# Three runs of 50 million instructions take under a second. The limit allows for a slow machine.
timeout 30 "$PROGRAM" > first
timeout 30 "$PROGRAM" > second
cmp first second

# README.md shows this run. Its history changes only if the soup's rules do, on any machine.
grep -q '^History  *d166c6502d827765  52304dfc02d4c687  9958f8a6ce43cbd8$' first

tr -d , < first | awk '
  function fail(message) { print message; failed = 1 }
  /^Creatures +[0-9]/ { for (i = 2; i <= 4; i++) if ($i < 2000) fail("too few creatures: " $0); seen++ }
  /^Mean genome size/ { for (i = 4; i <= 6; i++) if ($i >= 26) fail("no evolution: " $0); seen++ }
  /^Occupied bytes/ { for (i = 3; i <= 5; i++) occupied[i] = $i }
  /^Free bytes/ { for (i = 3; i <= 5; i++) if (occupied[i] + $i != 131072) fail("lost bytes"); seen++ }
  END { exit failed || seen != 3 }
'

code=0
"$PROGRAM" --ancestor xy 2> err || code=$?
test "$code" = 2
grep -q -- --ancestor err

code=0
"$PROGRAM" --instructions 0 >&- 2> err || code=$?
test "$code" = 1
grep -q 'output was lost' err
