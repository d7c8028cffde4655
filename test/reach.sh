#!/bin/sh
# Runs the built program with a reach as long as the soup.
# Each run takes a second or so at most. The limits allow for a slow machine.
set -eu

timeout 15 "$PROGRAM" --size 1073741824 --reach 1073741824 > largest
grep -q '^History  *ed09ac19243b6c7d  f083700c156dc2ce  f083700c156dc2ce$' largest

# This creature does little but call a mark that's nowhere.
timeout 10 "$PROGRAM" --reach 131072 --ancestor 50505050505050505050505060 --instructions 2000000 > lost
grep -q '^Births  *0  *0  *0$' lost

# This soup is full, so its marks keep coming and going.
timeout 30 "$PROGRAM" --reach 131072 > crowded
grep -q '^History  *d666e185e27546c6  fafeeeb3ff32d176  f1986a8599401539$' crowded
