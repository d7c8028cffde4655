#!/bin/sh
# Runs the built program on soups far larger than the default.
set -eu

"$PROGRAM" --size 1073741824 --policy nearest --instructions 10000000 > largest
grep -q '^Free bytes  *1,07' largest

# This has over ten thousand free blocks. The history is the one that `tightest` had when it walked
# the tree, with no index by size.
"$PROGRAM" --size 1048576 --policy tightest --instructions 200000000 > crowded
grep -q '^History  *d4ebd7c5cabaa82d$' crowded
