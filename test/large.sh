#!/bin/sh
# Runs the built program on soups far larger than the default.
set -eu

"$PROGRAM" --size 1073741824 --policy nearest --instructions 10000000 > largest
grep -q '^Free bytes  *1,07' largest

# This has over ten thousand free blocks, and is large enough for the tree to be scouted. The
# histories are those that it had with a plain processor and no index beside the tree.
"$PROGRAM" --size 1048576 --instructions 200000000 > crowded
grep -q '^History  *9bc62face7f60544  8025a6f573b5394f  d4ebd7c5cabaa82d$' crowded
