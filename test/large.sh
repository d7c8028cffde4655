#!/bin/sh
# Runs the built program on soups far larger than the default.
set -eu

"$PROGRAM" --size 1073741824 --policy nearest --instructions 10000000 > largest
grep -q '^Free bytes  *1,07' largest

# This has over ten thousand free blocks, and is large enough for the tree to be scouted. The
# histories are those that it had with a plain processor and no index beside the tree.
"$PROGRAM" --size 1048576 --instructions 200000000 > crowded
grep -q '^History  *9bc62face7f60544  8025a6f573b5394f  d4ebd7c5cabaa82d$' crowded

# A plant can have the last address of the largest soup.
"$PROGRAM" --size 1073741824 --policy tightest --instructions 100000 --plant 1073741823:60 > last
grep -q '^Planted at 1073741823, of size 1: 60$' last

# These plants take half of a usual command line, and each leaves a free block of one byte.
plants=$(awk 'BEGIN { for (at = 80027; at > 28; at -= 2) print "--plant=" at ":60" }')
timeout 30 "$PROGRAM" --instructions 0 $plants > sown
grep -q '^Free blocks  *40,001  *40,001  *40,001$' sown
timeout 30 "$PROGRAM" $plants > grown
test "$(grep -c '^Planted at' grown)" = 40000
