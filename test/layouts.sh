#!/bin/sh
# Runs the built program on plants whose spacing changes steadily, which makes the free tree a chain.
# Each run takes a second or two. The limits allow for a slow machine.
set -eu

# Prints options for this many plants of one genome, with the one numbered i at an address.
plants() {
  awk "BEGIN { for (i = 0; i < $1; i++) printf \"--plant=%d:$2\\n\", $3 }"
}

host=1121307998d652f04112e4a0a4b8c8426010

timeout 20 "$PROGRAM" --size 300000000 $(plants 20000 $host '100 + i * (i + 1) / 2 + 18 * i') > thinning
grep -q '^History  *f1e9f44068d092fc  c242081cacc22a1c  cd2f6395cebd32f7$' thinning

timeout 20 "$PROGRAM" --size 300000000 $(plants 20000 $host '100 + i * (40001 - i) / 2 + 18 * i') > thickening
grep -q '^History  *a62578fee6a75c2c  8e01979c5f365ec9  26bd419995ac9fe0$' thickening

# This is the longest such chain that fits in a soup, and it's the planting alone that's timed.
timeout 10 "$PROGRAM" --size 1073741824 --instructions 0 --policy lowest \
  $(plants 46000 60 '100 + i * (92001 - i) / 2 + i') > longest
grep -q '^Free blocks  *46,001$' longest
