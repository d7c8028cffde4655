#!/bin/sh
# Runs the built program on plants whose spacing changes steadily, which makes the free tree a chain.
# Each run takes a second or two. The limits allow for a slow machine.
set -eu

# Prints options for this many plants of one genome, with the one numbered i at an address.
plants() {
  awk "BEGIN { for (i = 0; i < $1; i++) printf \"--plant=%d:$2\\n\", $3 }"
}

host=1121307998d652f04112e4a0a4b8c8426010

timeout 20 "$PROGRAM" --size 300000000 $(plants 20000 $host '100 + i * (i + 1) / 2 + 18 * i') > thinning
grep -q '^History  *f1e9f44068d092fc  c242081cacc22a1c  cd2f6395cebd32f7$' thinning

timeout 20 "$PROGRAM" --size 300000000 $(plants 20000 $host '100 + i * (40001 - i) / 2 + 18 * i') > thickening
grep -q '^History  *a62578fee6a75c2c  8e01979c5f365ec9  26bd419995ac9fe0$' thickening

# This chain is nearly twice as long, and it's the planting alone that's timed.
timeout 8 "$PROGRAM" --size 650000000 --instructions 0 --policy lowest \
  $(plants 36000 60606060 '100 + i * (72001 - i) / 2 + 4 * i') > longer
grep -q '^Free blocks  *36,001$' longer
