# Notes

## Open questions about the spec
None.

## Rules that must always hold
1. No two blocks overlap, whether they're free, a creature's body or an unborn child.
2. Free and occupied space add up to the whole soup.
3. Each child is placed where a plain scan of the free blocks would put it.
4. The same seed and policy give the same history.
5. A creature may read and run its neighbours' code, but writes only to its own unborn child.
6. No genome, however mangled, can crash or stall a run.
7. Every run in a study is just the run that its seed and policy give alone, whatever the other
   seeds and the number of cores. Each is counted once.
8. Each pair's higher, same and lower add up to the number of seeds, and compare only runs of the
   same seed.
9. A census's line in `--csv` has the figures of a run that ends at that many instructions.
10. A planted creature takes its turns, breeds and dies as any other does.
11. Every seed and policy starts with the same creatures in the same places.
12. A study's counts of runs with no birth in the last tenth, and with no death, are those that its
    own `--csv` gives.
13. Free blocks live in the Cartesian tree, and no spacing of plants makes a run crawl.
14. `--reach` has no limit, and a long one doesn't make a run crawl.

## Other rules that a user would notice
- A free block may run past the last address and on from 0. It counts as one block, and `lowest`
  may use address 0 in the middle of it.
- The ancestor is given as hex, which is how the report prints genomes.
- A lineage is a founder's descendants, whatever their genomes become.
- The ancestor starts at address 0, and is refused if it would fill more than 80% of the soup.
- `--plant ADDRESS:HEX` takes decimal digits below `--size`, a colon, and bytes as for `--ancestor`.
  Any other form is a bad option, even with `--list`.
- By rule 1, a planted creature may touch another or the ancestor, but is refused if it would share
  a byte. So is one that would run past the last address, since the ancestor is at 0. All of them
  and the ancestor together may fill at most 80% of the soup. `--list` doesn't check that they fit.
- Planted creatures start as the ancestor does, and follow it in age in the order given. All have a
  turn in the first round, and each founds a lineage, which shows 0 under "founded by birth".
- Planting isn't a birth or a placement, and isn't in the history. Birth numbers start at 1.
- The reports have a line for each planted creature, in the order given. Its address and size have
  no commas.
- A soup has at most 2^30 bytes, because addresses are kept in 32 bits.
- A request is refused, and nobody dies, if parent and child alone would fill more than 80%. So the
  last creature never dies, and a sterile soup runs on to the end and reports as usual.
- A child belongs to its parent's lineage even if it was copied from a neighbour.
- `resume` before any `call` goes to the creature's own start. Only the latest call is remembered.
- Policies are reported in a fixed order, and once each, however `--policy` lists them.
- In a run that ends before anyone has died, every creature is reported as a lineage of its own.
- Means, percentages, standard deviations and p are rounded from their exact values, and a half
  goes up. p is `<0.001` if it's below that before rounding.
- In the reports, whole counts have commas. Seeds and numbers with decimals don't.
- `--seeds` is 1 to 10,000, and its last seed can't be past the largest that `--seed` takes.
  Anything else is a bad option, even with `--list`.
- A study takes each run's figures as its own report rounds them, so runs that print alike are the
  same. The least and the most name the lowest seed that gives them.
- A study of one seed has `-` for its standard deviations, one of a single policy has no pairs, and
  one of no instructions has no borrowed measure.
- With `--mutation 0`, the line that says there's no p comes straight after the ancestor's and the
  plants', even in a study of one seed or one policy. The counts beside each `-` stay.
- The table of runs with no late birth or no death has a row for each policy in the study, even one
  of zeros, unless every count is 0.
- A study keeps every core busy, and holds at most one soup for each.
- `--csv` writes its header at once, and a run's ten lines as soon as it and all before it have
  ended. A closed pipe or lost output is noticed at the next of those writes.
- `--list` prints only its listing, even with `--seeds` or `--csv`.
- A bad option exits with 2. A report, a table or a listing that can't be written exits with 1, and
  `--help` with 101. A closed pipe ends the command quietly with 141.
