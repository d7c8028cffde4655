# Notes

## Open questions about the spec
None.

## Rules that must always hold
1. No two blocks overlap, whether they're free, a creature's body or an unborn child, and together
   they make up the whole soup.
2. Each child is placed where a plain scan of the free blocks would put it.
3. The same seed and policy give the same history, alone or in a study, on any number of cores.
4. Every seed and policy starts with the same creatures in the same places, and a planted one then
   takes its turns, breeds and dies as any other does.
5. A creature may read and run its neighbours' code, but writes only to its own unborn child.
6. No genome can crash or stall a run, and no reach or spacing of plants makes one crawl.
7. A study counts each run once. So a pair's higher, same and lower add up to the number of seeds,
   and they compare only runs of the same seed.
8. `--csv` agrees with the reports. A census's line has the figures of a run that ends there, and
   the lines give the study's counts of runs with no birth in the last tenth, and with no death.

## Other rules that a user would notice
**Options**
- A soup has at most 2^30 bytes, because addresses are kept in 32 bits.
- `--plant` takes decimal digits below `--size`, a colon, and bytes as for `--ancestor`.
- The last seed of a study can't be past the largest that `--seed` takes.
- A creature may touch another at the start. A plant that would run past the last address is
  refused, since the ancestor is at 0, and so is an ancestor that would fill more than 80% alone.
- `--list` prints only its listing, even with `--seeds` or `--csv`. It refuses a malformed `--plant`
  or `--seeds`, but doesn't check that the creatures fit.
- A bad option exits with 2. A report, a table or a listing that can't be written exits with 1, and
  `--help` with 101. A closed pipe ends the command quietly with 141.

**The soup**
- A free block may run past the last address and on from 0. It counts as one block, and `lowest`
  may use address 0 in the middle of it.
- A request is refused, and nobody dies, if parent and child alone would fill more than 80%. So the
  last creature never dies, and a sterile soup runs on to the end and reports as usual.
- A child belongs to its parent's lineage whatever its genome, even if it was copied from a neighbour.
- `resume` before any `call` goes to the creature's own start. Only the latest call is remembered.

**Reports**
- Policies are reported in a fixed order, and once each, however `--policy` lists them.
- The heading has a line for each plant, in the order given. Birth numbers start at 1.
- Means, percentages, standard deviations and p are rounded from their exact values, and a half
  goes up. p is `<0.001` if it's below that before rounding.
- Whole counts have commas. Seeds, numbers with decimals, and a plant's address and size don't.

**Studies**
- If several seeds give the least or the most, the lowest is named.
- A study of one seed has `-` for its standard deviations, one of a single policy has no pairs, and
  one of no instructions has no borrowed measure.
- With `--mutation 0`, the line that says there's no p ends the heading, even in a study of one seed
  or one policy.
- The table of runs that may mislead has a row for each policy in the study, even one of zeros.
- `--csv` writes its header at once, and holds a run's lines until all the runs before it have ended.
  A closed pipe or lost output is noticed at the next write.
