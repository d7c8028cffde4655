# Notes

## Open questions about the spec
- **Which address is lowest in a circle?** A free block may run past the last address and on from 0.
  It counts as one block, and `lowest` takes the lowest address at which the child fits, which may
  be address 0 in the middle of that block.
- **How is the creature "given as bytes"?** As hex on the command line, which is how the report
  prints genomes, so that a survivor of one run can seed the next.
- **What is a lineage, when all descend from one ancestor?** Each creature that's alive when the
  soup first fills founds one, and a child belongs to the lineage of the creature that bore it.
  Founders then differ between policies, so the report compares how many lineages survive, and not
  which. Defining a lineage by its genome would let one be followed across policies.
- **Must a run take only seconds whatever its options?** `--reach` has no limit, and a long one can
  make a run take many minutes. A limit would prevent that, and rule out soups with unlimited sight.

## Rules that must always hold
1. No two blocks overlap, whether they're free, a creature's body or an unborn child.
2. Free and occupied space add up to the whole soup.
3. Each child is placed where a plain scan of the free blocks would put it.
4. The same seed and policy give the same history.
5. A creature may read and run its neighbours' code, but writes only to its own unborn child.
6. No genome, however mangled, can crash or stall a run.

## Other rules that a user would notice
- The ancestor starts at address 0, and is refused if it would fill more than 80% of the soup.
- A soup has at most 2^30 bytes, because addresses are kept in 32 bits.
- A request is refused, and nobody dies, if parent and child alone would fill more than 80%. So the
  last creature never dies, and a sterile soup runs on to the end and reports as usual.
- A child belongs to its parent's lineage even if it was copied from a neighbour.
- `resume` before any `call` goes to the creature's own start. Only the latest call is remembered.
- Policies are reported in a fixed order, and once each, however `--policy` lists them.
- In a run that ends before anyone has died, every creature is reported as a lineage of its own.
- The report's means and percentages are rounded to their last digit, and a half goes up.
- A bad option exits with 2. A report or a listing that can't be written exits with 1, and `--help`
  with 101. A closed pipe ends the command quietly with 141.
