# Notes

## Open questions about the spec
- **Which address is lowest in a circle?** A free block may run past the last address and on from 0.
  It counts as one block, and `lowest` takes the lowest address at which the child fits, which may
  be address 0 in the middle of that block.
- **How is the creature "given as bytes"?** As hex on the command line, which is how the report
  prints genomes, so that a survivor of one run can seed the next.
- **What is a lineage, when all descend from one ancestor?** Each creature that's alive when the
  soup first fills founds one, and a child belongs to the lineage of the creature that bore it.

## Rules that must always hold
1. No two blocks overlap, whether they're free, a creature's body or an unborn child.
2. Free and occupied space add up to the whole soup.
3. Each child is placed where a plain scan of the free blocks would put it.
4. The same seed and policy give the same history.
5. A creature may read and run its neighbours' code, but writes only to its own unborn child.
6. No genome, however mangled, can crash or stall a run.
