# Reviews

## 2027-01-06, of 9f585a8
I found no wrong figure, crash or lost output. One layout of plants is far too slow.

### Bug: plants whose spacing grows steadily make a run some 40 times slower
This plants 20,000 hosts from dense to sparse, each gap a byte longer than the one before:

    soup --size 300000000 $(awk 'BEGIN { for (i = 0; i < 20000; i++)
      printf "--plant=%d:1121307998d652f04112e4a0a4b8c8426010\n", 100 + i * (i + 1) / 2 + 18 * i }')

- **Right:** about a second. SPEC.md asks for tens of millions of instructions among thousands of
  creatures in seconds. The same hosts spaced evenly, at `100 + 10000 * i`, take 0.9 s for as many
  births.
- **Seen:** 39 s, for the default 50 million instructions.

### For the owner to decide
- **With `--mutation 0`, a study counts one history many times, and calls the result significant.**
  The seed only chooses mutations. Yet README.md's host and parasite with `--seeds 20` gives
  `nearest against tightest 20 0 0 <0.001`, with no warning. That's the p which was asked for, but it's
  no more evidence than one run.
- **A plant's lineage leaves out its children that are born before the first death,** as each founds
  its own. In README.md's example, tightest's largest lineage is 45 parasites "founded by birth" 111,
  and nothing links them to the plant. So lineages don't say whether a plant's descendants lasted.
- **A long reach is slow even with the built-in ancestor.** `--size 1073741824 --reach 1073741824` takes
  28 s, against 0.4 s at the default reach. README.md gives the cost only for a genome that mostly
  searches.
- **One tiny plant can nearly triple the memory.** Adding `--plant 50:60` to the evenly spaced hosts
  above takes it from 1.2 GB to 3.4 GB.

### What I tried
- A separate plain model, in Python, on about 7,000 random commands. It had soups of up to 4,096 bytes,
  touching plants, damaged genomes, and extreme seeds, rates and reaches. Every figure and map in the
  report, the study and `--csv` matched. Another 5,000 whose creatures didn't fit were all refused.
- Some 50 odd or malformed options, a full disk, a closed output and a closed pipe.
- A soup of 2^30 bytes, 10,000 seeds, a 65,000-byte ancestor, a billion instructions, and scouted soups
  with heavy mutation or a plant at the last address.
- README.md's default run, and its host and parasite, which both do as it says.
