# Reviews

## 2027-01-06, of 9f585a8
I found no wrong figure, crash or lost output. One layout of plants is far too slow.

### Bug: plants whose spacing grows steadily make a run some 40 times slower
This plants 20,000 hosts from dense to sparse, each gap a byte longer than the one before:

    soup --size 300000000 $(awk 'BEGIN { for (i = 0; i < 20000; i++)
      printf "--plant=%d:1121307998d652f04112e4a0a4b8c8426010\n", 100 + i * (i + 1) / 2 + 18 * i }')

- **Right:** about a second. SPEC.md asks for tens of millions of instructions among thousands of
  creatures in seconds. The same hosts spaced evenly, at `100 + 10000 * i`, take 0.9 s for as many
  births.
- **Seen:** 39 s, for the default 50 million instructions.

### For the owner to decide
- **With `--mutation 0`, a study counts one history many times, and calls the result significant.**
  The seed only chooses mutations. Yet README.md's host and parasite with `--seeds 20` gives
  `nearest against tightest 20 0 0 <0.001`, with no warning. That's the p which was asked for, but it's
  no more evidence than one run.
- **A plant's lineage leaves out its children that are born before the first death,** as each founds
  its own. In README.md's example, tightest's largest lineage is 45 parasites "founded by birth" 111,
  and nothing links them to the plant. So lineages don't say whether a plant's descendants lasted.
- **A long reach is slow even with the built-in ancestor.** `--size 1073741824 --reach 1073741824` takes
  28 s, against 0.4 s at the default reach. README.md gives the cost only for a genome that mostly
  searches.
- **One tiny plant can nearly triple the memory.** Adding `--plant 50:60` to the evenly spaced hosts
  above takes it from 1.2 GB to 3.4 GB.

### What I tried
- A separate plain model, in Python, on about 7,000 random commands. It had soups of up to 4,096 bytes,
  touching plants, damaged genomes, and extreme seeds, rates and reaches. Every figure and map in the
  report, the study and `--csv` matched. Another 5,000 whose creatures didn't fit were all refused.
- Some 50 odd or malformed options, a full disk, a closed output and a closed pipe.
- A soup of 2^30 bytes, 10,000 seeds, a 65,000-byte ancestor, a billion instructions, and scouted soups
  with heavy mutation or a plant at the last address.
- README.md's default run, and its host and parasite, which both do as it says.

## 2027-01-07, of 4a6fd13
I found no new bug. The code hasn't changed since the review above, so its slow layout is still open.

### For the owner to decide
- **A study averages in soups that have stopped breeding, and doesn't say so.** With
  `--size 1000 --seeds 100`, 6 of nearest's runs, 16 of lowest's and 8 of tightest's have no birth in
  their last tenth. Mean genome size comes out as 17.36, 20.11 and 17.76, but the runs that still breed
  give 17.4, 17.5 and 17.6. So the gap is nearly all from sterile soups, which only `--csv` reveals. I
  saw none in 200 seeds at the defaults, or in 100 at `--size 4000`.
- **A study of soups that never fill gives head counts as lineages.** `--size 16777216 --seeds 20`
  reports some 158,000 "Lineages surviving" for each policy, with p's. NOTES.md allows that before the
  first death. A single report shows 0 deaths, but a study's shows neither deaths nor creatures.
- **"Borrowed" means two things in one report.** The default run ends with 40% for nearest in the
  summary, and 25% on the timeline's last row. The timeline covers only the time since the census
  before, while the summary, the study and `--csv` cover the whole run. Neither the report nor README.md
  says that of the timeline.

### What I tried
- Larger soups than the last review's model had, against a separate plain one in C++. There were 500
  random commands, with 4,097 to 1,500,000 bytes, up to 60 million instructions, thousands of plants,
  and genomes of 1 to 518 bytes. Every `--csv` line matched, and no run took a second. So did the lines
  for 1,048,576 bytes under each policy, for 8,000,000 bytes, and for 4.5 billion instructions.
- Output to a terminal, a non-blocking pipe or socket, and a reader that stalls for 150 s. Studies that
  were suspended, sent an ignored hangup, interrupted or killed. Nothing was lost or out of order, and
  a stopped study's table ended on a whole run.
- One core, valgrind's processor, little stack or address space, and 30 repeats of a 3,000-seed table.
  The output never varied.
- For speed: 20,000 plants at power-of-two spacings, reversed, shuffled, packed or at the top of 2^30
  bytes, 49,000 one-byte plants, extreme mutation rates, and 2 billion instructions in 100 MB. Only a
  long reach was slow, which is known: a 20,018-byte host with a reach of 40,050 took 21 s.
- README.md's study of 200 seeds, its rerun of seed 101, its `--csv` line and its times, which all hold.
