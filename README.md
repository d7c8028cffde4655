# soup

How much does the place where a child is born affect evolution? This command lets you find out by
experiment. It puts a small self-copying program, a **creature**, into a circular memory, the **soup**.
Creatures take turns to run, round after round. Each asks for a block of free bytes for a child, and
copies itself there, now and then with a mistake, or **mutation**. When the soup is full, the oldest
die. A creature can run its neighbours' code, so it matters who is born beside whom.

The command runs the same random seed under three **policies** for placing children, and compares what
survives.

| Policy | Puts the child | On a tie |
|-|-|-|
| nearest | as close to its parent as it fits, either way round the circle | ahead of the parent |
| lowest | at the lowest address where it fits | |
| tightest | at the start of the smallest free block that fits | the block with the lowest start |

## A first run
Build the command and run it. This executes 50 million instructions under each policy, and takes about
half a second.

    $ stet build -o soup
    $ ./soup | head -n 20
    Seed 1, 50,000,000 instructions, 131,072 bytes of soup, mutation 1 in 200, reach 100
    Ancestor of size 28: 11213079980000d652f041000000000012e4a0a4b800c84260000010

    At the end                        nearest            lowest          tightest
    Creatures                           3,414             4,670             5,088
    Mean genome size                     16.0              12.3              11.6
    Distinct genomes                      364               395               361
    Mean generation                      99.6             106.2              94.6
    Lineages founded                    2,269             2,278             2,278
    Lineages surviving                      2                 6                18
    Living next to kin                    72%               58%               54%
      if they were shuffled               62%               51%               52%
    Births                            209,593           193,410           184,248
    Deaths                            206,180           188,741           179,161
    Mean bytes from parent              1,912            29,286            32,047
    Borrowed instructions                 40%               39%               50%
    Occupied bytes                    104,847           104,850           104,849
    Free bytes                         26,225            26,222            26,223
    Free blocks                         1,661             1,712             1,339
    History                  d166c6502d827765  52304dfc02d4c687  9958f8a6ce43cbd8

A timeline and a chart of genome sizes follow. Then come each policy's largest lineages, its commonest
genomes, and a map of who held the memory over time. The report uses these words:

- A creature's **genome** is its bytes. The report prints genomes in hex, and you can pass any of them
  back as `--ancestor`.
- The **ancestor** is the first creature, at address 0. The built-in one has 28 bytes. It usually gives
  way to lean **hosts** of about 18 bytes, which copy themselves, and to 10-byte **parasites**, which
  call a neighbour's copying code.
- Each creature that's alive when the soup first fills founds a **lineage**, and later children
  inherit their parent's. Founders differ between policies, so compare lineages within one run.
- A creature is **next to kin** if the next one in memory is of its lineage.
- A **borrowed** instruction is one outside the body of the creature that ran it.
- **History** is a hash of every birth and death. The same seed and policy always give the same one.
- A **census** is a count of what's alive. A run takes ten, evenly spaced, with the last at its end.
  The timeline and the maps have a row for each.

The timeline's "borrowed" covers only the time since the census before, while the summary above, a
study and `--csv` cover the whole run. That's why this run gives nearest 25% on the timeline's last row,
and 40% in the summary.

Here are some other things to try. `./soup --help` lists every option.

    ./soup --seed 2 --reach 48                     # another history, with shorter sight
    ./soup --policy nearest --ancestor 1121307998d652f04112e4a0a4b8c8426010
    ./soup --list --ancestor 1121307998d652f04110  # what a genome's bytes mean
    ./soup --seeds 40                              # compare the policies over 40 seeds

## Planting more creatures
`--plant ADDRESS:HEX` puts one more creature, a **plant**, in the soup before the run begins, and may
be repeated. Here the ancestor is a host, and the plant is a parasite that can't breed alone:

    $ ./soup --size 4000 --instructions 600000 --mutation 0 \
        --ancestor 1121307998d652f04112e4a0a4b8c8426010 --plant 60:1121307998d652f04110 |
        grep -A 3 '^Genome size'
    Genome size  nearest                        lowest                        tightest
    10                0%                            0%                             26%  #####
    18              100%  ####################    100%  ####################       74%  ###############
    other             0%                            0%                              0%

The parasite lasts longest under tightest, though in a longer run it dies out there too.

Plants start as the ancestor does, and all have a turn in the first round. The ancestor is the oldest,
and they follow it in the order given. Planting doesn't count as a birth or a placement, and isn't in
the history. A plant is refused if it would share a byte with another creature, or leave the soup more
than 80% full.

Each plant founds a lineage, which shows 0 under "founded by birth". That lineage leaves out the
plant's children that are born before the first death, since each of those founds its own. So you can
tell a plant's descendants only by their size or their genome.

## Studies
One seed is an anecdote, so rank the policies by a **study**. `--seeds N` runs from 1 to 10,000 seeds
in a row, starting at `--seed`, under each policy. It uses every core, with one soup on each.
`./soup --seeds 200` takes about 45 seconds on four cores.

A study's report has two tables each for mean genome size, lineages surviving, distinct genomes and
borrowed instructions, and ends with a timeline of means. These are that study's two for lineages:

    Lineages surviving   mean    sd  least  seed  most  seed
    nearest              7.82  5.25      1     6    25    92
    lowest               6.76  3.61      1   189    25    99
    tightest            12.47  6.67      2    64    33   101

    Seed by seed              higher  same  lower       p
    nearest against lowest        95    14     91   0.826
    nearest against tightest      50     6    144  <0.001
    lowest against tightest       37    13    150  <0.001

The first has each policy's mean and standard deviation, and the seeds of its extremes, so
`./soup --seed 101 --policy tightest` reruns the one that kept 33 lineages. The second counts the seeds
on which the first policy's figure was higher than the second's, the same and lower. A study takes
each run's figures as that run's own report rounds them, so runs that print alike count as the same.

### How to read p
Suppose that neither policy tends to come out higher, so that each seed is a coin toss. Then p is how
often luck alone would give a split at least this uneven, either way round. Seeds that tie are left
out. This is the exact two-sided sign test.

- A small p, say under 0.05, means that luck is a poor explanation. It would give 50 against 144 less
  than once in a thousand studies, so tightest does tend to keep more lineages than nearest.
- A large p means that these seeds can't tell the two apart, as with 95 against 91. It doesn't show
  that they're alike. With five seeds or fewer, p is never under 0.05.
- p isn't the chance that the policies are alike, and doesn't say how large a difference is. The means
  say that. A report has up to twelve p's, so one of them will often be under 0.05 by luck.
- The seed only chooses mutations. So with `--mutation 0` a study is one run counted many times: the
  report says so, and every p is `-`. **A rate too low for any write to go wrong misleads in the same
  way,** but it still gets a p and no warning. Suspect that if every sd is 0.

### Runs that may mislead
If there are any, a table straight after the heading counts them. This one is from
`./soup --size 1000 --seeds 100`:

    Runs with  no birth in the last tenth  no death
    nearest                             6         0
    lowest                             16         0
    tightest                            8         0

- A run with **no birth in the last tenth** has as many births at its ninth census as at its tenth. It
  has probably stopped breeding, so its figures describe whatever was left. Here such runs give lowest
  a mean genome size of 20.11, against 17.36 and 17.76, though its other runs give 17.5. A larger soup
  or a lower rate of mutation makes them rarer.
- A run with **no death** never filled its soup. Every creature is then a lineage of its own, so
  "Lineages surviving" is only a head count. Give it more instructions or a smaller soup.

A run can be in both counts, as one of no instructions is. These runs still count in every other
figure, so use `--csv` to leave them out.

### For other tools
`--csv`, with or without `--seeds`, prints only a header and a line for each seed, policy and census
(1 to 10), in that order. Lines are written as runs end, so a study that you stop keeps its earlier
seeds.

    seed,policy,census,instructions,creatures,genome_bytes,distinct_genomes,lineages_founded,lineages_surviving,next_to_kin,births,deaths,borrowed,occupied_bytes,free_bytes,free_blocks,history
    1,nearest,1,5000000,2066,56409,507,2269,626,132,15524,13459,214211,104844,26228,912,b341d2c5878a506a

`genome_bytes` adds up the living bodies, and `next_to_kin` counts creatures. `instructions`, `births`,
`deaths`, `borrowed` and `history` cover the run up to that census.

## How the soup works
- **Turns.** In each round, the living run 24 instructions each, oldest first. A newborn waits for
  the next round.
- **Birth.** A creature asks for a block of 8 bytes up to twice its own size, for one child at a
  time. It can divide once it has made as many writes there as the block has bytes.
- **Death.** While a request would fill more than 80% of the soup, or no free block is large enough,
  the oldest creature dies, even if it's the one that asked. Its body and unborn child are wiped.
- **Mutation.** One write in `--mutation` goes wrong. With equal chances, one bit flips, the byte
  becomes any other, or the address that it copies from slips 1 to 4 bytes ahead, or 1 to 4 behind.

### Instructions
Every byte is an instruction. Its first hex digit is the operation. The second is a label L, or two
registers x and y of two bits each, from a, b, c and d. Registers start at 0, and count round the
circle as addresses do. An instruction that can't be carried out does nothing.

Creatures find their way by **marks**, which are bytes that do nothing but carry a label. A search finds
the closest mark L in anyone's body, if that's within the **reach**. This is 100 bytes unless you set
`--reach`, which has no limit, so give a long ancestor a reach to match.

| Hex | Name | Does | Hex | Name | Does |
|-|-|-|-|-|-|
| 0 | rest | nothing | 8 | add x, y | x += y |
| 1 | mark L | nothing, but can be found | 9 | subtract x, y | x -= y |
| 2 | behind L | a = the address of the mark behind | a | increment x | x += 1 |
| 3 | ahead L | b = the address after the mark ahead | b | decrement x | x -= 1 |
| 4 | jump L | goes on after the mark behind | c | unless_0 x | skips an instruction if x is 0 |
| 5 | call L | goes on after the mark either way, or behind on a tie | d | ask x, y | x = the address of a new child of y bytes |
| 6 | resume | goes on after the last call | e | write x, y | copies the byte at y to x, if x is in the child |
| 7 | move x, y | x = y | f | divide | gives birth |

### Free space
Free blocks live in a Cartesian tree, ordered by address and with the largest at the root, so a
search for room skips every subtree that's too small. An index by address says where in the tree to
start, and `tightest` finds its block in an index by size. Searches climb from there, and stop at a
block that fits, so they're quick even if the plants' spacing makes the tree one long chain.

## Speed and memory
These figures are for 500 million instructions under each policy, which run on three cores. They were
taken over seeds 1 to 3 on a shared 2.5 GHz Xeon, which at quiet times is nearly twice as fast.

| Soup | Time | Memory |
|-|-|-|
| 131,072 bytes | 5.3 s | 5 MB |
| 1,048,576 bytes | 9.4 s | 25 MB |

The program takes three shortcuts, and none of them changes the history.

- Creatures spend most of their time in short **copy loops**, of up to eight bytes, which write, step
  both addresses and count down. Those are run several laps at a time (src/copy_loop.stet).
- With a reach of up to 4,096, a search reads the bytes within reach. Beyond that the soup keeps an
  index of its marks (src/mark_index.stet), and a search takes no longer for a longer reach. The default
  run takes less than twice as long at any reach, and `--size 1073741824 --reach 1073741824` takes
  under a second.
- A soup of over 200,000 bytes fetches what the coming turns and deaths will need into the processor's
  cache (src/prefetcher.stet). Its **scouts** do that for the tree, by climbing it ahead of time.

Two things cost more than you might expect.

- A genome that mostly searches is slowest just before the index takes over.
  `--ancestor 50505050505050505050505060` takes about 12 s with `--reach 4096`, and 2.5 s with 4097.
- A creature of under 8 bytes at the start costs memory in a large soup, since the tree's indexes then
  need a finer grain. Adding `--plant 50:60` takes 20,000 hosts in 300,000,000 bytes from about 1.2 GB
  to about 3.4 GB.

## What's proved
`stet prove` proves these for every soup, ancestor and seed, whatever is planted. Where a proof stops
short of the whole job, the next section has the rest.

- **No two blocks overlap, and free and occupied space add up to the whole soup,** after every
  planting, placement, birth and death. Each living creature's body and unborn child is an occupied
  block of its own, and those make up all the occupied space. The soup is never empty or over 80% full.
- **A soup starts with just the ancestor and then the plants,** in that order of age, under every seed
  and policy. Each has its genome at its address, a lineage of its own and a place in the first round,
  and is in generation 0. Planting adds nothing to the births, the placements or the history. The check
  for overlaps finds the first plant that would share a byte, if any.
- **Each placement is the one that a plain scan would choose,** of every position in every free
  block, and the allocator refuses only if nothing fits (src/layout.stet has the scan). This covers
  the tree and both its indexes. The soup uses the policy that it was made with, and measures from
  the creature that asked. That creature gets the block or dies waiting, unless it and its child
  alone would fill more than 80% of the soup.
- **A turn does just what the table of instructions says,** run one at a time, even where a copy loop
  skips ahead (src/plain_processor.stet has the table). That covers the index of marks, so a search
  finds the closest mark at any reach. No creature runs more instructions than it's given.
- **A creature changes no byte outside its own unborn child.** No turn, placement, birth or death
  changes a living creature's body.
- **A request kills nobody while there's room for it.** A death takes the oldest, and wipes its body
  and unborn child.
- **A child born before the first death founds a lineage,** even if its parent was planted. Any later
  child joins its parent's.
- **The queue of creatures passes the turn from oldest to youngest,** and makes a newborn wait for the
  next round.
- **No genome can stall the soup,** which always reaches its next census, however slowly. Nor can one
  crash it between censuses, except in the scouts, or by 2^63 borrowed instructions or 2^32 different
  copy loops.

The compiler also ensures that a run can't use the clock, the system's random numbers or any other
outside input, so the same seed and policy give the same history.

These are proved of a study:

- **Its report is given exactly one run for each seed and policy,** each in its right place. That
  takes it as given that the library's map over cores has a plain loop's result.
- **A pair's higher, same and lower add up to the number of figures,** and each figure is compared
  with the one in the same place in the other policy's list.
- **A mean or a standard deviation is the exact one, rounded with a half going up,** and the least and
  the most are the first such in their list. These start from each run's rounded figure, so the mean
  of borrowed instructions is a mean of whole percentages.

Every census also checks that the blocks which it lists cover each byte of the soup just once, and
stops the run if they don't. That check is proved too.

## What's only tested
`stet test --scripts` runs the tests. These things are tested, and not proved:

- **In the soup,** the rest of the memory starts blank, mutations follow `--seed` and `--mutation`, and
  a creature keeps its lineage for life. The main loop uses the queue rightly, so that nobody is skipped
  or runs early. It gives each creature its 24 instructions, and passes on each request as it was made.
  The totals and the history's hash are right, and pausing for a census changes nothing.
- **The scouts** don't crash.
- **The options, the censuses and the reports** are right, and neither crash nor hang. That includes
  reading `--plant`, and listing the blocks for a census's check.
- **In a study,** each run matches the one that its seed and policy give alone, and has the figures of
  its own report. Each table is given the right figures, p is right, and a study without mutation has
  no p. The counts of runs that may mislead are compared with `--csv`.
- **`--csv`** has each run once and in order, on any number of cores, and a census's line is that of a
  run which ends there.
- **Speed** stays within a budget of steps on random reaches and genomes, and on long chains of free
  blocks. Copy loops do get their shortcut.

The tests also compare whole soups, byte for byte, with a slow and plain version (src/plain_soup.tests).
They do that for the first run above, for 12 million instructions in a soup of 270,001 bytes, which has
scouts, and for small soups of damaged and random genomes and of random plants. A soup of 1,048,576
bytes is only compared with hashes from an earlier version.
