# soup

How much does the place where a child is born affect evolution? This command seeds a circular memory
with one self-copying creature, and runs the same seed under three ways of placing children. Then it
compares the genome sizes and lineages that survive.

    stet build -o soup
    ./soup                                                  # all three policies, in half a second
    ./soup --seed 2 --reach 48                              # another history, with shorter sight
    ./soup --seeds 40                                       # compare the policies over 40 seeds
    ./soup --seeds 40 --csv > censuses.csv                  # every census, for other tools
    ./soup --policy nearest --ancestor 1121307998d652f04112e4a0a4b8c8426010
    ./soup --list --ancestor 1121307998d652f04110           # what a genome's bytes mean
    ./soup --help

The default run executes 50 million instructions for each policy. Its report begins like this, less
a few rows:

    At the end                        nearest            lowest          tightest
    Creatures                           3,414             4,670             5,088
    Mean genome size                     16.0              12.3              11.6
    Lineages founded                    2,269             2,278             2,278
    Lineages surviving                      2                 6                18
    Mean bytes from parent              1,912            29,286            32,047
    Borrowed instructions                 40%               39%               50%
    History                  d166c6502d827765  52304dfc02d4c687  9958f8a6ce43cbd8

A timeline and a chart of genome sizes follow, and then each policy's largest lineages, commonest
genomes and a map of who held the memory over time. You can pass any genome back as `--ancestor`.

The 28-byte ancestor usually gives way to lean hosts of about 18 bytes, and to 10-byte parasites that
call a neighbour's copy loop. One seed is an anecdote, so rank the policies by a study.

- Each creature that's alive when the soup first fills founds a **lineage**, and later children
  inherit their parent's. Founders differ between policies, so compare lineages within one run.
- A **borrowed** instruction is one outside the body of the creature that ran it.
- A creature is **next to kin** if the next one in memory is of its lineage.
- **History** is a hash of every birth and death.

## A host and a parasite
`--plant ADDRESS:HEX` puts one more creature in the soup before the run begins, and may be repeated.
Here the ancestor is an 18-byte host, and the plant is a 10-byte parasite that can't breed alone:

    ./soup --size 4000 --instructions 600000 --mutation 0 \
      --ancestor 1121307998d652f04112e4a0a4b8c8426010 --plant 60:1121307998d652f04110

    Genome size  nearest                        lowest                        tightest
    10                0%                            0%                             26%  #####
    18              100%  ####################    100%  ####################       74%  ###############

The parasite lasts longest under tightest, though in a longer run it dies out there too.

Planted creatures start as the ancestor does, and each founds a lineage, which shows 0 under "founded
by birth". The ancestor is at address 0 and is the oldest, and they follow it in the order given. Every
seed and policy starts with the same ones. A plant is refused if it would share a byte with another
creature, or leave the soup more than 80% full.

## Studies
`--seeds N` runs N seeds in a row from `--seed`, up to 10,000, under each policy. It uses every core,
with one soup on each. `./soup --seeds 200` takes about 45 seconds on four cores. Its report has two
tables each for mean genome size, lineages surviving, distinct genomes and borrowed instructions, and
ends with a timeline of means. These are the two for lineages:

    Lineages surviving   mean    sd  least  seed  most  seed
    nearest              7.82  5.25      1     6    25    92
    lowest               6.76  3.61      1   189    25    99
    tightest            12.47  6.67      2    64    33   101

    Seed by seed              higher  same  lower       p
    nearest against lowest        95    14     91   0.826
    nearest against tightest      50     6    144  <0.001
    lowest against tightest       37    13    150  <0.001

The first has each policy's mean and standard deviation, and the seeds of its extremes, so
`./soup --seed 101 --policy tightest` reruns the one that kept 33 lineages. The second counts the seeds
on which the first policy's figure was higher than the second's, the same and lower.

**Runs that may mislead.** If there are any, a table straight after the heading counts them. This one
is from `./soup --size 1000 --seeds 100`:

    Runs with  no birth in the last tenth  no death
    nearest                             6         0
    lowest                             16         0
    tightest                            8         0

- A run with **no birth in the last tenth** has as many births at its ninth census as at its tenth. It
  has probably stopped breeding, so its figures describe whatever was left. Here such runs give lowest
  a mean genome size of 20.11, against 17.36 and 17.76, though its other runs give 17.5. A larger soup
  or a lower rate of mutation makes them rarer.
- A run with **no death** never filled its soup. Every creature is then a lineage of its own, so
  "Lineages surviving" is only a head count. Give it more instructions or a smaller soup.

A run can be in both counts, as one of no instructions is. These runs still count in every other
figure, so use `--csv` to leave them out.

**How to read p.** Suppose that neither policy tends to come out higher, so that each seed is a coin
toss. Then p is how often luck alone would give a split at least this uneven, either way round. Seeds
that tie are left out. This is the exact two-sided sign test.

- A small p, say under 0.05, means that luck is a poor explanation. It would give 50 against 144 less
  than once in a thousand studies, so tightest does tend to keep more lineages than nearest.
- A large p means that these seeds can't tell the two apart, as with 95 against 91. It doesn't show
  that they're alike. With five seeds or fewer, p is never under 0.05.
- p isn't the chance that the policies are alike, and doesn't say how large a difference is. The means
  say that. A report has up to twelve p's, so one of them will often be under 0.05 by luck.
- The seed only chooses mutations. So with `--mutation 0` a study is one run counted many times: the
  report says so, and every p is `-`. **A rate too low for any write to go wrong misleads in the same
  way,** but it still gets a p and no warning. Suspect that if every sd is 0.

### For other tools
`--csv`, with or without `--seeds`, prints only a header and a line for each seed, policy and census
(1 to 10), in that order. Lines are written as runs end, so a study that you stop keeps its earlier
seeds.

    seed,policy,census,instructions,creatures,genome_bytes,distinct_genomes,lineages_founded,lineages_surviving,next_to_kin,births,deaths,borrowed,occupied_bytes,free_bytes,free_blocks,history
    1,nearest,1,5000000,2066,56409,507,2269,626,132,15524,13459,214211,104844,26228,912,b341d2c5878a506a

`genome_bytes` adds up the living bodies, and `next_to_kin` counts creatures. `instructions`, `births`,
`deaths`, `borrowed` and `history` cover the run up to that census.

## How the soup works
- **Turns.** In each round, the living run 24 instructions each, oldest first. A newborn waits for
  the next round.
- **Birth.** A creature asks for a block of 8 bytes up to twice its own size, for one child at a
  time. It can divide once it has made as many writes there as the block has bytes.
- **Death.** While a request would fill more than 80% of the soup, or no free block is large enough,
  the oldest creature dies, even if it's the one that asked. Its body and unborn child are wiped.
- **Mutation.** One write in `--mutation` goes wrong. With equal chances, one bit flips, the byte
  becomes any other, or the source register slips 1 to 4 bytes ahead, or 1 to 4 behind.

Free blocks live in a Cartesian tree, ordered by address and with the largest at the root, so a
search skips every subtree that's too small. An index by address says where in the tree to start, and
`tightest` finds its block in an index by size. Searches climb from there, and stop at a block that
fits, so they're quick even if the plants' spacing makes the tree one long chain.

| Policy | Puts the child | On a tie |
|-|-|-|
| nearest | as close to its parent as it fits, either way round the circle | ahead of the parent |
| lowest | at the lowest address where it fits | |
| tightest | at the start of the smallest free block that fits | the block with the lowest start |

## Instructions
Every byte is an instruction. Its first hex digit is the operation. The second is a label L, or two
registers x and y of two bits each, from a, b, c and d. Registers start at 0, and count round the
circle as addresses do. A search finds the closest mark L within `--reach` bytes, in anyone's body,
so give a long ancestor a reach to match. An instruction that can't be carried out does nothing.

| Hex | Name | Does | Hex | Name | Does |
|-|-|-|-|-|-|
| 0 | rest | nothing | 8 | add x, y | x += y |
| 1 | mark L | nothing, but can be found | 9 | subtract x, y | x -= y |
| 2 | behind L | a = the address of the mark behind | a | increment x | x += 1 |
| 3 | ahead L | b = the address after the mark ahead | b | decrement x | x -= 1 |
| 4 | jump L | goes on after the mark behind | c | unless_0 x | skips an instruction if x is 0 |
| 5 | call L | goes on after the mark either way, or behind on a tie | d | ask x, y | x = the address of a new child of y bytes |
| 6 | resume | goes on after the last call | e | write x, y | copies the byte at y to x, if x is in the child |
| 7 | move x, y | x = y | f | divide | gives birth |

## Speed
These are for 500 million instructions under each policy, which run on three cores. They were taken
over seeds 1 to 3 on a shared 2.5 GHz Xeon, which at quiet times is nearly twice as fast.

| Soup | Time | Memory |
|-|-|-|
| 131,072 bytes | 5.3 s | 5 MB |
| 1,048,576 bytes | 9.4 s | 25 MB |

Creatures spend most of their time in short copy loops, and the processor runs those several laps at
a time. It knows a loop of up to eight bytes that writes, steps both addresses and counts down
(src/copy_loop.stet). Other code takes longer, and the history is the same either way.

`--reach` has no limit. Up to 4,096, a search reads the bytes within reach. Beyond that the soup keeps
an index of its marks (src/mark_index.stet), and a search takes no longer for a longer reach. Either
way it finds the same mark, and the default run takes less than twice as long at any reach.
`--size 1073741824 --reach 1073741824` takes under a second.

## What's proved, checked and tested
These are proved for every soup, ancestor and seed, whatever is planted:

- **No two blocks overlap, and free and occupied space add up to the whole soup,** after every
  planting, placement, birth and death. Each living creature's body and unborn child is an occupied
  block of its own, and those make up all the occupied space. The soup is never empty or over 80% full.
- **A soup starts with just the ancestor and then the plants,** in that order of age, under every seed
  and policy. Each has its genome at its address, a lineage of its own and a place in the first round,
  and is in generation 0. Planting adds nothing to the births, the placements or the history. The check
  for overlaps finds the first plant that would share a byte, if any. It's only tested that the rest
  of the soup starts blank.
- **Each placement is the one that a plain scan would choose,** of every position in every free
  block, and the allocator refuses only if nothing fits (src/layout.stet has the scan). This covers
  the tree and both its indexes. The soup uses the policy that it was made with, and measures from
  the creature that asked. That creature gets the block or dies waiting, unless it and its child
  alone would fill more than 80% of the soup.
- **A turn does just what the table of instructions says,** run one at a time, even where a copy loop
  skips ahead (src/plain_processor.stet has the table). That covers the index of marks, so a search
  finds the closest mark at any reach. It's only tested that mutations follow `--seed` and
  `--mutation`, and that copy loops do get that shortcut.
- **A creature changes no byte outside its own unborn child.** No turn, placement, birth or death
  changes a living creature's body.
- **A request kills nobody while there's room for it.** A death takes the oldest, and wipes its body
  and unborn child.
- **A child born before the first death founds a lineage,** even if its parent was planted. Any later
  child joins its parent's.
- **The turn passes from oldest to youngest,** and a newborn waits for the next round. That's proved
  of the queue of creatures alone. It's only tested that the soup uses the queue rightly, so that
  nobody is skipped or runs early. No creature runs more instructions than it's given.
- **No genome can stall the soup,** which always reaches its next census, however slowly. Nor
  can one crash it, short of 2^63 borrowed instructions or 2^32 different copy loops. It's only
  tested that the scouts, which prefetch the tree in a soup of over 200,000 bytes, don't crash, and
  that censuses and reports neither crash nor hang.

The compiler also ensures that a run can't use the clock, the system's random numbers or any other
outside input, so the same seed and policy give the same history.

These are proved of a study:

- **Its report is given exactly one run for each seed and policy,** each in its right place. That
  takes it as given that the library's map over cores has a plain loop's result.
- **A pair's higher, same and lower add up to the number of figures,** and each figure is compared
  with the one in the same place in the other policy's list.
- **A mean or a standard deviation is the exact one, rounded with a half going up,** and the least and
  the most are the first such in their list. These start from each run's figure as its report rounds
  it, so the mean of borrowed instructions is a mean of whole percentages.

It's only tested that a run in a study matches the one that its seed and policy give alone, that its
figures are those of its own report, that each table is given the right ones, and that p is right.
All of `--csv` is only tested too: that it has each run once and in order, on any number of cores, and
that a census's line is that of a run which ends there. So are the counts of runs with no late birth
or no death, which are compared with `--csv`, and that a study without mutation has no p.

**Checked ten times in every run:** the blocks that a census lists tile the soup. The run stops if
not. The check itself is proved, and gathering the list is only tested.

**Only tested:** that the main loop gives each creature its 24 instructions and passes on each request
as it was made, that a creature keeps its lineage for life, the totals and the history's hash, that
pausing for a census changes nothing, and the options (`--plant` too), censuses and reports.
Whole soups match a plain version byte for byte. Those are the default run above, 12 million
instructions in a soup of 270,001 bytes, where the tree is scouted, and small soups of damaged and
random genomes and of random plants. A soup of 1,048,576 bytes is only compared with hashes from an
earlier version. Speed is only tested too, on drawn reaches and genomes and on long chains of free
blocks, against a budget of steps.
