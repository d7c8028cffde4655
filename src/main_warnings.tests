// What a study says of runs that could mislead.
import server/scenarios
import ./fixtures { host_hex, parasite_hex }
import ./main { expect_output }

test "a study without mutation says that it has one run, and has no p" with scenarios {
  expected = """
    Seeds 1 to 20, 100,000 instructions, 4,000 bytes of soup, mutation off, reach 100
    Ancestor of size 18: 1121307998d652f04112e4a0a4b8c8426010
    Planted at 60, of size 10: 1121307998d652f04110
    Mutation is off, so every seed gives the same run, and there is no p.

    Mean genome size   mean    sd  least  seed  most  seed
    nearest           18.00  0.00   18.0     1  18.0     1
    lowest            13.60  0.00   13.6     1  13.6     1
    tightest          13.80  0.00   13.8     1  13.8     1

    Seed by seed              higher  same  lower  p
    nearest against lowest        20     0      0  -
    nearest against tightest      20     0      0  -
    lowest against tightest        0     0     20  -

    Lineages surviving   mean    sd  least  seed  most  seed
    nearest             88.00  0.00     88     1    88     1
    lowest              43.00  0.00     43     1    43     1
    tightest            47.00  0.00     47     1    47     1

    Seed by seed              higher  same  lower  p
    nearest against lowest        20     0      0  -
    nearest against tightest      20     0      0  -
    lowest against tightest        0     0     20  -

    Distinct genomes  mean    sd  least  seed  most  seed
    nearest           1.00  0.00      1     1     1     1
    lowest            2.00  0.00      2     1     2     1
    tightest          2.00  0.00      2     1     2     1

    Seed by seed              higher  same  lower  p
    nearest against lowest         0     0     20  -
    nearest against tightest       0     0     20  -
    lowest against tightest        0    20      0  -

    Borrowed instructions    mean     sd  least  seed  most  seed
    nearest                 2.00%  0.00%     2%     1    2%     1
    lowest                 48.00%  0.00%    48%     1   48%     1
    tightest               49.00%  0.00%    49%     1   49%     1

    Seed by seed              higher  same  lower  p
    nearest against lowest         0     0     20  -
    nearest against tightest       0     0     20  -
    lowest against tightest        0     0     20  -

                           nearest            lowest          tightest
    Instructions    size  lineages    size  lineages    size  lineages
    10,000         17.80     66.00   12.40     70.00   12.40     70.00
    20,000         18.00     89.00   12.10    124.00   12.10    124.00
    30,000         18.00     88.00   12.80     99.00   12.80     99.00
    40,000         18.00     88.00   13.40     88.00   13.40     88.00
    50,000         18.00     88.00   12.50     73.00   12.50     73.00
    60,000         18.00     88.00   14.60     58.00   14.50     57.00
    70,000         18.00     88.00   13.10     58.00   12.80     57.00
    80,000         18.00     88.00   14.50     45.00   14.40     49.00
    90,000         18.00     88.00   14.90     45.00   14.50     49.00
    100,000        18.00     88.00   13.60     43.00   13.80     47.00

    """

  creatures = "--ancestor {host_hex} --plant 60:{parasite_hex}"
  expect_output("--size 4000 --instructions 100000 --mutation 0 {creatures} --seeds 20", expected)
}

test "a study without mutation says so even of one seed and one policy" with scenarios {
  expected = """
    Seeds 1 to 1, 30,000 instructions, 1,000 bytes of soup, mutation off, reach 100
    Ancestor of size 28: 11213079980000d652f041000000000012e4a0a4b800c84260000010
    Mutation is off, so every seed gives the same run, and there is no p.

    Mean genome size   mean  sd  least  seed  most  seed
    tightest          28.00   -   28.0     1  28.0     1

    Lineages surviving   mean  sd  least  seed  most  seed
    tightest            14.00   -     14     1    14     1

    Distinct genomes  mean  sd  least  seed  most  seed
    tightest          1.00   -      1     1     1     1

    Borrowed instructions   mean  sd  least  seed  most  seed
    tightest               0.00%   -     0%     1    0%     1

                          tightest
    Instructions    size  lineages
    3,000          28.00     11.00
    6,000          28.00     14.00
    9,000          28.00     14.00
    12,000         28.00     14.00
    15,000         28.00     14.00
    18,000         28.00     14.00
    21,000         28.00     14.00
    24,000         28.00     14.00
    27,000         28.00     14.00
    30,000         28.00     14.00

    """

  expect_output(
    "--size 1000 --instructions 30000 --mutation 0 --seeds 1 --policy tightest",
    expected,
  )
}

test "mutation that's too rare to happen still has its p" with scenarios {
  expected = """
    Seeds 1 to 6, 40,000 instructions, 2,000 bytes of soup, mutation 1 in 1,000,000,000,000, reach 100
    Ancestor of size 28: 11213079980000d652f041000000000012e4a0a4b800c84260000010

    Mean genome size   mean    sd  least  seed  most  seed
    nearest           28.00  0.00   28.0     1  28.0     1
    lowest            28.00  0.00   28.0     1  28.0     1
    tightest          28.00  0.00   28.0     1  28.0     1

    Seed by seed              higher  same  lower      p
    nearest against lowest         0     6      0  1.000
    nearest against tightest       0     6      0  1.000
    lowest against tightest        0     6      0  1.000

    Lineages surviving   mean    sd  least  seed  most  seed
    nearest             27.00  0.00     27     1    27     1
    lowest              27.00  0.00     27     1    27     1
    tightest            27.00  0.00     27     1    27     1

    Seed by seed              higher  same  lower      p
    nearest against lowest         0     6      0  1.000
    nearest against tightest       0     6      0  1.000
    lowest against tightest        0     6      0  1.000

    Distinct genomes  mean    sd  least  seed  most  seed
    nearest           1.00  0.00      1     1     1     1
    lowest            1.00  0.00      1     1     1     1
    tightest          1.00  0.00      1     1     1     1

    Seed by seed              higher  same  lower      p
    nearest against lowest         0     6      0  1.000
    nearest against tightest       0     6      0  1.000
    lowest against tightest        0     6      0  1.000

    Borrowed instructions   mean     sd  least  seed  most  seed
    nearest                0.00%  0.00%     0%     1    0%     1
    lowest                 0.00%  0.00%     0%     1    0%     1
    tightest               0.00%  0.00%     0%     1    0%     1

    Seed by seed              higher  same  lower      p
    nearest against lowest         0     6      0  1.000
    nearest against tightest       0     6      0  1.000
    lowest against tightest        0     6      0  1.000

                           nearest            lowest          tightest
    Instructions    size  lineages    size  lineages    size  lineages
    4,000          28.00     16.00   28.00     16.00   28.00     16.00
    8,000          28.00     28.00   28.00     28.00   28.00     28.00
    12,000         28.00     28.00   28.00     28.00   28.00     28.00
    16,000         28.00     27.00   28.00     27.00   28.00     27.00
    20,000         28.00     27.00   28.00     27.00   28.00     27.00
    24,000         28.00     27.00   28.00     27.00   28.00     27.00
    28,000         28.00     27.00   28.00     27.00   28.00     27.00
    32,000         28.00     27.00   28.00     27.00   28.00     27.00
    36,000         28.00     27.00   28.00     27.00   28.00     27.00
    40,000         28.00     27.00   28.00     27.00   28.00     27.00

    """

  expect_output("--size 2000 --seeds 6 --instructions 40000 --mutation 1000000000000", expected)
}

test "a study counts the runs that have stopped breeding" with scenarios {
  expected = """
    Seeds 1 to 12, 60,000 instructions, 300 bytes of soup, mutation 1 in 30, reach 100
    Ancestor of size 28: 11213079980000d652f041000000000012e4a0a4b800c84260000010

    Runs with  no birth in the last tenth  no death
    nearest                            11         0
    lowest                              9         0
    tightest                           12         0

    Mean genome size   mean     sd  least  seed  most  seed
    nearest           32.70  12.75   14.3     7  52.0     2
    lowest            36.48  15.78   17.0    11  74.0     1
    tightest          29.93  13.51   15.8    11  70.0     6

    Seed by seed              higher  same  lower      p
    nearest against lowest         5     2      5  1.000
    nearest against tightest       6     1      5  1.000
    lowest against tightest        8     1      3  0.227

    Lineages surviving  mean    sd  least  seed  most  seed
    nearest             1.17  0.58      1     1     3     4
    lowest              1.17  0.39      1     1     2     6
    tightest            1.25  0.62      1     1     3     5

    Seed by seed              higher  same  lower      p
    nearest against lowest         1     9      2  1.000
    nearest against tightest       1     9      2  1.000
    lowest against tightest        1    10      1  1.000

    Distinct genomes  mean    sd  least  seed  most  seed
    nearest           3.00  1.41      1     5     5     1
    lowest            3.17  1.19      2     4     5     3
    tightest          4.42  1.68      2     6     7     2

    Seed by seed              higher  same  lower      p
    nearest against lowest         4     2      6  0.754
    nearest against tightest       3     3      6  0.508
    lowest against tightest        1     4      7  0.070

    Borrowed instructions    mean      sd  least  seed  most  seed
    nearest                34.58%  21.55%     2%     5   72%     8
    lowest                 27.83%  17.28%     1%     8   59%     5
    tightest               32.92%  19.23%     1%     6   66%     8

    Seed by seed              higher  same  lower      p
    nearest against lowest         7     0      5  0.774
    nearest against tightest       6     0      6  1.000
    lowest against tightest        5     0      7  0.774

                           nearest            lowest          tightest
    Instructions    size  lineages    size  lineages    size  lineages
    6,000          28.64      1.25   28.56      1.42   31.48      1.33
    12,000         32.28      1.17   29.15      1.17   31.62      1.25
    18,000         32.36      1.17   30.01      1.17   30.54      1.25
    24,000         31.18      1.17   33.93      1.17   30.67      1.25
    30,000         35.13      1.17   32.98      1.17   29.70      1.25
    36,000         31.92      1.17   33.65      1.17   30.32      1.25
    42,000         31.68      1.17   35.58      1.17   29.93      1.25
    48,000         31.60      1.17   35.93      1.17   29.93      1.25
    54,000         31.60      1.17   36.23      1.17   29.93      1.25
    60,000         32.70      1.17   36.48      1.17   29.93      1.25

    """

  expect_output("--size 300 --seeds 12 --instructions 60000 --mutation 30", expected)
}

test "a study counts the runs in which nobody has died" with scenarios {
  expected = """
    Seeds 1 to 10, 28,000 instructions, 3,000 bytes of soup, mutation 1 in 20, reach 100
    Ancestor of size 28: 11213079980000d652f041000000000012e4a0a4b800c84260000010

    Runs with  no birth in the last tenth  no death
    nearest                             1         3
    tightest                            1         6

    Mean genome size   mean    sd  least  seed  most  seed
    nearest           29.22  3.05   23.0     5  34.2     6
    tightest          28.33  1.02   26.3     5  29.9    10

    Seed by seed              higher  same  lower      p
    nearest against tightest       6     1      3  0.508

    Lineages surviving   mean    sd  least  seed  most  seed
    nearest             39.90  6.28     31     6    50     5
    tightest            41.40  7.89     28     4    53     9

    Seed by seed              higher  same  lower      p
    nearest against tightest       5     0      5  1.000

    Distinct genomes   mean    sd  least  seed  most  seed
    nearest           38.20  5.16     27     6    43     9
    tightest          35.90  8.60     22     4    48     7

    Seed by seed              higher  same  lower      p
    nearest against tightest       7     0      3  0.344

    Borrowed instructions    mean      sd  least  seed  most  seed
    nearest                16.00%  12.16%     2%     3   44%     5
    tightest               15.50%  10.72%     5%     3   35%     7

    Seed by seed              higher  same  lower      p
    nearest against tightest       5     2      3  0.727

                           nearest          tightest
    Instructions    size  lineages    size  lineages
    2,800          28.59      8.00   27.73      7.50
    5,600          28.54     13.70   27.80     11.90
    8,400          28.54     19.30   27.86     17.10
    11,200         28.74     24.20   27.81     22.00
    14,000         28.73     29.60   27.98     25.70
    16,800         28.77     33.10   27.91     31.30
    19,600         29.23     40.40   27.95     35.00
    22,400         29.30     41.40   28.01     40.10
    25,200         29.14     42.50   28.10     40.70
    28,000         29.22     39.90   28.33     41.40

    """

  expect_output(
    "--size 3000 --seeds 10 --instructions 28000 --mutation 20 --policy tightest --policy nearest",
    expected,
  )
}
