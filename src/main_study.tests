// The command's report of a study.
import server/scenarios
import ./fixtures { host_hex, parasite_hex }
import ./main { expect_output }

test "a study has two tables for each measure, and a timeline" with scenarios {
  expected = """
    Seeds 4 to 8, 60,000 instructions, 2,000 bytes of soup, mutation 1 in 20, reach 100
    Ancestor of size 28: 11213079980000d652f041000000000012e4a0a4b800c84260000010

    Runs with  no birth in the last tenth  no death
    nearest                             1         0
    tightest                            0         0

    Mean genome size   mean    sd  least  seed  most  seed
    nearest           28.56  2.67   24.9     5  32.3     4
    tightest          29.36  1.29   27.6     6  31.2     5

    Seed by seed              higher  same  lower      p
    nearest against tightest       2     0      3  1.000

    Lineages surviving  mean    sd  least  seed  most  seed
    nearest             9.40  7.13      5     6    22     5
    tightest            6.80  1.64      5     6     9     4

    Seed by seed              higher  same  lower      p
    nearest against tightest       1     3      1  1.000

    Distinct genomes   mean    sd  least  seed  most  seed
    nearest           29.60  0.55     29     4    30     5
    tightest          27.20  1.92     24     6    29     8

    Seed by seed              higher  same  lower      p
    nearest against tightest       5     0      0  0.063

    Borrowed instructions    mean      sd  least  seed  most  seed
    nearest                24.60%  17.81%     5%     6   53%     5
    tightest               26.80%  10.26%    16%     4   41%     7

    Seed by seed              higher  same  lower      p
    nearest against tightest       2     0      3  1.000

                           nearest          tightest
    Instructions    size  lineages    size  lineages
    6,000          28.70     13.80   27.00     11.80
    12,000         28.94     25.20   27.06     20.80
    18,000         29.16     30.00   27.22     24.80
    24,000         28.94     29.40   27.46     27.40
    30,000         29.40     25.40   27.76     27.60
    36,000         29.04     17.60   28.22     25.40
    42,000         28.86     12.80   30.06     18.00
    48,000         28.86     11.20   30.42     13.00
    54,000         28.42     10.40   29.88     10.00
    60,000         28.56      9.40   29.36      6.80

    """

  expect_output(
    "--seeds 5 --seed 4 --size 2000 --instructions 60000 --mutation 20 --policy tightest --policy nearest",
    expected,
  )
}

test "a study of one seed and one policy has no deviations or pairs" with scenarios {
  expected = """
    Seeds 18446744073709551615 to 18446744073709551615, 20,000 instructions, 1,000 bytes of soup, mutation 1 in 200, reach 100
    Ancestor of size 28: 11213079980000d652f041000000000012e4a0a4b800c84260000010

    Runs with  no birth in the last tenth  no death
    lowest                              1         0

    Mean genome size   mean  sd  least                  seed  most                  seed
    lowest            27.50   -   27.5  18446744073709551615  27.5  18446744073709551615

    Lineages surviving  mean  sd  least                  seed  most                  seed
    lowest              9.00   -      9  18446744073709551615     9  18446744073709551615

    Distinct genomes  mean  sd  least                  seed  most                  seed
    lowest            6.00   -      6  18446744073709551615     6  18446744073709551615

    Borrowed instructions   mean  sd  least                  seed  most                  seed
    lowest                 4.00%   -     4%  18446744073709551615    4%  18446744073709551615

                            lowest
    Instructions    size  lineages
    2,000          28.00      8.00
    4,000          28.00     14.00
    6,000          28.00     14.00
    8,000          28.00     14.00
    10,000         28.00     14.00
    12,000         28.00     12.00
    14,000         28.00     10.00
    16,000         30.00     10.00
    18,000         27.50      9.00
    20,000         27.50      9.00

    """

  expect_output(
    "--seeds 1 --seed 18446744073709551615 --size 1000 --instructions 20000 --policy lowest",
    expected,
  )
}

test "a study of no instructions has no borrowed measure" with scenarios {
  expected = """
    Seeds 0 to 999, 0 instructions, 100 bytes of soup, mutation off, reach 100
    Ancestor of size 28: 11213079980000d652f041000000000012e4a0a4b800c84260000010
    Mutation is off, so every seed gives the same run, and there is no p.

    Runs with  no birth in the last tenth  no death
    lowest                          1,000     1,000
    tightest                        1,000     1,000

    Mean genome size   mean    sd  least  seed  most  seed
    lowest            28.00  0.00   28.0     0  28.0     0
    tightest          28.00  0.00   28.0     0  28.0     0

    Seed by seed             higher   same  lower  p
    lowest against tightest       0  1,000      0  -

    Lineages surviving  mean    sd  least  seed  most  seed
    lowest              1.00  0.00      1     0     1     0
    tightest            1.00  0.00      1     0     1     0

    Seed by seed             higher   same  lower  p
    lowest against tightest       0  1,000      0  -

    Distinct genomes  mean    sd  least  seed  most  seed
    lowest            1.00  0.00      1     0     1     0
    tightest          1.00  0.00      1     0     1     0

    Seed by seed             higher   same  lower  p
    lowest against tightest       0  1,000      0  -

                            lowest          tightest
    Instructions    size  lineages    size  lineages
    0              28.00      1.00   28.00      1.00
    0              28.00      1.00   28.00      1.00
    0              28.00      1.00   28.00      1.00
    0              28.00      1.00   28.00      1.00
    0              28.00      1.00   28.00      1.00
    0              28.00      1.00   28.00      1.00
    0              28.00      1.00   28.00      1.00
    0              28.00      1.00   28.00      1.00
    0              28.00      1.00   28.00      1.00
    0              28.00      1.00   28.00      1.00

    """

  expect_output(
    "--seeds 1000 --seed 0 --size 100 --instructions 0 --mutation 0 --policy lowest --policy tightest",
    expected,
  )
}

test "a study lists its plants, and starts every run with them" with scenarios {
  expected = """
    Seeds 7 to 12, 60,000 instructions, 3,000 bytes of soup, mutation 1 in 200, reach 100
    Ancestor of size 28: 11213079980000d652f041000000000012e4a0a4b800c84260000010
    Planted at 1200, of size 18: 1121307998d652f04112e4a0a4b8c8426010
    Planted at 1218, of size 10: 1121307998d652f04110

    Mean genome size   mean    sd  least  seed  most  seed
    nearest           13.32  0.63   12.6    12  14.1    10
    lowest            16.23  1.56   13.2    11  17.4     9
    tightest          15.83  1.67   12.9    11  17.5     8

    Seed by seed              higher  same  lower      p
    nearest against lowest         1     0      5  0.219
    nearest against tightest       1     0      5  0.219
    lowest against tightest        4     0      2  0.688

    Lineages surviving   mean    sd  least  seed  most  seed
    nearest             31.50  2.88     28     7    36     9
    lowest              29.17  5.04     25     7    38    11
    tightest            28.83  3.97     26     9    36    11

    Seed by seed              higher  same  lower      p
    nearest against lowest         4     0      2  0.688
    nearest against tightest       4     1      1  0.375
    lowest against tightest        3     1      2  1.000

    Distinct genomes  mean    sd  least  seed  most  seed
    nearest           9.17  2.93      6    11    14    10
    lowest            8.50  2.35      7     9    13    10
    tightest          9.50  3.94      6     8    17    10

    Seed by seed              higher  same  lower      p
    nearest against lowest         3     0      3  1.000
    nearest against tightest       2     1      3  1.000
    lowest against tightest        2     0      4  0.688

    Borrowed instructions    mean     sd  least  seed  most  seed
    nearest                41.50%  5.28%    35%    10   50%    12
    lowest                 41.17%  4.12%    36%     8   47%    11
    tightest               41.00%  6.54%    30%     8   47%    10

    Seed by seed              higher  same  lower      p
    nearest against lowest         3     1      2  1.000
    nearest against tightest       3     0      3  1.000
    lowest against tightest        3     1      2  1.000

                           nearest            lowest          tightest
    Instructions    size  lineages    size  lineages    size  lineages
    6,000          12.82     45.00   14.60     38.67   14.60     38.67
    12,000         12.63     69.00   14.15     75.33   14.15     75.33
    18,000         12.98    105.17   13.63     86.50   13.63     86.50
    24,000         12.85     82.50   13.85     71.83   13.85     71.83
    30,000         13.43     66.83   14.33     59.67   14.37     59.67
    36,000         13.37     53.33   14.95     51.83   15.00     51.67
    42,000         14.03     42.67   15.40     40.67   15.48     39.67
    48,000         13.85     36.17   16.48     31.33   16.30     30.33
    54,000         14.43     32.83   16.27     31.00   15.82     29.83
    60,000         13.32     31.50   16.23     29.17   15.83     28.83

    """

  creatures = "--plant 1200:{host_hex} --plant 1218:{parasite_hex}"
  expect_output("--size 3000 --seed 7 --seeds 6 --instructions 60000 {creatures}", expected)
}
