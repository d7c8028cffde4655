// These tests run the real main on a simulated machine.
import server/scenarios { CommandResult, run_command, start_command }
import ./fixtures { ancestor_hex, host_hex, parasite_hex }

const small = "--size 2000 --instructions 40000"

fn with_tool(scene: fn()) { scenarios.run(main, autostart: false, scene) }

fn expect_output(arguments: Str, stdout: Str) {
  with_tool(() => { expect run_command(arguments) == CommandResult { stdout } })
}

// Returns the cells of the report's first line that has this title.
fn cells(arguments: Str, title: Str) -> List<Text> {
  result = run_command(arguments)
  expect result.exit_code == 0 and result.stderr == ""
  line = result.stdout.lines().first_where(line => line.starts_with(title)) else return []
  line[title.size..].words().map(word => "{word}")
}

test "a policy has the same history alone as beside the others" with scenarios {
  with_tool(() => {
    expect cells(small, "At the end") == ["nearest", "lowest", "tightest"]
    all = cells(small, "History")
    expect cells("{small} --policy lowest", "History") == [all[1]]
    expect cells("{small} --policy tightest --policy nearest", "History") == [all[0], all[2]]
    expect run_command(small) == run_command(small)
  })
}

test "each option changes the history" with scenarios {
  option = each("--seed 2", "--mutation 50", "--reach 20", "--ancestor {host_hex}")
  with_tool(() => {
    expect cells("{small} {option}", "History") != cells(small, "History")
  })
}

test "a run in which nothing happens still has a report" with scenarios {
  arguments = each("--instructions 0", "--ancestor 00 --size 2 --instructions 99")
  with_tool(() => {
    expect cells(arguments, "Creatures") == ["1", "1", "1"]
    expect cells(arguments, "Mean bytes from parent") == ["-", "-", "-"]
  })
}

test "--list explains a genome" with scenarios {
  with_tool(() => {
    expect run_command("--list --ancestor 11F0")
      == CommandResult { stdout: "   0  11  mark 1\n   1  f0  divide\n" }
    expect run_command("--list --seeds 10000 --csv") == run_command("--list")
    expect run_command("--list").stdout.lines().size == ancestor.genome.size
  })
}

test "a bad option is refused by name" with scenarios {
  (option, value) = each(
    ("--ancestor", "1"),
    ("--ancestor", "xy"),
    ("--ancestor", ""),
    ("--size", "34"),
    ("--size", "0"),
    ("--size", "1073741825"),
    ("--instructions", "-1"),
    ("--mutation", "-1"),
    ("--reach", "-1"),
    ("--seed", "-1"),
    ("--seeds", "0"),
    ("--seeds", "10001"),
    ("--seeds", "many"),
    ("--policy", "best"),
    ("--plant", ""),
  )

  with_tool(() => {
    result = run_command("{option}={value}")
    expect result.exit_code == 2 and result.stdout == "" and result.stderr.contains(option)
  })
}

test "a reader that goes away ends the tool with 141" with scenarios {
  arguments = each("--list", "--csv {small}")
  with_tool(() => {
    process = start_command(arguments)
    process.close_output()
    expect process.wait_for_exit(1m) == 141
  })
}

test "--csv has ten censuses, even of fewer instructions" with scenarios {
  expected = """
    seed,policy,census,instructions,creatures,genome_bytes,distinct_genomes,lineages_founded,lineages_surviving,next_to_kin,births,deaths,borrowed,occupied_bytes,free_bytes,free_blocks,history
    1,lowest,1,0,1,28,1,1,1,0,0,0,0,28,7,1,0000000000000000
    1,lowest,2,1,1,28,1,1,1,0,0,0,0,28,7,1,0000000000000000
    1,lowest,3,2,1,28,1,1,1,0,0,0,0,28,7,1,0000000000000000
    1,lowest,4,2,1,28,1,1,1,0,0,0,0,28,7,1,0000000000000000
    1,lowest,5,3,1,28,1,1,1,0,0,0,0,28,7,1,0000000000000000
    1,lowest,6,4,1,28,1,1,1,0,0,0,0,28,7,1,0000000000000000
    1,lowest,7,4,1,28,1,1,1,0,0,0,0,28,7,1,0000000000000000
    1,lowest,8,5,1,28,1,1,1,0,0,0,0,28,7,1,0000000000000000
    1,lowest,9,6,1,28,1,1,1,0,0,0,0,28,7,1,0000000000000000
    1,lowest,10,7,1,28,1,1,1,0,0,0,0,28,7,1,0000000000000000

    """

  expect_output("--csv --size 35 --instructions 7 --policy lowest", expected)
}

// Returns the cells of each line after the header.
fn csv_rows(arguments: Str) -> List<List<Text>> {
  result = run_command("--csv {arguments}")
  expect result.exit_code == 0 and result.stderr == ""
  result.stdout.lines()[1..].map(line => line.split(',').map(cell => "{cell}"))
}

test "a census's line has the figures of a run that ends there" with scenarios {
  options = "--size 900 --mutation 15 --seed {each(1..=3)} --policy {each(Policy.all).name}"
  with_tool(() => {
    rows = csv_rows("{options} --instructions 30007")
    expect rows.size == 10
    for row in rows {
      expect csv_rows("{options} --instructions {row[3]}")[9][3..] == row[3..]
    }
  })
}

test "a study can't go past the largest seed" with scenarios {
  arguments =
    each("--seed 18446744073709551615 --seeds 2", "--seed 18446744073709541617 --seeds 10000")
  mode = each("", "--csv", "--list")
  with_tool(() => {
    result = run_command("{arguments} {mode} --instructions 10")
    expect result.exit_code == 2 and result.stdout == "" and result.stderr.contains("--seeds")
  })
}

test "a study has two tables for each measure, and a timeline" with scenarios {
  expected = """
    Seeds 4 to 8, 60,000 instructions, 2,000 bytes of soup, mutation 1 in 20, reach 100
    Ancestor of size 28: 11213079980000d652f041000000000012e4a0a4b800c84260000010

    Runs with  no birth in the last tenth  no death
    nearest                             1         0
    tightest                            0         0

    Mean genome size   mean    sd  least  seed  most  seed
    nearest           28.56  2.67   24.9     5  32.3     4
    tightest          29.36  1.29   27.6     6  31.2     5

    Seed by seed              higher  same  lower      p
    nearest against tightest       2     0      3  1.000

    Lineages surviving  mean    sd  least  seed  most  seed
    nearest             9.40  7.13      5     6    22     5
    tightest            6.80  1.64      5     6     9     4

    Seed by seed              higher  same  lower      p
    nearest against tightest       1     3      1  1.000

    Distinct genomes   mean    sd  least  seed  most  seed
    nearest           29.60  0.55     29     4    30     5
    tightest          27.20  1.92     24     6    29     8

    Seed by seed              higher  same  lower      p
    nearest against tightest       5     0      0  0.063

    Borrowed instructions    mean      sd  least  seed  most  seed
    nearest                24.60%  17.81%     5%     6   53%     5
    tightest               26.80%  10.26%    16%     4   41%     7

    Seed by seed              higher  same  lower      p
    nearest against tightest       2     0      3  1.000

                           nearest          tightest
    Instructions    size  lineages    size  lineages
    6,000          28.70     13.80   27.00     11.80
    12,000         28.94     25.20   27.06     20.80
    18,000         29.16     30.00   27.22     24.80
    24,000         28.94     29.40   27.46     27.40
    30,000         29.40     25.40   27.76     27.60
    36,000         29.04     17.60   28.22     25.40
    42,000         28.86     12.80   30.06     18.00
    48,000         28.86     11.20   30.42     13.00
    54,000         28.42     10.40   29.88     10.00
    60,000         28.56      9.40   29.36      6.80

    """

  expect_output(
    "--seeds 5 --seed 4 --size 2000 --instructions 60000 --mutation 20 --policy tightest --policy nearest",
    expected,
  )
}

test "a study of one seed and one policy has no deviations or pairs" with scenarios {
  expected = """
    Seeds 18446744073709551615 to 18446744073709551615, 20,000 instructions, 1,000 bytes of soup, mutation 1 in 200, reach 100
    Ancestor of size 28: 11213079980000d652f041000000000012e4a0a4b800c84260000010

    Runs with  no birth in the last tenth  no death
    lowest                              1         0

    Mean genome size   mean  sd  least                  seed  most                  seed
    lowest            27.50   -   27.5  18446744073709551615  27.5  18446744073709551615

    Lineages surviving  mean  sd  least                  seed  most                  seed
    lowest              9.00   -      9  18446744073709551615     9  18446744073709551615

    Distinct genomes  mean  sd  least                  seed  most                  seed
    lowest            6.00   -      6  18446744073709551615     6  18446744073709551615

    Borrowed instructions   mean  sd  least                  seed  most                  seed
    lowest                 4.00%   -     4%  18446744073709551615    4%  18446744073709551615

                            lowest
    Instructions    size  lineages
    2,000          28.00      8.00
    4,000          28.00     14.00
    6,000          28.00     14.00
    8,000          28.00     14.00
    10,000         28.00     14.00
    12,000         28.00     12.00
    14,000         28.00     10.00
    16,000         30.00     10.00
    18,000         27.50      9.00
    20,000         27.50      9.00

    """

  expect_output(
    "--seeds 1 --seed 18446744073709551615 --size 1000 --instructions 20000 --policy lowest",
    expected,
  )
}

test "a study of no instructions has no borrowed measure" with scenarios {
  expected = """
    Seeds 0 to 999, 0 instructions, 100 bytes of soup, mutation off, reach 100
    Ancestor of size 28: 11213079980000d652f041000000000012e4a0a4b800c84260000010
    Mutation is off, so every seed gives the same run, and there is no p.

    Runs with  no birth in the last tenth  no death
    lowest                          1,000     1,000
    tightest                        1,000     1,000

    Mean genome size   mean    sd  least  seed  most  seed
    lowest            28.00  0.00   28.0     0  28.0     0
    tightest          28.00  0.00   28.0     0  28.0     0

    Seed by seed             higher   same  lower  p
    lowest against tightest       0  1,000      0  -

    Lineages surviving  mean    sd  least  seed  most  seed
    lowest              1.00  0.00      1     0     1     0
    tightest            1.00  0.00      1     0     1     0

    Seed by seed             higher   same  lower  p
    lowest against tightest       0  1,000      0  -

    Distinct genomes  mean    sd  least  seed  most  seed
    lowest            1.00  0.00      1     0     1     0
    tightest          1.00  0.00      1     0     1     0

    Seed by seed             higher   same  lower  p
    lowest against tightest       0  1,000      0  -

                            lowest          tightest
    Instructions    size  lineages    size  lineages
    0              28.00      1.00   28.00      1.00
    0              28.00      1.00   28.00      1.00
    0              28.00      1.00   28.00      1.00
    0              28.00      1.00   28.00      1.00
    0              28.00      1.00   28.00      1.00
    0              28.00      1.00   28.00      1.00
    0              28.00      1.00   28.00      1.00
    0              28.00      1.00   28.00      1.00
    0              28.00      1.00   28.00      1.00
    0              28.00      1.00   28.00      1.00

    """

  expect_output(
    "--seeds 1000 --seed 0 --size 100 --instructions 0 --mutation 0 --policy lowest --policy tightest",
    expected,
  )
}

test "--csv goes by seed, then policy, then census" with scenarios {
  expected = """
    seed,policy,census,instructions,creatures,genome_bytes,distinct_genomes,lineages_founded,lineages_surviving,next_to_kin,births,deaths,borrowed,occupied_bytes,free_bytes,free_blocks,history
    9,nearest,1,5000,15,441,12,15,15,0,14,0,943,821,679,1,14c1d250491a36f0
    9,nearest,2,10001,24,681,18,24,20,0,27,4,1989,1190,310,3,6b162397b3523dc0
    9,nearest,3,15001,26,697,23,24,15,1,41,16,2541,1157,343,8,233b28a460bf167d
    9,nearest,4,20002,27,738,22,24,11,3,56,30,3644,1167,333,12,462f3952ce0ab5b6
    9,nearest,5,25002,26,666,22,24,9,7,69,44,5247,1189,311,17,fac1294b554b995c
    9,nearest,6,30003,30,713,23,24,8,13,80,51,7043,1181,319,16,709b93ff901c300c
    9,nearest,7,35003,30,701,21,24,7,16,89,60,8913,1192,308,16,cbf7bed142c1856e
    9,nearest,8,40004,30,763,22,24,5,12,104,75,10314,1186,314,16,88fe5cddbf40552f
    9,nearest,9,45004,29,745,25,24,4,12,118,90,11483,1199,301,16,40096e3f3f17148e
    9,nearest,10,50005,29,781,21,24,4,17,131,103,12684,1170,330,13,ad00d1263b90c89c
    9,tightest,1,5000,16,468,12,16,16,0,15,0,927,842,658,1,6a40a891c3b364ef
    9,tightest,2,10001,25,675,16,24,20,0,30,6,1879,1175,325,3,dbfed7defbd16e33
    9,tightest,3,15001,28,740,22,24,16,1,44,17,2508,1154,346,6,d3268cc6374f456b
    9,tightest,4,20002,29,758,23,24,13,0,53,25,2983,1187,313,7,992c0ecc0b450686
    9,tightest,5,25002,28,730,23,24,8,4,63,36,3498,1162,338,12,a2ee308db4fbb829
    9,tightest,6,30003,28,730,26,24,7,3,72,45,4180,1158,342,12,f36d34f15c910842
    9,tightest,7,35003,29,762,24,24,5,5,84,56,4831,1150,350,12,4f872ce924ef6f90
    9,tightest,8,40004,28,737,22,24,5,5,92,65,5464,1152,348,12,b0518f03c6a839a7
    9,tightest,9,45004,27,717,17,24,5,5,105,79,5813,1166,334,14,9811d1a6288796b0
    9,tightest,10,50005,24,644,16,24,4,7,118,95,6370,1174,326,15,06baa76864ec4b56
    10,nearest,1,5000,13,364,6,13,13,0,12,0,4,644,856,1,4775ad99add6ba77
    10,nearest,2,10001,21,616,15,25,16,0,34,14,518,1173,327,6,9462a97d514dd385
    10,nearest,3,15001,22,610,17,25,15,1,43,22,1503,1167,333,9,0218fecfb5969e29
    10,nearest,4,20002,19,610,17,25,10,3,57,39,2482,1161,339,13,a4539d3de4eaa4ba
    10,nearest,5,25002,20,642,18,25,10,5,63,44,2938,1192,308,12,c00bee5ebdf73c7b
    10,nearest,6,30003,23,670,20,25,8,11,69,47,3410,1192,308,10,4f45ed6f6ec5e868
    10,nearest,7,35003,22,673,16,25,5,10,76,55,4114,1173,327,10,5098e7d40a5ae823
    10,nearest,8,40004,20,644,15,25,5,7,87,68,4498,1173,327,9,f5f4d3a5c9031e5a
    10,nearest,9,45004,22,644,19,25,4,10,99,78,4686,1188,312,12,e38c19a70eed7fbb
    10,nearest,10,50005,25,682,20,25,4,10,111,87,5548,1185,315,7,25938dd8319f1862
    10,tightest,1,5000,13,364,6,13,13,0,12,0,18,642,858,1,d6d55ff554df14f5
    10,tightest,2,10001,22,616,14,25,16,0,32,11,517,1172,328,1,930bcdc9d608ed87
    10,tightest,3,15001,23,640,16,25,14,0,44,22,1006,1160,340,5,32d5991d140461cf
    10,tightest,4,20002,20,607,17,25,11,1,57,38,1622,1183,317,8,95b886224b512b20
    10,tightest,5,25002,24,673,21,25,10,2,70,47,2466,1193,307,10,86142a485df28b4d
    10,tightest,6,30003,28,723,23,25,9,1,84,57,3166,1181,319,12,1e1bf79ad4ad2e32
    10,tightest,7,35003,30,752,22,25,7,4,94,65,4165,1194,306,14,81ece0f463f4b865
    10,tightest,8,40004,26,692,23,25,7,6,101,76,5288,1163,337,17,e5902effb1e25b69
    10,tightest,9,45004,27,708,25,25,7,7,108,82,6443,1174,326,18,c9a04e6ba5452b7e
    10,tightest,10,50005,27,765,24,25,6,9,115,89,7527,1194,306,18,fee874131ff0e14f

    """

  expect_output(
    "--seeds 2 --seed 9 --csv --size 1500 --instructions 50005 --mutation 30 --policy tightest --policy nearest",
    expected,
  )
}

test "each run in a study is the run that its seed and policy give alone" with scenarios {
  plants = each("", "--plant 300:{host_hex} --plant 60:{parasite_hex}")
  options = "--size 600 --instructions 6000 --mutation 10 {plants}"
  with_tool(() => {
    var alone = List<List<Text>>()
    for seed in 3..8 {
      for policy in Policy.all {
        alone += csv_rows("{options} --seed {seed} --policy {policy.name}")
      }
    }

    expect csv_rows("{options} --seed 3 --seeds 5") == alone
  })
}

fn expect_plant_refused(arguments: Str, reason: Str) {
  with_tool(() => {
    result = run_command(arguments)
    expect result.exit_code == 2 and result.stdout == ""
    expect result.stderr.contains("--plant {reason}")
  })
}

test "a plant of the wrong form is refused" with scenarios {
  arguments = each(
    "--size 1000 --plant 1500:{parasite_hex}",
    "--plant 1000:60 --size 1000",
    "--plant 60:112",
    "--plant {parasite_hex}",
    "--plant 60:11 --plant -70:11",
  )

  expect_plant_refused("{arguments} {each("", "--csv", "--seeds 2", "--list")}", "needs")
}

test "a plant that would share a byte is refused" with scenarios {
  (plants, address) = each(
    ("--plant 0:60", 0),
    ("--plant 27:60", 27),
    ("--plant 99:6060", 99),
    ("--plant 50:6060 --plant 51:60", 51),
    ("--plant 51:60 --plant 70:60 --plant 50:6060", 50),
  )

  expect_plant_refused("--size 100 {plants} {each("", "--csv")}", "at {address} would overlap")
}

test "plants may touch each other and both ends of the ancestor, up to 80% full" with scenarios {
  full = "--size 10 --instructions 999 --ancestor 6060 --plant 9:60 --plant 2:606060 --plant 5:6060"
  with_tool(() => { expect cells(full, "Occupied bytes") == ["8", "8", "8"] })
  expect_plant_refused("{full} --plant 7:60", "adds too much")
}

test "--list lists only the ancestor" with scenarios {
  expect_output("--list --ancestor 11 --plant 60:f0 --plant 0:f0", "   0  11  mark 1\n")
}

test "a planted parasite outlasts the run only under tightest" with scenarios {
  expected = """
    Seed 1, 600,000 instructions, 4,000 bytes of soup, mutation off, reach 100
    Ancestor of size 18: 1121307998d652f04112e4a0a4b8c8426010
    Planted at 60, of size 10: 1121307998d652f04110

    At the end                        nearest            lowest          tightest
    Creatures                             143                88               179
    Mean genome size                     18.0              18.0              15.9
    Distinct genomes                        1                 1                 2
    Mean generation                      49.7              45.7              41.4
    Lineages founded                      130               140               140
    Lineages surviving                     88                32                34
    Living next to kin                    36%                7%               11%
      if they were shuffled                1%                6%                9%
    Births                              4,176             3,928             3,732
    Deaths                              4,035             3,842             3,555
    Mean bytes from parent                 86               968               974
    Borrowed instructions                  0%               16%               41%
    Occupied bytes                      3,186             3,168             3,194
    Free bytes                            814               832               806
    Free blocks                            32                23                44
    History                  531024d2b8771e72  2e58db9259ad9c41  92c2292259a25135

                                     nearest                      lowest                    tightest
    Instructions    size  lineages  borrowed    size  lineages  borrowed    size  lineages  borrowed
    60,000          18.0        88        3%    14.6        58       52%    14.5        57       52%
    120,000         18.0        88        0%    14.5        43       43%    15.0        42       43%
    180,000         18.0        88        0%    16.2        36       35%    13.4        39       43%
    240,000         18.0        88        0%    16.8        35       14%    13.6        38       43%
    300,000         18.0        88        0%    17.5        34       10%    14.4        38       43%
    360,000         18.0        88        0%    18.0        32        3%    15.0        36       43%
    420,000         18.0        88        0%    18.0        32        0%    15.1        35       41%
    480,000         18.0        88        0%    18.0        32        0%    15.0        35       37%
    540,000         18.0        88        0%    18.0        32        0%    15.7        35       31%
    600,000         18.0        88        0%    18.0        32        0%    15.9        34       31%

    Genome size  nearest                        lowest                        tightest
    10                0%                            0%                             26%  #####
    18              100%  ####################    100%  ####################       74%  ###############
    other             0%                            0%                              0%

    == nearest ==

    Lineage  creatures  share  mean size  founded by birth
    A                2     1%       18.0                74
    B                2     1%       18.0                75
    C                2     1%       18.0                76
    D                2     1%       18.0                77
    E                2     1%       18.0                78

    Creatures  size  genome
          143    18  1121307998d652f04112e4a0a4b8c8426010

    |  ++F+++R+++++ V+IY+B+++++Q    +++++++++++++W   DEOKKSLT++ +P++ | 60,000
    | F+++Z++++ +VA+++++J++ +++Q++++++++ + ++++ ++ ++ + E  LM+P++++  | 120,000
    |+   +++Y++++NB+++++J+++ +++ +Q+++  ++ + +++ ++ XU+DETOLM+P+++  F| 180,000
    |+ +YZ++RI+++ B++++ +J +   ++++ ++++++  + +++ W XU+HTTKLOC++++ +F| 240,000
    | ++ Y  +RRV++A+N+++ +++J+++++Q  +++  ++ +++++W+X++ HDEKMC++P+++F| 300,000
    |S ++ZYR+I  ++ + + + + ++ +++++Q++++++++++++++++++U+T+DGK  +P++S+| 360,000
    |+ ++Z ++R+ ++VA+N  +  +++J++  ++++++   ++ + + W+X++ HDGKLCOP++SF| 420,000
    |+  + +++ I B+V+++ ++ + +++   ++++Q+++  +++++++++X++   DGMCM++P+F| 480,000
    |++ ++Y+ +RI+B+V++++ +++ +++ +++ ++++++ ++++  ++++X++  DEHL+++++F| 540,000
    |PSO +ZY  IR++  A++  ++N   +J  ++  ++Q++++ ++++++++XUTKDDGH++ +FF| 600,000

    == lowest ==

    Lineage  creatures  share  mean size  founded by birth
    A               12    14%       18.0                93
    B               10    11%       18.0                92
    C                8     9%       18.0                90
    D                8     9%       18.0                91
    E                7     8%       18.0                89

    Creatures  size  genome
           88    18  1121307998d652f04112e4a0a4b8c8426010

    |+LA+N+COT+R.I  ...E.IEJ.A.VDQ.+TEA. ...F.S  .DX. EH D KP        | 60,000
    |. C...E...D . ..C .+.I.+X +V  .F...LEHC....MACYDFRL+T   E       | 120,000
    |D+P.ACE. .AKCAAGXEAUB+QELBB.V.FE+G..E.IADSCE . HXDBBEEIA        | 180,000
    |HB+.EEGBB+CMEOAVGDCGE.DTAAB FDS+B +BABOB H GHCFAJJWGC+A         | 240,000
    |EXG.CEFDG MNEMBD FFFGD  AOFDMNF+PWTCKHEUEG+Y DAL  ABDYPG+       | 300,000
    |OMIKAEHCEDYXAARKDBDDIGUMGCAHJFHAEBADBBFQADD+UFC CBE GDL+        | 360,000
    |DIX GEBFBQ F+CBBXIACILU EAIDFBNCBEB BEDJWC TUEALPLFRBYJ         | 420,000
    |ACFFB AVIIBAAF+KFCMASDUDAMATAFC  AIEBAJ DWAEJB DEDYFEJL         | 480,000
    |VFACBCKGOKE+DEKAMDAGMAUAFLDEUBWDGX BHDJ +GWEFAYRGDETAD          | 540,000
    |GC+AKFAEXBHFMBAABHAKIIVMZAACU+YCBEBCNPGA EGAYLCFBFANDA          | 600,000

    == tightest ==

    Lineage  creatures  share  mean size  founded by birth
    A               45    25%       10.0               111
    B               14     8%       18.0                93
    C               12     7%       18.0                92
    D               10     6%       18.0                91
    E                8     4%       18.0                86

    Creatures  size  genome
          132    18  1121307998d652f04112e4a0a4b8c8426010
           47    10  1121307998d652f04110

    |  D++NIOS++.HHG...C..HRD .YI+.NSIB  ...H.OIMVIYHTDEU CF +J      | 60,000
    |      F.AJGY+Z..F..  TXW..JB WIR.AVC+A.CA.+ .+ D.G.BM+I.+.WI M  | 120,000
    |    +EJR.+GDG... ..GCII...  ICWU..+TNDC SCZ KA....+DK .EHMO.XG  | 180,000
    |     JAEGW+.+WONF.B .. MG.AQXIAW.L+XCJCW ++ .A..HA+.BJCHS .HBBE | 240,000
    |      . RAI CHCQE WA WAIHA+CCMWW.M+ HCFCOBEA GPRI J.MGUFDH. BKE | 300,000
    |+      .GD+KAE P.XABAWWGA DG+AAWMA+. A+++AKCGGORAY  GC L+  WBY.S| 360,000
    |MC      YI+ .IW+WEHHW WW.WXWCWQ+AB +DBWWCVBWDBAWBBW BWA +KFZJW.J| 420,000
    |HGIHU      DCWJMWGQC+DGYWAXNLGLAWBA.WW CCB+.+ACVGI.H.LWKWWTM++ A| 480,000
    |ENHD       G..RJWOZGDPGUMACBAWSKHGEA.AICCGJ+AFHYWSZX   BCBBBIC..| 540,000
    |AC  +       +CHAFDDFABBBA YIVABACAB FV CBADAAGFB+B+NFAGMEABJLJAA| 600,000

    A map has a row for each census, and shows who holds evenly spaced bytes of the soup:
    a letter or + is a lineage that survives, a dot is one that will die out, and a blank is free.

    """

  creatures = "--ancestor {host_hex} --plant 60:{parasite_hex}"
  expect_output("--size 4000 --instructions 600000 --mutation 0 {creatures}", expected)
}

test "each plant founds a lineage, and planting isn't a birth" with scenarios {
  expected = """
    Seed 1, 0 instructions, 2,000 bytes of soup, mutation 1 in 200, reach 100
    Ancestor of size 28: 11213079980000d652f041000000000012e4a0a4b800c84260000010
    Planted at 1500, of size 28: 11213079980000d652f041000000000012e4a0a4b800c84260000010
    Planted at 1000, of size 18: 1121307998d652f04112e4a0a4b8c8426010
    Planted at 28, of size 1: 60

    At the end                        nearest
    Creatures                               4
    Mean genome size                     18.8
    Distinct genomes                        3
    Mean generation                       0.0
    Lineages founded                        4
    Lineages surviving                      4
    Living next to kin                     0%
      if they were shuffled                0%
    Births                                  0
    Deaths                                  0
    Mean bytes from parent                  -
    Borrowed instructions                   -
    Occupied bytes                         75
    Free bytes                          1,925
    Free blocks                             3
    History                  0000000000000000

                                     nearest
    Instructions    size  lineages  borrowed
    0               18.8         4         -
    0               18.8         4         -
    0               18.8         4         -
    0               18.8         4         -
    0               18.8         4         -
    0               18.8         4         -
    0               18.8         4         -
    0               18.8         4         -
    0               18.8         4         -
    0               18.8         4         -

    Genome size  nearest
    1                25%  #####
    18               25%  #####
    28               50%  ##########
    other             0%

    == nearest ==

    Lineage  creatures  share  mean size  founded by birth
    A                1    25%       28.0                 0
    B                1    25%       28.0                 0
    C                1    25%       18.0                 0
    D                1    25%        1.0                 0

    Creatures  size  genome
            2    28  11213079980000d652f041000000000012e4a0a4b800c84260000010
            1    18  1121307998d652f04112e4a0a4b8c8426010
            1     1  60

    |A                               C               B               | 0
    |A                               C               B               | 0
    |A                               C               B               | 0
    |A                               C               B               | 0
    |A                               C               B               | 0
    |A                               C               B               | 0
    |A                               C               B               | 0
    |A                               C               B               | 0
    |A                               C               B               | 0
    |A                               C               B               | 0

    A map has a row for each census, and shows who holds evenly spaced bytes of the soup:
    a letter or + is a lineage that survives, a dot is one that will die out, and a blank is free.

    """

  creatures = "--plant 1500:{ancestor_hex} --plant 1000:{host_hex} --plant 28:60"
  expect_output("--size 2000 --instructions 0 --policy nearest {creatures}", expected)
}

test "plants take turns and die in the order given, whatever their addresses" with scenarios {
  expected = """
    seed,policy,census,instructions,creatures,genome_bytes,distinct_genomes,lineages_founded,lineages_surviving,next_to_kin,births,deaths,borrowed,occupied_bytes,free_bytes,free_blocks,history
    1,lowest,1,120,4,74,3,4,4,0,0,0,17,148,152,4,0000000000000000
    1,lowest,2,240,4,74,3,4,4,0,0,0,41,148,152,4,0000000000000000
    1,lowest,3,360,4,74,3,4,4,0,0,0,65,148,152,4,0000000000000000
    1,lowest,4,480,7,120,3,7,7,0,3,0,98,158,142,4,083e9a28cacfbf77
    1,lowest,5,600,7,120,3,7,7,0,3,0,139,204,96,4,083e9a28cacfbf77
    1,lowest,6,720,7,120,3,7,7,0,3,0,163,240,60,4,083e9a28cacfbf77
    1,lowest,7,840,7,120,3,7,7,0,3,0,209,240,60,4,083e9a28cacfbf77
    1,lowest,8,960,7,112,3,8,7,0,4,1,243,214,86,6,9f4fb6609d8687a5
    1,lowest,9,1080,7,122,3,8,6,1,5,2,267,206,94,5,973de017f0f8afa3
    1,lowest,10,1200,7,122,3,8,6,1,5,2,308,216,84,5,973de017f0f8afa3

    """

  creatures = "--ancestor {host_hex} --plant 200:{host_hex} --plant 100:{ancestor_hex} --plant 60:{parasite_hex} --csv"
  expect_output("--size 300 --instructions 1200 --mutation 0 --policy lowest {creatures}", expected)
}

test "a study lists its plants, and starts every run with them" with scenarios {
  expected = """
    Seeds 7 to 12, 60,000 instructions, 3,000 bytes of soup, mutation 1 in 200, reach 100
    Ancestor of size 28: 11213079980000d652f041000000000012e4a0a4b800c84260000010
    Planted at 1200, of size 18: 1121307998d652f04112e4a0a4b8c8426010
    Planted at 1218, of size 10: 1121307998d652f04110

    Mean genome size   mean    sd  least  seed  most  seed
    nearest           13.32  0.63   12.6    12  14.1    10
    lowest            16.23  1.56   13.2    11  17.4     9
    tightest          15.83  1.67   12.9    11  17.5     8

    Seed by seed              higher  same  lower      p
    nearest against lowest         1     0      5  0.219
    nearest against tightest       1     0      5  0.219
    lowest against tightest        4     0      2  0.688

    Lineages surviving   mean    sd  least  seed  most  seed
    nearest             31.50  2.88     28     7    36     9
    lowest              29.17  5.04     25     7    38    11
    tightest            28.83  3.97     26     9    36    11

    Seed by seed              higher  same  lower      p
    nearest against lowest         4     0      2  0.688
    nearest against tightest       4     1      1  0.375
    lowest against tightest        3     1      2  1.000

    Distinct genomes  mean    sd  least  seed  most  seed
    nearest           9.17  2.93      6    11    14    10
    lowest            8.50  2.35      7     9    13    10
    tightest          9.50  3.94      6     8    17    10

    Seed by seed              higher  same  lower      p
    nearest against lowest         3     0      3  1.000
    nearest against tightest       2     1      3  1.000
    lowest against tightest        2     0      4  0.688

    Borrowed instructions    mean     sd  least  seed  most  seed
    nearest                41.50%  5.28%    35%    10   50%    12
    lowest                 41.17%  4.12%    36%     8   47%    11
    tightest               41.00%  6.54%    30%     8   47%    10

    Seed by seed              higher  same  lower      p
    nearest against lowest         3     1      2  1.000
    nearest against tightest       3     0      3  1.000
    lowest against tightest        3     1      2  1.000

                           nearest            lowest          tightest
    Instructions    size  lineages    size  lineages    size  lineages
    6,000          12.82     45.00   14.60     38.67   14.60     38.67
    12,000         12.63     69.00   14.15     75.33   14.15     75.33
    18,000         12.98    105.17   13.63     86.50   13.63     86.50
    24,000         12.85     82.50   13.85     71.83   13.85     71.83
    30,000         13.43     66.83   14.33     59.67   14.37     59.67
    36,000         13.37     53.33   14.95     51.83   15.00     51.67
    42,000         14.03     42.67   15.40     40.67   15.48     39.67
    48,000         13.85     36.17   16.48     31.33   16.30     30.33
    54,000         14.43     32.83   16.27     31.00   15.82     29.83
    60,000         13.32     31.50   16.23     29.17   15.83     28.83

    """

  creatures = "--plant 1200:{host_hex} --plant 1218:{parasite_hex}"
  expect_output("--size 3000 --seed 7 --seeds 6 --instructions 60000 {creatures}", expected)
}

test "plants may be smaller than any child" with scenarios {
  expected = """
    seed,policy,census,instructions,creatures,genome_bytes,distinct_genomes,lineages_founded,lineages_surviving,next_to_kin,births,deaths,borrowed,occupied_bytes,free_bytes,free_blocks,history
    1,tightest,1,2000,10,130,6,10,10,0,6,0,574,166,334,3,e0fce669b12d2b45
    1,tightest,2,4000,12,199,5,15,12,0,11,3,843,379,121,3,a72e3df3f5607129
    1,tightest,3,6000,15,270,8,15,8,1,24,13,1171,376,124,1,cacbbdca306b0858
    1,tightest,4,8000,13,218,6,15,5,4,35,26,1484,388,112,5,387af4589d0b9c52
    1,tightest,5,10000,12,200,6,15,4,0,44,36,1754,390,110,4,794ce49cc9790925
    1,tightest,6,12000,11,198,3,15,3,3,52,45,2000,396,104,5,c60d6af85ee20440
    1,tightest,7,14000,17,306,8,15,3,5,69,56,2072,396,104,5,6f840b34731330c4
    1,tightest,8,16000,15,288,12,15,3,6,77,66,2224,396,104,5,711411d4395e46e9
    1,tightest,9,18000,13,234,9,15,3,7,83,74,2802,375,125,6,89c8a93377825254
    1,tightest,10,20000,13,233,8,15,3,1,89,80,3291,391,109,6,d2be64a9ea8250e5

    """

  creatures = "--ancestor 00 --plant 3:a0b0 --plant 400:{host_hex} --plant 1:60 --csv"
  expect_output(
    "--size 500 --instructions 20000 --mutation 40 --policy tightest {creatures}",
    expected,
  )
}

test "a study without mutation says that it has one run, and has no p" with scenarios {
  expected = """
    Seeds 1 to 20, 100,000 instructions, 4,000 bytes of soup, mutation off, reach 100
    Ancestor of size 18: 1121307998d652f04112e4a0a4b8c8426010
    Planted at 60, of size 10: 1121307998d652f04110
    Mutation is off, so every seed gives the same run, and there is no p.

    Mean genome size   mean    sd  least  seed  most  seed
    nearest           18.00  0.00   18.0     1  18.0     1
    lowest            13.60  0.00   13.6     1  13.6     1
    tightest          13.80  0.00   13.8     1  13.8     1

    Seed by seed              higher  same  lower  p
    nearest against lowest        20     0      0  -
    nearest against tightest      20     0      0  -
    lowest against tightest        0     0     20  -

    Lineages surviving   mean    sd  least  seed  most  seed
    nearest             88.00  0.00     88     1    88     1
    lowest              43.00  0.00     43     1    43     1
    tightest            47.00  0.00     47     1    47     1

    Seed by seed              higher  same  lower  p
    nearest against lowest        20     0      0  -
    nearest against tightest      20     0      0  -
    lowest against tightest        0     0     20  -

    Distinct genomes  mean    sd  least  seed  most  seed
    nearest           1.00  0.00      1     1     1     1
    lowest            2.00  0.00      2     1     2     1
    tightest          2.00  0.00      2     1     2     1

    Seed by seed              higher  same  lower  p
    nearest against lowest         0     0     20  -
    nearest against tightest       0     0     20  -
    lowest against tightest        0    20      0  -

    Borrowed instructions    mean     sd  least  seed  most  seed
    nearest                 2.00%  0.00%     2%     1    2%     1
    lowest                 48.00%  0.00%    48%     1   48%     1
    tightest               49.00%  0.00%    49%     1   49%     1

    Seed by seed              higher  same  lower  p
    nearest against lowest         0     0     20  -
    nearest against tightest       0     0     20  -
    lowest against tightest        0     0     20  -

                           nearest            lowest          tightest
    Instructions    size  lineages    size  lineages    size  lineages
    10,000         17.80     66.00   12.40     70.00   12.40     70.00
    20,000         18.00     89.00   12.10    124.00   12.10    124.00
    30,000         18.00     88.00   12.80     99.00   12.80     99.00
    40,000         18.00     88.00   13.40     88.00   13.40     88.00
    50,000         18.00     88.00   12.50     73.00   12.50     73.00
    60,000         18.00     88.00   14.60     58.00   14.50     57.00
    70,000         18.00     88.00   13.10     58.00   12.80     57.00
    80,000         18.00     88.00   14.50     45.00   14.40     49.00
    90,000         18.00     88.00   14.90     45.00   14.50     49.00
    100,000        18.00     88.00   13.60     43.00   13.80     47.00

    """

  creatures = "--ancestor {host_hex} --plant 60:{parasite_hex}"
  expect_output("--size 4000 --instructions 100000 --mutation 0 {creatures} --seeds 20", expected)
}

test "a study without mutation says so even of one seed and one policy" with scenarios {
  expected = """
    Seeds 1 to 1, 30,000 instructions, 1,000 bytes of soup, mutation off, reach 100
    Ancestor of size 28: 11213079980000d652f041000000000012e4a0a4b800c84260000010
    Mutation is off, so every seed gives the same run, and there is no p.

    Mean genome size   mean  sd  least  seed  most  seed
    tightest          28.00   -   28.0     1  28.0     1

    Lineages surviving   mean  sd  least  seed  most  seed
    tightest            14.00   -     14     1    14     1

    Distinct genomes  mean  sd  least  seed  most  seed
    tightest          1.00   -      1     1     1     1

    Borrowed instructions   mean  sd  least  seed  most  seed
    tightest               0.00%   -     0%     1    0%     1

                          tightest
    Instructions    size  lineages
    3,000          28.00     11.00
    6,000          28.00     14.00
    9,000          28.00     14.00
    12,000         28.00     14.00
    15,000         28.00     14.00
    18,000         28.00     14.00
    21,000         28.00     14.00
    24,000         28.00     14.00
    27,000         28.00     14.00
    30,000         28.00     14.00

    """

  expect_output(
    "--size 1000 --instructions 30000 --mutation 0 --seeds 1 --policy tightest",
    expected,
  )
}

test "mutation that's too rare to happen still has its p" with scenarios {
  expected = """
    Seeds 1 to 6, 40,000 instructions, 2,000 bytes of soup, mutation 1 in 1,000,000,000,000, reach 100
    Ancestor of size 28: 11213079980000d652f041000000000012e4a0a4b800c84260000010

    Mean genome size   mean    sd  least  seed  most  seed
    nearest           28.00  0.00   28.0     1  28.0     1
    lowest            28.00  0.00   28.0     1  28.0     1
    tightest          28.00  0.00   28.0     1  28.0     1

    Seed by seed              higher  same  lower      p
    nearest against lowest         0     6      0  1.000
    nearest against tightest       0     6      0  1.000
    lowest against tightest        0     6      0  1.000

    Lineages surviving   mean    sd  least  seed  most  seed
    nearest             27.00  0.00     27     1    27     1
    lowest              27.00  0.00     27     1    27     1
    tightest            27.00  0.00     27     1    27     1

    Seed by seed              higher  same  lower      p
    nearest against lowest         0     6      0  1.000
    nearest against tightest       0     6      0  1.000
    lowest against tightest        0     6      0  1.000

    Distinct genomes  mean    sd  least  seed  most  seed
    nearest           1.00  0.00      1     1     1     1
    lowest            1.00  0.00      1     1     1     1
    tightest          1.00  0.00      1     1     1     1

    Seed by seed              higher  same  lower      p
    nearest against lowest         0     6      0  1.000
    nearest against tightest       0     6      0  1.000
    lowest against tightest        0     6      0  1.000

    Borrowed instructions   mean     sd  least  seed  most  seed
    nearest                0.00%  0.00%     0%     1    0%     1
    lowest                 0.00%  0.00%     0%     1    0%     1
    tightest               0.00%  0.00%     0%     1    0%     1

    Seed by seed              higher  same  lower      p
    nearest against lowest         0     6      0  1.000
    nearest against tightest       0     6      0  1.000
    lowest against tightest        0     6      0  1.000

                           nearest            lowest          tightest
    Instructions    size  lineages    size  lineages    size  lineages
    4,000          28.00     16.00   28.00     16.00   28.00     16.00
    8,000          28.00     28.00   28.00     28.00   28.00     28.00
    12,000         28.00     28.00   28.00     28.00   28.00     28.00
    16,000         28.00     27.00   28.00     27.00   28.00     27.00
    20,000         28.00     27.00   28.00     27.00   28.00     27.00
    24,000         28.00     27.00   28.00     27.00   28.00     27.00
    28,000         28.00     27.00   28.00     27.00   28.00     27.00
    32,000         28.00     27.00   28.00     27.00   28.00     27.00
    36,000         28.00     27.00   28.00     27.00   28.00     27.00
    40,000         28.00     27.00   28.00     27.00   28.00     27.00

    """

  expect_output("--size 2000 --seeds 6 --instructions 40000 --mutation 1000000000000", expected)
}

test "a study counts the runs that have stopped breeding" with scenarios {
  expected = """
    Seeds 1 to 12, 60,000 instructions, 300 bytes of soup, mutation 1 in 30, reach 100
    Ancestor of size 28: 11213079980000d652f041000000000012e4a0a4b800c84260000010

    Runs with  no birth in the last tenth  no death
    nearest                            11         0
    lowest                              9         0
    tightest                           12         0

    Mean genome size   mean     sd  least  seed  most  seed
    nearest           32.70  12.75   14.3     7  52.0     2
    lowest            36.48  15.78   17.0    11  74.0     1
    tightest          29.93  13.51   15.8    11  70.0     6

    Seed by seed              higher  same  lower      p
    nearest against lowest         5     2      5  1.000
    nearest against tightest       6     1      5  1.000
    lowest against tightest        8     1      3  0.227

    Lineages surviving  mean    sd  least  seed  most  seed
    nearest             1.17  0.58      1     1     3     4
    lowest              1.17  0.39      1     1     2     6
    tightest            1.25  0.62      1     1     3     5

    Seed by seed              higher  same  lower      p
    nearest against lowest         1     9      2  1.000
    nearest against tightest       1     9      2  1.000
    lowest against tightest        1    10      1  1.000

    Distinct genomes  mean    sd  least  seed  most  seed
    nearest           3.00  1.41      1     5     5     1
    lowest            3.17  1.19      2     4     5     3
    tightest          4.42  1.68      2     6     7     2

    Seed by seed              higher  same  lower      p
    nearest against lowest         4     2      6  0.754
    nearest against tightest       3     3      6  0.508
    lowest against tightest        1     4      7  0.070

    Borrowed instructions    mean      sd  least  seed  most  seed
    nearest                34.58%  21.55%     2%     5   72%     8
    lowest                 27.83%  17.28%     1%     8   59%     5
    tightest               32.92%  19.23%     1%     6   66%     8

    Seed by seed              higher  same  lower      p
    nearest against lowest         7     0      5  0.774
    nearest against tightest       6     0      6  1.000
    lowest against tightest        5     0      7  0.774

                           nearest            lowest          tightest
    Instructions    size  lineages    size  lineages    size  lineages
    6,000          28.64      1.25   28.56      1.42   31.48      1.33
    12,000         32.28      1.17   29.15      1.17   31.62      1.25
    18,000         32.36      1.17   30.01      1.17   30.54      1.25
    24,000         31.18      1.17   33.93      1.17   30.67      1.25
    30,000         35.13      1.17   32.98      1.17   29.70      1.25
    36,000         31.92      1.17   33.65      1.17   30.32      1.25
    42,000         31.68      1.17   35.58      1.17   29.93      1.25
    48,000         31.60      1.17   35.93      1.17   29.93      1.25
    54,000         31.60      1.17   36.23      1.17   29.93      1.25
    60,000         32.70      1.17   36.48      1.17   29.93      1.25

    """

  expect_output("--size 300 --seeds 12 --instructions 60000 --mutation 30", expected)
}

test "a study counts the runs in which nobody has died" with scenarios {
  expected = """
    Seeds 1 to 10, 28,000 instructions, 3,000 bytes of soup, mutation 1 in 20, reach 100
    Ancestor of size 28: 11213079980000d652f041000000000012e4a0a4b800c84260000010

    Runs with  no birth in the last tenth  no death
    nearest                             1         3
    tightest                            1         6

    Mean genome size   mean    sd  least  seed  most  seed
    nearest           29.22  3.05   23.0     5  34.2     6
    tightest          28.33  1.02   26.3     5  29.9    10

    Seed by seed              higher  same  lower      p
    nearest against tightest       6     1      3  0.508

    Lineages surviving   mean    sd  least  seed  most  seed
    nearest             39.90  6.28     31     6    50     5
    tightest            41.40  7.89     28     4    53     9

    Seed by seed              higher  same  lower      p
    nearest against tightest       5     0      5  1.000

    Distinct genomes   mean    sd  least  seed  most  seed
    nearest           38.20  5.16     27     6    43     9
    tightest          35.90  8.60     22     4    48     7

    Seed by seed              higher  same  lower      p
    nearest against tightest       7     0      3  0.344

    Borrowed instructions    mean      sd  least  seed  most  seed
    nearest                16.00%  12.16%     2%     3   44%     5
    tightest               15.50%  10.72%     5%     3   35%     7

    Seed by seed              higher  same  lower      p
    nearest against tightest       5     2      3  0.727

                           nearest          tightest
    Instructions    size  lineages    size  lineages
    2,800          28.59      8.00   27.73      7.50
    5,600          28.54     13.70   27.80     11.90
    8,400          28.54     19.30   27.86     17.10
    11,200         28.74     24.20   27.81     22.00
    14,000         28.73     29.60   27.98     25.70
    16,800         28.77     33.10   27.91     31.30
    19,600         29.23     40.40   27.95     35.00
    22,400         29.30     41.40   28.01     40.10
    25,200         29.14     42.50   28.10     40.70
    28,000         29.22     39.90   28.33     41.40

    """

  expect_output(
    "--size 3000 --seeds 10 --instructions 28000 --mutation 20 --policy tightest --policy nearest",
    expected,
  )
}

test "hosts that are planted from dense to sparse breed and die" with scenarios {
  expected = """
    seed,policy,census,instructions,creatures,genome_bytes,distinct_genomes,lineages_founded,lineages_surviving,next_to_kin,births,deaths,borrowed,occupied_bytes,free_bytes,free_blocks,history
    1,lowest,1,40000,382,6876,71,382,382,0,281,0,632,9699,10301,95,1e52b97942c7d3aa
    1,lowest,2,80000,604,10864,130,517,493,0,527,24,2776,15985,4015,80,8f234a0f346d3f8d
    1,lowest,3,120000,445,7992,122,517,353,0,605,261,5139,15985,4015,74,18b6a7efcc64eb7d
    1,lowest,4,160000,454,8203,121,517,278,0,945,592,7768,15985,4015,86,1ee0035622cc4906
    1,lowest,5,200000,671,12149,176,517,275,0,1209,639,11269,15998,4002,83,c01d92750beb64bf
    1,lowest,6,240000,450,8134,122,517,235,1,1292,943,15459,15995,4005,92,57a307d51b67272d
    1,lowest,7,280000,493,8825,145,517,210,1,1649,1257,19756,15991,4009,95,4e04aa97dac6f4d3
    1,lowest,8,320000,590,10573,163,517,202,2,1821,1332,23185,15970,4030,101,e386669862237065
    1,lowest,9,360000,462,8278,140,517,184,4,1988,1627,26614,15982,4018,110,672165db2ea463b1
    1,lowest,10,400000,590,10592,179,517,173,5,2324,1835,30572,15986,4014,113,bc4778cceac5d188

    """

  plants =
    List.filled_by(100, at => "--plant {100 + at * (at + 1) / 2 + 18 * at}:{host_hex}").join(" ")
  options = "--size 20000 --instructions 400000 --mutation 60 --policy lowest --csv"
  expect_output("{options} --ancestor {host_hex} {plants}", expected)
}

test "a search finds a mark on the far side of the soup" with scenarios {
  expected = """
    seed,policy,census,instructions,creatures,genome_bytes,distinct_genomes,lineages_founded,lineages_surviving,next_to_kin,births,deaths,borrowed,occupied_bytes,free_bytes,free_blocks,history
    1,nearest,1,50000,130,3821,69,130,130,0,127,0,5328,7443,12557,3,cada322026db2b21
    1,nearest,2,100000,221,6626,119,221,221,0,218,0,10989,12028,7972,3,e00086126e672513
    1,nearest,3,150000,284,8351,163,326,257,0,352,71,18490,15992,4008,26,9d8d8de9cd19e9a5
    1,nearest,4,200000,289,8345,177,326,200,0,512,226,25752,15986,4014,55,d9347b8068509b3c
    1,nearest,5,250000,323,9272,201,326,166,1,665,345,33258,15951,4049,86,7d7449d1a16cbd74
    1,nearest,6,300000,313,8809,189,326,135,10,729,419,40564,15951,4049,93,d279ddd51f206736
    1,nearest,7,350000,311,8689,195,326,116,10,864,556,49028,15995,4005,120,868fcbdfcbf904eb
    1,nearest,8,400000,298,8502,204,326,97,15,1026,731,58348,15917,4083,123,415234615186295b
    1,nearest,9,450000,338,9556,234,326,90,26,1167,832,67863,15963,4037,141,d85139c513e17444
    1,nearest,10,500000,327,9185,222,326,80,35,1227,903,76142,15947,4053,158,2a389052785d5ff3
    1,lowest,1,50000,120,3645,73,120,120,0,117,0,7078,6868,13132,3,abb6c8fa0a400545
    1,lowest,2,100000,203,6281,120,203,203,0,200,0,12363,12086,7914,3,8aa3984af7988411
    1,lowest,3,150000,281,8445,164,293,266,1,306,28,18105,15992,4008,13,cf462ac64f69580b
    1,lowest,4,200000,291,8434,182,293,203,0,454,166,24228,15967,4033,51,eacb3922a6a46c9e
    1,lowest,5,250000,299,8674,184,293,149,1,596,300,31003,15960,4040,75,caf0edf7c31654d3
    1,lowest,6,300000,334,9470,203,293,116,1,734,403,39126,15992,4008,90,cbece9df09e1c1c2
    1,lowest,7,350000,302,8428,187,293,108,1,792,493,48765,15963,4037,109,02657d251a355e0b
    1,lowest,8,400000,320,8631,198,293,91,4,951,634,59674,15896,4104,124,11459da79f50bb99
    1,lowest,9,450000,361,9606,238,293,84,4,1127,769,72008,15946,4054,135,8432c01bd443943b
    1,lowest,10,500000,351,9398,238,293,75,3,1185,837,83550,15974,4026,139,e6f598cad71ce5a4
    1,tightest,1,50000,120,3645,73,120,120,0,117,0,7078,6868,13132,3,72cf8006c0a40adb
    1,tightest,2,100000,204,6279,119,204,204,0,201,0,12436,12198,7802,3,e981501986143566
    1,tightest,3,150000,283,8371,168,292,264,1,308,28,19322,15940,4060,15,2cf05a9debb208c5
    1,tightest,4,200000,289,8201,177,292,200,0,456,170,27532,15994,4006,32,ab089bd904dde729
    1,tightest,5,250000,298,8473,185,292,146,1,609,314,37651,15935,4065,72,359902a7ae6cf224
    1,tightest,6,300000,334,9239,208,292,128,3,724,393,48204,15953,4047,72,d961eea08624ee15
    1,tightest,7,350000,307,8411,202,292,107,7,805,501,59763,15953,4047,90,4c7213c21ca393af
    1,tightest,8,400000,325,8925,229,292,96,3,958,636,72367,15964,4036,113,cb810d1bc354cf0b
    1,tightest,9,450000,362,9751,244,292,86,7,1111,752,86509,15945,4055,125,98c33fde1b6ed86d
    1,tightest,10,500000,348,9293,234,292,79,3,1160,815,100127,15980,4020,124,08fb043bb22142a0

    """

  plants = "--plant 9000:1f --plant 15000:5f3f2f60"
  expect_output(
    "--size 20000 --reach 20000 --instructions 500000 --mutation 40 {plants} --csv",
    expected,
  )
}

test "a search for a mark that's nowhere does nothing, however long its reach" with scenarios {
  expected = """
    seed,policy,census,instructions,creatures,genome_bytes,distinct_genomes,lineages_founded,lineages_surviving,next_to_kin,births,deaths,borrowed,occupied_bytes,free_bytes,free_blocks,history
    1,nearest,1,200000,1,13,1,1,1,0,0,0,0,13,131059,1,0000000000000000
    1,nearest,2,400000,1,13,1,1,1,0,0,0,0,13,131059,1,0000000000000000
    1,nearest,3,600000,1,13,1,1,1,0,0,0,0,13,131059,1,0000000000000000
    1,nearest,4,800000,1,13,1,1,1,0,0,0,0,13,131059,1,0000000000000000
    1,nearest,5,1000000,1,13,1,1,1,0,0,0,0,13,131059,1,0000000000000000
    1,nearest,6,1200000,1,13,1,1,1,0,0,0,0,13,131059,1,0000000000000000
    1,nearest,7,1400000,1,13,1,1,1,0,0,0,0,13,131059,1,0000000000000000
    1,nearest,8,1600000,1,13,1,1,1,0,0,0,0,13,131059,1,0000000000000000
    1,nearest,9,1800000,1,13,1,1,1,0,0,0,0,13,131059,1,0000000000000000
    1,nearest,10,2000000,1,13,1,1,1,0,0,0,0,13,131059,1,0000000000000000

    """

  caller = "--ancestor 50505050505050505050505060"
  expect_output("--reach 131072 {caller} --instructions 2000000 --policy nearest --csv", expected)
}

test "--list explains every operation" with scenarios {
  expected = """
       0  07  rest
       1  1f  mark 15
       2  21  behind 1
       3  3a  ahead 10
       4  42  jump 2
       5  50  call 0
       6  63  resume
       7  79  move c, b
       8  83  add a, d
       9  9e  subtract d, c
      10  a7  increment b
      11  bc  decrement d
      12  c9  unless_0 c
      13  d6  ask b, c
      14  e4  write b, a
      15  ff  divide

    """

  expect_output("--list --ancestor 071F213A42506379839EA7BCC9D6E4FF", expected)
}

test "a report compares the three policies as they evolve" with scenarios {
  expected = """
    Seed 3, 200,000 instructions, 3,000 bytes of soup, mutation 1 in 30, reach 100
    Ancestor of size 28: 11213079980000d652f041000000000012e4a0a4b800c84260000010

    At the end                        nearest            lowest          tightest
    Creatures                              52                60                46
    Mean genome size                     28.4              26.4              27.7
    Distinct genomes                       39                42                36
    Mean generation                      14.9              16.3              15.6
    Lineages founded                       52                52                52
    Lineages surviving                      4                 5                 4
    Living next to kin                    62%               27%               26%
      if they were shuffled               29%               23%               33%
    Births                                452               475               450
    Deaths                                401               416               405
    Mean bytes from parent                229               726               717
    Borrowed instructions                 16%                9%               15%
    Occupied bytes                      2,364             2,359             2,349
    Free bytes                            636               641               651
    Free blocks                            26                37                30
    History                  9c682ae05da76db1  eb9e75f1f4a94d6a  1d0edd18b1e8b164

                                     nearest                      lowest                    tightest
    Instructions    size  lineages  borrowed    size  lineages  borrowed    size  lineages  borrowed
    20,000          27.8        48        3%    27.8        48        3%    27.8        48        3%
    40,000          28.6        25       11%    29.2        25       12%    29.2        25       11%
    60,000          28.3        14        7%    28.3        14       11%    28.6        13       18%
    80,000          27.9        11       14%    29.7        11       11%    28.0        12       19%
    100,000         24.7         9       29%    29.3         8        9%    28.4        10       23%
    120,000         24.8         8       42%    28.1         6        5%    28.7         7       15%
    140,000         27.4         7       17%    27.5         5        9%    27.0         6       12%
    160,000         27.9         5       10%    26.9         5       12%    27.6         6       16%
    180,000         29.0         4       16%    26.5         5       10%    27.4         5       17%
    200,000         28.4         4       13%    26.4         5        9%    27.7         4       13%

    Genome size  nearest            lowest              tightest
    15                0%                2%                    0%
    21                0%                0%                    7%  #
    25                0%               10%  ##                0%
    26               31%  ######       50%  ##########        2%
    27               40%  ########      5%  #                61%  ############
    28               23%  #####        33%  #######          26%  #####
    44                0%                0%                    2%
    51                0%                0%                    2%
    52                4%  #             0%                    0%
    56                2%                0%                    0%
    other             0%                0%                    0%

    == nearest ==

    Lineage  creatures  share  mean size  founded by birth
    A               21    40%       29.0                16
    B               16    31%       29.1                28
    C               11    21%       27.0                41
    D                4     8%       27.0                39

    Creatures  size  genome
            5    28  11213079980000d652f041000000000012e4a0a4b800c84260590010
            3    27  112130799800d652f041000000000012e4a0a4b800c842601e0410
            2    26  11213079980000d652f04100000012e4a0a4b800c84260000010
            2    27  11213079984f00d652f043000640000012e4a0a4b800ca42600010
            2    28  11213079980000d652f041000000000212e4a0a4b800c84260590010

    |  ..........D.........A.........          C.B. .................| 20,000
    |  . D    ..DAD... ....A.. ........D.. C...C.B... . CB.B .... C  | 40,000
    |CCD.D.DDD.ADAD.A.. A...........A   B     .. .....B  B.BCD.... C.| 60,000
    |CCDDD.DDDAAD.  AA.D  ...... ..AA...A. ... .......BB ..DBD.. . CD| 80,000
    |CBBD.DDDDADD   AA. A.... .A.A A..A.A.A.  ........BB....B . B. C | 100,000
    |CBBD.DDDDDDDDDAAA A . .  .A.A A..  A.A  .. ....  BB.. .BB..B.CCD| 120,000
    |BA.D.ADDDDACDDAAADAADADDAADDDA  . .B  ..  C DBB. B.. .BB   B CCD| 140,000
    |BAADAADDADAC    DAA DDD D DDDAADDB.ABDBD B BBBBDB B.BDB..DDCAACC| 160,000
    | C CCAADADAA  AAAA  DDDADD B    CAAABBB  BBABBBDBB  BDBDCDDCAACC| 180,000
    |C A AAADA AAAAAAAA AA  AA ABBBBBBAAABBBBBADABBBDCBBDB ADBCCCBDC | 200,000

    == lowest ==

    Lineage  creatures  share  mean size  founded by birth
    A               20    33%       26.0                41
    B               16    27%       27.2                28
    C               13    22%       25.8                42
    D                6    10%       28.0                47
    E                5     8%       25.4                39

    Creatures  size  genome
            6    26  11213079980000d652f0410658000012e4a0a4b800c842600010
            4    28  11213079980000d652f041000080000012e4a0a4b800c842601c0010
            4    26  112130799800d652f041400000ce12e4a0a4b808c84260000010
            3    28  11213079980000d652f041000000000012e4a0a4ba00c84260000010
            2    26  11213079980000d652f0410006c0000012e4a0a4b800c8426010

    |C.................B.....E....C...D..D......B...EA...            | 20,000
    |C..D.EA.B...C....BC.....E.D A.....E.DA.....B.A.EAD....          | 40,000
    |C ...BA.B.EACD.BC.B..E..EDD.A. . . E.A.EEC... . .EBCD...C       | 60,000
    |AB.D BB.. EACDCEC.BB.CC.ADE.AAE.B... . EAB..D.  .EBD .. CDEE    | 80,000
    |ABADBBB..CEA E EBBDB.CBBAD.ABAE.B..  .BBAAE.D.DCBBBD     DE ..  | 100,000
    |AEADBEBCACEABEBCBBDB.ABBAD.ABBEABBCDAABBADE.DDEEBBDDBBBB        | 120,000
    |ACCABEBCCBBBCECABB CEAA AEBBCBEC AAEBAADACA DDEEAE C  DBE       | 140,000
    |ACAABEBCCBEBBECACBBCECAEABBACE CBAADB CB CBA B ACEA A  BA       | 160,000
    |CAACBCEDBBE BBAACCACD AAAB AAAAC BAD AABACBA CCBCB C EBBEE      | 180,000
    |EA CBBEDBAAABCA ACCEDBEAAADCBBA EBABABACAAACDAABDBC  D  B  E    | 200,000

    == tightest ==

    Lineage  creatures  share  mean size  founded by birth
    A               21    46%       27.0                43
    B               14    30%       28.6                42
    C               10    22%       27.9                16
    D                1     2%       28.0                40

    Creatures  size  genome
            4    27  11213079980000d652f041000000ce12e4a0a4b800c8426000ca10
            2    28  11213079980800d652f041000000000012e4a0a4b800c84260090010
            2    28  11213079980000d652f041000000004b12e4a0a4b800c84260090010
            2    27  112130799800d652f04100000017ce12e4a0a4ba00c84260800010
            2    27  11213079980100d652f041000000ce12e4a0a4b800c8426000ca10

    |   ..................D.......B.....B ..............A..          | 20,000
    |    .D.... .CD....B.....D.  .......B.D.............AB.BB...     | 40,000
    |     D  CCC...CBDCA... .D.B ....A. B.D...DD.....B..AB. ....D    | 60,000
    |     D.BCC....BBDCA...DBA.BC.A.AD..AAB..BB . CA.B. A...B..DD..  | 80,000
    |      .BCA.AA BC. .B..B B.B.AA.BD.AABC..BBDAAB B..B..B B..D..B  | 100,000
    |        CCBAA.ACCABB. BABAB. A.BDC ABCBACCDDACAA.. ..B CBBBCBBBB| 120,000
    |.        CAA . BCABC..AAAAADAC.BDCDAADAAB.ADAACAC CA.  CC BCDCBB| 140,000
    |.BA       AAA.DABA C CAAAAAC B.AC.DAAD AB.ACAA.BCCCA.CDDC BABCB | 160,000
    | BB       ABA.DABACBBCAAABACBBCAC. A CD AABC A.BCCC DCDDC BCCCBA| 180,000
    |AABBC      BBBBAABAB  AAABA BCC  ABAB D AABA BAAAACA ACBBBCBCCCA| 200,000

    A map has a row for each census, and shows who holds evenly spaced bytes of the soup:
    a letter or + is a lineage that survives, a dot is one that will die out, and a blank is free.

    """

  expect_output("--seed 3 --size 3000 --instructions 200000 --mutation 30", expected)
}

test "with a reach of 0, the ancestor finds no mark and never breeds" with scenarios {
  expected = """
    seed,policy,census,instructions,creatures,genome_bytes,distinct_genomes,lineages_founded,lineages_surviving,next_to_kin,births,deaths,borrowed,occupied_bytes,free_bytes,free_blocks,history
    1,lowest,1,500,1,28,1,1,1,0,0,0,0,28,472,1,0000000000000000
    1,lowest,2,1000,1,28,1,1,1,0,0,0,0,28,472,1,0000000000000000
    1,lowest,3,1500,1,28,1,1,1,0,0,0,0,28,472,1,0000000000000000
    1,lowest,4,2000,1,28,1,1,1,0,0,0,0,28,472,1,0000000000000000
    1,lowest,5,2500,1,28,1,1,1,0,0,0,0,28,472,1,0000000000000000
    1,lowest,6,3000,1,28,1,1,1,0,0,0,0,28,472,1,0000000000000000
    1,lowest,7,3500,1,28,1,1,1,0,0,0,0,28,472,1,0000000000000000
    1,lowest,8,4000,1,28,1,1,1,0,0,0,0,28,472,1,0000000000000000
    1,lowest,9,4500,1,28,1,1,1,0,0,0,0,28,472,1,0000000000000000
    1,lowest,10,5000,1,28,1,1,1,0,0,0,0,28,472,1,0000000000000000

    """

  expect_output("--size 500 --instructions 5000 --reach 0 --policy lowest --csv", expected)
}

test "a call finds a mark that's just within a long reach, and not one just beyond it"
    with scenarios {
  expected = """
    seed,policy,census,instructions,creatures,genome_bytes,distinct_genomes,lineages_founded,lineages_surviving,next_to_kin,births,deaths,borrowed,occupied_bytes,free_bytes,free_blocks,history
    1,nearest,1,400,4,10,4,4,4,0,0,0,2,10,19990,4,0000000000000000
    1,nearest,2,800,4,10,4,4,4,0,0,0,2,10,19990,4,0000000000000000
    1,nearest,3,1200,4,10,4,4,4,0,0,0,2,10,19990,4,0000000000000000
    1,nearest,4,1600,4,10,4,4,4,0,0,0,2,10,19990,4,0000000000000000
    1,nearest,5,2000,4,10,4,4,4,0,0,0,2,10,19990,4,0000000000000000
    1,nearest,6,2400,4,10,4,4,4,0,0,0,2,10,19990,4,0000000000000000
    1,nearest,7,2800,4,10,4,4,4,0,0,0,2,10,19990,4,0000000000000000
    1,nearest,8,3200,4,10,4,4,4,0,0,0,2,10,19990,4,0000000000000000
    1,nearest,9,3600,4,10,4,4,4,0,0,0,2,10,19990,4,0000000000000000
    1,nearest,10,4000,4,10,4,4,4,0,0,0,2,10,19990,4,0000000000000000

    """

  creatures = "--ancestor 5560 --plant 4097:15a060 --plant 5902:16a060 --plant 10000:5660"
  options = "--size 20000 --instructions 4000 --policy nearest --csv --reach 4097"
  expect_output("{options} {creatures}", expected)
}

test "a long ancestor gives way to short descendants" with scenarios {
  expected = """
    seed,policy,census,instructions,creatures,genome_bytes,distinct_genomes,lineages_founded,lineages_surviving,next_to_kin,births,deaths,borrowed,occupied_bytes,free_bytes,free_blocks,history
    1,tightest,1,40000,26,1806,17,31,18,0,68,43,1180,3193,807,6,4924660434880335
    1,tightest,2,80000,32,2218,23,31,9,2,131,100,1880,3195,805,8,a83e133c40ce3dd0
    1,tightest,3,120000,26,1704,21,31,6,8,194,169,3421,3193,807,17,315a772d628d15bb
    1,tightest,4,160000,89,1683,12,31,1,89,361,273,4210,3179,821,20,abbedbfa50ebebda
    1,tightest,5,200000,90,1677,18,31,1,90,570,481,7127,3184,816,20,672f1b9a4d045773
    1,tightest,6,240000,86,1634,14,31,1,86,754,669,9033,3190,810,26,b51429c544497720
    1,tightest,7,280000,88,1667,11,31,1,88,953,866,9892,3182,818,24,b84f678549b06831
    1,tightest,8,320000,92,1763,19,31,1,92,1161,1070,10704,3164,836,24,b84e12d5e695ff25
    1,tightest,9,360000,98,1878,27,31,1,98,1375,1278,11818,3163,837,24,f29543163b574170
    1,tightest,10,400000,110,2085,25,31,1,110,1603,1494,12539,3182,818,37,1dfe5b8c97c4ec1c

    """

  padded = host_hex.trim_suffix("10") + "00".repeat(52) + "10"
  options = "--size 4000 --instructions 400000 --mutation 150 --policy tightest --csv"
  expect_output("{options} --ancestor {padded}", expected)
}

test "plants that fill the soup to 80% breed and die" with scenarios {
  expected = """
    seed,policy,census,instructions,creatures,genome_bytes,distinct_genomes,lineages_founded,lineages_surviving,next_to_kin,births,deaths,borrowed,occupied_bytes,free_bytes,free_blocks,history
    1,nearest,1,2000,4,72,1,5,2,2,12,13,0,144,56,4,c3502f44a5eda867
    1,nearest,2,4000,6,108,1,5,2,2,26,25,0,144,56,3,94c49b176417a0be
    1,nearest,3,6000,4,72,1,5,2,0,40,41,0,144,56,2,6e5b89ba49ad578f
    1,nearest,4,8000,6,108,1,5,2,2,56,55,0,144,56,3,42ac5610158e36c7
    1,nearest,5,10000,4,72,1,5,2,0,68,69,0,144,56,2,2bd365a6a9a75f53
    1,nearest,6,12000,4,72,1,5,2,0,84,85,0,144,56,3,5c816bcbbcd3f92e
    1,nearest,7,14000,7,126,1,5,2,3,99,97,0,144,56,3,438bc095d14058dd
    1,nearest,8,16000,4,72,1,5,2,0,112,113,0,144,56,2,02ea17aed90ddfd4
    1,nearest,9,18000,5,90,1,5,2,1,128,128,0,144,56,2,7b0b3de97ec8fee6
    1,nearest,10,20000,4,72,1,5,2,0,140,141,0,144,56,2,5dc107c93d87a5b3
    1,lowest,1,2000,4,72,1,5,2,0,12,13,0,144,56,1,038fe38ff7115975
    1,lowest,2,4000,6,108,1,5,2,0,26,25,0,144,56,1,de98f66762bf5ba0
    1,lowest,3,6000,4,72,1,5,2,0,40,41,0,144,56,1,2474c7658be8ddf7
    1,lowest,4,8000,6,108,1,5,2,2,56,55,0,144,56,1,527cef61e6150283
    1,lowest,5,10000,4,72,1,5,2,2,68,69,0,144,56,1,c24989d7f28ccc52
    1,lowest,6,12000,4,72,1,5,2,2,84,85,0,144,56,1,ccc2605c4ea42dd7
    1,lowest,7,14000,7,126,1,5,2,5,99,97,0,144,56,1,6df031334b669541
    1,lowest,8,16000,4,72,1,5,2,2,112,113,0,144,56,1,fc516851fe6c4b18
    1,lowest,9,18000,5,90,1,5,2,3,128,128,0,144,56,1,037ebc427dcdbf5e
    1,lowest,10,20000,4,72,1,5,2,0,140,141,0,144,56,1,5aac417efc4411ce
    1,tightest,1,2000,4,72,1,5,2,2,12,13,0,144,56,1,27486d5b96a6bfe1
    1,tightest,2,4000,6,108,1,5,2,2,26,25,0,144,56,1,8e6730cf56465c92
    1,tightest,3,6000,4,72,1,5,2,2,40,41,0,144,56,1,670bade8361e9da7
    1,tightest,4,8000,6,108,1,5,2,0,56,55,0,144,56,1,7310f533c874168b
    1,tightest,5,10000,4,72,1,5,2,0,68,69,0,144,56,1,1996d9a7d1cf6b86
    1,tightest,6,12000,4,72,1,5,2,2,84,85,0,144,56,1,7e82136d2800407f
    1,tightest,7,14000,7,126,1,5,2,3,99,97,0,144,56,1,85bd24fba2033e3d
    1,tightest,8,16000,4,72,1,5,2,2,112,113,0,144,56,1,47da65887002fcc0
    1,tightest,9,18000,5,90,1,5,2,1,128,128,0,144,56,1,18ef0734bf9586be
    1,tightest,10,20000,4,72,1,5,2,0,140,141,0,144,56,1,762d7c1dc37f0a06

    """

  hosts =
    "--ancestor {host_hex} --plant 182:{host_hex} --plant 150:{host_hex} --plant 25:{host_hex}"
  filler = "--plant 43:" + "60".repeat(88)
  expect_output("--size 200 --instructions 20000 --mutation 0 {hosts} {filler} --csv", expected)
}
