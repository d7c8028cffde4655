// These tests run the real main on a simulated machine.
import server/scenarios { CommandResult, run_command, start_command }

const small = "--size 2000 --instructions 40000"

fn with_tool(scene: fn()) { scenarios.run(main, autostart: false, scene) }

fn expect_output(arguments: Str, stdout: Str) {
  with_tool(() => { expect run_command(arguments) == CommandResult { stdout } })
}

// Returns the cells of the report's first line that has this title.
fn cells(arguments: Str, title: Str) -> List<Text> {
  result = run_command(arguments)
  expect result.exit_code == 0 and result.stderr == ""
  line = result.stdout.lines().first_where(line => line.starts_with(title)) else return []
  line[title.size..].words().map(word => "{word}")
}

test "a policy has the same history alone as beside the others" with scenarios {
  with_tool(() => {
    expect cells(small, "At the end") == ["nearest", "lowest", "tightest"]
    all = cells(small, "History")
    expect cells("{small} --policy lowest", "History") == [all[1]]
    expect cells("{small} --policy tightest --policy nearest", "History") == [all[0], all[2]]
    expect run_command(small) == run_command(small)
  })
}

test "each option changes the history" with scenarios {
  option = each(
    "--seed 2",
    "--mutation 50",
    "--reach 20",
    "--ancestor 1121307998d652f04112e4a0a4b8c8426010",
  )
  with_tool(() => {
    expect cells("{small} {option}", "History") != cells(small, "History")
  })
}

test "a run in which nothing happens still has a report" with scenarios {
  arguments = each("--instructions 0", "--ancestor 00 --size 2 --instructions 99")
  with_tool(() => {
    expect cells(arguments, "Creatures") == ["1", "1", "1"]
    expect cells(arguments, "Mean bytes from parent") == ["-", "-", "-"]
  })
}

test "--list explains a genome" with scenarios {
  with_tool(() => {
    expect run_command("--list --ancestor 11F0")
      == CommandResult { stdout: "   0  11  mark 1\n   1  f0  divide\n" }
    expect run_command("--list --seeds 10000 --csv") == run_command("--list")
    expect run_command("--list").stdout.lines().size == ancestor.genome.size
  })
}

test "a bad option is refused by name" with scenarios {
  (option, value) = each(
    ("--ancestor", "1"),
    ("--ancestor", "xy"),
    ("--ancestor", ""),
    ("--size", "34"),
    ("--size", "0"),
    ("--size", "1073741825"),
    ("--instructions", "-1"),
    ("--mutation", "-1"),
    ("--reach", "-1"),
    ("--seed", "-1"),
    ("--seeds", "0"),
    ("--seeds", "10001"),
    ("--seeds", "many"),
    ("--policy", "best"),
    ("--plant", ""),
  )

  with_tool(() => {
    result = run_command("{option}={value}")
    expect result.exit_code == 2 and result.stdout == "" and result.stderr.contains(option)
  })
}

test "a reader that goes away ends the tool with 141" with scenarios {
  arguments = each("--list", "--csv {small}")
  with_tool(() => {
    process = start_command(arguments)
    process.close_output()
    expect process.wait_for_exit(1m) == 141
  })
}

test "--csv has ten censuses, even of fewer instructions" with scenarios {
  expected = """
    seed,policy,census,instructions,creatures,genome_bytes,distinct_genomes,lineages_founded,lineages_surviving,next_to_kin,births,deaths,borrowed,occupied_bytes,free_bytes,free_blocks,history
    1,lowest,1,0,1,28,1,1,1,0,0,0,0,28,7,1,0000000000000000
    1,lowest,2,1,1,28,1,1,1,0,0,0,0,28,7,1,0000000000000000
    1,lowest,3,2,1,28,1,1,1,0,0,0,0,28,7,1,0000000000000000
    1,lowest,4,2,1,28,1,1,1,0,0,0,0,28,7,1,0000000000000000
    1,lowest,5,3,1,28,1,1,1,0,0,0,0,28,7,1,0000000000000000
    1,lowest,6,4,1,28,1,1,1,0,0,0,0,28,7,1,0000000000000000
    1,lowest,7,4,1,28,1,1,1,0,0,0,0,28,7,1,0000000000000000
    1,lowest,8,5,1,28,1,1,1,0,0,0,0,28,7,1,0000000000000000
    1,lowest,9,6,1,28,1,1,1,0,0,0,0,28,7,1,0000000000000000
    1,lowest,10,7,1,28,1,1,1,0,0,0,0,28,7,1,0000000000000000

    """

  expect_output("--csv --size 35 --instructions 7 --policy lowest", expected)
}

// Returns the cells of each line after the header.
fn csv_rows(arguments: Str) -> List<List<Text>> {
  result = run_command("--csv {arguments}")
  expect result.exit_code == 0 and result.stderr == ""
  result.stdout.lines()[1..].map(line => line.split(',').map(cell => "{cell}"))
}

test "a census's line has the figures of a run that ends there" with scenarios {
  options = "--size 900 --mutation 15 --seed {each(1..=3)} --policy {each(Policy.all).name}"
  with_tool(() => {
    rows = csv_rows("{options} --instructions 30007")
    expect rows.size == 10
    for row in rows {
      expect csv_rows("{options} --instructions {row[3]}")[9][3..] == row[3..]
    }
  })
}

test "a study can't go past the largest seed" with scenarios {
  arguments =
    each("--seed 18446744073709551615 --seeds 2", "--seed 18446744073709541617 --seeds 10000")
  mode = each("", "--csv", "--list")
  with_tool(() => {
    result = run_command("{arguments} {mode} --instructions 10")
    expect result.exit_code == 2 and result.stdout == "" and result.stderr.contains("--seeds")
  })
}

test "a study has two tables for each measure, and a timeline" with scenarios {
  expected = """
    Seeds 4 to 8, 60,000 instructions, 2,000 bytes of soup, mutation 1 in 20, reach 100
    Ancestor of size 28: 11213079980000d652f041000000000012e4a0a4b800c84260000010

    Mean genome size   mean    sd  least  seed  most  seed
    nearest           28.56  2.67   24.9     5  32.3     4
    tightest          29.36  1.29   27.6     6  31.2     5

    Seed by seed              higher  same  lower      p
    nearest against tightest       2     0      3  1.000

    Lineages surviving  mean    sd  least  seed  most  seed
    nearest             9.40  7.13      5     6    22     5
    tightest            6.80  1.64      5     6     9     4

    Seed by seed              higher  same  lower      p
    nearest against tightest       1     3      1  1.000

    Distinct genomes   mean    sd  least  seed  most  seed
    nearest           29.60  0.55     29     4    30     5
    tightest          27.20  1.92     24     6    29     8

    Seed by seed              higher  same  lower      p
    nearest against tightest       5     0      0  0.063

    Borrowed instructions    mean      sd  least  seed  most  seed
    nearest                24.60%  17.81%     5%     6   53%     5
    tightest               26.80%  10.26%    16%     4   41%     7

    Seed by seed              higher  same  lower      p
    nearest against tightest       2     0      3  1.000

                           nearest          tightest
    Instructions    size  lineages    size  lineages
    6,000          28.70     13.80   27.00     11.80
    12,000         28.94     25.20   27.06     20.80
    18,000         29.16     30.00   27.22     24.80
    24,000         28.94     29.40   27.46     27.40
    30,000         29.40     25.40   27.76     27.60
    36,000         29.04     17.60   28.22     25.40
    42,000         28.86     12.80   30.06     18.00
    48,000         28.86     11.20   30.42     13.00
    54,000         28.42     10.40   29.88     10.00
    60,000         28.56      9.40   29.36      6.80

    """

  expect_output(
    "--seeds 5 --seed 4 --size 2000 --instructions 60000 --mutation 20 --policy tightest --policy nearest",
    expected,
  )
}

test "a study of one seed and one policy has no deviations or pairs" with scenarios {
  expected = """
    Seeds 18446744073709551615 to 18446744073709551615, 20,000 instructions, 1,000 bytes of soup, mutation 1 in 200, reach 100
    Ancestor of size 28: 11213079980000d652f041000000000012e4a0a4b800c84260000010

    Mean genome size   mean  sd  least                  seed  most                  seed
    lowest            27.50   -   27.5  18446744073709551615  27.5  18446744073709551615

    Lineages surviving  mean  sd  least                  seed  most                  seed
    lowest              9.00   -      9  18446744073709551615     9  18446744073709551615

    Distinct genomes  mean  sd  least                  seed  most                  seed
    lowest            6.00   -      6  18446744073709551615     6  18446744073709551615

    Borrowed instructions   mean  sd  least                  seed  most                  seed
    lowest                 4.00%   -     4%  18446744073709551615    4%  18446744073709551615

                            lowest
    Instructions    size  lineages
    2,000          28.00      8.00
    4,000          28.00     14.00
    6,000          28.00     14.00
    8,000          28.00     14.00
    10,000         28.00     14.00
    12,000         28.00     12.00
    14,000         28.00     10.00
    16,000         30.00     10.00
    18,000         27.50      9.00
    20,000         27.50      9.00

    """

  expect_output(
    "--seeds 1 --seed 18446744073709551615 --size 1000 --instructions 20000 --policy lowest",
    expected,
  )
}

test "a study of no instructions has no borrowed measure" with scenarios {
  expected = """
    Seeds 0 to 999, 0 instructions, 100 bytes of soup, mutation off, reach 100
    Ancestor of size 28: 11213079980000d652f041000000000012e4a0a4b800c84260000010

    Mean genome size   mean    sd  least  seed  most  seed
    lowest            28.00  0.00   28.0     0  28.0     0
    tightest          28.00  0.00   28.0     0  28.0     0

    Seed by seed             higher   same  lower      p
    lowest against tightest       0  1,000      0  1.000

    Lineages surviving  mean    sd  least  seed  most  seed
    lowest              1.00  0.00      1     0     1     0
    tightest            1.00  0.00      1     0     1     0

    Seed by seed             higher   same  lower      p
    lowest against tightest       0  1,000      0  1.000

    Distinct genomes  mean    sd  least  seed  most  seed
    lowest            1.00  0.00      1     0     1     0
    tightest          1.00  0.00      1     0     1     0

    Seed by seed             higher   same  lower      p
    lowest against tightest       0  1,000      0  1.000

                            lowest          tightest
    Instructions    size  lineages    size  lineages
    0              28.00      1.00   28.00      1.00
    0              28.00      1.00   28.00      1.00
    0              28.00      1.00   28.00      1.00
    0              28.00      1.00   28.00      1.00
    0              28.00      1.00   28.00      1.00
    0              28.00      1.00   28.00      1.00
    0              28.00      1.00   28.00      1.00
    0              28.00      1.00   28.00      1.00
    0              28.00      1.00   28.00      1.00
    0              28.00      1.00   28.00      1.00

    """

  expect_output(
    "--seeds 1000 --seed 0 --size 100 --instructions 0 --mutation 0 --policy lowest --policy tightest",
    expected,
  )
}

test "--csv goes by seed, then policy, then census" with scenarios {
  expected = """
    seed,policy,census,instructions,creatures,genome_bytes,distinct_genomes,lineages_founded,lineages_surviving,next_to_kin,births,deaths,borrowed,occupied_bytes,free_bytes,free_blocks,history
    9,nearest,1,5000,15,441,12,15,15,0,14,0,943,821,679,1,14c1d250491a36f0
    9,nearest,2,10001,24,681,18,24,20,0,27,4,1989,1190,310,3,6b162397b3523dc0
    9,nearest,3,15001,26,697,23,24,15,1,41,16,2541,1157,343,8,233b28a460bf167d
    9,nearest,4,20002,27,738,22,24,11,3,56,30,3644,1167,333,12,462f3952ce0ab5b6
    9,nearest,5,25002,26,666,22,24,9,7,69,44,5247,1189,311,17,fac1294b554b995c
    9,nearest,6,30003,30,713,23,24,8,13,80,51,7043,1181,319,16,709b93ff901c300c
    9,nearest,7,35003,30,701,21,24,7,16,89,60,8913,1192,308,16,cbf7bed142c1856e
    9,nearest,8,40004,30,763,22,24,5,12,104,75,10314,1186,314,16,88fe5cddbf40552f
    9,nearest,9,45004,29,745,25,24,4,12,118,90,11483,1199,301,16,40096e3f3f17148e
    9,nearest,10,50005,29,781,21,24,4,17,131,103,12684,1170,330,13,ad00d1263b90c89c
    9,tightest,1,5000,16,468,12,16,16,0,15,0,927,842,658,1,6a40a891c3b364ef
    9,tightest,2,10001,25,675,16,24,20,0,30,6,1879,1175,325,3,dbfed7defbd16e33
    9,tightest,3,15001,28,740,22,24,16,1,44,17,2508,1154,346,6,d3268cc6374f456b
    9,tightest,4,20002,29,758,23,24,13,0,53,25,2983,1187,313,7,992c0ecc0b450686
    9,tightest,5,25002,28,730,23,24,8,4,63,36,3498,1162,338,12,a2ee308db4fbb829
    9,tightest,6,30003,28,730,26,24,7,3,72,45,4180,1158,342,12,f36d34f15c910842
    9,tightest,7,35003,29,762,24,24,5,5,84,56,4831,1150,350,12,4f872ce924ef6f90
    9,tightest,8,40004,28,737,22,24,5,5,92,65,5464,1152,348,12,b0518f03c6a839a7
    9,tightest,9,45004,27,717,17,24,5,5,105,79,5813,1166,334,14,9811d1a6288796b0
    9,tightest,10,50005,24,644,16,24,4,7,118,95,6370,1174,326,15,06baa76864ec4b56
    10,nearest,1,5000,13,364,6,13,13,0,12,0,4,644,856,1,4775ad99add6ba77
    10,nearest,2,10001,21,616,15,25,16,0,34,14,518,1173,327,6,9462a97d514dd385
    10,nearest,3,15001,22,610,17,25,15,1,43,22,1503,1167,333,9,0218fecfb5969e29
    10,nearest,4,20002,19,610,17,25,10,3,57,39,2482,1161,339,13,a4539d3de4eaa4ba
    10,nearest,5,25002,20,642,18,25,10,5,63,44,2938,1192,308,12,c00bee5ebdf73c7b
    10,nearest,6,30003,23,670,20,25,8,11,69,47,3410,1192,308,10,4f45ed6f6ec5e868
    10,nearest,7,35003,22,673,16,25,5,10,76,55,4114,1173,327,10,5098e7d40a5ae823
    10,nearest,8,40004,20,644,15,25,5,7,87,68,4498,1173,327,9,f5f4d3a5c9031e5a
    10,nearest,9,45004,22,644,19,25,4,10,99,78,4686,1188,312,12,e38c19a70eed7fbb
    10,nearest,10,50005,25,682,20,25,4,10,111,87,5548,1185,315,7,25938dd8319f1862
    10,tightest,1,5000,13,364,6,13,13,0,12,0,18,642,858,1,d6d55ff554df14f5
    10,tightest,2,10001,22,616,14,25,16,0,32,11,517,1172,328,1,930bcdc9d608ed87
    10,tightest,3,15001,23,640,16,25,14,0,44,22,1006,1160,340,5,32d5991d140461cf
    10,tightest,4,20002,20,607,17,25,11,1,57,38,1622,1183,317,8,95b886224b512b20
    10,tightest,5,25002,24,673,21,25,10,2,70,47,2466,1193,307,10,86142a485df28b4d
    10,tightest,6,30003,28,723,23,25,9,1,84,57,3166,1181,319,12,1e1bf79ad4ad2e32
    10,tightest,7,35003,30,752,22,25,7,4,94,65,4165,1194,306,14,81ece0f463f4b865
    10,tightest,8,40004,26,692,23,25,7,6,101,76,5288,1163,337,17,e5902effb1e25b69
    10,tightest,9,45004,27,708,25,25,7,7,108,82,6443,1174,326,18,c9a04e6ba5452b7e
    10,tightest,10,50005,27,765,24,25,6,9,115,89,7527,1194,306,18,fee874131ff0e14f

    """

  expect_output(
    "--seeds 2 --seed 9 --csv --size 1500 --instructions 50005 --mutation 30 --policy tightest --policy nearest",
    expected,
  )
}

test "each run in a study is the run that its seed and policy give alone" with scenarios {
  options = "--size 600 --instructions 6000 --mutation 10"
  with_tool(() => {
    var alone = List<List<Text>>()
    for seed in 3..8 {
      for policy in Policy.all {
        alone += csv_rows("{options} --seed {seed} --policy {policy.name}")
      }
    }

    expect csv_rows("{options} --seed 3 --seeds 5") == alone
  })
}

fn expect_plant_refused(arguments: Str, reason: Str) {
  with_tool(() => {
    result = run_command(arguments)
    expect result.exit_code == 2 and result.stdout == ""
    expect result.stderr.contains("--plant {reason}")
  })
}

test "a plant of the wrong form is refused" with scenarios {
  arguments = each(
    "--size 1000 --plant 1500:1121307998d652f04110",
    "--plant 1000:60 --size 1000",
    "--plant 60:112",
    "--plant 1121307998d652f04110",
    "--plant 60:11 --plant -70:11",
  )

  expect_plant_refused("{arguments} {each("", "--csv", "--seeds 2", "--list")}", "needs")
}

test "a plant that would share a byte is refused" with scenarios {
  (plants, address) = each(
    ("--plant 0:60", 0),
    ("--plant 27:60", 27),
    ("--plant 99:6060", 99),
    ("--plant 51:60 --plant 70:60 --plant 50:6060", 50),
  )

  expect_plant_refused("--size 100 {plants} {each("", "--csv")}", "at {address} would overlap")
}

test "plants may touch each other and both ends of the ancestor, up to 80% full" with scenarios {
  full = "--size 10 --instructions 999 --ancestor 6060 --plant 9:60 --plant 2:606060 --plant 5:6060"
  with_tool(() => { expect cells(full, "Occupied bytes") == ["8", "8", "8"] })
  expect_plant_refused("{full} --plant 7:60", "adds too much")
}

test "--list lists only the ancestor" with scenarios {
  expect_output("--list --ancestor 11 --plant 60:f0 --plant 0:f0", "   0  11  mark 1\n")
}
