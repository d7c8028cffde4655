// These tests run the real main on a simulated machine.
import server/scenarios { CommandResult, run_command, start_command }

const small = "--size 2000 --instructions 40000"

fn with_tool(scene: fn()) { scenarios.run(main, autostart: false, scene) }

fn expect_output(arguments: Str, stdout: Str) {
  with_tool(() => { expect run_command(arguments) == CommandResult { stdout } })
}

// Returns the cells of the report's first line that has this title.
fn cells(arguments: Str, title: Str) -> List<Text> {
  result = run_command(arguments)
  expect result.exit_code == 0 and result.stderr == ""
  line = result.stdout.lines().first_where(line => line.starts_with(title)) else return []
  line[title.size..].words().map(word => "{word}")
}

test "a policy has the same history alone as beside the others" with scenarios {
  with_tool(() => {
    expect cells(small, "At the end") == ["nearest", "lowest", "tightest"]
    all = cells(small, "History")
    expect cells("{small} --policy lowest", "History") == [all[1]]
    expect cells("{small} --policy tightest --policy nearest", "History") == [all[0], all[2]]
    expect run_command(small) == run_command(small)
  })
}

test "each option changes the history" with scenarios {
  option = each(
    "--seed 2",
    "--mutation 50",
    "--reach 20",
    "--ancestor 1121307998d652f04112e4a0a4b8c8426010",
  )
  with_tool(() => {
    expect cells("{small} {option}", "History") != cells(small, "History")
  })
}

test "a run in which nothing happens still has a report" with scenarios {
  arguments = each("--instructions 0", "--ancestor 00 --size 2 --instructions 99")
  with_tool(() => {
    expect cells(arguments, "Creatures") == ["1", "1", "1"]
    expect cells(arguments, "Mean bytes from parent") == ["-", "-", "-"]
  })
}

test "--list explains a genome" with scenarios {
  with_tool(() => {
    expect run_command("--list --ancestor 11F0")
      == CommandResult { stdout: "   0  11  mark 1\n   1  f0  divide\n" }
    expect run_command("--list --seeds 10000 --csv") == run_command("--list")
    expect run_command("--list").stdout.lines().size == ancestor.genome.size
  })
}

test "a bad option is refused by name" with scenarios {
  (option, value) = each(
    ("--ancestor", "1"),
    ("--ancestor", "xy"),
    ("--ancestor", ""),
    ("--size", "34"),
    ("--size", "0"),
    ("--size", "1073741825"),
    ("--instructions", "-1"),
    ("--mutation", "-1"),
    ("--reach", "-1"),
    ("--seed", "-1"),
    ("--seeds", "0"),
    ("--seeds", "10001"),
    ("--seeds", "many"),
    ("--policy", "best"),
  )

  with_tool(() => {
    result = run_command("{option}={value}")
    expect result.exit_code == 2 and result.stdout == "" and result.stderr.contains(option)
  })
}

test "a reader that goes away ends the tool with 141" with scenarios {
  arguments = each("--list", "--csv {small}")
  with_tool(() => {
    process = start_command(arguments)
    process.close_output()
    expect process.wait_for_exit(1m) == 141
  })
}

test "--csv has ten censuses, even of fewer instructions" with scenarios {
  expected = """
    seed,policy,census,instructions,creatures,genome_bytes,distinct_genomes,lineages_founded,lineages_surviving,next_to_kin,births,deaths,borrowed,occupied_bytes,free_bytes,free_blocks,history
    1,lowest,1,0,1,28,1,1,1,0,0,0,0,28,7,1,0000000000000000
    1,lowest,2,1,1,28,1,1,1,0,0,0,0,28,7,1,0000000000000000
    1,lowest,3,2,1,28,1,1,1,0,0,0,0,28,7,1,0000000000000000
    1,lowest,4,2,1,28,1,1,1,0,0,0,0,28,7,1,0000000000000000
    1,lowest,5,3,1,28,1,1,1,0,0,0,0,28,7,1,0000000000000000
    1,lowest,6,4,1,28,1,1,1,0,0,0,0,28,7,1,0000000000000000
    1,lowest,7,4,1,28,1,1,1,0,0,0,0,28,7,1,0000000000000000
    1,lowest,8,5,1,28,1,1,1,0,0,0,0,28,7,1,0000000000000000
    1,lowest,9,6,1,28,1,1,1,0,0,0,0,28,7,1,0000000000000000
    1,lowest,10,7,1,28,1,1,1,0,0,0,0,28,7,1,0000000000000000

    """

  expect_output("--csv --size 35 --instructions 7 --policy lowest", expected)
}

// Returns the cells of each line after the header.
fn csv_rows(arguments: Str) -> List<List<Text>> {
  result = run_command("--csv {arguments}")
  expect result.exit_code == 0 and result.stderr == ""
  result.stdout.lines()[1..].map(line => line.split(',').map(cell => "{cell}"))
}

test "a census's line has the figures of a run that ends there" with scenarios {
  options = "--size 900 --mutation 15 --seed {each(1..=3)} --policy {each(Policy.all).name}"
  with_tool(() => {
    rows = csv_rows("{options} --instructions 30007")
    expect rows.size == 10
    for row in rows {
      expect csv_rows("{options} --instructions {row[3]}")[9][3..] == row[3..]
    }
  })
}

test "a study can't go past the largest seed" with scenarios {
  arguments =
    each("--seed 18446744073709551615 --seeds 2", "--seed 18446744073709541617 --seeds 10000")
  mode = each("", "--csv", "--list")
  with_tool(() => {
    result = run_command("{arguments} {mode} --instructions 10")
    expect result.exit_code == 2 and result.stdout == "" and result.stderr.contains("--seeds")
  })
}

test "a study has two tables for each measure, and a timeline" with scenarios {
  expected = """
    Seeds 4 to 8, 60,000 instructions, 2,000 bytes of soup, mutation 1 in 20, reach 100
    Ancestor of size 28: 11213079980000d652f041000000000012e4a0a4b800c84260000010

    Mean genome size   mean    sd  least  seed  most  seed
    nearest           28.56  2.67   24.9     5  32.3     4
    tightest          29.36  1.29   27.6     6  31.2     5

    Seed by seed              higher  same  lower      p
    nearest against tightest       2     0      3  1.000

    Lineages surviving  mean    sd  least  seed  most  seed
    nearest             9.40  7.13      5     6    22     5
    tightest            6.80  1.64      5     6     9     4

    Seed by seed              higher  same  lower      p
    nearest against tightest       1     3      1  1.000

    Distinct genomes   mean    sd  least  seed  most  seed
    nearest           29.60  0.55     29     4    30     5
    tightest          27.20  1.92     24     6    29     8

    Seed by seed              higher  same  lower      p
    nearest against tightest       5     0      0  0.063

    Borrowed instructions    mean      sd  least  seed  most  seed
    nearest                24.60%  17.81%     5%     6   53%     5
    tightest               26.80%  10.26%    16%     4   41%     7

    Seed by seed              higher  same  lower      p
    nearest against tightest       2     0      3  1.000

                           nearest          tightest
    Instructions    size  lineages    size  lineages
    6,000          28.70     13.80   27.00     11.80
    12,000         28.94     25.20   27.06     20.80
    18,000         29.16     30.00   27.22     24.80
    24,000         28.94     29.40   27.46     27.40
    30,000         29.40     25.40   27.76     27.60
    36,000         29.04     17.60   28.22     25.40
    42,000         28.86     12.80   30.06     18.00
    48,000         28.86     11.20   30.42     13.00
    54,000         28.42     10.40   29.88     10.00
    60,000         28.56      9.40   29.36      6.80

    """

  expect_output(
    "--seeds 5 --seed 4 --size 2000 --instructions 60000 --mutation 20 --policy tightest --policy nearest",
    expected,
  )
}
