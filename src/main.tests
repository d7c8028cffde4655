// These tests run the real main on a simulated machine.
import server/scenarios { CommandResult, run_command, start_command }

const small = "--size 2000 --instructions 40000"

fn with_tool(scene: fn()) { scenarios.run(main, autostart: false, scene) }

fn expect_output(arguments: Str, stdout: Str) {
  with_tool(() => { expect run_command(arguments) == CommandResult { stdout } })
}

// Returns the cells of the report's first line that has this title.
fn cells(arguments: Str, title: Str) -> List<Text> {
  result = run_command(arguments)
  expect result.exit_code == 0 and result.stderr == ""
  line = result.stdout.lines().first_where(line => line.starts_with(title)) else return []
  line[title.size..].words().map(word => "{word}")
}

test "a policy has the same history alone as beside the others" with scenarios {
  with_tool(() => {
    expect cells(small, "At the end") == ["nearest", "lowest", "tightest"]
    all = cells(small, "History")
    expect cells("{small} --policy lowest", "History") == [all[1]]
    expect cells("{small} --policy tightest --policy nearest", "History") == [all[0], all[2]]
    expect run_command(small) == run_command(small)
  })
}

test "each option changes the history" with scenarios {
  option = each(
    "--seed 2",
    "--mutation 50",
    "--reach 20",
    "--ancestor 1121307998d652f04112e4a0a4b8c8426010",
  )
  with_tool(() => {
    expect cells("{small} {option}", "History") != cells(small, "History")
  })
}

test "a run in which nothing happens still has a report" with scenarios {
  arguments = each("--instructions 0", "--ancestor 00 --size 2 --instructions 99")
  with_tool(() => {
    expect cells(arguments, "Creatures") == ["1", "1", "1"]
    expect cells(arguments, "Mean bytes from parent") == ["-", "-", "-"]
  })
}

test "--list explains a genome" with scenarios {
  with_tool(() => {
    expect run_command("--list --ancestor 11F0")
      == CommandResult { stdout: "   0  11  mark 1\n   1  f0  divide\n" }
    expect run_command("--list").stdout.lines().size == ancestor.genome.size
  })
}

test "a bad option is refused by name" with scenarios {
  (option, value) = each(
    ("--ancestor", "1"),
    ("--ancestor", "xy"),
    ("--ancestor", ""),
    ("--size", "34"),
    ("--size", "0"),
    ("--size", "1073741825"),
    ("--instructions", "-1"),
    ("--mutation", "-1"),
    ("--reach", "-1"),
    ("--seed", "-1"),
    ("--policy", "best"),
  )

  with_tool(() => {
    result = run_command("{option}={value}")
    expect result.exit_code == 2 and result.stdout == "" and result.stderr.contains(option)
  })
}

test "a reader that goes away ends the tool with 141" with scenarios {
  arguments = each("--list", "--csv {small}")
  with_tool(() => {
    process = start_command(arguments)
    process.close_output()
    expect process.wait_for_exit(1m) == 141
  })
}

test "--csv has ten censuses, even of fewer instructions" with scenarios {
  expected = """
    seed,policy,census,instructions,creatures,genome_bytes,distinct_genomes,lineages_founded,lineages_surviving,next_to_kin,births,deaths,borrowed,occupied_bytes,free_bytes,free_blocks,history
    1,lowest,1,0,1,28,1,1,1,0,0,0,0,28,7,1,0000000000000000
    1,lowest,2,1,1,28,1,1,1,0,0,0,0,28,7,1,0000000000000000
    1,lowest,3,2,1,28,1,1,1,0,0,0,0,28,7,1,0000000000000000
    1,lowest,4,2,1,28,1,1,1,0,0,0,0,28,7,1,0000000000000000
    1,lowest,5,3,1,28,1,1,1,0,0,0,0,28,7,1,0000000000000000
    1,lowest,6,4,1,28,1,1,1,0,0,0,0,28,7,1,0000000000000000
    1,lowest,7,4,1,28,1,1,1,0,0,0,0,28,7,1,0000000000000000
    1,lowest,8,5,1,28,1,1,1,0,0,0,0,28,7,1,0000000000000000
    1,lowest,9,6,1,28,1,1,1,0,0,0,0,28,7,1,0000000000000000
    1,lowest,10,7,1,28,1,1,1,0,0,0,0,28,7,1,0000000000000000

    """

  expect_output("--csv --size 35 --instructions 7 --policy lowest", expected)
}

// Returns the cells of each line after the header.
fn csv_rows(arguments: Str) -> List<List<Text>> {
  result = run_command("--csv {arguments}")
  expect result.exit_code == 0 and result.stderr == ""
  result.stdout.lines()[1..].map(line => line.split(',').map(cell => "{cell}"))
}

test "a census's line has the figures of a run that ends there" with scenarios {
  options = "--size 900 --mutation 15 --seed {each(1..=3)} --policy {each(Policy.all).name}"
  with_tool(() => {
    rows = csv_rows("{options} --instructions 30007")
    expect rows.size == 10
    for row in rows {
      expect csv_rows("{options} --instructions {row[3]}")[9][3..] == row[3..]
    }
  })
}
