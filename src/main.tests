// These tests run the real main on a simulated machine. This file has the options and exit codes,
// and the helpers that each main_*.tests uses for a topic of its own.
import server/scenarios { CommandResult, run_command, start_command }
import ./fixtures { host_hex }

pub const small = "--size 2000 --instructions 40000"

pub fn with_tool(scene: fn()) { scenarios.run(main, autostart: false, scene) }

pub fn expect_output(arguments: Str, stdout: Str) {
  with_tool(() => { expect run_command(arguments) == CommandResult { stdout } })
}

// Returns the cells of the report's first line that has this title.
pub fn cells(arguments: Str, title: Str) -> List<Text> {
  result = run_command(arguments)
  expect result.exit_code == 0 and result.stderr == ""
  line = result.stdout.lines().first_where(line => line.starts_with(title)) else return []
  line[title.size..].words().map(word => "{word}")
}

// Returns the cells of each line after the header.
pub fn csv_rows(arguments: Str) -> List<List<Text>> {
  result = run_command("--csv {arguments}")
  expect result.exit_code == 0 and result.stderr == ""
  result.stdout.lines()[1..].map(line => line.split(',').map(cell => "{cell}"))
}

test "each option changes the history" with scenarios {
  option = each("--seed 2", "--mutation 50", "--reach 20", "--ancestor {host_hex}")
  with_tool(() => {
    expect cells("{small} {option}", "History") != cells(small, "History")
  })
}

test "a bad option is refused by name" with scenarios {
  (option, value) = each(
    ("--ancestor", "1"),
    ("--ancestor", "xy"),
    ("--ancestor", ""),
    ("--size", "34"),
    ("--size", "0"),
    ("--size", "1073741825"),
    ("--instructions", "-1"),
    ("--mutation", "-1"),
    ("--reach", "-1"),
    ("--seed", "-1"),
    ("--seeds", "0"),
    ("--seeds", "10001"),
    ("--seeds", "many"),
    ("--policy", "best"),
    ("--plant", ""),
  )

  with_tool(() => {
    result = run_command("{option}={value}")
    expect result.exit_code == 2 and result.stdout == "" and result.stderr.contains(option)
  })
}

test "a study can't go past the largest seed" with scenarios {
  arguments =
    each("--seed 18446744073709551615 --seeds 2", "--seed 18446744073709541617 --seeds 10000")
  mode = each("", "--csv", "--list")
  with_tool(() => {
    result = run_command("{arguments} {mode} --instructions 10")
    expect result.exit_code == 2 and result.stdout == "" and result.stderr.contains("--seeds")
  })
}

test "a reader that goes away ends the tool with 141" with scenarios {
  arguments = each("--list", "--csv {small}")
  with_tool(() => {
    process = start_command(arguments)
    process.close_output()
    expect process.wait_for_exit(1m) == 141
  })
}

test "--list explains a genome" with scenarios {
  with_tool(() => {
    expect run_command("--list --ancestor 11F0")
      == CommandResult { stdout: "   0  11  mark 1\n   1  f0  divide\n" }
    expect run_command("--list --seeds 10000 --csv") == run_command("--list")
    expect run_command("--list").stdout.lines().size == ancestor.genome.size
  })
}

test "--list explains every operation" with scenarios {
  expected = """
       0  07  rest
       1  1f  mark 15
       2  21  behind 1
       3  3a  ahead 10
       4  42  jump 2
       5  50  call 0
       6  63  resume
       7  79  move c, b
       8  83  add a, d
       9  9e  subtract d, c
      10  a7  increment b
      11  bc  decrement d
      12  c9  unless_0 c
      13  d6  ask b, c
      14  e4  write b, a
      15  ff  divide

    """

  expect_output("--list --ancestor 071F213A42506379839EA7BCC9D6E4FF", expected)
}

test "--list lists only the ancestor" with scenarios {
  expect_output("--list --ancestor 11 --plant 60:f0 --plant 0:f0", "   0  11  mark 1\n")
}
