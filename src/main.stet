// The command: reads the options, runs the experiment and prints its report.
import cli
import io
import ./allocator { Policy }
import ./ancestor
import ./csv_report
import ./experiment
import ./instruction
import ./planting { Plant }
import ./report
import ./ring { Length }
import ./soup_settings { Settings, capacity }
import ./study { SeedCount, Study }
import ./study_report

// Evolves self-copying creatures from one seed under each placement policy, and compares the
// results.
data Options {
  seed: u64 = 1,                    // chooses the mutations
  seeds: SeedCount?,                // compare the policies over N seeds in a row, from --seed
  instructions: Size = 50_000_000,  // how many to execute in each run
  size: Length = 131_072,           // the soup's size in bytes
  mutation: Size = 200,             // one write in N goes wrong, or none if N is 0
  reach: Size = 100,                // how many bytes away a creature can find a mark
  ancestor: Text?,                  // the first creature's bytes, in place of the built-in one's
  plants: List<Text>,               // start with one more creature, at this address
  policies: List<Policy>,           // run only this policy, or these
  csv: Bool,                        // print only a table of every census, for other tools
  list: Bool,                       // print the ancestor's instructions, and run nothing
} where study.has_seeds(seed, seeds else 1), "--seeds goes past the largest seed"

Options is cli.Cli {
  ancestor as "--ancestor HEX", plants as "--plant ADDRESS:HEX", policies as "--policy"
}

fn Options.genome(self) -> List<u8> {
  hex = @ancestor else return ancestor.genome
  if planting.parse_genome(hex) is some(bytes) { return bytes }
  fail cli.invalid("soup", "--ancestor needs one or more bytes, of two hex digits each")
}

fn Options.planted(self) -> List<Plant> {
  @plants.map(
    text => planting.parse(text, @size) else fail cli.invalid(
      "soup",
      "--plant needs a decimal address below {@size}, a colon, and one or more bytes in hex",
    )
  )
}

fn Options.settings(self) -> Settings {
  (genome, plants) = (@genome(), @planted())
  if genome.size > capacity(@size) {
    fail cli.invalid("soup", "--size is too small: the ancestor may fill at most 80% of the soup")
  }

  if planting.first_overlap(plants, genome.size, @size) is some(at) {
    fail cli.invalid("soup", "--plant at {plants[at].address} would overlap another creature")
  }

  if genome.size + planting.total_size(plants) > capacity(@size) {
    fail cli.invalid("soup", "--plant adds too much: creatures may fill at most 80% of the soup")
  }

  Settings {
    size: @size,
    ancestor: genome,
    plants,
    seed: @seed,
    mutation: @mutation,
    reach: @reach,
  }
}

fn Options.study(self) -> Study {
  Study {
    settings: @settings(),
    seeds: @seeds else 1,
    policies: Policy.all.filter(policy => @policies.is_empty() or @policies.has(policy)),
    instructions: @instructions,
  }
}

// Writes the text at once.
fn print(text: Str) { io.with_stdout(add => add(text)) }

fn carry_out(options: Options) {
  if options.list {
    _ = options.planted()  // A bad option is refused even if it wouldn't be used.
    return print(instruction.listing(options.genome()))
  }

  study = options.study()
  if options.csv {
    print(csv_report.header)
    study.stream(csv_report.lines, print)
  } else if options.seeds is not none {
    print(study_report.describe(study, study.series()))
  } else {
    runs = experiment.compare(study.settings, study.policies, study.instructions)
    print(report.describe(study.settings, study.instructions, runs))
  }
}

fn main() -> u8 {
  carry_out(cli.read<Options>("soup")) catch e {
    return match e {
      cli.Error(mistake) => cli.report(mistake)
      io.Error(reason) => io.report(1, "soup: output was lost: {reason}")
    }
  }

  0
}
