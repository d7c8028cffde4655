// The command: reads the options, runs the experiment and prints its report.
import cli
import codec
import io
import ./allocator { Policy }
import ./ancestor
import ./experiment
import ./instruction
import ./report
import ./ring { Length }
import ./soup { Settings }

// Evolves self-copying creatures from one seed under each placement policy, and compares the
// results.
data Options {
  seed: u64 = 1,                    // chooses the mutations
  instructions: Size = 50_000_000,  // how many to execute in each run
  size: Length = 131_072,           // the soup's size in bytes
  mutation: Size = 200,             // one write in N goes wrong, or none if N is 0
  reach: Size = 100,                // how many bytes away a creature can find a mark
  ancestor: Text?,                  // the first creature's bytes, in place of the built-in one's
  policies: List<Policy>,           // run only this policy, or these
  list: Bool,                       // print the ancestor's instructions, and run nothing
}

Options is cli.Cli { ancestor as "--ancestor HEX", policies as "--policy" }

fn Options.genome(self) -> List<u8> {
  hex = @ancestor else return ancestor.genome
  if codec.from_hex(hex) is some(bytes) and not bytes.is_empty() { return bytes }
  fail cli.invalid("soup", "--ancestor needs one or more bytes, of two hex digits each")
}

fn Options.settings(self) -> Settings {
  genome = @genome()
  if genome.size > soup.capacity(@size) {
    fail cli.invalid("soup", "--size is too small: the ancestor may fill at most 80% of the soup")
  }

  Settings { size: @size, ancestor: genome, seed: @seed, mutation: @mutation, reach: @reach }
}

fn output(options: Options) -> Text {
  if options.list { return instruction.listing(options.genome()) }

  settings = options.settings()
  policies =
    Policy.all.filter(policy => options.policies.is_empty() or options.policies.has(policy))
  runs = experiment.compare(settings, policies, options.instructions)
  report.describe(settings, options.instructions, runs)
}

fn main() -> u8 {
  text = output(cli.read<Options>("soup")) catch e { return cli.report(e) }
  io.with_stdout(add => add(text)) catch e { return io.report(1, "soup: output was lost: {e}") }
  0
}
