import random
import ./allocator { Policy }
import ./ancestor
import ./csv_report
import ./fixtures { seeded, squeezed }
import ./planting { Plant }
import ./soup_settings { Settings }

// Returns a small study. Its soups may fill or not, and may breed to the end or not.
fn any_study(seed: u32) -> Study {
  var rng = random.new(seed), policies = List<Policy>()
  while policies.is_empty() { policies = Policy.all.filter(_ => rng.below(3) > 0) }

  size = rng.between(150, 500)
  plants = List.filled_by(rng.below(3), at => Plant { address: 40 * (at + 1), genome: [0x60] })
  settings = Settings { ..seeded(ancestor.genome, size, [0, 0, 5, 50][rng.below(4)], seed), plants }
  Study { settings, seeds: rng.between(1, 7), policies, instructions: rng.below(4000) }
}

// Returns a line for each census of one of a study's runs, as `--csv` gives it, less the seed.
fn censuses(study: Study, at: Int, policy: Policy) -> List<Text> {
  run = experiment.run(
    Settings { ..study.settings, seed: study.seed(at) },
    policy,
    study.instructions,
  )
  csv_report.lines(0, run).lines().map(line => "{line}")
}

const one_run = "Mutation is off, so every seed gives the same run, and there is no p."

test "a study gives p only if its seeds can differ, and otherwise says that they can't" (
  seed: u32,
) {
  study = any_study(seed)
  is_one_run = study.settings.mutation == 0
  text = describe(study, study.series())
  lines = text.lines()
  expect lines.count(line => line == one_run) == Int(is_one_run)
  if is_one_run {
    expect lines[2 + study.settings.plants.size] == one_run
    for policy in study.policies {
      expect censuses(study, 0, policy) == censuses(study, study.seeds - 1, policy)
    }
  }

  for line in lines.filter(line => line.contains(" against ")) {
    cells = line.words().list()
    expect cells[3..6].sum(count => count.to_int() else panic("it's a count")) == study.seeds
    expect (cells[6] == "-") == is_one_run
  }
}

// Returns the figure in one of the columns of `--csv`.
fn cell(line: Str, title: Str) -> Int {
  column = csv_report.header.trim().split(',').list().find(title) else panic("it's a column")
  line.split(',').get(column)?.to_int() else panic("it's a number")
}

test "a study's runs with no late birth or no death are those that its --csv shows" (seed: u32) {
  study = any_study(seed)
  var expected: List<Text> = ["Runs with no birth in the last tenth no death"], total = 0
  for policy in study.policies {
    runs = List.filled_by(study.seeds, at => censuses(study, at, policy))
    barren = runs.count(run => cell(run[8], "births") == cell(run[9], "births"))
    deathless = runs.count(run => cell(run[9], "deaths") == 0)
    expected.push("{policy.name} {barren} {deathless}")
    total += barren + deathless
  }

  parts = describe(study, study.series()).split_text("\n\n").map(part => "{part}")
  expect parts.count(part => part.starts_with("Runs with")) == Int(total > 0)
  if total > 0 { expect squeezed(parts[1]) == expected }
}
