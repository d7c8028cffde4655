// Runs several seeds in a row, each under several policies.
//
// This uses `cores`, where one seed's comparison uses `parallel`. A study may have thousands of
// runs of uneven length, which `cores` hands out one at a time, and only `cores` lets the runs that
// have ended be written while the rest go on.
import cores
import ./allocator { Policy }
import ./experiment { Run }
import ./measure { Reading }
import ./soup_settings { Settings }
import ./statistics

pub type SeedCount = Int where 1 <= it <= statistics.max_figures

// The settings have the first seed.
pub data Study { settings: Settings, seeds: SeedCount, policies: List<Policy>, instructions: Size }
  where has_seeds(settings.seed, seeds), 1 <= policies.size <= Policy.all.size

// Whether the seeds go on for long enough from the first.
pub fn has_seeds(first: u64, count: SeedCount) -> Bool {
  claim result == (first + count - 1 <= u64.max_value())

  u64(count - 1) <= u64.max_value() - first
}

pub fn Study.seed(self, at: Int) -> u64 {
  require 0 <= at < @seeds

  @settings.seed + u64(at)
}

// The seed only chooses mutations, so without them every seed gives the same run.
pub fn Study.repeats_one_run(self) -> Bool { @settings.mutation == 0 }

// One run to be made, and its place in the study's order.
data Trial { at: Int, seed: u64, policy: Policy }

// Returns each seed with each policy, in order of seed.
fn Study.trials(self) -> List<Trial> {
  claim result.size == @seeds * @policies.size
  claim every at, trial in result { trial.at == at }
  claim every row in 0..@seeds {
    every column, policy in @policies {
      result[row * @policies.size + column].seed == @settings.seed + row
        and result[row * @policies.size + column].policy == policy
    }
  }

  count = @policies.size
  List.filled_by(@seeds * count, at => Trial {
    at,
    seed: @seed(at / count),
    policy: @policies[at % count],
  })
}

fn Study.run(self, seed: u64, policy: Policy) -> Run {
  experiment.run(Settings { ..@settings, seed }, policy, @instructions)
}

fn Study.readings(self, seed: u64, policy: Policy) -> List<Reading> {
  measure.readings(@run(seed, policy))
}

// One policy's runs, in order of seed. A run has a reading for each census.
pub data Series { policy: Policy, runs: List<List<Reading>> }

// Makes every run, and returns a series for each policy.
pub fn Study.series(self) -> List<Series> {
  claim result.size == @policies.size
  claim every column, series in result {
    series.policy == @policies[column]
      and series.runs.size == @seeds
      and every row, run in series.runs { run == @readings(@seed(row), series.policy) }
  }

  runs = cores.map(@trials(), trial => @readings(trial.seed, trial.policy))
  count = @policies.size
  List.filled_by(count, column => Series {
    policy: @policies[column],
    runs: List.filled_by(@seeds, row => runs[row * count + column]),
  })
}

// Describes each run, and writes that as soon as all the runs before it have been written.
pub fn Study.stream<E: Copy>(
  self,
  describe: pure fn(u64, Run) -> Text,
  write: concurrent fn(Str) fails E,
) {
  // One run can take ten times as long as the next, and `:in_order` would leave cores idle then.
  _ = cores.fold(
    @trials(),
    :any_order,
    Backlog {},
    trial => (trial.at, describe(trial.seed, @run(trial.seed, trial.policy))),
    (edit backlog, take finished) => {
      backlog.texts[finished.0] = finished.1
      while backlog.take_due() is some(text) { write(text) }
    },
  )
}

// Holds the texts of finished runs, by their positions, until it's their turn to be written.
type Backlog { texts: Map<Int, Text> = Map(), due: Int = 0 }

fn Backlog.take_due(edit self) -> Text? {
  text = try @texts.swap_remove(@due)
  @due += 1
  text
}
