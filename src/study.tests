import random
import ./ancestor
import ./fixtures { seeded }

fn small_study(seed: u64, seeds: SeedCount, policies: [Policy]) -> Study {
  settings = seeded(ancestor.genome, 600, 10, seed, reach: 50)
  Study { settings, seeds, policies, instructions: 6000 }
}

fn history(seed: u64, run: Run) -> Text { "{seed} {run.policy.name} {run.last().totals.history}" }

// Makes a study's runs one at a time.
fn histories_alone(study: Study) -> List<Text> {
  var histories = List<Text>()
  for later in 0..study.seeds {
    settings = Settings { ..study.settings, seed: study.settings.seed + u64(later) }
    for policy in study.policies {
      histories.push(history(settings.seed, experiment.run(settings, policy, study.instructions)))
    }
  }

  histories
}

type Lines { written: List<Text> = [] }

fn Lines.write(edit self, line: Str) { @written.push(line) }
fn Lines.all(self) -> List<Text> { @written }

locked port Output = Lines { write, all }

test "runs are written once each and in order, however the cores take turns" {
  study = small_study(u64.max_value() - 3, 4, [:nearest, :tightest])
  expected = histories_alone(study)
  simulate(only: [], () => {
    with Output = Lines {} {
      study.stream(history, line => Output.write(line))
      expect Output.all() == expected
    }
  })
}

test "a series has the runs that its policy gives alone, however the cores take turns" {
  study = small_study(7, 3, [:lowest, :tightest])
  expected = study.policies.map(policy => Series {
    policy,
    runs: [u64(7), 8, 9].map(seed => {
      measure.readings(
        experiment.run(Settings { ..study.settings, seed }, policy, study.instructions)
      )
    }),
  })

  expect expected[0].runs != expected[1].runs and expected[0].runs[0] != expected[0].runs[1]
  simulate(only: [], () => { expect study.series() == expected })
}

test "a backlog gives up each text as soon as those before it have come" (seed: u64, count: u8) {
  var rng = random.new(seed), arrivals = List.filled_by(count % 20, at => at)
  rng.shuffle(edit arrivals)
  var backlog = Backlog {}, written = List<Text>()
  for step, at in arrivals {
    backlog.texts[at] = "{at}"
    while backlog.take_due() is some(text) { written.push(text) }

    var unbroken = 0
    while arrivals[..step + 1].has(unbroken) { unbroken += 1 }
    expect written == List.filled_by(unbroken, earlier => "{earlier}")
  }
}
