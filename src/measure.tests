import ./allocator { Policy }
import ./ancestor
import ./fixtures { seeded }
import ./report

// The report and a study share their measures, so this works them out in another way.
fn plainly(measure: Measure, census: Census) -> Text {
  (totals, creatures) = (census.totals, census.creatures)
  tenths = (20 * census.genome_bytes() + creatures) / (2 * creatures)
  match measure {
    :genome_size => "{tenths / 10}.{tenths % 10}"
    :lineages => "{census.lineages.size}"
    :genomes => "{census.distinct_genomes}"
    :borrowed if totals.executed == 0 => "-"
    :borrowed => "{(200 * totals.borrowed + totals.executed) / (2 * totals.executed)}%"
  }
}

test "a run's figures are those that its own report prints" (seed: u64, policy: Policy, n: u16) {
  settings = seeded(ancestor.genome, 500, 10, seed)
  instructions = n % 8000
  run = experiment.run(settings, policy, instructions)
  lines = report.describe(settings, instructions, [run]).lines()
  for measure in Measure.all {
    line = lines.first_where(line => line.starts_with(measure.title)) else panic("it has a row")
    shown = readings(run)[9].figure(measure).map(figure => measure.text(figure)) else "-"
    expect line.words().last() == shown and shown == plainly(measure, run.last())
  }
}

test "only whole counts have commas" {
  expect Measure.genome_size.text(12_345) == "1234.5" and Measure.genomes.text(12_340) == "1,234"
}
