// Writes up a study as text.
import ./experiment { census_count }
import ./measure { Measure, Reading }
import ./report_parts { columns, conditions }
import ./sign_test
import ./statistics { Figure }
import ./study { Series, Study }

const last_census = census_count - 1

const one_run_note = "Mutation is off, so every seed gives the same run, and there is no p.\n"

pub fn describe(study: Study, all: [Series]) -> Text {
  var parts: List<Text> = [heading(study)]
  if warnings(all) is some(counts) { parts.push(counts) }
  for measure in Measure.all {
    if all[0].runs[0][last_census].figure(measure) is none { continue }
    parts.push(spreads(study, all, measure))
    if all.size > 1 { parts.push(pairs(study, all, measure)) }
  }

  parts.push(timeline(all))
  parts.join("\n")
}

fn heading(study: Study) -> Text {
  "Seeds {study.seed(0)} to {study.seed(study.seeds - 1)}, "
    + conditions(study.settings, study.instructions)
    + if study.repeats_one_run() { one_run_note } else { "" }
}

fn has_stopped_breeding(run: [Reading]) -> Bool {
  run[last_census].births == run[last_census - 1].births
}

fn has_no_death(run: [Reading]) -> Bool { run[last_census].deaths == 0 }

// Counts the runs whose figures could mislead, or returns none if no policy has any.
fn warnings(all: [Series]) -> Text? {
  var rows: List<List<Text>> = [["Runs with", "no birth in the last tenth", "no death"]], total = 0
  for series in all {
    barren = series.runs.count(run => has_stopped_breeding(run))
    deathless = series.runs.count(run => has_no_death(run))
    rows.push([series.policy.name, barren.with_commas(), deathless.with_commas()])
    total += barren + deathless
  }

  if total == 0 { none } else { columns(rows) }
}

// Returns a figure for each seed.
fn figures(series: Series, measure: Measure, census: Int) -> List<Figure> {
  series.runs.map(run => run[census].figure(measure) else panic("all runs have the same measures"))
}

fn spreads(study: Study, all: [Series], measure: Measure) -> Text {
  var rows: List<List<Text>> = [[measure.title, "mean", "sd", "least", "seed", "most", "seed"]]
  for series in all {
    at_end = figures(series, measure, last_census)
    (least, most) = statistics.extremes(at_end)
    rows.push([
      series.policy.name,
      "{statistics.mean(at_end)}{measure.unit}",
      statistics.deviation(at_end).map(spread => "{spread}{measure.unit}") else "-",
      measure.text(at_end[least]),
      "{study.seed(least)}",
      measure.text(at_end[most]),
      "{study.seed(most)}",
    ])
  }

  columns(rows)
}

fn pairs(study: Study, all: [Series], measure: Measure) -> Text {
  var rows: List<List<Text>> = [["Seed by seed", "higher", "same", "lower", "p"]]
  for at, first in all {
    for second in all[at + 1..] {
      tally =
        sign_test.tally(figures(first, measure, last_census), figures(second, measure, last_census))
      rows.push([
        "{first.policy.name} against {second.policy.name}",
        tally.higher.with_commas(),
        tally.same.with_commas(),
        tally.lower.with_commas(),
        if study.repeats_one_run() { "-" } else { tally.p_text() },
      ])
    }
  }

  columns(rows)
}

fn timeline(all: [Series]) -> Text {
  var rows: List<List<Text>> = [
    [""] + all.flat_map(series => ["", "{series.policy.name}"]),
    ["Instructions"] + all.flat_map(_ => ["  size", "lineages"]),
  ]

  for census, reading in all[0].runs[0] {
    rows.push(
      [reading.executed.with_commas()] + all.flat_map(series => [
        statistics.mean(figures(series, :genome_size, census)).text(),
        statistics.mean(figures(series, :lineages, census)).text(),
      ])
    )
  }

  columns(rows)
}
