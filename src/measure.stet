// The four figures that a run's report shows and a study compares. Both take them from here.
import ./census { Census }
import ./experiment { Run }
import ./rounding { Tenths }
import ./statistics { Figure }

pub table Measure | title: Str              | unit: Str {
  genome_size     | "Mean genome size"      | ""
  lineages        | "Lineages surviving"    | ""
  genomes         | "Distinct genomes"      | ""
  borrowed        | "Borrowed instructions" | "%"
}

// Works one out, in tenths, and rounded as it's shown. No instructions have no share that's
// borrowed.
pub fn Measure.figure(self, census: Census) -> Figure? {
  totals = census.totals
  match self {
    :genome_size => rounding.mean(census.genome_bytes(), census.creatures).units
    :lineages => 10 * census.lineages.size
    :genomes => 10 * census.distinct_genomes
    :borrowed => 10 * try rounding.percent(totals.borrowed, totals.executed)
  }
}

pub fn Measure.text(self, figure: Figure) -> Text {
  match self {
    :genome_size => Tenths.units(figure).text()
    :lineages | :genomes | :borrowed => "{(figure / 10).with_commas()}{@unit}"
  }
}

// Returns it as a run's report shows it.
pub fn Measure.cell(self, census: Census) -> Text { @text(@figure(census) else return "-") }

// A census can be as large as its soup, so a study keeps only this much of it.
pub type Reading {
  pub readonly executed: Size,
  pub readonly births: Int,
  pub readonly deaths: Int,
  figures: [Figure?; 4],  // one for each measure
}

pub fn readings(run: Run) -> List<Reading> { run.censuses.map(Reading.of) }

fn Reading.of(census: Census) -> Reading {
  var figures: [Figure?; 4] = [none; 4]
  for at, measure in Measure.all { figures[at] = measure.figure(census) }

  totals = census.totals
  Reading { executed: totals.executed, births: totals.births, deaths: totals.deaths, figures }
}

pub fn Reading.figure(self, measure: Measure) -> Figure? { @figures[Int(measure)] }
