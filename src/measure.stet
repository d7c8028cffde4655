// The figures that a study keeps of each run, rounded as the run's own report prints them.
import ./census { Census }
import ./experiment { Run }
import ./rounding { Tenths }
import ./statistics { Figure }

pub table Measure | title: Str              | unit: Str {
  genome_size     | "Mean genome size"      | ""
  lineages        | "Lineages surviving"    | ""
  genomes         | "Distinct genomes"      | ""
  borrowed        | "Borrowed instructions" | "%"
}

// A census can be as large as its soup, so a study keeps only this much of it.
pub type Reading {
  pub readonly executed: Size,
  pub readonly births: Int,
  pub readonly deaths: Int,
  genome_size: Figure,
  lineages: Figure,
  genomes: Figure,
  borrowed: Figure?,
}

pub fn readings(run: Run) -> List<Reading> { run.censuses.map(Reading.of) }

fn Reading.of(census: Census) -> Reading {
  totals = census.totals
  Reading {
    executed: totals.executed,
    births: totals.births,
    deaths: totals.deaths,
    genome_size: rounding.mean(census.genome_bytes(), census.creatures).units,
    lineages: 10 * census.lineages.size,
    genomes: 10 * census.distinct_genomes,
    borrowed: rounding.percent(totals.borrowed, totals.executed).map(share => 10 * share),
  }
}

// No instructions have no share that's borrowed.
pub fn Reading.figure(self, measure: Measure) -> Figure? {
  match measure {
    :genome_size => @genome_size
    :lineages => @lineages
    :genomes => @genomes
    :borrowed => @borrowed
  }
}

pub fn Measure.text(self, figure: Figure) -> Text {
  match self {
    :genome_size => Tenths.units(figure).text()
    :lineages | :genomes | :borrowed => "{(figure / 10).with_commas()}{@unit}"
  }
}
