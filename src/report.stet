// Writes up one seed's runs as text.
import codec
import unicode { Align }
import ./census { Census }
import ./experiment { Run }
import ./measure { Measure }
import ./report_parts { columns, conditions }
import ./rounding
import ./soup { Totals }
import ./soup_settings { Settings }

const lineages_listed = 5
const longest_bar = 20

// The largest surviving lineages of a run are lettered, in order of size.
const letters = "ABCDEFGHIJKLMNOPQRSTUVWXYZ"

const map_key = """
  A map has a row for each census, and shows who holds evenly spaced bytes of the soup:
  a letter or + is a lineage that survives, a dot is one that will die out, and a blank is free.

  """

pub fn describe(settings: Settings, instructions: Size, runs: [Run]) -> Text {
  comparisons = [heading(settings, instructions), summary(runs), timeline(runs), sizes(runs)]
  (comparisons + runs.flat_map(details) + [map_key]).join("\n")
}

fn heading(settings: Settings, instructions: Size) -> Text {
  "Seed {settings.seed}, " + conditions(settings, instructions)
}

fn summary(runs: [Run]) -> Text {
  columns([
    ["At the end"] + runs.map(run => "{run.policy.name}"),
    row("Creatures", runs, census => census.creatures.with_commas()),
    measured(:genome_size, runs),
    measured(:genomes, runs),
    row("Mean generation", runs, census => mean(census.generations, census.creatures)),
    row("Lineages founded", runs, census => census.totals.founders.with_commas()),
    measured(:lineages, runs),
    row("Living next to kin", runs, census => percent(census.next_to_kin, census.creatures)),
    row("  if they were shuffled", runs, kin_by_chance),
    row("Births", runs, census => census.totals.births.with_commas()),
    row("Deaths", runs, census => census.totals.deaths.with_commas()),
    row("Mean bytes from parent", runs, mean_distance),
    measured(:borrowed, runs),
    row("Occupied bytes", runs, census => census.occupied_bytes.with_commas()),
    row("Free bytes", runs, census => census.free_bytes.with_commas()),
    row("Free blocks", runs, census => census.free_blocks.with_commas()),
    row("History", runs, census => codec.hex(census.totals.history.be_bytes())),
  ])
}

fn row(title: Str, runs: [Run], cell: fn(Census) -> Text) -> List<Text> {
  ["{title}"] + runs.map(run => cell(run.last()))
}

fn measured(measure: Measure, runs: [Run]) -> List<Text> {
  row(measure.title, runs, census => measure.cell(census))
}

fn timeline(runs: [Run]) -> Text {
  var rows: List<List<Text>> = [
    [""] + runs.flat_map(run => ["", "", "{run.policy.name}"]),
    ["Instructions"] + runs.flat_map(_ => ["  size", "lineages", "borrowed"]),
  ]

  for at, census in runs[0].censuses {
    rows.push([census.totals.executed.with_commas()] + runs.flat_map(run => trend(run, at)))
  }

  columns(rows)
}

// The share of borrowed instructions is for the time since the census before.
fn trend(run: Run, at: Int) -> List<Text> {
  census = run.censuses[at]
  before = if at == 0 { Totals {} } else { run.censuses[at - 1].totals }
  [
    Measure.genome_size.cell(census),
    Measure.lineages.cell(census),
    percent(census.totals.borrowed - before.borrowed, census.totals.executed - before.executed),
  ]
}

// A size has a row of its own if at least 1% of some run's creatures have it.
fn sizes(runs: [Run]) -> Text {
  var common = Set<Int>()
  for run in runs {
    for size, count in run.last().creatures_by_size {
      if count * 100 >= run.last().creatures { common.add(size) }
    }
  }

  var rows: List<List<Text>> = [["Genome size"] + runs.flat_map(run => ["{run.policy.name}", ""])]
  for size in common.keys().sorted() {
    rows.push(["{size}"] + runs.flat_map(run => share(run.last(), other => other == size)))
  }

  rows.push(["other"] + runs.flat_map(run => share(run.last(), size => not common.has(size))))
  unicode.format_table(rows, [Align.left] + runs.flat_map(_ => [Align.right, Align.left]))
}

// Returns the share of creatures that have certain sizes, as a number and as a bar.
fn share(census: Census, is_counted: fn(Int) -> Bool) -> List<Text> {
  var total = 0
  for size, count in census.creatures_by_size {
    if is_counted(size) { total += count }
  }

  bar = "#".repeat((total * longest_bar + census.creatures / 2) / census.creatures)
  [percent(total, census.creatures), bar]
}

fn details(run: Run) -> List<Text> {
  ["== {run.policy.name} ==\n", lineages(run.last()), genomes(run.last()), map(run)]
}

fn lineages(census: Census) -> Text {
  var rows: List<List<Text>> = [["Lineage", "creatures", "share", "mean size", "founded by birth"]]
  for rank, lineage in census.lineages.first_items(lineages_listed) {
    rows.push([
      "{Char(letters[rank])}",
      lineage.creatures.with_commas(),
      percent(lineage.creatures, census.creatures),
      mean(lineage.bytes, lineage.creatures),
      census.founding_birth(lineage).with_commas(),
    ])
  }

  columns(rows)
}

fn genomes(census: Census) -> Text {
  var rows: List<List<Text>> = [["Creatures", "size", "genome"]]
  for genome in census.commonest_genomes {
    rows.push([genome.creatures.with_commas(), "{genome.bytes.size}", codec.hex(genome.bytes)])
  }

  unicode.format_table(rows, [Align.right, Align.right])
}

fn map(run: Run) -> Text {
  var symbols = Map<Int, u8>()
  for rank, lineage in run.last().lineages { symbols[lineage.founder] = letters.get(rank) else '+' }

  var text = ""
  for census in run.censuses {
    text.add("|")
    for holder in census.map {
      text.push(if holder is some(founder) { symbols.get(founder) else '.' } else { ' ' })
    }

    text.add("| {census.totals.executed.with_commas()}\n")
  }

  text
}

// With few lineages left, many creatures would be next to kin wherever they were put.
fn kin_by_chance(census: Census) -> Text {
  kin_pairs = census.lineages.sum(lineage => lineage.creatures * (lineage.creatures - 1))
  percent(kin_pairs, census.creatures * (census.creatures - 1))
}

fn mean_distance(census: Census) -> Text {
  totals = census.totals
  bytes = totals.placement_distance.div_round(totals.placements, :half_up) else return "-"
  Int(bytes).with_commas()
}

fn mean(total: Int, count: Int) -> Text { rounding.mean(total, count).text() }

fn percent(part: Int, whole: Int) -> Text {
  if rounding.percent(part, whole) is some(hundredths) { "{hundredths}%" } else { "-" }
}
