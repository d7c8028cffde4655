// Writes up an experiment as text.
import codec
import unicode { Align }
import ./census { Census }
import ./experiment { Run }
import ./soup { Settings }

pub fn describe(settings: Settings, instructions: Size, runs: [Run]) -> Text {
  [heading(settings, instructions), summary(runs)].join("\n")
}

fn heading(settings: Settings, instructions: Size) -> Text {
  mutation = if settings.mutation == 0 { "off" } else { "1 in {settings.mutation.with_commas()}" }
  """
    Seed {settings.seed}, {instructions.with_commas()} instructions, {settings.size.with_commas()} bytes of soup, mutation {mutation}, reach {settings.reach.with_commas()}
    Ancestor of size {settings.ancestor.size}: {codec.hex(settings.ancestor)}

    """
}

fn summary(runs: [Run]) -> Text {
  columns([
    ["At the end"] + runs.map(run => "{run.policy.name}"),
    row("Creatures", runs, census => census.creatures.with_commas()),
    row("Mean genome size", runs, mean_size),
    row("Distinct genomes", runs, census => census.distinct_genomes.with_commas()),
    row("Mean generation", runs, census => mean(census.generations, census.creatures)),
    row("Lineages founded", runs, census => census.totals.founders.with_commas()),
    row("Lineages surviving", runs, census => census.lineages.size.with_commas()),
    row("Living next to kin", runs, census => percent(census.beside_kin, census.creatures)),
    row("Births", runs, census => census.totals.births.with_commas()),
    row("Deaths", runs, census => census.totals.deaths.with_commas()),
    row("Mean bytes from parent", runs, mean_distance),
    row(
      "Borrowed instructions",
      runs,
      census => percent(census.totals.borrowed, census.totals.executed),
    ),
    row("Occupied bytes", runs, census => census.occupied_bytes.with_commas()),
    row("Free bytes", runs, census => census.free_bytes.with_commas()),
    row("Free blocks", runs, census => census.free_blocks.with_commas()),
    row("History", runs, census => codec.hex(census.totals.fingerprint.be_bytes())),
  ])
}

fn row(title: Str, runs: [Run], cell: fn(Census) -> Text) -> List<Text> {
  ["{title}"] + runs.map(run => cell(run.last()))
}

fn mean_size(census: Census) -> Text { mean(census.genome_bytes(), census.creatures) }

fn mean_distance(census: Census) -> Text {
  totals = census.totals
  if totals.placements == 0 { return "-" }
  Int(totals.placement_distance / totals.placements).with_commas()
}

// Lines up a table whose first column is words, and whose others are numbers.
fn columns(rows: [List<Text>]) -> Text {
  unicode.format_table(rows, [Align.left] + List.filled(rows[0].size - 1, Align.right))
}

fn mean(total: Int, count: Int) -> Text { (F64(total) / F64(count)).to_fixed(1) }

fn percent(part: Int, whole: Int) -> Text {
  if whole == 0 { "-" } else { "{(100.0 * F64(part) / F64(whole)).to_fixed(0)}%" }
}
