// Writes up runs as a table for other tools. No cell needs quotes.
import codec
import ./experiment { Run }

pub const header = "seed,policy,census,instructions,creatures,genome_bytes,distinct_genomes,"
  + "lineages_founded,lineages_surviving,next_to_kin,births,deaths,borrowed,occupied_bytes,"
  + "free_bytes,free_blocks,history\n"

// Returns a line for each census.
pub fn lines(seed: u64, run: Run) -> Text {
  var text = ""
  for at, census in run.censuses {
    totals = census.totals
    counts: List<Int> = [
      totals.executed,
      census.creatures,
      census.genome_bytes(),
      census.distinct_genomes,
      totals.founders,
      census.lineages.size,
      census.next_to_kin,
      totals.births,
      totals.deaths,
      totals.borrowed,
      census.occupied_bytes,
      census.free_bytes,
      census.free_blocks,
    ]

    text.add("{seed},{run.policy.name},{at + 1},")
    for count in counts { text.add("{count},") }
    text.add("{codec.hex(totals.history.be_bytes())}\n")
  }

  text
}
