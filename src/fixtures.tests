// Creatures, soups and helpers that the tests of several modules share.
import codec
import random
import ./ancestor
import ./ring { Length }
import ./soup_settings { Settings }

// The ancestor without its rests.
pub const host_hex = "1121307998d652f04112e4a0a4b8c8426010"

// The host without its copy loop, so it has to call a neighbour's.
pub const parasite_hex = "1121307998d652f04110"

pub const ancestor_hex = codec.hex(ancestor.genome)

pub const host: List<u8> = codec.from_hex(host_hex) else panic("it's hex")
pub const parasite: List<u8> = codec.from_hex(parasite_hex) else panic("it's hex")

// Returns the settings of a soup with no plants.
pub fn seeded(
  genome: [u8],
  size: Length,
  mutation: Size = 0,
  seed: u64 = 1,
  reach: Size = 100,
) -> Settings {
  Settings { size, ancestor: genome, seed, mutation, reach }
}

// Returns a table's lines, with one space between cells.
pub fn squeezed(table: Str) -> List<Text> {
  table.lines().map(line => line.words().list().join(" "))
}

// Draws a number below a limit. They cluster at both ends, so that they share words at every level
// of a bit tree.
pub fn clustered(edit rng: random.Rng, limit: Int) -> Int {
  offset = rng.below(min(limit, [10, 200, 10_000, limit][rng.below(4)]))
  if rng.below(2) == 0 { offset } else { limit - 1 - offset }
}
