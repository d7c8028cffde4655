// The parts that a run's report and a study's have in common.
import codec
import unicode { Align }
import ./planting { Plant }
import ./soup_settings { Settings }

// Returns all that's needed to repeat a run, apart from its seed.
pub fn conditions(settings: Settings, instructions: Size) -> Text {
  mutation = if settings.mutation == 0 { "off" } else { "1 in {settings.mutation.with_commas()}" }
  "{instructions.with_commas()} instructions, "
    + "{settings.size.with_commas()} bytes of soup, mutation {mutation}, "
    + "reach {settings.reach.with_commas()}\n"
    + "Ancestor of size {settings.ancestor.size}: {codec.hex(settings.ancestor)}\n"
    + settings.plants.map(planted_line).join("")
}

fn planted_line(plant: Plant) -> Text {
  "Planted at {plant.address}, of size {plant.genome.size}: {codec.hex(plant.genome)}\n"
}

// Lines up a table whose first column is words, and whose others are numbers.
pub fn columns(rows: [List<Text>]) -> Text {
  unicode.format_table(rows, [Align.left] + List.filled(rows[0].size - 1, Align.right))
}
