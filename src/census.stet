// Counts what's alive in a soup at one moment.
import ./ring { Address, Block, Ring }
import ./soup { Soup, Totals }

const genomes_kept = 5
const map_width = 64

pub data Lineage { founder: Int, creatures: Int = 0, bytes: Int = 0 }
pub data Genome { bytes: List<u8>, creatures: Int }

pub data Census {
  totals: Totals,
  creatures: Int,
  generations: Int,  // added up over the creatures
  creatures_by_size: Map<Int, Int>,
  lineages: List<Lineage>,  // largest first
  distinct_genomes: Int,
  commonest_genomes: List<Genome>,
  beside_kin: Int,  // creatures of the same lineage as the next one in memory
  occupied_bytes: Int,
  free_bytes: Int,
  free_blocks: Int,
  map: List<Int?>,  // the lineage that holds each of some evenly spaced addresses
}

// A body or an unborn child, or a free block if it has no lineage.
data Plot { block: Block, lineage: Int?, is_body: Bool = false }

// Panics if any byte of the soup is lost or is in two blocks.
pub fn Census.of(soup: Soup) -> Census {
  ring = soup.world.memory.ring
  free = soup.allocator.free_blocks()
  plots = plots_in_order(soup, free)
  if not tiles(ring, plots.map(plot => plot.block)) { panic("the blocks don't tile the soup") }

  var generations = 0, creatures_by_size = Map<Int, Int>()
  var lineages = Map<Int, Lineage>(), genomes = Map<List<u8>, Int>()
  for resident in soup.roster.residents() {
    body = resident.creature.body()
    generations += resident.generation
    creatures_by_size.increment(body.size)
    genomes.increment(soup.world.memory.read(body))

    edit lineage = lineages.get_or_insert(resident.lineage, Lineage { founder: resident.lineage })
    lineage.creatures += 1
    lineage.bytes += body.size
  }

  ranked = genomes
    .map((bytes, creatures) => Genome { bytes, creatures })
    .sorted_by(genome => -genome.creatures)

  Census {
    totals: soup.totals,
    creatures: soup.roster.size(),
    generations,
    creatures_by_size,
    lineages: lineages.values().sorted_by(lineage => (-lineage.creatures, lineage.founder)),
    distinct_genomes: genomes.size,
    commonest_genomes: ranked.first_items(genomes_kept),
    beside_kin: count_beside_kin(plots),
    occupied_bytes: soup.allocator.occupied,
    free_bytes: free.sum(block => block.size),
    free_blocks: free.size,
    map: List.filled_by(map_width, cell => plot_at(plots, cell * ring.size / map_width).lineage),
  }
}

// Returns the size of all the living creatures together.
pub fn Census.genome_bytes(self) -> Int { @lineages.sum(lineage => lineage.bytes) }

fn plots_in_order(soup: Soup, free: [Block]) -> List<Plot> {
  var plots = free.map(block => Plot { block, lineage: none })
  for resident in soup.roster.residents() {
    lineage = Int(resident.lineage)
    plots.push(Plot { block: resident.creature.body(), lineage, is_body: true })
    if resident.creature.child() is some(block) { plots.push(Plot { block, lineage }) }
  }

  plots.sort_by_int(plot => plot.block.start)
  plots
}

// Whether each block begins where the one before it ends, and they go round the circle exactly
// once.
fn tiles(ring: Ring, blocks: [Block]) -> Bool {
  claim if result { blocks.sum(block => block.size) == ring.size }
  claim if result {
    every address in 0..ring.size {
      every i in 0..blocks.size {
        every j in 0..i {
          not (ring.covers(blocks[i], address) and ring.covers(blocks[j], address))
        }
      }
    }
  }

  first = blocks.first() else return false
  var end: Int = first.start
  for at, block in blocks {
    invariant every i in 0..at {
      first.start <= blocks[i].start and blocks[i].start + blocks[i].size <= end
    }

    invariant every i in 0..at {
      every j in 0..i { blocks[j].start + blocks[j].size <= blocks[i].start }
    }

    if block.start != end or block.start >= ring.size { return false }
    end += block.size
  }

  end == first.start + ring.size
}

fn plot_at(plots: [Plot], address: Address) -> Plot {
  starting_by = plots.partition_point(plot => plot.block.start <= address)

  // An address below every start is in the last plot, which wraps around.
  plots[(starting_by - 1).floor_mod(plots.size)]
}

fn count_beside_kin(plots: [Plot]) -> Int {
  bodies = plots.filter(plot => plot.is_body)
  if bodies.size == 1 { return 0 }

  var count = 0
  for at, body in bodies {
    count += Int(body.lineage == bodies[(at + 1) % bodies.size].lineage)
  }

  count
}
