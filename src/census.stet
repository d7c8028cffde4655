// Counts what's alive in a soup at one moment.
import sorted/numbers
import ./ring { Block, Ring }
import ./soup { Soup, Totals }
import ./tagged_address { Tagged, tag_of, tagged }
import ./tiling

const genomes_kept = 5
const map_width = 64

pub data Lineage { founder: Int, creatures: Int = 0, bytes: Int = 0 }
pub data Genome { bytes: List<u8>, creatures: Int }

pub data Census {
  totals: Totals,
  creatures: Int,
  generations: Int,  // added up over the creatures
  creatures_by_size: Map<Int, Int>,
  lineages: List<Lineage>,  // largest first
  distinct_genomes: Int,
  commonest_genomes: List<Genome>,
  next_to_kin: Int,  // creatures of the same lineage as the next one in memory
  occupied_bytes: Int,
  free_bytes: Int,
  free_blocks: Int,
  map: List<Int?>,  // the lineage that holds each of some evenly spaced addresses
}

// Panics if any byte of the soup is lost or is in two blocks.
pub fn Census.of(soup: Soup) -> Census {
  if not tiling.is_whole(soup) { panic("the blocks don't tile the soup") }

  (free_blocks, free_bytes) = free_space(soup)
  genomes = count_genomes(soup)
  Census {
    totals: soup.totals,
    creatures: soup.roster.size(),
    generations: total_generations(soup),
    creatures_by_size: count_sizes(genomes),
    lineages: count_lineages(soup),
    distinct_genomes: genomes.size,
    commonest_genomes: commonest(genomes),
    next_to_kin: count_next_to_kin(soup),
    occupied_bytes: soup.allocator.occupied,
    free_bytes,
    free_blocks,
    map: map_of(soup),
  }
}

// Returns the size of all the living creatures together.
pub fn Census.genome_bytes(self) -> Int { @lineages.sum(lineage => lineage.bytes) }

// Returns the birth number of a lineage's founder, or 0 if that was there from the start.
pub fn Census.founding_birth(self, lineage: Lineage) -> Int {
  if lineage.founder <= @totals.planted { 0 } else { lineage.founder - @totals.planted }
}

// Returns how many free blocks there are, and how many bytes they have.
fn free_space(soup: Soup) -> (Int, Int) {
  var blocks = 0, bytes = 0
  soup.allocator.each_free_block(block => {
    blocks += 1
    bytes += block.size
  })

  (blocks, bytes)
}

fn total_generations(soup: Soup) -> Int {
  var total = 0
  for resident in soup.roster.residents() { total += resident.generation }
  total
}

// Returns the largest first.
fn count_lineages(soup: Soup) -> List<Lineage> {
  var lineages = Map<Int, Lineage>()
  for resident in soup.roster.residents() {
    edit lineage = lineages.get_or_insert(resident.lineage, Lineage { founder: resident.lineage })
    lineage.creatures += 1
    lineage.bytes += resident.creature.body().size
  }

  lineages.values().sorted_by(lineage => (-lineage.creatures, lineage.founder))
}

// Returns how many creatures have each genome, in order of their oldest.
fn count_genomes(soup: Soup) -> Map<List<u8>, Int> {
  memory = soup.world.memory
  var genomes = Map<List<u8>, Int>()
  for resident in soup.roster.residents() {
    body = resident.creature.body()
    (head, tail) = memory.pieces(body)
    if tail.is_empty() { genomes.increment(head) } else { genomes.increment(memory.read(body)) }
  }

  genomes
}

fn count_sizes(genomes: Map<List<u8>, Int>) -> Map<Int, Int> {
  var sizes = Map<Int, Int>()
  for bytes, creatures in genomes { sizes.get_or_insert(bytes.size, 0) += creatures }
  sizes
}

fn map_of(soup: Soup) -> List<Int?> {
  ring = soup.world.memory.ring
  var map = List<Int?>.filled(map_width, none)
  for resident in soup.roster.residents() {
    paint(edit map, ring, resident.creature.body(), resident.lineage)
    if resident.creature.child() is some(child) { paint(edit map, ring, child, resident.lineage) }
  }

  map
}

// Gives a lineage the cells of the map whose addresses are in a block. The cells, like the block,
// may go on round the circle a second time.
fn paint(edit map: [Int?], ring: Ring, block: Block, lineage: Int) {
  var cell = (block.start * map_width).ceil_div(ring.size)
  while cell * ring.size < (block.start + block.size) * map_width {
    map[cell % map_width] = lineage
    cell += 1
  }
}

// Of genomes that are equally common, the one with the oldest creature comes first.
fn commonest(genomes: Map<List<u8>, Int>) -> List<Genome> {
  var ranked = List<Genome>()
  for bytes, creatures in genomes {
    rank = ranked.count(genome => genome.creatures >= creatures)
    if rank == genomes_kept { continue }
    ranked.insert(rank, Genome { bytes, creatures })
    ranked.truncate(genomes_kept)
  }

  ranked
}

fn count_next_to_kin(soup: Soup) -> Int {
  if soup.roster.size() == 1 { return 0 }

  var lineages = List<Tagged>()
  lineages.reserve_exact(soup.roster.size())
  for resident in soup.roster.residents() {
    lineages.push(tagged(resident.creature.body().start, resident.lineage))
  }

  numbers.sort_ints(edit lineages)
  var count = 0, previous = tag_of(lineages[lineages.size - 1])
  for lineage in lineages {
    count += Int(tag_of(lineage) == previous)
    previous = tag_of(lineage)
  }

  count
}
