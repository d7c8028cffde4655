// Counts what's alive in a soup at one moment.
import sorted/numbers
import ./ring { Address, Block, Ring }
import ./soup { Soup, Totals }

const genomes_kept = 5
const map_width = 64

pub data Lineage { founder: Int, creatures: Int = 0, bytes: Int = 0 }
pub data Genome { bytes: List<u8>, creatures: Int }

pub data Census {
  totals: Totals,
  creatures: Int,
  generations: Int,  // added up over the creatures
  creatures_by_size: Map<Int, Int>,
  lineages: List<Lineage>,  // largest first
  distinct_genomes: Int,
  commonest_genomes: List<Genome>,
  beside_kin: Int,  // creatures of the same lineage as the next one in memory
  occupied_bytes: Int,
  free_bytes: Int,
  free_blocks: Int,
  map: List<Int?>,  // the lineage that holds each of some evenly spaced addresses
}

// Panics if any byte of the soup is lost or is in two blocks.
pub fn Census.of(soup: Soup) -> Census {
  memory = soup.world.memory
  var pairs = List<Pair>(), free_bytes = 0
  soup.allocator.each_free_block(block => {
    pairs.push(pair(block.start, block.size))
    free_bytes += block.size
  })

  free_blocks = pairs.size
  pairs.reserve_exact(2 * soup.roster.size())
  var map = List<Int?>.filled(map_width, none)
  for resident in soup.roster.residents() {
    for block in [resident.creature.body(), resident.creature.child()] {
      held = block else continue
      pairs.push(pair(held.start, held.size))
      paint(edit map, memory.ring, held, resident.lineage)
    }
  }

  numbers.sort_ints(edit pairs)
  if not tiles(memory.ring, pairs) { panic("the blocks don't tile the soup") }

  pairs.clear()
  var generations = 0, creatures_by_size = Map<Int, Int>()
  var lineages = Map<Int, Lineage>(), genomes = Map<List<u8>, Int>()
  for resident in soup.roster.residents() {
    body = resident.creature.body()
    pairs.push(pair(body.start, resident.lineage))
    generations += resident.generation
    creatures_by_size.increment(body.size)
    (head, tail) = memory.pieces(body)
    if tail.is_empty() { genomes.increment(head) } else { genomes.increment(memory.read(body)) }

    edit lineage = lineages.get_or_insert(resident.lineage, Lineage { founder: resident.lineage })
    lineage.creatures += 1
    lineage.bytes += body.size
  }

  numbers.sort_ints(edit pairs)
  Census {
    totals: soup.totals,
    creatures: soup.roster.size(),
    generations,
    creatures_by_size,
    lineages: lineages.values().sorted_by(lineage => (-lineage.creatures, lineage.founder)),
    distinct_genomes: genomes.size,
    commonest_genomes: commonest(genomes),
    beside_kin: count_beside_kin(pairs),
    occupied_bytes: soup.allocator.occupied,
    free_bytes,
    free_blocks,
    map,
  }
}

// Returns the size of all the living creatures together.
pub fn Census.genome_bytes(self) -> Int { @lineages.sum(lineage => lineage.bytes) }

// Returns the birth number of a lineage's founder, or 0 if that was there from the start.
pub fn Census.founding_birth(self, lineage: Lineage) -> Int {
  if lineage.founder <= @totals.planted { 0 } else { lineage.founder - @totals.planted }
}

// An address and a block's size or lineage in one number, which sorts by the address.
type Pair = Int

const pair_base = 1 << 32

fn pair(address: Address, detail: Int) -> Pair { address * pair_base + detail }
fn detail_of(pair: Pair) -> Int { pair % pair_base }
fn block_of(pair: Pair) -> Block { Block { start: pair / pair_base, size: detail_of(pair) } }

// Whether each block begins where the one before it ends, and they go round the circle exactly
// once.
fn tiles(ring: Ring, blocks: [Pair]) -> Bool {
  claim if result { blocks.sum(detail_of) == ring.size }
  claim if result {
    every address in 0..ring.size {
      every i in 0..blocks.size {
        every j in 0..i {
          not (ring.covers(block_of(blocks[i]), address)
            and ring.covers(block_of(blocks[j]), address))
        }
      }
    }
  }

  first = block_of(blocks.first() else return false)
  var end: Int = first.start
  for at, pair in blocks {
    // The blocks so far lie between the first one's start and `end`, so the next is clear of them.
    invariant every i in 0..at {
      first.start <= block_of(blocks[i]).start and end_of(blocks[i]) <= end
    }

    invariant every i in 0..at {
      every j in 0..i { end_of(blocks[j]) <= block_of(blocks[i]).start }
    }

    block = block_of(pair)
    if block.start != end or block.start >= ring.size { return false }
    end += block.size
  }

  end == first.start + ring.size
}

spec fn end_of(pair: Pair) -> Int { block_of(pair).start + block_of(pair).size }

// Gives a lineage the cells of the map whose addresses are in a block. The cells, like the block,
// may go on round the circle a second time.
fn paint(edit map: [Int?], ring: Ring, block: Block, lineage: Int) {
  var cell = (block.start * map_width).ceil_div(ring.size)
  while cell * ring.size / map_width < block.start + block.size {
    map[cell % map_width] = lineage
    cell += 1
  }
}

// Of genomes that are equally common, the one with the oldest creature comes first.
fn commonest(genomes: Map<List<u8>, Int>) -> List<Genome> {
  var ranked = List<Genome>()
  for bytes, creatures in genomes {
    rank = ranked.count(genome => genome.creatures >= creatures)
    if rank == genomes_kept { continue }
    ranked.insert(rank, Genome { bytes, creatures })
    ranked.truncate(genomes_kept)
  }

  ranked
}

// The bodies have their lineages, and are in order of address.
fn count_beside_kin(bodies: [Pair]) -> Int {
  if bodies.size == 1 { return 0 }

  var count = 0, previous = detail_of(bodies[bodies.size - 1])
  for body in bodies {
    count += Int(detail_of(body) == previous)
    previous = detail_of(body)
  }

  count
}
