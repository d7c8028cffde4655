// Checks that a soup's blocks, as a census lists them, cover each of its bytes just once.
import sorted/numbers
import ./ring { Block, Ring }
import ./soup { Soup }
import ./tagged_address { Tagged, address_of, tag_of, tagged }

pub fn is_whole(soup: Soup) -> Bool {
  // Each creature has a body and perhaps a child, and no more than one free block follows each.
  var blocks = List<Tagged>()
  blocks.reserve_exact(4 * soup.roster.size())
  soup.allocator.each_free_block(block => blocks.push(pack(block)))
  for resident in soup.roster.residents() {
    blocks.push(pack(resident.creature.body()))
    if resident.creature.child() is some(child) { blocks.push(pack(child)) }
  }

  numbers.sort_ints(edit blocks)
  tiles(soup.world.memory.ring, blocks)
}

fn pack(block: Block) -> Tagged { tagged(block.start, block.size) }
fn block_of(packed: Tagged) -> Block { Block { start: address_of(packed), size: tag_of(packed) } }

// Whether each block begins where the one before it ends, and they go round the circle exactly
// once.
fn tiles(ring: Ring, blocks: [Tagged]) -> Bool {
  claim if result { blocks.sum(tag_of) == ring.size }
  claim if result {
    every address in 0..ring.size {
      every i in 0..blocks.size {
        every j in 0..i {
          not (ring.covers(block_of(blocks[i]), address)
            and ring.covers(block_of(blocks[j]), address))
        }
      }
    }
  }

  first = block_of(blocks.first() else return false)
  var end: Int = first.start
  for at, packed in blocks {
    // The blocks so far lie between the first one's start and `end`, so the next is clear of them.
    invariant every i in 0..at {
      first.start <= block_of(blocks[i]).start and end_of(blocks[i]) <= end
    }

    invariant every i in 0..at {
      every j in 0..i { end_of(blocks[j]) <= block_of(blocks[i]).start }
    }

    block = block_of(packed)
    if block.start != end or block.start >= ring.size { return false }
    end += block.size
  }

  end == first.start + ring.size
}

spec fn end_of(packed: Tagged) -> Int { block_of(packed).start + block_of(packed).size }
