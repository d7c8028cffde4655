// Hands out blocks of a circular memory, and takes them back.
import ./free_tree { FreeTree }
import ./ring { Address, Block, Length, Ring }

pub type Policy =
  | nearest   // as close to the parent as it fits, and on a tie, ahead of it
  | lowest    // at the lowest address where it fits
  | tightest  // at the start of the smallest free block that fits, and on a tie, the lowest

// Free blocks never touch, since they're merged as they're released, even across address 0.
pub type Allocator { ring: Ring, free: FreeTree, pub readonly occupied: Size }

// Returns a memory in which only one block is occupied.
pub fn Allocator.new(ring: Ring, first: Block) -> Allocator {
  require first.start < ring.size, first.size <= ring.size

  var free = FreeTree()
  if first.size < ring.size {
    free.insert(Block { start: ring.end(first), size: ring.size - first.size })
  }

  Allocator { ring, free, occupied: first.size }
}

pub fn Allocator.has_room_for(self, size: Length) -> Bool { @free.largest_size() >= size }

// Returns the free blocks, in order of address.
pub fn Allocator.free_blocks(self) -> List<Block> { @free.blocks() }

// Occupies a block for a child of `parent`, which has to be occupied itself. Returns none if no
// free block is large enough.
pub fn Allocator.allocate(edit self, policy: Policy, size: Length, parent: Block) -> Block? {
  place = try match policy {
    :nearest => @nearest_place(size, parent)
    :lowest => @lowest_place(size)
    :tightest => @free.tightest(size).map(Place.at_start)
  }

  block = Block { start: place.start, size }
  @carve(place.gap, block)
  block
}

// Where a new block will start, and the free block that it's cut from.
data Place { gap: Block, start: Address }

fn Place.at_start(gap: Block) -> Place { Place { gap, start: gap.start } }

fn Allocator.nearest_place(self, size: Length, parent: Block) -> Place? {
  (behind, ahead) = try @gaps_around(parent, size)
  distance_ahead = @ring.distance(@ring.end(parent), ahead.start)
  distance_behind = @ring.distance(@ring.end(behind), parent.start)
  if distance_ahead <= distance_behind { return Place.at_start(ahead) }

  Place { gap: behind, start: @ring.behind(@ring.end(behind), size) }
}

fn Allocator.lowest_place(self, size: Length) -> Place? {
  last = try @free.last(size)
  if @ring.overhang(last) >= size { return Place { gap: last, start: 0 } }

  @free.first(size).map(Place.at_start)
}

// Going round the circle from an occupied block, returns the first free block of at least `size`
// bytes behind it, and the first ahead of it. They may be the same.
fn Allocator.gaps_around(self, block: Block, size: Length) -> (Block, Block)? {
  (below, above) = @free.around(block.start, size)
  (try (below else @free.last(size)), try (above else @free.first(size)))
}

// Occupies a part of a free block, and keeps what's left on each side of it free.
fn Allocator.carve(edit self, gap: Block, block: Block) {
  before = @ring.distance(gap.start, block.start)
  after = gap.size - before - block.size
  @free.remove(gap)
  if before > 0 { @free.insert(Block { start: gap.start, size: before }) }
  if after > 0 { @free.insert(Block { start: @ring.end(block), size: after }) }
  @occupied += block.size
}

// Frees an occupied block. It can't be the last one, since every new block needs a parent.
pub fn Allocator.release(edit self, block: Block) {
  require block.size < @occupied

  var merged = copy block
  if @gaps_around(block, 1) is some((behind, ahead)) {
    if @ring.end(behind) == block.start {
      @free.remove(behind)
      merged = Block { start: behind.start, size: behind.size + merged.size }
    }

    if ahead.start == @ring.end(block) {
      @free.remove(ahead)
      merged.size += ahead.size
    }
  }

  @free.insert(merged)
  @occupied -= block.size
}
