// Hands out blocks of a circular memory, and takes them back.
import ./free_tree { FreeTree, Gap, Scouts, edge }
import ./ring { Address, Block, Length, Ring }

pub type Policy =
  | nearest   // as close to the parent as it fits, and on a tie, ahead of it
  | lowest    // at the lowest address where it fits
  | tightest  // at the start of the smallest free block that fits, and on a tie, the lowest

// Free blocks never touch, since they're merged as they're released, even across address 0.
pub type Allocator { ring: Ring, free: FreeTree, smallest: Length, pub readonly occupied: Size }

// Returns a memory in which only one block is occupied. No occupied block, now or later, may have
// fewer than `smallest` bytes. The larger that is, the less memory the allocator needs.
pub fn Allocator.new(ring: Ring, first: Block, smallest: Length = 1) -> Allocator {
  require first.start < ring.size, smallest <= first.size <= ring.size

  var free = FreeTree(ring.size, smallest)
  if first.size < ring.size {
    free.insert(Block { start: ring.end(first), size: ring.size - first.size }, edge)
  }

  Allocator { ring, free, smallest, occupied: first.size }
}

pub fn Allocator.has_room_for(self, size: Length) -> Bool { @free.largest_size() >= size }

// Prepares for a release or a placement near an address, some nine calls from now.
pub inline fn Allocator.scout(self, edit scouts: Scouts, address: Address) {
  @free.scout(edit scouts, address)
}

// Returns the free blocks, in order of address.
pub fn Allocator.free_blocks(self) -> List<Block> { @free.blocks() }

pub fn Allocator.each_free_block(self, visit: fn(Block)) { @free.each_block(visit) }

// Occupies a block for a child of `parent`, which has to be occupied itself. Returns none if no
// free block is large enough.
pub simd fn Allocator.allocate(edit self, policy: Policy, size: Length, parent: Block) -> Block? {
  require size >= @smallest

  if not @has_room_for(size) { return none }
  place = match policy {
    :nearest => @nearest_place(size, parent)
    :lowest => @lowest_place(size)
    :tightest => {
      gap = @free.tightest(size)
      @start_of(gap)
    }
  }

  block = Block { start: place.start, size }
  @carve(place.gap, block)
  block
}

// Where a new block will start, and the free block that it's cut from.
data Place { gap: Gap, start: Address }

inline fn Allocator.start_of(self, gap: Gap) -> Place { Place { gap, start: @free.start(gap) } }

inline fn Allocator.nearest_place(self, size: Length, parent: Block) -> Place {
  (below, above) = @free.around(@free.after(parent.start), size)
  behind = if below == edge { @free.last(size) } else { below }
  ahead = if above == edge { @free.first(size) } else { above }
  (end_behind, start_ahead) = (@ring.end(@free.block(behind)), @free.start(ahead))
  start_behind = @ring.behind(end_behind, size)
  is_ahead =
    @ring.distance(@ring.end(parent), start_ahead) <= @ring.distance(end_behind, parent.start)
  Place {
    gap: if is_ahead { ahead } else { behind },
    start: if is_ahead { start_ahead } else { start_behind },
  }
}

inline fn Allocator.lowest_place(self, size: Length) -> Place {
  last = @free.previous(edge)
  if @ring.overhang(@free.block(last)) >= size { return Place { gap: last, start: 0 } }

  @start_of(@free.first(size))
}

// Occupies a part of a free block, and keeps what's left on each side of it free.
inline fn Allocator.carve(edit self, gap: Gap, block: Block) {
  @occupied += block.size
  whole = @free.block(gap)
  if whole.size == block.size { return @free.remove(gap) }

  before = @ring.distance(whole.start, block.start)
  after = whole.size - before - block.size
  end = @ring.end(block)
  if after > 0 and end <= whole.start { return @carve_across_zero(gap, before, block) }

  start = if before > 0 { whole.start } else { end }
  @free.shrink(gap, Block { start, size: before + after })
}

// Leaves a free block past address 0, which is the first, though it's cut from the last.
fn Allocator.carve_across_zero(edit self, gap: Gap, before: Size, block: Block) {
  whole = @free.block(gap)
  if before > 0 {
    @free.shrink(gap, Block { start: whole.start, size: before })
  } else {
    @free.remove(gap)
  }

  after = Block { start: @ring.end(block), size: whole.size - before - block.size }
  @free.insert(after, @free.next(edge))
}

// Frees an occupied block. It can't be the last one, since every new block needs a parent.
pub simd fn Allocator.release(edit self, block: Block) {
  require @smallest <= block.size < @occupied

  @occupied -= block.size
  next = @free.after(block.start)
  previous = @free.previous(next)
  if previous == edge or next == edge { return @release_outermost(block) }

  touches_behind = @free.start(previous) + @free.size(previous) == block.start
  touches_ahead = block.start + block.size == @free.start(next)
  if not (touches_behind | touches_ahead) { return @free.insert(block, next) }

  before = Int(touches_behind) * @free.size(previous)
  after = Int(touches_ahead) * @free.size(next)
  if touches_behind & touches_ahead { @free.remove(next) }
  merged = Block { start: block.start - before, size: before + block.size + after }
  @free.grow(if touches_behind { previous } else { next }, merged)
}

// Frees a block that's above or below every free one, and so may touch one across address 0.
fn Allocator.release_outermost(edit self, block: Block) {
  var merged = copy block
  if @free.largest_size() > 0 {
    (last, first) = (@free.previous(edge), @free.next(edge))
    (behind, ahead) = (@free.block(last), @free.block(first))
    if @ring.end(behind) == block.start {
      @free.remove(last)
      merged = Block { start: behind.start, size: behind.size + merged.size }
    }

    if ahead.start == @ring.end(block) {
      @free.remove(first)
      merged.size += ahead.size
    }
  }

  is_first = @free.largest_size() > 0 and merged.start < @free.block(@free.next(edge)).start
  @free.insert(merged, if is_first { @free.next(edge) } else { edge })
}
