// Hands out blocks of a circular memory, and takes them back.
import ./free_tree { FreeTree, Gap, Scouts, describe, edge }
import ./layout { Layout }
import ./plain_search { wrap }
import ./ring { Address, Block, Length, Ring }

pub type Policy =
  | nearest   // as close to the parent as it fits, and on a tie, ahead of it
  | lowest    // at the lowest address where it fits
  | tightest  // at the start of the smallest free block that fits, and on a tie, the lowest

// Free blocks never touch, since they're merged as they're released, even across address 0.
pub type Allocator {
  pub readonly ring: Ring,
  pub readonly smallest: Length,
  pub readonly occupied: Size,
  free: FreeTree,
  pub readonly held: ProofOnly<List<Size>>,  // the size of the occupied block at each address, or 0
}
  claim @free.is_valid() and @free.sizes.size == @ring.size and @free.spacing() <= @smallest
  claim @layout().is_tiled(@smallest) and @held.size == @ring.size and @occupied == @held.sum()

pub spec fn Allocator.layout(self) -> Layout { Layout { free: @free.sizes, held: @held } }

// Whether just this block was handed out, and hasn't been released since.
pub spec fn Allocator.holds(self, block: Block) -> Bool { @held.get(block.start) == block.size }

// No two blocks overlap, and free and occupied space add up to the whole memory.
pub proof fn blocks_tile_the_memory(allocator: Allocator, address: Address) {
  (blocks, size) = (allocator.layout(), allocator.ring.size)

  require address < size

  claim any start in 0..size { blocks.covers(start, address) }
  claim every a in 0..size {
    every b in 0..size {
      a == b or not (blocks.covers(a, address) and blocks.covers(b, address))
    }
  }

  claim blocks.free[address] == 0 or blocks.held[address] == 0
  claim blocks.free.sum() + allocator.occupied == size

  layout.has_one_block(blocks, allocator.smallest, address)
}

// Returns a memory in which only one block is occupied. No occupied block, now or later, may have
// fewer than `smallest` bytes. The larger that is, the less memory the allocator needs.
pub fn Allocator.new(ring: Ring, first: Block, smallest: Length = 1) -> Allocator {
  require first.start < ring.size, smallest <= first.size <= ring.size
  claim result.ring == ring and result.smallest == smallest and result.occupied == first.size
  claim result.held == List.filled(ring.size, 0).with_item_at(first.start, first.size)

  var free = FreeTree(ring.size, smallest)
  if first.size < ring.size {
    free.insert(Block { start: ring.end(first), size: ring.size - first.size }, edge)
  }

  spec blocks = layout.with_one_block(ring.size, first)
  Allocator { ring, free, smallest, occupied: first.size, held: proof_only(blocks.held) }
}

pub fn Allocator.has_room_for(self, size: Length) -> Bool {
  claim result == @layout().free.any(free => free >= size)

  @free.largest_size() >= size
}

// Prepares for a release or a placement near an address, some nine calls from now.
pub inline fn Allocator.scout(self, edit scouts: Scouts, address: Address) {
  @free.scout(edit scouts, address)
}

// Passes on the free blocks, in order of address.
pub fn Allocator.each_free_block(self, visit: fn(Block)) { @free.each_block(visit) }

// Occupies a block for a child of `parent`. Returns none if no free block is large enough.
pub simd fn Allocator.allocate(edit self, policy: Policy, size: Length, parent: Block) -> Block? {
  require size >= @smallest
  proved require @holds(parent)

  // It's placed where a plain scan of the free blocks would put it.
  claim (result is not none) == (old self).layout().free.any(free => free >= size)
  claim if result is some(block) {
    block.size == size
      and any gap in 0..@ring.size { (old self).layout().is_best(policy, parent, gap, block) }
  }

  // No other block is occupied or freed.
  claim if result is some(block) {
    (old @held).get(block.start) == 0
      and @held == (old @held).with_item_at(block.start, size)
      and size <= @ring.size
      and @occupied == old @occupied + size
  } else {
    @held == old @held and @occupied == old @occupied
  }

  claim terminates
  claim never panics

  if not @has_room_for(size) { return none }
  place = match policy {
    :nearest => @nearest_place(size, parent)
    :lowest => @lowest_place(size, proof_only(parent))
    :tightest => @tightest_place(size, proof_only(parent))
  }

  block = Block { start: place.start, size }
  @cut(place.gap, block)
  block
}

// Occupies a block that lies within a free one.
inline fn Allocator.cut(edit self, gap: Gap, block: Block) {
  proved require @free.has(gap) and @layout().fits(@free.start(gap), block.start, block.size)
  proved require block.size >= @smallest
  claim (old @held).get(block.start) == 0
    and @held == (old @held).with_item_at(block.start, block.size)
  claim @occupied == old @occupied + block.size and block.size <= @ring.size

  spec start = @free.start(gap)
  proof layout.is_tiled_for_less(@layout(), @smallest, @free.spacing())
  proof layout.carving_keeps_tiled(@layout(), @smallest, start, block)
  spec carved = @layout().carved(start, block)
  carve(edit @free, @ring, gap, block, proof_only(@held))
  proof layout.followed(carved, @smallest, start)
  prove @occupied + block.size <= @ring.size
  @occupied += block.size
  @held = proof_only(carved.held)
  prove @layout() == carved
}

// Where a new block will start, and the free block that it's cut from.
data Place { gap: Gap, start: Address }

spec fn Allocator.is_place_for(
  self,
  place: Place,
  policy: Policy,
  size: Length,
  parent: Block,
) -> Bool {
  block = Block { start: place.start, size }
  @free.has(place.gap)
    and @layout().fits(@free.start(place.gap), block.start, size)
    and @layout().is_best(policy, parent, @free.start(place.gap), block)
}

inline fn Allocator.start_of(self, gap: Gap) -> Place { Place { gap, start: @free.start(gap) } }

inline fn Allocator.nearest_place(self, size: Length, parent: Block) -> Place {
  proved require @holds(parent) and @layout().free.any(free => free >= size)
  claim @is_place_for(result, :nearest, size, parent)

  proof layout.stands_alone(@layout(), @smallest, parent.start)
  (below, above) = @free.around(@free.after(parent.start), size)
  behind = if below == edge { @free.last(size) } else { below }
  ahead = if above == edge { @free.first(size) } else { above }
  proof {
    describe(@free, behind)
    describe(@free, ahead)
    prove behind != edge and ahead != edge
    layout.followed(@layout(), @smallest, @free.start(behind))
    layout.followed(@layout(), @smallest, @free.start(ahead))
  }

  (end_behind, start_ahead) = (@ring.end(@free.block(behind)), @free.start(ahead))
  start_behind = @ring.behind(end_behind, size)
  is_ahead =
    @ring.distance(@ring.end(parent), start_ahead) <= @ring.distance(end_behind, parent.start)
  place = Place {
    gap: if is_ahead { ahead } else { behind },
    start: if is_ahead { start_ahead } else { start_behind },
  }

  spec block = Block { start: place.start, size }
  proof layout.nearest_is_best(
    @layout(),
    @smallest,
    parent,
    @free.start(behind),
    start_ahead,
    block,
  )
  place
}

inline fn Allocator.lowest_place(self, size: Length, parent: ProofOnly<Block>) -> Place {
  proved require @layout().free.any(free => free >= size)
  claim @is_place_for(result, :lowest, size, parent)

  last = @free.previous(edge)
  place = if @ring.overhang(@free.block(last)) >= size {
    Place { gap: last, start: 0 }
  } else {
    @start_of(@free.first(size))
  }

  proof {
    describe(@free, edge)
    (gap, block) = (@free.start(place.gap), Block { start: place.start, size })
    layout.lowest_is_best(@layout(), @smallest, parent, @free.start(last), gap, block)
  }

  place
}

inline fn Allocator.tightest_place(edit self, size: Length, parent: ProofOnly<Block>) -> Place {
  proved require size >= @smallest and @layout().free.any(free => free >= size)
  claim @is_place_for(result, :tightest, size, parent) and @layout() == (old self).layout()

  gap = @free.tightest(size)
  @start_of(gap)
}

// Whether a tree has the free blocks of a layout, and that is spaced widely enough for it.
spec fn is_tree_of(free: FreeTree, ring: Ring, held: [Size]) -> Bool {
  free.is_valid()
    and free.sizes.size == ring.size
    and Layout { free: free.sizes, held }.is_tiled(free.spacing())
}

// Takes a part out of a free block, and keeps what's left on each side of it free.
inline fn carve(
  edit free: FreeTree,
  ring: Ring,
  gap: Gap,
  block: Block,
  held: ProofOnly<List<Size>>,
) {
  spec blocks = Layout { free: old free.sizes, held }
  proved require is_tree_of(free, ring, held) and block.size >= free.spacing()
  proved require free.has(gap) and blocks.fits(free.start(gap), block.start, block.size)
  claim free.is_valid() and free.spacing() == (old free).spacing()
  claim free.sizes == blocks.carved((old free).start(gap), block).free

  proof describe(free, gap)
  proof layout.stands_alone(blocks, free.spacing(), free.start(gap))
  whole = free.block(gap)
  before = ring.distance(whole.start, block.start)
  after = whole.size - before - block.size
  end = ring.end(block)
  spec carved = blocks.carved(whole.start, block)
  proof {
    layout.carving_keeps_tiled(blocks, free.spacing(), whole.start, block)
    layout.is_spaced(blocks, free.spacing(), whole.start)
    if after > 0 { layout.is_spaced(carved, free.spacing(), end) }
  }

  // The larger part keeps the node, since a new one starts as a leaf and might have far to rise. A
  // part past address 0 can't, as it goes from being the last block to being the first.
  keeps_after = (after > before) & (end > whole.start)
  (start, kept) = if keeps_after { (end, after) } else { (whole.start, before) }
  if kept == 0 { free.remove(gap) } else { free.shrink(gap, Block { start, size: kept }) }

  rest = before + after - kept
  if rest > 0 {
    add_free(edit free, Block { start: if keeps_after { whole.start } else { end }, size: rest })
  }
}

fn add_free(edit free: FreeTree, block: Block) {
  proved require free.is_valid() and block.start < free.sizes.size <= ring.max_size
  proved require free.is_clear_of(block.start, -1)
  claim free.is_valid() and free.spacing() == (old free).spacing()
  claim free.sizes == (old free.sizes).with_item_at(block.start, block.size)

  free.insert(block, free.after(block.start))
}

// Occupies a block that the caller has chosen, which may be in the middle of a free one.
pub fn Allocator.occupy(edit self, block: Block) {
  require block.size >= @smallest
  proved require @layout().is_vacant(block)
  claim @held == (old @held).with_item_at(block.start, block.size)
  claim @occupied == old @occupied + block.size
  claim never panics

  @cut(@gap_around(block), block)
}

fn Allocator.gap_around(self, block: Block) -> Gap {
  proved require @layout().is_vacant(block) and block.size >= @smallest
  claim @free.has(result) and @free.sizes.get(@free.start(result)) == @free.size(result)
  claim @free.start(result) <= block.start
  claim block.start + block.size <= @free.start(result) + @free.size(result) <= @ring.size

  spec start = @layout().block_around(block.start)
  proof layout.vacant_is_free(@layout(), @smallest, block)
  proof layout.stands_alone(@layout(), @smallest, start)
  next = @free.after(block.start)
  gap = @free.previous(next)
  proof describe(@free, next)
  proof describe(@free, gap)
  gap
}

// Frees an occupied block. It can't be the last one, since every new block needs a parent.
pub simd fn Allocator.release(edit self, block: Block) {
  require @smallest <= block.size < @occupied
  proved require @holds(block)
  claim @held == (old @held).with_item_at(block.start, 0)
    and @occupied == old @occupied - block.size
  claim terminates
  claim never panics

  spec blocks = @layout()
  spec before = blocks.free_behind(block.start)
  proof layout.followed(blocks, @smallest, block.start)
  proof layout.free_behind_is_found(blocks, @smallest, block.start)
  proof layout.releasing_keeps_tiled(blocks, @smallest, block.start, before)
  proof layout.is_tiled_for_less(blocks, @smallest, @free.spacing())
  merge_in(edit @free, @ring, block, proof_only(@held), proof_only(before))
  @occupied -= block.size
  @held = proof_only(@held.with_item_at(block.start, 0))
}

// Whether a block can be freed, and has this many free bytes just behind it.
spec fn can_merge(free: FreeTree, ring: Ring, block: Block, held: [Size], behind: Int) -> Bool {
  is_tree_of(free, ring, held)
    and held.get(block.start) == block.size
    and block.size < held.sum()
    and Layout { free: free.sizes, held }.has_free_behind(block.start, behind)
}

// Makes one free block of an occupied one and any that it touches.
inline fn merge_in(
  edit free: FreeTree,
  ring: Ring,
  block: Block,
  held: ProofOnly<List<Size>>,
  free_behind: ProofOnly<Size>,
) {
  spec blocks = Layout { free: old free.sizes, held }
  proved require can_merge(free, ring, block, held, free_behind)
  claim free.is_valid() and free.spacing() == (old free).spacing()
  claim free.sizes == blocks.released(block.start, free_behind).free

  spec (start, end) = (wrap(block.start - free_behind, ring.size), blocks.end_of(block.start))
  proof {
    layout.stands_alone(blocks, free.spacing(), block.start)
    layout.releasing_keeps_tiled(blocks, free.spacing(), block.start, free_behind)
    layout.is_spaced(blocks.released(block.start, free_behind), free.spacing(), start)
  }

  next = free.after(block.start)
  var behind = free.previous(next), ahead = next
  var low: Int = block.start, high = block.start + block.size

  // If a side has no free block, the neighbour there is across address 0, and so a lap away.
  if behind == edge { (behind, low) = (free.previous(edge), low + ring.size) }
  if ahead == edge { (ahead, high) = (free.next(edge), high - ring.size) }
  proof {
    describe(free, edge)
    describe(free, next)
    describe(free, behind)
    describe(free, ahead)
    if behind != edge {
      layout.apart(blocks, free.spacing(), start, free.start(behind))
    }

    if ahead != edge { layout.apart(blocks, free.spacing(), end, free.start(ahead)) }
  }

  touches_behind = (behind != edge) & (free.start(behind) + free.size(behind) == low)
  touches_ahead = (ahead != edge) & (free.start(ahead) == high)
  before = Int(touches_behind) * free.size(behind)
  after = Int(touches_ahead) * free.size(ahead)
  prove before == free_behind and after == blocks.free[end]
  merged = Block {
    start: if touches_behind { free.start(behind) } else { block.start },
    size: before + block.size + after,
  }

  // A neighbour grows into the merged block. One that's ahead across address 0 can't, as it would
  // go from being the first block to being the last. `next` is then `edge`, as if none touched.
  grown = if touches_behind { behind } else if touches_ahead { next } else { edge }
  if touches_ahead & (grown != ahead) { free.remove(ahead) }
  if grown == edge { free.insert(merged, next) } else { free.grow(grown, merged) }
}
