// Slow, obvious allocators for the tests to compare with. The first has a flag for each byte.
import ./allocator { Policy }
import ./ring { Block }

pub data PlainAllocator { is_taken: List<Bool> }

pub fn PlainAllocator.new(size: Int) -> PlainAllocator {
  PlainAllocator { is_taken: List.filled(size, false) }
}

// Marks a block as taken or free, and fails the test if any byte of it already is.
pub fn PlainAllocator.set(edit self, block: Block, is_taken: Bool) {
  for offset in 0..block.size {
    address = (block.start + offset) % @is_taken.size
    expect @is_taken[address] != is_taken
    @is_taken[address] = is_taken
  }
}

pub fn PlainAllocator.occupied(self) -> Int { @is_taken.count(is_taken => is_taken) }

// Returns each run of free bytes that follows a taken one.
pub fn PlainAllocator.free_blocks(self) -> List<Block> {
  total = @is_taken.size
  var blocks = List<Block>()
  for start in 0..total {
    if @is_taken[start] or not @is_taken[(start + total - 1) % total] { continue }
    var size = 1
    while not @is_taken[(start + size) % total] { size += 1 }
    blocks.push(Block { start, size })
  }

  blocks
}

// Scores every position in every free block, and returns the one with the least score.
pub fn PlainAllocator.choose(self, policy: Policy, size: Int, parent: Block) -> Block? {
  total = @is_taken.size
  var scored = List<((Int, Int, Int), Int)>()
  for gap in @free_blocks() {
    for offset in 0..=gap.size - size {
      start = (gap.start + offset) % total
      scored.push((score(policy, total, parent, gap, Block { start, size }), start))
    }
  }

  (_, start) = try scored.min_by(((score, _)) => score)
  Block { start, size }
}

fn score(policy: Policy, total: Int, parent: Block, gap: Block, child: Block) -> (Int, Int, Int) {
  match policy {
    :nearest => {
      bytes_ahead = (child.start - (parent.start + parent.size)).floor_mod(total)
      bytes_behind = (parent.start - (child.start + child.size)).floor_mod(total)
      (min(bytes_ahead, bytes_behind), bytes_ahead, 0)
    }
    :lowest => (child.start, 0, 0)
    :tightest => (gap.size, gap.start, (child.start - gap.start).floor_mod(total))
  }
}

// This one is quick enough for a large soup. It has a list of the free blocks, in no order.
pub data ListAllocator { size: Int, free: List<Block>, occupied: Int }

pub fn ListAllocator.new(size: Int, first: Block) -> ListAllocator {
  var space = ListAllocator { size, free: [], occupied: first.size }
  space.add(first.start + first.size, size - first.size)
  space
}

fn ListAllocator.add(edit self, start: Int, size: Int) {
  if size > 0 { @free.push(Block { start: start % @size, size }) }
}

pub fn ListAllocator.free_blocks(self) -> List<Block> { @free.sorted_by(gap => gap.start) }

// Scans the free blocks, and tries each at both its ends and at address 0.
pub fn ListAllocator.allocate(edit self, policy: Policy, size: Int, parent: Block) -> Block? {
  var scored = List<((Int, Int, Int), Int, Int)>()
  for at, gap in @free {
    if gap.size < size { continue }
    for offset in [0, gap.size - size, @size - gap.start] {
      if offset + size > gap.size { continue }
      child = Block { start: (gap.start + offset) % @size, size }
      scored.push((score(policy, @size, parent, gap, child), at, offset))
    }
  }

  (_, at, offset) = try scored.min_by(((least, _, _)) => least)
  gap = @free.swap_remove(at)
  @add(gap.start, offset)
  @add(gap.start + offset + size, gap.size - offset - size)
  @occupied += size
  Block { start: (gap.start + offset) % @size, size }
}

pub fn ListAllocator.occupy(edit self, block: Block) {
  at = @free.find_where(gap => gap.start <= block.start < gap.start + gap.size)
  gap = @free.swap_remove(at else panic("the block is free"))
  @add(gap.start, block.start - gap.start)
  @add(block.start + block.size, gap.start + gap.size - block.start - block.size)
  @occupied += block.size
}

pub fn ListAllocator.release(edit self, block: Block) {
  var start = block.start, size = block.size
  if @free.find_where(gap => (gap.start + gap.size) % @size == block.start) is some(at) {
    behind = @free.swap_remove(at)
    (start, size) = (behind.start, size + behind.size)
  }

  end = (block.start + block.size) % @size
  if @free.find_where(gap => gap.start == end) is some(at) { size += @free.swap_remove(at).size }
  @add(start, size)
  @occupied -= block.size
}
