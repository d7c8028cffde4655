// A slow, obvious allocator for the tests to compare with: a flag for each byte, and a scan.
import ./allocator { Policy }
import ./ring { Block }

pub data PlainAllocator { is_taken: List<Bool> }

pub fn PlainAllocator.new(size: Int) -> PlainAllocator {
  PlainAllocator { is_taken: List.filled(size, false) }
}

// Marks a block as taken or free, and fails the test if any byte of it already is.
pub fn PlainAllocator.set(edit self, block: Block, is_taken: Bool) {
  for offset in 0..block.size {
    address = (block.start + offset) % @is_taken.size
    expect @is_taken[address] != is_taken
    @is_taken[address] = is_taken
  }
}

pub fn PlainAllocator.occupied(self) -> Int { @is_taken.count(is_taken => is_taken) }

// Returns each run of free bytes that follows a taken one.
pub fn PlainAllocator.free_blocks(self) -> List<Block> {
  total = @is_taken.size
  var blocks = List<Block>()
  for start in 0..total {
    if @is_taken[start] or not @is_taken[(start + total - 1) % total] { continue }
    var size = 1
    while not @is_taken[(start + size) % total] { size += 1 }
    blocks.push(Block { start, size })
  }

  blocks
}

// Scores every position in every free block, and returns the one with the least score.
pub fn PlainAllocator.choose(self, policy: Policy, size: Int, parent: Block) -> Block? {
  total = @is_taken.size
  var scored = List<((Int, Int, Int), Int)>()
  for gap in @free_blocks() {
    for offset in 0..=gap.size - size {
      start = (gap.start + offset) % total
      bytes_ahead = (start - (parent.start + parent.size)).floor_mod(total)
      bytes_behind = (parent.start - (start + size)).floor_mod(total)
      score = match policy {
        :nearest => (min(bytes_ahead, bytes_behind), bytes_ahead, 0)
        :lowest => (start, 0, 0)
        :tightest => (gap.size, gap.start, offset)
      }

      scored.push((score, start))
    }
  }

  (_, start) = try scored.min_by(((score, _)) => score)
  Block { start, size }
}
