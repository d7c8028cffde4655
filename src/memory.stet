// The soup's bytes.
import ./instruction
import ./mark_index { MarkIndex }
import ./plain_search { closest, first_ahead, first_behind }
import ./ring { Address, Block, Ring }
import ./scan { Way, window }

// Whatever changes the bytes tells the index of marks, which decides for itself whether to care.
pub type Memory { pub readonly ring: Ring, pub readonly bytes: List<u8>, marks: MarkIndex }
  where bytes.size == ring.size
  claim @marks.describes(@bytes)

// Returns a blank memory, in which searches are quick up to this reach.
pub fn Memory.new(ring: Ring, reach: Size = 0) -> Memory {
  Memory { ring, bytes: List.filled(ring.size, u8(0)), marks: MarkIndex(ring.size, reach) }
}

pub fn Memory.get(self, address: Address) -> u8 { @bytes[address] }

pub inline fn Memory.set(edit self, address: Address, byte: u8) {
  proved require address < @ring.size
  claim @ring == old @ring and @bytes == (old @bytes).with_item_at(address, byte)
  claim never panics

  was = @bytes[address]
  @bytes[address] = byte
  @marks.note_write(@bytes, address, 1, was, proof_only(old @bytes))
}

// Puts bytes at the addresses from `start` on, which mustn't go past the last.
pub fn Memory.write(edit self, start: Address, bytes: [u8]) {
  require start + bytes.size <= @ring.size
  claim @ring == old @ring
  claim every at in 0..@ring.size {
    @bytes[at]
      == if start <= at < start + bytes.size { bytes[at - start] } else { (old @bytes)[at] }
  }

  for offset, byte in bytes { @set(start + offset, byte) }
}

pub inline fn Memory.prefetch(self, address: Int) { @bytes.prefetch(address) }

// Returns the eight bytes from an address on, which mustn't go past the last.
pub inline fn Memory.word_at(self, address: Int) -> u64 { @bytes.load_le64(address) }

// A copy blends two words under a mask, and no shift makes the mask for all eight of their bytes.
pub const most_copied = 7

// Copies a few bytes, with no branch on how many.
pub inline fn Memory.copy_few(edit self, from: Int, to: Int, count: Int) {
  require 0 <= count <= most_copied
  proved require 0 <= from <= @bytes.size - 8 and 0 <= to <= @bytes.size - 8
  claim @ring == old @ring
  claim every at in 0..@bytes.size {
    @bytes[at] == (old @bytes)[if to <= at < to + count { at - to + from } else { at }]
  }

  claim never panics

  was = @word_at(to)
  blended = blend(@word_at(from), was, count)
  @bytes.store_le64(to, blended)
  @marks.note_write(@bytes, to, count, was, proof_only(old @bytes))
}

// Returns the lowest `count` bytes of one word, and the rest of another.
inline fn blend(low: u64, high: u64, count: Int) -> u64 {
  require 0 <= count <= most_copied
  claim every k in 0..8 {
    byte_of(result, k) == byte_of(if k < count { low } else { high }, k)
  }

  kept = u64.max_value() <<% (8 * count)
  (high & kept) | (low & ~kept)
}

// Whether every byte outside the block, or every byte if there's no block, is as it was before.
pub spec fn Memory.differs_only_in(self, block: Block?, before: Memory) -> Bool {
  @ring == before.ring and every address in 0..@ring.size {
    @bytes[address] == before.bytes[address]
      or (block is some(changed) and @ring.covers(changed, address))
  }
}

pub inline fn Memory.pieces(self, block: Block) -> ([u8], [u8]) { ring.pieces(@bytes, block) }

pub fn Memory.read(self, block: Block) -> List<u8> {
  (head, tail) = @pieces(block)
  concat([head, tail])
}

pub inline fn Memory.clear(edit self, block: Block) {
  proved require block.start < @ring.size and block.size <= @ring.size
  claim @ring == old @ring
  claim every at in 0..@ring.size {
    @bytes[at] == if @ring.covers(block, at) { 0 } else { (old @bytes)[at] }
  }

  @marks.erase_marks(edit @bytes, block)
  if block.size <= window and block.start + window <= @bytes.size {
    clear_in_one_window(edit @bytes, block)
  } else {
    clear_in_pieces(edit @bytes, block)
  }
}

// Most blocks fit in a window, which is cleared with no branch on their size.
inline fn clear_in_one_window(edit bytes: [u8], block: Block) {
  proved require block.size <= window and block.start + window <= bytes.size
  claim every at in 0..bytes.size {
    bytes[at] == if block.start <= at < block.start + block.size { 0 } else { (old bytes)[at] }
  }

  edit seen = bytes[block.start..block.start + window]
  size = u8(block.size)
  for k in 0..window {
    seen[k] = if u8(k) < size { 0 } else { seen[k] }
  }
}

// A block that crosses address 0 has a piece on each side of it.
fn clear_in_pieces(edit bytes: [u8], block: Block) {
  overhang = Ring { size: bytes.size }.overhang(block)
  bytes[block.start..block.start + block.size - overhang].fill(0)
  bytes[..overhang].fill(0)
}

// Returns how many bytes from `from` on do nothing when they're run. It looks at eight at most, and
// at none near the last address.
pub inline fn Memory.rests_from(self, from: Size) -> Size {
  claim result == 0 or from + result <= @bytes.size
  claim every at in from..from + result { instruction.op(@bytes[at]) is :rest | :mark }

  if from + 8 > @bytes.size { return 0 }
  rests_in(@word_at(from))
}

inline fn rests_in(word: u64) -> Size {
  claim result <= 8 and every k in 0..8 { k >= result or byte_of(word, k) < 0x20 }

  (word & instruction.active_bits).trailing_zeros() / 8
}

// Returns the first address that holds `byte`, of the `reach` addresses after `from`. Most
// searches end in their first window, so that's tried before anything else.
pub inline fn Memory.find_ahead(self, from: Address, byte: u8, reach: Size) -> Address? {
  proved require from < @ring.size
  claim result == first_ahead(@bytes, from, byte, reach)
  claim never panics

  if from + window < @bytes.size {
    steps = scan.steps_ahead(@bytes, from, byte)
    if steps <= min(reach, window) { return from + steps }
  }

  @find_far(:ahead, from, byte, reach)
}

// Returns the last address that holds `byte`, of the `reach` addresses before `from`.
pub inline fn Memory.find_behind(self, from: Address, byte: u8, reach: Size) -> Address? {
  proved require from < @ring.size
  claim result == first_behind(@bytes, from, byte, reach)
  claim never panics

  if from >= window {
    steps = scan.steps_behind(@bytes, from, byte)
    if steps <= min(reach, window) { return from - steps }
  }

  @find_far(:behind, from, byte, reach)
}

// Returns the closest address within reach that holds `byte`, and on a tie, the one behind.
pub inline fn Memory.find_closest(self, from: Address, byte: u8, reach: Size) -> Address? {
  proved require from < @ring.size
  claim result == closest(@bytes, from, byte, reach)
  claim never panics

  @find(:either, from, byte, reach)
}

inline fn Memory.find(self, way: Way, from: Address, byte: u8, reach: Size) -> Address? {
  proved require from < @ring.size
  claim result == way.first(@bytes, from, byte, reach)

  if @marks.can_find(byte) { return @marks.find(@bytes, way, from, byte, reach) }
  scan.find(@bytes, way, from, byte, reach)
}

// This keeps a search that goes past its first window out of the processor's loop.
simd fn Memory.find_far(self, way: Way, from: Address, byte: u8, reach: Size) -> Address? {
  proved require from < @ring.size
  claim result == way.first(@bytes, from, byte, reach)

  @find(way, from, byte, reach)
}
