// The soup's bytes.
import masks
import ./instruction { is_mark }
import ./mark_index { MarkIndex }
import ./plain_search { closest, first_ahead, first_behind, wrap }
import ./ring { Address, Block, Ring }

// Reading this many bytes in each search costs less than keeping an index of the marks.
const longest_scan = 4096

pub type Memory { pub readonly ring: Ring, pub readonly bytes: List<u8>, marks: MarkIndex? = none }
  where bytes.size == ring.size
  claim @marks is not some(index) or index.describes(@bytes)

// Returns a blank memory, in which searches are quick up to this reach.
pub fn Memory.new(ring: Ring, reach: Size = 0) -> Memory {
  marks: MarkIndex? = if min(reach, ring.size) > longest_scan { MarkIndex(ring.size) } else { none }
  Memory { ring, bytes: List.filled(ring.size, u8(0)), marks }
}

pub fn Memory.get(self, address: Address) -> u8 { @bytes[address] }

pub inline fn Memory.set(edit self, address: Address, byte: u8) {
  claim @ring == old @ring and @bytes == (old @bytes).with_item_at(address, byte)

  if edit @marks is some(index) {
    index.set(edit @bytes, address, byte)
  } else {
    @bytes[address] = byte
  }
}

// Puts bytes at the addresses from `start` on, which mustn't go past the last.
pub fn Memory.write(edit self, start: Address, bytes: [u8]) {
  require start + bytes.size <= @ring.size
  claim @ring == old @ring
  claim every at in 0..@ring.size {
    @bytes[at]
      == if start <= at < start + bytes.size { bytes[at - start] } else { (old @bytes)[at] }
  }

  for offset, byte in bytes { @set(start + offset, byte) }
}

pub inline fn Memory.prefetch(self, address: Int) { @bytes.prefetch(address) }

// Returns the eight bytes from an address on, which mustn't go past the last.
pub inline fn Memory.word_at(self, address: Int) -> u64 { @bytes.load_le64(address) }

// Copies fewer than eight bytes, with no branch on how many. Both addresses have to be at least
// eight bytes from the end.
pub inline fn Memory.copy_few(edit self, from: Int, to: Int, count: Int) {
  require 0 <= count < 8
  claim @ring == old @ring
  claim every at in 0..@bytes.size {
    @bytes[at] == (old @bytes)[if to <= at < to + count { at - to + from } else { at }]
  }

  if @marks is not none { return @copy_each(from, to, count) }
  blended = blend(@word_at(from), @word_at(to), count)
  @bytes.store_le64(to, blended)
}

// The index of marks has to be told of each byte.
fn Memory.copy_each(edit self, from: Int, to: Int, count: Int) {
  bytes = @word_at(from).le_bytes()
  for k in 0..count { @set(to + k, bytes[k]) }
}

// Returns the lowest `count` bytes of one word, and the rest of another.
inline fn blend(low: u64, high: u64, count: Int) -> u64 {
  require 0 <= count < 8
  claim every k in 0..8 {
    byte_of(result, k) == byte_of(if k < count { low } else { high }, k)
  }

  kept = u64.max_value() <<% (8 * count)
  (high & kept) | (low & ~kept)
}

// Whether every byte outside the block, or every byte if there's no block, is as it was before.
pub spec fn Memory.differs_only_in(self, block: Block?, before: Memory) -> Bool {
  @ring == before.ring and every address in 0..@ring.size {
    @bytes[address] == before.bytes[address]
      or (block is some(changed) and @ring.covers(changed, address))
  }
}

// Returns a block's bytes up to the last address, and the rest of them, from address 0.
pub inline fn Memory.pieces(self, block: Block) -> ([u8], [u8]) {
  overhang = @ring.overhang(block)
  (@bytes[block.start..block.start + block.size - overhang], @bytes[..overhang])
}

pub fn Memory.read(self, block: Block) -> List<u8> {
  (head, tail) = @pieces(block)
  concat([head, tail])
}

// Most blocks fit in one window, which is cleared with no branch on their size.
pub inline fn Memory.clear(edit self, block: Block) {
  proved require block.start < @ring.size and block.size <= @ring.size
  claim @ring == old @ring
  claim every at in 0..@ring.size {
    @bytes[at] == if @ring.covers(block, at) { 0 } else { (old @bytes)[at] }
  }

  if @marks is not none { return @clear_each(block) }
  if block.size > window or block.start + window > @bytes.size { return @clear_long(block) }

  edit seen = @bytes[block.start..block.start + window]
  size = u8(block.size)
  for k in 0..window {
    seen[k] = if u8(k) < size { 0 } else { seen[k] }
  }
}

fn Memory.clear_each(edit self, block: Block) {
  proved require block.start < @ring.size and block.size <= @ring.size
  claim @ring == old @ring
  claim every at in 0..@ring.size {
    @bytes[at] == if @ring.covers(block, at) { 0 } else { (old @bytes)[at] }
  }

  for offset in 0..block.size {
    invariant every at in 0..@ring.size {
      @bytes[at] == if wrap(at - block.start, @ring.size) < offset { 0 } else { (old @bytes)[at] }
    }

    @set(@ring.ahead(block.start, offset), 0)
  }
}

fn Memory.clear_long(edit self, block: Block) {
  proved require block.start < @ring.size and block.size <= @ring.size and @marks is none
  claim @ring == old @ring
  claim every at in 0..@ring.size {
    @bytes[at] == if @ring.covers(block, at) { 0 } else { (old @bytes)[at] }
  }

  overhang = @ring.overhang(block)
  @bytes[block.start..block.start + block.size - overhang].fill(0)
  @bytes[..overhang].fill(0)
}

// Returns how many bytes from `from` on do nothing when they're run. It looks at eight at most, and
// at none near the last address.
pub inline fn Memory.rests_from(self, from: Size) -> Size {
  claim result == 0 or from + result <= @bytes.size
  claim every at in from..from + result { instruction.op(@bytes[at]) is :rest | :mark }

  if from + 8 > @bytes.size { return 0 }
  rests_in(@word_at(from))
}

inline fn rests_in(word: u64) -> Size {
  claim result <= 8 and every k in 0..8 { k >= result or byte_of(word, k) < 0x20 }

  (word & instruction.active_bits).trailing_zeros() / 8
}

// Searches compare this many bytes at once. Most end in their first window, so that part is inline.
const window = 32

// Returns how far ahead of `from` the first `byte` is, or `window + 1` if it's further than that.
inline fn Memory.steps_ahead(self, from: Int, byte: u8) -> Int {
  claim 1 <= result <= window + 1 and (result > window or @bytes[from + result] == byte)
  claim every at in from + 1..from + result { @bytes[at] != byte }

  seen = @bytes[from + 1..from + 1 + window]
  masks.bitmask_x32(k => seen[k] == byte).trailing_zeros() + 1
}

// Returns how far behind `from` the last `byte` is, or `window + 1` if it's further than that.
inline fn Memory.steps_behind(self, from: Int, byte: u8) -> Int {
  claim 1 <= result <= window + 1 and (result > window or @bytes[from - result] == byte)
  claim every at in from - result + 1..from { @bytes[at] != byte }

  seen = @bytes[from - window..from]
  masks.bitmask_x32(k => seen[k] == byte).leading_zeros() + 1
}

// Returns the first address that holds `byte`, of the `reach` addresses after `from`.
pub inline fn Memory.find_ahead(self, from: Address, byte: u8, reach: Size) -> Address? {
  proved require from < @ring.size
  claim result == first_ahead(@bytes, from, byte, reach)

  if from + window < @bytes.size {
    steps = @steps_ahead(from, byte)
    if steps <= min(reach, window) { return from + steps }
  }

  @find_far_ahead(from, byte, reach)
}

// Returns the last address that holds `byte`, of the `reach` addresses before `from`.
pub inline fn Memory.find_behind(self, from: Address, byte: u8, reach: Size) -> Address? {
  proved require from < @ring.size
  claim result == first_behind(@bytes, from, byte, reach)

  if from >= window {
    steps = @steps_behind(from, byte)
    if steps <= min(reach, window) { return from - steps }
  }

  @find_far_behind(from, byte, reach)
}

// Returns the closest address within reach that holds `byte`, and on a tie, the one behind.
pub inline fn Memory.find_closest(self, from: Address, byte: u8, reach: Size) -> Address? {
  proved require from < @ring.size
  claim result == closest(@bytes, from, byte, reach)

  var searched = 0
  while @marks is none and window <= from - searched and from + searched + window < @bytes.size {
    behind = @steps_behind(from - searched, byte)
    ahead = @steps_ahead(from + searched, byte)
    steps = searched + min(behind, ahead)
    if steps > reach { return none }
    searched += window
    if steps <= searched {
      return if behind <= ahead { from - steps } else { from + steps }
    }
  }

  @find_closest_round(from, byte, reach)
}

simd fn Memory.find_far_ahead(self, from: Address, byte: u8, reach: Size) -> Address? {
  proved require from < @ring.size
  claim result == first_ahead(@bytes, from, byte, reach)

  if @marks is some(index) and is_mark(byte) {
    found = index.first_from(@bytes, byte, from + 1) else try index.first_from(@bytes, byte, 0)
    return if @ring.distance(@ring.ahead(from, 1), found) < reach { found } else { none }
  }

  var searched = 0
  while from + searched + window < @bytes.size {
    steps = searched + @steps_ahead(from + searched, byte)
    if steps > reach { return none }
    searched += window
    if steps <= searched { return from + steps }
  }

  if reach == 0 { return none }
  start = @ring.ahead(from, 1)
  (head, tail) = @pieces(Block { start, size: min(reach, @ring.size) })
  if head.find(byte) is some(offset) { start + offset } else { try tail.find(byte) }
}

simd fn Memory.find_far_behind(self, from: Address, byte: u8, reach: Size) -> Address? {
  proved require from < @ring.size
  claim result == first_behind(@bytes, from, byte, reach)

  if @marks is some(index) and is_mark(byte) {
    found =
      index.last_before(@bytes, byte, from) else try index.last_before(@bytes, byte, @bytes.size)
    return if @ring.distance(@ring.ahead(found, 1), from) < reach { found } else { none }
  }

  var searched = 0
  while window <= from - searched {
    steps = searched + @steps_behind(from - searched, byte)
    if steps > reach { return none }
    searched += window
    if steps <= searched { return from - steps }
  }

  if reach == 0 { return none }
  size = min(reach, @ring.size)
  start = @ring.behind(from, size)
  (head, tail) = @pieces(Block { start, size })
  if tail.find_last(byte) is some(address) { address } else { start + try head.find_last(byte) }
}

// This is for a search that may cross address 0, or that has an index to use.
fn Memory.find_closest_round(self, from: Address, byte: u8, reach: Size) -> Address? {
  proved require from < @ring.size
  claim result == closest(@bytes, from, byte, reach)

  behind = @find_far_behind(from, byte, reach) else return @find_far_ahead(from, byte, reach)
  closer = @ring.distance(@ring.ahead(behind, 1), from)
  @find_far_ahead(from, byte, closer) else behind
}
