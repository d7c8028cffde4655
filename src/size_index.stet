// An index of free blocks by size, which finds the tightest fit. It knows a block by its size and
// by a number, its cell, which no other block has.
//
// Nearly all blocks are short. Each short size has a bit for each cell, so that nothing is searched
// or moved to add or remove one.
import sorted { SortedSet }
import ./ring { Address, Length }

const short_sizes = 64

// The bit lists each have a part for every short size. The two upper ones interleave their parts.
pub type SizeIndex {
  smallest: Length,  // Shorter blocks are never asked for, so they're left out.
  words_per_size: Length,
  cells: List<u64>,    // a bit for each cell
  words: List<u64>,    // a bit for each word of `cells` that isn't 0
  regions: List<u64>,  // a bit for each word of `words` that isn't 0
  counts: [u32; short_sizes] = [0; short_sizes],
  sizes: u64 = 0,  // a bit for each count that isn't 0
  long: SortedSet<(Size, Address)> = SortedSet(),
}

pub fn SizeIndex.new(cell_count: Length, smallest: Length) -> SizeIndex {
  words_per_size = cell_count.ceil_div(1 << 6)
  SizeIndex {
    smallest,
    words_per_size,
    cells: List.filled(short_sizes * words_per_size, u64(0)),
    words: List.filled(short_sizes * cell_count.ceil_div(1 << 12), u64(0)),
    regions: List.filled(short_sizes * cell_count.ceil_div(1 << 18), u64(0)),
  }
}

// Returns the bit that stands for a number in its word, or 0 if `is_wanted` is false.
inline fn bit(number: Size, is_wanted: Bool = true) -> u64 { u64(is_wanted) << (number & 63) }

pub inline fn SizeIndex.add(edit self, size: Size, cell: Address) {
  if size < @smallest { return }
  if size >= short_sizes { return @add_long(size, cell) }

  @cells[size * @words_per_size + (cell >> 6)] |= bit(cell)
  @words[(cell >> 12) * short_sizes + size] |= bit(cell >> 6)
  @regions[(cell >> 18) * short_sizes + size] |= bit(cell >> 12)
  @counts[size] += 1
  @sizes |= bit(size)
}

// Removes a block, which has to have been added.
pub inline fn SizeIndex.remove(edit self, size: Size, cell: Address) {
  if size < @smallest { return }
  if size >= short_sizes { return @remove_long(size, cell) }

  cells = flip(edit @cells[size * @words_per_size + (cell >> 6)], bit(cell))
  words = flip(edit @words[(cell >> 12) * short_sizes + size], bit(cell >> 6, cells == 0))
  @regions[(cell >> 18) * short_sizes + size] ^= bit(cell >> 12, words == 0)
  @counts[size] -= 1
  @sizes ^= bit(size, @counts[size] == 0)
}

inline fn flip(edit word: u64, bits: u64) -> u64 {
  word ^= bits
  word
}

fn SizeIndex.add_long(edit self, size: Size, cell: Address) { _ = @long.add((size, cell)) }
fn SizeIndex.remove_long(edit self, size: Size, cell: Address) { _ = @long.remove((size, cell)) }

// Returns the cell of the smallest block of at least `size` bytes, and of several, the lowest.
pub inline fn SizeIndex.tightest(self, size: Size) -> Size? {
  require size >= @smallest

  if size >= short_sizes or @sizes >> size == 0 { return @tightest_long(size) }

  found = size + (@sizes >> size).trailing_zeros()
  var top = 0
  while @regions[top * short_sizes + found] == 0 { top += 1 }
  region = top * 64 + @regions[top * short_sizes + found].trailing_zeros()
  word = region * 64 + @words[region * short_sizes + found].trailing_zeros()
  word * 64 + @cells[found * @words_per_size + word].trailing_zeros()
}

fn SizeIndex.tightest_long(self, size: Size) -> Size? {
  (_, cell) = try @long.iter().at_least((size, 0)).first()
  cell
}
