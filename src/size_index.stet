// An index of free blocks by size, which finds the tightest fit. It knows a block by its size and
// by a number, its cell, which no other block has.
//
// Nearly all blocks are short. Each short size has a bit for each cell, so that nothing is searched
// or moved to add or remove one.
import sorted { SortedMap }
import ./ring { Address, Length }

const short_sizes = 64

// The bit lists each have a part for every short size. The two upper ones interleave their parts.
pub type SizeIndex {
  pub readonly added: ProofOnly<List<Size>>,  // the size of each cell's block, or 0 if it has none
  pub readonly smallest: Length,  // Shorter blocks are never asked for, so they're left out.
  words_per_size: Length,
  cells: List<u64>,    // a bit for each cell
  words: List<u64>,    // a bit for each word of `cells` that isn't 0
  regions: List<u64>,  // a bit for each word of `words` that isn't 0
  counts: [u32; short_sizes] = [0; short_sizes],
  sizes: u64 = 0,  // a bit for each count that isn't 0
  long: LongBlocks = SortedMap(),
}
  claim @added.size <= 64 * @words_per_size and @cells.size == short_sizes * @words_per_size
  claim 64 * @words.size >= @added.size and @words.size % short_sizes == 0
  claim 64 * 64 * @regions.size >= @added.size and @regions.size % short_sizes == 0
  claim every size in 0..short_sizes {
    every cell in 0..1 << 30 {
      has_bit(@cell_bits(size, cell / 64), cell % 64)
        == (size >= @smallest and cell < @added.size and @added[cell] == size)
    }
  }
  claim every size in 0..short_sizes {
    every word in 0..1 << 24 {
      has_bit(part(@words, size, word / 64), word % 64) == (@cell_bits(size, word) != 0)
    }
  }
  claim every size in 0..short_sizes {
    every region in 0..1 << 18 {
      has_bit(part(@regions, size, region / 64), region % 64) == (part(@words, size, region) != 0)
    }
  }
  claim every size in @smallest..short_sizes {
    @counts[size] == @added.count_of(size) and has_bit(@sizes, size) == (@counts[size] != 0)
  }
  claim @added.size <= 1 << 30 and @long.is_valid()
  claim @long.size == @added.count(size => size >= max(@smallest, short_sizes))
  claim every cell, size in @added {
    size < max(@smallest, short_sizes) or @long.has((size, cell))
  }
  claim every entry in @long.entries() {
    entry.key.0 >= max(@smallest, short_sizes) and @added.get(entry.key.1) == entry.key.0
  }

type LongBlocks = SortedMap<(Size, Address), ()>

// These return a word of one size's part of a bit list, or 0 if that's past its end.
spec fn SizeIndex.cell_bits(self, size: Int, word: Int) -> u64 {
  row(@cells, @words_per_size, size, word)
}

spec fn row(cells: [u64], width: Int, size: Int, word: Int) -> u64 {
  opaque

  if 0 <= word < width { cells.get(size * width + word) else 0 } else { 0 }
}

spec fn part(bits: [u64], size: Int, word: Int) -> u64 {
  opaque

  bits.get(word * short_sizes + size) else 0
}

proof fn row_changed(before: [u64], after: [u64], width: Int, size: Int, word: Int) {
  require 0 <= size, 0 <= word < width, size * width + word < before.size, after.size == before.size
  require after == before.with_item_at(size * width + word, after[size * width + word])
  claim row(before, width, size, word) == before[size * width + word]
  claim row(after, width, size, word) == after[size * width + word]
  claim every other in 0..short_sizes {
    every at in 0..1 << 24 {
      (other == size and at == word)
        or row(after, width, other, at) == row(before, width, other, at)
    }
  }
}

proof fn part_changed(before: [u64], after: [u64], size: Int, word: Int) {
  at = word * short_sizes + size

  require 0 <= size < short_sizes, 0 <= word, at < before.size, after.size == before.size
  require after == before.with_item_at(at, after[at])

  claim part(before, size, word) == before[at] and part(after, size, word) == after[at]
  claim every other in 0..short_sizes {
    every index in 0..1 << 18 {
      (other == size and index == word) or part(after, other, index) == part(before, other, index)
    }
  }
}

pub fn SizeIndex.new(cell_count: Length, smallest: Length) -> SizeIndex {
  claim result.smallest == smallest and result.added == List.filled(cell_count, 0)

  words_per_size = cell_count.ceil_div(1 << 6)
  SizeIndex {
    added: proof_only(List.filled(cell_count, Size(0))),
    smallest,
    words_per_size,
    cells: List.filled(short_sizes * words_per_size, u64(0)),
    words: List.filled(short_sizes * cell_count.ceil_div(1 << 12), u64(0)),
    regions: List.filled(short_sizes * cell_count.ceil_div(1 << 18), u64(0)),
  }
}

// Returns the bit that stands for a number in its word, or 0 if `is_wanted` is false.
inline fn bit(number: Size, is_wanted: Bool = true) -> u64 { u64(is_wanted) << (number & 63) }

pub inline fn SizeIndex.add(edit self, size: Length, cell: Address) {
  proved require @added.get(cell) == 0
  claim @added == (old @added).with_item_at(cell, size) and @smallest == old @smallest

  @added = proof_only(@added.with_item_at(cell, size))
  if size < @smallest { return }
  if size >= short_sizes { return add_long(edit @long, size, cell) }

  set(edit @cells[size * @words_per_size + (cell >> 6)], cell)
  set(edit @words[(cell >> 12) * short_sizes + size], cell >> 6)
  set(edit @regions[(cell >> 18) * short_sizes + size], cell >> 12)
  @counts[size] += 1
  set(edit @sizes, size)
  proof row_changed(old @cells, @cells, @words_per_size, size, cell >> 6)
  proof part_changed(old @words, @words, size, cell >> 12)
  proof part_changed(old @regions, @regions, size, cell >> 18)
}

pub inline fn SizeIndex.remove(edit self, size: Size, cell: Address) {
  proved require size > 0 and @added.get(cell) == size
  claim @added == (old @added).with_item_at(cell, 0) and @smallest == old @smallest

  @added = proof_only(@added.with_item_at(cell, 0))
  if size < @smallest { return }
  if size >= short_sizes { return remove_long(edit @long, size, cell) }

  cells = flip(edit @cells[size * @words_per_size + (cell >> 6)], cell, true)
  words = flip(edit @words[(cell >> 12) * short_sizes + size], cell >> 6, cells == 0)
  _ = flip(edit @regions[(cell >> 18) * short_sizes + size], cell >> 12, words == 0)
  @counts[size] -= 1
  _ = flip(edit @sizes, size, @counts[size] == 0)
  proof row_changed(old @cells, @cells, @words_per_size, size, cell >> 6)
  proof part_changed(old @words, @words, size, cell >> 12)
  proof part_changed(old @regions, @regions, size, cell >> 18)
  prove has_bit(row(old @cells, @words_per_size, size, cell >> 6), cell % 64)
  prove has_bit(part(old @words, size, cell >> 12), (cell >> 6) % 64)
  prove has_bit(part(old @regions, size, cell >> 18), (cell >> 12) % 64)
  prove every at in 0..1 << 30 {
    has_bit(row(@cells, @words_per_size, size, at / 64), at % 64)
      == (at != cell and has_bit(row(old @cells, @words_per_size, size, at / 64), at % 64))
  }

  prove every other in 0..short_sizes {
    every at in 0..1 << 30 {
      has_bit(row(@cells, @words_per_size, other, at / 64), at % 64)
        == (other >= @smallest and at < @added.size and @added[at] == other)
    }
  } by {
    prove has_bit((old self).cell_bits(other, at / 64), at % 64)
      == (other >= @smallest and at < @added.size and (old @added)[at] == other)
    cases other == size
  }
}

inline fn set(edit word: u64, number: Size) {
  claim word != 0
  claim every k in 0..64 {
    has_bit(word, k) == (has_bit(old word, k) or k == number % 64)
  }

  word |= bit(number)
}

inline fn flip(edit word: u64, number: Size, is_wanted: Bool) -> u64 {
  claim result == word and (is_wanted or word == old word)
  claim every k in 0..64 {
    has_bit(word, k) == (has_bit(old word, k) != (is_wanted and k == number % 64))
  }

  word ^= bit(number, is_wanted)
  word
}

inline fn lowest_bit(word: u64) -> Int {
  claim word == 0 or (result < 64 and has_bit(word, result))
  claim 0 <= result <= 64 and every k in 0..64 { k >= result or not has_bit(word, k) }

  word.trailing_zeros()
}

fn add_long(edit long: LongBlocks, size: Size, cell: Address) {
  require long.size <= 1 << 30
  claim never panics

  _ = long.put((size, cell), ())
}

fn remove_long(edit long: LongBlocks, size: Size, cell: Address) { _ = long.remove((size, cell)) }

// Whether no block of at least `size` bytes is smaller than this cell's, or as small and lower.
pub spec fn SizeIndex.is_tightest(self, size: Int, found: Size?) -> Bool {
  cell = found else return every other in @added { other < size }
  cell < @added.size and @added[cell] >= size and every at, other in @added {
    other < size or other > @added[cell] or (other == @added[cell] and at >= cell)
  }
}

// Returns the cell of the smallest block of at least `size` bytes, and of several, the lowest.
pub inline fn SizeIndex.tightest(self, size: Size) -> Size? {
  require size >= @smallest
  claim @is_tightest(size, result)

  if size >= short_sizes or @sizes >> size == 0 {
    prove every other in @added { not (size <= other < short_sizes) } by {
      prove not (size <= other < short_sizes) or not has_bit(@sizes, other)
    }

    return @tightest_long(size)
  }

  found = size + (@sizes >> size).trailing_zeros()
  prove every other in @added { not (size <= other < found) } by {
    prove not (size <= other < found) or not has_bit(@sizes, other)
  }

  @first_of_size(found)
}

inline fn SizeIndex.first_of_size(self, size: Size) -> Size {
  proved require @smallest <= size < short_sizes and @added.has(size)
  claim @added.find_where(other => other == size) == result

  spec first = @added.find_where(other => other == size) else 0
  prove has_bit(@cell_bits(size, first / 64), first % 64)
  prove has_bit(part(@words, size, first / 64 / 64), first / 64 % 64)
  prove has_bit(part(@regions, size, first / 64 / 64 / 64), first / 64 / 64 % 64)
  var top = 0
  while @regions[top * short_sizes + size] == 0 {
    invariant 0 <= top <= first / 64 / 64 / 64
    decreases first / 64 / 64 / 64 - top

    prove part(@regions, size, top) == 0
    top += 1
  }

  region = top * 64 + lowest_bit(@regions[top * short_sizes + size])
  prove part(@regions, size, top) == @regions[top * short_sizes + size]
  prove region <= first / 64 / 64 and region / 64 == top and part(@words, size, region) != 0
  word = region * 64 + lowest_bit(@words[region * short_sizes + size])
  prove part(@words, size, region) == @words[region * short_sizes + size]
  prove word <= first / 64 and word / 64 == region and @cell_bits(size, word) != 0
  cell = word * 64 + lowest_bit(@cells[size * @words_per_size + word])
  prove @cell_bits(size, word) == @cells[size * @words_per_size + word]
  prove cell <= first and cell / 64 == word and @added[cell] == size
  cell
}

fn SizeIndex.tightest_long(self, size: Size) -> Size? {
  proved require size >= @smallest and every other in @added { not (size <= other < short_sizes) }
  claim @is_tightest(size, result)

  (try @long.iter().at_least((size, 0)).first()).key.1
}
