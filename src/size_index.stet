// An index of free blocks by size, which finds the tightest fit. It knows a block by its size and
// by a number, its cell, which no other block has.
//
// Nearly all blocks are short. Each short size has a bit tree of its blocks' cells, so that nothing
// is searched or moved to add or remove one. A size gets its tree with its first block, since
// making them all would slow a study of many short runs.
import sorted { SortedMap }
import ./bit_tree { BitTree }
import ./ring { Address, Length }

const short_sizes = 64

pub type SizeIndex {
  pub readonly added: ProofOnly<List<Size>>,  // the size of each cell's block, or 0 if it has none
  pub readonly smallest: Length,  // Shorter blocks are never asked for, so they're left out.
  cell_count: Length,
  cells_by_size: [BitTree?; short_sizes] = [none; short_sizes],
  counts: [u32; short_sizes] = [0; short_sizes],
  sizes: u64 = 0,  // a bit for each count that isn't 0
  long: LongBlocks = SortedMap(),
}
  claim @added.size == @cell_count
  claim every size in @smallest..short_sizes {
    if @cells_by_size[size] is some(cells) {
      cells.limit == @cell_count and every cell in 0..1 << 30 {
        cells.has(cell) == (cell < @cell_count and @added[cell] == size)
      }
    } else {
      not @added.has(size)
    }
  }
  claim every size in @smallest..short_sizes {
    @counts[size] == @added.count_of(size) and has_bit(@sizes, size) == (@counts[size] != 0)
  }
  claim @added.size <= 1 << 30 and @long.is_valid()
  claim @long.size == @added.count(size => size >= max(@smallest, short_sizes))
  claim every cell, size in @added {
    size < max(@smallest, short_sizes) or @long.has((size, cell))
  }
  claim every entry in @long.entries() {
    entry.key.0 >= max(@smallest, short_sizes) and @added.get(entry.key.1) == entry.key.0
  }

type LongBlocks = SortedMap<(Size, Address), ()>

pub fn SizeIndex.new(cell_count: Length, smallest: Length) -> SizeIndex {
  claim result.smallest == smallest and result.added == List.filled(cell_count, 0)

  SizeIndex { added: proof_only(List.filled(cell_count, Size(0))), smallest, cell_count }
}

pub inline fn SizeIndex.add(edit self, size: Length, cell: Address) {
  proved require @added.get(cell) == 0
  claim @added == (old @added).with_item_at(cell, size) and @smallest == old @smallest

  @added = proof_only(@added.with_item_at(cell, size))
  if size < @smallest { return }
  if size >= short_sizes { return add_long(edit @long, size, cell) }

  if @cells_by_size[size] is none { @cells_by_size[size] = BitTree(@cell_count) }
  edit cells = @cells_by_size[size] else panic("its tree has been made")
  cells.add(cell)
  @counts[size] += 1
  @sizes |= u64(1) << size
}

pub inline fn SizeIndex.remove(edit self, size: Size, cell: Address) {
  proved require size > 0 and @added.get(cell) == size
  claim @added == (old @added).with_item_at(cell, 0) and @smallest == old @smallest

  @added = proof_only(@added.with_item_at(cell, 0))
  if size < @smallest { return }
  if size >= short_sizes { return remove_long(edit @long, size, cell) }

  edit cells = @cells_by_size[size] else panic("a block has this size")
  cells.remove(cell)
  @counts[size] -= 1
  @sizes &= ~(u64(@counts[size] == 0) << size)
}

fn add_long(edit long: LongBlocks, size: Size, cell: Address) {
  require long.size <= 1 << 30
  claim never panics

  _ = long.put((size, cell), ())
}

fn remove_long(edit long: LongBlocks, size: Size, cell: Address) { _ = long.remove((size, cell)) }

// Whether no block of at least `size` bytes is smaller than this cell's, or as small and lower.
pub spec fn SizeIndex.is_tightest(self, size: Int, found: Size?) -> Bool {
  cell = found else return every other in @added { other < size }
  cell < @added.size and @added[cell] >= size and every at, other in @added {
    other < size or other > @added[cell] or (other == @added[cell] and at >= cell)
  }
}

// Returns the cell of the smallest block of at least `size` bytes, and of several, the lowest.
pub inline fn SizeIndex.tightest(self, size: Size) -> Size? {
  require size >= @smallest
  claim @is_tightest(size, result)

  if size >= short_sizes or @sizes >> size == 0 {
    prove every other in @added { not (size <= other < short_sizes) } by {
      prove not (size <= other < short_sizes) or not has_bit(@sizes, other)
    }

    return @tightest_long(size)
  }

  found = size + (@sizes >> size).trailing_zeros()
  prove every other in @added { not (size <= other < found) } by {
    prove not (size <= other < found) or not has_bit(@sizes, other)
  }

  @first_of_size(found)
}

inline fn SizeIndex.first_of_size(self, size: Size) -> Size {
  proved require @smallest <= size < short_sizes and @added.has(size)
  claim @added.find_where(other => other == size) == result

  @cells_by_size[size]?.first() else panic("a block has this size")
}

fn SizeIndex.tightest_long(self, size: Size) -> Size? {
  proved require size >= @smallest and every other in @added { not (size <= other < short_sizes) }
  claim @is_tightest(size, result)

  (try @long.iter().at_least((size, 0)).first()).key.1
}
