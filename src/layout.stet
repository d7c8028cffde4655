// How blocks are laid out round the circle, and what a plain scan would choose. This is only for
// claims.
import ./allocator { Policy }
import ./plain_search { wrap }
import ./ring { Block }

// For each address, the size of the free or the occupied block that starts there, or 0.
pub spec data Layout { free: List<Size>, held: List<Size> }

pub spec fn Layout.size(self) -> Int { @free.size }

// These are 0 for a number that isn't an address.
pub spec fn Layout.free_at(self, start: Int) -> Int { @free.get(start) else 0 }
pub spec fn Layout.held_at(self, start: Int) -> Int { @held.get(start) else 0 }
pub spec fn Layout.block_at(self, start: Int) -> Int { @free_at(start) + @held_at(start) }

pub spec fn Layout.distance(self, from: Int, to: Int) -> Int { wrap(to - from, @size()) }
pub spec fn Layout.end_of(self, start: Int) -> Int { wrap(start + @block_at(start), @size()) }

pub spec fn Layout.covers(self, start: Int, address: Int) -> Bool {
  @distance(start, address) < @block_at(start)
}

// No block starts inside another, and each is followed by another. Free blocks never touch.
pub spec fn Layout.is_tiled(self, smallest: Int) -> Bool {
  opaque

  @held.size == @size()
    and @free.sum() + @held.sum() == @size()
    and @size() >= 1
    and (every start in 0..@size() { @is_followed(start, smallest) })
    and every a in 0..@size() {
      every b in 0..@size() { @are_apart(a, b) }
    }
}

spec fn Layout.is_followed(self, start: Int, smallest: Int) -> Bool {
  (free, held) = (@free_at(start), @held_at(start))
  free + held <= @size()
    and (free == 0 or (held == 0 and @held_at(@end_of(start)) > 0))
    and (held == 0 or (held >= smallest and @block_at(@end_of(start)) > 0))
}

spec fn Layout.are_apart(self, a: Int, b: Int) -> Bool {
  a == b or @block_at(b) == 0 or not @covers(a, b)
}

// Every byte is in a block, and in only one.
pub proof fn has_one_block(layout: Layout, smallest: Int, address: Int) {
  size = layout.size()

  require layout.is_tiled(smallest), 0 <= address < size

  claim any start in 0..size { layout.covers(start, address) }
  claim every a in 0..size {
    every b in 0..size {
      a == b or not (layout.covers(a, address) and layout.covers(b, address))
    }
  } by {
    apart(layout, smallest, a, b)
  }

  if layout.free.find_where(free => free > 0) is some(start) {
    walk(layout, smallest, start, address)
  } else if layout.held.find_where(held => held > 0) is some(start) {
    walk(layout, smallest, start, address)
  }
}

proof fn walk(layout: Layout, smallest: Int, from: Int, address: Int) {
  require layout.is_tiled(smallest), 0 <= address < layout.size(), 0 <= from < layout.size()
  require layout.block_at(from) > 0
  decreases layout.distance(from, address)
  claim any start in 0..layout.size() { layout.covers(start, address) }

  if not layout.covers(from, address) { walk(layout, smallest, layout.end_of(from), address) }
}

pub proof fn followed(layout: Layout, smallest: Int, start: Int) {
  require layout.is_tiled(smallest), 0 <= start < layout.size()
  claim layout.is_followed(start, smallest) and layout.held.size == layout.size()
  claim layout.free.sum() + layout.held.sum() == layout.size()
}

pub proof fn apart(layout: Layout, smallest: Int, a: Int, b: Int) {
  require layout.is_tiled(smallest), 0 <= a < layout.size(), 0 <= b < layout.size()
  claim layout.are_apart(a, b) and layout.are_apart(b, a)
  claim layout.is_followed(a, smallest) and layout.is_followed(b, smallest)
  claim layout.held.size == layout.size()
}

pub proof fn is_tiled_for_less(layout: Layout, smallest: Int, less: Int) {
  require layout.is_tiled(smallest), less <= smallest
  claim layout.is_tiled(less)
}

// No other block overlaps this one.
pub proof fn stands_alone(layout: Layout, smallest: Int, start: Int) {
  require layout.is_tiled(smallest), 0 <= start < layout.size(), layout.block_at(start) > 0
  claim layout.is_followed(start, smallest) and layout.held.size == layout.size()
  claim every at in 0..layout.size() {
    at == start
      or layout.free[at] == 0
      or (not layout.covers(start, at) and layout.distance(at, start) >= layout.free[at])
  }
}

// An occupied block lies between any two free ones.
pub proof fn is_spaced(layout: Layout, smallest: Int, start: Int) {
  require layout.is_tiled(smallest), 0 <= start < layout.size(), layout.free[start] > 0
  claim every at in 0..layout.size() {
    at == start or layout.free[at] == 0 or at + smallest <= start or start + smallest <= at
  } by {
    apart(layout, smallest, start, at)
    apart(layout, smallest, layout.end_of(min(start, at)), max(start, at))
  }
}

pub spec fn with_one_block(size: Int, first: Block) -> Layout {
  require first.start < size, first.size <= size <= ring.max_size

  none_at_all = List.filled(size, Size(0))
  Layout {
    free: none_at_all.with_item_at(wrap(first.start + first.size, size), size - first.size),
    held: none_at_all.with_item_at(first.start, first.size),
  }
}

// Whether a block lies within the free one that starts at `gap`.
pub spec fn Layout.fits(self, gap: Int, start: Int, size: Int) -> Bool {
  0 <= gap < @size()
    and 0 <= start < @size()
    and @held.size == @size() <= ring.max_size
    and @distance(gap, start) + size <= @free[gap] <= @size()
}

// Whether a block ends by the last address, and shares no byte with an occupied one. Some block has
// to start at address 0, so that none runs across it.
pub spec fn Layout.is_vacant(self, block: Block) -> Bool {
  @held_at(0) > 0 and block.start + block.size <= @size() and every start, size in @held {
    size == 0 or start + size <= block.start or block.start + block.size <= start
  }
}

// Returns the start of the block that an address is in.
pub spec fn Layout.block_around(self, address: Int) -> Int {
  opaque

  range_list(0, @size()).find_where(start => @covers(start, address)) else 0
}

// A vacant block lies within a single free one, since free blocks never touch.
pub proof fn vacant_is_free(layout: Layout, smallest: Int, block: Block) {
  gap = layout.block_around(block.start)

  require layout.is_tiled(smallest), layout.is_vacant(block)

  claim 0 <= gap <= block.start
  claim block.start + block.size <= gap + layout.free_at(gap) <= layout.size()

  has_one_block(layout, smallest, block.start)
  apart(layout, smallest, gap, 0)

  // An occupied block comes next, so the vacant one ends before that.
  prove layout.held[layout.end_of(gap)] > 0
}

// Returns the layout once a block has been cut from the free one at `gap`.
pub spec fn Layout.carved(self, gap: Int, block: Block) -> Layout {
  require @fits(gap, block.start, block.size)

  before = @distance(gap, block.start)
  after = @free[gap] - before - block.size
  free = @free.with_item_at(gap, before)
  Layout {
    free: if after > 0 {
      free.with_item_at(wrap(block.start + block.size, @size()), after)
    } else {
      free
    },
    held: @held.with_item_at(block.start, block.size),
  }
}

pub proof fn carving_keeps_tiled(layout: Layout, smallest: Int, gap: Int, block: Block) {
  require layout.is_tiled(smallest),
    layout.fits(gap, block.start, block.size),
    block.size >= smallest
  claim layout.carved(gap, block).is_tiled(smallest) and layout.held[block.start] == 0
  claim layout.carved(gap, block).held.sum() == layout.held.sum() + block.size

  (after, size) = (layout.carved(gap, block), layout.size())
  end = wrap(block.start + block.size, size)
  apart(layout, smallest, gap, block.start)
  apart(layout, smallest, gap, end)
  prove after.free.sum() == layout.free.sum() - block.size
  prove every start in 0..size { after.is_followed(start, smallest) } by {
    apart(layout, smallest, gap, start)
  }

  prove every a in 0..size {
    every b in 0..size { after.are_apart(a, b) }
  } by {
    apart(layout, smallest, a, b)
    apart(layout, smallest, gap, a)
    apart(layout, smallest, gap, b)
  }
}

// Whether this is the size of the free block that ends where an occupied one starts, or 0 if none
// does.
pub spec fn Layout.has_free_behind(self, start: Int, before: Int) -> Bool {
  0 <= start < @size()
    and @held.size == @size() <= ring.max_size
    and 0 < @held[start] <= @size()
    and @free[start] == 0
    and 0 <= before <= @size()
    and @free[wrap(start - before, @size())] == before
    and (before > 0
      or every at in 0..@size() { @free[at] == 0 or wrap(at + @free[at], @size()) != start })
}

pub spec fn Layout.free_behind(self, start: Int) -> Size {
  opaque

  at = range_list(0, @size()).find_where(at => @free_at(at) > 0 and @end_of(at) == start)
  @free.get(at else -1) else 0
}

pub proof fn free_behind_is_found(layout: Layout, smallest: Int, start: Int) {
  require layout.is_tiled(smallest), layout.size() <= ring.max_size, layout.held_at(start) > 0
  claim layout.has_free_behind(start, layout.free_behind(start))
}

// Returns the layout once a block has been freed, and merged with any that it touches.
pub spec fn Layout.released(self, start: Int, before: Int) -> Layout {
  require @has_free_behind(start, before)

  end = wrap(start + @held[start], @size())
  merged = min(before + @held[start] + @free[end], @size())
  Layout {
    free: @free.with_item_at(end, 0).with_item_at(wrap(start - before, @size()), merged),
    held: @held.with_item_at(start, 0),
  }
}

// Unless a block is the only occupied one, no free block touches both its ends.
pub proof fn is_not_alone(layout: Layout, smallest: Int, start: Int) {
  require layout.is_tiled(smallest), 0 <= start < layout.size()
  require 0 < layout.held_at(start) < layout.held.sum()
  claim layout.held_at(start) + layout.free_at(layout.end_of(start)) < layout.size()
}

// If a block is the only occupied one, all the rest is one free block.
pub proof fn rest_is_free(layout: Layout, smallest: Int, start: Int) {
  end = layout.end_of(start)

  require layout.is_tiled(smallest),
    0 < layout.held_at(start),
    layout.held_at(start) == layout.held.sum()

  claim layout.held_at(start) + layout.free_at(end) == layout.size()
}

pub proof fn releasing_keeps_tiled(layout: Layout, smallest: Int, start: Int, before: Int) {
  require layout.is_tiled(smallest), layout.has_free_behind(start, before)
  require layout.held[start] < layout.held.sum()
  claim layout.released(start, before).is_tiled(smallest)
  claim before + layout.held[start] + layout.free[layout.end_of(start)] < layout.size()
  claim layout.released(start, before).held.sum() == layout.held.sum() - layout.held[start]

  (after, size) = (layout.released(start, before), layout.size())
  (first, end) = (wrap(start - before, size), layout.end_of(start))
  last = if layout.free[end] > 0 { layout.end_of(end) } else { end }
  is_not_alone(layout, smallest, start)
  followed(layout, smallest, start)
  apart(layout, smallest, first, end)
  apart(layout, smallest, first, last)
  prove first != end and last != start and layout.held[last] > 0
  prove before + layout.held[start] + layout.free[end] < size
  prove after.free.sum() == layout.free.sum() + layout.held[start]
  prove every at in 0..size { after.is_followed(at, smallest) } by {
    apart(layout, smallest, at, start)
    apart(layout, smallest, at, first)
  }

  prove every a in 0..size {
    every b in 0..size { after.are_apart(a, b) }
  } by {
    apart(layout, smallest, a, b)
    apart(layout, smallest, start, b)
    apart(layout, smallest, end, b)
  }
}

// A plain scan scores every position in every free block, and chooses the least score.
spec data Score { first: Int, second: Int, third: Int }

spec fn Layout.score(
  self,
  policy: Policy,
  parent: Block,
  gap: Int,
  start: Int,
  size: Int,
) -> Score {
  bytes_ahead = @distance(wrap(parent.start + parent.size, @size()), start)
  bytes_behind = @distance(wrap(start + size, @size()), parent.start)
  match policy {
    :nearest => Score { first: min(bytes_ahead, bytes_behind), second: bytes_ahead, third: 0 }
    :lowest => Score { first: start, second: 0, third: 0 }
    :tightest => Score { first: @free_at(gap), second: gap, third: @distance(gap, start) }
  }
}

spec fn Score.is_below(self, other: Score) -> Bool {
  @first < other.first
    or (@first == other.first
      and (@second < other.second or (@second == other.second and @third < other.third)))
}

// Whether a block fits in the free one at `gap`, and scores less than at any other place.
pub spec fn Layout.is_best(self, policy: Policy, parent: Block, gap: Int, block: Block) -> Bool {
  opaque

  @fits(gap, block.start, block.size) and every other_gap in 0..@size() {
    every start in 0..@size() { @is_no_better(policy, parent, gap, block, other_gap, start) }
  }
}

spec fn Layout.is_no_better(
  self,
  policy: Policy,
  parent: Block,
  gap: Int,
  block: Block,
  other_gap: Int,
  start: Int,
) -> Bool {
  not @fits(other_gap, start, block.size)
    or start == block.start
    or @score(policy, parent, gap, block.start, block.size)
      .is_below(@score(policy, parent, other_gap, start, block.size))
}

// The closest places are in the first block that fits each way from the parent.
pub proof fn nearest_is_best(
  layout: Layout,
  smallest: Int,
  parent: Block,
  behind: Int,
  ahead: Int,
  block: Block,
) {
  size = layout.size()
  (parent_end, end_behind) = (wrap(parent.start + parent.size, size), layout.end_of(behind))
  is_ahead = layout.distance(parent_end, ahead) <= layout.distance(end_behind, parent.start)

  require layout.is_tiled(smallest),
    size <= ring.max_size,
    layout.held_at(parent.start) == parent.size
  require layout.free_at(behind) >= block.size, layout.free_at(ahead) >= block.size
  require every at in 0..size {
    layout.free[at] < block.size
      or layout.distance(parent.start, ahead)
        <= layout.distance(parent.start, at)
        <= layout.distance(parent.start, behind)
  }

  require block.start == if is_ahead { ahead } else { wrap(end_behind - block.size, size) }

  claim layout.is_best(:nearest, parent, if is_ahead { ahead } else { behind }, block)

  gap = if is_ahead { ahead } else { behind }
  apart(layout, smallest, parent.start, ahead)
  apart(layout, smallest, parent.start, behind)
  (least_ahead, least_behind) =
    (layout.distance(parent_end, ahead), layout.distance(end_behind, parent.start))
  prove every other_gap in 0..size {
    every start in 0..size {
      layout.is_no_better(:nearest, parent, gap, block, other_gap, start)
    }
  } by {
    apart(layout, smallest, other_gap, behind)
    sides_add_up(layout, smallest, parent, other_gap, start, block.size)
    prove layout.distance(parent_end, start) >= least_ahead
    prove layout.distance(wrap(start + block.size, size), parent.start) >= least_behind
  }
}

// A child, its parent and the bytes on each side of them make one lap.
proof fn sides_add_up(
  layout: Layout,
  smallest: Int,
  parent: Block,
  gap: Int,
  start: Int,
  size: Int,
) {
  bytes_ahead = layout.distance(wrap(parent.start + parent.size, layout.size()), start)
  bytes_behind = layout.distance(wrap(start + size, layout.size()), parent.start)

  require layout.is_tiled(smallest), layout.held_at(parent.start) == parent.size
  require layout.fits(gap, start, size), size >= 1

  claim parent.size + bytes_ahead + size + bytes_behind == layout.size()
  claim parent.size + bytes_ahead
    == layout.distance(parent.start, gap) + layout.distance(gap, start)

  apart(layout, smallest, parent.start, gap)
}

// Only the last free block can reach address 0.
pub proof fn lowest_is_best(
  layout: Layout,
  smallest: Int,
  parent: Block,
  last: Int,
  gap: Int,
  block: Block,
) {
  size = layout.size()

  require layout.is_tiled(smallest), size <= ring.max_size, layout.free_at(last) > 0
  require every at in 0..size { at <= last or layout.free[at] == 0 }
  require if last + layout.free_at(last) - size >= block.size {
    gap == last and block.start == 0
  } else {
    block.start == gap
      and layout.free_at(gap) >= block.size
      and every at in 0..size { at >= gap or layout.free[at] < block.size }
  }

  claim layout.is_best(:lowest, parent, gap, block)
}
