// The free blocks, in a Cartesian tree: a search tree by address that's also a heap by size.
//
// No block is larger than its parent, so a search for room stops at the first node that's too
// small, and skips all that's below it. The tree knows nothing of the circle or of merging blocks,
// which are the allocator's business.
//
// Most blocks are crumbs, far from the root. So changes and searches near an address start at the
// blocks beside it, which an index by address finds, and climb only as far as they have to.
part scouts

import splitmix
import ./ring { Address, Block, Length }
import ./size_index { SizeIndex }

// Names a block for as long as it's in the tree. It's a position in `FreeTree.nodes`.
pub type Gap = u32

// Node 0 stands for every empty subtree. Its rank is 0, so it ends each descent with no separate
// test. Its links are written like any other's, and never read.
const empty: Gap = 0

// Node 1 is the root's parent, and outranks every block, so it ends each climb. In order of address
// it comes before the first block and after the last, and a search that finds nothing returns it.
pub const edge: Gap = 1

const lower = 0
const higher = 1

type Side = Int where lower <= it <= higher

// A soup of clones leaves thousands of blocks of one size, which could form a chain. Breaking their
// ties by a hash of the node's number keeps them about as shallow as a random search tree.
data Node {
  rank: u64,  // the size, and in the low 32 bits that hash
  start: u32 where it < ring.max_size = 0,
  parent: Gap = edge,
  children: [Gap; 2] = [empty; 2],
  neighbours: [Gap; 2] = [edge; 2],  // in order of address. An unused node has the next unused one.
}

inline fn Node.size(self) -> Size { Int(@rank >> 32) }

inline fn Node.hold(edit self, block: Block) {
  @start = u32(block.start)
  @rank = (u64(block.size) << 32) | (@rank & 0xffff_ffff)
}

// The index by address divides the memory into cells of 2^cell_bits bytes, which are so short that
// no two blocks start in one.
pub type FreeTree {
  nodes: List<Node>,
  first_unused: Gap = empty,
  cell_bits: Int where 0 <= it <= 30,
  used_cells: List<u64>,  // a bit for each cell in which a block starts
  by_cell: List<Gap>,
  by_size: SizeIndex? = none,
}

// Returns an empty tree for blocks that start below `limit`, and at least `spacing` bytes apart.
pub fn FreeTree.new(limit: Length, spacing: Length) -> FreeTree {
  cell_bits = spacing.bit_width() - 1
  cells = limit.ceil_div(1 << cell_bits)
  FreeTree {
    nodes: [Node { rank: 0 }, Node { rank: u64.max_value() }],
    cell_bits,
    used_cells: List.filled(cells / 64 + 2, u64(0)),
    by_cell: List.filled(cells, empty),
  }
}

pub inline fn FreeTree.start(self, gap: Gap) -> Address { Int(@nodes[gap].start) }
pub inline fn FreeTree.size(self, gap: Gap) -> Size { @nodes[gap].size() }

pub inline fn FreeTree.block(self, gap: Gap) -> Block {
  Block { start: @start(gap), size: @size(gap) }
}

// These go in order of address, and through `edge` from the last block to the first.
pub inline fn FreeTree.previous(self, gap: Gap) -> Gap { @nodes[gap].neighbours[lower] }
pub inline fn FreeTree.next(self, gap: Gap) -> Gap { @nodes[gap].neighbours[higher] }

// Returns the first block that starts above `address`. None may start less than `spacing` above it.
pub inline fn FreeTree.after(self, address: Address) -> Gap {
  cell = (address >> @cell_bits) + 1
  later = @cells_from(cell)
  if later == 0 { @descend_after(address) } else { @by_cell[cell + later.trailing_zeros()] }
}

// Returns a bit for each of the 64 cells from this one on, which is set if a block starts there.
inline fn FreeTree.cells_from(self, cell: Size) -> u64 {
  word = cell >> 6
  (@used_cells[word] >> (cell & 63)) | ((@used_cells[word + 1] <<% 1) <<% (~cell & 63))
}

// This is for when none of the next 64 cells has a block.
fn FreeTree.descend_after(self, address: Address) -> Gap {
  var found = edge, below = @root()
  while below != empty {
    is_above = @nodes[below].start > address
    found = if is_above { below } else { found }
    below = @nodes[below].children[Int(not is_above)]
  }

  found
}

inline fn FreeTree.root(self) -> Gap { @nodes[edge].children[higher] }

inline fn FreeTree.side_of(self, parent: Gap, child: Gap) -> Side {
  Int(@nodes[parent].children[higher] == child)
}

inline fn FreeTree.hang(edit self, parent: Gap, side: Side, child: Gap) {
  @nodes[parent].children[side] = child
  @nodes[child].parent = parent
}

// Returns the empty subtree that lies between a block and the one before it, by where it hangs.
inline fn FreeTree.space_before(self, next: Gap) -> (Gap, Side) {
  previous = @previous(next)
  is_taken = (@nodes[next].children[lower] != empty) | (next == edge)
  (if is_taken { previous } else { next }, Int(is_taken))
}

inline fn FreeTree.index(edit self, gap: Gap, block: Block) {
  cell = block.start >> @cell_bits
  @used_cells[cell >> 6] |= u64(1) << (cell & 63)
  @by_cell[cell] = gap
  if edit @by_size is some(index) { index.add(block.size, cell) }
}

inline fn FreeTree.unindex(edit self, gap: Gap) {
  cell = @start(gap) >> @cell_bits
  @used_cells[cell >> 6] &= ~(u64(1) << (cell & 63))
  if edit @by_size is some(index) { index.remove(@nodes[gap].size(), cell) }
}

// Adds a block. `next` has to be the first that starts above it.
pub inline fn FreeTree.insert(edit self, block: Block, next: Gap) {
  if @first_unused == empty { @add_unused_node() }
  gap = @first_unused
  @index(gap, block)
  previous = @previous(next)
  (parent, side) = @space_before(next)
  @nodes[previous].neighbours[higher] = gap
  @nodes[next].neighbours[lower] = gap

  edit node = @nodes[gap]
  @first_unused = node.neighbours[higher]
  node.hold(block)
  node.neighbours[lower] = previous
  node.neighbours[higher] = next
  @rise(gap, parent, side, empty, empty)
}

fn FreeTree.add_unused_node(edit self) {
  @first_unused = u32(@nodes.size)
  @nodes.push(Node { rank: splitmix.mix(u64(@nodes.size)) >> 32, neighbours: [empty; 2] })
}

// Replaces a block with a larger one that has the same place in the order of addresses.
pub inline fn FreeTree.grow(edit self, gap: Gap, block: Block) {
  @replace(gap, block)
  node = @nodes[gap]
  parent = node.parent
  @rise(gap, parent, @side_of(parent, gap), node.children[lower], node.children[higher])
}

// Replaces a block with a smaller one that has the same place in the order of addresses.
pub inline fn FreeTree.shrink(edit self, gap: Gap, block: Block) {
  @replace(gap, block)
  rank = @nodes[gap].rank
  var zipper = @open_zipper(gap)
  while max(@nodes[zipper.low].rank, @nodes[zipper.high].rank) > rank { @zip(edit zipper) }
  @settle(gap, zipper.parent, zipper.side, zipper.low, zipper.high)
}

inline fn FreeTree.replace(edit self, gap: Gap, block: Block) {
  @unindex(gap)
  @index(gap, block)
  @nodes[gap].hold(block)
}

// Moves a node with two subtrees up from a place, past all the ancestors that it outranks. Each of
// them goes to the top of the node's subtree on its own side.
inline fn FreeTree.rise(edit self, gap: Gap, parent: Gap, side: Side, low: Gap, high: Gap) {
  rank = @nodes[gap].rank
  var above = parent, facing = side, low_half = low, high_half = high
  while @nodes[above].rank < rank {
    passed = above
    above = @nodes[passed].parent
    @hang(passed, facing, if facing == higher { low_half } else { high_half })
    low_half = if facing == higher { passed } else { low_half }
    high_half = if facing == higher { high_half } else { passed }
    facing = @side_of(above, passed)
  }

  @settle(gap, above, facing, low_half, high_half)
}

inline fn FreeTree.settle(edit self, gap: Gap, parent: Gap, side: Side, low: Gap, high: Gap) {
  @hang(parent, side, gap)
  @hang(gap, lower, low)
  @hang(gap, higher, high)
}

pub inline fn FreeTree.remove(edit self, gap: Gap) {
  @unindex(gap)
  (previous, next) = (@previous(gap), @next(gap))
  @nodes[previous].neighbours[higher] = next
  @nodes[next].neighbours[lower] = previous
  @nodes[gap].neighbours[higher] = @first_unused
  @first_unused = gap

  var zipper = @open_zipper(gap)
  while min(zipper.low, zipper.high) != empty { @zip(edit zipper) }
  @hang(zipper.parent, zipper.side, zipper.low | zipper.high)
}

// Two subtrees that are being joined along their facing edges, and the place where they'll hang.
data Zipper { parent: Gap, side: Side, low: Gap, high: Gap }

inline fn FreeTree.open_zipper(self, gap: Gap) -> Zipper {
  node = @nodes[gap]
  Zipper {
    parent: node.parent,
    side: @side_of(node.parent, gap),
    low: node.children[lower],
    high: node.children[higher],
  }
}

// Hangs the subtree whose top ranks higher, and goes on with its inner subtree.
inline fn FreeTree.zip(edit self, edit zipper: Zipper) {
  (low, high) = (zipper.low, zipper.high)

  // Both are loaded before it's known which is wanted, so the next step starts sooner.
  (low_inner, high_inner) = (@nodes[low].children[higher], @nodes[high].children[lower])
  is_low = @nodes[low].rank > @nodes[high].rank
  taken = if is_low { low } else { high }
  @hang(zipper.parent, zipper.side, taken)
  zipper = Zipper {
    parent: taken,
    side: Int(is_low),
    low: if is_low { low_inner } else { low },
    high: if is_low { high } else { high_inner },
  }
}

// Returns the size of the largest block, or 0 if there's none.
pub inline fn FreeTree.largest_size(self) -> Size { @nodes[@root()].size() }

// Among blocks of at least `size` bytes, returns the last that comes before `next`, and the first
// of `next` and those after it.
pub inline fn FreeTree.around(self, next: Gap, size: Length) -> (Gap, Gap) {
  // A descent towards the space before `next` would end at one of the two blocks beside it, and
  // the answers are the last two that fit on that path, one on each side. So this climbs the path.
  var (above, side) = @space_before(next)
  while @nodes[above].size() < size {
    parent = @nodes[above].parent
    (above, side) = (parent, @side_of(parent, above))
  }

  var below = above, other = @nodes[above].parent
  while other != edge and @side_of(other, below) == side {
    (below, other) = (other, @nodes[other].parent)
  }

  if side == higher { (above, other) } else { (other, above) }
}

// Returns the block of at least `size` bytes that has the lowest start.
pub inline fn FreeTree.first(self, size: Length) -> Gap { @outermost(lower, size) }

// Returns the block of at least `size` bytes that has the highest start.
pub inline fn FreeTree.last(self, size: Length) -> Gap { @outermost(higher, size) }

inline fn FreeTree.outermost(self, side: Side, size: Length) -> Gap {
  var found = edge, below = @root()
  while @nodes[below].size() >= size { (found, below) = (below, @nodes[below].children[side]) }
  found
}

// Returns the smallest block of at least `size` bytes, and of several, the first. The tree would
// have to visit every block that's large enough, so the first call adds an index by size.
// `size` has to be at least `spacing`.
pub inline fn FreeTree.tightest(edit self, size: Length) -> Gap {
  if @by_size is none { @index_by_size() }
  index = @by_size else panic("the index has been made")
  cell = index.tightest(size) else return edge
  @by_cell[cell]
}

fn FreeTree.index_by_size(edit self) {
  var index = SizeIndex(@by_cell.size, 1 << @cell_bits)
  for block in @blocks() { index.add(block.size, block.start >> @cell_bits) }
  @by_size = index
}

// Passes on every block, in order of address.
pub fn FreeTree.each_block(self, visit: fn(Block)) {
  var gap = @next(edge)
  while gap != edge {
    visit(@block(gap))
    gap = @next(gap)
  }
}

pub fn FreeTree.blocks(self) -> List<Block> {
  var blocks = List<Block>()
  @each_block(block => blocks.push(block))
  blocks
}
