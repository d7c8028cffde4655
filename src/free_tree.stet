// The free blocks, in a Cartesian tree: a search tree by address that's also a heap by size.
//
// No block is larger than its parent, so a search for room stops at the first node that's too
// small, and skips all that's below it. The tree knows nothing of the circle or of merging blocks,
// which are the allocator's business.
//
// Most blocks are crumbs, far from the root. So changes and searches near an address start at the
// blocks beside it, which an index by address finds, and climb only as far as they have to.
//
// Blocks whose sizes rise or fall steadily form a chain, so the tree can be as deep as it's large.
// That's why no search starts at the root, and none walks over blocks that are large enough. A path
// of blocks that are too small is short, since they have few sizes, and ties are broken by a hash.
part scouts, tree_rules

import splitmix
import ./bit_tree { BitTree }
import ./ring { Address, Block, Length }
import ./shape { Links, Shape, Span, are_smaller, has, has_or_edge, limit_of, size_of, start_of }
import ./size_index { SizeIndex }

// Names a block for as long as it's in the tree. It's a position in `FreeTree.nodes`.
pub type Gap = u32

// Node 0 stands for every empty subtree. Its rank is 0, so it ends each descent with no separate
// test. Its links are written like any other's, and never read.
const empty: Gap = 0

// Node 1 is the root's parent, and outranks every block, so it ends each climb. In order of address
// it comes before the first block and after the last, and a search that finds nothing returns it.
pub const edge: Gap = 1

const lower = 0
const higher = 1

type Side = Int where lower <= it <= higher

// A soup of clones leaves thousands of blocks of one size, which could form a chain. Breaking their
// ties by a hash of the node's number keeps them about as shallow as a random search tree.
data Node {
  rank: u64,  // the size, and in the low 32 bits that hash
  start: u32 where it < ring.max_size = 0,
  parent: Gap = edge,
  children: [Gap; 2] = [empty; 2],
  neighbours: [Gap; 2] = [edge; 2],  // in order of address. An unused node has the next unused one.
}

inline fn Node.size(self) -> Size { Int(@rank >> 32) }

inline fn Node.hold(edit self, block: Block) {
  claim @start == block.start and @size() == block.size

  @start = u32(block.start)
  @rank = (u64(block.size) << 32) | (@rank & 0xffff_ffff)
}

// The index by address divides the memory into cells of 2^cell_bits bytes, which are so short that
// no two blocks start in one.
pub type FreeTree {
  nodes: List<Node>,
  first_unused: Gap = empty,
  cell_bits: Int where 0 <= it <= 30,
  used_cells: BitTree,  // those in which a block starts
  by_cell: List<Gap>,
  by_size: SizeIndex? = none,

  // What the tree stands for: the size of the block that starts at each address, or 0.
  pub readonly sizes: ProofOnly<List<Size>>,
  starts: ProofOnly<List<Address>>,               // for each used cell, where its block starts
  unused: ProofOnly<List<Gap>> = proof_only([]),  // the unused nodes, from the last to the first
  model: ProofOnly<Shape>,
}

// Returns an empty tree for blocks that start below `limit`, and at least `spacing` bytes apart.
pub fn FreeTree.new(limit: Length, spacing: Length) -> FreeTree {
  claim result.is_valid() and result.sizes == List.filled(limit, 0) and result.spacing() <= spacing

  cell_bits = spacing.bit_width() - 1
  cells = limit.ceil_div(1 << cell_bits)
  FreeTree {
    nodes: [Node { rank: 0 }, Node { rank: u64.max_value() }],
    cell_bits,
    used_cells: BitTree(cells),
    by_cell: List.filled(cells, empty),
    sizes: proof_only(List.filled(limit, Size(0))),
    starts: proof_only(List.filled(cells, Address(0))),
    model: proof_only(shape.no_blocks()),
  }
}

pub inline fn FreeTree.start(self, gap: Gap) -> Address { Int(@nodes[gap].start) }
pub inline fn FreeTree.size(self, gap: Gap) -> Size { @nodes[gap].size() }

pub inline fn FreeTree.block(self, gap: Gap) -> Block {
  Block { start: @start(gap), size: @size(gap) }
}

// These go in order of address, and through `edge` from the last block to the first.
pub inline fn FreeTree.previous(self, gap: Gap) -> Gap { @nodes[gap].neighbours[lower] }
pub inline fn FreeTree.next(self, gap: Gap) -> Gap { @nodes[gap].neighbours[higher] }

// Returns the first block that starts above `address`.
pub inline fn FreeTree.after(self, address: Address) -> Gap {
  proved require @is_valid() and address < @sizes.size
  proved require every at in address + 1..min(address + @spacing(), @sizes.size) { @sizes[at] == 0 }
  claim @is_first_above(result, address)

  proof has_cell(self, address)
  found = @used_cells.first_from((address >> @cell_bits) + 1)
  proof next_used_cell(self, address, found)
  if found is some(cell) { @by_cell[cell] } else { edge }
}

inline fn FreeTree.root(self) -> Gap { @nodes[edge].children[higher] }

inline fn FreeTree.side_of(self, parent: Gap, child: Gap) -> Side {
  Int(@nodes[parent].children[higher] == child)
}

inline fn FreeTree.hang(edit self, parent: Gap, side: Side, child: Gap) {
  @nodes[parent].children[side] = child
  @nodes[child].parent = parent
}

// Returns the empty subtree that lies between a block and the one before it, by where it hangs.
inline fn FreeTree.space_before(self, next: Gap) -> (Gap, Side) {
  proved require @is_valid() and @has_or_edge(next)
  claim @has_or_edge(result.0) and (result.0 != edge or result.1 == higher)
  claim @model.child(result.0, result.1) == empty
  claim start_of(@model.spans, @model.floor_under(result.0, result.1))
    <= start_of(@model.spans, @previous(next))
  claim limit_of(@model.spans, @model.ceiling_under(result.0, result.1))
    >= limit_of(@model.spans, next)

  previous = @previous(next)
  proof inspect(self, next)
  proof shape.space_between(@model, previous, next)
  is_taken = (@nodes[next].children[lower] != empty) | (next == edge)
  (if is_taken { previous } else { next }, Int(is_taken))
}

inline fn FreeTree.index(edit self, gap: Gap, block: Block) {
  proved require @is_indexed() and block.start < @sizes.size and @is_clear_of(block.start, -1)
  claim @is_indexed() and @sizes == (old @sizes).with_item_at(block.start, block.size)
  claim @by_cell == (old @by_cell).with_item_at(cell_of(block.start, @cell_bits), gap)
  claim every at in 0..@sizes.size {
    (old @sizes)[at] == 0 or cell_of(at, @cell_bits) != cell_of(block.start, @cell_bits)
  }

  cell = block.start >> @cell_bits
  proof cell_is_unused(self, block.start)
  @used_cells.add(cell)
  @by_cell[cell] = gap
  if edit @by_size is some(index) { index.add(block.size, cell) }
  @sizes = proof_only(@sizes.with_item_at(block.start, block.size))
  @starts = proof_only(@starts.with_item_at(cell, block.start))
}

inline fn FreeTree.unindex(edit self, gap: Gap) {
  proved require @is_indexed() and gap < @nodes.size
  proved require @size(gap) > 0 and @sizes.get(@start(gap)) == @size(gap)
  claim @is_indexed() and @sizes == (old @sizes).with_item_at(@start(gap), 0)

  cell = @start(gap) >> @cell_bits
  proof cell_is_used(self, @start(gap))
  @used_cells.remove(cell)
  if edit @by_size is some(index) { index.remove(@nodes[gap].size(), cell) }
  @sizes = proof_only(@sizes.with_item_at(@start(gap), 0))
}

// Adds a block before `next`.
pub inline fn FreeTree.insert(edit self, block: Block, next: Gap) {
  proved require @is_valid() and block.start < @sizes.size and @is_clear_of(block.start, -1)
  proved require @is_first_above(next, block.start)
  claim @is_valid() and @sizes == (old @sizes).with_item_at(block.start, block.size)

  if @first_unused == empty { @add_unused_node() }
  spec before = self
  gap = @first_unused
  (parent, side) = @space_before(next)
  proof room_to_insert(self, block.start, next)
  @index(gap, block)
  @enlist(block, next)

  spec span = Span { start: block.start, size: block.size }
  proof shape.leaf_added(@model, gap, span, parent, side)
  @model = proof_only(@model.with_leaf(gap, span, parent, side))
  proof leaf_is_found(before, gap, block, @sizes, @by_cell)
  proof leaf_is_unlinked(before.nodes, before.model, @nodes, gap, span, parent, side)
  @rise(gap, parent, side, empty, empty)
}

// Puts a block in the first unused node, and that in the list before `next`.
inline fn FreeTree.enlist(edit self, block: Block, next: Gap) {
  spec was = old @model
  spec spans = was.with_span(old @first_unused, Span { start: block.start, size: block.size }).spans
  proved require was.is_tree() and holds(@nodes, was.spans) and is_listed(@nodes, was.spans)
  proved require is_stacked(@nodes, was.spans, @unused, @first_unused) and @first_unused != empty
  proved require @has_or_edge(next) and next < @nodes.size
  proved require start_of(was.spans, @previous(next)) < block.start < limit_of(was.spans, next)
  claim holds(@nodes, spans) and is_listed(@nodes, spans) and same_links(@nodes, old @nodes)
  claim is_stacked(@nodes, spans, @unused, @first_unused) and @unused.size == old @unused.size - 1

  (gap, previous) = (@first_unused, @previous(next))
  proof listed(@nodes, was.spans, next)
  proof listed(@nodes, was.spans, previous)
  prove 2 <= gap < @nodes.size and not has(was.spans, gap)
  @nodes[previous].neighbours[higher] = gap
  @nodes[next].neighbours[lower] = gap

  edit node = @nodes[gap]
  @first_unused = node.neighbours[higher]
  node.hold(block)
  node.neighbours[lower] = previous
  node.neighbours[higher] = next
  @unused = proof_only(@unused[..@unused.size - 1])
  prove is_node_listed(@nodes, spans, gap)
  prove every other in 1..@nodes.size {
    if has_or_edge(was.spans, other) { is_node_listed(@nodes, spans, other) }
  } by {
    listed(old @nodes, was.spans, other)
  }
}

fn FreeTree.add_unused_node(edit self) {
  proved require @is_valid() and @first_unused == empty
  claim @is_valid() and @first_unused != empty and @keeps_blocks(old self, empty)

  @first_unused = u32(@nodes.size)
  @nodes.push(Node { rank: splitmix.mix(u64(@nodes.size)) >> 32, neighbours: [empty; 2] })
  proof shape.unused_node_added(@model)
  @model = proof_only(@model.with_unused_node())
  @unused = proof_only([@first_unused])
  proof shape.look_at((old self).model, edge)
  prove is_listed(@nodes, @model.spans)
  prove is_linked(@nodes, @model)
}

// Replaces a block with a larger one that has the same place in the order of addresses.
pub inline fn FreeTree.grow(edit self, gap: Gap, block: Block) {
  proved require @may_replace(gap, block) and block.size >= @size(gap)
  claim @is_valid() and @has_replaced(old self, gap, block)

  proof shape.heap_around(@model, gap)
  proof inspect(self, gap)
  @replace(gap, block)
  node = @nodes[gap]
  parent = node.parent
  proof linked_around(@nodes, @model, gap)
  @rise(gap, parent, @side_of(parent, gap), node.children[lower], node.children[higher])
}

// Replaces a block with a smaller one that has the same place in the order of addresses.
pub inline fn FreeTree.shrink(edit self, gap: Gap, block: Block) {
  proved require @may_replace(gap, block) and block.size <= @size(gap)
  claim @is_valid() and @has_replaced(old self, gap, block)

  proof shape.heap_around(@model, gap)
  proof shape.look_around(@model, gap)
  @replace(gap, block)
  rank = @nodes[gap].rank
  spec before = self
  var zipper = @open_zipper(gap)
  while max(@nodes[zipper.low].rank, @nodes[zipper.high].rank) > rank {
    invariant @is_moving(gap, zipper) and @only_links_differ(before) and @model.yields(gap)
    decreases @model.width(gap)

    proof inspect_moving(self, gap, zipper)
    @zip(edit zipper, proof_only(gap))
  }

  proof inspect_moving(self, gap, zipper)
  @settle(gap, zipper.parent, zipper.side, zipper.low, zipper.high)
  proof contents_kept(before, self)
}

inline fn FreeTree.replace(edit self, gap: Gap, block: Block) {
  proved require @may_replace(gap, block)
  claim @has_contents() and @has_replaced(old self, gap, block)
  claim @model == (old @model).with_span(gap, Span { start: block.start, size: block.size })
  claim @model.is_tree() and @model.is_heap_without(gap) and is_linked(@nodes, @model)

  spec span = Span { start: block.start, size: block.size }
  proof inspect(self, gap)
  proof shape.span_changed(@model, gap, span)
  @unindex(gap)
  @index(gap, block)
  @nodes[gap].hold(block)
  @model = proof_only(@model.with_span(gap, span))
  prove is_listed(@nodes, @model.spans)
  prove is_stacked(@nodes, @model.spans, @unused, @first_unused)
}

// Moves a node with two subtrees up from a place, past all the ancestors that it outranks. Each of
// them goes to the top of the node's subtree on its own side.
inline fn FreeTree.rise(edit self, gap: Gap, parent: Gap, side: Side, low: Gap, high: Gap) {
  proved require @has_contents() and @is_moving(gap, Zipper { parent, side, low, high })
  proved require @model.tops(gap)
  claim @is_valid() and @only_links_differ(old self)

  rank = @nodes[gap].rank
  var above = parent, facing = side, low_half = low, high_half = high
  while @nodes[above].rank < rank {
    invariant @is_moving(gap, Zipper {
      parent: above,
      side: facing,
      low: low_half,
      high: high_half,
    })

    // It stays above its own subtrees, so it's in place once it yields to its parent.
    invariant @only_links_differ(old self) and @model.tops(gap)
    decreases @model.width(edge) - @model.width(gap)

    spec before = self
    proof inspect_moving(self, gap, Zipper {
      parent: above,
      side: facing,
      low: low_half,
      high: high_half,
    })

    passed = above
    above = @nodes[passed].parent
    @hang(passed, facing, if facing == higher { low_half } else { high_half })
    low_half = if facing == higher { passed } else { low_half }
    high_half = if facing == higher { high_half } else { passed }
    facing = @side_of(above, passed)
    @model = proof_only(@model.rotated(gap))
    proof rose(before.nodes, before.model, @nodes, gap)
  }

  proof inspect_moving(self, gap, Zipper {
    parent: above,
    side: facing,
    low: low_half,
    high: high_half,
  })

  @settle(gap, above, facing, low_half, high_half)
  proof contents_kept(old self, self)
}

inline fn FreeTree.settle(edit self, gap: Gap, parent: Gap, side: Side, low: Gap, high: Gap) {
  proved require @is_moving(gap, Zipper { parent, side, low, high })
  proved require @model.tops(gap) and @model.yields(gap)
  claim @has_links() and @only_links_differ(old self)

  proof inspect_moving(self, gap, Zipper { parent, side, low, high })
  proof shape.heap_around(@model, gap)
  @hang(parent, side, gap)
  @hang(gap, lower, low)
  @hang(gap, higher, high)
  prove every node in 1..@nodes.size {
    if has_or_edge(@model.spans, node) { is_node_linked(@nodes, @model, none_moving, node) }
  } by {
    shape.look_at(@model, node)
  }
}

pub inline fn FreeTree.remove(edit self, gap: Gap) {
  proved require @is_valid() and @has(gap)
  claim @is_valid() and @sizes == (old @sizes).with_item_at((old self).start(gap), 0)
  claim @keeps_blocks(old self, gap)

  proof inspect(self, gap)
  proof shape.heap_around(@model, gap)
  @unindex(gap)
  (previous, next) = (@previous(gap), @next(gap))
  @nodes[previous].neighbours[higher] = next
  @nodes[next].neighbours[lower] = previous
  @nodes[gap].neighbours[higher] = @first_unused
  @first_unused = gap
  @unused = proof_only(@unused + [gap])

  spec before = FreeTree { ..self, model: proof_only(@model.without(gap)) }
  proof {
    inspect(old self, previous)
    inspect(old self, next)
    prove is_listed(@nodes, before.model.spans) by {
      prove every node in 1..@nodes.size {
        if has_or_edge(before.model.spans, node) {
          is_node_listed(@nodes, before.model.spans, node)
        }
      } by {
        inspect(old self, u32(node))
      }
    }

    prove is_stacked(@nodes, before.model.spans, @unused, @first_unused)
  }

  @cut_out(gap)
  proof contents_kept(before, self)
}

// Joins a node's subtrees in its place.
inline fn FreeTree.cut_out(edit self, gap: Gap) {
  proved require @model.is_tree() and @model.is_heap_without(gap) and @has(gap)
  proved require is_linked(@nodes, @model) and holds(@nodes, @model.spans)
  claim @has_links() and @model.spans == (old @model).without(gap).spans
  claim same_contents(@nodes, old @nodes)

  var zipper = @open_zipper(gap)
  while min(zipper.low, zipper.high) != empty {
    invariant @is_moving(gap, zipper) and @only_links_differ(old self)
    decreases @model.width(gap)

    @zip(edit zipper, proof_only(gap))
  }

  spec before = self
  proof inspect_moving(self, gap, zipper)
  proof shape.node_removed(@model, gap)
  prove zipper.low | zipper.high == zipper.low + zipper.high
  @hang(zipper.parent, zipper.side, zipper.low | zipper.high)
  @model = proof_only(@model.without(gap))
  prove every node in 1..@nodes.size {
    if has_or_edge(@model.spans, node) { is_node_linked(@nodes, @model, none_moving, node) }
  } by {
    shape.look_at(before.model, node)
  }
}

// Two subtrees that are being joined along their facing edges, and the place where they'll hang.
data Zipper { parent: Gap, side: Side, low: Gap, high: Gap }

inline fn FreeTree.open_zipper(self, gap: Gap) -> Zipper {
  proved require @model.is_tree() and @model.is_heap_without(gap) and @has(gap)
  proved require is_linked(@nodes, @model) and holds(@nodes, @model.spans)
  claim @is_moving(gap, result)

  node = @nodes[gap]
  Zipper {
    parent: node.parent,
    side: @side_of(node.parent, gap),
    low: node.children[lower],
    high: node.children[higher],
  }
}

// Hangs the subtree whose top ranks higher, and goes on with its inner subtree.
inline fn FreeTree.zip(edit self, edit zipper: Zipper, gap: ProofOnly<Gap>) {
  proved require @is_moving(gap, zipper)
  proved require min(zipper.low, zipper.high) != empty
    or max(@nodes[zipper.low].rank, @nodes[zipper.high].rank) > 0
  claim @is_moving(gap, zipper) and @only_links_differ(old self)
  claim @nodes[zipper.parent].rank
    == max((old @nodes)[old zipper.low].rank, (old @nodes)[old zipper.high].rank)
  claim size_of(@model.spans, zipper.parent) == @size(zipper.parent)
  claim 0 <= @model.width(gap) < (old @model).width(gap)

  proof inspect_moving(self, gap, zipper)
  (low, high) = (zipper.low, zipper.high)

  // Both are loaded before it's known which is wanted, so the next step starts sooner.
  (low_inner, high_inner) = (@nodes[low].children[higher], @nodes[high].children[lower])
  is_low = @nodes[low].rank > @nodes[high].rank
  taken = if is_low { low } else { high }
  @hang(zipper.parent, zipper.side, taken)
  zipper = Zipper {
    parent: taken,
    side: Int(is_low),
    low: if is_low { low_inner } else { low },
    high: if is_low { high } else { high_inner },
  }

  @model = proof_only(@model.rotated(taken))
  proof sank(old @nodes, old @model, @nodes, gap, taken)
}

// Returns the size of the largest block, or 0 if there's none.
pub inline fn FreeTree.largest_size(self) -> Size {
  proved require @is_valid()
  claim every size in @sizes { size <= result }
  claim result == 0 or @sizes.has(result)

  proof skip(self, edge, higher, @size(@root()) + 1)
  @nodes[@root()].size()
}

// Among blocks of at least `size` bytes, returns the last that comes before `next`, and the first
// of `next` and those after it.
pub inline fn FreeTree.around(self, next: Gap, size: Length) -> (Gap, Gap) {
  proved require @is_valid() and @has_or_edge(next)
  claim @fits_or_edge(result.0, size) and @fits_or_edge(result.1, size)
  claim @above(result.0) <= @below(next) <= @below(result.1)
  claim @has_no_room(@above(result.0), @below(result.1), size)

  // The space before `next` is in a subtree of blocks that are all too small, and the answers are
  // the two blocks beside the largest such subtree. It hangs from one of them.
  var (above, side) = @space_before(next)
  proof inspect(self, next)
  proof inspect(self, above)
  while @nodes[above].size() < size {
    invariant start_of(@model.spans, @model.floor_under(above, side))
      < limit_of(@model.spans, next)
      <= limit_of(@model.spans, @model.ceiling_under(above, side))
    decreases @model.width(edge) - @model.width(above) + Int(above != edge)

    proof inspect(self, above)
    proof inspect(self, @nodes[above].parent)
    parent = @nodes[above].parent
    (above, side) = (parent, @side_of(parent, above))
  }

  proof inspect(self, above)
  proof skip(self, above, side, size)

  // The other is next to the subtree's far end.
  var end = above
  while @nodes[end].children[side] != empty {
    invariant @has_or_edge(end) and (end != edge or side == higher)
    invariant @model.bound(end, side) == @model.bound(above, side)
    decreases @model.width(end) + Int(end == edge)

    proof inspect(self, end)
    proof inspect(self, @nodes[end].children[side])
    end = @nodes[end].children[side]
  }

  other = @nodes[end].neighbours[side]
  proof bound_is_beside(self, end, side)
  proof shape.bound_is_no_smaller(@model, above, side)
  proof inspect(self, other)
  if side == higher { (above, other) } else { (other, above) }
}

// Returns the block of at least `size` bytes that has the lowest start.
pub inline fn FreeTree.first(self, size: Length) -> Gap {
  proved require @is_valid()
  claim @fits_or_edge(result, size) and @has_no_room(0, @below(result), size)

  @outermost(lower, size)
}

// Returns the block of at least `size` bytes that has the highest start.
pub inline fn FreeTree.last(self, size: Length) -> Gap {
  proved require @is_valid()
  claim @fits_or_edge(result, size) and @has_no_room(@above(result), @sizes.size, size)

  @outermost(higher, size)
}

inline fn FreeTree.outermost(self, side: Side, size: Length) -> Gap {
  proved require @is_valid()
  claim @fits_or_edge(result, size)
  claim if side == lower {
    @has_no_room(0, @below(result), size)
  } else {
    @has_no_room(@above(result), @sizes.size, size)
  }

  var found = @nodes[edge].neighbours[1 - side]
  proof inspect(self, edge)
  proof inspect(self, found)
  while @nodes[found].size() < size {
    invariant @has_or_edge(found) and @model.bound(found, side) == edge
    invariant size_of(@model.spans, @model.child(found, if found == edge { higher } else { side }))
      < size
    decreases @model.width(edge) - @model.width(found) + Int(found != edge)

    proof inspect(self, found)
    proof inspect(self, @nodes[found].parent)
    found = @nodes[found].parent
  }

  proof skip(self, found, if found == edge { higher } else { side }, size)
  found
}

// Returns the smallest block of at least `size` bytes, and of several, the first. The tree would
// have to visit every block that's large enough, so the first call adds an index by size.
pub inline fn FreeTree.tightest(edit self, size: Length) -> Gap {
  proved require @is_valid() and size >= @spacing()
  claim @is_valid() and @sizes == old @sizes and @fits_or_edge(result, size)
  claim every at, other in @sizes {
    other < size
      or (result != edge
        and (other > @size(result) or (other == @size(result) and at >= @start(result))))
  }

  if @by_size is none { @index_by_size() }
  index = @by_size else panic("the index has been made")
  found = index.tightest(size)
  proof tightest_cell(self, size, found)
  cell = found else return edge
  @by_cell[cell]
}

fn FreeTree.index_by_size(edit self) {
  proved require @is_valid()
  claim @is_valid() and @by_size is not none

  var index = SizeIndex(@by_cell.size, 1 << @cell_bits), gap = @next(edge)
  proof inspect(self, edge)
  while gap != edge {
    invariant @has_or_edge(gap)
      and index.smallest == @spacing()
      and index.added.size == @by_cell.size
    invariant every cell in 0..@by_cell.size {
      index.added[cell]
        == if @used_cells.has(cell) and @starts[cell] < @below(gap) {
          @sizes[@starts[cell]]
        } else {
          0
        }
    }

    decreases @sizes.size - @below(gap)

    proof inspect(self, gap)
    proof inspect(self, @next(gap))
    proof cell_is_used(self, @start(gap))
    index.add(@size(gap), @start(gap) >> @cell_bits)
    gap = @next(gap)
  }

  @by_size = index
}

// Passes on every block, in order of address.
pub fn FreeTree.each_block(self, visit: fn(Block)) {
  var gap = @next(edge)
  while gap != edge {
    visit(@block(gap))
    gap = @next(gap)
  }
}
