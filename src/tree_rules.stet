// What it means for the free tree to be valid, and the lemmas that its proofs use.
part of free_tree

// Callers describe a tree by its `sizes`, and by these.

pub spec fn FreeTree.is_valid(self) -> Bool { @has_contents() and @has_links() }
pub spec fn FreeTree.has(self, gap: Int) -> Bool { has(@model.spans, gap) and gap < @nodes.size }
pub spec fn FreeTree.has_or_edge(self, gap: Int) -> Bool { gap == edge or @has(gap) }

// No two blocks may start closer together than this.
pub spec fn FreeTree.spacing(self) -> Int { 1 << @cell_bits }

// The starts of all later blocks are from `above` on, and those of earlier ones are under `below`.
pub spec fn FreeTree.above(self, gap: Int) -> Int { start_of(@model.spans, gap) + 1 }

pub spec fn FreeTree.below(self, gap: Int) -> Int {
  if gap == edge { @sizes.size } else { start_of(@model.spans, gap) }
}

// Whether no block of at least `size` bytes starts in a range of addresses.
pub spec fn FreeTree.has_no_room(self, from: Int, to: Int, size: Int) -> Bool {
  every at in 0..@sizes.size { not (from <= at < to) or @sizes[at] < size }
}

pub spec fn FreeTree.fits_or_edge(self, gap: Int, size: Int) -> Bool {
  gap == edge or (@has(gap) and size_of(@model.spans, gap) >= size)
}

pub spec fn FreeTree.is_first_above(self, gap: Int, address: Int) -> Bool {
  @has_or_edge(gap)
    and limit_of(@model.spans, gap) > address
    and @has_no_room(address + 1, @below(gap), 1)
}

// Whether an address is far enough from the start of every block, but for one that's at `except`.
pub spec fn FreeTree.is_clear_of(self, address: Int, except: Int) -> Bool {
  every at in 0..@sizes.size {
    @sizes[at] == 0 or at == except or at + @spacing() <= address or address + @spacing() <= at
  }
}

// Whether a block would have the same place in the order of addresses as the one that's there.
pub spec fn FreeTree.may_replace(self, gap: Gap, block: Block) -> Bool {
  @is_valid()
    and @has(gap)
    and block.start < @sizes.size
    and @is_clear_of(block.start, @start(gap))
    and @has_no_room(block.start, @start(gap), 1)
    and @has_no_room(@start(gap) + 1, block.start + 1, 1)
}

pub spec fn FreeTree.has_replaced(self, before: FreeTree, gap: Gap, block: Block) -> Bool {
  before.has(gap)
    and before.start(gap) < before.sizes.size
    and block.start < before.sizes.size
    and @sizes
      == before.sizes.with_item_at(before.start(gap), 0).with_item_at(block.start, block.size)
    and @cell_bits == before.cell_bits
}

// Whether every gap but one still names the same block.
pub spec fn FreeTree.keeps_blocks(self, before: FreeTree, except: Int) -> Bool {
  @cell_bits == before.cell_bits
    and @model.spans.size >= before.model.spans.size
    and @nodes.size >= before.nodes.size
    and every gap in 2..before.model.spans.size {
      gap == except or @model.spans[gap] == before.model.spans[gap]
    }
}

// What a caller can tell from a gap.
pub proof fn describe(tree: FreeTree, gap: Gap) {
  require tree.is_valid(), tree.has_or_edge(gap)
  claim gap < tree.nodes.size and tree.sizes.size <= ring.max_size
  claim gap == edge
    or (tree.start(gap) == tree.below(gap) and tree.size(gap) == size_of(tree.model.spans, gap))
  claim gap == edge
    or (0 < tree.size(gap) <= ring.max_size and tree.sizes.get(tree.start(gap)) == tree.size(gap))
  claim tree.has_or_edge(tree.previous(gap)) and tree.has_or_edge(tree.next(gap))
  claim tree.above(tree.previous(gap)) <= tree.below(gap)
  claim tree.above(gap) <= tree.below(tree.next(gap))
  claim tree.has_no_room(tree.above(tree.previous(gap)), tree.below(gap), 1)
  claim tree.has_no_room(tree.above(gap), tree.below(tree.next(gap)), 1)

  basics(tree, gap)
  basics(tree, tree.previous(gap))
}

// The rest is private to the tree.

// The nodes hold the blocks, the list and the indexes agree with them, and the rest are unused.
spec fn FreeTree.has_contents(self) -> Bool {
  holds(@nodes, @model.spans)
    and is_listed(@nodes, @model.spans)
    and is_stacked(@nodes, @model.spans, @unused, @first_unused)
    and is_found(@model.spans, @sizes, @by_cell, @cell_bits)
    and @is_indexed()
    and @nodes.size == 2 + @unused.size + @sizes.count(size => size > 0)
}

// The nodes form a Cartesian tree.
spec fn FreeTree.has_links(self) -> Bool {
  @model.is_tree() and @model.is_heap() and is_linked(@nodes, @model)
}

spec fn holds(nodes: [Node], spans: [Span]) -> Bool {
  opaque

  nodes.size == spans.size
    and 2 <= nodes.size <= 1 << 32
    and nodes[empty].rank == 0
    and nodes[edge].rank == u64.max_value()
    and every node in 2..nodes.size {
      if has(spans, node) {
        nodes[node].start == spans[node].start
          and nodes[node].size() == spans[node].size
          and spans[node].size <= ring.max_size
      }
    }
}

spec fn is_node_listed(nodes: [Node], spans: [Span], node: Int) -> Bool {
  require 0 <= node < nodes.size, nodes.size == spans.size

  (previous, next) = (nodes[node].neighbours[lower], nodes[node].neighbours[higher])
  previous < nodes.size
    and has_or_edge(spans, previous)
    and nodes[previous].neighbours[higher] == node
    and next < nodes.size
    and has_or_edge(spans, next)
    and nodes[next].neighbours[lower] == node
    and start_of(spans, node) < limit_of(spans, next)
    and are_smaller(spans, node, next, 1)
}

spec fn is_listed(nodes: [Node], spans: [Span]) -> Bool {
  opaque

  nodes.size == spans.size and every node in 1..nodes.size {
    if has_or_edge(spans, node) { is_node_listed(nodes, spans, node) }
  }
}

spec fn is_stacked(nodes: [Node], spans: [Span], unused: [Gap], first: Gap) -> Bool {
  opaque

  first == (unused.last() else empty)
    and (every j in 0..unused.size {
      every i in 0..j { unused[i] != unused[j] }
    })
    and every at, node in unused {
      2 <= node < nodes.size
        and not has(spans, node)
        and nodes[node].neighbours[higher] == if at == 0 { empty } else { unused[at - 1] }
    }
}

spec fn cell_of(address: Int, bits: Int) -> Int {
  opaque

  require 0 <= bits <= 30

  address >> bits
}

// The index by address leads from each block in `sizes` to its node, and back.
spec fn is_found(spans: [Span], sizes: [Size], by_cell: [Gap], bits: Int) -> Bool {
  opaque

  require 0 <= bits <= 30

  (every node in 2..spans.size {
    if has(spans, node) {
      sizes.get(spans[node].start) == spans[node].size
        and by_cell.get(cell_of(spans[node].start, bits)) == node
    }
  })
    and every at in 0..sizes.size {
      sizes[at] == 0
        or (by_cell.get(cell_of(at, bits)) is some(node)
          and has(spans, node)
          and spans[node].start == at)
    }
}

// Both indexes have just the blocks in `sizes`.
spec fn FreeTree.is_indexed(self) -> Bool {
  are_indexed(@sizes, @starts, @used_cells, @cell_bits, @by_size)
    and @starts.size == @by_cell.size
    and @used_cells.limit == @by_cell.size
}

spec fn are_indexed(
  sizes: [Size],
  starts: [Address],
  used_cells: BitTree,
  bits: Int,
  by_size: SizeIndex?,
) -> Bool {
  opaque

  require 0 <= bits <= 30

  1 <= sizes.size <= ring.max_size
    and starts.size == cell_of(sizes.size - 1, bits) + 1 <= sizes.size
    and (every start in starts { start < sizes.size })
    and (every at in 0..sizes.size {
      sizes[at] == 0 or (used_cells.has(cell_of(at, bits)) and starts.get(cell_of(at, bits)) == at)
    })
    and (every cell in 0..1 << 31 {
      if used_cells.has(cell) {
        cell < starts.size and sizes[starts[cell]] > 0 and cell_of(starts[cell], bits) == cell
      }
    })
    and (by_size is not some(index)
      or (index.smallest == 1 << bits
        and index.added.size == starts.size
        and every cell in 0..starts.size {
          index.added[cell] == if used_cells.has(cell) { sizes[starts[cell]] } else { 0 }
        }))
}

const none_moving = -1

// Whether a node has its shape's links, but for any that lead to a node that's moving.
spec fn is_node_linked(nodes: [Node], model: Shape, moving: Int, node: Int) -> Bool {
  require 0 <= node < nodes.size

  links = model.at(node)
  (links.parent == moving or nodes[node].parent == links.parent)
    and (links.low == moving or nodes[node].children[lower] == links.low)
    and (links.high == moving or nodes[node].children[higher] == links.high)
}

spec fn is_linked_around(nodes: [Node], model: Shape, moving: Int) -> Bool {
  opaque

  nodes.size == model.spans.size and every node in 1..nodes.size {
    if has_or_edge(model.spans, node) and node != moving {
      is_node_linked(nodes, model, moving, node)
    }
  }
}

spec fn is_linked(nodes: [Node], model: Shape) -> Bool {
  is_linked_around(nodes, model, none_moving)
}

// Whether the tree would be linked up if a node were put where the zipper is.
spec fn FreeTree.is_moving(self, gap: Gap, zipper: Zipper) -> Bool {
  links = @model.at(gap)
  @model.is_tree()
    and @model.is_heap_without(gap)
    and @has(gap)
    and holds(@nodes, @model.spans)
    and is_linked_around(@nodes, @model, gap)
    and zipper.parent == links.parent
    and zipper.side == @model.side_of(gap)
    and zipper.low == links.low
    and zipper.high == links.high
}

spec fn same_contents(nodes: [Node], before: [Node]) -> Bool {
  nodes.size == before.size and every node in 0..nodes.size {
    nodes[node].rank == before[node].rank
      and nodes[node].start == before[node].start
      and nodes[node].neighbours[lower] == before[node].neighbours[lower]
      and nodes[node].neighbours[higher] == before[node].neighbours[higher]
  }
}

spec fn same_links(nodes: [Node], before: [Node]) -> Bool {
  nodes.size == before.size and every node in 0..nodes.size {
    nodes[node].parent == before[node].parent
      and nodes[node].children[lower] == before[node].children[lower]
      and nodes[node].children[higher] == before[node].children[higher]
  }
}

proof fn listed(nodes: [Node], spans: [Span], node: Int) {
  require is_listed(nodes, spans), has_or_edge(spans, node), node < nodes.size
  claim nodes.size == spans.size and is_node_listed(nodes, spans, node)
}

spec fn FreeTree.only_links_differ(self, before: FreeTree) -> Bool {
  same_contents(@nodes, before.nodes) and @model.spans == before.model.spans
}

proof fn contents_kept(before: FreeTree, after: FreeTree) {
  require before.has_contents(), after.only_links_differ(before)
  claim holds(after.nodes, after.model.spans) and is_listed(after.nodes, after.model.spans)
  claim is_stacked(after.nodes, after.model.spans, before.unused, before.first_unused)
}

proof fn basics(tree: FreeTree, gap: Gap) {
  (nodes, spans) = (tree.nodes, tree.model.spans)

  require tree.is_valid(), tree.has_or_edge(gap)

  claim nodes.size == spans.size >= 2
    and nodes.size <= 1 << 32
    and 1 <= tree.sizes.size <= ring.max_size
  claim nodes[empty].rank == 0 and nodes[edge].rank == u64.max_value()
  claim is_node_listed(nodes, spans, gap) and is_node_linked(nodes, tree.model, none_moving, gap)
  claim gap == edge
    or (nodes[gap].start == spans[gap].start and nodes[gap].size() == spans[gap].size)
  claim gap == edge or tree.sizes.get(spans[gap].start) == spans[gap].size
}

// All that's known of one node of a valid tree.
proof fn inspect(tree: FreeTree, gap: Gap) {
  (nodes, model, spans, links) = (tree.nodes, tree.model, tree.model.spans, tree.model.at(gap))

  require tree.is_valid(), tree.has_or_edge(gap)

  claim nodes.size == spans.size == model.links.size and 2 <= nodes.size <= 1 << 32
  claim 1 <= tree.sizes.size <= ring.max_size
  claim nodes[empty].rank == 0 and nodes[edge].rank == u64.max_value()
  claim is_node_listed(nodes, spans, gap) and is_node_listed(nodes, spans, tree.previous(gap))
  claim tree.has_no_room(tree.above(gap), tree.below(tree.next(gap)), 1)
  claim nodes[gap].parent == links.parent
  claim nodes[gap].children[lower] == links.low and nodes[gap].children[higher] == links.high
  claim model.is_hung(gap, higher)
    and model.at(edge).floor == edge
    and model.at(edge).ceiling == edge
  claim if gap == edge {
    links.parent == edge and links.low == empty
  } else {
    model.is_in_place(gap)
      and model.yields(gap)
      and nodes[gap].start == spans[gap].start
      and nodes[gap].size() == spans[gap].size
      and tree.sizes.get(spans[gap].start) == spans[gap].size
      and links.floor == model.floor_under(links.parent, model.side_of(gap))
      and links.ceiling == model.ceiling_under(links.parent, model.side_of(gap))
  }

  basics(tree, gap)
  shape.look_at(model, gap)
  if gap != edge { shape.below_parent(model, gap, empty) }
}

proof fn skip(tree: FreeTree, gap: Gap, side: Int, size: Int) {
  model = tree.model

  require tree.is_valid(), tree.has_or_edge(gap), size >= 1
  require side == higher or (side == lower and gap != edge)
  require size_of(model.spans, model.child(gap, side)) < size

  claim tree.has_no_room(
    tree.above(model.floor_under(gap, side)),
    tree.below(model.ceiling_under(gap, side)),
    size,
  )

  shape.skip_subtree(model, gap, side, size)
}

// A node with no subtree on one side has its bound on that side as its neighbour.
proof fn bound_is_beside(tree: FreeTree, gap: Gap, side: Side) {
  require tree.is_valid(), tree.has_or_edge(gap), gap != edge or side == higher
  require tree.model.child(gap, side) == empty
  claim tree.nodes[gap].neighbours[side] == tree.model.bound(gap, side)

  inspect(tree, gap)
  inspect(tree, tree.nodes[gap].neighbours[side])
  inspect(tree, u32(tree.model.bound(gap, side)))
}

proof fn linked_around(nodes: [Node], model: Shape, gap: Gap) {
  links = model.at(gap)

  require model.is_tree(), has(model.spans, gap), is_linked(nodes, model)

  claim is_linked_around(nodes, model, gap) and gap < nodes.size and 0 <= links.parent < nodes.size
  claim nodes[gap].parent == links.parent
  claim nodes[gap].children[lower] == links.low and nodes[gap].children[higher] == links.high
  claim nodes[links.parent].children[higher] == model.at(links.parent).high
}

// Whether a node's rank agrees with its size.
spec fn is_ranked(nodes: [Node], spans: [Span], node: Int) -> Bool {
  0 <= node < nodes.size
    and if node == edge {
      nodes[node].rank == u64.max_value()
    } else if node == empty {
      nodes[node].rank == 0
    } else {
      has(spans, node) and nodes[node].size() == spans[node].size <= ring.max_size
    }
}

// All that's known of the nodes around one that's moving.
proof fn inspect_moving(tree: FreeTree, gap: Gap, zipper: Zipper) {
  (nodes, model, spans) = (tree.nodes, tree.model, tree.model.spans)
  (parent, low, high) = (zipper.parent, zipper.low, zipper.high)
  above = model.at(parent).parent

  require tree.is_moving(gap, zipper)

  claim nodes.size == spans.size == model.links.size
  claim is_ranked(nodes, spans, gap) and is_ranked(nodes, spans, parent)
  claim is_ranked(nodes, spans, low) and is_ranked(nodes, spans, high)
  claim parent != empty and low != edge and high != edge and (low == empty or low != high)
  claim gap != parent and gap != low and gap != high and parent != low and parent != high
  claim model.child(parent, zipper.side) == gap and model.child(parent, 1 - zipper.side) != gap
  claim nodes[parent].parent == above and 1 <= above < nodes.size
  claim parent == edge
    or (above != parent and nodes[above].children[higher] == model.at(above).high)
  claim low == empty
    or (model.at(low).parent == gap and nodes[low].children[higher] == model.at(low).high)
  claim high == empty
    or (model.at(high).parent == gap and nodes[high].children[lower] == model.at(high).low)
  claim is_linked_around(nodes, model, gap)

  shape.look_at(model, gap)
  shape.look_around(model, gap)
}

// Whether the nodes are as they were, but that a child has been hung under a parent.
spec fn has_hung(nodes: [Node], before: [Node], parent: Int, side: Int, child: Int) -> Bool {
  same_contents(nodes, before) and every node in 0..nodes.size {
    nodes[node].parent == (if node == child { parent } else { before[node].parent })
      and nodes[node].children[lower]
        == (if node == parent and side == lower { child } else { before[node].children[lower] })
      and nodes[node].children[higher]
        == (if node == parent and side == higher { child } else { before[node].children[higher] })
  }
}

// One step of `rise` is a rotation.
proof fn rose(before: [Node], model: Shape, nodes: [Node], gap: Gap) {
  (passed, side, after) = (model.at(gap).parent, model.side_of(gap), model.rotated(gap))

  require model.is_tree(), model.is_heap_without(gap), has(model.spans, gap), passed != edge
  require holds(before, model.spans), is_linked_around(before, model, gap)
  require has_hung(nodes, before, passed, side, model.child(gap, 1 - side))

  claim after.is_tree() and after.is_heap_without(gap)
  claim holds(nodes, after.spans) and is_linked_around(nodes, after, gap)
  claim after.at(gap).parent == model.at(passed).parent
    and after.side_of(gap) == model.side_of(passed)
  claim after.child(gap, side) == model.child(gap, side) and after.child(gap, 1 - side) == passed
  claim model.width(gap) < after.width(gap) <= after.width(edge) == model.width(edge)

  shape.rotation_keeps_tree(model, gap)
  shape.look_at(model, gap)
  shape.look_at(model, passed)
  shape.look_at(model, model.at(passed).parent)
  shape.look_around(model, gap)
  prove every node in 1..nodes.size {
    if has_or_edge(model.spans, node) and node != gap { is_node_linked(nodes, after, gap, node) }
  } by {
    shape.look_at(model, node)
  }
}

// So is one step of `zip`.
proof fn sank(before: [Node], model: Shape, nodes: [Node], gap: Gap, taken: Gap) {
  (side, after) = (Int(model.at(gap).high == taken), model.rotated(taken))

  require model.is_tree(), model.is_heap_without(gap), has(model.spans, gap)
  require has(model.spans, taken), model.at(taken).parent == gap
  require size_of(model.spans, model.child(gap, 1 - side)) <= size_of(model.spans, taken)
  require holds(before, model.spans), is_linked_around(before, model, gap)
  require has_hung(nodes, before, model.at(gap).parent, model.side_of(gap), taken)

  claim after.is_tree() and after.is_heap_without(gap)
  claim holds(nodes, after.spans) and is_linked_around(nodes, after, gap)
  claim after.at(gap).parent == taken and after.side_of(gap) == 1 - side
  claim after.child(gap, side) == model.child(taken, 1 - side)
  claim after.child(gap, 1 - side) == model.child(gap, 1 - side)
  claim 0 <= after.width(gap) < model.width(gap)

  shape.rotation_keeps_tree(model, taken)
  shape.rotation_keeps_heap(model, gap, taken)
  shape.look_at(model, taken)
  shape.look_at(model, gap)
  shape.look_around(model, taken)
  prove every node in 1..nodes.size {
    if has_or_edge(model.spans, node) and node != gap { is_node_linked(nodes, after, gap, node) }
  }
}

proof fn has_cell(tree: FreeTree, address: Address) {
  require tree.is_indexed(), address < tree.sizes.size
  claim address >> tree.cell_bits < tree.by_cell.size
}

proof fn cell_is_used(tree: FreeTree, address: Address) {
  cell = cell_of(address, tree.cell_bits)

  require tree.is_indexed(), address < tree.sizes.size, tree.sizes[address] > 0

  claim cell == address >> tree.cell_bits and 0 <= cell < tree.starts.size
  claim tree.used_cells.has(cell) and tree.starts[cell] == address
  claim tree.by_size is not some(index) or index.added.get(cell) == tree.sizes[address]
}

proof fn cell_is_unused(tree: FreeTree, address: Address) {
  (cell, bits) = (cell_of(address, tree.cell_bits), tree.cell_bits)

  require tree.is_indexed(), address < tree.sizes.size, tree.is_clear_of(address, -1)

  claim cell == address >> bits and 0 <= cell < tree.starts.size and not tree.used_cells.has(cell)
  claim tree.by_size is not some(index) or index.added.get(cell) == 0
}

// The next cell that's used has the next block, since no later one shares this address's cell.
proof fn next_used_cell(tree: FreeTree, address: Address, found: Size?) {
  bits = tree.cell_bits

  require tree.is_valid(), address < tree.sizes.size
  require every at in address + 1..min(address + tree.spacing(), tree.sizes.size) {
    tree.sizes[at] == 0
  }

  require tree.used_cells.is_first_from((address >> bits) + 1, found)

  claim if found is some(cell) {
    cell < tree.by_cell.size and tree.is_first_above(tree.by_cell[cell], address)
  } else {
    tree.is_first_above(edge, address)
  }

  start = if found is some(cell) { found_in_cell(tree, cell) } else { tree.sizes.size }
  prove every at in address + 1..start { tree.sizes[at] == 0 } by { cell_is_used(tree, at) }
}

// Returns where the block in a used cell starts.
spec fn found_in_cell(tree: FreeTree, cell: Int) -> Int {
  require tree.is_valid(), 0 <= cell < 1 << 31, tree.used_cells.has(cell)
  claim cell < tree.by_cell.size and tree.has(tree.by_cell[cell])
  claim 0 <= result < tree.sizes.size
    and result == tree.starts[cell] == tree.below(tree.by_cell[cell])
  claim cell_of(result, tree.cell_bits) == cell

  tree.starts.get(cell) else 0
}

proof fn tightest_cell(tree: FreeTree, size: Length, found: Size?) {
  require tree.is_valid(), tree.by_size is some(index) and index.is_tightest(size, found)
  claim found is not none or tree.has_no_room(0, tree.sizes.size, size)
  claim if found is some(cell) {
    cell < tree.by_cell.size
      and tree.has(tree.by_cell[cell])
      and tree.size(tree.by_cell[cell]) >= size
      and tree.fits_or_edge(tree.by_cell[cell], size)
      and every at, other in tree.sizes {
        other < size
          or other > tree.size(tree.by_cell[cell])
          or (other == tree.size(tree.by_cell[cell]) and at >= tree.start(tree.by_cell[cell]))
      }
  }

  unfold are_indexed(tree.sizes, tree.starts, tree.used_cells, tree.cell_bits, tree.by_size)
}

proof fn room_to_insert(tree: FreeTree, address: Address, next: Gap) {
  (spans, gap) = (tree.model.spans, tree.first_unused)

  require tree.is_valid(), address < tree.sizes.size, tree.is_clear_of(address, -1)
  require tree.is_first_above(next, address), gap != empty

  claim tree.nodes.size == spans.size == tree.model.links.size and next < spans.size
  claim 2 <= gap < spans.size and not has(spans, gap) and tree.unused.size > 0
  claim start_of(spans, tree.previous(next)) < address
}

proof fn leaf_is_found(before: FreeTree, gap: Gap, block: Block, sizes: [Size], by_cell: [Gap]) {
  (bits, cell) = (before.cell_bits, cell_of(block.start, before.cell_bits))
  spans = before.model.with_span(gap, Span { start: block.start, size: block.size }).spans

  require is_found(before.model.spans, before.sizes, before.by_cell, bits)
  require 2 <= gap < spans.size, not has(before.model.spans, gap)
  require block.start < before.sizes.size,
    sizes == before.sizes.with_item_at(block.start, block.size)
  require 0 <= cell < before.by_cell.size, by_cell == before.by_cell.with_item_at(cell, gap)
  require every at in 0..sizes.size { before.sizes[at] == 0 or cell_of(at, bits) != cell }

  claim is_found(spans, sizes, by_cell, bits)
}

proof fn leaf_is_unlinked(
  before: [Node],
  model: Shape,
  nodes: [Node],
  gap: Gap,
  span: Span,
  parent: Gap,
  side: Side,
) {
  require model.is_tree(), is_linked(before, model), same_links(nodes, before)
  require 2 <= gap < model.links.size, not has(model.spans, gap)
  require parent < model.links.size, has_or_edge(model.spans, parent)
  claim is_linked_around(nodes, model.with_leaf(gap, span, parent, side), gap)
  claim model.with_leaf(gap, span, parent, side).side_of(gap) == side
}
