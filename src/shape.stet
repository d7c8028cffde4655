// A search tree in the abstract, for the free tree's proofs.
//
// The free tree leaves some links unwritten while a node moves up or down. Its shape never does:
// it changes a whole rotation at a time. Nodes are numbered as they are in free_tree.stet.

const empty = 0
const edge = 1
const lower = 0
const higher = 1

// This is above every address and size.
const beyond = 1 << 31

// A node's block. An unused node has a size of 0.
pub spec data Span { start: Int, size: Int }

// A node's subtree has just the blocks between two of its ancestors, `floor` and `ceiling`.
pub spec data Links { parent: Int, low: Int, high: Int, floor: Int, ceiling: Int }

pub spec data Shape { spans: List<Span>, links: List<Links> }

pub spec fn has(spans: [Span], node: Int) -> Bool {
  2 <= node < spans.size and spans[node].size > 0
}

pub spec fn has_or_edge(spans: [Span], node: Int) -> Bool { node == edge or has(spans, node) }

// The edge is larger than every block. It starts below them all, and is above them all as a limit.
pub spec fn size_of(spans: [Span], node: Int) -> Int {
  if 2 <= node < spans.size { spans[node].size } else if node == edge { beyond } else { 0 }
}

pub spec fn start_of(spans: [Span], node: Int) -> Int {
  if 2 <= node < spans.size { spans[node].start } else { -1 }
}

pub spec fn limit_of(spans: [Span], node: Int) -> Int {
  if 2 <= node < spans.size { spans[node].start } else { beyond }
}

// Whether every block between two nodes has fewer than `size` bytes.
pub spec fn are_smaller(spans: [Span], floor: Int, ceiling: Int, size: Int) -> Bool {
  every node in 2..spans.size {
    spans[node].size < size
      or not (start_of(spans, floor) < spans[node].start < limit_of(spans, ceiling))
  }
}

spec fn starts_all_differ(spans: [Span]) -> Bool {
  opaque

  every a in 2..spans.size {
    every b in 2..spans.size {
      a == b or not (has(spans, a) and has(spans, b)) or spans[a].start != spans[b].start
    }
  }
}

pub spec fn Shape.at(self, node: Int) -> Links {
  @links.get(node) else Links { parent: edge, low: empty, high: empty, floor: edge, ceiling: edge }
}

pub spec fn Shape.child(self, node: Int, side: Int) -> Int {
  if side == lower { @at(node).low } else { @at(node).high }
}

pub spec fn Shape.side_of(self, node: Int) -> Int { Int(@at(@at(node).parent).high == node) }

pub spec fn Shape.bound(self, node: Int, side: Int) -> Int {
  if side == lower { @at(node).floor } else { @at(node).ceiling }
}

// These return the nodes between which one of a node's subtrees lies.
pub spec fn Shape.floor_under(self, node: Int, side: Int) -> Int {
  if side == lower { @at(node).floor } else { node }
}

pub spec fn Shape.ceiling_under(self, node: Int, side: Int) -> Int {
  if side == lower { node } else { @at(node).ceiling }
}

// How many addresses a node's subtree spans, which is less at each level down.
pub spec fn Shape.width(self, node: Int) -> Int {
  limit_of(@spans, @at(node).ceiling) - start_of(@spans, @at(node).floor)
}

pub spec fn Shape.is_hung(self, node: Int, side: Int) -> Bool {
  child = @child(node, side)
  (floor, ceiling) = (@floor_under(node, side), @ceiling_under(node, side))
  if child == empty { return are_smaller(@spans, floor, ceiling, 1) }

  links = @at(child)
  has(@spans, child) and links.parent == node and links.floor == floor and links.ceiling == ceiling
}

pub spec fn Shape.is_in_place(self, node: Int) -> Bool {
  links = @at(node)
  has_or_edge(@spans, links.floor)
    and has_or_edge(@spans, links.ceiling)
    and start_of(@spans, links.floor) < start_of(@spans, node) < limit_of(@spans, links.ceiling)
    and 0 <= start_of(@spans, node) < beyond
    and size_of(@spans, node) < beyond
    and has_or_edge(@spans, links.parent)
    and @child(links.parent, @side_of(node)) == node
    and @is_hung(node, lower)
    and @is_hung(node, higher)
}

pub spec fn Shape.is_tree(self) -> Bool {
  opaque

  @spans.size >= 2
    and @links.size == @spans.size
    and @at(edge)
      == Links { parent: edge, low: empty, high: @at(edge).high, floor: edge, ceiling: edge }
    and @is_hung(edge, higher)
    and starts_all_differ(@spans)
    and every node in 2..@spans.size {
      if has(@spans, node) { @is_in_place(node) }
    }
}

// Whether no block is larger than its parent, if one that's moving is left out.
pub spec fn Shape.is_heap_without(self, moving: Int) -> Bool {
  opaque

  every node in 2..@spans.size {
    if has(@spans, node) and node != moving {
      parent = if @at(node).parent == moving { @at(moving).parent } else { @at(node).parent }
      @spans[node].size <= size_of(@spans, parent)
    }
  }
}

pub spec fn Shape.is_heap(self) -> Bool { @is_heap_without(empty) }

pub spec fn no_blocks() -> Shape {
  claim result.is_tree() and result.is_heap()

  links = Links { parent: edge, low: empty, high: empty, floor: edge, ceiling: edge }
  Shape { spans: [Span { start: 0, size: 0 }, Span { start: 0, size: 0 }], links: [links, links] }
}

// What's known of a node in a tree, or of the edge.
pub proof fn look_at(shape: Shape, node: Int) {
  require shape.is_tree(), has_or_edge(shape.spans, node)
  claim shape.links.size == shape.spans.size >= 2 and shape.is_hung(node, higher)
  claim starts_all_differ(shape.spans) and (node == edge or shape.is_in_place(node))
  claim shape.at(edge).low == empty and shape.at(edge).parent == edge
  claim shape.at(edge).floor == edge and shape.at(edge).ceiling == edge
  claim if node != edge {
    parent = shape.at(node).parent
    shape.at(node).floor == shape.floor_under(parent, shape.side_of(node))
      and shape.at(node).ceiling == shape.ceiling_under(parent, shape.side_of(node))
      and shape.child(parent, 1 - shape.side_of(node)) != node
  }
}

pub proof fn below_parent(shape: Shape, node: Int, moving: Int) {
  require shape.is_tree(), shape.is_heap_without(moving), has(shape.spans, node), node != moving
  claim size_of(shape.spans, node) <= size_of(
    shape.spans,
    if shape.at(node).parent == moving { shape.at(moving).parent } else { shape.at(node).parent },
  )
}

spec fn Shape.is_under(self, node: Int, top: Int) -> Bool {
  has(@spans, node)
    and start_of(@spans, @at(top).floor) < @spans[node].start < limit_of(@spans, @at(top).ceiling)
}

// Every block between a node's floor and ceiling is in its subtree, with all that follows from
// that.
proof fn descend(shape: Shape, top: Int, node: Int) {
  spans = shape.spans

  require shape.is_tree(), has(spans, top), shape.is_under(node, top)
  decreases limit_of(spans, shape.at(top).ceiling) - start_of(spans, shape.at(top).floor)

  claim if shape.is_heap() { spans[node].size <= spans[top].size }
  claim limit_of(spans, shape.at(node).ceiling) <= limit_of(spans, shape.at(top).ceiling)
  claim shape.at(node).floor == shape.at(top).floor or shape.at(shape.at(node).floor).high != empty
  claim shape.at(node).ceiling == shape.at(top).ceiling
    or shape.at(shape.at(node).ceiling).low != empty

  look_at(shape, top)
  if spans[node].start != spans[top].start {
    child = shape.child(top, Int(spans[node].start > spans[top].start))
    descend(shape, child, node)
  }
}

// A node's floor and ceiling are among its ancestors, so neither is smaller than it.
pub proof fn bound_is_no_smaller(shape: Shape, node: Int, side: Int) {
  require shape.is_tree(), shape.is_heap(), has_or_edge(shape.spans, node)
  decreases shape.width(edge) - shape.width(node) + Int(node != edge)
  claim size_of(shape.spans, shape.bound(node, side)) >= size_of(shape.spans, node)

  if node != edge { bound_is_no_smaller(shape, shape.at(node).parent, side) }
}

// A search can skip a subtree whose top is too small.
pub proof fn skip_subtree(shape: Shape, node: Int, side: Int, size: Int) {
  spans = shape.spans

  require shape.is_tree(), shape.is_heap(), has_or_edge(spans, node), 1 <= size
  require side == higher or (side == lower and node != edge)
  require size_of(spans, shape.child(node, side)) < size

  claim are_smaller(spans, shape.floor_under(node, side), shape.ceiling_under(node, side), size)

  child = shape.child(node, side)
  if child != empty {
    prove every other in 2..spans.size {
      if shape.is_under(other, child) { spans[other].size < size }
    } by {
      descend(shape, child, other)
    }
  }
}

// Between two neighbours in order of address, one has an empty subtree that faces the other.
pub proof fn space_between(shape: Shape, previous: Int, next: Int) {
  spans = shape.spans

  require shape.is_tree(), has_or_edge(spans, previous), has_or_edge(spans, next)
  require start_of(spans, previous) < limit_of(spans, next), are_smaller(spans, previous, next, 1)

  claim if next == edge or shape.at(next).low != empty {
    shape.at(previous).high == empty
      and limit_of(spans, shape.at(previous).ceiling) >= limit_of(spans, next)
  } else {
    start_of(spans, shape.at(next).floor) <= start_of(spans, previous)
  }

  look_at(shape, previous)
  look_at(shape, next)
  top = shape.child(next, Int(next == edge))
  if top != empty { descend(shape, top, previous) }
}

spec fn Links.with_child(self, side: Int, child: Int) -> Links {
  if side == lower { Links { ..self, low: child } } else { Links { ..self, high: child } }
}

// Returns a node's links once `rising` has taken its parent's place.
pub spec fn Shape.after_rotation(self, rising: Int, node: Int) -> Links {
  (passed, side) = (@at(rising).parent, @side_of(rising))
  (links, above) = (@at(node), @at(passed))
  inner = @child(rising, 1 - side)
  if node == rising {
    Links { ..links, parent: above.parent, floor: above.floor, ceiling: above.ceiling }.with_child(
      1 - side,
      passed,
    )
  } else if node == passed and side == lower {
    Links { ..links, parent: rising, low: inner, floor: rising }
  } else if node == passed {
    Links { ..links, parent: rising, high: inner, ceiling: rising }
  } else if node == above.parent {
    links.with_child(@side_of(passed), rising)
  } else if node == inner {
    Links { ..links, parent: passed }
  } else {
    links
  }
}

pub spec fn Shape.rotated(self, rising: Int) -> Shape {
  opaque

  claim result.spans == @spans and result.links.size == @links.size
  claim every node in 0..@links.size { result.links[node] == @after_rotation(rising, node) }

  Shape { ..self, links: range_list(0, @links.size).map(node => @after_rotation(rising, node)) }
}

// The nodes that a rotation changes are all different.
pub proof fn look_around(shape: Shape, node: Int) {
  parent = shape.at(node).parent
  above = shape.at(parent).parent

  require shape.is_tree(), has(shape.spans, node)

  claim has_or_edge(shape.spans, parent) and has_or_edge(shape.spans, above)
  claim node != parent and node != above and (parent == edge or parent != above)
  claim shape.at(node).low != parent and shape.at(node).low != above and shape.at(node).low != node
  claim shape.at(node).high != parent
    and shape.at(node).high != above
    and shape.at(node).high != node
}

pub proof fn rotation_keeps_tree(shape: Shape, rising: Int) {
  require shape.is_tree(), has(shape.spans, rising), shape.at(rising).parent != edge
  claim shape.rotated(rising).is_tree()

  (after, passed) = (shape.rotated(rising), shape.at(rising).parent)
  above = shape.at(passed).parent
  look_around(shape, rising)
  look_at(shape, rising)
  look_at(shape, passed)
  look_at(shape, above)
  look_at(shape, edge)
  prove after.is_in_place(rising)
  prove after.is_in_place(passed)
  prove after.is_hung(edge, higher)
  prove every node in 2..shape.spans.size {
    if has(shape.spans, node) and node != rising and node != passed { after.is_in_place(node) }
  } by {
    look_at(shape, node)
    prove after.is_hung(node, lower)
    prove after.is_hung(node, higher)
  }
}

// The node that's moving goes up past its parent, or down past its larger child.
pub proof fn rotation_keeps_heap(shape: Shape, moving: Int, rising: Int) {
  spans = shape.spans

  require shape.is_tree(), has(spans, rising), shape.at(rising).parent != edge
  require shape.is_heap_without(moving)
  require rising == moving
    or (shape.at(rising).parent == moving
      and size_of(spans, shape.child(moving, 1 - shape.side_of(rising))) <= spans[rising].size)

  claim shape.rotated(rising).is_heap_without(moving)

  (after, passed) = (shape.rotated(rising), shape.at(rising).parent)
  look_around(shape, rising)
  look_at(shape, rising)
  look_at(shape, passed)
  prove every node in 2..spans.size {
    if has(spans, node) and node != moving {
      parent = if after.at(node).parent == moving {
        after.at(moving).parent
      } else {
        after.at(node).parent
      }

      spans[node].size <= size_of(spans, parent)
    }
  }
}

// Whether a node is no smaller than its children.
pub spec fn Shape.tops(self, node: Int) -> Bool {
  max(size_of(@spans, @at(node).low), size_of(@spans, @at(node).high)) <= size_of(@spans, node)
}

// Whether a node is no larger than its parent.
pub spec fn Shape.yields(self, node: Int) -> Bool {
  size_of(@spans, node) <= size_of(@spans, @at(node).parent)
}

pub proof fn heap_around(shape: Shape, node: Int) {
  require shape.is_tree(), has(shape.spans, node)
  claim shape.is_heap() == (shape.is_heap_without(node) and shape.tops(node) and shape.yields(node))
}

pub spec fn Shape.with_span(self, node: Int, span: Span) -> Shape {
  if 0 <= node < @spans.size {
    Shape { ..self, spans: @spans.with_item_at(node, span) }
  } else {
    self
  }
}

// A block can change if it passes no other.
pub proof fn span_changed(shape: Shape, node: Int, span: Span) {
  spans = shape.spans

  require shape.is_tree(), shape.is_heap_without(node), has(spans, node)
  require 0 <= span.start < beyond, 0 < span.size < beyond
  require every other in 2..spans.size {
    other == node
      or not has(spans, other)
      or not (min(span.start, spans[node].start)
        <= spans[other].start
        <= max(span.start, spans[node].start))
  }

  claim shape.with_span(node, span).is_tree() and shape.with_span(node, span).is_heap_without(node)

  after = shape.with_span(node, span)
  look_at(shape, node)
  look_at(shape, edge)
  look_around(shape, node)
  prove every other in 2..spans.size {
    if has(spans, other) { after.is_in_place(other) }
  } by {
    look_at(shape, other)
    prove after.is_hung(other, lower)
    prove after.is_hung(other, higher)
  }
}

pub spec fn Shape.with_unused_node(self) -> Shape {
  Shape { spans: @spans + [Span { start: 0, size: 0 }], links: @links + [@at(empty)] }
}

pub proof fn unused_node_added(shape: Shape) {
  require shape.is_tree(), shape.is_heap()
  claim shape.with_unused_node().is_tree() and shape.with_unused_node().is_heap()

  after = shape.with_unused_node()
  prove every node in 2..shape.spans.size {
    if has(shape.spans, node) { after.is_in_place(node) and after.yields(node) }
  } by {
    look_at(shape, node)
  }
}

pub spec fn Shape.with_leaf(self, leaf: Int, span: Span, parent: Int, side: Int) -> Shape {
  require 0 <= leaf < @links.size, 0 <= parent < @links.size

  (floor, ceiling) = (@floor_under(parent, side), @ceiling_under(parent, side))
  Shape {
    spans: @with_span(leaf, span).spans,
    links: @links
      .with_item_at(parent, @at(parent).with_child(side, leaf))
      .with_item_at(leaf, Links { parent, low: empty, high: empty, floor, ceiling }),
  }
}

pub proof fn leaf_added(shape: Shape, leaf: Int, span: Span, parent: Int, side: Int) {
  spans = shape.spans

  require shape.is_tree(), shape.is_heap(), shape.links.size == spans.size >= 2
  require 2 <= leaf < spans.size, not has(spans, leaf), 0 < span.size < beyond
  require has_or_edge(spans, parent), shape.child(parent, side) == empty
  require side == higher or (side == lower and parent != edge)
  require start_of(spans, shape.floor_under(parent, side)) < span.start
  require span.start < limit_of(spans, shape.ceiling_under(parent, side))

  claim shape.with_leaf(leaf, span, parent, side).is_tree()
  claim shape.with_leaf(leaf, span, parent, side).is_heap_without(leaf)

  after = shape.with_leaf(leaf, span, parent, side)
  (floor, ceiling) = (shape.floor_under(parent, side), shape.ceiling_under(parent, side))
  look_at(shape, parent)
  look_at(shape, edge)
  look_at(shape, floor)
  look_at(shape, ceiling)
  prove after.is_in_place(leaf)
  prove every node in 2..spans.size {
    if has(spans, node) { after.is_in_place(node) and after.yields(node) }
  } by {
    look_at(shape, node)
    below_parent(shape, node, empty)
    one_space(shape, parent, side, node, span.start)
    prove after.is_hung(node, lower)
    prove after.is_hung(node, higher)
  }

  prove after.is_hung(edge, higher)
}

spec fn Shape.is_space_for(self, node: Int, side: Int, address: Int) -> Bool {
  @child(node, side) == empty
    and start_of(@spans, @floor_under(node, side))
      < address
      < limit_of(@spans, @ceiling_under(node, side))
}

// Only one empty subtree has room for an address.
proof fn one_space(shape: Shape, parent: Int, side: Int, other: Int, address: Int) {
  require shape.is_tree(), has_or_edge(shape.spans, parent), has(shape.spans, other)
  require side == higher or (side == lower and parent != edge)
  require shape.is_space_for(parent, side, address)
  claim other == parent
    or not (shape.is_space_for(other, lower, address) or shape.is_space_for(other, higher, address))

  look_at(shape, other)
  bounds_face_it(shape, other)
}

// A node's floor and ceiling each have a subtree on its side.
proof fn bounds_face_it(shape: Shape, node: Int) {
  require shape.is_tree(), has(shape.spans, node)
  claim shape.at(shape.at(node).floor).high != empty
  claim shape.at(node).ceiling == edge or shape.at(shape.at(node).ceiling).low != empty

  descend(shape, shape.at(edge).high, node)
}

// Returns a node's links once `gone`, which has one child at most, has been taken out.
pub spec fn Shape.after_removal(self, gone: Int, node: Int) -> Links {
  (links, was) = (@at(node), @at(gone))
  heir = was.low + was.high
  Links {
    parent: if links.parent == gone { was.parent } else { links.parent },
    low: if links.low == gone { heir } else { links.low },
    high: if links.high == gone { heir } else { links.high },
    floor: if links.floor == gone { was.floor } else { links.floor },
    ceiling: if links.ceiling == gone { was.ceiling } else { links.ceiling },
  }
}

pub spec fn Shape.without(self, gone: Int) -> Shape {
  opaque

  claim result.spans == @with_span(gone, Span { start: 0, size: 0 }).spans
  claim result.links.size == @links.size
  claim every node in 0..@links.size { result.links[node] == @after_removal(gone, node) }

  Shape {
    spans: @with_span(gone, Span { start: 0, size: 0 }).spans,
    links: range_list(0, @links.size).map(node => @after_removal(gone, node)),
  }
}

pub proof fn node_removed(shape: Shape, gone: Int) {
  spans = shape.spans

  require shape.is_tree(), shape.is_heap_without(gone), has(spans, gone)
  require shape.at(gone).low == empty or shape.at(gone).high == empty

  claim shape.without(gone).is_tree() and shape.without(gone).is_heap()

  after = shape.without(gone)
  look_at(shape, gone)
  look_at(shape, edge)
  look_around(shape, gone)
  prove every node in 2..spans.size {
    if has(spans, node) and node != gone { spans[node].start != spans[gone].start }
  }

  prove every node in 2..spans.size {
    if has(spans, node) and node != gone { after.is_in_place(node) and after.yields(node) }
  } by {
    look_at(shape, node)
    below_parent(shape, node, gone)
    bounds_face_it(shape, node)
    prove after.is_hung(node, lower)
    prove after.is_hung(node, higher)
  }
}
