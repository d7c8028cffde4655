import random

fn FreeTree.blocks(self) -> List<Block> {
  var blocks = List<Block>()
  @each_block(block => blocks.push(block))
  blocks
}

// Checks the links and the heap order below a node, adds the subtree's blocks to a list from left
// to right, and returns its height.
fn FreeTree.walk(self, gap: Gap, parent: Gap, edit blocks: List<Block>) -> Int {
  if gap == empty { return 0 }
  node = @nodes[gap]
  expect node.parent == parent and node.size() <= @size(parent)
  left = @walk(node.children[lower], gap, edit blocks)
  blocks.push(@block(gap))
  1 + max(left, @walk(node.children[higher], gap, edit blocks))
}

// Checks that the tree holds every block in order, and returns its height.
fn FreeTree.height(self) -> Int {
  var blocks = List<Block>()
  height = @walk(@root(), edge, edit blocks)
  expect blocks == @blocks()
  height
}

fn FreeTree.found(self, gap: Gap) -> Block? {
  if gap == edge { none } else { @block(gap) }
}

fn FreeTree.at_or_after(self, address: Address) -> Gap {
  if address == 0 { @next(edge) } else { @after(address - 1) }
}

fn FreeTree.add(edit self, block: Block) { @insert(block, @at_or_after(block.start)) }

test "an empty tree finds nothing" {
  var tree = FreeTree(100, 1)
  expect tree.largest_size() == 0 and tree.blocks().is_empty() and tree.after(0) == edge
  expect tree.first(1) == edge and tree.last(1) == edge and tree.tightest(1) == edge
  expect tree.around(edge, 1) == (edge, edge)
}

test "every search agrees with a scan of a sorted list" (seed: u32, index_at: u8) {
  var rng = random.new(seed), sorted = List<Block>()
  stride = [1, 2, 30, 70][rng.below(4)]
  var tree = FreeTree(40 * stride, 1), scouts = Scouts()
  for step in 0..150 {
    block = Block { start: rng.below(40) * stride, size: rng.between(1, 8) }
    if sorted.find_where(other => other.start / stride == block.start / stride) is some(at) {
      gap = tree.at_or_after(block.start)
      moved = Block { start: block.start + rng.below(stride), size: block.size }
      if moved.size == sorted[at].size or rng.below(2) == 0 {
        tree.remove(gap)
        sorted.remove(at)
      } else {
        if moved.size > sorted[at].size { tree.grow(gap, moved) } else { tree.shrink(gap, moved) }
        sorted[at] = moved
      }
    } else {
      tree.add(block)
      sorted.insert(sorted.count(other => other.start < block.start), block)
    }

    tree.scout(edit scouts, rng.below(40 * stride))
    expect tree.blocks() == sorted and tree.height() <= sorted.size
    expect tree.largest_size() == (sorted.map(other => other.size).max() else 0)

    size = rng.between(1, 9)
    address = rng.below(40 * stride + 1)
    fitting = sorted.filter(other => other.size >= size)
    (before, after) = tree.around(tree.at_or_after(address), size)
    expect tree.found(before) == fitting.last_where(other => other.start < address)
    expect tree.found(after) == fitting.first_where(other => other.start >= address)
    expect tree.found(tree.first(size)) == fitting.first()
    expect tree.found(tree.last(size)) == fitting.last()

    if step < index_at % 150 { continue }  // The first search by size builds the index.
    tightest = tree.tightest(size)
    expect tree.found(tightest) == fitting.min_by(other => (other.size, other.start))
  }
}

test "evenly spaced blocks of one size don't form a chain" {
  stride = each(2, 64, 89)
  var tree = FreeTree(4096 * stride, 1)
  for index in 0..4096 { tree.add(Block { start: index * stride, size: 1 }) }
  expect tree.height() < 40
}

test "a crowded tree gets an index by size when it's first asked for the tightest fit" {
  var tree = FreeTree(100_000, 1)
  for index in 0..4096 { tree.add(Block { start: index * 10, size: 9 - index % 3 }) }
  expect tree.by_size is none

  tightest = tree.tightest(5)
  expect tree.block(tightest) == Block { start: 20, size: 7 } and tree.by_size is not none

  tree.add(Block { start: 99_999, size: 4 })
  expect tree.tightest(5) == tightest
}

test "a removed block's node is used again" {
  var tree = FreeTree(100, 1)
  for start in 0..100 {
    tree.add(Block { start, size: 1 })
    tree.remove(tree.first(1))
  }

  expect tree.nodes.size == 3  // Two of them are `empty` and `edge`.
}
