import random

// Checks the heap order below a node, and returns the subtree's height.
fn FreeTree.checked_height(self, id: NodeId) -> Int {
  if id == empty { return 0 }
  node = @nodes[id]
  expect node.children.all(child => @nodes[child].size <= node.size)
  1 + max(@checked_height(node.children[lower]), @checked_height(node.children[higher]))
}

fn FreeTree.height(self) -> Int { @checked_height(@follow(root_link)) }

test "an empty tree finds nothing" {
  var tree = FreeTree()
  expect tree.largest_size() == 0 and tree.blocks().is_empty()
  expect tree.first(1) is none and tree.last(1) is none and tree.tightest(1) is none
}

test "every search agrees with a scan of a sorted list" (seed: u32, index_at: u8) {
  var rng = random.new(seed), tree = FreeTree(), sorted = List<Block>()
  for step in 0..150 {
    if step == index_at { tree.index_by_size() }
    start = rng.below(40)
    if sorted.find_where(block => block.start == start) is some(at) {
      tree.remove(sorted.remove(at))
    } else {
      block = Block { start, size: rng.between(1, 8) }
      tree.insert(block)
      sorted.insert(sorted.count(other => other.start < start), block)
    }

    expect tree.blocks() == sorted and tree.height() <= sorted.size
    expect tree.largest_size() == (sorted.map(block => block.size).max() else 0)

    size = rng.between(1, 9)
    address = rng.below(41)
    fitting = sorted.filter(block => block.size >= size)
    (before, after) = tree.around(address, size)
    expect before == fitting.last_where(block => block.start < address)
    expect after == fitting.first_where(block => block.start >= address)
    expect tree.first(size) == fitting.first() and tree.last(size) == fitting.last()
    expect tree.tightest(size) == fitting.min_by(block => (block.size, block.start))
  }
}

test "evenly spaced blocks of one size don't form a chain" {
  stride = each(2, 64, 89)
  var tree = FreeTree()
  for index in 0..4096 { tree.insert(Block { start: index * stride, size: 1 }) }
  expect tree.height() < 40
}

test "a crowded tree gets an index by size, and gives the same answer" {
  var tree = FreeTree()
  for index in 0..most_blocks_to_walk {
    tree.insert(Block { start: index * 10, size: 9 - index % 3 })
  }

  expect tree.tightest(5) == Block { start: 20, size: 7 } and tree.by_size is none

  tree.insert(Block { start: 99_999, size: 4 })
  expect tree.tightest(5) == Block { start: 20, size: 7 } and tree.by_size is not none
}

test "a removed block's node is used again" {
  var tree = FreeTree()
  for start in 0..100 {
    tree.insert(Block { start, size: 1 })
    tree.remove(Block { start, size: 1 })
  }

  expect tree.nodes.size == 2
}
