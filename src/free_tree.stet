// The free blocks, in a Cartesian tree: a search tree by address that's also a heap by size.
//
// No block is larger than its parent, so a search for room stops at the first node that's too
// small, and skips all that's below it. The tree knows nothing of the circle or of merging blocks,
// which are the allocator's business.
import sorted { SortedSet }
import splitmix
import ./ring { Address, Block, Length }

// A position in `FreeTree.nodes`.
type NodeId = u32

// Node 0 stands for every empty subtree. Its size and rank are 0, so it ends each descent with no
// separate test. It also holds the link to the root, which makes that link like any other.
const empty: NodeId = 0

const lower = 0
const higher = 1

type Side = Int where lower <= it <= higher
data Node { start: u32, size: u32, tie_break: u32, children: [NodeId; 2] }

// The place in a node where one of its subtrees hangs.
data Link { owner: NodeId, side: Side }

const root_link = Link { owner: empty, side: higher }

// A search for the tightest fit may visit every block that's large enough. With more blocks than
// this, it's cheaper to keep an index by size as well.
const most_blocks_to_walk = 4096

pub type FreeTree {
  nodes: List<Node>,
  unused: List<NodeId>,
  by_size: SortedSet<(Length, Address)>? = none,
}

pub fn FreeTree.new() -> FreeTree {
  FreeTree { nodes: [Node { start: 0, size: 0, tie_break: 0, children: [empty; 2] }], unused: [] }
}

// A soup of clones leaves thousands of blocks of one size, which could form a chain. Breaking their
// ties by a hash of the address keeps them about as shallow as a random search tree.
fn Node.of(block: Block) -> Node {
  Node {
    start: u32(block.start),
    size: u32(block.size),
    tie_break: u32.wrap(splitmix.mix(u64(block.start))),
    children: [empty; 2],
  }
}

fn Node.rank(self) -> u64 { (u64(@size) << 32) | u64(@tie_break) }
fn Node.block(self) -> Block { Block { start: Int(@start), size: Int(@size) } }
fn Node.side_of(self, address: Int) -> Side { Int(address > @start) }

fn FreeTree.follow(self, link: Link) -> NodeId { @nodes[link.owner].children[link.side] }
fn FreeTree.hang(edit self, link: Link, id: NodeId) { @nodes[link.owner].children[link.side] = id }

fn FreeTree.block_at(self, id: NodeId) -> Block? {
  if id == empty { none } else { @nodes[id].block() }
}

// Adds a block. None in the tree may have the same start.
pub fn FreeTree.insert(edit self, block: Block) {
  node = Node.of(block)
  id = @store(node)
  if edit @by_size is some(index) { _ = index.add((block.size, block.start)) }

  var link = root_link, below = @follow(link)
  while @nodes[below].rank() > node.rank() {
    link = Link { owner: below, side: @nodes[below].side_of(block.start) }
    below = @follow(link)
  }

  @hang(link, id)

  // The subtree that hung here is split by address, and its halves become the node's children.
  var open = [Link { owner: id, side: lower }, Link { owner: id, side: higher }]
  while below != empty {
    side = @nodes[below].side_of(block.start)
    half = 1 - side
    @hang(open[half], below)
    open[half] = Link { owner: below, side }
    below = @follow(open[half])
  }

  @hang(open[lower], empty)
  @hang(open[higher], empty)
}

fn FreeTree.store(edit self, node: Node) -> NodeId {
  if @unused.pop() is some(id) {
    @nodes[id] = node
    return id
  }

  @nodes.push(node)
  u32(@nodes.size - 1)
}

// Removes a block, which has to be in the tree.
pub fn FreeTree.remove(edit self, block: Block) {
  var link = root_link, id = @follow(link)
  while id != empty and @nodes[id].start != block.start {
    link = Link { owner: id, side: @nodes[id].side_of(block.start) }
    id = @follow(link)
  }

  if @nodes[id].size != block.size { panic("only a free block can leave the free tree") }
  if edit @by_size is some(index) { _ = index.remove((block.size, block.start)) }

  // Its two subtrees are zipped together along their facing edges, larger blocks first.
  var heads = copy @nodes[id].children
  while heads[lower] != empty and heads[higher] != empty {
    half = Int(@nodes[heads[higher]].rank() > @nodes[heads[lower]].rank())
    @hang(link, heads[half])
    link = Link { owner: heads[half], side: 1 - half }
    heads[half] = @follow(link)
  }

  @hang(link, if heads[lower] == empty { heads[higher] } else { heads[lower] })
  @unused.push(id)
}

// Returns the size of the largest block, or 0 if there's none.
pub fn FreeTree.largest_size(self) -> Size { Int(@nodes[@follow(root_link)].size) }

// Among blocks of at least `size` bytes, returns the last that starts below `address` and the first
// that starts at or above it. The address may lie outside the memory.
pub fn FreeTree.around(self, address: Int, size: Length) -> (Block?, Block?) {
  var closest = [empty; 2], id = @follow(root_link)
  while @nodes[id].size >= size {
    side = @nodes[id].side_of(address)
    closest[1 - side] = id
    id = @nodes[id].children[side]
  }

  (@block_at(closest[lower]), @block_at(closest[higher]))
}

// Returns the block of at least `size` bytes that has the lowest start.
pub fn FreeTree.first(self, size: Length) -> Block? { @around(0, size).1 }

// Returns the block of at least `size` bytes that has the highest start.
pub fn FreeTree.last(self, size: Length) -> Block? { @around(ring.max_size, size).0 }

// Returns the smallest block of at least `size` bytes, and of several, the first.
pub fn FreeTree.tightest(edit self, size: Length) -> Block? {
  if @by_size is none and @block_count() > most_blocks_to_walk { @index_by_size() }
  index = @by_size else return @walk_to_tightest(size)
  (found_size, start) = try index.iter().at_least((size, 0)).first()
  Block { start, size: found_size }
}

fn FreeTree.block_count(self) -> Int { @nodes.size - 1 - @unused.size }

fn FreeTree.index_by_size(edit self) {
  @by_size = SortedSet.of(@blocks().map(block => (block.size, block.start)))
}

fn FreeTree.walk_to_tightest(self, size: Length) -> Block? {
  var best: Block? = none
  @visit(size, block => {
    if best is some(so_far) and so_far.size <= block.size { return true }
    best = block
    block.size > size  // Nothing beats an exact fit.
  })

  best
}

// Returns every block, in order of address.
pub fn FreeTree.blocks(self) -> List<Block> {
  var blocks = List<Block>()
  @visit(1, block => {
    blocks.push(block)
    true
  })

  blocks
}

// Passes on the blocks of at least `size` bytes in order of address, while `wants_more` says so.
fn FreeTree.visit(self, size: Length, wants_more: fn(Block) -> Bool) {
  var waiting = List<NodeId>(), id = @follow(root_link)
  loop {
    while @nodes[id].size >= size {
      waiting.push(id)
      id = @nodes[id].children[lower]
    }

    next = waiting.pop() else return
    if not wants_more(@nodes[next].block()) { return }
    id = @nodes[next].children[higher]
  }
}
