// Brings the free tree's nodes into the cache before they're needed. It never changes an answer.
//
// A climb waits for one node after another, and in a large soup each wait takes longer than a whole
// turn. But it's known well ahead who will die or ask for room, so scouts make those climbs early.
part of free_tree

const climbs = 6

// Climbs that are under way, newest first. A node may have left the tree since, which does no harm.
pub type Scouts { cell: u32 = 0, beside: Gap = edge, climbing: [Gap; climbs] = [edge; climbs] }

pub fn Scouts.new() -> Scouts { Scouts {} }

// Begins a climb at an address, and takes one step of each earlier one. Each step reads what the
// step before it prefetched, so none of them waits.
pub inline fn FreeTree.scout(self, edit scouts: Scouts, address: Address) {
  @nodes.prefetch(@nodes[scouts.climbing[climbs - 1]].parent)
  for at in reverse 1..climbs {
    scouts.climbing[at] = @nodes[scouts.climbing[at - 1]].parent
    @nodes.prefetch(scouts.climbing[at])
  }

  beside = @nodes[scouts.beside]
  previous = beside.neighbours[lower]
  scouts.climbing[0] = if beside.children[lower] == empty { beside.parent } else { previous }
  @nodes.prefetch(beside.parent)
  @nodes.prefetch(previous)

  scouts.beside = @by_cell.get(scouts.cell) else edge
  @nodes.prefetch(scouts.beside)

  cell = (address >> @cell_bits) + 1
  scouts.cell = u32(cell + @used_cells.window(cell).trailing_zeros())
  @by_cell.prefetch(scouts.cell)
}
