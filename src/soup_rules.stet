// The terms of the soup's claims, and the proof that creatures never overlap.
part of soup

// How many creatures have ever lived.
spec fn Totals.arrivals(self) -> Int { 1 + @planted + @births }

// Each of these took an instruction.
spec fn Totals.requests(self) -> Int { @births + @placements }

spec fn all_suit(living: [Resident], world: World) -> Bool {
  every resident in living { resident.creature.suits(world) }
}

spec fn bytes_of(creature: Creature) -> Int {
  creature.body().size + (creature.child()?.size else 0)
}

proof fn each_has_a_byte(living: [Resident]) {
  claim living.size <= living.sum(resident => bytes_of(resident.creature))
}

spec fn is_held(creature: Creature, held: [Size]) -> Bool {
  held.get(creature.body().start) == creature.body().size
    and (creature.child() is not some(child)
      or (held.get(child.start) == child.size and child.start != creature.body().start))
}

spec fn has_block_at(creature: Creature, start: Int) -> Bool {
  creature.body().start == start or (creature.child() is some(child) and child.start == start)
}

spec fn share_no_block(a: Creature, b: Creature) -> Bool {
  not has_block_at(a, b.body().start)
    and (b.child() is not some(child) or not has_block_at(a, child.start))
}

spec fn all_held(living: [Resident], held: [Size]) -> Bool {
  opaque

  (every resident in living { is_held(resident.creature, held) }) and every i, a in living {
    every j, b in living { i == j or share_no_block(a.creature, b.creature) }
  }
}

spec fn Soup.is_in(self, block: Block?, address: Int) -> Bool {
  block is some(held) and @world.memory.ring.covers(held, address)
}

// No byte is in two creatures, or in both a body and an unborn child, or in free space and either.
pub proof fn creatures_never_overlap(soup: Soup, i: Int, j: Int, address: Address) {
  (living, blocks) = (soup.roster.living(), soup.allocator.layout())

  require 0 <= i < living.size, 0 <= j < living.size, address < soup.world.memory.ring.size

  claim not (soup.is_in(living[i].creature.body(), address)
    and soup.is_in(living[j].creature.child(), address))
  claim i == j
    or not (soup.is_in(living[i].creature.body(), address)
      and soup.is_in(living[j].creature.body(), address))
  claim i == j
    or not (soup.is_in(living[i].creature.child(), address)
      and soup.is_in(living[j].creature.child(), address))
  claim every gap in 0..blocks.size() {
    if blocks.free[gap] > 0 and blocks.covers(gap, address) {
      not soup.is_in(living[i].creature.body(), address)
        and not soup.is_in(living[i].creature.child(), address)
    }
  } by {
    layout.apart(blocks, soup.allocator.smallest, gap, living[i].creature.body().start)
    if living[i].creature.child() is some(child) {
      layout.apart(blocks, soup.allocator.smallest, gap, child.start)
    }
  }

  unfold all_held(living, soup.allocator.held)
  (a, b) = (living[i].creature, living[j].creature)
  prove is_held(a, soup.allocator.held) and is_held(b, soup.allocator.held)
  prove i == j or share_no_block(a, b)
  layout.apart(blocks, soup.allocator.smallest, a.body().start, b.body().start)
  if b.child() is some(other) {
    layout.apart(blocks, soup.allocator.smallest, a.body().start, other.start)
    if a.child() is some(child) {
      layout.apart(blocks, soup.allocator.smallest, child.start, other.start)
    }
  }
}

// Whether every living creature's body has the bytes that it had before.
spec fn Soup.keeps_bodies(self, before: Memory) -> Bool {
  @world.memory.ring == before.ring and every resident in @roster.living() {
    every at in 0..before.ring.size {
      not before.ring.covers(resident.creature.body(), at)
        or @world.memory.bytes[at] == before.bytes[at]
    }
  }
}

spec fn Soup.has_wiped(self, dead: Creature) -> Bool {
  every at, byte in @world.memory.bytes {
    if @is_in(dead.body(), at) or @is_in(dead.child(), at) { byte == 0 }
  }
}
