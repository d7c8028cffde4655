// One run: creatures take turns, are given room for their children, and die as memory fills.
part soup_rules, soup_start

import ./allocator { Allocator, Policy }
import ./bit_tree { BitTree }
import ./copy_loop { CopyLoops }
import ./creature { Creature, Request, World }
import ./free_tree { FreeTree }
import ./history
import ./instruction { Register }
import ./layout
import ./memory { Memory }
import ./mutation { Mutator }
import ./planting { Plant }
import ./prefetcher { Prefetcher }
import ./ring { Address, Block, Length, Ring }
import ./roster { Resident, Roster, turn_holder_changed, turn_is_among_living }
import ./soup_settings { Settings, capacity }

// Every creature gets the same number of instructions in a turn, so a quick copier breeds sooner.
const turn_length = 24

// What has happened since the run began.
pub data Totals {
  executed: Size = 0,
  borrowed: Int = 0,  // instructions outside the body of the creature that ran them
  births: Int = 0,
  deaths: Int = 0,
  planted: Size = 0,
  founders: Int = 1,
  placements: Int = 0,
  placement_distance: i128 = 0,  // the bytes between parent and child, added up
  history: u64 = 0,  // a hash of each birth's time, place and genome, and each death's time
}

pub type Soup {
  pub readonly world: World,
  pub readonly allocator: Allocator,
  pub readonly roster: Roster,
  pub readonly totals: Totals,
  policy: Policy,
  capacity: Size,
  prefetcher: Prefetcher,
  steps_left: Size,  // in this turn, beyond those that `run_until` was asked for
}
  claim @world.memory.ring.size >= 2 and @roster.is_in_order()
  claim @steps_left <= turn_length and (@roster.turn_at() >= 0 or @steps_left == 0)
  claim @roster.turn_holder().creature.suits(@world) and all_suit(@roster.living(), @world)

  // The occupied blocks are just the bodies and unborn children of the living, and none is shared.
  claim @allocator.ring == @world.memory.ring and all_held(@roster.living(), @allocator.held)
  claim @allocator.occupied == @roster.living().sum(resident => bytes_of(resident.creature))

  // It's never empty, and never more than 80% full.
  claim @roster.living().size >= 1 and 5 * @allocator.occupied <= 4 * @allocator.ring.size
  claim @capacity == capacity(@allocator.ring.size)

  // The allocator can place the smallest child that anyone may ask for.
  claim @allocator.smallest <= creature.smallest_genome

  // Everyone who has come and hasn't died is alive, and no count outruns the instructions.
  claim 0 <= @totals.deaths and @roster.living().size == @totals.arrivals() - @totals.deaths
  claim 0 <= @totals.placements and @totals.requests() <= @totals.executed
  claim 0 <= @totals.births and 1 <= @totals.founders <= @totals.arrivals()
  claim 0 <= @totals.placement_distance <= @totals.placements * ring.max_size
  claim every resident in @roster.living() { resident.generation <= @totals.births }

// Runs until this many instructions have been executed in all. Stopping on the way, even in the
// middle of a turn, doesn't change the history.
pub simd fn Soup.run_until(edit self, executed: Size) uses nothing {
  // No genome can stall it.
  claim terminates
  claim @totals.executed == max(executed, old @totals.executed)
  claim @policy == old @policy

  // Nor can one crash it. Scouting is left out, since it may read dead creatures and unused nodes,
  // which no claim describes. Others' claims cover the other calls of `window`.
  claim never panics except [World.count_borrowed, CopyLoops.learn, FreeTree.scout, BitTree.window]

  if executed <= @totals.executed { return }

  // The instructions to be run are split between those `left` in this turn and those for `later`.
  var later = executed - @totals.executed
  var left = min(@steps_left, later)
  @steps_left -= left
  later -= left
  loop {
    invariant 0 <= left <= turn_length and 0 <= later and (left == 0 or @roster.turn_at() >= 0)
    invariant @totals.requests() <= executed - later - left
    decreases (later + left, Int(left == 0))

    while @run_turn(edit left) is some(request) {
      invariant 0 <= left <= turn_length and 0 <= later and (left == 0 or @roster.turn_at() >= 0)
      invariant @totals.requests() <= executed - later - left
      decreases left

      @totals.executed = executed - later - left
      match request {
        :room(size, answer_in) => if not @find_room(size, answer_in) {
          later += left
          left = 0
        }
        :birth => @give_birth()
      }
    }

    if later == 0 { break }
    @roster.pass_turn()
    proof turn_is_among_living(@roster)
    @prefetcher.before_turn(@roster, @world.memory, @allocator, turn_length)
    left = turn_length
    later -= turn_length
    if later < 0 {
      (left, @steps_left, later) = (turn_length + later, -later, 0)
    }
  }

  @totals.executed = executed
  @totals.borrowed = @world.borrowed
}

inline fn Soup.run_turn(edit self, edit left: Int) -> Request? {
  proved require left == 0 or (0 < left <= turn_length and @roster.turn_at() >= 0)

  // Whatever a creature runs, it harms nobody's body.
  claim @keeps_bodies(old @world.memory)

  claim 0 <= left <= old left and @roster.turn_at() == (old self).roster.turn_at()
  claim if result is some(request) {
    left < old left and @roster.turn_holder().creature.may_make(request)
  } else {
    left == 0
  }

  spec before = @roster
  request = @roster.turn_holder().creature.run(edit @world, edit left)
  proof turn_is_among_living(before)
  proof turn_holder_changed(before, @roster)
  proof unfold all_held(before.living(), @allocator.held)
  prove all_held(@roster.living(), @allocator.held)
  prove every i in 0..before.living().size {
    every at in 0..@world.memory.ring.size {
      not (old self).is_in(before.living()[i].creature.body(), at)
        or @world.memory.bytes[at] == (old @world.memory.bytes)[at]
    }
  } by {
    if before.turn_at() >= 0 { creatures_never_overlap(old self, i, before.turn_at(), at) }
  }

  request
}

// Places a child for the creature whose turn it is, and returns whether that's still alive. The
// oldest die until there's room, and that may include the one that asked. The last creature never
// dies, as it has room for any child it's allowed.
simd fn Soup.find_room(edit self, size: Length, answer_in: Register) -> Bool {
  spec asker = (old self).roster.turn_holder().creature
  proved require @roster.turn_at() >= 0
  proved require @roster.turn_holder().creature.may_make(:room(size, answer_in))
  proved require @totals.requests() < @totals.executed

  // The child is placed by the soup's policy, for the creature that asked.
  claim before Allocator.allocate(_, policy, _, near) {
    policy == old @policy and near == asker.body()
  }

  // Only a child that could never fit is refused. Otherwise the asker gets it, or dies waiting.
  claim if 5 * (asker.body().size + size) > 4 * @allocator.ring.size {
    identical(self, old self)
  } else if result {
    last Allocator.allocate returned placed
      and placed is some(child)
      and child.size == size
      and @roster.turn_holder().creature.has_conceived(asker, child, answer_in)
  }

  // Nobody dies while there's room, and no survivor's body changes.
  claim before Soup.bury_oldest(crowded) {
    5 * (crowded.allocator.occupied + size) > 4 * crowded.allocator.ring.size
      or not crowded.allocator.layout().free.any(free => free >= size)
  }

  claim @keeps_bodies(old @world.memory)

  claim result == (@roster.turn_at() >= 0) and @totals.requests() <= (old @totals).requests() + 1
  claim never panics except [FreeTree.scout, BitTree.window]

  ring = @world.memory.ring
  parent = @roster.turn_holder().creature.body()
  if parent.size + size > @capacity { return true }

  while @allocator.occupied + size > @capacity or not @allocator.has_room_for(size) {
    invariant @roster.turn_at() >= 0 and @roster.turn_holder() == (old self).roster.turn_holder()
    invariant @keeps_bodies(old @world.memory)
    decreases @roster.living().size

    proof if @roster.living().size == 1 {
      turn_is_among_living(@roster)
      layout.rest_is_free(@allocator.layout(), @allocator.smallest, parent.start)
    }

    if @bury_oldest() { return false }
  }

  proof turn_is_among_living(@roster)
  child = @allocator.allocate(@policy, size, parent) else panic("a free block is large enough")
  spec before = @roster
  @roster.turn_holder().creature.conceive(child, answer_in)
  proof turn_holder_changed(before, @roster)
  prove all_held(@roster.living(), @allocator.held)
  @totals.placements += 1
  @totals.placement_distance += min(
    ring.distance(ring.end(parent), child.start),
    ring.distance(ring.end(child), parent.start),
  )

  true
}

// Returns whether it was the oldest's turn, which is then over.
inline fn Soup.bury_oldest(edit self) -> Bool {
  proved require @roster.turn_at() >= 0 and @roster.living().size > 1
  claim result == (@roster.turn_at() < 0) and @world.memory.ring == old @world.memory.ring
  claim @roster.turn_holder() == (old self).roster.turn_holder()
  claim @roster.living() == (old self).roster.living()[1..] and @keeps_bodies(old @world.memory)
  claim @has_wiped((old self).roster.living()[0].creature)
  claim never panics except [FreeTree.scout, BitTree.window]

  @prefetcher.before_death(@roster, @world.memory, @allocator)
  proof turn_is_among_living(@roster)
  proof unfold all_held(@roster.living(), @allocator.held)
  proof each_has_a_byte(@roster.living()[1..])
  dead = copy @roster.oldest_resident().creature
  release(dead.body(), edit @world.memory, edit @allocator)
  if dead.child() is some(child) { release(child, edit @world.memory, edit @allocator) }
  had_turn = @roster.remove_oldest()
  if had_turn { @steps_left = 0 }
  prove all_held(@roster.living(), @allocator.held)
  prove every i in 1..(old self).roster.living().size {
    every at in 0..@world.memory.ring.size {
      not (old self).is_in((old self).roster.living()[i].creature.body(), at)
        or @world.memory.bytes[at] == (old @world.memory.bytes)[at]
    }
  } by {
    creatures_never_overlap(old self, i, 0, at)
  }

  @totals.deaths += 1
  @record(@totals.executed)
  had_turn
}

// Dead code is wiped, so a creature that borrows code needs a living neighbour.
inline fn release(block: Block, edit memory: Memory, edit allocator: Allocator) {
  proved require allocator.holds(block) and allocator.ring == memory.ring
  proved require block.size < allocator.occupied
  claim memory.differs_only_in(block, old memory)
  claim every at, byte in memory.bytes { not memory.ring.covers(block, at) or byte == 0 }
  claim allocator.held == (old allocator.held).with_item_at(block.start, 0)
  claim allocator.occupied == old allocator.occupied - block.size
  claim never panics

  memory.clear(block)
  allocator.release(block)
}

fn Soup.give_birth(edit self) {
  spec bearer = (old self).roster.turn_holder()
  proved require @roster.turn_at() >= 0 and @roster.turn_holder().creature.may_make(:birth)
  proved require @totals.requests() < @totals.executed

  // The child becomes the youngest. It founds a lineage if nobody has died, and else inherits one.
  claim @roster.living().last() is some(newborn)
    and newborn.creature.body() == bearer.creature.child()
    and newborn.generation == bearer.generation + 1
    and newborn.lineage
      == if @totals.deaths == 0 { @totals.planted + @totals.births } else { Int(bearer.lineage) }
  claim @totals.births == old @totals.births + 1 and @totals.deaths == old @totals.deaths
  claim @world.memory == old @world.memory

  claim @roster.turn_at() >= 0 and @totals.requests() == (old @totals).requests() + 1
  claim never panics

  proof each_has_a_byte(@roster.living())
  proof turn_is_among_living(@roster)
  spec before = @roster
  edit parent = @roster.turn_holder()
  body = parent.creature.deliver()
  @totals.births += 1

  founds_lineage = @totals.deaths == 0
  @totals.founders += Int(founds_lineage)
  lineage = if founds_lineage { u32(@totals.planted + @totals.births) } else { parent.lineage }
  generation = parent.generation + 1
  proof turn_holder_changed(before, @roster)
  @roster.add(Resident { creature: Creature(body), lineage, generation })
  proof unfold all_held(before.living(), @allocator.held)
  prove all_held(@roster.living(), @allocator.held)
  proof turn_is_among_living(@roster)

  @record(@totals.executed)
  @record(body.start)
  @totals.history = history.with_block(@totals.history, @world.memory, body)
}

inline fn Soup.record(edit self, number: Size) {
  @totals.history = history.with_number(@totals.history, number)
}
