// One run: creatures take turns, are given room for their children, and die as memory fills.
import fnv
import ./allocator { Allocator, Policy }
import ./creature { Creature, World }
import ./memory { Memory }
import ./mutation { Mutator }
import ./ring { Block, Length, Ring }

// Every creature gets the same number of instructions in a turn, so a quick copier breeds sooner.
const turn_length = 24

// A full soup would offer each child a single gap, and leave the policies nothing to choose from.
const fullest_percent = 80

// Returns how many of a soup's bytes may be occupied.
pub fn capacity(size: Length) -> Size { size * fullest_percent / 100 }

pub data Settings { size: Length, ancestor: List<u8>, seed: u64, mutation: Size, reach: Size }
  where 1 <= ancestor.size <= capacity(size)

// A lineage is known by its founder's birth number, which is 0 for the ancestor.
pub data Resident { creature: Creature, lineage: Int, generation: Int }

// What has happened since the run began.
pub data Totals {
  executed: Int = 0,
  borrowed: Int = 0,  // instructions outside the body of the creature that ran them
  births: Int = 0,
  deaths: Int = 0,
  founders: Int = 1,
  placements: Int = 0,
  placement_distance: i128 = 0,  // the bytes between parent and child, added up
  fingerprint: u64 = 0,  // a hash of each birth's time, place and genome, and each death's time
}

// Creatures go by birth number here, since deaths shift their places in the queue. A round ends
// with the youngest that was alive when it began, so that a chain of newborns can't keep it going.
data Turn { number: Int, steps_left: Size, round_end: Int }

pub type Soup {
  pub readonly world: World,
  pub readonly allocator: Allocator,
  pub readonly residents: Deque<Resident>,  // oldest first
  pub readonly totals: Totals,
  policy: Policy,
  turn: Turn,
}

// Returns a blank soup with the ancestor at address 0.
pub fn Soup.new(settings: Settings, policy: Policy) -> Soup {
  ring = Ring { size: settings.size }
  body = Block { start: 0, size: settings.ancestor.size }
  var memory = Memory(ring)
  for address, byte in settings.ancestor { memory.set(address, byte) }

  Soup {
    world: World {
      memory,
      mutator: Mutator(settings.seed, settings.mutation),
      reach: settings.reach,
    },
    allocator: Allocator(ring, body, min(body.size, creature.smallest_genome)),
    residents: Deque.of([Resident { creature: Creature(body), lineage: 0, generation: 0 }]),
    totals: Totals {},
    policy,
    turn: Turn { number: 0, steps_left: turn_length, round_end: 1 },
  }
}

// Runs until this many instructions have been executed in all. Stopping on the way, even in the
// middle of a turn, doesn't change the history.
pub simd fn Soup.run_until(edit self, executed: Size) uses nothing {
  while @totals.executed < executed {
    if @turn.steps_left == 0 or not @is_turn_holder_alive() { @start_next_turn() }

    budget = min(@turn.steps_left, executed - @totals.executed)
    edit creature = @residents[@turn_holder()].creature
    progress = creature.run(edit @world, budget)
    @turn.steps_left -= progress.executed
    @totals.executed += progress.executed
    @totals.borrowed += progress.borrowed

    request = progress.request else continue
    match request {
      :room(size, answer_in) => if @find_room(size) is some(child) {
        @residents[@turn_holder()].creature.conceive(child, answer_in)
      }
      :birth => @give_birth()
    }
  }
}

// Creatures die in the order of their births, so the oldest one's number is the count of deaths.
fn Soup.turn_holder(self) -> Int { @turn.number - @totals.deaths }
fn Soup.is_turn_holder_alive(self) -> Bool { @turn_holder() >= 0 }

fn Soup.start_next_turn(edit self) {
  @turn.number = max(@turn.number + 1, @totals.deaths)
  @turn.steps_left = turn_length
  if @turn.number >= @turn.round_end {
    @turn.number = @totals.deaths
    @turn.round_end = @totals.births + 1
  }
}

// Places a child for the creature whose turn it is. The oldest die until there's room, and that may
// include the one that asked. The last creature never dies, as it has room for any child it's
// allowed.
fn Soup.find_room(edit self, size: Length) -> Block? {
  ring = @world.memory.ring
  parent = @residents[@turn_holder()].creature.body()
  if parent.size + size > capacity(ring.size) { return none }

  while @allocator.occupied + size > capacity(ring.size) or not @allocator.has_room_for(size) {
    @kill_oldest()
    if not @is_turn_holder_alive() { return none }
  }

  child = @allocator.allocate(@policy, size, parent) else panic("a free block is large enough")
  @totals.placements += 1
  @totals.placement_distance += min(
    ring.distance(ring.end(parent), child.start),
    ring.distance(ring.end(child), parent.start),
  )

  child
}

fn Soup.kill_oldest(edit self) {
  oldest = @residents.pop_front() else panic("the soup is never empty")
  @release(oldest.creature.body())
  if oldest.creature.child() is some(child) { @release(child) }
  @totals.deaths += 1
  @record(u64(@totals.executed).le_bytes())
}

// Dead code is wiped, so a creature that borrows code needs a living neighbour.
fn Soup.release(edit self, block: Block) {
  @world.memory.clear(block)
  @allocator.release(block)
}

fn Soup.give_birth(edit self) {
  edit parent = @residents[@turn_holder()]
  body = parent.creature.deliver()
  @totals.births += 1

  is_founder = @totals.deaths == 0
  @totals.founders += Int(is_founder)
  lineage = if is_founder { @totals.births } else { parent.lineage }
  generation = parent.generation + 1
  @residents.push_back(Resident { creature: Creature(body), lineage, generation })

  @record(u64(@totals.executed).le_bytes())
  @record(u64(body.start).le_bytes())
  @record(@world.memory.read(body))
}

fn Soup.record(edit self, event: [u8]) {
  @totals.fingerprint = fnv.hash_64(event, @totals.fingerprint)
}
