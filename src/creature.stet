// A creature, and the processor that runs its instructions.
part copying

import ./copy_loop { CopyLoops, LoopId, longest_lap, match_is_the_loop, shortest_lap }
import ./instruction { Register, mark_for, source, target }
import ./laps { Laps, large_step, stay_alike }
import ./memory { Memory, most_copied }
import ./mutation { Mutator }
import ./plain_processor { Machine, Registers, Status, only_the_child_changes, pass_rests }
import ./plain_search { wrap }
import ./ring { Address, Block, Length, Ring, Word }
import ./scan

// Without a least size, the soup fills with crumbs that can't breed but still take turns.
pub const smallest_genome = 8

// A larger request would let one mutant clear the soup to make room for its child.
const most_growth = 2

// Registers count round the circle as addresses do, so every value is an address.
pub data Processor { next: Word, resume_at: Word, registers: [Word; 4] = [0; 4] }

// Every round reads every creature, so they're kept small.
pub type Creature {
  processor: Processor,
  start: Word,
  size: u32 where 1 <= it <= ring.max_size,
  child_start: Word = 0,
  child_size: u32 where it <= ring.max_size = 0,  // 0 if there's no child
  writes_owed: i32 = 0,                           // The child can be born once this isn't above 0.
  copying: Copying = Copying {},
}

// What all the creatures of a soup share as they run. A search looks at `reach` bytes each way.
pub data World {
  memory: Memory,
  mutator: Mutator,
  reach: Size,
  loops: CopyLoops = CopyLoops(),
  borrowed: Int = 0,  // instructions that were outside the body of the creature that ran them
}

inline fn World.count_borrowed(edit self, instructions: Int) { @borrowed += instructions }

// Whether the world has only changed in ways that can't matter to `Creature.suits`.
pub spec fn World.follows(self, before: World) -> Bool {
  @memory.ring == before.memory.ring
    and @reach == before.reach
    and before.loops.known.is_prefix_of(@loops.known)
}

// What a creature can't do without the soup's help.
pub type Request = room(size: Length, answer_in: Register) | birth

// Whether all its addresses are in this world, and any laps that it has begun need no care.
pub spec fn Creature.suits(self, world: World) -> Bool {
  size = world.memory.ring.size
  @start < size
    and @size <= size
    and @child_start < size
    and @child_size <= size
    and (@child_size == 0 or @child_size >= smallest_genome)
    and @writes_owed + (if @is_copying() { Int(@copying.writes) } else { 0 }) <= ring.max_size
    and @processor.next < size
    and @processor.resume_at < size
    and (every register in 0..4 { @processor.registers[register] < size })
    and (@copying.steps == 0
      or (@copying.id < world.loops.known.size and @laps(world).are_alike(@stored(world, 0))))
}

pub spec fn Creature.is_copying(self) -> Bool { @copying.steps > 0 }

// The plain machine that it stands for.
pub spec fn Creature.machine(self, world: World, left: Int, request: Request?) -> Machine {
  status: Status = match request {
    none => :running
    some(:room(size, answer_in)) => :needs_room(size, answer_in)
    some(:birth) => :needs_birth
  }

  stored = Machine { ..@stored(world, left), status }
  if @copying.steps > 0 and @copying.id < world.loops.known.size {
    @laps(world).wind_back(stored)
  } else {
    Machine { ..stored, writes_owed: max(stored.writes_owed, 0) }
  }
}

spec fn Creature.stored(self, world: World, left: Int) -> Machine {
  registers = @processor.registers
  Machine {
    bytes: world.memory.bytes,
    mutator: world.mutator,
    reach: world.reach,
    body: @body(),
    child: @child(),
    next: @processor.next,
    resume_at: @processor.resume_at,
    registers: Registers { a: registers[0], b: registers[1], c: registers[2], d: registers[3] },
    writes_owed: @writes_owed,
    left,
    borrowed: world.borrowed,
    status: :running,
  }
}

pub inline fn Creature.new(body: Block) -> Creature {
  start = u32(body.start)
  Creature { processor: Processor { next: start, resume_at: start }, start, size: u32(body.size) }
}

pub inline fn Creature.body(self) -> Block { Block { start: Int(@start), size: Int(@size) } }

pub inline fn Creature.child(self) -> Block? {
  if @child_size == 0 { none } else { Block { start: Int(@child_start), size: Int(@child_size) } }
}

// Returns the processor, and how many more writes the child needs. This is only for tests.
pub fn Creature.state(self, world: World) -> (Processor, Size) {
  var stopped = copy self
  if @copying.steps > 0 { stopped.stop_copying(world) }
  (stopped.processor, max(stopped.writes_owed, 0))
}

// Whether a turn of this length will probably be spent wholly in a copy loop.
pub inline fn Creature.copies_for(self, budget: Size) -> Bool { @copying.steps > budget }

// Prefetches the bytes that a turn will probably need. Creatures mostly copy from a to b.
pub inline fn Creature.prefetch(self, memory: Memory, budget: Size) {
  memory.prefetch(@processor.next)
  memory.prefetch(@get(instruction.b) - @copying.writes)
  if @copies_for(budget) {
    return memory.prefetch(@get(instruction.a) - @copying.writes)
  }

  // Otherwise it may start again, and search a window each way from just after its first mark.
  after_mark = Int(@start) + 1
  memory.prefetch(after_mark - scan.window)
  memory.prefetch(after_mark + scan.window)
  memory.prefetch(@child_start)
}

// Returns the starts of its body and of its child, or of its last child if it has none.
pub inline fn Creature.starts(self) -> [Word; 2] { [@start, @child_start] }

// Answers a request for room.
pub inline fn Creature.conceive(edit self, child: Block, answer_in: Register) {
  @child_start = u32(child.start)
  @child_size = u32(child.size)
  @writes_owed = i32(child.size)
  @processor.registers[answer_in] = @child_start
}

// Whether nothing has changed but that it has a child to write in full, and knows where that is.
pub spec fn Creature.has_conceived(
  self,
  before: Creature,
  child: Block,
  answer_in: Register,
) -> Bool {
  @child() == child
    and @writes_owed == child.size
    and @body() == before.body()
    and @copying == before.copying
    and @processor.next == before.processor.next
    and @processor.resume_at == before.processor.resume_at
    and every register in 0..4 {
      @get(register) == if register == answer_in { child.start } else { before.get(register) }
    }
}

// Answers a request for a birth, and returns the child's block.
pub inline fn Creature.deliver(edit self) -> Block {
  child = @child() else panic("only a creature with a child asks for a birth")
  @child_size = 0
  child
}

// Runs instructions until none are `left`, or one makes a request. An instruction that can't be
// carried out does nothing.
pub inline fn Creature.run(edit self, edit world: World, edit left: Int) -> Request? {
  require left >= 0
  proved require world.memory.ring.size >= 2 and @suits(world) and left <= ring.max_size

  // It does just what a plain processor would, an instruction at a time.
  claim @machine(world, left, result) == (old self).machine(old world, old left, none).finish()

  // It changes no byte outside its own unborn child.
  claim world.memory.differs_only_in(@child(), old world.memory) by {
    only_the_child_changes((old self).machine(old world, old left, none))
  }

  claim @body() == (old self).body() and @child() == (old self).child()

  // It always gets somewhere, and never runs past its turn.
  claim 0 <= left and if result is none { left == 0 } else { left < old left }
  claim terminates

  // No genome can crash it, short of 2^63 borrowed instructions or 2^32 different copy loops.
  claim never panics except [World.count_borrowed, CopyLoops.learn]

  claim @suits(world) and world.follows(old world)
  claim if result is some(request) { @may_make(request) }

  spec goal = @machine(world, left, none).finish()
  while left > 0 {
    invariant 0 <= left <= old left and @suits(world) and world.follows(old world)
    invariant @body() == (old self).body() and @child() == (old self).child()
    invariant @machine(world, left, none).finish() == goal
    decreases (left, Int(not @is_ready_to_copy(world)))

    if @copying.steps > 0 {
      @copy_on(edit world, edit left)
      if left == 0 { break }
    }

    zone = @zone(world.memory.ring)
    before = left
    request = @run_in(zone, edit world, edit left)
    if zone.is_borrowed { world.count_borrowed(before - left) }
    prove @machine(world, left, request).finish() == goal
    if request is not none {
      proof unfold @machine(world, left, request).finish()
      return request
    }
  }

  proof unfold @machine(world, left, none).finish()
  none
}

pub spec fn Creature.may_make(self, request: Request) -> Bool {
  not @is_copying() and match request {
    :room(size, _) => @child() is none and size >= smallest_genome
    :birth => @child() is not none
  }
}

// Addresses from `low` up to `high`, which don't cross address 0, and are either all in a
// creature's body or all outside it. One test then tells that an instruction can be fetched, and
// whose it is.
data Zone { low: Count, high: Count, is_borrowed: Bool }

type Count = Int where 0 <= it < 1 << 31

spec fn Creature.is_zone(self, zone: Zone, ring: Ring) -> Bool {
  (end, overhang) = (@start + @size, @start + @size - ring.size)
  zone.high <= ring.size
    and if zone.is_borrowed {
      (zone.high <= @start or end <= zone.low) and overhang <= zone.low
    } else {
      (@start <= zone.low and zone.high <= end) or zone.high <= overhang
    }
}

// Returns the zone that has the next instruction.
inline fn Creature.zone(self, ring: Ring) -> Zone {
  proved require @start < ring.size and @size <= ring.size and @processor.next < ring.size
  claim @is_zone(result, ring) and result.low <= @processor.next < result.high

  (next, start, end) = (Int(@processor.next), Int(@start), Int(@start) + @size)
  if start <= next < end {
    return Zone { low: start, high: min(end, ring.size), is_borrowed: false }
  }

  if next >= end { return Zone { low: end, high: ring.size, is_borrowed: true } }

  overhang = ring.overhang(@body())
  if next < overhang { return Zone { low: 0, high: overhang, is_borrowed: false } }
  Zone { low: overhang, high: start, is_borrowed: true }
}

// Runs instructions until none are `left`, one makes a request, a copy loop begins, or the next is
// outside the zone.
inline fn Creature.run_in(edit self, zone: Zone, edit world: World, edit left: Int) -> Request? {
  require zone.high <= world.memory.ring.size
  proved require world.memory.ring.size >= 2 and @suits(world) and not @is_copying() and left > 0
  proved require @is_zone(zone, world.memory.ring) and zone.low <= @processor.next < zone.high
  claim counted(@machine(world, left, result), zone, old left).finish()
    == (old self).machine(old world, old left, none).finish()
  claim @suits(world) and world.follows(old world)
  claim @body() == (old self).body() and @child() == (old self).child()
  claim 0 <= left <= old left and (left < old left or @is_ready_to_copy(world))
  claim if result is some(request) { @may_make(request) }
  claim terminates

  var stretch = Stretch.from(@processor.next, left, zone), request: Request? = none
  spec goal = @machine(world, left, none).finish()
  while stretch.next < stretch.stop {
    invariant stretch.stop <= zone.high <= world.memory.ring.size
    invariant stretch.is_in(zone) and stretch.next <= world.memory.ring.size + 1
    invariant stretch.left() < left or (stretch.left() == left and stretch.next < stretch.stop)
    invariant @suits(world) and not @is_copying() and world.follows(old world) and request is none
    invariant @body() == (old self).body() and @child() == (old self).child()
    invariant counted(@machine_at(stretch, world, none), zone, left).finish() == goal
    decreases stretch.left()

    spec before = counted(@machine_at(stretch, world, none), zone, left)
    proof unfold before.finish()
    proof unfold before.step()
    here = stretch.next
    byte = world.memory.get(here)
    prove before.has(before.body, here) != zone.is_borrowed
    stretch.next += 1
    match instruction.op(byte) {
      :rest => {
        stretch.next = min(here + 1 + world.memory.rests_from(here + 1), stretch.stop)
        proof pass_rests(before, stretch.next - here, zone.is_borrowed)
        prove counted(@machine_at(stretch, world, none), zone, left).finish() == goal
        continue
      }
      :mark => {}
      :behind => if world.memory.find_behind(here, mark_for(byte), world.reach) is some(found) {
        @set(instruction.a, found)
      }
      :ahead => if world.memory.find_ahead(here, mark_for(byte), world.reach) is some(found) {
        @set(instruction.b, world.memory.ring.ahead(found, 1))
      }
      :jump => if world.memory.find_behind(here, mark_for(byte), world.reach) is some(found) {
        stretch.go_to(found + 1, zone)
      }
      :call => if world.memory.find_closest(here, mark_for(byte), world.reach) is some(found) {
        @processor.resume_at = u32(world.memory.ring.ahead(here, 1))
        stretch.go_to(found + 1, zone)
      }
      :resume => stretch.go_to(@processor.resume_at, zone)
      :move => @set(target(byte), @get(source(byte)))
      :add => @set(target(byte), world.memory.ring.ahead(@get(target(byte)), @get(source(byte))))
      :subtract =>
        @set(target(byte), world.memory.ring.behind(@get(target(byte)), @get(source(byte))))
      :increment => @set(target(byte), world.memory.ring.ahead(@get(target(byte)), 1))
      :decrement => @set(target(byte), world.memory.ring.behind(@get(target(byte)), 1))
      :unless_0 => if @get(target(byte)) == 0 { stretch.go_to(here + 2, zone) }
      :ask => if @child_size == 0 and may_bear(@size, @get(source(byte))) {
        request = :room(@get(source(byte)), target(byte))
        prove counted(@machine_at(stretch, world, request), zone, left) == before.step()
        break
      }
      :write => {
        if @start_copying(here, zone, edit world) {
          prove counted(@machine(world, stretch.end - here, none), zone, left) == before
          left = stretch.end - here
          return none
        }

        @write(target(byte), source(byte), edit world)
      }
      :divide => if @child_size > 0 and @writes_owed <= 0 {
        request = :birth
        prove counted(@machine_at(stretch, world, request), zone, left) == before.step()
        break
      }
    }

    prove counted(@machine_at(stretch, world, none), zone, left) == before.step() by {
      cases instruction.op(byte)
    }
  }

  // A skip can leave it as much as two past the last address.
  size = world.memory.ring.size
  @processor.next = u32(if stretch.next >= size { stretch.next - size } else { stretch.next })
  left = stretch.end - stretch.next
  request
}

// While a stretch is run, it's the stretch that knows where the creature has got to.
spec fn Creature.machine_at(self, stretch: Stretch, world: World, request: Request?) -> Machine {
  Machine {
    ..@machine(world, stretch.left(), request),
    next: wrap(stretch.next, world.memory.ring.size),
  }
}

// Counts the borrowed instructions that have been run in a zone, since this many were left.
spec fn counted(machine: Machine, zone: Zone, left: Int) -> Machine {
  Machine {
    ..machine,
    borrowed: machine.borrowed + if zone.is_borrowed { left - machine.left } else { 0 },
  }
}

inline fn Creature.get(self, register: Register) -> Address { @processor.registers[register] }

inline fn Creature.set(edit self, register: Register, value: Address) {
  @processor.registers[register] = u32(value)
}

// A straight run of instructions. The turn would be over at `end`, and `stop` is there or where the
// zone ends, so an instruction that doesn't jump needs only one test and counts nothing.
data Stretch { next: Size, end: Int, stop: Int }

spec fn Stretch.left(self) -> Int { @end - @next }

spec fn Stretch.is_in(self, zone: Zone) -> Bool {
  @next <= @end and @stop <= @end and (@next >= @stop or @next >= zone.low)
}

inline fn Stretch.from(next: Size, left: Int, zone: Zone) -> Stretch {
  end = next + left
  Stretch { next, end, stop: if next < zone.low { 0 } else { min(end, zone.high) } }
}

inline fn Stretch.go_to(edit self, next: Size, zone: Zone) {
  self = Stretch.from(next, @end - @next, zone)
}

fn may_bear(own_size: Length, size: Int) -> Bool {
  smallest_genome <= size <= most_growth * own_size
}

fn Creature.write(edit self, to: Register, from: Register, edit world: World) {
  proved require @suits(world) and not @is_copying()
  claim world.memory.differs_only_in(@child(), old world.memory)
  claim @machine(world, 0, none) == (old self).machine(old world, 0, none).write(to, from)
  claim @suits(world) and not @is_copying() and world.follows(old world)

  (ring, address) = (world.memory.ring, @get(to))
  if ring.distance(@child_start, address) >= @child_size { return }

  var byte = world.memory.get(@get(from))
  if world.mutator.next() is some(mutation) {
    match mutation {
      :flip(bits) => byte ^= bits
      :skip(bytes) => @set(from, ring.ahead(@get(from), bytes))
      :repeat(bytes) => @set(from, ring.behind(@get(from), bytes))
    }
  }

  world.memory.set(address, byte)
  @writes_owed = max(@writes_owed, 1) - 1
}
