// A creature, and the processor that runs its instructions.
import ./instruction { Register, mark_for, source, target }
import ./memory { Memory }
import ./mutation { Mutator }
import ./ring { Address, Block, Length, Ring, Word }

// Without a least size, the soup fills with crumbs that can't breed but still take turns.
pub const smallest_genome = 8

// A larger request would let one mutant clear the soup to make room for its child.
const most_growth = 2

// Registers count round the circle as addresses do, so every value is an address.
pub data Processor { next: Word, resume_at: Word, registers: [Word; 4] = [0; 4] }

// Every round reads every creature, so they're kept small.
pub type Creature {
  processor: Processor,
  start: Word,
  size: u32 where 1 <= it <= ring.max_size,
  child_start: Word = 0,
  child_size: u32 where it <= ring.max_size = 0,  // 0 if there's no child
  pub readonly writes_owed: u32 = 0,              // before the child can be born
}

// How many instructions may be run in one go, which is never more than a turn.
pub type Budget = Int where 0 <= it <= 255

type Count = Int where 0 <= it < 1 << 31

// What a creature can't do without the soup's help.
pub type Request = room(size: Length, answer_in: Register) | birth

// `borrowed` counts the instructions that were outside the creature's own body.
pub data Progress { executed: Int, borrowed: Int, request: Request? }

pub inline fn Creature.new(body: Block) -> Creature {
  start = u32(body.start)
  Creature { processor: Processor { next: start, resume_at: start }, start, size: u32(body.size) }
}

pub inline fn Creature.body(self) -> Block { Block { start: Int(@start), size: Int(@size) } }

pub inline fn Creature.child(self) -> Block? {
  if @child_size == 0 { none } else { Block { start: Int(@child_start), size: Int(@child_size) } }
}

pub fn Creature.state(self) -> Processor { @processor }

// Answers a request for room.
pub inline fn Creature.conceive(edit self, child: Block, answer_in: Register) {
  @child_start = u32(child.start)
  @child_size = u32(child.size)
  @writes_owed = @child_size
  @processor.registers[answer_in] = @child_start
}

// Answers a request for a birth, and returns the child's block.
pub inline fn Creature.deliver(edit self) -> Block {
  child = @child() else panic("only a creature with a child asks for a birth")
  @child_size = 0
  child
}

// Runs `budget` instructions, or up to the first that makes a request. A search looks at `reach`
// bytes each way. An instruction that can't be carried out does nothing.
pub inline fn Creature.run(
  edit self,
  edit memory: Memory,
  edit mutator: Mutator,
  reach: Size,
  budget: Budget,
) -> Progress {
  // It changes no byte outside its own unborn child.
  tested claim memory.differs_only_in(@child(), old memory)
  tested claim @body() == (old self).body() and @child() == (old self).child()

  // It always gets somewhere, and never runs past its turn.
  tested claim min(budget, 1) <= result.executed <= budget

  var left: Budget = budget, borrowed = 0, request: Request? = none
  while left > 0 and request is none {
    zone = @zone(memory.ring)
    before = left
    request = @run_in(zone, edit memory, edit mutator, reach, edit left)
    borrowed += if zone.is_borrowed { before - left } else { 0 }
  }

  Progress { executed: budget - left, borrowed, request }
}

// Addresses from `low` up to `high`, which don't cross address 0, and are either all in a
// creature's body or all outside it. One test then tells that an instruction can be fetched, and
// whose it is.
data Zone { low: Count, high: Count, is_borrowed: Bool }

// Returns the zone that has the next instruction.
inline fn Creature.zone(self, ring: Ring) -> Zone {
  (next, start, end) = (Int(@processor.next), Int(@start), Int(@start) + @size)
  if start <= next < end {
    return Zone { low: start, high: min(end, ring.size), is_borrowed: false }
  }

  if next >= end { return Zone { low: end, high: ring.size, is_borrowed: true } }

  overhang = ring.overhang(@body())
  if next < overhang { return Zone { low: 0, high: overhang, is_borrowed: false } }
  Zone { low: overhang, high: start, is_borrowed: true }
}

// Runs instructions until none are `left`, one makes a request, or the next is outside the zone.
inline fn Creature.run_in(
  edit self,
  zone: Zone,
  edit memory: Memory,
  edit mutator: Mutator,
  reach: Size,
  edit left: Budget,
) -> Request? {
  require zone.high <= memory.ring.size

  ring = memory.ring
  var stretch = Stretch.from(@processor.next, left, zone), request: Request? = none
  edit registers = @processor.registers
  while stretch.next < stretch.stop {
    invariant stretch.stop <= zone.high

    here = stretch.next
    byte = memory.get(here)
    stretch.next += 1
    match instruction.op(byte) {
      :rest => stretch.next = min(stretch.next + memory.rests_from(stretch.next), stretch.stop)
      :mark => {}
      :behind => if memory.find_behind(here, mark_for(byte), reach) is some(found) {
        registers[instruction.a] = u32(found)
      }
      :ahead => if memory.find_ahead(here, mark_for(byte), reach) is some(found) {
        registers[instruction.b] = u32(ring.ahead(found, 1))
      }
      :jump => if memory.find_behind(here, mark_for(byte), reach) is some(found) {
        stretch = Stretch.from(found + 1, stretch.left(), zone)
      }
      :call => if memory.find_closest(here, mark_for(byte), reach) is some(found) {
        @processor.resume_at = u32(ring.ahead(here, 1))
        stretch = Stretch.from(found + 1, stretch.left(), zone)
      }
      :resume => stretch = Stretch.from(@processor.resume_at, stretch.left(), zone)
      :move => registers[target(byte)] = registers[source(byte)]
      :add =>
        registers[target(byte)] = u32(ring.ahead(registers[target(byte)], registers[source(byte)]))
      :subtract =>
        registers[target(byte)] = u32(ring.behind(registers[target(byte)], registers[source(byte)]))
      :increment => registers[target(byte)] = u32(ring.ahead(registers[target(byte)], 1))
      :decrement => registers[target(byte)] = u32(ring.behind(registers[target(byte)], 1))
      :unless_0 => if registers[target(byte)] == 0 {
        stretch = Stretch.from(here + 2, stretch.left(), zone)
      }
      :ask => if @child_size == 0 and may_bear(@size, registers[source(byte)]) {
        request = :room(registers[source(byte)], target(byte))
        break
      }
      :write => if ring.distance(@child_start, registers[target(byte)]) < @child_size {
        copy_byte(edit memory, edit mutator, registers[target(byte)], edit registers[source(byte)])
        @writes_owed -= u32(@writes_owed > 0)
      }
      :divide => if @child_size > 0 and @writes_owed == 0 {
        request = :birth
        break
      }
    }
  }

  // A skip can leave it as much as two past the last address.
  @processor.next =
    u32(if stretch.next >= ring.size { stretch.next - ring.size } else { stretch.next })
  left = stretch.left()
  request
}

// A straight run of instructions. The turn would be over at `end`, and `stop` is there or where the
// zone ends, so an instruction that doesn't jump needs only one test and counts nothing.
data Stretch { next: Count, end: Count, stop: Count }

inline fn Stretch.from(next: Count, left: Budget, zone: Zone) -> Stretch {
  end = next + left
  Stretch { next, end, stop: if next < zone.low { 0 } else { min(end, zone.high) } }
}

inline fn Stretch.left(self) -> Budget { @end - @next }

fn may_bear(own_size: Length, size: Int) -> Bool {
  smallest_genome <= size <= most_growth * own_size
}

inline fn copy_byte(edit memory: Memory, edit mutator: Mutator, to: Address, edit from: Word) {
  var byte = memory.get(from)
  if mutator.next() is some(mutation) {
    match mutation {
      :flip(bits) => byte ^= bits
      :skip(bytes) => from = u32(memory.ring.ahead(from, bytes))
      :repeat(bytes) => from = u32(memory.ring.behind(from, bytes))
    }
  }

  memory.set(to, byte)
}
