// A creature, and the processor that runs its instructions.
import ./instruction { Register }
import ./memory { Memory }
import ./mutation { Mutator }
import ./ring { Address, Block, Length, Ring }

// Without a least size, the soup fills with crumbs that can't breed but still take turns.
pub const smallest_genome = 8

// A larger request would let one mutant clear the soup to make room for its child.
const most_growth = 2

// Registers count round the circle as addresses do, so every value is an address.
pub data Processor { next: Address, resume_at: Address, registers: [Address; 4] = [0; 4] }

pub data Creature {
  body: Block,
  processor: Processor,
  child: Block? = none,
  writes: Int = 0,  // to the present child
}

// What a creature can't do without the soup's help.
pub type Request = room(size: Length, answer_in: Register) | birth(child: Block)

// `borrowed` counts the instructions that were outside the creature's own body.
pub data Progress { executed: Int, borrowed: Int, request: Request? }

pub fn Creature.new(body: Block) -> Creature {
  Creature { body, processor: Processor { next: body.start, resume_at: body.start } }
}

// Answers a request for room.
pub fn Creature.conceive(edit self, child: Block, answer_in: Register) {
  @child = child
  @writes = 0
  @processor.registers[Int(answer_in)] = child.start
}

// Runs `budget` instructions, or up to the first that makes a request. A search looks at `reach`
// bytes each way. An instruction that can't be carried out does nothing.
pub simd fn Creature.run(
  edit self,
  edit memory: Memory,
  edit mutator: Mutator,
  reach: Size,
  budget: Size,
) -> Progress {
  // It changes no byte outside its own unborn child.
  claim memory.differs_only_in(@child, old memory)
  claim @body == old @body and @child == old @child

  // It always gets somewhere, and never runs past its turn.
  claim terminates
  claim min(budget, 1) <= result.executed <= budget

  ring = memory.ring
  var next = @processor.next, executed = 0, borrowed = 0, request: Request? = none
  edit registers = @processor.registers
  while executed < budget {
    here = next
    byte = memory.get(here)
    next = ring.ahead(here, 1)
    executed += 1
    borrowed += Int(not ring.is_inside(here, @body))

    mark = instruction.mark_for(byte)
    target = Int(instruction.target(byte))
    source = Int(instruction.source(byte))
    match instruction.op(byte) {
      :rest | :mark => {}
      :behind => if memory.find_behind(here, mark, reach) is some(found) {
        registers[Int(Register.a)] = found
      }
      :ahead => if memory.find_ahead(here, mark, reach) is some(found) {
        registers[Int(Register.b)] = ring.ahead(found, 1)
      }
      :jump => if memory.find_behind(here, mark, reach) is some(found) {
        next = ring.ahead(found, 1)
      }
      :call => if memory.find_closest(here, mark, reach) is some(found) {
        @processor.resume_at = next
        next = ring.ahead(found, 1)
      }
      :resume => next = @processor.resume_at
      :move => registers[target] = registers[source]
      :add => registers[target] = ring.ahead(registers[target], registers[source])
      :subtract => registers[target] = ring.behind(registers[target], registers[source])
      :increment => registers[target] = ring.ahead(registers[target], 1)
      :decrement => registers[target] = ring.behind(registers[target], 1)
      :unless_0 => if registers[target] == 0 { next = ring.ahead(next, 1) }
      :ask => if @child is none and may_bear(@body, registers[source]) {
        request = :room(registers[source], instruction.target(byte))
        break
      }
      :write => if @child is some(child) and ring.is_inside(registers[target], child) {
        copy_byte(edit memory, edit mutator, registers[target], edit registers[source])
        @writes += 1
      }
      :divide => if @child is some(child) and @writes >= child.size {
        request = :birth(child)
        break
      }
    }
  }

  @processor.next = next
  Progress { executed, borrowed, request }
}

fn may_bear(body: Block, size: Int) -> Bool { smallest_genome <= size <= most_growth * body.size }

inline fn copy_byte(edit memory: Memory, edit mutator: Mutator, to: Address, edit from: Address) {
  var byte = memory.get(from)
  if mutator.next() is some(mutation) {
    match mutation {
      :flip(bits) => byte ^= bits
      :skip(bytes) => from = memory.ring.ahead(from, bytes)
      :repeat(bytes) => from = memory.ring.behind(from, bytes)
    }
  }

  memory.set(to, byte)
}
