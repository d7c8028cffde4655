import codec
import random

// A creature of 8 bytes at address 0 of a memory of 32, which never mutates.
data Bench { creature: Creature, world: World }

fn Bench.new(code: Str, registers: [Word; 4] = [0; 4]) -> Bench {
  var memory = Memory(Ring { size: 32 }), creature = Creature(Block { start: 0, size: 8 })
  bytes = codec.from_hex(code.replace(" ", "")) else panic("a test's code is in hex")
  for address, byte in bytes { memory.set(address, byte) }
  creature.processor.registers = registers
  Bench { creature, world: World { memory, mutator: Mutator(0, 0), reach: 0 } }
}

data Progress { executed: Int, borrowed: Int, request: Request? }

fn Creature.run_for(edit self, edit world: World, budget: Size) -> Progress {
  var left: Int = budget
  before = world.borrowed
  request = @run(edit world, edit left)
  Progress { executed: budget - left, borrowed: world.borrowed - before, request }
}

fn Bench.run(edit self, budget: Size, reach: Size = 12) -> Progress {
  @world.reach = reach
  @creature.run_for(edit @world, budget)
}

// Returns the next address and the registers after a few instructions.
fn after(code: Str, registers: [Word; 4], budget: Size) -> (Int, [Word; 4]) {
  var bench = Bench(code, registers)
  _ = bench.run(budget)
  (bench.creature.processor.next, bench.creature.processor.registers)
}

test after {
  "00 13", [1, 2, 3, 4], 2             => (2, [1, 2, 3, 4])

  // Arithmetic goes round the circle.
  "79", [1, 2, 3, 4], 1                => (1, [1, 2, 2, 4])
  "81", [30, 5, 0, 0], 1               => (1, [3, 5, 0, 0])
  "91", [3, 5, 0, 0], 1                => (1, [30, 5, 0, 0])
  "a0 bc", [31, 0, 0, 0], 2            => (2, [0, 0, 0, 31])
  "c8", [1, 1, 0, 1], 1                => (2, [1, 1, 0, 1])
  "c8", [0, 0, 1, 0], 1                => (1, [0, 0, 1, 0])

  // A search finds the closest mark that has its label, or changes nothing.
  "15 15 16 25", [9, 9, 9, 9], 4       => (4, [1, 9, 9, 9])
  "35 16 15 15", [9, 9, 9, 9], 1       => (1, [9, 3, 9, 9])
  "25 35 45 55", [9, 9, 9, 9], 4       => (4, [9, 9, 9, 9])
  "15 00 55 00 00 15", [0, 0, 0, 0], 3 => (1, [0, 0, 0, 0])
  "15 00 45 15", [0, 0, 0, 0], 3       => (1, [0, 0, 0, 0])
  "15 00 55 15", [0, 0, 0, 0], 3       => (4, [0, 0, 0, 0])
  "55 00 00 15 a0 60", [0, 0, 0, 0], 3 => (1, [1, 0, 0, 0])
}

test "a creature runs a neighbour's code, if that's within reach" {
  code = "55 00 00 00 00 00 00 00  00 00 15 a0 60"
  var near = Bench(code), far = Bench(code)
  expect near.run(4, reach: 10) == Progress { executed: 4, borrowed: 2, request: none }
  expect near.creature.processor.registers[0] == 1
  expect far.run(4, reach: 9).borrowed == 0
}

test "it may ask for one child at a time, from 8 bytes to twice its own size" {
  size = each(0..32)
  var bench = Bench("d6 d6", [0, 0, u32(size), 0])
  request = bench.run(1).request
  expect if 8 <= size <= 16 { request == :room(size, instruction.b) } else { request is none }

  bench.creature.conceive(Block { start: 20, size: 8 }, instruction.b)
  expect bench.creature.processor.registers[1] == 20 and bench.run(1).request is none
}

test "it writes only to its own child" {
  address = each(0..32)
  has_child = each(true, false)
  var bench = Bench("e4 00 00 00 00 00 00 00 77", [8, u32(address), 0, 0])
  if has_child { bench.creature.conceive(Block { start: 24, size: 8 }, 3) }

  everything = Block { start: 0, size: 32 }
  var expected = bench.world.memory.read(everything)
  if has_child and address >= 24 { expected[address] = 0x77 }
  _ = bench.run(1)
  expect bench.world.memory.read(everything) == expected
}

test "a child is born only after as many writes as it has bytes" {
  child = Block { start: 20, size: 8 }
  var bench = Bench("10 e4 f0 40")
  bench.creature.conceive(child, instruction.b)
  expect bench.run(99) == Progress { executed: 1 + 7 * 3 + 2, borrowed: 0, request: :birth }
  expect bench.creature.deliver() == child and bench.creature.child() is none
}

// Returns a copy loop with any label, registers and order. A few have a byte spoiled.
fn any_copy_loop(edit rng: random.Rng) -> List<u8> {
  var registers: List<u8> = [0, 1, 2, 3]
  rng.shuffle(edit registers)
  (x, y, z, label) = (registers[0], registers[1], registers[2], u8(rng.below(16)))
  var middle: List<u8> = [0xa0 + 4 * x, 0xa1 + 4 * y, 0xb2 + 4 * z]
  if rng.below(2) == 0 { middle.push(u8(rng.below(32))) }
  rng.shuffle(edit middle)

  var code = concat([[0x10 + label, 0xe0 + 4 * x + y], middle, [0xc3 + 4 * z, 0x40 + label]])
  if rng.below(8) == 0 { code[rng.below(code.size)] = u8(rng.below(256)) }
  code
}

// The loop, the body, the child and the registers are all put close together, and often by address
// 0, so that they overlap and cross each other's ends in every way.
test "a copy loop does the same in large steps as an instruction at a time" (seed: u64) {
  var rng = random.new(seed)
  for _ in 0..20 {
    size = rng.between(120, 200)
    middle = if rng.below(3) == 0 { rng.below(size) } else { 30 }
    places = List.filled_by(7, _ => (middle + rng.between(-25, 25)).floor_mod(size))

    var memory = Memory(Ring { size })
    for address, byte in rng.bytes(size) { memory.set(address, byte) }
    for offset, byte in any_copy_loop(edit rng) { memory.set((places[0] + offset) % size, byte) }

    var creature = Creature(Block { start: places[1], size: rng.between(1, 40) })
    creature.conceive(Block { start: places[2], size: rng.between(8, 60) }, 0)
    if rng.below(8) == 0 { _ = creature.deliver() }
    creature.processor.next = u32(places[0])
    for at in 0..4 { creature.processor.registers[at] = u32(places[3 + at]) }

    reach = [5, 6, 7, 100, 100, 100][rng.below(6)]
    var world = World { memory, mutator: Mutator(seed, [0, 3, 30][rng.below(3)]), reach }
    var slow = copy creature, slow_world = copy world
    for _ in 0..12 {
      progress = creature.run_for(edit world, rng.below(70))
      var borrowed = 0
      for _ in 0..progress.executed {
        borrowed += Int(not world.memory.ring.is_inside(slow.processor.next, slow.body()))

        // No loop is within a reach of 0, and a write doesn't depend on the reach.
        is_write = instruction.op(slow_world.memory.get(slow.processor.next)) is :write
        slow_world.reach = if is_write { 0 } else { reach }
        _ = slow.run_for(edit slow_world, 1)
      }

      expect creature.state(world) == slow.state(slow_world) and slow.copying.steps == 0
      expect world.memory == slow_world.memory and progress.borrowed == borrowed

      // Between turns, the loop's owner may die or write over it.
      if rng.below(10) == 0 {
        address = (places[0] + rng.below(8)) % size
        world.memory.set(address, 0)
        slow_world.memory.set(address, 0)
      }
    }
  }
}
