import random
import tasks
import ./plain_allocator { ListAllocator, PlainAllocator }

// Returns the free blocks, in order of address.
pub fn free_blocks(memory: Allocator) -> List<Block> {
  var blocks = List<Block>()
  memory.each_free_block(block => blocks.push(block))
  blocks
}

// Builds a memory from a picture, in which a dot is a free byte, and any other is a block.
fn pictured(picture: Str) -> Allocator {
  first = Block { start: 0, size: 1 }
  var memory = Allocator(Ring { size: picture.size }, first)
  for _ in 1..picture.size { _ = memory.allocate(:lowest, 1, first) }
  for start, byte in picture.bytes {
    if byte == '.' { memory.release(Block { start, size: 1 }) }
  }

  memory
}

// Returns where a child goes, if its parent is the P in the picture.
fn placed(picture: Str, policy: Policy, size: Length) -> Int? {
  parent = Block { start: picture.find('P') else panic("a picture has a parent"), size: 1 }
  var memory = pictured(picture)
  memory.allocate(policy, size, parent)?.start
}

test placed {
  "#...#..#.....P##...", :nearest, 2  => 11
  "#...#..#.....P##...", :lowest, 2   => 1
  "#...#..#.....P##...", :tightest, 2 => 5
  "#...#..#.....P##...", :tightest, 3 => 1
  "#...#..#.....P##...", :nearest, 6  => none
  "#...#..#.....P##...", :lowest, 6   => none
  "#...#..#.....P##...", :tightest, 6 => none

  // A tie goes ahead, and distances are measured round the circle.
  "#..#P#..#", :nearest, 2            => 6
  "P##..#..#", :nearest, 2            => 6
  "#..#..##P", :nearest, 2            => 1

  // The free bytes at the two ends are one block.
  "..P#...#..", :lowest, 2            => 0
  "..P#...#..", :lowest, 3            => 4
  "..P#...#..", :lowest, 4            => 8
  "..P#...#..", :nearest, 3           => 9
  "..P#...#..", :tightest, 2          => 4
}

// The real allocator beside the plain one. Each call is made in both, which have to agree.
data Twins { memory: Allocator, plain: PlainAllocator }

fn Twins.new(total: Length, first: Block, smallest: Length) -> Twins {
  var plain = PlainAllocator(total)
  plain.set(first, true)
  Twins { memory: Allocator(Ring { size: total }, first, smallest), plain }
}

fn Twins.allocate(edit self, policy: Policy, size: Length, parent: Block) -> Block? {
  expected = @plain.choose(policy, size, parent)
  expect @memory.has_room_for(size) == (expected is not none)
  expect @memory.allocate(policy, size, parent) == expected
  if expected is some(block) { @plain.set(block, true) }
  @expect_same_space()
  expected
}

fn Twins.occupy(edit self, block: Block) {
  @memory.occupy(block)
  @plain.set(block, true)
  @expect_same_space()
}

fn Twins.release(edit self, block: Block) {
  @memory.release(block)
  @plain.set(block, false)
  @expect_same_space()
}

fn Twins.expect_same_space(self) {
  free = free_blocks(@memory)
  expect free == @plain.free_blocks() and @memory.occupied == @plain.occupied()
  expect free.sum(block => block.size) + @memory.occupied == @memory.ring.size
}

// Returns a least size for blocks, and the size of a memory that has room for one or more.
fn any_sizes(edit rng: random.Rng, extra_size: u8) -> (Length, Length) {
  smallest = [1, 1, 2, 5, 8][rng.below(5)]
  (smallest, smallest + Int(extra_size))
}

fn any_policy(edit rng: random.Rng) -> Policy { Policy.all[rng.below(Policy.all.size)] }

test "every request in every memory of up to 7 bytes matches a plain scan" {
  total = each(1..=7)
  policy = each(Policy.all)
  for taken_bits in 1..1 << total {
    is_taken = List.filled_by(total, address => ((taken_bits >> address) & 1) == 1)
    picture = is_taken.map(taken => if taken { "#" } else { "." }).join("")
    for start in 0..total {
      if not is_taken[start] { continue }
      for size in 1..=total {
        var twins = Twins { memory: pictured(picture), plain: PlainAllocator { is_taken } }
        _ = twins.allocate(policy, size, Block { start, size: 1 })
      }
    }
  }
}

test "a long run of births and deaths matches a plain scan" (seed: u32, extra_size: u8) {
  var rng = random.new(seed)
  (smallest, total) = any_sizes(edit rng, extra_size)
  first = Block { start: rng.below(total), size: rng.between(smallest, min(total, smallest + 8)) }
  var twins = Twins(total, first, smallest), listed = ListAllocator(total, first)
  var blocks: List<Block> = [first]
  for _ in 0..200 {
    chosen = rng.below(blocks.size)
    if blocks.size > 1 and rng.below(5) < 2 {
      block = blocks.swap_remove(chosen)
      twins.release(block)
      listed.release(block)
    } else {
      (policy, size) = (any_policy(edit rng), smallest + rng.below(9))
      child = twins.allocate(policy, size, blocks[chosen])
      expect listed.allocate(policy, size, blocks[chosen]) == child
      if child is some(block) { blocks.push(block) }
    }

    expect listed.free_blocks() == twins.plain.free_blocks()
      and listed.occupied == twins.plain.occupied()
  }
}

test "blocks that are occupied where the caller likes are like any others" (seed: u32, extra: u8) {
  var rng = random.new(seed)
  (smallest, total) = any_sizes(edit rng, extra)
  first = Block { start: 0, size: smallest }
  var twins = Twins(total, first, smallest), blocks = List<Block>()
  for _ in 0..100 {
    block = Block { start: rng.below(total), size: smallest + rng.below(9) }
    end = block.start + block.size
    if end <= total and not twins.plain.is_taken[block.start..end].has(true) {
      twins.occupy(block)
      blocks.push(block)
    } else if not blocks.is_empty() and rng.below(2) == 0 {
      twins.release(blocks.swap_remove(rng.below(blocks.size)))
    } else if twins.allocate(any_policy(edit rng), block.size, first) is some(child) {
      blocks.push(child)
    }
  }
}

test "the largest memory works at its last address" {
  parent = Block { start: ring.max_size - 3, size: 2 }
  var memory = Allocator(Ring { size: ring.max_size }, parent)
  child = Block { start: ring.max_size - 1, size: ring.max_size - 2 }
  expect memory.allocate(each(Policy.all), child.size, parent) == child
  memory.release(parent)
  expect free_blocks(memory) == [parent]
}

// Returns the sizes of some free blocks, in order of address. They rise or fall in a few long
// slopes, and each slope is a chain in the tree.
fn sloping_sizes(edit rng: random.Rng, count: Size) -> List<Int> {
  var sizes = List<Int>()
  slopes = rng.between(1, 3)
  for _ in 0..slopes {
    var slope = List.filled_by(count / slopes, step => 1 + step)
    if rng.below(2) == 0 { slope.reverse() }
    sizes += slope
  }

  sizes
}

// Plants bodies between such blocks in some order, and then places and releases many children.
fn work_on_slopes(seed: u32) {
  var rng = random.new(seed), bodies = List<Block>(), end = 0
  body_size = [8, 1000][rng.below(2)]  // A long one keeps the free blocks far apart.
  for gap in sloping_sizes(edit rng, 6000) {
    bodies.push(Block { start: end, size: body_size })
    end += body_size + gap
  }

  var plants = copy bodies[1..]
  match rng.below(3) {
    0 => plants.reverse()
    1 => rng.shuffle(edit plants)
    else => {}
  }

  var memory = Allocator(Ring { size: end + rng.below(2) * 100_000 }, bodies[0], 8)
  for plant in plants { memory.occupy(plant) }

  free = free_blocks(memory)
  for policy in Policy.all {
    for at in [0, bodies.size / 2, rng.below(bodies.size), bodies.size - 1] {
      for _ in 0..1000 {
        child = memory.allocate(policy, rng.between(8, 30), bodies[at]) else panic("there's room")
        memory.release(child)
      }
    }
  }

  expect free_blocks(memory) == free
}

// A test's processor time is counted in steps, so the verdict is the same on any machine.
test "no layout of free blocks makes planting, placing or releasing slow" (seed: u32) {
  tasks.isolated(limits: tasks.Limits { cpu: :total(20ms) }, () => work_on_slopes(seed))
}
