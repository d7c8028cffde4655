// Runs a copy loop several laps at a time.
//
// As a creature enters the loop, it works out how many laps will be alike, and sets its registers
// to what they'll be after those. Its turns then only move bytes, at the very moments when single
// writes would have. If it's interrupted, it winds the registers back.
part of creature

// What's left of the laps, up to the jump of the last one. Meanwhile `next` stays at the write.
data Copying {
  id: LoopId = 0,
  steps: u8 = 0,   // 0 if it isn't copying
  writes: u8 = 0,  // 0 if they miss the child, and so do nothing
  is_borrowed: Bool = false,
}

// This keeps a count of steps within a byte. A longer copy is made in several parts.
const most_laps = 255 / copy_loop.longest_lap

// Starts on the copy loop whose write is at `here`, if there is one, and its next laps need no
// care: they stay clear of the last address and the zone's end, their writes all fall in the child
// or all miss it, and none changes the loop or a byte that's about to be read.
inline fn Creature.start_copying(edit self, here: Address, zone: Zone, edit world: World) -> Bool {
  size = world.memory.ring.size
  if here == 0 or here + 8 > size { return false }
  id = world.loops.find(world.memory.word_at(here - 1)) else return false
  shape = world.loops.get(id)
  lap = Int(shape.lap)
  (to, from) = (@get(shape.to.register), @get(shape.from.register))
  remaining = @get(shape.remaining.register)
  if lap > world.reach or here + lap > zone.high or remaining == 0 { return false }
  if max(to, from) + most_laps + 8 > size { return false }

  offset = world.memory.ring.distance(@child_start, to)
  var laps = min(remaining, most_laps), writes = 0
  if offset < @child_size {
    laps = min(laps, @child_size - offset)
    if 0 < to - from < 8 or here - laps <= to < here + lap { return false }
    if world.mutator.clean_writes == 0 { return false }
    writes = laps
    @writes_owed = i32(max(@writes_owed, 0) - writes)
  } else {
    laps = min(laps, size - offset)
  }

  @set(shape.to.register, to + laps)
  @set(shape.from.register, from + laps)
  @set(shape.remaining.register, remaining - laps)
  @processor.next = u32(here)
  @copying = Copying {
    id,
    steps: u8(laps * lap - 1),
    writes: u8(writes),
    is_borrowed: zone.is_borrowed,
  }

  true
}

// Takes up to `budget` steps of a copy loop, and returns how many. If that's fewer, it has stopped.
inline fn Creature.copy_on(edit self, edit world: World, budget: Size) -> Int {
  shape = world.loops.get(@copying.id)
  steps = min(Int(@copying.steps), budget)
  after = @copying.steps - steps
  (writes, later) = (Int(@copying.writes), shape.laps_in(after))
  count = max(writes - later, 0)
  if count > min(world.mutator.clean_writes, 7)
      or not shape.matches(world.memory.word_at(@processor.next - 1)) {
    return @copy_until_interrupted(edit world)
  }

  world.memory.copy_few(@get(shape.from.register) - writes, @get(shape.to.register) - writes, count)
  world.mutator.pass_clean(count)
  @copying.steps = u8(after)
  @copying.writes = u8(writes - count)
  if after == 0 {
    @processor.next += u32(shape.lap) - u32(@get(shape.remaining.register) > 0)
  }

  steps
}

// Goes on as far as a write that goes wrong, or not at all if the loop has been wiped or written
// over since the last turn, and stops there.
fn Creature.copy_until_interrupted(edit self, edit world: World) -> Int {
  shape = copy world.loops.get(@copying.id)
  before = @copying.steps
  if shape.matches(world.memory.word_at(@processor.next - 1)) {
    (writes, count) = (Int(@copying.writes), min(world.mutator.clean_writes, 7))
    world.memory.copy_few(
      @get(shape.from.register) - writes,
      @get(shape.to.register) - writes,
      count,
    )
    world.mutator.pass_clean(count)
    @copying.writes = u8(writes - count)
    @copying.steps = u8((writes - count) * shape.lap - 1)
  }

  steps = before - @copying.steps
  @stop_copying(shape)
  steps
}

// Winds the processor back over the steps that haven't been taken.
fn Creature.stop_copying(edit self, shape: CopyLoop) {
  steps = Int(@copying.steps)
  @set(shape.to.register, @get(shape.to.register) - shape.times_left(shape.to, steps))
  @set(shape.from.register, @get(shape.from.register) - shape.times_left(shape.from, steps))
  @set(
    shape.remaining.register,
    @get(shape.remaining.register) + shape.times_left(shape.remaining, steps),
  )
  @processor.next += u32(shape.lap - 1 - (steps - shape.laps_in(steps - 1) * shape.lap))
  @writes_owed += i32(@copying.writes)
  @copying.steps = 0
}
