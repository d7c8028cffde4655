// Runs a copy loop several laps at a time.
//
// As a creature enters the loop, it works out how many laps will be alike, and sets its registers
// to what they'll be after those. Its turns then only move bytes, at the very moments when single
// writes would have. If it's interrupted, it winds the registers back.
part of creature

// What's left of the laps, up to the jump of the last one. Meanwhile `next` stays at the write.
data Copying {
  id: LoopId = 0,
  steps: u8 = 0,   // 0 if it isn't copying
  writes: u8 = 0,  // 0 if they miss the child, and so do nothing
  is_borrowed: Bool = false,
}

spec fn Creature.laps(self, world: World) -> Laps {
  require @copying.id < world.loops.known.size

  Laps {
    shape: world.loops.known[@copying.id],
    steps: @copying.steps,
    writes: @copying.writes,
    is_borrowed: @copying.is_borrowed,
  }
}

// Whether it's in a copy loop, and nothing can stop it from taking a step there.
spec fn Creature.is_ready_to_copy(self, world: World) -> Bool {
  @is_copying()
    and @copying.id < world.loops.known.size
    and 1 <= @processor.next <= world.memory.ring.size - 8
    and world.loops.known[@copying.id].matches(world.memory.word_at(@processor.next - 1))
    and (@copying.writes == 0 or world.mutator.clean_writes > 0)
}

// This keeps a count of steps within a byte. A longer copy is made in several parts.
const most_laps = 255 / longest_lap

// Writes are made together only if none of them goes wrong, and they fit in one copy of a word.
inline fn World.most_writes_at_once(self) -> Size { min(@mutator.clean_writes, most_copied) }

// Starts on the copy loop whose write is at `here`, if there is one, and its next laps need no
// care: they stay clear of the last address and the zone's end, their writes all fall in the child
// or all miss it, and none changes the loop or a byte that's about to be read.
inline fn Creature.start_copying(edit self, here: Address, zone: Zone, edit world: World) -> Bool {
  proved require @suits(world) and not @is_copying()
  proved require @is_zone(zone, world.memory.ring) and zone.low <= here < zone.high
  claim @machine(world, 0, none)
    == if result {
      Machine { ..(old self).machine(old world, 0, none), next: here }
    } else {
      (old self).machine(old world, 0, none)
    }

  claim if result { @is_ready_to_copy(world) } else { self == old self }
  claim @suits(world) and world.follows(old world)

  size = world.memory.ring.size
  if here == 0 or here + 8 > size { return false }
  id = world.loops.find(world.memory.word_at(here - 1)) else return false
  shape = world.loops.get(id)
  lap = Int(shape.lap)
  (to, from) = (@get(shape.to.register), @get(shape.from.register))
  remaining = @get(shape.remaining.register)
  if lap > world.reach or here + lap > zone.high or remaining == 0 { return false }
  if max(to, from) + most_laps + 8 > size { return false }

  offset = world.memory.ring.distance(@child_start, to)
  var laps = min(remaining, most_laps), writes = 0
  if offset < @child_size {
    laps = min(laps, @child_size - offset)
    if 0 < to - from < 8 or here - laps <= to < here + lap { return false }
    if world.mutator.clean_writes == 0 { return false }
    writes = laps
    @writes_owed = i32(max(@writes_owed, 0) - writes)
  } else {
    laps = min(laps, size - offset)
  }

  @set(shape.to.register, to + laps)
  @set(shape.from.register, from + laps)
  @set(shape.remaining.register, remaining - laps)
  @processor.next = u32(here)
  @copying = Copying {
    id,
    steps: u8(laps * lap - 1),
    writes: u8(writes),
    is_borrowed: zone.is_borrowed,
  }

  prove @copying.steps
    == if lap == shortest_lap { laps * shortest_lap - 1 } else { laps * longest_lap - 1 }
  prove every position in 0..lap { @laps(world).times(position) == laps }
  prove @laps(world).position() == 0
  prove @laps(world).are_alike(@stored(world, 0))
  true
}

// Takes as many steps of a copy loop as are `left`. If it takes fewer, it has stopped.
inline fn Creature.copy_on(edit self, edit world: World, edit left: Int) {
  proved require @suits(world) and @is_copying() and left > 0
  claim @machine(world, left, none).finish()
    == (old self).machine(old world, old left, none).finish()
  claim @suits(world) and world.follows(old world)
  claim @body() == (old self).body() and @child() == (old self).child()
  claim 0 <= left <= old left and (left == 0 or not @is_copying())
  claim if (old self).is_ready_to_copy(old world) { left < old left }

  shape = world.loops.get(@copying.id)
  steps = min(Int(@copying.steps), left)
  after = @copying.steps - steps
  (writes, later) = (Int(@copying.writes), shape.laps_in(after))
  count = max(writes - later, 0)
  prove count == @laps(world).writes_in(steps)
  if count > world.most_writes_at_once()
      or not shape.matches(world.memory.word_at(@processor.next - 1)) {
    left -= @copy_until_interrupted(edit world, proof_only(left))
    return
  }

  (lap, remaining) = (shape.lap, shape.remaining.register)
  @take_steps(shape.from.register, shape.to.register, steps, count, edit world, proof_only(left))
  left -= steps
  spec ended = @laps(world).wind_back(@stored(world, left))
  if after == 0 { @processor.next += u32(lap) - u32(@get(remaining) > 0) }
  prove @machine(world, left, none) == ended
}

// Takes steps of a copy loop that hasn't changed. They have `count` writes, and none goes wrong.
inline fn Creature.take_steps(
  edit self,
  from: Register,
  to: Register,
  steps: Int,
  count: Int,
  edit world: World,
  left: ProofOnly<Int>,
) {
  proved require @suits(world) and @is_copying() and 0 <= steps <= min(@copying.steps, left)
  proved require @laps(world).shape.matches(world.memory.word_at(@processor.next - 1))
  proved require from == @laps(world).shape.from.register and to == @laps(world).shape.to.register
  proved require count == @laps(world).writes_in(steps) <= world.most_writes_at_once()
  claim @suits(world) and world.follows(old world) and @processor == old @processor
  claim @body() == (old self).body() and @child() == (old self).child()
  claim @copying.id == old @copying.id and @laps(world) == (old self).laps(old world).after(steps)
  claim @laps(world).are_alike(@stored(world, 0))
  claim @laps(world).wind_back(@stored(world, left - steps)).finish()
    == (old self).machine(old world, left, none).finish()

  spec (laps, end) = (@laps(world), @stored(world, left))
  proof match_is_the_loop(laps.shape, end.bytes, end.next)
  writes = Int(@copying.writes)
  world.memory.copy_few(@get(from) - writes, @get(to) - writes, count)
  world.mutator.pass_clean(count)
  world.count_borrowed(Int(@copying.is_borrowed) * steps)
  @copying.steps = u8(@copying.steps - steps)
  @copying.writes = u8(writes - count)
  prove @stored(world, left - steps) == laps.advance(end, steps, world.memory.bytes)
  proof stay_alike(laps, end, steps, world.memory.bytes)
  proof large_step(laps, end, steps, world.memory.bytes)
}

// Goes on as far as a write that goes wrong, or not at all if the loop has been wiped or written
// over since the last turn, and stops there. Returns how many steps that took.
fn Creature.copy_until_interrupted(edit self, edit world: World, left: ProofOnly<Int>) -> Int {
  proved require @suits(world) and @is_copying() and left > 0
  proved require not @laps(world).shape.matches(world.memory.word_at(@processor.next - 1))
    or @laps(world).writes_in(min(@copying.steps, left)) > world.most_writes_at_once()
  claim @machine(world, left - result, none).finish()
    == (old self).machine(old world, left, none).finish()
  claim @suits(world) and world.follows(old world) and not @is_copying()
  claim @body() == (old self).body() and @child() == (old self).child()
  claim Int((old self).is_ready_to_copy(old world)) <= result <= left

  shape = copy world.loops.get(@copying.id)
  var steps = 0
  if shape.matches(world.memory.word_at(@processor.next - 1)) {
    count = world.most_writes_at_once()
    steps = @copying.steps - ((@copying.writes - count) * shape.lap - 1)
    prove 0 <= steps < min(@copying.steps, left)
        and @laps(world).writes_in(steps) == count
        and (count == 0 or steps > 0) by {
      cases shape.lap
    }

    @take_steps(shape.from.register, shape.to.register, steps, count, edit world, left)
  }

  spec stopped = @machine(world, left - steps, none)
  @stop_copying(world)
  prove @machine(world, left - steps, none) == stopped
  steps
}

// Winds the processor back over the steps that haven't been taken.
fn Creature.stop_copying(edit self, world: World) {
  claim if (old self).suits(world) and (old self).is_copying() {
    @suits(world) and @machine(world, 0, none) == (old self).machine(world, 0, none)
  }

  claim not @is_copying()

  shape = world.loops.get(@copying.id)
  steps = Int(@copying.steps)
  @set(shape.to.register, @get(shape.to.register) - shape.times_left(shape.to, steps))
  @set(shape.from.register, @get(shape.from.register) - shape.times_left(shape.from, steps))
  @set(
    shape.remaining.register,
    @get(shape.remaining.register) + shape.times_left(shape.remaining, steps),
  )
  @processor.next += u32(shape.lap - 1 - (steps - shape.laps_in(steps - 1) * shape.lap))
  @writes_owed += i32(@copying.writes)
  @copying.steps = 0
}
