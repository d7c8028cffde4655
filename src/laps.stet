// Why a copy loop can be run in large steps. This is only for proofs.
//
// A creature that's in a copy loop has its registers set to what they'll be after its laps. Winding
// them back gives the plain machine that it stands for, and one step of that machine is the same as
// winding back one step less.
import ./copy_loop { CopyLoop, is_in_place }
import ./instruction { mark_for, op }
import ./plain_processor { Machine, Registers }
import ./plain_search { first_behind }

// What's left of some laps, up to the jump of the last one.
pub spec data Laps { shape: CopyLoop, steps: Int, writes: Int, is_borrowed: Bool }

// Returns how many of the steps are at one position in the lap.
pub spec fn Laps.times(self, position: Int) -> Int {
  if @shape.lap == 6 { (@steps + position + 1) / 6 } else { (@steps + position + 1) / 7 }
}

// Returns the position of the next step.
pub spec fn Laps.position(self) -> Int {
  if @shape.lap == 6 { 5 - @steps % 6 } else { 6 - @steps % 7 }
}

// Returns what the steps add to a register.
spec fn Laps.gain(self, register: Int) -> Int {
  if register == @shape.to.register { return @times(@shape.to.position) }
  if register == @shape.from.register { return @times(@shape.from.position) }
  if register == @shape.remaining.register { -@times(@shape.remaining.position) } else { 0 }
}

// Returns the machine as it is before the steps, given its registers after them. If there are none
// and the count has run out, the jump has been skipped.
pub spec fn Laps.wind_back(self, end: Machine) -> Machine {
  is_over = @steps == 0 and end.registers.get(@shape.remaining.register) == 0
  Machine {
    ..end,
    next: end.next + @position() + Int(is_over),
    registers: Registers {
      a: end.registers.a - @gain(0),
      b: end.registers.b - @gain(1),
      c: end.registers.c - @gain(2),
      d: end.registers.d - @gain(3),
    },
    writes_owed: max(end.writes_owed + @writes, 0),
  }
}

// Whether the laps need no care, if they end with these registers. It reads no byte of the memory,
// so no other creature can make it false.
pub spec fn Laps.are_alike(self, end: Machine) -> Bool {
  (size, here, lap) = (end.bytes.size, end.next, @shape.lap)
  (to, from) = (end.registers.get(@shape.to.register), end.registers.get(@shape.from.register))
  remaining = end.registers.get(@shape.remaining.register)
  (begun, writes) = (@times(lap - 1), @times(0))
  0 <= @steps < 255
    and 1 <= here
    and here + 8 <= size
    and lap <= end.reach
    and begun <= to
    and to + 8 <= size
    and begun <= from
    and from + 8 <= size
    and 0 <= remaining
    and remaining + begun < size
    and end.body.start < size
    and end.body.size <= size
    and (every at in here..here + lap { end.has(end.body, at) != @is_borrowed })
    and (@writes == 0 or @writes == writes)
    and (every at in to - writes..to { end.has(end.child, at) == (@writes > 0) })
    and (@writes == 0 or not (0 < to - from < 8))
    and (@writes == 0 or to < here or here + lap <= to - writes)
}

// Returns how many writes there are in the next `taken` steps.
pub spec fn Laps.writes_in(self, taken: Int) -> Int {
  if @writes == 0 { 0 } else { @writes - Laps { ..self, steps: @steps - taken }.times(0) }
}

pub spec fn Laps.after(self, taken: Int) -> Laps {
  Laps { ..self, steps: @steps - taken, writes: @writes - @writes_in(taken) }
}

// Returns the machine after some steps, which have left it with these bytes.
pub spec fn Laps.advance(self, end: Machine, taken: Int, bytes: [u8]) -> Machine {
  count = @writes_in(taken)
  Machine {
    ..end,
    bytes,
    mutator: end.mutator.after_clean(max(min(count, end.mutator.clean_writes), 0)),
    left: end.left - taken,
    borrowed: end.borrowed + if @is_borrowed { taken } else { 0 },
  }
}

// Whether these are the bytes after the next `count` writes, if all were read before any is made.
pub spec fn Laps.copies(self, end: Machine, count: Int, bytes: [u8]) -> Bool {
  to = end.registers.get(@shape.to.register) - @writes
  from = end.registers.get(@shape.from.register) - @writes
  bytes.size == end.bytes.size
    and 0 <= from
    and from + count <= bytes.size
    and every at in 0..bytes.size {
      bytes[at] == end.bytes[if to <= at < to + count { at - to + from } else { at }]
    }
}

// Returns the bytes after the next step.
spec fn Laps.bytes_after_step(self, end: Machine) -> [u8] {
  require @are_alike(end)

  to = end.registers.get(@shape.to.register) - @writes
  from = end.registers.get(@shape.from.register) - @writes
  if @writes_in(1) == 0 { end.bytes } else { end.bytes.with_item_at(to, end.bytes[from]) }
}

proof fn one_step(laps: Laps, end: Machine) {
  require laps.are_alike(end), laps.shape.is_at(end.bytes, end.next), laps.steps > 0
  require laps.writes_in(1) <= end.mutator.clean_writes
  claim laps.wind_back(end).step()
    == laps.after(1).wind_back(laps.advance(end, 1, laps.bytes_after_step(end)))

  (shape, position, rest) = (laps.shape, laps.position(), laps.after(1))
  now = laps.wind_back(end)
  then = rest.wind_back(laps.advance(end, 1, laps.bytes_after_step(end)))
  (mark, byte) = (end.bytes[end.next - 1], end.bytes[end.next + position])
  prove is_in_place(shape.lap, shape.to, shape.from, shape.remaining, mark, position, byte)
  prove end.has(end.body, now.next) != laps.is_borrowed
  prove rest.position() == if position == shape.lap - 1 { 0 } else { position + 1 }
  counts_down(laps, 0)
  counts_down(laps, shape.to.position)
  counts_down(laps, shape.from.position)
  counts_down(laps, shape.remaining.position)
  unfold now.step()
  if position == 0 {
    prove now.step() == then
  } else if position == shape.lap - 1 {
    prove every at in end.next..now.next { end.bytes[at] != mark }
    prove first_behind(end.bytes, now.next, mark_for(byte), end.reach) == end.next - 1
    prove now.step() == then
  } else if position == shape.lap - 2 {
    prove now.step() == then
  } else {
    prove now.step() == then by { cases op(byte) }
  }
}

proof fn counts_down(laps: Laps, position: Int) {
  require 0 <= position < laps.shape.lap, laps.steps > 0
  claim laps.times(position) == laps.after(1).times(position) + Int(position == laps.position())
  claim 0 <= laps.after(1).times(position)
    and laps.times(position) <= laps.times(laps.shape.lap - 1)
}

pub proof fn stay_alike(laps: Laps, end: Machine, taken: Int, bytes: [u8]) {
  require laps.are_alike(end), 0 <= taken <= laps.steps, bytes.size == end.bytes.size
  claim laps.after(taken).are_alike(laps.advance(end, taken, bytes))
}

// Taking several steps at once leaves the turn to end as it would have.
pub proof fn large_step(laps: Laps, end: Machine, taken: Int, bytes: [u8]) {
  require laps.are_alike(end), laps.shape.is_at(end.bytes, end.next), end.status is :running
  require 0 <= taken <= min(laps.steps, end.left)
  require laps.writes_in(taken) <= min(end.mutator.clean_writes, 7)
  require laps.copies(end, laps.writes_in(taken), bytes)
  decreases taken
  claim laps.after(taken).wind_back(laps.advance(end, taken, bytes)).finish()
    == laps.wind_back(end).finish()

  if taken == 0 { return }

  rest = laps.after(1)
  moved = laps.advance(end, 1, laps.bytes_after_step(end))
  prove laps.writes_in(1) + rest.writes_in(taken - 1) == laps.writes_in(taken)
  prove 0 <= laps.writes_in(1) <= 1 and 0 <= rest.writes_in(taken - 1)
  one_step(laps, end)

  // The first write changes neither the loop nor a byte that's still to be read.
  prove rest.shape.is_at(moved.bytes, moved.next)
  prove rest.copies(moved, rest.writes_in(taken - 1), bytes)
  large_step(rest, moved, taken - 1, bytes)
}
