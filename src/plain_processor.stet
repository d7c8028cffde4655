// The instructions as README.md gives them, run one at a time. This is only for claims.
import ./instruction { mark_for, op, source, target }
import ./mutation { Mutator }
import ./plain_search { closest, first_ahead, first_behind, wrap }
import ./ring { Block }

pub spec data Registers { a: Int, b: Int, c: Int, d: Int }

pub spec fn Registers.get(self, register: Int) -> Int {
  if register == 0 { @a } else if register == 1 { @b } else if register == 2 { @c } else { @d }
}

spec fn Registers.set(self, register: Int, value: Int) -> Registers {
  Registers {
    a: if register == 0 { value } else { @a },
    b: if register == 1 { value } else { @b },
    c: if register == 2 { value } else { @c },
    d: if register == 3 { value } else { @d },
  }
}

pub spec type Status = running | needs_room(size: Int, answer_in: Int) | needs_birth

// One creature in its turn, and all that it can see or change.
pub spec data Machine {
  bytes: List<u8>,
  mutator: Mutator,
  reach: Int,
  body: Block,
  child: Block?,
  next: Int,
  resume_at: Int,
  registers: Registers,
  writes_owed: Int,
  left: Int,
  borrowed: Int,
  status: Status,
}

pub spec fn Machine.has(self, block: Block?, address: Int) -> Bool {
  block is some(held)
    and (held.start <= address < held.start + held.size
      or address + @bytes.size < held.start + held.size)
}

// Runs until no instructions are left, or one needs the soup's help.
pub spec fn Machine.finish(self) -> Machine {
  opaque

  decreases max(@left, 0)

  if @left <= 0 or @status is not :running { self } else { @step().finish() }
}

pub spec fn Machine.step(self) -> Machine {
  opaque

  claim result.left == @left - 1

  done = if 0 <= @next < @bytes.size { @execute(@bytes[@next]) } else { self }
  Machine { ..done, left: @left - 1, borrowed: @borrowed + Int(not @has(@body, @next)) }
}

spec fn Machine.execute(self, byte: u8) -> Machine {
  require 0 <= @next < @bytes.size

  size = @bytes.size
  on = Machine { ..self, next: wrap(@next + 1, size) }
  (x, y) = (@registers.get(target(byte)), @registers.get(source(byte)))
  behind = first_behind(@bytes, @next, mark_for(byte), @reach)
  ahead = first_ahead(@bytes, @next, mark_for(byte), @reach)
  either_way = closest(@bytes, @next, mark_for(byte), @reach)
  match op(byte) {
    :rest | :mark => on
    :behind => if behind is some(mark) { on.set(instruction.a, mark) } else { on }
    :ahead => if ahead is some(mark) { on.set(instruction.b, mark + 1) } else { on }
    :jump => if behind is some(mark) { on.go_to(mark + 1) } else { on }
    :call => if either_way is some(mark) {
      Machine { ..on.go_to(mark + 1), resume_at: on.next }
    } else {
      on
    }
    :resume => on.go_to(@resume_at)
    :move => on.set(target(byte), y)
    :add => on.set(target(byte), x + y)
    :subtract => on.set(target(byte), x - y)
    :increment => on.set(target(byte), x + 1)
    :decrement => on.set(target(byte), x - 1)
    :unless_0 => if x == 0 { on.go_to(@next + 2) } else { on }
    :ask => if @child is none and 8 <= y <= 2 * @body.size {
      Machine { ..on, status: :needs_room(y, target(byte)) }
    } else {
      on
    }
    :write => on.write(target(byte), source(byte))
    :divide => if @child is not none and @writes_owed == 0 {
      Machine { ..on, status: :needs_birth }
    } else {
      on
    }
  }
}

spec fn Machine.set(self, register: Int, value: Int) -> Machine {
  Machine { ..self, registers: @registers.set(register, wrap(value, @bytes.size)) }
}

spec fn Machine.go_to(self, address: Int) -> Machine {
  Machine { ..self, next: wrap(address, @bytes.size) }
}

pub spec fn Machine.write(self, target: Int, source: Int) -> Machine {
  (to, from) = (@registers.get(target), @registers.get(source))
  if not (0 <= to < @bytes.size and 0 <= from < @bytes.size and @has(@child, to)) { return self }

  fate = @mutator.fate()
  byte = if fate is some(:flip(bits)) { @bytes[from] ^ bits } else { @bytes[from] }
  written = Machine {
    ..self,
    bytes: @bytes.with_item_at(to, byte),
    mutator: @mutator.after_write(),
    writes_owed: max(@writes_owed - 1, 0),
  }

  match fate {
    some(:skip(bytes)) => written.set(source, from + bytes)
    some(:repeat(bytes)) => written.set(source, from - bytes)
    else => written
  }
}

// A turn changes no byte outside the child.
pub proof fn only_the_child_changes(machine: Machine) {
  decreases max(machine.left, 0)
  claim machine.finish().bytes.size == machine.bytes.size
  claim every at in 0..machine.bytes.size {
    machine.has(machine.child, at) or machine.finish().bytes[at] == machine.bytes[at]
  }

  if machine.left > 0 and machine.status is :running { only_the_child_changes(machine.step()) }
}

// Passing over several rests and marks at once leaves the turn to end as it would have.
pub proof fn pass_rests(machine: Machine, count: Int, is_borrowed: Bool) {
  here = machine.next
  size = machine.bytes.size

  require machine.status is :running, 1 <= count <= machine.left, 0 <= here, here + count <= size
  require every at in here..here + count { op(machine.bytes[at]) is :rest | :mark }
  require every at in here..here + count { machine.has(machine.body, at) != is_borrowed }
  decreases count

  claim machine.finish()
    == Machine {
      ..machine,
      next: wrap(here + count, size),
      left: machine.left - count,
      borrowed: machine.borrowed + if is_borrowed { count } else { 0 },
    }.finish()

  if count > 1 { pass_rests(machine.step(), count - 1, is_borrowed) }
}
