// The instruction set. Every byte is an instruction, so no mutation makes one that's invalid.
//
// A byte's first hex digit is its operation. The second is a label, or two registers of two bits
// each, which are called the target and the source.
import codec

type Operands = nothing | label | one_register | two_registers

pub table Op | operands: Operands {
  rest       | :nothing        // Does nothing. Free memory is full of these.
  mark       | :label          // Does nothing, but can be searched for.
  behind     | :label          // a = the address of the closest such mark behind
  ahead      | :label          // b = the address after the closest such mark ahead
  jump       | :label          // Goes on after the closest such mark behind.
  call       | :label          // Goes on after the closest such mark in either direction.
  resume     | :nothing        // Goes on after the last call.
  move       | :two_registers  // target = source
  add        | :two_registers  // target += source
  subtract   | :two_registers  // target -= source
  increment  | :one_register   // target += 1
  decrement  | :one_register   // target -= 1
  unless_0   | :one_register   // Skips the next instruction if the target is 0.
  ask        | :two_registers  // target = the address of a new child of `source` bytes
  write      | :two_registers  // Copies the byte at `source` to `target`, if that's in the child.
  divide     | :nothing        // Gives birth to the child, if it has been written.
}

// In each byte of a word, the bits that are all 0 only in a rest or a mark.
pub const active_bits: u64 = 0xe0e0_e0e0_e0e0_e0e0

// A register's number. They're called a to d.
pub type Register = Int where 0 <= it < 4

pub const a = 0
pub const b = 1

// A lookup in `Op.all` would cost the processor a load for each instruction.
pub inline fn op(byte: u8) -> Op {
  match byte >> 4 {
    0 => :rest
    1 => :mark
    2 => :behind
    3 => :ahead
    4 => :jump
    5 => :call
    6 => :resume
    7 => :move
    8 => :add
    9 => :subtract
    10 => :increment
    11 => :decrement
    12 => :unless_0
    13 => :ask
    14 => :write
    15 => :divide
    else => panic("a hex digit is below 16")
  }
}

pub fn target(byte: u8) -> Register { (byte >> 2) & 3 }
pub fn source(byte: u8) -> Register { byte & 3 }

// Returns the mark that has the same label as this instruction.
pub fn mark_for(byte: u8) -> u8 {
  claim op(result) == :mark and result % 16 == byte % 16

  0x10 + byte % 16
}

fn letter(register: Register) -> Char { Char("abcd"[register]) }

fn describe(byte: u8) -> Text {
  name = op(byte).name
  match op(byte).operands {
    :nothing => name
    :label => "{name} {byte % 16}"
    :one_register => "{name} {letter(target(byte))}"
    :two_registers => "{name} {letter(target(byte))}, {letter(source(byte))}"
  }
}

// Returns a line for each byte of a genome, with its offset, its value and its meaning.
pub fn listing(genome: [u8]) -> Text {
  var text = ""
  for offset, byte in genome {
    text.add("{"{offset}".pad_start(4)}  {codec.hex([byte])}  {describe(byte)}\n")
  }

  text
}
