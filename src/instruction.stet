// The instruction set. Every byte is an instruction, so no mutation makes one that's invalid.
//
// A byte's first hex digit is its operation. The second is a label, or two registers of two bits
// each, which are called the target and the source.
import codec

type Operands = nothing | label | one_register | two_registers

pub table Op | operands: Operands {
  rest       | :nothing        // Does nothing. Free memory is full of these.
  mark       | :label          // Does nothing, but can be searched for.
  behind     | :label          // a = the address of the closest such mark behind
  ahead      | :label          // b = the address after the closest such mark ahead
  jump       | :label          // Goes on after the closest such mark behind.
  call       | :label          // Goes on after the closest such mark in either direction.
  resume     | :nothing        // Goes on after the last call.
  move       | :two_registers  // target = source
  add        | :two_registers  // target += source
  subtract   | :two_registers  // target -= source
  increment  | :one_register   // target += 1
  decrement  | :one_register   // target -= 1
  unless_0   | :one_register   // Skips the next instruction if the target is 0.
  ask        | :two_registers  // target = the address of a new child of `source` bytes
  write      | :two_registers  // Copies the byte at `source` to `target`, if that's in the child.
  divide     | :nothing        // Gives birth to the child, if it has been written.
}

// In each byte of a word, the bits that are all 0 only in a rest or a mark.
pub const active_bits: u64 = 0xe0e0_e0e0_e0e0_e0e0

// A register's number. They're called a to d.
pub type Register = Int where 0 <= it < 4

pub const a = 0
pub const b = 1

// A lookup in `Op.all` would cost the processor a load for each instruction.
pub table op(byte: u8) -> Op {
  0x00..=0x0f => :rest
  0x10..=0x1f => :mark
  0x20..=0x2f => :behind
  0x30..=0x3f => :ahead
  0x40..=0x4f => :jump
  0x50..=0x5f => :call
  0x60..=0x6f => :resume
  0x70..=0x7f => :move
  0x80..=0x8f => :add
  0x90..=0x9f => :subtract
  0xa0..=0xaf => :increment
  0xb0..=0xbf => :decrement
  0xc0..=0xcf => :unless_0
  0xd0..=0xdf => :ask
  0xe0..=0xef => :write
  0xf0..=0xff => :divide
}

pub fn target(byte: u8) -> Register { (byte >> 2) & 3 }
pub fn source(byte: u8) -> Register { byte & 3 }

// The processor and its plain version both use these, so they're tied to README.md's digits here.
pub proof fn digits_are_decoded(byte: u8) {
  claim Int(op(byte)) == byte / 16
  claim target(byte) == byte % 16 / 4 and source(byte) == byte % 4
}

pub const labels = 16

pub inline fn label(byte: u8) -> Int { byte % labels }

// This is the mark with label 0, and the others follow it.
pub const first_mark = 0x10

pub inline fn is_mark(byte: u8) -> Bool {
  claim result == (op(byte) is :mark)

  first_mark <= byte < first_mark + labels
}

// Returns the mark that has the same label as this instruction.
pub fn mark_for(byte: u8) -> u8 {
  claim op(result) == :mark and result % 16 == byte % 16

  first_mark + byte % labels
}

fn letter(register: Register) -> Char { Char("abcd"[register]) }

fn describe(byte: u8) -> Text {
  name = op(byte).name
  match op(byte).operands {
    :nothing => name
    :label => "{name} {label(byte)}"
    :one_register => "{name} {letter(target(byte))}"
    :two_registers => "{name} {letter(target(byte))}, {letter(source(byte))}"
  }
}

// Returns a line for each byte of a genome, with its offset, its value and its meaning.
pub fn listing(genome: [u8]) -> Text {
  var text = ""
  for offset, byte in genome {
    text.add("{"{offset}".pad_start(4)}  {codec.hex([byte])}  {describe(byte)}\n")
  }

  text
}
