// The creature that seeds the soup, unless the user gives another.
//
// It's wasteful on purpose. Its rests are room for evolution to cut or to fill, and its copy loop
// is a subroutine at its tail, so a mutant that has lost the tail can call a neighbour's. The
// tail's mark is one bit away from a rest, which makes that an easy mutation.
pub const genome: List<u8> = [
  0x11,  // mark 1          The head.
  0x21,  // behind 1        a = my start
  0x30,  // ahead 0         b = my end
  0x79,  // move c, b
  0x98,  // subtract c, a   c = my size
  0x00,
  0x00,
  0xd6,  // ask b, c        b = my child's start
  0x52,  // call 2
  0xf0,  // divide
  0x41,  // jump 1
  0x00,
  0x00,
  0x00,
  0x00,
  0x00,
  0x12,  // mark 2          Copies c bytes from a to b.
  0xe4,  // write b, a
  0xa0,  // increment a
  0xa4,  // increment b
  0xb8,  // decrement c
  0x00,
  0xc8,  // unless_0 c
  0x42,  // jump 2
  0x60,  // resume
  0x00,
  0x00,
  0x10,  // mark 0          The tail.
]
