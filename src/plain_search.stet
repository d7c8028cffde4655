// What a search for a byte should find, in a circular memory. This is only for claims.

// Returns the address that a number stands for, if it's no more than a lap out of range.
pub spec fn wrap(address: Int, size: Int) -> Int {
  if address < 0 { address + size } else if address >= size { address - size } else { address }
}

// Returns how many steps ahead lead from one address to another. Coming back takes a whole lap.
spec fn steps_between(from: Int, to: Int, size: Int) -> Int {
  if to > from { to - from } else { to - from + size }
}

// Returns how far ahead the byte is, looking `steps` away first, or more than a lap if it's
// nowhere.
spec fn distance_ahead(bytes: [u8], from: Int, byte: u8, steps: Int) -> Int {
  opaque

  require 0 <= from < bytes.size, 1 <= steps <= bytes.size + 1
  decreases bytes.size + 1 - steps
  claim steps <= result <= bytes.size + 1
  claim result > bytes.size or bytes[wrap(from + result, bytes.size)] == byte
  claim every at in 0..bytes.size {
    if steps <= steps_between(from, at, bytes.size) < result { bytes[at] != byte }
  }

  if steps > bytes.size or bytes[wrap(from + steps, bytes.size)] == byte { return steps }
  distance_ahead(bytes, from, byte, steps + 1)
}

spec fn distance_behind(bytes: [u8], from: Int, byte: u8, steps: Int) -> Int {
  opaque

  require 0 <= from < bytes.size, 1 <= steps <= bytes.size + 1
  decreases bytes.size + 1 - steps
  claim steps <= result <= bytes.size + 1
  claim result > bytes.size or bytes[wrap(from - result, bytes.size)] == byte
  claim every at in 0..bytes.size {
    if steps <= steps_between(at, from, bytes.size) < result { bytes[at] != byte }
  }

  if steps > bytes.size or bytes[wrap(from - steps, bytes.size)] == byte { return steps }
  distance_behind(bytes, from, byte, steps + 1)
}

pub spec fn first_ahead(bytes: [u8], from: Int, byte: u8, reach: Int) -> Int? {
  require 0 <= from < bytes.size

  steps = distance_ahead(bytes, from, byte, 1)
  if steps <= reach and steps <= bytes.size { wrap(from + steps, bytes.size) } else { none }
}

pub spec fn first_behind(bytes: [u8], from: Int, byte: u8, reach: Int) -> Int? {
  require 0 <= from < bytes.size

  steps = distance_behind(bytes, from, byte, 1)
  if steps <= reach and steps <= bytes.size { wrap(from - steps, bytes.size) } else { none }
}

// A tie goes behind.
pub spec fn closest(bytes: [u8], from: Int, byte: u8, reach: Int) -> Int? {
  require 0 <= from < bytes.size

  if distance_behind(bytes, from, byte, 1) <= distance_ahead(bytes, from, byte, 1) {
    first_behind(bytes, from, byte, reach)
  } else {
    first_ahead(bytes, from, byte, reach)
  }
}
