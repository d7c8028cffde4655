// Searches a circular memory for a byte by reading it, which takes longer for a longer reach.
import masks
import ./plain_search { closest, first_ahead, first_behind }
import ./ring { Address, Block, Ring, pieces }

// Which way a search looks. If it looks either way, a tie goes behind.
pub type Way = ahead | behind | either

// What a search should find.
pub spec fn Way.first(self, bytes: [u8], from: Int, byte: u8, reach: Int) -> Int? {
  require 0 <= from < bytes.size

  match self {
    :ahead => first_ahead(bytes, from, byte, reach)
    :behind => first_behind(bytes, from, byte, reach)
    :either => closest(bytes, from, byte, reach)
  }
}

pub inline fn find(bytes: [u8], way: Way, from: Address, byte: u8, reach: Size) -> Address? {
  proved require from < bytes.size <= ring.max_size
  claim result == way.first(bytes, from, byte, reach)

  match way {
    :ahead => ahead(bytes, from, byte, reach)
    :behind => behind(bytes, from, byte, reach)
    :either => either_way(bytes, from, byte, reach)
  }
}

// A scan compares this many bytes at once. A window never crosses address 0.
pub const window = 32

// Returns how far ahead of `from` the first `byte` is, or `window + 1` if it's further than that.
pub inline fn steps_ahead(bytes: [u8], from: Int, byte: u8) -> Int {
  claim 1 <= result <= window + 1 and (result > window or bytes[from + result] == byte)
  claim every at in from + 1..from + result { bytes[at] != byte }

  seen = bytes[from + 1..from + 1 + window]
  masks.bitmask_x32(k => seen[k] == byte).trailing_zeros() + 1
}

// Returns how far behind `from` the last `byte` is, or `window + 1` if it's further than that.
pub inline fn steps_behind(bytes: [u8], from: Int, byte: u8) -> Int {
  claim 1 <= result <= window + 1 and (result > window or bytes[from - result] == byte)
  claim every at in from - result + 1..from { bytes[at] != byte }

  seen = bytes[from - window..from]
  masks.bitmask_x32(k => seen[k] == byte).leading_zeros() + 1
}

inline fn ahead(bytes: [u8], from: Address, byte: u8, reach: Size) -> Address? {
  proved require from < bytes.size <= ring.max_size
  claim result == first_ahead(bytes, from, byte, reach)

  if from + reach + window >= bytes.size { return ahead_across_zero(bytes, from, byte, reach) }
  for searched in 0..reach by window {
    steps = steps_ahead(bytes, from + searched, byte)
    if steps <= window {
      return if searched + steps <= reach { from + searched + steps } else { none }
    }
  }

  none
}

inline fn behind(bytes: [u8], from: Address, byte: u8, reach: Size) -> Address? {
  proved require from < bytes.size <= ring.max_size
  claim result == first_behind(bytes, from, byte, reach)

  if from < reach + window { return behind_across_zero(bytes, from, byte, reach) }
  for searched in 0..reach by window {
    steps = steps_behind(bytes, from - searched, byte)
    if steps <= window {
      return if searched + steps <= reach { from - searched - steps } else { none }
    }
  }

  none
}

// It looks both ways at once, so that it reads no further than the closest.
inline fn either_way(bytes: [u8], from: Address, byte: u8, reach: Size) -> Address? {
  proved require from < bytes.size <= ring.max_size
  claim result == closest(bytes, from, byte, reach)

  var searched = 0
  while window <= from - searched and from + searched + window < bytes.size {
    back = steps_behind(bytes, from - searched, byte)
    forward = steps_ahead(bytes, from + searched, byte)
    steps = searched + min(back, forward)
    if steps > reach { return none }
    searched += window
    if steps <= searched {
      return if back <= forward { from - steps } else { from + steps }
    }
  }

  either_way_across_zero(bytes, from, byte, reach)
}

// The rest are for a scan whose windows could cross address 0.

inline fn ahead_across_zero(bytes: [u8], from: Address, byte: u8, reach: Size) -> Address? {
  proved require from < bytes.size <= ring.max_size
  claim result == first_ahead(bytes, from, byte, reach)

  if reach == 0 { return none }
  start = Ring { size: bytes.size }.ahead(from, 1)
  (head, tail) = pieces(bytes, Block { start, size: min(reach, bytes.size) })
  if head.find(byte) is some(offset) { start + offset } else { try tail.find(byte) }
}

inline fn behind_across_zero(bytes: [u8], from: Address, byte: u8, reach: Size) -> Address? {
  proved require from < bytes.size <= ring.max_size
  claim result == first_behind(bytes, from, byte, reach)

  if reach == 0 { return none }
  size = min(reach, bytes.size)
  start = Ring { size: bytes.size }.behind(from, size)
  (head, tail) = pieces(bytes, Block { start, size })
  if tail.find_last(byte) is some(address) { address } else { start + try head.find_last(byte) }
}

simd fn either_way_across_zero(bytes: [u8], from: Address, byte: u8, reach: Size) -> Address? {
  proved require from < bytes.size <= ring.max_size
  claim result == closest(bytes, from, byte, reach)

  found = behind(bytes, from, byte, reach) else return ahead(bytes, from, byte, reach)
  ahead(bytes, from, byte, Ring { size: bytes.size }.bytes_between(found, from)) else found
}
