// A run's history is kept as the FNV-1a hash of its events. These add to one without copying.
import fnv
import ./memory { Memory }
import ./ring { Block }

const prime: u64 = 0x100_0000_01b3

// Hashing a zero byte only multiplies by the prime, so four of them can be done at once.
const four_zeros = prime *% prime *% prime *% prime

// Adds a number, as eight bytes with the lowest first.
pub inline fn with_number(earlier: u64, number: Size) -> u64 {
  small = u32.of(number) else return fnv.hash_64(u64(number).le_bytes(), earlier)
  var hash = earlier
  for at in 0..3 { hash = (hash ^ u8.wrap(small >> (8 * at))) *% prime }
  (hash ^ (small >> 24)) *% (prime *% four_zeros)
}

pub inline fn with_block(earlier: u64, memory: Memory, block: Block) -> u64 {
  (head, tail) = memory.pieces(block)
  fnv.hash_64(tail, fnv.hash_64(head, earlier))
}

test "a number is hashed as its bytes are" (earlier: u64, bits: u64, shift: u8) {
  number = (bits >> 8) >> (shift % 56)
  expect with_number(earlier, Int(number)) == fnv.hash_64(number.le_bytes(), earlier)
}
