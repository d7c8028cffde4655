// The soup's bytes.
import ./ring { Address, Block, Ring }

pub type Memory { pub readonly ring: Ring, bytes: List<u8> } where bytes.size == ring.size

pub fn Memory.new(ring: Ring) -> Memory { Memory { ring, bytes: List.filled(ring.size, u8(0)) } }

pub fn Memory.get(self, address: Address) -> u8 { @bytes[address] }
pub fn Memory.set(edit self, address: Address, byte: u8) { @bytes[address] = byte }

// Whether every byte outside the block, or every byte if there's no block, is as it was before.
pub spec fn Memory.differs_only_in(self, block: Block?, before: Memory) -> Bool {
  @ring == before.ring and every address in 0..@ring.size {
    @bytes[address] == before.bytes[address]
      or (block is some(changed) and @ring.covers(changed, address))
  }
}

// Returns a block's bytes up to the last address, and the rest of them, from address 0.
fn Memory.pieces(self, block: Block) -> ([u8], [u8]) {
  overhang = @ring.overhang(block)
  (@bytes[block.start..block.start + block.size - overhang], @bytes[..overhang])
}

pub fn Memory.read(self, block: Block) -> List<u8> {
  (head, tail) = @pieces(block)
  concat([head, tail])
}

pub fn Memory.clear(edit self, block: Block) {
  overhang = @ring.overhang(block)
  @bytes[block.start..block.start + block.size - overhang].fill(0)
  @bytes[..overhang].fill(0)
}

// Returns the first address that holds `byte`, of the `reach` addresses after `from`.
pub fn Memory.find_ahead(self, from: Address, byte: u8, reach: Size) -> Address? {
  if reach == 0 { return none }
  start = @ring.ahead(from, 1)
  (head, tail) = @pieces(Block { start, size: min(reach, @ring.size) })
  if head.find(byte) is some(offset) { start + offset } else { try tail.find(byte) }
}

// Returns the last address that holds `byte`, of the `reach` addresses before `from`.
pub fn Memory.find_behind(self, from: Address, byte: u8, reach: Size) -> Address? {
  if reach == 0 { return none }
  size = min(reach, @ring.size)
  start = @ring.behind(from, size)
  (head, tail) = @pieces(Block { start, size })
  if tail.find_last(byte) is some(address) { address } else { start + try head.find_last(byte) }
}

// Returns the closest address within reach that holds `byte`, and on a tie, the one behind.
pub fn Memory.find_closest(self, from: Address, byte: u8, reach: Size) -> Address? {
  behind = @find_behind(from, byte, reach) else return @find_ahead(from, byte, reach)
  closer = @ring.distance(@ring.ahead(behind, 1), from)
  @find_ahead(from, byte, closer) else behind
}
