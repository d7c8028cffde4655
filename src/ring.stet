// Addresses and blocks in a circular memory, where the byte after the last is byte 0.

// Creatures and the free tree keep addresses and sizes in 32 bits.
pub const max_size = 1 << 30

pub type Address = Int where 0 <= it < max_size
pub type Length = Int where 1 <= it <= max_size

// An address as it's stored.
pub type Word = u32 where it < max_size

// A run of bytes, which may go past the last address and on from 0.
pub data Block { start: Address, size: Length }

pub data Ring { size: Length }

// Returns the address that's `steps` bytes ahead of `from`.
pub fn Ring.ahead(self, from: Address, steps: Int) -> Address {
  require from < @size, 0 <= steps <= @size
  claim result == (from + steps) % @size

  sum = from + steps
  if sum >= @size { sum - @size } else { sum }
}

// Returns the address that's `steps` bytes behind `from`.
pub fn Ring.behind(self, from: Address, steps: Int) -> Address {
  require from < @size, 0 <= steps <= @size
  claim result < @size and (result + steps) % @size == from

  if from >= steps { from - steps } else { from - steps + @size }
}

// Returns how many steps ahead it takes to get from one address to another.
pub fn Ring.distance(self, from: Address, to: Address) -> Address {
  require from < @size, to < @size
  claim result < @size and (from + result) % @size == to

  @behind(to, from)
}

// Returns how many bytes lie between two addresses, going ahead from the first. If they're the
// same, that's all the others.
pub fn Ring.bytes_between(self, from: Address, to: Address) -> Address {
  require from < @size, to < @size

  @distance(@ahead(from, 1), to)
}

// Returns the first address after the block.
pub fn Ring.end(self, block: Block) -> Address {
  require block.start < @size, block.size <= @size

  @ahead(block.start, block.size)
}

// This is only for tests.
pub fn Ring.is_inside(self, address: Address, block: Block) -> Bool {
  claim result == @covers(block, address)

  @distance(block.start, address) < block.size
}

// A block covers the addresses from its start, and any that it reaches on a second lap.
pub spec fn Ring.covers(self, block: Block, address: Int) -> Bool {
  end = block.start + block.size
  block.start <= address < end or address + @size < end
}

// Returns how many of the block's bytes lie past the last address, and so begin at address 0.
pub fn Ring.overhang(self, block: Block) -> Size { max(block.start + block.size - @size, 0) }

// Returns a block's bytes up to the last address, and the rest of them, from address 0.
pub inline fn pieces(bytes: [u8], block: Block) -> ([u8], [u8]) {
  overhang = Ring { size: bytes.size }.overhang(block)
  (bytes[block.start..block.start + block.size - overhang], bytes[..overhang])
}
