// The creatures that a soup starts with, besides its ancestor.
import codec
import ./ring { Address, Block, Length }

pub data Plant { address: Address, genome: List<u8> } where 1 <= genome.size <= ring.max_size

pub fn Plant.body(self) -> Block { Block { start: @address, size: @genome.size } }

// Returns the first address after it, without going round the circle.
pub fn Plant.end(self) -> Size { @address + @genome.size }

// Reads one or more bytes, of two hex digits each.
pub fn parse_genome(hex: Str) -> List<u8>? {
  bytes = try codec.from_hex(hex)
  if bytes.is_empty() { none } else { bytes }
}

// Reads ADDRESS:HEX, for a soup of this size.
pub fn parse(text: Str, size: Length) -> Plant? {
  (digits, hex) = text.cut(':')
  address = try digits.parse_digits(10)
  if address >= size { return none }
  Plant { address, genome: try parse_genome(try hex) }
}

pub fn total_size(plants: [Plant]) -> Int { plants.sum(plant => plant.genome.size) }

// Whether a plant shares no byte with the ancestor or an earlier plant. One that ran past the last
// address would go on into the ancestor.
pub spec fn stands_clear(plants: [Plant], at: Int, ancestor_size: Int, size: Int) -> Bool {
  require 0 <= at < plants.size

  plant = plants[at]
  ancestor_size <= plant.address and plant.end() <= size and every earlier in 0..at {
    plants[earlier].end() <= plant.address or plant.end() <= plants[earlier].address
  }
}

// Whether an address is in one of the first `count` plants.
spec fn is_among_first(plants: [Plant], count: Int, address: Int) -> Bool {
  any at, plant in plants { at < count and plant.address <= address < plant.end() }
}

// Returns the position of the first plant that doesn't stand clear.
pub fn first_overlap(plants: [Plant], ancestor_size: Size, size: Length) -> Size? {
  claim every at in 0..(result else plants.size) { stands_clear(plants, at, ancestor_size, size) }
  claim if result is some(at) {
    at < plants.size and not stands_clear(plants, at, ancestor_size, size)
  }

  // There may be tens of thousands, which is too many to compare in pairs.
  var taken = Set<Int>()
  for at, plant in plants {
    // The taken bytes are just those of the earlier plants.
    invariant every byte: Int { taken.has(byte) == is_among_first(plants, at, byte) }

    if plant.address < ancestor_size or plant.end() > size { return at }
    for address in plant.address..plant.end() {
      invariant every byte in plant.address..address { not is_among_first(plants, at, byte) }
      invariant every byte: Int {
        taken.has(byte) == (is_among_first(plants, at, byte) or plant.address <= byte < address)
      }

      if taken.has(address) { return at }
      taken.add(address)
    }

    // Two plants that overlap share the later of their first bytes.
    prove every earlier in 0..at {
      plants[earlier].end() <= plant.address or plant.end() <= plants[earlier].address
    } by {
      spec byte = max(plant.address, plants[earlier].address)
      prove byte >= plant.end() or not is_among_first(plants, at, byte)
    }
  }

  none
}
