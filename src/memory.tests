import random

fn holding(bytes: [u8]) -> Memory { Memory { ring: Ring { size: bytes.size }, bytes } }

test "a block is read and cleared across the last address" {
  var memory = holding("abcdef")
  expect memory.read(Block { start: 4, size: 3 }) == "efa".bytes
  expect memory.read(Block { start: 1, size: 6 }) == "bcdefa".bytes

  memory.clear(Block { start: 5, size: 3 })
  expect memory.bytes == [0, 0, 'c', 'd', 'e', 0]
}

test "a search stops at its reach, and a tie goes behind" {
  memory = holding("x.....x...")
  expect memory.find_closest(3, 'x', 3) == 0 and memory.find_closest(3, 'x', 2) is none
  expect memory.find_closest(8, 'x', 9) == 6 and memory.find_closest(9, 'x', 9) == 0
}

test "searches agree with a walk of one byte at a time" (seed: u32, extra_size: u8) {
  var rng = random.new(seed)
  size = 1 + Int(extra_size)
  variety = rng.between(1, 60)
  memory = holding(List.filled_by(size, _ => u8(rng.below(variety) * 255 / variety)))
  for from in 0..size {
    reach = rng.below(size + 3)
    byte = memory.get(rng.below(size))
    var behind = List<Int>(), ahead = List<Int>(), outward = List<Int>()
    for steps in 1..=reach {
      behind.push((from - steps).floor_mod(size))
      ahead.push((from + steps) % size)
      outward.extend([behind[steps - 1], ahead[steps - 1]])
    }

    expect memory.find_behind(from, byte, reach) == behind.first_where(at => memory.get(at) == byte)
    expect memory.find_ahead(from, byte, reach) == ahead.first_where(at => memory.get(at) == byte)
    expect memory.find_closest(from, byte, reach)
      == outward.first_where(at => memory.get(at) == byte)
  }
}

test "clearing a block of any size, anywhere, clears just that" {
  ring = Ring { size: 50 }
  for start in 0..50 {
    for size in 1..=50 {
      block = Block { start, size }
      var memory = holding(List.filled(50, u8(7)))
      memory.clear(block)
      expect memory.bytes
        == List.filled_by(50, at => u8(if ring.is_inside(at, block) { 0 } else { 7 }))
    }
  }
}
