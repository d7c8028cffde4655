import random

fn holding(bytes: [u8]) -> Memory {
  var memory = Memory(Ring { size: bytes.size })
  memory.write(0, bytes)
  memory
}

test "a block is read and cleared across the last address" {
  var memory = holding("abcdef")
  expect memory.read(Block { start: 4, size: 3 }) == "efa".bytes
  expect memory.read(Block { start: 1, size: 6 }) == "bcdefa".bytes

  memory.clear(Block { start: 5, size: 3 })
  expect memory.bytes == [0, 0, 'c', 'd', 'e', 0]
}

test "a search stops at its reach, and a tie goes behind" {
  memory = holding("x.....x...")
  expect memory.find_closest(3, 'x', 3) == 0 and memory.find_closest(3, 'x', 2) is none
  expect memory.find_closest(8, 'x', 9) == 6 and memory.find_closest(9, 'x', 9) == 0
}

test "searches agree with a walk of one byte at a time" (seed: u32, extra_size: u8) {
  var rng = random.new(seed)
  size = 1 + Int(extra_size)
  variety = rng.between(1, 60)
  memory = holding(List.filled_by(size, _ => u8(rng.below(variety) * 255 / variety)))
  for from in 0..size {
    reach = rng.below(size + 3)
    byte = memory.get(rng.below(size))
    var behind = List<Int>(), ahead = List<Int>(), outward = List<Int>()
    for steps in 1..=reach {
      behind.push((from - steps).floor_mod(size))
      ahead.push((from + steps) % size)
      outward.extend([behind[steps - 1], ahead[steps - 1]])
    }

    expect memory.find_behind(from, byte, reach) == behind.first_where(at => memory.get(at) == byte)
    expect memory.find_ahead(from, byte, reach) == ahead.first_where(at => memory.get(at) == byte)
    expect memory.find_closest(from, byte, reach)
      == outward.first_where(at => memory.get(at) == byte)
  }
}

test "clearing a block of any size, anywhere, clears just that" {
  ring = Ring { size: 50 }
  for start in 0..50 {
    for size in 1..=50 {
      block = Block { start, size }
      var memory = holding(List.filled(50, u8(7)))
      memory.clear(block)
      expect memory.bytes
        == List.filled_by(50, at => u8(if ring.is_inside(at, block) { 0 } else { 7 }))
    }
  }
}

test "an index of the marks changes no search, whatever is written or wiped" (seed: u32) {
  var rng = random.new(seed)
  ring = Ring { size: mark_index.longest_scan + [1, 64, rng.between(2, 9000)][rng.below(3)] }
  var indexed = Memory(ring, ring.size), scanned = Memory(ring)
  expect indexed.marks.can_find(0x10) and not scanned.marks.can_find(0x10)

  // The changes cluster round a few places, so that they share pages and undo each other.
  middles = [0, 64 * rng.below(64), rng.below(ring.size)]
  for _ in 0..300 {
    places =
      List.filled_by(3, _ => (middles[rng.below(3)] + rng.between(-9, 9)).floor_mod(ring.size))
    (here, there, from) = (places[0], places[1], places[2])
    (byte, count) = ([u8(0x0f), 0x10, 0x15, 0x1f, 0x20][rng.below(5)], rng.below(8))
    (change, block) = (rng.below(4), Block { start: here, size: rng.between(1, 80) })
    if change == 0 {
      indexed.clear(block)
      scanned.clear(block)
    } else if change == 1 and max(here, there) + 8 <= ring.size {
      indexed.copy_few(there, here, count)
      scanned.copy_few(there, here, count)
    } else {
      indexed.set(here, byte)
      scanned.set(here, byte)
    }

    // A reach of this distance only just gets to a mark at `there`.
    edge = [ring.distance(from, there), ring.distance(there, from), ring.size][rng.below(3)]
    reach = max(edge + rng.between(-1, 1), 0)
    expect indexed.find_ahead(from, byte, reach) == scanned.find_ahead(from, byte, reach)
    expect indexed.find_behind(from, byte, reach) == scanned.find_behind(from, byte, reach)
    expect indexed.find_closest(from, byte, reach) == scanned.find_closest(from, byte, reach)
  }

  expect indexed.bytes == scanned.bytes
}
