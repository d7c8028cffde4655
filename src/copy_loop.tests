import codec

fn word(code: Str) -> u64 {
  bytes = codec.from_hex(code.replace(" ", "")) else panic("a test's code is in hex")
  bytes.load_le64_padded()
}

fn lap_of(code: Str) -> Int? { decode(word(code)).map(found => Int(found.lap)) }

test lap_of {
  "12 e4 a0 a4 b8 c8 42 60" => 6
  "12 e4 a0 a4 b8 00 c8 42" => 7
  "1f eb b1 13 ae aa c3 4f" => 7

  // The jump goes elsewhere, or is never skipped.
  "12 e4 a0 a4 b8 c8 43 60" => none
  "12 e4 a0 a4 b8 12 c8 42" => none
  "12 e4 a0 a4 b8 c8 00 42" => none

  // A counter is missing, repeated, shared or not the one that's tested.
  "12 e4 a0 00 b8 c8 42 60" => none
  "12 e4 a0 a4 a4 b8 c8 42" => none
  "12 e5 a4 a4 b8 c8 42 60" => none
  "12 e4 a0 a4 b4 c4 42 60" => none
  "12 e4 a0 a4 b8 cc 42 60" => none
}

test "a loop matches a changed word only if that's the same loop" {
  original = word(each("12 e4 a0 a4 b8 c8 42 60", "12 e4 a0 a4 b8 00 c8 42"))
  shape = decode(original) else panic("it's a copy loop")
  for at in 0..8 {
    for bits in 0..256 {
      changed = original ^ (u64(bits) << (8 * at))
      expect shape.matches(changed) == (decode(changed) == shape)
    }
  }
}

test "instructions are counted as they would be one at a time" {
  shape = decode(word(each("12 e4 a0 a4 b8 c8 42", "12 e4 a0 a4 b8 00 c8 42"))) else panic("a loop")
  for counter in [shape.to, shape.from, shape.remaining] {
    var laps = 0, times = 0
    for steps in 0..256 {
      expect shape.laps_in(steps) == laps and shape.times_left(counter, steps) == times
      position = (shape.lap - 2 - steps).floor_mod(shape.lap)
      laps += Int(position == 0)
      times += Int(position == counter.position)
    }
  }
}

test "a loop keeps its id, however many other words are looked up" {
  var loops = CopyLoops()
  id = loops.find(word("12 e4 a0 a4 b8 c8 42 60"))
  for junk in 0..5000 { expect loops.find(u64(junk)) is none }
  expect id is not none and loops.find(word("12 e4 a1 a7 b9 ca 42 00")) == id
  expect loops.find(word("13 e4 a0 a4 b8 c8 43 60")) is some(other) and other != id
}
