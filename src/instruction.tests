test describe {
  0x00 => "rest"
  0x07 => "rest"
  0x1f => "mark 15"
  0x42 => "jump 2"
  0x79 => "move c, b"
  0xb8 => "decrement c"
  0xe4 => "write b, a"
  0xff => "divide"
}

test "an operation is known by its position in the table" {
  byte = u8(each(0..256))
  expect op(byte) == Op.all[byte / 16]
  expect (op(byte) is :rest | :mark) == ((u64(byte) & active_bits) == 0)
}

expect listing([0x10, 0xd6]) == "   0  10  mark 0\n   1  d6  ask b, c\n"
