test describe {
  0x00 => "rest"
  0x07 => "rest"
  0x1f => "mark 15"
  0x42 => "jump 2"
  0x79 => "move c, b"
  0xb8 => "decrement c"
  0xe4 => "write b, a"
  0xff => "divide"
}

expect listing([0x10, 0xd6]) == "   0  10  mark 0\n   1  d6  ask b, c\n"
