fn tiles_ten(blocks: [(ring.Address, Int)]) -> Bool {
  tiles(Ring { size: 10 }, blocks.map(((start, size)) => tagged(start, size)))
}

test tiles_ten {
  [(0, 10)]          => true
  [(2, 3), (5, 7)]   => true
  []                 => false
  [(2, 3), (5, 6)]   => false
  [(2, 3), (5, 8)]   => false
  [(0, 4), (3, 6)]   => false
  [(0, 4), (5, 6)]   => false
  [(0, 10), (0, 10)] => false
  [(9, 4), (13, 6)]  => false
}
