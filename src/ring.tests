const ten = Ring { size: 10 }

test "addresses wrap in both directions" {
  expect ten.ahead(8, 1) == 9 and ten.ahead(8, 2) == 0 and ten.ahead(8, 10) == 8
  expect ten.behind(1, 1) == 0 and ten.behind(1, 2) == 9 and ten.behind(1, 10) == 1
  expect ten.distance(8, 1) == 3 and ten.distance(1, 8) == 7 and ten.distance(4, 4) == 0
}

test "a block may run past the last address" {
  block = Block { start: 8, size: 4 }
  expect ten.end(block) == 2 and ten.overhang(block) == 2
  expect ten.overhang(Block { start: 8, size: 2 }) == 0

  address = each(0..10)
  expect ten.is_inside(address, block) == (address is 8 | 9 | 0 | 1)
}
