import random
import ./fixtures { clustered }

test "the tightest fit is the one that a scan finds" (seed: u32) {
  var rng = random.new(seed), blocks = List<(Int, Int)>()
  cell_count = [1, 64, 65, 4096, 4097, 300_000][rng.below(6)]
  (smallest, largest) = [(1, 3), (61, 66), (1, 200)][rng.below(3)]
  least_wanted = rng.between(1, smallest + 1)
  var index = SizeIndex(cell_count, least_wanted)
  for _ in 0..100 {
    if blocks.size > 0 and rng.below(5) < 2 {
      (size, cell) = blocks.swap_remove(rng.below(blocks.size))
      index.remove(size, cell)
    } else {
      cell = clustered(edit rng, cell_count)
      if blocks.any(block => block.1 == cell) { continue }
      size = rng.between(smallest, largest)
      index.add(size, cell)
      blocks.push((size, cell))
    }

    wanted = rng.between(max(smallest - 1, least_wanted), largest + 1)
    expect index.tightest(wanted) == blocks.filter(block => block.0 >= wanted).min()?.1
  }
}
