import random
import ./fixtures { clustered }

test "the next and the previous member are those that a scan finds" (seed: u32) {
  var rng = random.new(seed), members = List<Int>()
  limit = [1, 64, 65, 4096, 4097, 262_144, 1_000_000][rng.below(7)]
  var tree = BitTree(limit)
  for _ in 0..100 {
    if members.size > 0 and rng.below(2) == 0 {
      tree.remove(members.swap_remove(rng.below(members.size)))
    } else {
      number = clustered(edit rng, limit)
      tree.add(number)
      members.push_unique(number)
    }

    expect tree.first() == members.min()
    from = clustered(edit rng, limit + 1)
    expect tree.first_from(from) == members.filter(member => member >= from).min()
    expect tree.last_before(from) == members.filter(member => member < from).max()
  }
}
