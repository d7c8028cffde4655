import ./allocator { Policy }
import ./ancestor
import ./fixtures { seeded }

test "a new soup holds only its ancestor" {
  census = Census.of(Soup(seeded(ancestor.genome, 640), :nearest))
  expect census.lineages == [Lineage { founder: 0, creatures: 1, bytes: 28 }]
  expect census.commonest_genomes == [Genome { bytes: ancestor.genome, creatures: 1 }]
  expect census.next_to_kin == 0 and census.free_blocks == 1 and census.free_bytes == 612
  expect census.map[..4] == [0, 0, 0, none]
}

test "a census agrees with a count of one byte at a time" (seed: u64, policy: Policy) {
  size = [1280, 1280, 1001, 61][seed % 4]
  var soup = Soup(seeded(ancestor.genome, size, 80, seed), policy)
  soup.run_until(30_000)
  census = Census.of(soup)

  residents = soup.roster.residents().map(one => copy one)
  var holders = List<Int?>(), in_order = List<Int>()
  for address in 0..size {
    var holder: Int? = none
    for one in residents {
      if one.creature.body().start == address { in_order.push(one.lineage) }
      blocks = [one.creature.body(), one.creature.child() else one.creature.body()]
      if blocks.any(block => soup.world.memory.ring.is_inside(address, block)) {
        holder = one.lineage
      }
    }

    holders.push(holder)
  }

  expect census.map == List.filled_by(64, cell => holders[cell * size / 64])
  expect census.free_bytes == holders.count(holder => holder is none)
  expect census.occupied_bytes == size - census.free_bytes

  next_ones = in_order[1..] + in_order[..1]
  expect census.next_to_kin + Int(in_order.size == 1)  // A lone creature isn't its own neighbour.
    == List.filled_by(in_order.size, at => Int(in_order[at] == next_ones[at])).sum()

  expect census.lineages.sum(lineage => lineage.creatures) == in_order.size
  expect census.lineages.all(
    lineage => lineage.creatures == in_order.count(id => id == lineage.founder)
  )
  expect census.lineages.map(lineage => -lineage.creatures).is_sorted()

  genomes = residents.map(one => soup.world.memory.read(one.creature.body()))
  counts = Set.of(genomes).keys().map(bytes => genomes.count(other => other == bytes))
  expect census.distinct_genomes == counts.size
  expect census.commonest_genomes.map(genome => genome.creatures)
    == counts.sorted().reversed().first_items(5)
  expect census.genome_bytes() == genomes.sum(genome => genome.size)
  expect census.creatures_by_size.all(
    (length, count) => count == genomes.count(genome => genome.size == length)
  )
}

test "the commonest genomes are those that a stable sort puts first" (counts: List<u8>) {
  all = List.filled_by(counts.size, at => Genome {
    bytes: concat(["{at}"]),
    creatures: counts[at] % 4,
  })

  genomes = Map.of(all, genome => (genome.bytes, genome.creatures))
  expect commonest(genomes) == all.sorted_by(genome => -genome.creatures).first_items(5)
}
