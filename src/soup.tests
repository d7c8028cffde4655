import random
import tasks
import ./ancestor
import ./creature { Processor }
import ./fixtures { host, parasite, seeded }
import ./plain_soup { PlainCreature, PlainSoup }

fn ran(settings: Settings, policy: Policy, instructions: Size) -> Soup {
  var soup = Soup(settings, policy)
  soup.run_until(instructions)
  soup
}

fn Soup.genomes(self) -> List<List<u8>> {
  @roster.residents().map(resident => @world.memory.read(resident.creature.body()))
}

// All that can be said of a creature, however it's stored.
data Portrait {
  body: Block,
  processor: Processor,
  child: Block?,
  writes_owed: Int,
  lineage: Int,
  generation: Int,
}

fn Soup.portrait(self, resident: Resident) -> Portrait {
  (processor, writes_owed) = resident.creature.state(@world)
  Portrait {
    body: resident.creature.body(),
    processor,
    child: resident.creature.child(),
    writes_owed,
    lineage: resident.lineage,
    generation: resident.generation,
  }
}

fn Soup.portraits(self) -> List<Portrait> {
  @roster.residents().map(resident => @portrait(resident))
}

fn Portrait.of_plain(one: PlainCreature) -> Portrait {
  [a, b, c, d] = one.registers
  Portrait {
    body: one.body,
    processor: Processor {
      next: u32(one.next),
      resume_at: u32(one.resume_at),
      registers: [u32(a), u32(b), u32(c), u32(d)],
    },
    child: one.child,
    writes_owed: if one.child is some(child) { max(child.size - one.writes, 0) } else { 0 },
    lineage: one.lineage,
    generation: one.generation,
  }
}

// Runs the real soup beside the plain one, compares all of their state as they go, and returns the
// real one's totals.
fn compare_with_plain(
  settings: Settings,
  policy: Policy,
  instructions: Int,
  stride: Int = 250,
) -> Totals {
  var soup = Soup(settings, policy), plain = PlainSoup(settings, policy)
  while soup.totals.executed < instructions {
    soup.run_until(soup.totals.executed + stride)
    for _ in 0..stride { plain.step() }

    expect soup.world.memory.read(Block { start: 0, size: settings.size }) == plain.bytes
    expect allocator.free_blocks(soup.allocator) == plain.space.free_blocks()
    expect soup.allocator.occupied == plain.space.occupied
    expect soup.portraits() == plain.living.map(Portrait.of_plain)

    // Nobody has written to a living creature, or to free memory.
    expect soup.genomes() == plain.living.map(one => copy one.genome[..])
    expect allocator.free_blocks(soup.allocator)
      .all(gap => soup.world.memory.read(gap).all(byte => byte == 0))
  }

  totals = soup.totals
  expect totals.births == plain.births and totals.deaths == plain.deaths
  expect totals.borrowed == plain.borrowed and totals.placements == plain.distances.size
  expect totals.placement_distance == plain.distances.sum() and totals.history == plain.history
  totals
}

// Plants hosts, parasites and crumbs wherever they fit. Many touch another, or the last address.
fn with_random_plants(take settings: Settings, edit rng: random.Rng) -> Settings {
  var plants = List<Plant>()
  for _ in 0..rng.below(40) {
    genome = [host, parasite, rng.bytes(rng.between(1, 12))][rng.below(3)]
    beside = plants.last()?.end() else settings.ancestor.size
    address = [rng.below(settings.size), beside, settings.size - genome.size][rng.below(3)]
    plants.push(Plant { address, genome })
    if planting.first_overlap(plants, settings.ancestor.size, settings.size) is not none
        or settings.ancestor.size + planting.total_size(plants) > capacity(settings.size) {
      _ = plants.pop()
    }
  }

  Settings { ..settings, plants }
}

// Returns a genome that searches in every way, often for marks that are far away or nowhere.
fn any_searcher(edit rng: random.Rng) -> List<u8> {
  var genome = if rng.below(2) == 0 { copy host } else { [0x60] }
  for _ in 0..rng.between(1, 12) { genome.insert(0, u8(rng.between(0x20, 0x5f))) }
  genome
}

// Plants a mark or a searcher in each of a few equal parts of the soup.
fn with_far_sight(size: Length, reach: Size, edit rng: random.Rng) -> Settings {
  parts = rng.between(1, 8)
  var plants = List<Plant>()
  for part in 1..parts {
    genome = if rng.below(2) == 0 { any_searcher(edit rng) } else { [u8(rng.between(0x10, 0x1f))] }
    plants.push(Plant { address: size * (part + 1) / parts - genome.size - rng.below(100), genome })
  }

  first = any_searcher(edit rng)
  Settings { ..seeded(first, size, 20, u64(rng.below(1000)), reach), plants }
}

// The rules, one at a time.

test "without mutation, the ancestor fills the soup with exact copies" {
  soup = ran(seeded(ancestor.genome, 1000), each(Policy.all), 30_000)
  expect soup.totals.executed == 30_000 and soup.totals.borrowed == 0
  expect soup.totals.deaths > 50 and soup.roster.size() >= 14
  expect soup.genomes().all(genome => genome == ancestor.genome)
  expect soup.allocator.occupied <= 800
}

test "those born before the first death found lineages, and the rest inherit theirs" {
  var soup = Soup(seeded(ancestor.genome, 1000), :nearest)
  while soup.totals.deaths == 0 { soup.run_until(soup.totals.executed + 1) }
  founders = soup.totals.births + 1

  soup.run_until(30_000)
  expect soup.totals.founders == founders
  expect soup.portraits().all(one => one.lineage < founders and one.generation > 4)
}

test "a creature with no copy loop breeds only beside one that has it" {
  expect ran(seeded(parasite, 1000), :nearest, 1000).totals.births == 0

  var soup = Soup(seeded(parasite, 1000), :nearest)
  for offset, byte in ancestor.genome { soup.world.memory.set(950 + offset, byte) }
  soup.run_until(100)
  expect soup.genomes() == [parasite, parasite] and soup.totals.borrowed > 50
}

test "a child that could never fit is refused, and nobody dies for it" {
  policy = each(Policy.all)
  expect ran(seeded(ancestor.genome, 69), policy, 2000).totals.placements == 0
  expect ran(seeded(ancestor.genome, 69), policy, 2000).totals.deaths == 0
  expect ran(seeded(ancestor.genome, 70), policy, 2000).totals.births > 0
}

test "the same seed and policy give the same history, wherever the run pauses" (
  seed: u64,
  policy: Policy,
  pauses: List<u8>,
) {
  settings = seeded(ancestor.genome, 600, 30, seed)
  var paused = Soup(settings, policy)
  for steps in pauses { paused.run_until(paused.totals.executed + steps) }
  paused.run_until(paused.totals.executed + 5000)

  straight = ran(settings, policy, paused.totals.executed)
  expect paused.totals == straight.totals and paused.portraits() == straight.portraits()
  expect paused.world.memory == straight.world.memory
}

test "another seed or policy gives another history" {
  var histories = Set<u64>()
  for seed in [u64(1), 2] {
    for policy in Policy.all {
      histories.add(ran(seeded(ancestor.genome, 1000, 50, seed), policy, 30_000).totals.history)
    }
  }

  expect histories.size == 6
}

test "the planted all have a turn in the first round, in the order given" {
  counter: List<u8> = List.filled(turn_length, 0xa0)  // increment a
  plants = [900, 100, 500].map(address => Plant { address, genome: counter })
  turns = each(0..=4)
  soup = ran(Settings { ..seeded(counter, 1000), plants }, :nearest, turns * turn_length)
  expect soup.portraits().map(one => (one.body.start, one.lineage, one.generation))
    == [(0, 0, 0), (900, 1, 0), (100, 2, 0), (500, 3, 0)]
  expect soup.portraits().map(one => Int(one.processor.registers[0]))
    == List.filled_by(4, age => if age < turns { turn_length } else { 0 })
  expect soup.totals == Totals { executed: turns * turn_length, planted: 3, founders: 4 }
}

// Whole soups, against the plain one.

test "an evolving soup matches the plain one" {
  set_time_limit(120s)
  totals = compare_with_plain(seeded(ancestor.genome, 901, 60), each(Policy.all), 60_000)
  expect totals.deaths > 100 and totals.borrowed > 1000
}

// This is the whole run that README.md shows, and that test/run.sh asks of the built program.
test "the default run matches the plain one" {
  set_time_limit(600s)
  histories: [u64; 3] = [0xd166_c650_2d82_7765, 0x5230_4dfc_02d4_c687, 0x9958_f8a6_ce43_cbd8]
  policy = each(Policy.all)
  settings = seeded(ancestor.genome, 131_072, 200)
  totals = compare_with_plain(settings, policy, 50_000_000, stride: 1_000_000)
  expect totals.history == histories[Int(policy)]
}

test "a soup that's large enough to be scouted matches the plain one" {
  set_time_limit(600s)
  settings = seeded(ancestor.genome, 270_001, 200)
  totals = compare_with_plain(settings, each(Policy.all), 12_000_000, stride: 500_000)
  expect settings.size > prefetcher.largest_cached and totals.deaths > 5 * totals.founders
}

test "a soup of damaged ancestors matches the plain one" (seed: u64, policy: Policy, reach: u8) {
  var rng = random.new(seed), genome = copy ancestor.genome
  for _ in 0..rng.below(4) { genome[rng.below(genome.size)] = u8(rng.below(256)) }
  size = rng.between(35, 300)
  settings = seeded(genome, size, rng.below(60), seed, reach)
  _ = compare_with_plain(settings, policy, 3000)
}

test "a soup of random bytes matches the plain one" (seed: u64, policy: Policy, reach: u8) {
  var rng = random.new(seed)
  genome = rng.bytes(rng.between(1, 100))
  size = (genome.size * 5).ceil_div(4) + rng.below(2 * genome.size)
  _ = compare_with_plain(seeded(genome, size, 3, seed, reach), policy, 500)
}

test "a planted parasite breeds beside its host, and the soup matches the plain one" {
  plants: List<Plant> = [Plant { address: 60, genome: parasite }]
  settings = Settings { ..seeded(host, 1000), plants }
  policy = each(Policy.all)
  expect ran(settings, policy, 1000).genomes().count(genome => genome == parasite) > 1
  expect compare_with_plain(settings, policy, 30_000).deaths > 100
}

test "a soup with random plants matches the plain one" (seed: u64, policy: Policy) {
  var rng = random.new(seed)
  bare = seeded(host, rng.between(23, 400), rng.below(60), seed)
  _ = compare_with_plain(with_random_plants(bare, edit rng), policy, 3000)
}

test "a soup whose marks are indexed matches the plain one" (seed: u32, policy: Policy) {
  var rng = random.new(seed)
  size = rng.between(4097, 5000)
  settings = with_far_sight(size, rng.between(4097, 2 * size), edit rng)
  _ = compare_with_plain(settings, policy, 500)
}

test "an evolving soup whose marks are indexed matches the plain one" {
  set_time_limit(120s)
  settings = seeded(ancestor.genome, 5000, 40, reach: 5000)
  expect compare_with_plain(settings, each(Policy.all), 200_000, stride: 5000).deaths > 200
}

// Speed.

// The history is the same without them, so only the speed would show that they'd been lost.
test "the ancestor copies in large steps" {
  soup = ran(seeded(ancestor.genome, 1000), :nearest, turn_length)
  expect soup.roster.turn_holder().creature.copies_for(turn_length)
}

// A test's processor time is counted in steps, so the verdict is the same on any machine. The limit
// allows each instruction to read a few thousand bytes.
test "no reach or genome makes a run slow" (seed: u32, policy: Policy) {
  var rng = random.new(seed)
  reach = [100, 4096, 4097, 50_000, 1 << 20, Size.max_items()][rng.below(6)]
  settings = with_far_sight(1 << 20, reach, edit rng)
  _ = tasks.isolated(
    limits: tasks.Limits { cpu: :total(100ms) },
    () => ran(settings, policy, 3000).totals,
  )
}
