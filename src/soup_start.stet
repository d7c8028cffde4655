// Sets a soup up, with its ancestor and its plants.
part of soup

// Whether it's the creature with this body and place in order of age, as it is before the run.
spec fn is_newly_planted(resident: Resident, body: Block, age: Int) -> Bool {
  resident.creature == Creature(body) and resident.lineage == age and resident.generation == 0
}

// Whether the living are the ancestor and then the first `count` plants, each of which founds a
// lineage and has a turn to come in this round, and nothing else has happened.
spec fn Soup.starts_with(self, settings: Settings, count: Size) -> Bool {
  require count <= settings.plants.size

  living = @roster.living()
  living.size == 1 + count
    and @roster.turn_at() == 0
    and @roster.round_size() == living.size
    and @totals == Totals { planted: count, founders: 1 + count }
    and is_newly_planted(living[0], Block { start: 0, size: settings.ancestor.size }, 0)
    and every at in 0..count {
      is_newly_planted(living[1 + at], settings.plants[at].body(), 1 + at)
    }
}

spec fn Soup.has_bytes(self, start: Int, genome: [u8]) -> Bool {
  every at in start..start + genome.size { @world.memory.bytes.get(at) == genome[at - start] }
}

// Whether the bytes of the ancestor and the first `count` plants are at their addresses.
spec fn Soup.has_genomes(self, settings: Settings, count: Size) -> Bool {
  require count <= settings.plants.size

  @has_bytes(0, settings.ancestor) and every at in 0..count {
    @has_bytes(settings.plants[at].address, settings.plants[at].genome)
  }
}

// Returns a blank soup with the ancestor at address 0, and each plant at its own.
pub fn Soup.new(settings: Settings, policy: Policy) -> Soup {
  claim result.policy == policy and result.world.reach == settings.reach
  claim result.world.memory.ring.size == settings.size

  // Whatever the seed and the policy, it starts with just the creatures that were asked for.
  claim result.starts_with(settings, settings.plants.size)
  claim result.has_genomes(settings, settings.plants.size)
  claim never panics

  ring = Ring { size: settings.size }
  body = Block { start: 0, size: settings.ancestor.size }
  var memory = Memory(ring, settings.reach)
  memory.write(0, settings.ancestor)

  var smallest = min(body.size, creature.smallest_genome)
  for at, plant in settings.plants {
    invariant 1 <= smallest <= min(body.size, creature.smallest_genome)
    invariant every earlier in 0..at { smallest <= settings.plants[earlier].genome.size }

    smallest = min(smallest, plant.genome.size)
  }

  var soup = Soup {
    world: World {
      memory,
      mutator: Mutator(settings.seed, settings.mutation),
      reach: settings.reach,
    },
    allocator: Allocator(ring, body, smallest),
    roster: Roster(Resident { creature: Creature(body), lineage: 0, generation: 0 }),
    totals: Totals {},
    policy,
    prefetcher: Prefetcher(ring.size, policy),
    capacity: capacity(ring.size),
    steps_left: turn_length,
  }

  spec plants = settings.plants
  prove every at in 0..plants.size { planting.stands_clear(plants, at, body.size, ring.size) }
  for at, plant in settings.plants {
    invariant soup.starts_with(settings, at)
    invariant soup.has_genomes(settings, at)
    invariant soup.allocator.ring == ring and soup.allocator.smallest == smallest
    invariant soup.allocator.occupied + plants[at..].sum(later => later.genome.size)
      <= capacity(ring.size)
    invariant every later in at..plants.size {
      soup.allocator.layout().is_vacant(plants[later].body())
    }

    soup.plant(plant)
  }

  soup
}

// Adds a creature before the run begins, as the youngest of the first round.
fn Soup.plant(edit self, plant: Plant) {
  proved require @allocator.layout().is_vacant(plant.body())
  proved require @allocator.smallest <= plant.genome.size <= @capacity - @allocator.occupied
  proved require @totals.deaths == 0 and @roster.turn_at() == 0

  claim @roster.living().last() is some(newest)
    and is_newly_planted(newest, plant.body(), @totals.planted)
    and @roster.living() == (old self).roster.living() + [newest]
  claim @roster.turn_at() == 0 and @roster.round_size() == @roster.living().size
  claim @totals == Totals {
    ..old @totals,
    planted: old @totals.planted + 1,
    founders: old @totals.founders + 1,
  }

  claim @has_bytes(plant.address, plant.genome)
  claim @world.memory.differs_only_in(plant.body(), old @world.memory)
  claim @allocator.held == (old @allocator.held).with_item_at(plant.address, plant.genome.size)
  claim @allocator.occupied == old @allocator.occupied + plant.genome.size
  claim never panics

  proof turn_is_among_living(@roster)
  body = plant.body()
  @allocator.occupy(body)
  @world.memory.write(body.start, plant.genome)

  @totals.planted += 1
  @totals.founders += 1
  @roster.add(Resident { creature: Creature(body), lineage: u32(@totals.planted), generation: 0 })
  @roster.widen_round()
  proof turn_is_among_living(@roster)
  prove all_held(@roster.living(), @allocator.held)
}
