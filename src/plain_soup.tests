// A slow, obvious soup for the tests to compare with. It shares no code with the real one, and runs
// the rules in README.md one instruction at a time.
import fnv
import random
import ./allocator { Policy }
import ./plain_allocator { ListAllocator }
import ./ring { Block }
import ./soup_settings { Settings }

pub data PlainCreature {
  number: Int,
  lineage: Int,
  generation: Int,
  body: Block,
  genome: Frozen<List<u8>>,  // as it was at birth
  next: Int,
  resume_at: Int,
  registers: [Int; 4] = [0; 4],
  child: Block? = none,
  writes: Int = 0,
}

pub data PlainSoup {
  settings: Settings,
  policy: Policy,
  rng: random.Rng,
  bytes: List<u8>,
  space: ListAllocator,
  living: Deque<PlainCreature> = Deque(),
  turn: Int = 0,        // the number of the creature whose turn it is
  turn_steps: Int = 0,  // how many instructions it has had
  round_end: Int = 1,   // the number of the first that waits for the next round
  executed: Int = 0,
  history: u64 = 0,
  arrivals: Int = 0,  // how many have ever lived
  births: Int = 0,
  deaths: Int = 0,
  borrowed: Int = 0,
  distances: List<Int> = [],
}

pub fn PlainSoup.new(settings: Settings, policy: Policy) -> PlainSoup {
  var bytes = copy settings.ancestor
  bytes.grow_to(settings.size, 0)
  rng = random.new(settings.seed)
  body = Block { start: 0, size: settings.ancestor.size }
  var plain = PlainSoup { settings, policy, rng, bytes, space: ListAllocator(settings.size, body) }
  plain.add(body, 0, 0)
  for plant in settings.plants {
    planted = Block { start: plant.address, size: plant.genome.size }
    for offset, byte in plant.genome { plain.bytes[plant.address + offset] = byte }
    plain.space.occupy(planted)
    plain.add(planted, 0, 0)
  }

  plain.round_end = plain.arrivals
  plain
}

fn PlainSoup.wrap(self, address: Int) -> Int { address.floor_mod(@settings.size) }

fn PlainSoup.addresses(self, block: Block) -> List<Int> {
  List.filled_by(block.size, offset => @wrap(block.start + offset))
}

fn PlainSoup.is_in(self, block: Block, address: Int) -> Bool {
  @wrap(address - block.start) < block.size
}

fn PlainSoup.read(self, block: Block) -> List<u8> {
  @addresses(block).map(address => @bytes[address])
}

fn PlainSoup.record(edit self, bytes: [u8]) { @history = fnv.hash_64(bytes, @history) }

// The oldest always dies first, so the living have the numbers from `deaths` up to `arrivals`.
fn PlainSoup.is_alive(self, number: Int) -> Bool { number >= @deaths }

fn PlainSoup.add(edit self, body: Block, lineage: Int, generation: Int) {
  @living.push_back(PlainCreature {
    number: @arrivals,
    lineage: if @deaths == 0 { @arrivals } else { lineage },
    generation,
    body,
    genome: Frozen.of(@read(body)),
    next: body.start,
    resume_at: body.start,
  })

  @arrivals += 1
}

pub fn PlainSoup.step(edit self) {
  if @turn_steps == 24 or not @is_alive(@turn) {
    (@turn, @turn_steps) = (@turn + 1, 0)
    if @turn == @round_end { (@turn, @round_end) = (@deaths, @arrivals) }
  }

  @turn_steps += 1
  @executed += 1
  var me = copy @living[@turn - @deaths]
  @execute(edit me)
  if @is_alive(me.number) { @living[@turn - @deaths] = me }
}

fn PlainSoup.execute(edit self, edit me: PlainCreature) {
  here = me.next
  me.next = @wrap(here + 1)
  if not @is_in(me.body, here) { @borrowed += 1 }

  byte = Int(@bytes[here])
  (label, x, y) = (byte % 16, byte % 16 / 4, byte % 4)
  match byte / 16 {
    2 => if @search(here, label, [-1]) is some(at) { me.registers[0] = at }
    3 => if @search(here, label, [1]) is some(at) { me.registers[1] = @wrap(at + 1) }
    4 => if @search(here, label, [-1]) is some(at) { me.next = @wrap(at + 1) }
    5 => if @search(here, label, [-1, 1]) is some(at) {
      me.resume_at = me.next
      me.next = @wrap(at + 1)
    }
    6 => me.next = me.resume_at
    7 => me.registers[x] = me.registers[y]
    8 => me.registers[x] = @wrap(me.registers[x] + me.registers[y])
    9 => me.registers[x] = @wrap(me.registers[x] - me.registers[y])
    10 => me.registers[x] = @wrap(me.registers[x] + 1)
    11 => me.registers[x] = @wrap(me.registers[x] - 1)
    12 => if me.registers[x] == 0 { me.next = @wrap(here + 2) }
    13 => @ask(edit me, x, y)
    14 => @write(edit me, x, y)
    15 => if me.child is some(child) and me.writes >= child.size {
      @births += 1
      @add(child, me.lineage, me.generation + 1)
      @record(concat([u64(@executed).le_bytes(), u64(child.start).le_bytes(), @read(child)]))
      me.child = none
    }
    else => {}
  }
}

fn PlainSoup.search(self, here: Int, label: Int, directions: [Int]) -> Int? {
  for distance in 1..=@settings.reach {
    for direction in directions {
      at = @wrap(here + direction * distance)
      if @bytes[at] == 16 + label { return at }
    }
  }

  none
}

fn PlainSoup.is_too_full(self, occupied: Int) -> Bool { occupied * 5 > @settings.size * 4 }

fn PlainSoup.ask(edit self, edit me: PlainCreature, x: Int, y: Int) {
  size = me.registers[y]
  if me.child is not none or size < 8 or size > 2 * me.body.size { return }
  if @is_too_full(me.body.size + size) { return }

  while @is_alive(me.number) {
    if not @is_too_full(@space.occupied + size)
        and @space.allocate(@policy, size, me.body) is some(child) {
      @distances.push(
        min(
          @wrap(child.start - me.body.start - me.body.size),
          @wrap(me.body.start - child.start - size),
        )
      )

      me.child = child
      me.writes = 0
      me.registers[x] = child.start
      return
    }

    dead = @living.pop_front() else panic("the one that asks is alive")
    @deaths += 1
    @record(u64(@executed).le_bytes())
    @wipe(dead.body)
    if dead.child is some(child) { @wipe(child) }
  }
}

fn PlainSoup.wipe(edit self, block: Block) {
  @space.release(block)
  for address in @addresses(block) { @bytes[address] = 0 }
}

fn PlainSoup.write(edit self, edit me: PlainCreature, x: Int, y: Int) {
  child = me.child else return
  (to, from) = (me.registers[x], me.registers[y])
  if not @is_in(child, to) { return }

  @bytes[to] = @bytes[from]
  me.writes += 1
  if @settings.mutation == 0 or @rng.below(@settings.mutation) > 0 { return }
  match @rng.below(4) {
    0 => @bytes[to] ^= u8(Int(2).pow(@rng.below(8)))
    1 => @bytes[to] ^= u8(@rng.between(1, 255))
    2 => me.registers[y] = @wrap(from + @rng.between(1, 4))
    else => me.registers[y] = @wrap(from - @rng.between(1, 4))
  }
}
