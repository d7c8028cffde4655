// A slow, obvious soup for the tests to compare with. It shares no code with the real one, and runs
// the rules in README.md one instruction at a time.
import random
import ./allocator { Policy }
import ./plain_allocator { PlainAllocator }
import ./ring { Block }
import ./soup { Settings }

pub data PlainCreature {
  number: Int,
  lineage: Int,
  generation: Int,
  body: Block,
  genome: List<u8>,  // as it was at birth
  next: Int,
  resume_at: Int,
  registers: [Int; 4] = [0; 4],
  child: Block? = none,
  writes: Int = 0,
}

pub data PlainSoup {
  settings: Settings,
  policy: Policy,
  rng: random.Rng,
  bytes: List<u8>,
  space: PlainAllocator,
  living: List<PlainCreature> = [],
  turns: List<Int> = [],  // who runs each instruction that's left in this round
  births: Int = -1,       // The ancestor's doesn't count.
  deaths: Int = 0,
  borrowed: Int = 0,
  distances: List<Int> = [],
}

pub fn PlainSoup.new(settings: Settings, policy: Policy) -> PlainSoup {
  var bytes = copy settings.ancestor
  bytes.grow_to(settings.size, 0)
  rng = random.new(settings.seed)
  var plain = PlainSoup { settings, policy, rng, bytes, space: PlainAllocator(settings.size) }
  body = Block { start: 0, size: settings.ancestor.size }
  plain.space.set(body, true)
  plain.add(body, 0, 0)
  plain
}

fn PlainSoup.wrap(self, address: Int) -> Int { address.floor_mod(@settings.size) }

fn PlainSoup.addresses(self, block: Block) -> List<Int> {
  List.filled_by(block.size, offset => @wrap(block.start + offset))
}

fn PlainSoup.add(edit self, body: Block, lineage: Int, generation: Int) {
  @births += 1
  @living.push(PlainCreature {
    number: @births,
    lineage: if @deaths == 0 { @births } else { lineage },
    generation,
    body,
    genome: @addresses(body).map(address => @bytes[address]),
    next: body.start,
    resume_at: body.start,
  })
}

pub fn PlainSoup.step(edit self) {
  if @turns.is_empty() {
    @turns = @living.flat_map(one => List.filled(24, one.number))
  }

  number = @turns.remove(0)
  var me = @living.first_where(one => one.number == number) else panic("the dead get no turns")
  @execute(edit me)
  if @living.find_where(one => one.number == number) is some(at) { @living[at] = me }
}

fn PlainSoup.execute(edit self, edit me: PlainCreature) {
  here = me.next
  me.next = @wrap(here + 1)
  if not @addresses(me.body).has(here) { @borrowed += 1 }

  byte = Int(@bytes[here])
  (label, x, y) = (byte % 16, byte % 16 / 4, byte % 4)
  match byte / 16 {
    2 => if @search(here, label, [-1]) is some(at) { me.registers[0] = at }
    3 => if @search(here, label, [1]) is some(at) { me.registers[1] = @wrap(at + 1) }
    4 => if @search(here, label, [-1]) is some(at) { me.next = @wrap(at + 1) }
    5 => if @search(here, label, [-1, 1]) is some(at) {
      me.resume_at = me.next
      me.next = @wrap(at + 1)
    }
    6 => me.next = me.resume_at
    7 => me.registers[x] = me.registers[y]
    8 => me.registers[x] = @wrap(me.registers[x] + me.registers[y])
    9 => me.registers[x] = @wrap(me.registers[x] - me.registers[y])
    10 => me.registers[x] = @wrap(me.registers[x] + 1)
    11 => me.registers[x] = @wrap(me.registers[x] - 1)
    12 => if me.registers[x] == 0 { me.next = @wrap(here + 2) }
    13 => @ask(edit me, x, y)
    14 => @write(edit me, x, y)
    15 => if me.child is some(child) and me.writes >= child.size {
      @add(child, me.lineage, me.generation + 1)
      me.child = none
    }
    else => {}
  }
}

fn PlainSoup.search(self, here: Int, label: Int, directions: [Int]) -> Int? {
  for distance in 1..=@settings.reach {
    for direction in directions {
      at = @wrap(here + direction * distance)
      if @bytes[at] == 16 + label { return at }
    }
  }

  none
}

fn PlainSoup.is_too_full(self, occupied: Int) -> Bool { occupied * 5 > @settings.size * 4 }

fn PlainSoup.ask(edit self, edit me: PlainCreature, x: Int, y: Int) {
  size = me.registers[y]
  if me.child is not none or size < 8 or size > 2 * me.body.size { return }
  if @is_too_full(me.body.size + size) { return }

  while @living.any(one => one.number == me.number) {
    place = @space.choose(@policy, size, me.body)
    if place is some(child) and not @is_too_full(@space.occupied() + size) {
      @space.set(child, true)
      @distances.push(
        min(
          @wrap(child.start - me.body.start - me.body.size),
          @wrap(me.body.start - child.start - size),
        )
      )

      me.child = child
      me.writes = 0
      me.registers[x] = child.start
      return
    }

    dead = @living.remove(0)
    @deaths += 1
    @turns.retain(number => number != dead.number)
    @wipe(dead.body)
    if dead.child is some(child) { @wipe(child) }
  }
}

fn PlainSoup.wipe(edit self, block: Block) {
  @space.set(block, false)
  for address in @addresses(block) { @bytes[address] = 0 }
}

fn PlainSoup.write(edit self, edit me: PlainCreature, x: Int, y: Int) {
  child = me.child else return
  (to, from) = (me.registers[x], me.registers[y])
  if not @addresses(child).has(to) { return }

  @bytes[to] = @bytes[from]
  me.writes += 1
  if @settings.mutation == 0 or @rng.below(@settings.mutation) > 0 { return }
  match @rng.below(4) {
    0 => @bytes[to] ^= u8(Int(2).pow(@rng.below(8)))
    1 => @bytes[to] ^= u8(@rng.between(1, 255))
    2 => me.registers[y] = @wrap(from + @rng.between(1, 4))
    else => me.registers[y] = @wrap(from - @rng.between(1, 4))
  }
}
