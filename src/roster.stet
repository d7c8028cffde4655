// The living creatures, oldest first, and whose turn it is.
import ./creature { Creature }
import ./ring

// A lineage is known by its founder's place in order of age: 0 for the ancestor, then the planted,
// then the born. Founders are all alive at once, so there are fewer than the soup has bytes.
pub data Resident { creature: Creature, lineage: u32, generation: Int }

// The slots are a ring, in which at least one is always spare. A round ends with the youngest that
// was alive when it began, so that a chain of newborns can't keep it going.
pub type Roster {
  slots: List<Resident>,
  oldest: Slot = 0,
  turn: Slot = 0,
  round_end: Slot = 1,
  spare: Slot = 1,
}
  claim @oldest < @slots.size and @turn < @slots.size
  claim @round_end < @slots.size and @spare < @slots.size <= 2 * ring.max_size

type Slot = u32

// Returns how many slots there are from the oldest up to this one.
spec fn Roster.place_of(self, slot: Slot) -> Int {
  if slot >= @oldest { slot - @oldest } else { slot - @oldest + @slots.size }
}

pub spec fn Roster.living(self) -> [Resident] {
  opaque

  claim result.size == @place_of(@spare)
  claim every at in 0..result.size {
    result[at]
      == @slots[if @oldest + at < @slots.size { @oldest + at } else { @oldest + at - @slots.size }]
  }

  if @oldest <= @spare { @slots[@oldest..@spare] } else { @slots[@oldest..] + @slots[..@spare] }
}

// The position among the living of the one whose turn it is, or -1 if that has just died.
pub spec fn Roster.turn_at(self) -> Int {
  if @place_of(@turn) == @slots.size - 1 { -1 } else { @place_of(@turn) }
}

// How many of the living were alive when this round began.
pub spec fn Roster.round_size(self) -> Int { @place_of(@round_end) }

pub spec fn Roster.is_in_order(self) -> Bool {
  @oldest != @spare and @turn_at() < @round_size() <= @place_of(@spare)
}

pub proof fn turn_is_among_living(roster: Roster) {
  require roster.is_in_order()
  claim -1 <= roster.turn_at() < roster.living().size
  claim roster.living()[0] == roster.oldest_resident()
  claim roster.turn_at() == -1 or roster.living()[roster.turn_at()] == roster.turn_holder()
}

// Whether nothing has changed but the resident whose turn it is.
pub spec fn Roster.differs_only_in_turn_holder(self, before: Roster) -> Bool {
  self == Roster { ..before, slots: before.slots.with_item_at(before.turn, @turn_holder()) }
}

pub proof fn turn_holder_changed(before: Roster, after: Roster) {
  require before.is_in_order(), after.differs_only_in_turn_holder(before)
  claim after.is_in_order() and after.turn_at() == before.turn_at()
  claim after.living()
    == if before.turn_at() == -1 {
      before.living()
    } else {
      before.living().with_item_at(before.turn_at(), after.turn_holder())
    }
}

// Returns a roster of one, whose turn it is.
pub fn Roster.new(first: Resident) -> Roster {
  claim result.is_in_order() and result.living() == [first] and result.turn_at() == 0
  claim result.round_size() == 1

  Roster { slots: [first, first] }
}

inline fn Roster.after(self, slot: Slot) -> Slot {
  if Int(slot) + 1 == @slots.size { 0 } else { slot + 1 }
}

pub fn Roster.size(self) -> Size { (Int(@spare) - @oldest).floor_mod(@slots.size) }

// Returns the living, oldest first.
pub fn Roster.residents(self) -> Residents { Residents { roster: self, slot: @oldest } }

pub type Residents { roster: read Roster, slot: Slot }

pub Residents is Iterator {
  fn next(edit self) -> read Resident? {
    slot = @slot
    if slot == @roster.spare { return none }
    @slot = @roster.after(slot)
    @roster.slots[slot]
  }
}

pub inline fn Roster.turn_holder(self) -> edit Resident { @slots[@turn] }
pub inline fn Roster.oldest_resident(self) -> read Resident { @slots[@oldest] }

// These look down the line, so that memory can be fetched before it's needed. Near the end of the
// line they may return a dead creature.
pub inline fn Roster.soon_to_run(self, turns: Size) -> read Creature? { @ahead(@turn + turns) }
pub inline fn Roster.soon_to_die(self, deaths: Size) -> read Creature? { @ahead(@oldest + deaths) }

// The slots are read in order, but too slowly for the processor to fetch them by itself. So each is
// fetched this many turns or deaths before it's read, which gives it time to arrive.
const slot_lookahead = 12

inline fn Roster.ahead(self, slot: Size) -> read Creature? {
  @slots.prefetch(slot + slot_lookahead)
  (try @slots.get(slot)).creature
}

pub inline fn Roster.pass_turn(edit self) {
  proved require @is_in_order()
  claim @is_in_order() and @living() == (old self).living() and @turn_at() >= 0

  // The turn goes to the next oldest in the round, or else all the living begin a new one.
  claim if (old self).turn_at() + 1 < (old self).round_size() {
    @turn_at() == (old self).turn_at() + 1 and @round_size() == (old self).round_size()
  } else {
    @turn_at() == 0 and @round_size() == @living().size
  }

  @turn = @after(@turn)
  if @turn == @round_end { (@turn, @round_end) = (@oldest, @spare) }
}

// Removes the oldest, and returns whether it had the turn.
pub inline fn Roster.remove_oldest(edit self) -> Bool {
  proved require @is_in_order() and @turn_at() >= 0 and @living().size > 1
  claim @is_in_order() and @living() == (old self).living()[1..]
  claim @turn_at() == (old self).turn_at() - 1 and @turn_holder() == (old self).turn_holder()
  claim result == (@turn_at() == -1) and @round_size() == (old self).round_size() - 1

  had_turn = @oldest == @turn
  @oldest = @after(@oldest)
  had_turn
}

pub inline fn Roster.add(edit self, newborn: Resident) {
  proved require @is_in_order() and @turn_at() >= 0 and @living().size <= ring.max_size
  claim @is_in_order() and @living() == (old self).living() + [newborn]
  claim @turn_at() == (old self).turn_at() and @round_size() == (old self).round_size()

  @slots[@spare] = newborn
  @spare = @after(@spare)
  if @spare == @oldest { @grow() }
}

// Gives all the living a turn in this round, even those who were added after it began.
pub fn Roster.widen_round(edit self) {
  proved require @is_in_order()
  claim @is_in_order() and @living() == (old self).living() and @round_size() == @living().size
  claim @turn_at() == (old self).turn_at()

  @round_end = @spare
}

// Opens new slots before the oldest. Every slot is used as the ring turns, so doubling their number
// would cost real memory.
fn Roster.grow(edit self) {
  proved require @spare == @oldest and @slots.size <= ring.max_size + 1
  claim @slots.size > old @slots.size + 1 and @spare == old @spare
  claim @oldest - old @oldest == @slots.size - old @slots.size
  claim @place_of(@turn) == (old self).place_of(old @turn)
  claim old @round_end == old @oldest
    or @place_of(@round_end) == (old self).place_of(old @round_end)
  claim every slot in 0..@spare { @slots[slot] == (old @slots)[slot] }
  claim every slot in @oldest..@slots.size { @slots[slot] == (old @slots)[slot - @oldest + @spare] }

  (size, more) = (@slots.size, @slots.size / 8 + 8)
  filler = copy @slots[0]
  @slots.reserve_exact(more)
  @slots.grow_by(more, filler)
  @slots.copy_items(@oldest, @oldest + more, size - @oldest)
  if @turn >= @oldest { @turn += u32(more) }
  if @round_end > @oldest { @round_end += u32(more) }
  @oldest += u32(more)
}
