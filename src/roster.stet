// The living creatures, oldest first, and whose turn it is.
import ./creature { Creature }

// A lineage is known by its founder's birth number, which is 0 for the ancestor. Founders are all
// alive at once, so there are fewer of them than the soup has bytes.
pub data Resident { creature: Creature, lineage: u32, generation: Int }

// The slots are a ring, in which at least one is always spare. A round ends with the youngest that
// was alive when it began, so that a chain of newborns can't keep it going.
pub type Roster {
  slots: List<Resident>,
  oldest: Slot = 0,
  turn: Slot = 0,
  round_end: Slot = 1,
  spare: Slot = 1,
}

type Slot = u32

// Returns a roster of one, whose turn it is.
pub fn Roster.new(first: Resident) -> Roster { Roster { slots: [first, first] } }

inline fn Roster.after(self, slot: Slot) -> Slot {
  if Int(slot) + 1 == @slots.size { 0 } else { slot + 1 }
}

pub fn Roster.size(self) -> Size { (Int(@spare) - @oldest).floor_mod(@slots.size) }

// Returns the living, oldest first.
pub fn Roster.residents(self) -> Residents { Residents { roster: self, slot: @oldest } }

pub type Residents { roster: read Roster, slot: Slot }

pub Residents is Iterator {
  fn next(edit self) -> read Resident? {
    slot = @slot
    if slot == @roster.spare { return none }
    @slot = @roster.after(slot)
    @roster.slots[slot]
  }
}

pub inline fn Roster.turn_holder(self) -> edit Resident { @slots[@turn] }
pub inline fn Roster.oldest_resident(self) -> read Resident { @slots[@oldest] }

// These look down the line, so that memory can be fetched before it's needed. Near the end of the
// line they may return a dead creature.
pub inline fn Roster.soon_to_run(self, turns: Size) -> read Creature? { @ahead(@turn + turns) }
pub inline fn Roster.soon_to_die(self, deaths: Size) -> read Creature? { @ahead(@oldest + deaths) }

// The slots are read in order, but too slowly for the processor to fetch them by itself.
inline fn Roster.ahead(self, slot: Size) -> read Creature? {
  @slots.prefetch(slot + 12)
  (try @slots.get(slot)).creature
}

pub inline fn Roster.pass_turn(edit self) {
  @turn = @after(@turn)
  if @turn == @round_end { (@turn, @round_end) = (@oldest, @spare) }
}

// Removes the oldest, and returns whether it had the turn. If so, pass that on before removing
// more.
pub inline fn Roster.remove_oldest(edit self) -> Bool {
  had_turn = @oldest == @turn
  @oldest = @after(@oldest)
  if @oldest == @spare { panic("the soup is never empty") }
  had_turn
}

pub inline fn Roster.add(edit self, newborn: Resident) {
  @slots[@spare] = newborn
  @spare = @after(@spare)
  if @spare == @oldest { @grow() }
}

// Opens new slots before the oldest. Every slot is used as the ring turns, so doubling their number
// would cost real memory.
fn Roster.grow(edit self) {
  (size, more) = (@slots.size, @slots.size / 8 + 8)
  filler = copy @slots[0]
  @slots.reserve_exact(more)
  @slots.grow_by(more, filler)
  @slots.copy_items(@oldest, @oldest + more, size - @oldest)
  if @turn >= @oldest { @turn += u32(more) }
  if @round_end > @oldest { @round_end += u32(more) }
  @oldest += u32(more)
}
