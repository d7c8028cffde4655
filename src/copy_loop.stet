// Recognizes copy loops, in which creatures spend most of their time, so that the processor can run
// several laps in one step. A copy loop fits in eight bytes, and is:
//
//     mark L
//     write x, y
//     increment x, increment y and decrement z, in any order, and perhaps a rest or another mark
//     unless_0 z
//     jump L
//
// Here x, y and z are three different registers. Any other code is run an instruction at a time.
import ./instruction { Register, mark_for, op, source, target }

// A lap runs from the write to the jump.
pub const longest_lap = 7

// A register that changes by 1 in each lap, and how many instructions of the lap come before that.
pub data Counter { register: u8 where it < 4, position: u8 }

pub data CopyLoop {
  mask: u64,  // the bits that matter, of the word that begins with the mark
  code: u64,
  lap: u8 where 1 <= it <= longest_lap,
  reciprocal: u16,  // 2^15 / lap, rounded up
  to: Counter,
  from: Counter,
  remaining: Counter,
}

pub inline fn CopyLoop.matches(self, word: u64) -> Bool { (word & @mask) == @code }

// Returns how many laps begin in the last `steps` instructions before the last lap's jump.
pub inline fn CopyLoop.laps_in(self, steps: Int) -> Int { ((steps + 1) * @reciprocal) >> 15 }

// Returns how many times a counter changes in the last `steps` instructions before that jump.
pub inline fn CopyLoop.times_left(self, counter: Counter, steps: Int) -> Int {
  @laps_in(steps + counter.position)
}

// Returns the loop whose mark is the word's lowest byte.
fn decode(word: u64) -> CopyLoop? {
  [mark, write, ..] = word.le_bytes()
  if op(mark) is not :mark or op(write) is not :write { return none }

  var to: Counter? = none, from: Counter? = none, remaining: Counter? = none, mask: u64 = 0xffff
  bytes = word.le_bytes()
  for at in 2..longest_lap {
    byte = bytes[at]
    counter = Counter { register: u8(target(byte)), position: u8(at - 1) }
    var significant: u64 = 0xfc
    match op(byte) {
      :rest => significant = 0xf0
      :mark if byte != mark => significant = 0xff
      :increment if to is none and target(byte) == target(write) => to = counter
      :increment if from is none and target(byte) == source(write) => from = counter
      :decrement if remaining is none => remaining = counter
      :unless_0 if op(bytes[at + 1]) is :jump and mark_for(bytes[at + 1]) == mark => {
        (x, y, z) = (try to, try from, try remaining)
        if z.register != counter.register { return none }
        if x.register == y.register or z.register == x.register or z.register == y.register {
          return none
        }

        mask |= u64(0xfffc) << (8 * at)
        reciprocal = u16((1 << 15).ceil_div(at + 1))
        return CopyLoop {
          mask,
          code: word & mask,
          lap: u8(at + 1),
          reciprocal,
          to: x,
          from: y,
          remaining: z,
        }
      }
      else => return none
    }

    mask |= significant << (8 * at)
  }

  none
}

// A position in `CopyLoops.known`. Loops that differ only in bits that don't matter share one.
pub type LoopId = u32

const memo_bits = 9

data Memo { word: u64, id: LoopId? }

// The loops that a soup has had.
pub type CopyLoops {
  known: List<CopyLoop> = [],
  ids: Map<u64, LoopId> = Map(),
  recent: [Memo; 1 << memo_bits] = [Memo { word: 0, id: none }; 1 << memo_bits],
}

pub fn CopyLoops.new() -> CopyLoops { CopyLoops {} }

pub inline fn CopyLoops.get(self, id: LoopId) -> read CopyLoop { @known[id] }

// Returns the loop whose mark is the word's lowest byte.
pub inline fn CopyLoops.find(edit self, word: u64) -> LoopId? {
  slot = Int((word *% 0x9e37_79b9_7f4a_7c15) >> (64 - memo_bits))
  if @recent[slot].word != word { @recent[slot] = Memo { word, id: @learn(word) } }
  @recent[slot].id
}

fn CopyLoops.learn(edit self, word: u64) -> LoopId? {
  found = try decode(word)
  if @ids.get(found.code) is some(id) { return id }

  id = u32(@known.size)
  @ids[found.code] = id
  @known.push(found)
  id
}
