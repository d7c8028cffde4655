// Recognizes copy loops, in which creatures spend most of their time, so that the processor can run
// several laps in one step. A copy loop fits in eight bytes, and is:
//
//     mark L
//     write x, y
//     increment x, increment y and decrement z, in any order, and perhaps a rest or another mark
//     unless_0 z
//     jump L
//
// Here x, y and z are three different registers. Any other code is run an instruction at a time.
import ./instruction { Register, mark_for, op, source, target }

// A lap runs from the write to the jump.
pub const shortest_lap = 6
pub const longest_lap = 7

// A register that changes by 1 in each lap, and how many instructions of the lap come before that.
pub data Counter { register: u8 where it < 4, position: u8 }

pub type CopyLoop {
  mask: u64,  // the bits that matter, of the word that begins with the mark
  code: u64,
  pub readonly lap: u8 where shortest_lap <= it <= longest_lap,
  reciprocal: u16,
  pub readonly to: Counter,
  pub readonly from: Counter,
  pub readonly remaining: Counter,
}
  claim @reciprocal == ((1 << 15) + @lap - 1) / @lap
  claim @to.register != @from.register
  claim @remaining.register != @to.register and @remaining.register != @from.register
  claim 1 <= @to.position < @lap - 2 and 1 <= @from.position < @lap - 2
  claim 1 <= @remaining.position < @lap - 2
  claim every k in 0..8 {
    if k <= @lap {
      byte_of(@mask, k) == bits_that_matter(byte_of(@code, k))
        and is_in_place(@lap, @to, @from, @remaining, byte_of(@code, 0), k - 1, byte_of(@code, k))
    }
  }

// Whether a byte can be at a position in a lap. The mark is at -1.
pub spec fn is_in_place(
  lap: Int,
  to: Counter,
  from: Counter,
  remaining: Counter,
  mark: u8,
  position: Int,
  byte: u8,
) -> Bool {
  if position == -1 { return op(byte) is :mark }
  if position == lap - 1 { return op(byte) is :jump and mark_for(byte) == mark }
  if position == lap - 2 {
    return op(byte) is :unless_0 and target(byte) == remaining.register
  }

  if position == 0 {
    return op(byte) is :write and target(byte) == to.register and source(byte) == from.register
  }

  (position == to.position) == (op(byte) is :increment and target(byte) == to.register)
    and (position == from.position) == (op(byte) is :increment and target(byte) == from.register)
    and (position == remaining.position) == (op(byte) is :decrement)
    and match op(byte) {
      :rest => true
      :mark => byte != mark
      :increment => target(byte) == to.register or target(byte) == from.register
      :decrement => target(byte) == remaining.register
      else => false
    }
}

spec fn bits_that_matter(byte: u8) -> u8 {
  match op(byte) {
    :rest => 0xf0
    :increment | :decrement | :unless_0 => 0xfc
    else => 0xff
  }
}

// Whether the bytes spell out this loop, with its write at `here`.
pub spec fn CopyLoop.is_at(self, bytes: [u8], here: Int) -> Bool {
  1 <= here and here + 8 <= bytes.size and every at in here - 1..here + @lap {
    is_in_place(@lap, @to, @from, @remaining, bytes[here - 1], at - here, bytes[at])
  }
}

pub inline fn CopyLoop.matches(self, word: u64) -> Bool { (word & @mask) == @code }

pub proof fn match_is_the_loop(shape: CopyLoop, bytes: [u8], here: Int) {
  require 1 <= here, here + 8 <= bytes.size, shape.matches(bytes.load_le64(here - 1))
  claim shape.is_at(bytes, here)

  word = bytes.load_le64(here - 1)
  loaded_word_has_bytes(bytes, here - 1)
  masked_bytes(word, shape.mask)
  prove every at in here - 1..here + shape.lap {
    bytes[at] == byte_of(word, at - here + 1)
      and means_the_same(bytes[at], byte_of(shape.code, at - here + 1))
  } by {
    code_means_the_same(bytes[at], byte_of(shape.code, at - here + 1))
  }
}

proof fn masked_bytes(word: u64, mask: u64) {
  claim every k in 0..8 {
    byte_of(word & mask, k) == byte_of(word, k) & byte_of(mask, k)
  }
}

spec fn means_the_same(a: u8, b: u8) -> Bool {
  op(a) == op(b) and match op(a) {
    :rest => true
    :increment | :decrement | :unless_0 => target(a) == target(b)
    else => a == b
  }
}

proof fn code_means_the_same(byte: u8, code: u8) {
  claim if byte & bits_that_matter(code) == code { means_the_same(byte, code) }
}

proof fn byte_means_the_same(byte: u8) { claim means_the_same(byte, byte & bits_that_matter(byte)) }

// Returns how many laps begin in the last `steps` instructions before the last lap's jump.
pub inline fn CopyLoop.laps_in(self, steps: Int) -> Int {
  claim if -1 <= steps < 512 {
    result == if @lap == 6 { (steps + 1) / 6 } else { (steps + 1) / 7 }
  }

  ((steps + 1) * @reciprocal) >> 15
}

// Returns how many times a counter changes in the last `steps` instructions before that jump.
pub inline fn CopyLoop.times_left(self, counter: Counter, steps: Int) -> Int {
  @laps_in(steps + counter.position)
}

// Returns the loop whose mark is the word's lowest byte.
fn decode(word: u64) -> CopyLoop? {
  claim if result is some(found) { found.matches(word) }

  [mark, write, ..] = word.le_bytes()
  if op(mark) is not :mark or op(write) is not :write { return none }

  var to: Counter? = none, from: Counter? = none, remaining: Counter? = none, mask: u64 = 0xffff
  bytes = word.le_bytes()
  for at in 2..longest_lap {
    invariant every k in 0..8 {
      byte_of(mask, k) == if k < at { bits_that_matter(byte_of(word, k)) } else { 0 }
    }

    invariant to is not some(x) or (1 <= x.position < at - 1 and x.register == target(write))
    invariant from is not some(y) or (1 <= y.position < at - 1 and y.register == source(write))
    invariant remaining is not some(z) or 1 <= z.position < at - 1
    invariant every k in 2..at {
      is_counted(to, from, remaining, mark, k - 1, byte_of(word, k))
    }

    byte = bytes[at]
    prove byte == byte_of(word, at) and bytes[at + 1] == byte_of(word, at + 1)
    counter = Counter { register: u8(target(byte)), position: u8(at - 1) }
    var significant: u8 = 0xfc
    match op(byte) {
      :rest => significant = 0xf0
      :mark if byte != mark => significant = 0xff
      :increment if to is none and target(byte) == target(write) => to = counter
      :increment if from is none and target(byte) == source(write) => from = counter
      :decrement if remaining is none => remaining = counter
      :unless_0 if op(bytes[at + 1]) is :jump and mark_for(bytes[at + 1]) == mark => {
        (x, y, z) = (try to, try from, try remaining)
        if z.register != counter.register { return none }
        if x.register == y.register or z.register == x.register or z.register == y.register {
          return none
        }

        mask = with_byte(with_byte(mask, at, 0xfc), at + 1, 0xff)
        proof masked_bytes(word, mask)
        prove every k in 0..at + 2 {
          means_the_same(byte_of(word, k), byte_of(word & mask, k))
        } by {
          byte_means_the_same(byte_of(word, k))
        }

        reciprocal = u16((1 << 15).ceil_div(at + 1))
        return CopyLoop {
          mask,
          code: word & mask,
          lap: u8(at + 1),
          reciprocal,
          to: x,
          from: y,
          remaining: z,
        }
      }
      else => return none
    }

    mask = with_byte(mask, at, significant)
  }

  none
}

// Whether the counters that have been found so far account for a byte in the middle of a loop.
spec fn is_counted(
  to: Counter?,
  from: Counter?,
  remaining: Counter?,
  mark: u8,
  position: Int,
  byte: u8,
) -> Bool {
  is_to = to is some(x) and x.position == position
  is_from = from is some(y) and y.position == position
  is_remaining = remaining is some(z) and z.position == position
  Int(is_to) + Int(is_from) + Int(is_remaining) == Int(op(byte) is not :rest | :mark)
    and match op(byte) {
      :rest => true
      :mark => byte != mark
      :increment => (is_to and to?.register == u8(target(byte)))
        or (is_from and from?.register == u8(target(byte)))
      :decrement => is_remaining and remaining?.register == u8(target(byte))
      else => false
    }
}

// Sets bits in one byte of a word.
fn with_byte(word: u64, at: Int, bits: u8) -> u64 {
  require 0 <= at < 8
  claim every k in 0..8 {
    byte_of(result, k) == if k == at { byte_of(word, k) | bits } else { byte_of(word, k) }
  }

  word | (u64(bits) << (8 * at))
}

// A position in `CopyLoops.known`. Loops that differ only in bits that don't matter share one.
pub type LoopId = u32

const memo_bits = 9

data Memo { word: u64, id: LoopId? }

// The loops that a soup has had.
pub type CopyLoops {
  pub readonly known: List<CopyLoop> = [],
  ids: Map<CopyLoop, LoopId> = Map(),
  recent: [Memo; 1 << memo_bits] = [Memo { word: 0, id: none }; 1 << memo_bits],
}
  claim every shape, id in @ids { id < @known.size and @known[id] == shape }
  claim every memo in @recent {
    if memo.id is some(id) { id < @known.size and @known[id].matches(memo.word) }
  }

pub fn CopyLoops.new() -> CopyLoops { CopyLoops {} }

pub inline fn CopyLoops.get(self, id: LoopId) -> read CopyLoop { @known[id] }

// Returns the loop whose mark is the word's lowest byte.
pub inline fn CopyLoops.find(edit self, word: u64) -> LoopId? {
  claim (old @known).is_prefix_of(@known)
  claim if result is some(id) { id < @known.size and @known[id].matches(word) }

  slot = Int((word *% 0x9e37_79b9_7f4a_7c15) >> (64 - memo_bits))
  if @recent[slot].word != word { @recent[slot] = Memo { word, id: @learn(word) } }
  @recent[slot].id
}

fn CopyLoops.learn(edit self, word: u64) -> LoopId? {
  claim (old @known).is_prefix_of(@known)
  claim if result is some(id) { id < @known.size and @known[id].matches(word) }

  found = try decode(word)
  if @ids.get(found) is some(id) { return id }

  id = u32(@known.size)
  @ids[found] = id
  @known.push(found)
  id
}
