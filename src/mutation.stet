// Mistakes in copying, which are the only use of chance in a run.
import random

const longest_slip = 4

// A slip moves the place that a creature reads from, so its child lacks or repeats a few bytes.
pub type Mutation = flip(bits: u8) | skip(bytes: Slip) | repeat(bytes: Slip)

pub type Slip = Int where 1 <= it <= longest_slip

// Mistakes may be so rare that the next one is never reached.
const most_writes_ahead = 4096

// The fate of each write is drawn ahead of time, as far as the next mistake.
pub type Mutator {
  rng: random.Rng,
  one_in: Size,
  pub readonly clean_writes: Size = 0,
  then: Mutation? = none,  // what goes wrong with the write after those
}

// One write in `one_in` goes wrong, or none if that's 0.
pub fn Mutator.new(seed: u64, one_in: Size) -> Mutator {
  var mutator = Mutator { rng: random.new(seed), one_in }
  _ = mutator.draw_ahead()
  mutator
}

// Returns what goes wrong with the next write, if anything does.
pub inline fn Mutator.next(edit self) -> Mutation? {
  claim result == (old self).fate() and self == (old self).after_write()

  if @clean_writes == 0 { return @draw_ahead() }
  @clean_writes -= 1
  none
}

// What goes wrong with the next write.
pub spec fn Mutator.fate(self) -> Mutation? {
  if @clean_writes == 0 { @then } else { none }
}

pub spec fn Mutator.after_write(self) -> Mutator {
  if @clean_writes == 0 { @redrawn() else self } else { @after_clean(1) }
}

pub spec fn Mutator.after_clean(self, count: Int) -> Mutator {
  require 0 <= count <= @clean_writes

  Mutator { ..self, clean_writes: @clean_writes - count }
}

// Claims can't call `draw_ahead`, since it edits its argument.
fn Mutator.redrawn(self) -> Mutator? {
  var next = copy self
  _ = next.draw_ahead()
  next
}

// Passes over writes that are known not to go wrong.
pub inline fn Mutator.pass_clean(edit self, count: Int) {
  proved require 0 <= count <= @clean_writes
  claim self == (old self).after_clean(count)

  @clean_writes -= count
}

// Returns the mutation that's due, and finds the next.
simd fn Mutator.draw_ahead(edit self) -> Mutation? {
  claim result == old @then

  due = @then.take()
  @clean_writes = most_writes_ahead
  if @one_in == 0 { return due }

  var rng = copy @rng
  one_in = @one_in
  for clean_writes in 0..=most_writes_ahead {
    if rng.below(one_in) == 0 {
      @rng = rng
      @clean_writes = clean_writes
      @then = @choose()
      return due
    }
  }

  @rng = rng
  due
}

fn Mutator.choose(edit self) -> Mutation {
  match @rng.below(4) {
    0 => :flip(u8(1) << @rng.below(8))
    1 => :flip(u8(@rng.between(1, 255)))
    2 => :skip(@rng.between(1, longest_slip))
    else => :repeat(@rng.between(1, longest_slip))
  }
}

test "mutations come at the rate that's asked for" {
  (one_in, fewest, most) = each((0, 0, 0), (1, 10_000, 10_000), (20, 420, 580))
  var mutator = Mutator(7, one_in), count = 0
  for _ in 0..10_000 { count += Int(mutator.next() is not none) }
  expect fewest <= count <= most
}

test "drawing ahead gives the mutations that a draw for each write does" (seed: u32) {
  one_in = [1, 2, 200, most_writes_ahead][seed % 4]
  var ahead = Mutator(seed, one_in), plain = Mutator { rng: random.new(seed), one_in }
  for _ in 0..3 * most_writes_ahead {
    expected: Mutation? = if plain.rng.below(one_in) == 0 { plain.choose() } else { none }
    expect ahead.next() == expected
  }
}
