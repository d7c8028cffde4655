// Mistakes in copying, which are the only use of chance in a run.
import random

const longest_slip = 4

// A slip moves the place that a creature reads from, so its child lacks or repeats a few bytes.
pub type Mutation = flip(bits: u8) | skip(bytes: Size) | repeat(bytes: Size)

pub type Mutator { rng: random.Rng, one_in: Size }

// One write in `one_in` goes wrong, or none if that's 0.
pub fn Mutator.new(seed: u64, one_in: Size) -> Mutator { Mutator { rng: random.new(seed), one_in } }

// Returns what goes wrong with the next write, if anything does.
pub inline fn Mutator.next(edit self) -> Mutation? {
  if @one_in == 0 or @rng.below(@one_in) != 0 { none } else { @choose() }
}

fn Mutator.choose(edit self) -> Mutation {
  match @rng.below(4) {
    0 => :flip(u8(1) << @rng.below(8))
    1 => :flip(u8(@rng.between(1, 255)))
    2 => :skip(@rng.between(1, longest_slip))
    else => :repeat(@rng.between(1, longest_slip))
  }
}

test "mutations come at the rate that's asked for" {
  (one_in, fewest, most) = each((0, 0, 0), (1, 10_000, 10_000), (20, 420, 580))
  var mutator = Mutator(7, one_in), count = 0
  for _ in 0..10_000 { count += Int(mutator.next() is not none) }
  expect fewest <= count <= most
}
