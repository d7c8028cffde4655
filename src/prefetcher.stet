// Brings what the coming turns and deaths will need into the processor's cache. Their order is
// known well ahead, and in a large soup they'd otherwise wait for memory. It never changes an
// answer.
import ./allocator { Allocator, Policy }
import ./free_tree { Scouts }
import ./memory { Memory }
import ./ring { Length }
import ./roster { Roster }
import ./scan { window }

// A soup of up to this many bytes stays in the cache, so prefetching costs more than it saves.
pub const largest_cached = 200_000

// How many turns or deaths ahead to prefetch. Scouts need nine of them to finish a climb.
const lookahead = 10

pub type Prefetcher {
  is_on: Bool,
  scouts_births: Bool,  // Only `nearest` looks for room beside the parent.
  birth_scouts: Scouts = Scouts(),
  death_scouts: [Scouts; 2] = [Scouts(); 2],  // for bodies, and for unborn children
}

pub fn Prefetcher.new(size: Length, policy: Policy) -> Prefetcher {
  Prefetcher { is_on: size > largest_cached, scouts_births: policy is :nearest }
}

pub inline fn Prefetcher.before_turn(
  edit self,
  roster: Roster,
  memory: Memory,
  allocator: Allocator,
  turn_length: Size,
) {
  if not @is_on { return }
  coming = roster.soon_to_run(lookahead) else return
  coming.prefetch(memory, turn_length)
  if @scouts_births and not coming.copies_for(turn_length) {
    allocator.scout(edit @birth_scouts, coming.body().start)
  }
}

pub inline fn Prefetcher.before_death(
  edit self,
  roster: Roster,
  memory: Memory,
  allocator: Allocator,
) {
  if not @is_on { return }
  doomed = roster.soon_to_die(lookahead) else return
  for at, start in doomed.starts() {
    // A block is usually wiped as one window, whose ends may be in different cache lines.
    memory.prefetch(start)
    memory.prefetch(start + window - 1)
    allocator.scout(edit @death_scouts[at], start)
  }
}
