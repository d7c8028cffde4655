import random

test parse {
  "60:11f0", 100                 => Plant { address: 60, genome: [0x11, 0xf0] }
  "0099:F0", 100                 => Plant { address: 99, genome: [0xf0] }
  "0:00", 1                      => Plant { address: 0, genome: [0] }
  "100:11", 100                  => none
  "18446744073709551676:11", 100 => none
  "+60:11", 100                  => none
  "-0:11", 100                   => none
  " 60:11", 100                  => none
  "0x3c:11", 100                 => none
  "1,000:11", 2000               => none
  "1_000:11", 2000               => none
  "٦:11", 100                    => none
  ":11", 100                     => none
  "60:", 100                     => none
  "60", 100                      => none
  "60:112", 100                  => none
  "60:xy", 100                   => none
  "60:11:22", 100                => none
  "", 100                        => none
}

fn blank(start: Address, size: Length) -> Plant {
  Plant { address: start, genome: List.filled(size, u8(0)) }
}

// The ancestor has the first 5 bytes of 20.
fn overlap_among(bodies: [(Address, Length)]) -> Size? {
  first_overlap(bodies.map(((start, size)) => blank(start, size)), 5, 20)
}

test overlap_among {
  []                        => none
  [(15, 5), (5, 4), (9, 6)] => none
  [(0, 1)]                  => 0
  [(4, 2)]                  => 0
  [(15, 6)]                 => 0
  [(10, 1), (10, 1)]        => 1
  [(10, 3), (12, 3)]        => 1
  [(10, 3), (8, 3)]         => 1
  [(10, 1), (6, 1), (8, 9)] => 2
  [(8, 9), (6, 1), (10, 1)] => 2
}

test "the first overlap is the first plant to land on a taken byte of the circle" (seed: u64) {
  var rng = random.new(seed)
  size = rng.between(2, 60)
  ancestor_size = rng.between(1, min(size, 5))
  plants = List.filled_by(rng.below(6), _ => blank(rng.below(size), rng.between(1, 6)))

  var is_taken = List.filled_by(size, address => address < ancestor_size), expected: Size? = none
  for at, plant in plants {
    for offset in 0..plant.genome.size {
      address = (plant.address + offset) % size
      if is_taken[address] and expected is none { expected = at }
      is_taken[address] = true
    }
  }

  expect first_overlap(plants, ancestor_size, size) == expected
}
