// What a run is given. Its creatures always fit in its soup.
import ./planting { Plant }
import ./ring { Length }

// A full soup would offer each child a single gap, and leave the policies nothing to choose from.
const fullest_percent = 80

// Returns how many of a soup's bytes may be occupied.
pub fn capacity(size: Length) -> Size { size * fullest_percent / 100 }

pub data Settings {
  size: Length,
  ancestor: List<u8>,
  plants: List<Plant> = [],  // oldest first
  seed: u64,
  mutation: Size,
  reach: Size,
}
  where 1 <= ancestor.size <= capacity(size) - planting.total_size(plants),
    planting.first_overlap(plants, ancestor.size, size) is none
