// Sums up figures from many runs. Every answer is worked out exactly, and rounded once.
import ./ring

pub type Hundredths = Decimal(2)

// A run's figure, in tenths. None is more than the bytes in the largest soup.
pub type Figure = Int where 0 <= it <= 10 * ring.max_size

pub const max_figures = 10_000

// A half goes up.
pub fn mean(figures: [Figure]) -> Hundredths {
  require 1 <= figures.size <= max_figures
  claim (2 * result.units - 1) * figures.size <= 20 * figures.sum()
  claim 20 * figures.sum() < (2 * result.units + 1) * figures.size

  Hundredths.units((20 * figures.sum() + figures.size) / (2 * figures.size))
}

// Returns where the least figure first comes, and where the greatest does.
pub fn extremes(figures: [Figure]) -> (Int, Int) {
  require figures.size >= 1
  claim 0 <= result.0 < figures.size and 0 <= result.1 < figures.size
  claim every figure in figures { figures[result.0] <= figure <= figures[result.1] }
  claim not figures[..result.0].has(figures[result.0])
  claim not figures[..result.1].has(figures[result.1])

  least = figures.find_min_by(figure => figure) else never
  most = figures.find_max_by(figure => figure) else never
  (least, most)
}

// Returns the standard deviation of a sample, or none for a single figure. A half goes up.
pub fn deviation(figures: [Figure]) -> Hundredths? {
  require 1 <= figures.size <= max_figures
  claim (result is none) == (figures.size == 1)
  claim if result is some(spread) {
    is_rounded_root(spread.units, 100 * scatter(figures), figures.size * (figures.size - 1))
  }

  count = i128(figures.size)
  if count == 1 { return none }

  total = i128(figures.sum())
  squares = figures.sum(figure => i128(figure) * figure)
  Hundredths.units(rounded_root(100 * (count * squares - total * total), count * (count - 1)))
}

// The variance of a sample of n is this over n(n - 1).
spec fn scatter(figures: [Figure]) -> Int {
  figures.size * figures.sum(figure => figure * figure) - figures.sum() * figures.sum()
}

// Whether root - 1/2 <= the square root of top / bottom < root + 1/2.
spec fn is_rounded_root(root: Int, top: Int, bottom: Int) -> Bool {
  (root == 0 or root > 0 and (2 * root - 1) * (2 * root - 1) * bottom <= 4 * top)
    and 4 * top < (2 * root + 1) * (2 * root + 1) * bottom
}

// Returns the square root of top / bottom. That ratio can be too large for `Int.isqrt`.
fn rounded_root(top: i128, bottom: i128) -> Int {
  require 1 <= bottom <= 1 << 32, top < bottom * (1 << 80)
  claim is_rounded_root(result, top, bottom)

  var low = 0, high = 1 << 40
  while low < high {
    invariant 0 <= low <= high <= 1 << 40
    invariant low == 0 or (2 * low - 1) * (2 * low - 1) * bottom <= 4 * top
    invariant 4 * top < (2 * high + 1) * (2 * high + 1) * bottom

    middle = (low + high + 1) / 2
    odd = i128(2 * middle - 1)
    if odd * odd * bottom <= 4 * top { low = middle } else { high = middle - 1 }
  }

  low
}
