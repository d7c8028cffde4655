// Rounds a run's figures as its report shows them. A half goes up.

pub type Tenths = Decimal(1)

pub fn mean(total: Int, count: Int) -> Tenths {
  Tenths.from_ratio(total, count, :half_up) else panic("a mean is of one creature or more")
}

// Returns none if the whole is 0.
pub fn percent(part: Int, whole: Int) -> Int? { part.mul_div(100, whole, :half_up) }
