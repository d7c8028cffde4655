test "a tally compares the figures of the same seed" {
  expect tally([1, 2, 3, 4, 5, 6], [0, 1, 2, 4, 9, 7]) == Tally { higher: 3, same: 1, lower: 2 }
}

fn p(higher: Size, lower: Size) -> Text { Tally { higher, same: 7, lower }.p_text() }

test p {
  0, 0       => "1.000"
  1, 0       => "1.000"
  3, 3       => "1.000"
  10, 0      => "0.002"

  // This is exactly 0.0625.
  0, 5       => "0.063"

  // The first is 0.00098, which would round to 0.001, and the second is 0.00107.
  11, 0      => "<0.001"
  30, 9      => "0.001"

  // A float can't hold 2^10,000. These are from exact fractions in Python.
  5000, 5000 => "1.000"
  4999, 5001 => "0.992"
  4900, 5100 => "0.047"
  4835, 5165 => "0.001"
  4834, 5166 => "<0.001"
  0, 10_000  => "<0.001"
}

test "p matches Pascal's triangle" {
  var row: List<Int> = [1]
  for tosses in 0..=50 {
    for higher in 0..=tosses {
      all = row.sum()
      extreme = min(2 * row[..min(higher, tosses - higher) + 1].sum(), all)
      rounded = Thousandths.from_ratio(extreme, all, :half_up) else panic("all isn't 0")
      expect p(higher, tosses - higher)
        == if extreme * 1000 < all { "<0.001" } else { rounded.text() }
    }

    row = List.filled_by(row.size + 1, at => (row.get(at - 1) else 0) + (row.get(at) else 0))
  }
}
