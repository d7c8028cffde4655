fn mean_text(figures: [Figure]) -> Text { mean(figures).text() }
fn deviation_text(figures: [Figure]) -> Text { deviation(figures)?.text() else "-" }

test mean_text {
  [275]        => "27.50"
  [0, 0, 1]    => "0.03"
  [0, 1, 1]    => "0.07"

  // A half goes up, whether or not a float can hold it.
  [0, 0, 0, 1] => "0.03"
  [0, 0, 0, 3] => "0.08"
}

expect extremes([5, 2, 9, 2, 9]) == (1, 2)

test deviation_text {
  [275]                     => "-"
  [7, 7, 7]                 => "0.00"
  [10, 20, 30]              => "1.00"
  [290, 300, 300, 290, 300] => "0.55"
}

// One figure of x among n - 1 zeros has a deviation of x over the square root of n.
test "a deviation that ends in exactly a half goes up" {
  (count, figure, shown) = each((16, 1, "0.03"), (16, 3, "0.08"), (400, 201, "1.01"))
  expect deviation_text(List<Figure>.filled(count - 1, 0) + [figure]) == shown
}

test "the largest figures are summed up exactly" {
  figures = List<Figure>.filled_by(max_figures, at => at % 2 * 10 * ring.max_size)
  expect mean_text(figures) == "536870912.00"
  expect deviation_text(figures) == "536897757.56"
}

test "means and deviations are close to those in floating point" (a: u16, b: u16, rest: List<u16>) {
  figures: List<Figure> = ([a, b] + rest).map(figure => Figure(figure))
  values = figures.map(figure => F64(figure) / 10.0)
  average = values.sum() / F64(values.size)
  variance = values.sum(value => (value - average).powi(2)) / F64(values.size - 1)
  expect (F64(mean(figures)) - average).abs() < 0.005001
  expect deviation(figures) is some(spread) and (F64(spread) - variance.sqrt()).abs() < 0.005001
}
