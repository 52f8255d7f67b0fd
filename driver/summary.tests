fn spot(reflectance: List<Int?>) -> Spot {
  :curve(Curve { reflectance, exposure: 1ms, temperature: 25_000 })
}

fn mean_and_spread(numbers: [Int]) -> (Int, Int) {
  figures = figures_at(numbers.map(number => spot([number])), 0) else panic("each has a number")
  (figures.mean, figures.spread)
}

test mean_and_spread {
  [7]          => (7, 0)
  [1, 2]       => (2, 1)
  [-1, -2]     => (-1, 1)
  [0, 1, 0]    => (0, 1)
  [1, 0, 1]    => (1, 1)
  [-1, 0, -1]  => (-1, 1)
  [5, -30, 70] => (15, 100)
}

test "refused spots are left out, and a gap in any curve is a gap in the summary" {
  spots = [spot([10, none, 1]), :refused(:saturated), spot([20, 5, none])]
  expect summarize(spots, 3) == Summary { mean: [15, none, none], spread: [10, none, none] }
}

expect summarize([], 3) is none
expect summarize([:refused(:root_too_dark)], 3) is none
