import ../test/strata_model { Draw, chances_of, mean_and_variance, strata_from }

test "it has the tilted mean and variance, and can undo the tilt" (draws: List<Draw>, tenths: u8) {
  strata = strata_from(draws)
  chances = chances_of(strata)
  tilted = Tilted.new(Census.new(strata), F64(tenths % 50) / 10.0)

  // Logarithms keep the tilt from overflowing.
  logs = List.filled_by(chances.size, total => chances[total].ln() + tilted.tilt * F64(total))
  peak = logs.max() else panic("some total is possible")
  sum = logs.sum(log => (log - peak).exp())
  expected = logs.map(log => (log - peak).exp() / sum)
  (mean, variance) = mean_and_variance(expected)
  expect tilted.mean.is_near(mean, 1e-9) and tilted.variance.is_near(variance, 1e-9)
  for total, chance in expected {
    if chance > 1e-300 {
      expect tilted.undo(total, chance).is_near(chances[total], chances[total] * 1e-11)
    }
  }
}

test "its steps are a stratum's tilted chances" {
  // Sharing 0, 1, 2 or 3 groups has the odds 1, 9, 9 and 1, or after the tilt 1, 18, 36 and 8.
  tilted = Tilted.new(Census.new([Picks { groups: 6, first: 3, second: 3 }]), 2.0.ln())
  odds = tilted.steps_of(0)
    .map(step => ((step.above * 63.0).round_to(9), (step.below * 63.0).round_to(9)))
  expect tilted.center == 2 and odds == [(8.0, 18.0), (0.0, 1.0)]
}

fn check_reaches(census: Census, shared: Int) {
  target = F64(shared) - 0.5
  if target < census.mean { return }
  tilted = Tilted.toward(census, target)
  expect (tilted.mean - target).abs() <= tilted.variance.sqrt()
}

test "it reaches every target" (draws: List<Draw>) {
  census = Census.new(strata_from(draws))
  for shared in census.fewest..=census.most { check_reaches(census, shared) }
}

// The mean stands still over a wide range of tilts, which sends Newton's method far astray.
test "it reaches every target where some strata are all but sure, and others all but hopeless" {
  groups = 4_000_000_000
  census = Census.of_kinds([
    Kind { picks: Picks { groups, first: 1, second: groups - 1 }, count: each(1, 1_000_000) },
    Kind { picks: Picks { groups, first: 3, second: 3 }, count: each(1, 20) },
    Kind { picks: Picks { groups: 2, first: 1, second: 1 }, count: each(0, 5) },
  ])
  for shared in census.most - 70..=census.most { check_reaches(census, shared) }
}
