import ../test/strata_model { Draw, chances_of, mean_and_variance, strata_from }

test "like strata are one kind, whichever item is first" {
  (small, large) =
    (Picks { groups: 9, first: 2, second: 5 }, Picks { groups: 10, first: 2, second: 5 })
  census = Census.new([small, large, Picks { groups: 9, first: 5, second: 2 }])
  expect census.kinds == [Kind { picks: small, count: 2 }, Kind { picks: large, count: 1 }]
}

test "it describes the chances of the totals" (draws: List<Draw>) {
  census = Census.new(strata_from(draws))
  chances = chances_of(strata_from(draws))
  (mean, variance) = mean_and_variance(chances)
  expect census.fewest == chances.find_where(chance => chance > 0.0)
  expect census.most == chances.size - 1
  expect census.mean.is_near(mean, 1e-9) and census.variance.is_near(variance, 1e-9)
}

test "the opposite has the same chances, backwards" (draws: List<Draw>) {
  census = Census.new(strata_from(draws))
  opposite = census.opposite()
  chances = chances_of(strata_from(draws))[census.fewest..].reversed()
  strata = opposite.kinds.flat_map(kind => List.filled(kind.count, kind.picks))
  expect opposite.most - opposite.fewest == census.most - census.fewest
  for at, chance in chances_of(strata)[opposite.fewest..] {
    expect chance.is_near(chances[at], chance * 1e-12)
  }
}
