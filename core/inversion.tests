import ../test/strata_model { Draw, chances_of, strata_from }
import ./census { Kind }
import ./hypergeometric { Picks }

test "it agrees with the plain sum at every total" (draws: List<Draw>) {
  census = Census.new(strata_from(draws))
  chances = chances_of(strata_from(draws))
  for shared in 0..=chances.size {
    expected = chances[shared..].sum()
    expect p_value(census, shared).is_near(expected, expected * 1e-12)
    if chances[..shared].sum() < 1e-17 { expect p_value(census, shared) == 1.0 }
  }
}

test "which item is which doesn't change a bit" (draws: List<Draw>, shared: u8) {
  strata = strata_from(draws)
  swapped = strata.map(picks => Picks { ..picks, first: picks.second, second: picks.first })
  expect p_value(Census.new(swapped), shared) == p_value(Census.new(strata), shared)
}

// The answers below were worked out to 70 digits, and then rounded once.
fn check(picks: Picks, count: Int, cases: [(Int, F64)]) {
  census = Census.of_kinds([Kind { picks, count }])
  for (shared, expected) in cases {
    expect p_value(census, shared).is_near(expected, expected * 1e-10)
  }
}

test "a hundred million like strata keep 10 digits" {
  count = 100_000_000
  coin = Picks { groups: 2, first: 1, second: 1 }
  check(coin, count, [(49_985_000, 0.9986505451753592), (50_000_000, 0.5000398942279404)])
  check(coin, count, [(50_025_000, 2.8680013226749375e-07), (50_185_000, 5.737842250361436e-300)])

  uneven = Picks { groups: 7, first: 1, second: 3 }
  check(uneven, count, [(42_857_143, 0.5000268717671373), (43_040_245, 7.340966741912617e-300)])

  rare = Picks { groups: 1_000_000, first: 1, second: 1 }
  check(rare, count, [(70, 0.9993391202394227), (470, 1.482630216913928e-157)])

  common = Picks { groups: 1_000_000, first: 1, second: 999_999 }
  check(common, count, [(99_999_900, 0.5265621985300017), (count, 3.719889976748056e-44)])
}

test "a huge stratum keeps 10 digits, even where its center's own chance is subnormal" {
  wide = Picks { groups: 100_000_000, first: 50_000_000, second: 30_000_000 }
  check(wide, 1, [(14_995_000, 0.9854598821026387), (15_084_000, 1.5589104906954146e-294)])

  steep = Picks { groups: 1_000_000_000, first: 60, second: 70 }
  check(steep, 1, [(1, 4.199991450911231e-06), (25, 5.198633120483662e-165)])
  check(steep, 1, [(43, 4.25973032297099e-301), (44, 4.44367360016073e-309), (each(46..=61), 0.0)])
}
