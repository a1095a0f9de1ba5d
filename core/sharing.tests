// These reach all three methods. convolution.stet has no tests but these.

fn p_value(strata: [Picks], shared: Int) -> F64 {
  var common = CommonStrata.new()
  for picks in strata { common.add(picks) }
  common.p_value(shared)
}

// Makes a stratum of up to 12 groups from generated values.
fn picks_from(draw: (u8, u8, u8)) -> Picks {
  groups = 1 + Int(draw.0) % 12
  Picks { groups, first: Int(draw.1) % (groups + 1), second: Int(draw.2) % (groups + 1) }
}

// The model's chances are scaled up by this, since it would lose digits among subnormal floats.
const model_scale = 2.0.powi(200)

// Returns the scaled chance of each total, from 0 up, by trying every pick in every stratum.
fn chances_by_trying(strata: [Picks]) -> List<F64> {
  var chances: List<F64> = [model_scale]
  for picks in strata {
    // Each bit is a group, and the first item is in the lowest ones.
    overlaps = List
      .filled_by(1 << picks.groups, bits => u32(bits))
      .filter(bits => bits.count_ones() == picks.second)
      .map(bits => Int((bits & u32((1 << picks.first) - 1)).count_ones()))
    var next = List.filled(chances.size + picks.groups, 0.0)
    for count in 0..=picks.groups {
      share = F64(overlaps.count(overlap => overlap == count)) / F64(overlaps.size)
      for total, chance in chances { next[total + count] += chance * share }
    }

    chances = next
  }

  chances
}

fn check_by_trying(draws: [(u8, u8, u8)]) {
  strata = draws.map(draw => picks_from(draw))
  chances = chances_by_trying(strata)

  // Even the nearest subnormal float may be this far from the true chance.
  rounding = 5e-324 * model_scale / 2.0
  for shared in 0..=chances.size {
    expected = chances[shared..].sum()
    expect (p_value(strata, shared) * model_scale).is_near(expected, expected * 1e-12 + rounding)
    if chances[..shared].sum() / model_scale == 0.0 { expect p_value(strata, shared) == 1.0 }
  }
}

test "it agrees with trying every pick" (draws: List<(u8, u8, u8)>) { check_by_trying(draws) }

test "it still agrees where the last totals' chances are subnormal" {
  var draws: List<(u8, u8, u8)> = [(10, 41, 29)]
  draws.grow_by(134, (11, 42, 29))
  check_by_trying(draws)
}

// These were worked out with exact fractions, and then rounded once.
test "large counts, many strata and far tails keep 12 digits" {
  large = [
    Picks { groups: 600, first: 300, second: 300 },
    Picks { groups: 500, first: 200, second: 250 },
    Picks { groups: 40, first: 39, second: 3 },
  ]
  check(large, [(200, 0.9999999999642768), (253, 0.5206132719135769), (300, 6.798372874894416e-09)])
  check(large, [(450, 2.0063954366096513e-142), (503, 1.825437153779749e-271), (504, 0.0)])

  baskets =
    List.filled_by(39, at => Picks { groups: 2564, first: at / 2 + 2, second: (at + 5) / 3 })
  check(baskets, [(1, 0.8065441366794159), (30, 1.7186338262100018e-28)])
  check(baskets, [(150, 9.933169225091786e-266), (180, 0.0)])

  coins = List.filled(1100, Picks { groups: 2, first: 1, second: 1 })
  check(coins, [(0, 1.0), (500, 0.998844999697965), (900, 9.490189121624616e-107)])
  check(coins, [(1087, 3.847087985686948e-302), (1091, 4.6678480349661e-310), (1100, 0.0)])

  lopsided = [
    Picks { groups: 1_000_000_000, first: 40, second: 70 },
    Picks { groups: 1_000_000, first: 999_000, second: 300 },
    Picks { groups: 3, first: 2, second: 2 },
  ]
  check(lopsided, [(300, 0.9742557690623321), (303, 6.912967303478475e-07)])
  check(lopsided, [(340, 8.766654332241656e-276)])
}

fn check(strata: [Picks], cases: [(Int, F64)]) {
  for (shared, expected) in cases {
    expect p_value(strata, shared).is_near(expected, expected * 1e-12)
  }
}

test "a stratum that leaves nothing to chance doesn't change a bit" (
  draws: List<(u8, u8, u8)>,
  place: u8,
  shared: u8,
) {
  strata = draws.map(draw => picks_from(draw))
  at = place % (strata.size + 1)
  with_forced = strata[..at] + [Picks { groups: 5, first: 5, second: 3 }] + strata[at..]
  expect p_value(with_forced, Int(shared) + 3) == p_value(strata, shared)
}

// The totals run from those that are added up directly to those that are inverted.
test "nor does it change which way the others are added up" {
  count = each(100, 101, 102, 122)
  strata = List.filled(count, Picks { groups: 5, first: 2, second: 2 })
  with_forced = strata + List.filled(50, Picks { groups: 5, first: 5, second: 3 })
  for shared in 95..125 {
    expect p_value(with_forced, shared + 150) == p_value(strata, shared)
  }
}

test "one stratum gets exactly the hypergeometric test's answer" (draw: (u8, u8, u8)) {
  picks = picks_from(draw)
  for shared in 0..=13 { expect p_value([picks], shared) == picks.p_value(shared) }
}
