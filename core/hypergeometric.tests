test "it agrees with trying every pick, for up to 9 groups" {
  groups = each(0..=9)
  for first in 0..=groups {
    for second in 0..=groups {
      // Each bit is a group, and the first item is in the lowest ones.
      overlaps = List
        .filled_by(1 << groups, bits => u32(bits))
        .filter(bits => bits.count_ones() == second)
        .map(bits => (bits & u32((1 << first) - 1)).count_ones())
      for shared in 0..=groups + 1 {
        expected = F64(overlaps.count(overlap => overlap >= shared)) / F64(overlaps.size)
        expect Picks { groups, first, second }.p_value(shared).is_near(expected, 1e-15)
      }
    }
  }
}

// These were worked out with exact fractions, and then rounded once.
test "large counts and far tails keep 13 digits" {
  cases = [
    (Picks { groups: 1_000, first: 500, second: 500 }, 250, 0.5252124088365806),
    (Picks { groups: 1_000, first: 500, second: 500 }, 220, 0.9999438755829042),
    (Picks { groups: 1_000, first: 500, second: 500 }, 500, 3.699753997814027e-300),
    (Picks { groups: 20_000, first: 3_000, second: 2_000 }, 500, 2.416509080044097e-35),
    (Picks { groups: 1_000_000_000, first: 40, second: 70 }, 1, 2.7999962326032414e-06),
    (Picks { groups: 1_000_000_000, first: 40, second: 70 }, 25, 4.0280309714611988e-171),
    (Picks { groups: 1_000_000, first: 999_000, second: 300 }, 300, 0.740673772293972),
  ]

  for (picks, shared, expected) in cases {
    expect picks.p_value(shared).is_near(expected, expected * 1e-13)
  }
}

test "a chance that's too small for a float is 0, and one too close to 1 is 1" {
  picks = Picks { groups: 4_000_000_000, first: 2_000_000_000, second: 2_000_000_000 }
  expect picks.p_value(2_000_000_000) == 0.0
  expect picks.p_value(1) == 1.0
}

// The exact answers are about 6e-323, 3e-350 and less.
test "a far tail runs out where floats do, however slowly it falls" {
  picks = Picks { groups: 1_000_000, first: 500_000, second: 500_000 }
  expect picks.p_value(259_600) == 6e-323
  expect picks.p_value(each(260_000, 262_000, 280_000)) == 0.0
}

test "a chance of exactly one in 20 passes a threshold of 0.05, and so on" {
  groups = each(10, 20, 100, 1000)
  expect Picks { groups, first: 1, second: 1 }.p_value(1) <= 1.0 / F64(groups)
}
