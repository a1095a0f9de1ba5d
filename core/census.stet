// Counts a pair's strata by kind, since thousands of small ones have few different picks.
import ./hypergeometric { Picks }

// Strata that have the same picks.
pub data Kind { picks: Picks, count: Int }

pub type Census {
  pub readonly kinds: List<Kind> = [],
  // These describe the total number of groups that chance would have the two items share.
  pub readonly fewest: Int = 0,
  pub readonly most: Int = 0,
  pub readonly mean: F64 = 0.0,
  pub readonly variance: F64 = 0.0,
}

// The smaller pick comes first, so that it makes no difference which item is which.
pub fn Census.new(strata: [Picks]) -> Census {
  var counts = Map<Picks, Int>()
  for picks in strata {
    counts.increment(Picks { ..picks, first: picks.most(), second: max(picks.first, picks.second) })
  }

  Census.of_kinds(counts.map((picks, count) => Kind { picks, count }))
}

pub fn Census.of_kinds(take kinds: List<Kind>) -> Census {
  var census = Census {}
  for kind in kinds {
    census.fewest += kind.count * kind.picks.fewest()
    census.most += kind.count * kind.picks.most()
    census.mean += F64(kind.count) * kind.picks.mean()
    census.variance += F64(kind.count) * kind.picks.variance()
  }

  Census { ..census, kinds }
}

// Has the second item pick just the groups that it didn't. Sharing the fewest then becomes sharing
// the most, and so on.
pub fn Census.opposite(self) -> Census {
  Census.of_kinds(@kinds.map(kind => {
    Kind { ..kind, picks: Picks { ..kind.picks, second: kind.picks.groups - kind.picks.second } }
  }))
}
