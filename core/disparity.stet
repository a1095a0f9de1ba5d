// The disparity filter of Serrano, Boguñá and Vespignani (2009).
//
// If a node's weight were split at random among its k links, one of them would get a share of s or
// more with probability (1 - s)^(k - 1).
import ./links { Direction, Link }

// The weights at one node. They're summed in units of 2^exponent, which is near the heaviest, so
// that the sum can't overflow. The heaviest is left out of the sum, where it could swamp the rest.
type Tally { degree: Int = 0, heaviest: F64 = 0.0, exponent: Int = 0, scaled_others: F64 = 0.0 }

fn Tally.scaled(self, weight: F64) -> F64 { weight.ldexp(-@exponent) }

fn Tally.add(edit self, weight: F64) {
  if @degree == 0 {
    @heaviest = weight
    @exponent = weight.frexp().1
  } else {
    @scaled_others += @scaled(weight)
  }

  @degree += 1
}

// Returns the p-value of one of the weights that were added. A node's only link gets 1.
fn Tally.p_value(self, weight: F64) -> F64 {
  if @degree == 1 { return 1.0 }
  total = @scaled(@heaviest) + @scaled_others
  rest = if weight == @heaviest { @scaled_others } else { total - @scaled(weight) }
  (rest / total).pow(F64(@degree - 1))
}

// Returns each link's p-value at whichever of its ends finds it more surprising. The links have to
// come heaviest first, and have positive weights.
pub fn p_values(links: [Link], node_count: Size, direction: Direction) -> List<F64> {
  // In a directed network, each node has a second tally for what it receives.
  target_offset = match direction {
    :undirected => 0
    :directed => node_count
  }

  var tallies = List.filled(target_offset + node_count, Tally {})
  for link in links {
    tallies[link.source].add(link.weight)
    tallies[target_offset + link.target].add(link.weight)
  }

  links.map(link => {
    at_source = tallies[link.source].p_value(link.weight)
    at_target = tallies[target_offset + link.target].p_value(link.weight)
    min(at_source, at_target)
  })
}
