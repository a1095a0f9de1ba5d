// The disparity filter of Serrano, Boguñá and Vespignani (2009).
//
// If a node's weight were split at random among its k links, one of them would get a share of s or
// more with probability (1 - s)^(k - 1).
import ./links { Direction, Link }

// The weights at one node. They're summed in units of 2^exponent, which is near the heaviest, so
// that the sum can't overflow. The heaviest is left out of the sum, where it could swamp the rest.
type NodeWeights {
  degree: Int = 0,
  heaviest: F64 = 0.0,
  exponent: Int = 0,
  scaled_others: F64 = 0.0,
}

fn NodeWeights.scaled(self, weight: F64) -> F64 { weight.ldexp(-@exponent) }

fn NodeWeights.add(edit self, weight: F64) {
  if @degree == 0 {
    @heaviest = weight
    @exponent = weight.frexp().1
  } else {
    @scaled_others += @scaled(weight)
  }

  @degree += 1
}

// Returns the p-value of one of the weights that were added. A node's only link gets 1.
fn NodeWeights.p_value(self, weight: F64) -> F64 {
  if @degree == 1 { return 1.0 }
  total = @scaled(@heaviest) + @scaled_others
  rest = if weight == @heaviest { @scaled_others } else { total - @scaled(weight) }
  (rest / total).pow(F64(@degree - 1))
}

// Returns each link's p-value at whichever of its ends finds it more surprising. The links have to
// come heaviest first, and have positive weights.
pub fn p_values(links: [Link], node_count: Size, direction: Direction) -> List<F64> {
  // In a directed network, each node has a second entry for what it receives.
  target_offset = match direction {
    :undirected => 0
    :directed => node_count
  }

  var at_node = List.filled(target_offset + node_count, NodeWeights {})
  for link in links {
    at_node[link.source].add(link.weight)
    at_node[target_offset + link.target].add(link.weight)
  }

  links.map(link => {
    at_source = at_node[link.source].p_value(link.weight)
    at_target = at_node[target_offset + link.target].p_value(link.weight)
    min(at_source, at_target)
  })
}
