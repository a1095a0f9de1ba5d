// Works out how much of a network remains at every threshold, in one sweep down the ranks.
import ./ranking { RankedLink }

// What survives at a threshold, and at looser ones until the next point's.
pub data CurvePoint {
  threshold: F64,
  // This includes the connectors.
  edges: Int,
  connectors: Int,
  // The number of nodes that still have an edge.
  nodes: Int,
  // The number of connected pieces, ignoring direction. A node without edges is a piece too.
  components: Int,
  // The survivors' part of the total weight, from 0 to 1. It's 1 if there was no weight to lose.
  weight_share: F64,
}

// Totals over the links that have been kept so far.
type Remains {
  is_linked: List<Bool>,
  components: Int,
  edges: Int = 0,
  nodes: Int = 0,
  // Weights are summed in units of 2^exponent, so that the sum can't overflow.
  exponent: Int,
  scaled_weight: F64 = 0.0,
}

fn Remains.new(all: [RankedLink], node_count: Size) -> Remains {
  var heaviest = 0.0
  for ranked in all { heaviest = max(heaviest, ranked.link.weight) }
  Remains {
    is_linked: List.filled(node_count, false),
    components: node_count,
    exponent: heaviest.frexp().1,
  }
}

fn Remains.keep(edit self, ranked: RankedLink) {
  @edges += 1
  @scaled_weight += ranked.link.weight.ldexp(-@exponent)
  if ranked.is_in_forest { @components -= 1 }
  for node in [ranked.link.source, ranked.link.target] {
    if not @is_linked[node] { @nodes += 1 }
    @is_linked[node] = true
  }
}

// The point's weight_share still has to be divided by the total.
fn Remains.point(self, threshold: F64, passed: Int) -> CurvePoint {
  CurvePoint {
    threshold,
    edges: @edges,
    connectors: @edges - passed,
    nodes: @nodes,
    components: @components,
    weight_share: @scaled_weight,
  }
}

// Returns points at 0, at 1 and at each adjusted p-value, in ascending order.
pub fn sweep(all: [RankedLink], node_count: Size, preserve_connectivity: Bool) -> List<CurvePoint> {
  var remains = Remains.new(all, node_count)
  for ranked in all {
    if ranked.is_protected(preserve_connectivity) { remains.keep(ranked) }
  }

  var points = List<CurvePoint>(), threshold = 0.0
  for passed, ranked in all {
    if not ranked.passes(threshold) {
      points.push(remains.point(threshold, passed))
      threshold = ranked.adjusted_p_value
    }

    if not ranked.is_protected(preserve_connectivity) { remains.keep(ranked) }
  }

  points.push(remains.point(threshold, all.size))
  if threshold < 1.0 { points.push(remains.point(1.0, all.size)) }
  for edit point in points {
    point.weight_share = if all.is_empty() {
      1.0
    } else {
      point.weight_share / remains.scaled_weight
    }
  }

  points
}
