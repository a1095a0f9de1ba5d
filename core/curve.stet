// Works out how much of a network remains at every threshold, in one sweep down the ranks.
import ./ranking { RankedLink, is_in_order }

// What survives at a threshold, and at looser ones until the next point's.
pub data CurvePoint {
  threshold: F64,
  // This includes the connectors.
  edges: Int,
  connectors: Int,
  // The number of nodes that still have an edge.
  nodes: Int,
  // The number of connected pieces, ignoring direction. A node without edges is a piece too.
  components: Int,
  // The survivors' part of the total weight, from 0 to 1. It's 1 if there was no weight to lose.
  weight_share: F64,
}

// Totals over the links that have been kept so far.
type Remains {
  is_linked: List<Bool>,
  components: Int,
  edges: Int = 0,
  nodes: Int = 0,
  // Weights are summed in units of 2^exponent, so that the sum can't overflow.
  exponent: Int,
  scaled_weight: F64 = 0.0,
}
  claim @nodes == @is_linked.count(is_linked => is_linked)

fn Remains.new(all: [RankedLink], node_count: Size) -> Remains {
  var heaviest = 0.0
  for ranked in all { heaviest = max(heaviest, ranked.link.weight) }
  Remains {
    is_linked: List.filled(node_count, false),
    components: node_count,
    exponent: heaviest.frexp().1,
  }
}

fn Remains.scale(self, weight: F64) -> F64 { weight.ldexp(-@exponent) }

fn Remains.keep(edit self, ranked: RankedLink) {
  claim @edges == old @edges + 1 and @components == old @components - Int(ranked.is_in_forest)
  claim @is_linked.size == old @is_linked.size
  claim every node, is_linked in @is_linked {
    is_linked == ((old @is_linked)[node] or ranked.touches(node))
  }

  @edges += 1
  @scaled_weight += @scale(ranked.link.weight)
  if ranked.is_in_forest { @components -= 1 }
  for node in [ranked.link.source, ranked.link.target] {
    if not @is_linked[node] { @nodes += 1 }
    @is_linked[node] = true
  }
}

// The point's weight_share still has to be divided by the total.
fn Remains.point(self, threshold: F64, passed: Int) -> CurvePoint {
  CurvePoint {
    threshold,
    edges: @edges,
    connectors: @edges - passed,
    nodes: @nodes,
    components: @components,
    weight_share: @scaled_weight,
  }
}

// Returns points at 0, at 1 and at each heavy link's adjusted p-value, in ascending order. The
// forest has to be the one for this least weight.
pub fn sweep(
  all: [RankedLink],
  node_count: Size,
  least_weight: F64,
  preserve_connectivity: Bool,
) -> List<CurvePoint> {
  proved require is_in_order(all) and every ranked in all { 0.0 <= ranked.adjusted_p_value <= 1.0 }

  claim every point in result {
    describes(point, all, node_count, least_weight, preserve_connectivity)
  }

  claim result.size >= 2 and result[0].threshold == 0.0 and result[result.size - 1].threshold == 1.0
  claim steps_through(result, all, least_weight)

  var remains = Remains.new(all, node_count)
  for at, ranked in all {
    invariant remains.holds(all[..at], 0, node_count, least_weight, preserve_connectivity)

    if ranked.is_protected(preserve_connectivity) { remains.keep(ranked) }
  }

  var points = List<CurvePoint>(), threshold = 0.0, passed = 0, lost_weight = 0.0
  for at, ranked in all {
    // The totals are those of the links that have passed, and of the protected ones.
    invariant remains.holds(all, at, node_count, least_weight, preserve_connectivity)
    invariant passed == all[..at].count(earlier => earlier.is_heavy(least_weight))
    invariant every earlier in all[..at] {
      if earlier.is_heavy(least_weight) { earlier.adjusted_p_value <= threshold }
    }

    invariant threshold == 0.0 or any earlier in all[..at] {
      earlier.is_heavy(least_weight) and earlier.adjusted_p_value == threshold
    }

    invariant every point in points {
      describes(point, all, node_count, least_weight, preserve_connectivity)
    }

    invariant if points.is_empty() { threshold == 0.0 } else { points[0].threshold == 0.0 }

    // No threshold at which more links pass has been skipped.
    invariant steps_through(points, all, least_weight)
    invariant if points.last() is some(last) {
      is_step(last.threshold, threshold, all, least_weight)
    }

    if not ranked.is_heavy(least_weight) {
      if not ranked.is_protected(preserve_connectivity) {
        lost_weight += remains.scale(ranked.link.weight)
      }

      continue
    }

    if not ranked.passes(threshold, least_weight) {
      proof point_is_right(
        remains, all, at, threshold, node_count, least_weight, preserve_connectivity,
      )
      points.push(remains.point(threshold, passed))
      threshold = ranked.adjusted_p_value
    }

    if not ranked.is_protected(preserve_connectivity) { remains.keep(ranked) }
    passed += 1
  }

  proof point_is_right(
    remains, all, all.size, threshold, node_count, least_weight, preserve_connectivity,
  )
  proof point_is_right(remains, all, all.size, 1.0, node_count, least_weight, preserve_connectivity)
  points.push(remains.point(threshold, passed))
  if threshold < 1.0 { points.push(remains.point(1.0, passed)) }
  for edit point in points {
    point.weight_share = if all.is_empty() {
      1.0
    } else {
      point.weight_share / (remains.scaled_weight + lost_weight)
    }
  }

  points
}

// The rest of this file is only for proofs.

// Whether the point's counts are those of the links that are kept at its threshold.
pub spec fn describes(
  point: CurvePoint,
  all: [RankedLink],
  node_count: Size,
  least: F64,
  preserve: Bool,
) -> Bool {
  point.edges == all.count(ranked => ranked.is_kept(point.threshold, least, preserve))
    and point.connectors == point.edges - all.count(ranked => ranked.passes(point.threshold, least))
    and point.components
      == node_count - all.count(
        ranked => ranked.is_kept(point.threshold, least, preserve) and ranked.is_in_forest
      )
    and point.nodes == range_list(0, node_count)
      .count(node => keeps_node(all, node, point.threshold, least, preserve))
}

pub spec fn keeps_node(
  all: [RankedLink],
  node: Int,
  threshold: F64,
  least: F64,
  preserve: Bool,
) -> Bool {
  any ranked in all {
    ranked.is_kept(threshold, least, preserve) and ranked.touches(node)
  }
}

pub spec fn steps_through(points: [CurvePoint], all: [RankedLink], least: F64) -> Bool {
  every at in 1..points.size {
    is_step(points[at - 1].threshold, points[at].threshold, all, least)
  }
}

// Whether `to` is the next threshold at which more links pass, or is 1 if there's none.
pub spec fn is_step(from: F64, to: F64, all: [RankedLink], least: F64) -> Bool {
  from < to
    and (every ranked in all {
      not (ranked.is_heavy(least) and from < ranked.adjusted_p_value < to)
    })
    and (to == 1.0
      or any ranked in all { ranked.is_heavy(least) and ranked.adjusted_p_value == to })
}

// Whether these are the totals of the heavy links in the top ranks, and of the protected links.
spec fn Remains.holds(
  self,
  all: [RankedLink],
  top: Int,
  node_count: Size,
  least: F64,
  preserve: Bool,
) -> Bool {
  if not (0 <= top <= all.size) { return false }
  added = all[..top].count(ranked => ranked.is_heavy(least) and not ranked.is_protected(preserve))
  joining = all[..top].count(
    ranked => ranked.is_heavy(least) and not ranked.is_protected(preserve) and ranked.is_in_forest
  )
  protected = all.count(ranked => ranked.is_protected(preserve))
  @edges == protected + added
    and @components == node_count - protected - joining
    and @is_linked.size == node_count
    and every node, is_linked in @is_linked {
      is_linked == any at, ranked in all {
        ((at < top and ranked.is_heavy(least)) or ranked.is_protected(preserve))
          and ranked.touches(node)
      }
    }
}

proof fn point_is_right(
  remains: Remains,
  all: [RankedLink],
  top: Int,
  threshold: F64,
  node_count: Size,
  least: F64,
  preserve: Bool,
) {
  require remains.holds(all, top, node_count, least, preserve)
  require every at, ranked in all {
    ranked.passes(threshold, least) == (at < top and ranked.is_heavy(least))
  }

  claim all[..top].count(ranked => ranked.is_heavy(least))
    == all.count(ranked => ranked.passes(threshold, least))
  claim remains.edges == all.count(ranked => ranked.is_kept(threshold, least, preserve))
  claim remains.components
    == node_count
      - all.count(ranked => ranked.is_kept(threshold, least, preserve) and ranked.is_in_forest)
  claim remains.nodes
    == range_list(0, node_count).count(node => keeps_node(all, node, threshold, least, preserve))

  prove identical(all, all[..top] + all[top..])
  prove every node, is_linked in remains.is_linked {
    is_linked == keeps_node(all, node, threshold, least, preserve)
  }
}
