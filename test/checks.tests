// Checks that several test files share.
import backbone { Correction, CurvePoint, Network, Survivor }
import ./model
import ./samples { odd_thresholds, routes }

// Returns the numbers of nodes, of strata and of lone groups.
pub fn counts(network: Network) -> (Int, Int, Int) {
  (network.node_count(), network.stratum_count(), network.lone_group_count())
}

// Checks the scores of a pair that's given as in "a-b".
pub fn check_pair(network: Network, route: Str, weight: F64, p_value: F64, expected: F64) {
  kept = network.survivors(1.0).first_where(kept => routes([kept]) == route) else panic("no pair")
  expect kept.weight == weight and model.is_close(kept.p_value, p_value)
  expect kept.expected_shared is some(mean) and model.is_close(mean, expected)
  if p_value == 1.0 { expect kept.p_value == 1.0 }
}

// Checks that the curve's point for this threshold describes these survivors.
pub fn check_point(network: Network, curve: [CurvePoint], threshold: F64, kept: [Survivor]) {
  point = curve.last_where(point => point.threshold <= threshold) else panic("no point at 0")
  expect point.edges == kept.size and point.connectors == kept.count(edge => edge.is_connector)
  expect point.nodes == model.linked_nodes(kept).size
  expect point.components == model.component_count(kept, network.node_count())

  total = network.survivors(1.0).sum(edge => edge.weight)
  expect model.is_close(point.weight_share * total, kept.sum(edge => edge.weight))
  if kept.size == network.edge_count() { expect point.weight_share == 1.0 }
}

// Checks all that follows from the p-values. `tested` has one for each candidate edge.
pub fn check_network(network: Network, tested: [F64], correction: Correction, is_directed: Bool) {
  all = network.survivors(1.0)
  expect all == model.in_rank_order(all.reversed(), is_directed)

  weights = all.map(edge => edge.weight).sorted()
  for threshold in odd_thresholds {
    significant = all[..model.accepted_count(tested, correction, threshold)]
    check_calls(network, threshold, none, significant)
    if weights.get(weights.size * 2 / 3) is some(least) {
      check_calls(network, threshold, least, significant.filter(edge => edge.weight >= least))
    }
  }
}

// Checks the survivors and the curve, given the edges that should pass. With no least weight, it
// makes the plain calls.
fn check_calls(network: Network, threshold: F64, least_weight: F64?, passing: [Survivor]) {
  joined = model.connected_backbone(network.survivors(1.0), threshold, least_weight else 0.0)
  for preserve in [false, true] {
    (kept, curve) = if least_weight is some(least) {
      (
        network.survivors_with_least_weight(threshold, least, preserve),
        network.curve_with_least_weight(least, preserve),
      )
    } else {
      (network.survivors(threshold, preserve), network.curve(preserve))
    }

    expect kept == if preserve { joined[..] } else { passing }
    check_point(network, curve, threshold, kept)
  }
}
