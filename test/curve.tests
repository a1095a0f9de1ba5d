import backbone { Network }
import ./checks { check_point }
import ./model
import ./samples { Recipe, clubs, edge, routes, thresholds }

test "the curve has a point at each end, and one wherever an edge passes" {
  curve = Network.from_edges([edge("a", "b", 3.0), edge("a", "c", 1.0)], :uncorrected).curve()
  expect curve.map(point => point.threshold) == [0.0, 0.25, 0.75, 1.0]
  expect curve.map(point => point.edges) == [0, 1, 2, 2]
  expect curve.map(point => point.nodes) == [0, 2, 3, 3]
  expect curve.map(point => point.components) == [3, 2, 1, 1]
  expect curve.map(point => point.weight_share) == [0.0, 0.75, 1.0, 1.0]
}

test "an empty network loses nothing" {
  curve = Network.from_edges([]).curve()
  expect curve.map(point => (point.threshold, point.weight_share)) == [(0.0, 1.0), (1.0, 1.0)]
}

test "edges that all weigh 0 leave only their nodes, and lose nothing" {
  network = Network.from_edges([edge("a", "b", 0.0), edge("b", "c", 0.0)])
  expect network.node_count() == 3 and network.edge_count() == 0
  expect network.survivors(1.0, preserve_connectivity: true).is_empty()

  curve = network.curve(preserve_connectivity: true)
  expect curve.map(point => point.threshold) == [0.0, 1.0]
  for point in curve {
    expect (point.edges, point.nodes, point.components, point.weight_share) == (0, 0, 3, 1.0)
  }
}

test "pairs whose p-values are exactly 0 rank by weight, and are in the curve from its start" {
  groups = List.filled_by(2200, at => if at < 1000 { "{at}: a b" } else { "{at}: c d" })
  network = Network.from_memberships(clubs(groups.map(line => line[..])))
  kept = network.survivors(0.0)
  expect routes(kept) == "c-d a-b" and kept.all(pair => pair.p_value == 0.0)

  curve = network.curve()
  expect curve.map(point => point.threshold) == [0.0, 1.0]
  for point in curve {
    expect (point.edges, point.nodes, point.components, point.weight_share) == (2, 4, 2, 1.0)
  }
}

test "shares are right even if the total weight is too large for a float" {
  unit = F64.max_value() / 3.5
  curve =
    Network.from_edges([edge("a", "b", 3.0 * unit), edge("a", "c", unit)], :uncorrected).curve()
  expect model.is_close(curve[1].weight_share, 0.75) and curve[2].weight_share == 1.0
}

test "the curve describes the survivors at every threshold" (
  recipe: Recipe,
  preserve_connectivity: Bool,
) {
  network = recipe.network()
  curve = network.curve(preserve_connectivity)
  for at in 1..curve.size { expect curve[at - 1].threshold < curve[at].threshold }
  expect curve.last()?.threshold == 1.0 and curve.last()?.weight_share == 1.0

  for threshold in thresholds(network) {
    check_point(network, curve, threshold, network.survivors(threshold, preserve_connectivity))
  }
}
