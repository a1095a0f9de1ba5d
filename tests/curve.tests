import backbone { Network }
import ./model
import ./samples { Recipe, edge, thresholds }

test "the curve has a point at each end, and one wherever an edge passes" {
  curve = Network.from_edges([edge("a", "b", 3.0), edge("a", "c", 1.0)], :uncorrected).curve()
  expect curve.map(point => point.threshold) == [0.0, 0.25, 0.75, 1.0]
  expect curve.map(point => point.edges) == [0, 1, 2, 2]
  expect curve.map(point => point.nodes) == [0, 2, 3, 3]
  expect curve.map(point => point.components) == [3, 2, 1, 1]
  expect curve.map(point => point.weight_share) == [0.0, 0.75, 1.0, 1.0]
}

test "an empty network loses nothing" {
  curve = Network.from_edges([]).curve()
  expect curve.map(point => (point.threshold, point.weight_share)) == [(0.0, 1.0), (1.0, 1.0)]
}

test "shares are right even if the total weight is too large for a float" {
  unit = F64.max_value() / 3.5
  curve =
    Network.from_edges([edge("a", "b", 3.0 * unit), edge("a", "c", unit)], :uncorrected).curve()
  expect model.is_close(curve[1].weight_share, 0.75) and curve[2].weight_share == 1.0
}

test "the curve describes the survivors at every threshold" (
  recipe: Recipe,
  preserve_connectivity: Bool,
) {
  network = recipe.network()
  curve = network.curve(preserve_connectivity)
  for at in 1..curve.size { expect curve[at - 1].threshold < curve[at].threshold }
  expect curve.last()?.threshold == 1.0 and curve.last()?.weight_share == 1.0

  total = network.survivors(1.0).sum(edge => edge.weight)
  for threshold in thresholds(network) {
    kept = network.survivors(threshold, preserve_connectivity)
    point = curve.last_where(point => point.threshold <= threshold) else panic("no point at 0")
    expect point.edges == kept.size
    expect point.connectors == kept.count(edge => edge.is_connector)
    expect point.nodes == model.linked_nodes(kept).size
    expect point.components == model.component_count(kept, network.node_count())
    expect model.is_close(point.weight_share * total, kept.sum(edge => edge.weight))
  }
}
