import backbone { Network, Survivor }
import ./model
import ./samples { Recipe, clubs, edge, roads, routes, thresholds }

test "connectors are the most surprising edges that join things up, and are marked" {
  kept = Network.from_edges(roads(), :uncorrected).survivors(0.05, preserve_connectivity: true)
  expect routes(kept) == "farm-mill city-port port-town town-farm"
  expect kept.map(edge => edge.is_connector) == [false, false, true, true]
}

test "of equally surprising connectors, the heavier is chosen, and then the first by name" {
  even = [edge("b", "c", 1.0), edge("c", "a", 1.0), edge("a", "b", 1.0)]
  expect routes(Network.from_edges(even).survivors(0.05, true)) == "a-b c-a"

  cycle = [edge("a", "b", 1.0), edge("b", "c", 2.0), edge("c", "a", 3.0)]
  expect routes(Network.from_edges(cycle, direction: :directed).survivors(0.05, true)) == "c-a b-c"
}

test "connectors ignore direction, so the route from a to c may be lost" {
  edges = [edge("a", "b", 3.0), edge("b", "a", 1.0), edge("b", "c", 1.0), edge("c", "b", 9.0)]
  kept = Network.from_edges(edges, direction: :directed).survivors(0.05, true)
  expect routes(kept) == "c-b b-a" and kept.all(edge => edge.is_connector)
  expect model.is_close(kept[0].p_value, 0.25) and model.is_close(kept[1].p_value, 0.5)
}

test "the least difference in weight breaks a tie" {
  lone = [edge("a", "b", 1.0), edge("c", "d", 1.0.nextafter(2.0))]
  expect routes(Network.from_edges(lone).survivors(1.0)) == "c-d a-b"
}

// Zoe is in every group, so none of her pairs is a surprise, and the heavier comes last by name.
test "of equally surprising pairs of items, the one that shares more groups is the connector" {
  network = Network.from_memberships(clubs(["chess: ann bo zoe", "choir: bo zoe", "darts: zoe"]))
  expect routes(network.survivors(1.0)) == "ann-bo bo-zoe ann-zoe"
  expect routes(network.survivors(0.05, true)) == "ann-bo bo-zoe"
}

test "edges rank by p-value, then by weight, and then by their ends' names" (recipe: Recipe) {
  all = recipe.network().survivors(1.0)
  expect all == model.in_rank_order(all.reversed(), recipe.input is :directed)
}

test "each connector is the best edge that could have done its job" (recipe: Recipe) {
  network = recipe.network()
  all = network.survivors(1.0)
  for threshold in thresholds(network) {
    expect network.survivors(threshold, true) == model.connected_backbone(all, threshold)
  }
}

test "connectors restore every connection, and none is spare" (recipe: Recipe) {
  network = recipe.network()
  nodes = network.node_count()
  components = model.component_count(network.survivors(1.0), nodes)
  for threshold in thresholds(network) {
    plain = network.survivors(threshold)
    joined = network.survivors(threshold, preserve_connectivity: true)
    expect joined.filter(kept => not kept.is_connector) == plain
    expect joined.all(kept => kept.is_connector == (kept.adjusted_p_value > threshold))
    expect model.component_count(joined, nodes) == components
    expect joined.size - plain.size == model.component_count(plain, nodes) - components
  }
}

test "tightening the threshold never adds an edge" (recipe: Recipe, preserve_connectivity: Bool) {
  network = recipe.network()
  var looser = network.survivors(1.0)
  for threshold in reverse thresholds(network) {
    tighter = network.survivors(threshold, preserve_connectivity)
      .map(kept => Survivor { ..kept, is_connector: false })
    expect tighter.all(kept => looser.has(kept))
    looser = tighter
  }
}
