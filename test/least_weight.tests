import backbone { CurvePoint, Membership, Network, Survivor }
import sim
import tasks { StopReport }
import ./checks { check_point }
import ./model
import ./samples { Recipe, clubs, edge, eight_groups, least_weights, routes, thresholds }

fn trade() -> Network {
  Network.from_edges([
    edge("city", "port", 90000.0),
    edge("city", "town", 200.0),
    edge("port", "town", 300.0),
    edge("town", "farm", 0.5),
    edge("farm", "mill", 99.5),
  ])
}

fn unmarked(survivors: [Survivor]) -> List<Survivor> {
  survivors.map(kept => Survivor { ..kept, is_connector: false })
}

// Each point is given as its threshold, edges, nodes, components and weight share.
fn check_points(curve: [CurvePoint], expected: [(F64, Int, Int, Int, F64)]) {
  expect curve.size == expected.size
  for at, (threshold, edges, nodes, components, share) in expected {
    point = curve[at]
    expect (point.edges, point.nodes, point.components) == (edges, nodes, components)
    expect model.is_close(point.threshold, threshold) and model.is_close(point.weight_share, share)
  }
}

test "an edge that's exactly the least weight passes, and a lighter one doesn't" {
  network = trade()
  expect routes(network.survivors_with_least_weight(0.05, 99.5)) == "city-port farm-mill"

  kept = network.survivors_with_least_weight(0.05, 100.0)
  expect routes(kept) == "city-port" and model.is_close(kept[0].p_value, 1.0 / 451.0)
  expect model.is_close(kept[0].adjusted_p_value, 10.0 / 451.0)
  expect network.node_count() == 5 and network.edge_count() == 5
}

test "a light edge doesn't pass even a threshold of 1" {
  expect routes(trade().survivors_with_least_weight(1.0, 200.0)) == "city-port port-town city-town"
  expect trade().survivors_with_least_weight(1.0, each(100000.0, F64.max_value())).is_empty()
}

test "light edges still count in the correction" {
  network = Network.from_edges([
    edge("a", "b", 980.0),
    edge("a", "c", 20.0),
    edge("d", "e", 99.0),
    edge("d", "f", 1.0),
  ])
  expect routes(network.survivors_with_least_weight(0.1, 99.0)) == "d-e a-b"

  kept = network.survivors_with_least_weight(0.1, 100.0)
  expect routes(kept) == "a-b"
  expect model.is_close(kept[0].p_value, 0.02) and model.is_close(kept[0].adjusted_p_value, 0.08)
}

test "opposite directed edges aren't added together" {
  network = Network.from_edges([edge("a", "b", 3.0), edge("b", "a", 4.0)], direction: :directed)
  expect routes(network.survivors_with_least_weight(1.0, 4.0)) == "b-a"
  expect network.survivors_with_least_weight(1.0, 5.0).is_empty()
}

test "a pair of items has to share at least that many groups" {
  solos = List.filled_by(15, at => Membership { item: "e", group: "{6 + at}" })
  network =
    Network.from_memberships(clubs(["1: a b", "2: a b", "3: c d", "4: c d", "5: c d"]) + solos)
  expect routes(network.survivors(0.05)) == "c-d a-b"

  kept = network.survivors_with_least_weight(0.05, each(2.5, 3.0))
  expect routes(kept) == "c-d" and kept[0].weight == 3.0
  expect model.is_close(kept[0].p_value, 1.0 / 1140.0)
  expect model.is_close(kept[0].adjusted_p_value, 1.0 / 114.0)
  expect kept[0].expected_shared is some(mean) and model.is_close(mean, 9.0 / 20.0)
}

test "with strata, the groups of all strata count toward the least weight" {
  network = Network.from_stratified_memberships(clubs(eight_groups), :by_size)
  expect routes(network.survivors_with_least_weight(1.0, 3.0)) == "a-b c-d a-c a-d"

  last = network.curve_with_least_weight(3.0).last() else panic("no point at 1")
  expect last.edges == 4 and model.is_close(last.weight_share, 15.0 / 19.0)
}

test "a least weight that's negative or not finite is refused" {
  sim.allow_panics(2)
  least = each(-1.0, -5e-324, F64.infinity(), F64.nan())
  network = trade()
  expect tasks.isolated(() => network.survivors_with_least_weight(0.05, least)) fails StopReport {
    ..,
  }

  expect tasks.isolated(() => network.curve_with_least_weight(least)) fails StopReport { .. }
}

test "a light edge is a connector where nothing else connects its ends, and keeps its rank" {
  kept = trade().survivors_with_least_weight(0.05, 100.0, preserve_connectivity: true)
  expect routes(kept) == "city-port farm-mill port-town town-farm"
  expect kept.map(edge => edge.is_connector) == [false, true, true, true]
}

// If a-b were the connector at 0, it would drop out at 1, and so tightening would add it.
test "a heavy connector is preferred to a light one that's more surprising" {
  solos = List.filled_by(6, at => Membership { item: "c", group: "solo {at}" })
  network = Network.from_memberships(clubs(["1: a b c", "2: a c", "3: b c"]) + solos)
  expect routes(network.survivors(0.0, true)) == "a-b a-c"
  expect routes(network.survivors_with_least_weight(each(0.0, 1.0), 2.0, true)) == "a-c b-c"
}

test "a least weight only leaves edges out, and changes none" (recipe: Recipe) {
  network = recipe.network()
  for least in least_weights(network) {
    for threshold in thresholds(network) {
      expect network.survivors_with_least_weight(threshold, least)
        == network.survivors(threshold).filter(kept => kept.weight >= least)
    }
  }
}

test "a least weight of 0, or one that every edge reaches, is the same as none" (
  recipe: Recipe,
  preserve: Bool,
) {
  network = recipe.network()
  least = each(0.0, -0.0, 5e-324)
  expect network.curve_with_least_weight(least, preserve) == network.curve(preserve)
  for threshold in thresholds(network) {
    expect network.survivors_with_least_weight(threshold, least, preserve)
      == network.survivors(threshold, preserve)
  }
}

test "with a least weight, the best and fewest connectors restore every connection" (
  recipe: Recipe,
) {
  network = recipe.network()
  all = network.survivors(1.0)
  nodes = network.node_count()
  components = model.component_count(all, nodes)
  for least in least_weights(network) {
    for threshold in thresholds(network) {
      plain = network.survivors_with_least_weight(threshold, least)
      joined = network.survivors_with_least_weight(threshold, least, true)
      expect joined == model.connected_backbone(all, threshold, least)
      expect model.component_count(joined, nodes) == components
      expect joined.size - plain.size == model.component_count(plain, nodes) - components
    }
  }
}

test "with a least weight, tightening the threshold never adds an edge" (recipe: Recipe) {
  network = recipe.network()
  for least in least_weights(network) {
    var looser = network.survivors(1.0)
    for threshold in reverse thresholds(network) {
      tighter = unmarked(network.survivors_with_least_weight(threshold, least, true))
      expect tighter.all(kept => looser.has(kept))
      looser = tighter
    }
  }
}

test "the curve has no point where a light edge would have passed" {
  check_points(trade().curve_with_least_weight(100.0), [
    (0.0, 0, 0, 5, 0.0),
    (10.0 / 451.0, 1, 2, 4, 150.0 / 151.0),
    (1608010.0 / 3006003.0, 2, 3, 3, 301.0 / 302.0),
    (1806005.0 / 2004002.0, 3, 3, 3, 905.0 / 906.0),
    (1.0, 3, 3, 3, 905.0 / 906.0),
  ])
}

test "a heavy connector stops being one where it passes, and a light one never does" {
  edges = [edge("a", "b", 3.0), edge("a", "c", 1.0), edge("b", "c", 1.0)]
  curve = Network.from_edges(edges, :uncorrected).curve_with_least_weight(2.0, true)
  check_points(curve, [(0.0, 2, 3, 1, 0.8), (0.25, 2, 3, 1, 0.8), (1.0, 2, 3, 1, 0.8)])
  expect curve.map(point => point.connectors) == [2, 1, 1]
}

test "if every edge is light, the curve has just its ends" {
  check_points(trade().curve_with_least_weight(100000.0), [
    (0.0, 0, 0, 5, 0.0),
    (1.0, 0, 0, 5, 0.0),
  ])
}

test "an empty network loses nothing to a least weight" {
  check_points(Network.from_edges([]).curve_with_least_weight(1.0), [
    (0.0, 0, 0, 0, 1.0),
    (1.0, 0, 0, 0, 1.0),
  ])
}

test "shares are right even if the light edges' total is too large for a float" {
  unit = F64.max_value() / 3.5
  network = Network.from_edges([
    edge("a", "b", 3.0 * unit),
    edge("c", "d", 2.0 * unit),
    edge("e", "f", 2.0 * unit),
  ])
  check_points(network.curve_with_least_weight(2.5 * unit), [
    (0.0, 0, 0, 6, 0.0),
    (1.0, 1, 2, 5, 3.0 / 7.0),
  ])
}

test "with a least weight, the curve describes the survivors at every threshold" (
  recipe: Recipe,
  preserve: Bool,
) {
  network = recipe.network()
  for least in least_weights(network) {
    curve = network.curve_with_least_weight(least, preserve)
    heavy = network.survivors(1.0).filter(edge => edge.weight >= least)
    var steps = [0.0] + heavy.map(edge => edge.adjusted_p_value) + [1.0]
    steps.dedup()
    expect curve.map(point => point.threshold) == steps

    for threshold in thresholds(network) {
      kept = network.survivors_with_least_weight(threshold, least, preserve)
      check_point(network, curve, threshold, kept)
    }
  }
}
