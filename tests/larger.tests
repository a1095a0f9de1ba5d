// Checks every answer against the models, on networks too large to draw an edge at a time.
import backbone { Correction, Edge, Membership, Network, Survivor }
import random
import ./model
import ./samples { edge, odd_thresholds }

type NodeCount = Int where 10 <= it <= 100

// A sparse network falls into many pieces.
table Density | draws_per_node: Int {
  sparse      | 1
  medium      | 3
  dense       | 6
}

// Few weights make ties. A wide spread makes edges that pass.
type Weights = few | widely_spread

data Shape { seed: u32, nodes: NodeCount, density: Density }

// Nodes with low numbers are hubs.
fn Shape.pairs(self, second_count: Int) -> List<(Int, Int)> {
  var rng = random.new(@seed)
  List.filled_by(
    @nodes * @density.draws_per_node,
    _ => (rng.below(rng.below(@nodes) + 1), rng.below(second_count)),
  )
}

fn Shape.edges(self, weights: Weights, is_directed: Bool) -> List<Edge> {
  var rng = random.new(@seed / 2), edges = List<Edge>(), seen = Set<(Int, Int)>()
  for (hub, other) in @pairs(@nodes) {
    (a, b) = if rng.below(2) == 0 { (hub, other) } else { (other, hub) }
    weight = match weights {
      :few => F64(1 + rng.below(3))
      :widely_spread => 1e4.pow(rng.float())
    }

    pair = if is_directed or a < b { (a, b) } else { (b, a) }
    if a != b and seen.add(pair) { edges.push(edge("n{a}", "n{b}", weight)) }
  }

  edges
}

// Checks all that follows from the p-values. `tested` has one for each candidate edge.
fn check_network(network: Network, tested: [F64], correction: Correction, is_directed: Bool) {
  all = network.survivors(1.0)
  expect all == model.in_rank_order(all.reversed(), is_directed)
  for threshold in odd_thresholds {
    passing = all[..model.accepted_count(tested, correction, threshold)]
    joined = model.connected_backbone(all, threshold)
    expect network.survivors(threshold) == passing
    expect network.survivors(threshold, preserve_connectivity: true) == joined
    check_curve(network, threshold, false, passing)
    check_curve(network, threshold, true, joined)
  }
}

fn check_curve(network: Network, threshold: F64, preserve_connectivity: Bool, kept: [Survivor]) {
  curve = network.curve(preserve_connectivity)
  point = curve.last_where(point => point.threshold <= threshold) else panic("no point at 0")
  expect point.edges == kept.size and point.connectors == kept.count(edge => edge.is_connector)
  expect point.nodes == model.linked_nodes(kept).size

  // No edge passes a threshold of -1, so this is a spanning forest.
  expect point.components == network.node_count() - model.connected_backbone(kept, -1.0).size

  total = network.survivors(1.0).sum(edge => edge.weight)
  expect model.is_close(point.weight_share * total, kept.sum(edge => edge.weight))
}

test "a larger weighted network agrees with the models" (
  shape: Shape,
  weights: Weights,
  is_directed: Bool,
  correction: Correction,
) {
  edges = shape.edges(weights, is_directed)
  network = Network.from_edges(edges, correction, if is_directed { :directed } else { :undirected })
  all = network.survivors(1.0)
  expect all.size == edges.size

  chances = if correction is :uncorrected { 1.0 } else { 2.0 }
  var tested = List<F64>()
  for kept in all {
    p_value = model.disparity(edges, edge(kept.source, kept.target, kept.weight), is_directed)
    expect model.is_close(kept.p_value, p_value)
    tested.push(chances * p_value)
  }

  check_network(network, tested, correction, is_directed)
}

test "larger memberships agree with the models" (shape: Shape, correction: Correction) {
  memberships =
    shape.pairs(50).map(((item, group)) => Membership { item: "{item}", group: "{group}" })
  items = Set.of(memberships.map(given => given.item)).keys().sorted()
  group_count = Set.of(memberships.map(given => given.group)).size
  groups_of = items.map(item => model.groups_of(memberships, item))
  network = Network.from_memberships(memberships, correction)
  found = Map.of(network.survivors(1.0), kept => ((kept.source, kept.target), kept))

  var tested = List<F64>(), linked = 0
  for second, of_second in groups_of {
    for first, of_first in groups_of[..second] {
      shared = of_first.intersection(of_second).size
      p_value = model.hypergeometric(group_count, of_first.size, of_second.size, shared)
      tested.push(p_value)
      if shared == 0 { continue }

      linked += 1
      kept = found[(items[first], items[second])]
      expect kept.weight == F64(shared) and model.is_close(kept.p_value, p_value)
    }
  }

  expect network.node_count() == items.size and network.edge_count() == linked
  check_network(network, tested, correction, false)
}

// Most of the edges are so light that thousands of the others pass.
test "a hub of 50,000 edges has the textbook's scores" {
  correction = each(Correction.all)
  var rng = random.new(3)
  weights = List.filled_by(50_000, at => if at % 8 == 0 { 1.0 + 9.0 * rng.float() } else { 0.001 })
  edges = List.filled_by(weights.size, at => edge("hub", "{at}", weights[at]))
  network = Network.from_edges(edges, correction)
  all = network.survivors(1.0)

  strength = weights.sum()
  p_values = all.map(kept => (1.0 - kept.weight / strength).powi(weights.size - 1))
  expect all.size == weights.size
  for at, kept in all { expect model.is_close(kept.p_value, p_values[at]) }

  tested = p_values.map(p_value => if correction is :uncorrected { p_value } else { 2.0 * p_value })
  for threshold in odd_thresholds {
    expect network.survivors(threshold)
      == all[..model.accepted_count(tested, correction, threshold)]
  }
}
