import backbone { Correction, Direction, InvalidEdge, Network }
import random
import ./checks { check_network }
import ./model
import ./samples { Node, Shape, Weights, edge, edges_from, odd_thresholds, roads, routes }

test "small nodes keep a link that's lighter than some that are dropped" {
  network = Network.from_edges(roads(), :uncorrected)
  expect network.node_count() == 5 and network.edge_count() == 6
  expect routes(network.survivors(0.05)) == "farm-mill city-port"  // 1/100, and then 200/9200.
}

test "an edge that's exactly on the threshold survives" {
  network = Network.from_edges([edge("a", "b", 19.0), edge("a", "c", 1.0)], :uncorrected)
  expect routes(network.survivors(0.05)) == "a-b"
  expect routes(network.survivors(0.049)) == ""
}

test "an empty network has no survivors" { expect Network.from_edges([]).survivors(1.0).is_empty() }

test "weighted edges have no strata, and no expected number of groups" {
  network = Network.from_edges(roads())
  expect network.stratum_count() == 0 and network.lone_group_count() == 0
  expect network.survivors(1.0).all(kept => kept.expected_shared is none)
}

test "a weight of 0 is no edge, even on a matrix's diagonal" {
  network = Network.from_edges([edge("a", "a", 0.0), edge("a", "b", 2.0), edge("a", "c", -0.0)])
  expect network.node_count() == 3
  expect routes(network.survivors(1.0)) == "a-b"
}

test "a weight that's negative or not finite is refused" {
  weight = each(-1.0, F64.infinity(), -F64.infinity(), F64.nan())
  expect Network.from_edges([edge("a", "b", weight)]) fails InvalidEdge { flaw: :bad_weight, .. }
}

test "a loop is refused, with a message that names it" {
  expect Network.from_edges([edge("a", "a", 1.0)]) fails InvalidEdge { flaw: :self_loop, .. }
  refusal = InvalidEdge { edge: edge("a", "a", 1.0), flaw: :self_loop }
  expect refusal.text() == `the edge from "a" to "a" joins a node to itself`
}

test "a repeated edge is refused" {
  edges = [edge("a", "b", 1.0), edge("a", "c", 1.0), edge("c", "b", 1.0), edge("a", "b", 2.0)]
  expect Network.from_edges(edges, direction: each(:undirected, :directed)) fails InvalidEdge {
    flaw: :repeated,
    ..,
  }
}

test "a refusal names the edge that's at fault, wherever it is" (
  draws: List<(Node, Node, u16)>,
  is_directed: Bool,
  place: u8,
) {
  valid = edges_from(draws, is_directed) + [edge("y", "x", 1.0)]
  direction: Direction = if is_directed { :directed } else { :undirected }
  at = place % valid.size
  (source, target) = (valid[at].source, valid[at].target)

  var faults: List<InvalidEdge> = [
    InvalidEdge { edge: edge(source, target, -0.25), flaw: :bad_weight },
    InvalidEdge { edge: edge(target, target, 0.25), flaw: :self_loop },
  ]
  if valid[at].weight > 0.0 {
    faults.push(InvalidEdge { edge: edge(source, target, 0.25), flaw: :repeated })
    if not is_directed {
      faults.push(InvalidEdge { edge: edge(target, source, 0.25), flaw: :repeated })
    }
  }

  for fault in faults {
    edges = valid[..=at] + [fault.edge] + valid[at + 1..]
    expect Network.from_edges(edges, direction: direction) fails InvalidEdge {
      edge: fault.edge,
      flaw: fault.flaw,
    }
  }
}

test "a refusal's message says what's wrong" {
  expect InvalidEdge { edge: edge("a", "b", -1.0), flaw: :bad_weight }.text()
    == `the edge from "a" to "b" has the weight -1, but a weight must be finite and at least 0`
  expect InvalidEdge { edge: edge("a", "b", 1.0), flaw: :repeated }.text()
    == `the edge from "a" to "b" joins two nodes that an earlier edge already joins`
}

test "an edge of weight 0 is no repeat and no connector" {
  edges = [edge("a", "b", 0.0), edge("a", "b", 2.0), edge("b", "a", 0.0), edge("b", "c", 0.0)]
  network = Network.from_edges(edges)
  expect network.node_count() == 3 and routes(network.survivors(0.05, true)) == "a-b"
}

test "names that differ only in case or spacing are different nodes" {
  network = Network.from_edges([edge("Ann", "ann", 2.0), edge("Ann", "ann ", 1.0)])
  expect network.node_count() == 3 and network.edge_count() == 2
}

test "a reversed edge is a repeat, unless the network is directed" {
  edges = [edge("a", "b", 1.0), edge("b", "a", 2.0)]
  expect Network.from_edges(edges) fails InvalidEdge { flaw: :repeated, .. }
  expect routes(Network.from_edges(edges, direction: :directed).survivors(1.0)) == "b-a a-b"
}

test "each edge comes back once, with its weight and the textbook p-value" (
  draws: List<(Node, Node, u16)>,
  is_directed: Bool,
) {
  edges = edges_from(draws, is_directed)
  all = Network.from_edges(edges, direction: if is_directed { :directed } else { :undirected })
    .survivors(1.0)
  weighty = edges.filter(given => given.weight > 0.0)
  expect all.size == weighty.size
  expect all.map(kept => kept.p_value).is_sorted()
  for given in weighty {
    kept = all.first_where(kept => edge(kept.source, kept.target, kept.weight) == given)
      else panic("{given} is missing")
    expect model.is_close(kept.p_value, model.disparity(edges, given, is_directed))
  }
}

test "the order of the edges makes no difference" (draws: List<(Node, Node, u16)>) {
  edges = edges_from(draws, false)
  expect Network.from_edges(edges).survivors(1.0)
    == Network.from_edges(edges.reversed()).survivors(1.0)
}

test "the default correction is Benjamini-Hochberg, over both ends of every edge" {
  best = Network.from_edges(roads()).survivors(0.2)
  expect routes(best) == "farm-mill city-port"
  expect model.is_close(best[1].adjusted_p_value, 200.0 / 9200.0 * 12.0 / 2.0)
}

test "the survivors are those that the textbook procedure accepts" (
  draws: List<(Node, Node, u16)>,
  correction: Correction,
) {
  edges = edges_from(draws, false).filter(given => given.weight > 0.0)
  network = Network.from_edges(edges, correction)
  chances = if correction is :uncorrected { 1.0 } else { 2.0 }
  p_values = edges.map(given => chances * model.disparity(edges, given, false))
  for threshold in odd_thresholds {
    accepted = model.accepted_count(p_values, correction, threshold)
    expect network.survivors(threshold) == network.survivors(1.0)[..accepted]
  }
}

// Exponential weights split each node's total just as the filter's null model says.
test "pure noise has a backbone no more often than the threshold allows" {
  correction: Correction = each(:benjamini_hochberg, :holm, :bonferroni)
  var rng = random.new(1), fooled = 0
  for _ in 0..1000 {
    var edges = List<backbone.Edge>()
    for a in 0..12 {
      for b in 0..a { edges.push(edge("{a}", "{b}", -(1.0 - rng.float()).ln())) }
    }

    if not Network.from_edges(edges, correction).survivors(0.2).is_empty() { fooled += 1 }
  }

  expect 100 <= fooled <= 200
}

test "a larger weighted network agrees with the models" (
  shape: Shape,
  weights: Weights,
  is_directed: Bool,
  correction: Correction,
) {
  edges = shape.edges(weights, is_directed)
  network = Network.from_edges(edges, correction, if is_directed { :directed } else { :undirected })
  all = network.survivors(1.0)
  expect all.size == edges.size

  chances = if correction is :uncorrected { 1.0 } else { 2.0 }
  var tested = List<F64>()
  for kept in all {
    p_value = model.disparity(edges, edge(kept.source, kept.target, kept.weight), is_directed)
    expect model.is_close(kept.p_value, p_value)
    tested.push(chances * p_value)
  }

  check_network(network, tested, correction, is_directed)
}

// Most of the edges are so light that thousands of the others pass.
test "a hub of 50,000 edges has the textbook's scores" {
  correction = each(Correction.all)
  var rng = random.new(3)
  weights = List.filled_by(50_000, at => if at % 8 == 0 { 1.0 + 9.0 * rng.float() } else { 0.001 })
  edges = List.filled_by(weights.size, at => edge("hub", "{at}", weights[at]))
  network = Network.from_edges(edges, correction)
  all = network.survivors(1.0)

  strength = weights.sum()
  p_values = all.map(kept => (1.0 - kept.weight / strength).powi(weights.size - 1))
  expect all.size == weights.size
  for at, kept in all { expect model.is_close(kept.p_value, p_values[at]) }

  tested = p_values.map(p_value => if correction is :uncorrected { p_value } else { 2.0 * p_value })
  for threshold in odd_thresholds {
    expect network.survivors(threshold)
      == all[..model.accepted_count(tested, correction, threshold)]
  }
}
