import backbone { InvalidEdge, Network }
import ./model
import ./samples { Node, edge, edges_from, roads, routes }

test "small nodes keep a link that's lighter than some that are dropped" {
  network = Network.from_edges(roads())
  expect network.node_count() == 5 and network.edge_count() == 6
  expect routes(network.survivors(0.05)) == "farm-mill city-port"  // 1/100, and then 200/9200.
}

test "an edge that's exactly on the threshold survives" {
  network = Network.from_edges([edge("a", "b", 19.0), edge("a", "c", 1.0)])
  expect routes(network.survivors(0.05)) == "a-b"
  expect routes(network.survivors(0.049)) == ""
}

test "an empty network has no survivors" { expect Network.from_edges([]).survivors(1.0).is_empty() }

test "a weight of 0 is no edge, even on a matrix's diagonal" {
  network = Network.from_edges([edge("a", "a", 0.0), edge("a", "b", 2.0), edge("a", "c", -0.0)])
  expect network.node_count() == 3
  expect routes(network.survivors(1.0)) == "a-b"
}

test "a weight that's negative or not finite is refused" {
  weight = each(-1.0, F64.infinity(), -F64.infinity(), F64.nan())
  expect Network.from_edges([edge("a", "b", weight)]) fails InvalidEdge { flaw: :bad_weight, .. }
}

test "a loop is refused, with a message that names it" {
  expect Network.from_edges([edge("a", "a", 1.0)]) fails InvalidEdge { flaw: :self_loop, .. }
  refusal = InvalidEdge { edge: edge("a", "a", 1.0), flaw: :self_loop }
  expect refusal.text() == `the edge from "a" to "a" joins a node to itself`
}

test "a repeated edge is refused" {
  edges = [edge("a", "b", 1.0), edge("a", "c", 1.0), edge("c", "b", 1.0), edge("a", "b", 2.0)]
  expect Network.from_edges(edges, direction: each(:undirected, :directed)) fails InvalidEdge {
    flaw: :repeated,
    ..,
  }
}

test "a reversed edge is a repeat, unless the network is directed" {
  edges = [edge("a", "b", 1.0), edge("b", "a", 2.0)]
  expect Network.from_edges(edges) fails InvalidEdge { flaw: :repeated, .. }
  expect routes(Network.from_edges(edges, direction: :directed).survivors(1.0)) == "b-a a-b"
}

test "each edge comes back once, with its weight and the textbook p-value" (
  draws: List<(Node, Node, u16)>,
  is_directed: Bool,
) {
  edges = edges_from(draws, is_directed)
  all = Network.from_edges(edges, direction: if is_directed { :directed } else { :undirected })
    .survivors(1.0)
  weighty = edges.filter(given => given.weight > 0.0)
  expect all.size == weighty.size
  expect all.map(kept => kept.p_value).is_sorted()
  for given in weighty {
    kept = all.first_where(kept => edge(kept.source, kept.target, kept.weight) == given)
      else panic("{given} is missing")
    expect model.is_close(kept.p_value, model.disparity(edges, given, is_directed))
  }
}

test "the order of the edges makes no difference" (draws: List<(Node, Node, u16)>) {
  edges = edges_from(draws, false)
  expect Network.from_edges(edges).survivors(1.0)
    == Network.from_edges(edges.reversed()).survivors(1.0)
}
