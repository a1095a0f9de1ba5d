// Runs networks of millions of edges through every call, and prints how long each takes.
import backbone { Edge, Membership, Network }
import random

const node_count = 2000

// Everything is linked, and each node has one partner to which it gives far more than the rest.
fn planted_edges() -> List<Edge> {
  var rng = random.new(1), edges = List<Edge>()
  for a in 0..node_count {
    for b in 0..a {
      weight = if a / 2 == b / 2 { 100.0 } else { 1.0 + rng.float() }
      edges.push(Edge { source: "{a}", target: "{b}", weight })
    }
  }

  edges
}

// Each item joins 200 groups at random, and 50 more along with its partner.
fn planted_memberships() -> List<Membership> {
  var rng = random.new(2), memberships = List<Membership>()
  for first in 0..node_count by 2 {
    for draw in 0..250 {
      together = rng.below(10_000)
      for item in first..first + 2 {
        group = if draw < 50 { together } else { rng.below(10_000) }
        memberships.push(Membership { item: "{item}", group: "{group}" })
      }
    }
  }

  memberships
}

fn pair_of(name: Str) -> Int { (name.to_int() else panic("every name is a number")) / 2 }

fn check_finds_partners(network: Network) {
  kept = network.survivors(0.01, preserve_connectivity: true)
  if kept.size != node_count - 1 { panic("the backbone should be a tree") }
  if kept.count(edge => not edge.is_connector) != node_count / 2 {
    panic("every pair of partners should pass")
  }

  if kept.any(edge => edge.is_connector == (pair_of(edge.source) == pair_of(edge.target))) {
    panic("only partners should pass")
  }

  if network.curve().last()?.edges != network.survivors(1.0).size {
    panic("the curve should end with every edge")
  }
}

// Only partners weigh 30 or more, so every connector is light.
fn check_least_weight(network: Network) {
  if network.survivors_with_least_weight(1.0, 30.0) != network.survivors(0.01) {
    panic("only partners should be heavy enough")
  }

  if network.survivors_with_least_weight(1.0, 30.0, true) != network.survivors(0.01, true) {
    panic("the same connectors should join the partners")
  }

  last = network.curve_with_least_weight(30.0, true).last() else panic("the curve has no points")
  if (last.edges, last.connectors, last.components) != (node_count - 1, node_count / 2 - 1, 1) {
    panic("the curve should end with that tree")
  }
}

fn run(label: Str, build: fn() -> Network) {
  start = Clock.monotonic()
  network = build()
  built = Clock.monotonic()
  check_finds_partners(network)
  check_least_weight(network)
  Console.print(
    "{label}: {network.edge_count()} edges, scored in {built - start}, read in {Clock.monotonic() - built}"
  )
}

fn main() {
  edges = planted_edges()
  run("weights", () => Network.from_edges(edges, :holm) catch _ { panic("the edges are valid") })
  memberships = planted_memberships()
  run("memberships", () => Network.from_memberships(memberships, :holm))
}
