// Inputs that several test files share.
import backbone { Correction, Edge, GroupLabel, Membership, Network, Strata, Survivor }
import random

pub fn edge(source: Str, target: Str, weight: F64) -> Edge { Edge { source, target, weight } }

// Lists edges as in "a-b b-c".
pub fn routes(survivors: [Survivor]) -> Text {
  survivors.map(kept => "{kept.source}-{kept.target}").join(" ")
}

// Trips between two large places and three small ones. The road that matters most to the farm and
// the mill is quieter than any road at the city or the port.
pub fn roads() -> List<Edge> {
  [
    edge("city", "port", 9000.0),
    edge("city", "town", 200.0),
    edge("port", "town", 300.0),
    edge("town", "farm", 2.0),
    edge("town", "mill", 1.0),
    edge("farm", "mill", 99.0),
  ]
}

pub type Node = Int where 0 <= it < 9

// Makes a valid network of up to nine nodes from generated values. Weights are in tenths, which
// floats can't hold exactly, and some are 0.
pub fn edges_from(draws: [(Node, Node, u16)], is_directed: Bool) -> List<Edge> {
  var edges = List<Edge>(), seen = Set<(Int, Int)>()
  for (a, b, tenths) in draws {
    pair: (Int, Int) = if is_directed or a < b { (a, b) } else { (b, a) }
    if a != b and seen.add(pair) { edges.push(edge("n{a}", "n{b}", F64(tenths) / 10.0)) }
  }

  edges
}

// No small fraction is near one of these, so rounding can't decide which side an edge falls on.
pub const odd_thresholds = [
  0.00012345678, 0.04987654321, 0.31415926535, 0.70710678118, 0.98765432198,
]

// Reads groups such as "chess: ann bo".
pub fn clubs(lines: [Str]) -> List<Membership> {
  lines.flat_map(line => {
    (group, members) = line.cut(':')
    (members else panic("a line needs a colon")).words().map(item => Membership { item, group })
  })
}

// Reads labels such as "indoor: chess darts".
pub fn labelled(lines: [Str]) -> List<GroupLabel> {
  clubs(lines).map(read => GroupLabel { group: read.item, label: read.group })
}

pub const two_stores = ["1: a b", "2: a b", "3: c", "4: c", "5: a b", "6: a", "7: b", "8: c"]

pub const eight_groups = [
  "1: a b", "2: a b", "3: c d", "4: c d", "5: a b c", "6: a b d", "7: a c d", "8: a b c d",
]

pub type Likeness = size | label | both

// Generated values that describe strata for the groups named from 0 to 49.
pub data Sorting { likeness: Likeness, label_count: Int where 1 <= it <= 12 }

pub fn Sorting.labels(self) -> List<GroupLabel> {
  List.filled_by(50, group => GroupLabel { group: "{group}", label: "{group % @label_count}" })
}

pub fn Likeness.strata(self, take labels: List<GroupLabel>) -> Strata {
  match self {
    :size => :by_size
    :label => :by_label(labels)
    :both => :by_both(labels)
  }
}

pub fn Sorting.strata(self) -> Strata { @likeness.strata(@labels()) }

pub type Input = undirected | directed | memberships | stratified(Sorting)

// Generated values that describe a network of any kind.
pub data Recipe { input: Input, draws: List<(Node, Node, u16)>, correction: Correction }

pub fn Recipe.network(self) -> Network {
  memberships = @draws.map(((item, group, _)) => Membership { item: "{item}", group: "{group}" })
  match @input {
    :undirected => Network.from_edges(edges_from(@draws, false), @correction)
    :directed => Network.from_edges(edges_from(@draws, true), @correction, :directed)
    :memberships => Network.from_memberships(memberships, @correction)
    :stratified(sorting) =>
      Network.from_stratified_memberships(memberships, sorting.strata(), @correction)
  }
}

// Returns thresholds in ascending order, including each that an edge is exactly on or just misses.
pub fn thresholds(network: Network) -> List<F64> {
  scores = network.survivors(1.0).map(kept => kept.adjusted_p_value)
  var all = (scores + scores.map(score => score.nextafter(0.0)) + [0.0, 1.0]).sorted()
  all.dedup()
  all
}

// Returns 0, and each least weight that an edge is exactly on or just misses.
pub fn least_weights(network: Network) -> List<F64> {
  weights = network.survivors(1.0).map(kept => kept.weight)
  var all = (weights + weights.map(weight => weight.nextafter(F64.infinity())) + [0.0]).sorted()
  all.dedup()
  all
}

pub type NodeCount = Int where 10 <= it <= 100

// A sparse network falls into many pieces.
pub table Density | draws_per_node: Int {
  sparse          | 1
  medium          | 3
  dense           | 6
}

// Few weights make ties. A wide spread makes edges that pass.
pub type Weights = few | widely_spread

// Generated values that describe a network too large to draw an edge at a time.
pub data Shape { seed: u32, nodes: NodeCount, density: Density }

// Nodes with low numbers are hubs.
fn Shape.pairs(self, second_count: Int) -> List<(Int, Int)> {
  var rng = random.new(@seed)
  List.filled_by(
    @nodes * @density.draws_per_node,
    _ => (rng.below(rng.below(@nodes) + 1), rng.below(second_count)),
  )
}

pub fn Shape.edges(self, weights: Weights, is_directed: Bool) -> List<Edge> {
  var rng = random.new(@seed / 2), edges = List<Edge>(), seen = Set<(Int, Int)>()
  for (hub, other) in @pairs(@nodes) {
    (a, b) = if rng.below(2) == 0 { (hub, other) } else { (other, hub) }
    weight = match weights {
      :few => F64(1 + rng.below(3))
      :widely_spread => 1e4.pow(rng.float())
    }

    pair = if is_directed or a < b { (a, b) } else { (b, a) }
    if a != b and seen.add(pair) { edges.push(edge("n{a}", "n{b}", weight)) }
  }

  edges
}

pub fn Shape.memberships(self) -> List<Membership> {
  @pairs(50).map(((item, group)) => Membership { item: "{item}", group: "{group}" })
}
