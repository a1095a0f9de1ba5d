// Checks every answer against the models, on networks too large to draw an edge at a time.
import backbone { Correction, Edge, GroupLabel, Membership, Network, Strata, Survivor }
import random
import ./checks { check_network }
import ./model
import ./samples { Sorting, edge, odd_thresholds }

type NodeCount = Int where 10 <= it <= 100

// A sparse network falls into many pieces.
table Density | draws_per_node: Int {
  sparse      | 1
  medium      | 3
  dense       | 6
}

// Few weights make ties. A wide spread makes edges that pass.
type Weights = few | widely_spread

data Shape { seed: u32, nodes: NodeCount, density: Density }

// Nodes with low numbers are hubs.
fn Shape.pairs(self, second_count: Int) -> List<(Int, Int)> {
  var rng = random.new(@seed)
  List.filled_by(
    @nodes * @density.draws_per_node,
    _ => (rng.below(rng.below(@nodes) + 1), rng.below(second_count)),
  )
}

fn Shape.edges(self, weights: Weights, is_directed: Bool) -> List<Edge> {
  var rng = random.new(@seed / 2), edges = List<Edge>(), seen = Set<(Int, Int)>()
  for (hub, other) in @pairs(@nodes) {
    (a, b) = if rng.below(2) == 0 { (hub, other) } else { (other, hub) }
    weight = match weights {
      :few => F64(1 + rng.below(3))
      :widely_spread => 1e4.pow(rng.float())
    }

    pair = if is_directed or a < b { (a, b) } else { (b, a) }
    if a != b and seen.add(pair) { edges.push(edge("n{a}", "n{b}", weight)) }
  }

  edges
}

fn Shape.memberships(self) -> List<Membership> {
  @pairs(50).map(((item, group)) => Membership { item: "{item}", group: "{group}" })
}

test "a larger weighted network agrees with the models" (
  shape: Shape,
  weights: Weights,
  is_directed: Bool,
  correction: Correction,
) {
  edges = shape.edges(weights, is_directed)
  network = Network.from_edges(edges, correction, if is_directed { :directed } else { :undirected })
  all = network.survivors(1.0)
  expect all.size == edges.size

  chances = if correction is :uncorrected { 1.0 } else { 2.0 }
  var tested = List<F64>()
  for kept in all {
    p_value = model.disparity(edges, edge(kept.source, kept.target, kept.weight), is_directed)
    expect model.is_close(kept.p_value, p_value)
    tested.push(chances * p_value)
  }

  check_network(network, tested, correction, is_directed)
}

test "larger memberships agree with the models" (shape: Shape, correction: Correction) {
  memberships = shape.memberships()
  items = Set.of(memberships.map(given => given.item)).keys().sorted()
  group_count = Set.of(memberships.map(given => given.group)).size
  groups_of = items.map(item => model.groups_of(memberships, item))
  network = Network.from_memberships(memberships, correction)
  found = Map.of(network.survivors(1.0), kept => ((kept.source, kept.target), kept))

  var tested = List<F64>(), linked = 0
  for second, of_second in groups_of {
    for first, of_first in groups_of[..second] {
      shared = of_first.intersection(of_second).size
      p_value = model.hypergeometric(group_count, of_first.size, of_second.size, shared)
      tested.push(p_value)
      if shared == 0 { continue }

      linked += 1
      kept = found[(items[first], items[second])]
      expect kept.weight == F64(shared) and model.is_close(kept.p_value, p_value)
    }
  }

  expect network.node_count() == items.size and network.edge_count() == linked
  check_network(network, tested, correction, false)
}

test "larger memberships in strata agree with the models" (
  shape: Shape,
  sorting: Sorting,
  correction: Correction,
) {
  memberships = shape.memberships()
  items = Set.of(memberships.map(given => given.item)).keys().sorted()
  groups_of = items.map(item => model.groups_of(memberships, item))
  strata = model.strata_of(memberships, sorting.strata())
  shareable = model.shareable_strata_of(memberships, sorting.strata())
  network = Network.from_stratified_memberships(memberships, sorting.strata(), correction)
  found = Map.of(network.survivors(1.0), kept => ((kept.source, kept.target), kept))

  var tested = List<F64>(), linked = 0
  for second, of_second in groups_of {
    for first, of_first in groups_of[..second] {
      shared = of_first.intersection(of_second).size
      if shared == 0 {
        tested.push(1.0)
        continue
      }

      linked += 1
      kept = found[(items[first], items[second])]
      chances = model.sharing_chances(shareable, of_first, of_second)
      tested.push(chances[shared..].sum())
      expect kept.weight == F64(shared) and model.is_close(kept.p_value, chances[shared..].sum())
      if chances[..shared].sum() == 0.0 { expect kept.p_value == 1.0 }

      mean = List.filled_by(chances.size, count => F64(count) * chances[count]).sum()
      expect kept.expected_shared is some(expected) and model.is_close(expected, mean)
    }
  }

  expect network.node_count() == items.size and network.edge_count() == linked
  expect network.stratum_count() == strata.size
  expect network.lone_group_count() == strata.count(groups => groups.size == 1)
  check_network(network, tested, correction, false)
}

test "taking out a group that's alone in its stratum changes no p-value by a bit" (
  shape: Shape,
  sorting: Sorting,
) {
  memberships = shape.memberships()
  all = Network.from_stratified_memberships(memberships, sorting.strata()).survivors(1.0)
  before = Map.of(all, kept => ((kept.source, kept.target), kept.p_value))
  for groups in model.strata_of(memberships, sorting.strata()).filter(groups => groups.size == 1) {
    rest = memberships.filter(given => not groups.has(given.group))
    for kept in Network.from_stratified_memberships(rest, sorting.strata()).survivors(1.0) {
      expect kept.p_value == before[(kept.source, kept.target)]
    }
  }
}

// A solo group's member may be in other groups or in none, and may be named twice.
test "by size or by both, groups with one member change no p-value or expected number by a bit" (
  shape: Shape,
  sorting: Sorting,
  soloists: List<u8>,
) {
  drawn = shape.memberships()
  joint =
    drawn.filter(ours => drawn.any(other => other.group == ours.group and other.item != ours.item))
  var more = copy drawn, labels = sorting.labels()
  for at, item in soloists {
    more.grow_by(1 + at % 2, Membership { item: "{item % 120}", group: "solo {at}" })
    labels.push(GroupLabel { group: "solo {at}", label: "{at % 13}" })
  }

  strata: Strata = if sorting.likeness is :size { :by_size } else { :by_both(labels) }
  expect uncorrected_scores(drawn, strata) == uncorrected_scores(joint, strata)
  expect uncorrected_scores(more, strata) == uncorrected_scores(joint, strata)
}

fn uncorrected_scores(memberships: [Membership], strata: Strata) -> List<Survivor> {
  Network.from_stratified_memberships(memberships, strata, :uncorrected).survivors(1.0)
}

test "one stratum gives exactly the answers of no strata, even beside a lone group" (
  shape: Shape,
  correction: Correction,
) {
  memberships = shape.memberships()
  labels = Sorting { likeness: :label, label_count: 1 }.labels()
  plain = Network.from_memberships(memberships, correction)
  network = Network.from_stratified_memberships(memberships, :by_label(labels), correction)
  expect network.survivors(1.0) == plain.survivors(1.0) and network.curve() == plain.curve()

  // This one has two strata, and so is scored by other code.
  with_lone = Network.from_stratified_memberships(
    memberships + samples.clubs(["lone: 0 1 2 3 new"]),
    :by_label(labels + samples.labelled(["rare: lone"])),
  )
  after = Map.of(with_lone.survivors(1.0), kept => ((kept.source, kept.target), kept.p_value))
  for kept in plain.survivors(1.0) { expect after[(kept.source, kept.target)] == kept.p_value }
}

test "neither the order of the memberships nor that of the labels makes a difference" (
  shape: Shape,
  sorting: Sorting,
) {
  var rng = random.new(shape.seed), memberships = shape.memberships(), labels = sorting.labels()
  before = Network.from_stratified_memberships(memberships, sorting.strata())
  rng.shuffle(edit memberships)
  rng.shuffle(edit labels)
  after = Network.from_stratified_memberships(memberships, sorting.likeness.strata(labels))
  expect after.survivors(1.0) == before.survivors(1.0)
}

// Most of the edges are so light that thousands of the others pass.
test "a hub of 50,000 edges has the textbook's scores" {
  correction = each(Correction.all)
  var rng = random.new(3)
  weights = List.filled_by(50_000, at => if at % 8 == 0 { 1.0 + 9.0 * rng.float() } else { 0.001 })
  edges = List.filled_by(weights.size, at => edge("hub", "{at}", weights[at]))
  network = Network.from_edges(edges, correction)
  all = network.survivors(1.0)

  strength = weights.sum()
  p_values = all.map(kept => (1.0 - kept.weight / strength).powi(weights.size - 1))
  expect all.size == weights.size
  for at, kept in all { expect model.is_close(kept.p_value, p_values[at]) }

  tested = p_values.map(p_value => if correction is :uncorrected { p_value } else { 2.0 * p_value })
  for threshold in odd_thresholds {
    expect network.survivors(threshold)
      == all[..model.accepted_count(tested, correction, threshold)]
  }
}

// Six items share enough of these groups, in enough strata, to be scored by inversion.
test "in many strata, solo groups, a lone group and the input's order still change no bit" {
  var rng = random.new(each(1, 2)), memberships = List<Membership>(), labels = List<GroupLabel>()
  for group in 0..3000 {
    labels.push(GroupLabel { group: "{group}", label: "{rng.below(80)}" })
    for item in 0..6 {
      if rng.below(2) == 0 {
        memberships.push(Membership { item: "{item}", group: "{group}" })
      }
    }
  }

  before = uncorrected_scores(memberships, :by_both(labels))
  memberships.append(samples.clubs(["lone: 0 1 2", "solo a: 0", "solo b: 1", "solo c: new"]))
  labels.append(samples.labelled(["rare: lone"]))
  for solo in ["a", "b", "c"] { labels.push(GroupLabel { group: "solo {solo}", label: "7" }) }
  rng.shuffle(edit memberships)
  rng.shuffle(edit labels)
  after = uncorrected_scores(memberships, :by_both(labels))
  expect samples.routes(after) == samples.routes(before)
  expect after.map(kept => kept.p_value) == before.map(kept => kept.p_value)
}
