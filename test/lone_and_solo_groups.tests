// A lone group is the only one in its stratum, and a solo group has only one member.
import backbone { GroupLabel, Membership, Network, Strata, Survivor }
import random
import ./checks { check_pair, counts }
import ./model
import ./samples { Shape, Sorting, clubs, eight_groups, labelled, routes }

const seven_groups = ["1: a b", "2: a b", "3: c d", "4: c d", "5: a", "6: b", "7: e"]

fn score(lines: [Str], strata: Strata) -> Network {
  Network.from_stratified_memberships(clubs(lines), strata)
}

test "by size, solo papers don't hide two authors' link" {
  papers = List.filled_by(10, at => "ours {at}: ann bo")
    + List.filled_by(90, at => "theirs {at}: x{at} y{at}")
    + List.filled_by(20, at => "ann's {at}: ann")
    + List.filled_by(20, at => "bo's {at}: bo")
  network = score(papers.map(line => line[..]), :by_size)
  check_pair(network, "ann-bo", 10.0, 1.0 / 17310309456440.0, 1.0)

  kept = network.survivors(0.05)
  expect routes(kept) == "ann-bo" and counts(network) == (182, 2, 0)
  expect model.is_close(kept[0].adjusted_p_value, 16471.0 / 17310309456440.0)
}

test "by size, a group with one member still counts among the strata, and in the correction" {
  network = score(seven_groups, :by_size)
  check_pair(network, each("a-b", "c-d"), 2.0, 1.0 / 6.0, 1.0)
  expect network.survivors(1.0).all(kept => model.is_close(kept.adjusted_p_value, 5.0 / 6.0))
  expect counts(network) == (5, 2, 0)
}

test "by both, a group with one member adds nothing under any label, and may be a lone group" {
  network = score(seven_groups, :by_both(labelled(["x: 1 3 5 6", "y: 2 4 7"])))
  check_pair(network, each("a-b", "c-d"), 2.0, 0.25, 1.0)
  expect counts(network) == (5, 4, 1)
}

test "without strata, and by label alone, a group with one member counts like any other" {
  check_pair(Network.from_memberships(clubs(seven_groups)), "a-b", 2.0, 13.0 / 35.0, 9.0 / 7.0)
  network = score(seven_groups, :by_label(labelled(["joint: 1 2 3 4", "solo: 5 6 7"])))
  check_pair(network, "a-b", 2.0, 7.0 / 18.0, 4.0 / 3.0)
}

test "by size, groups that all have one member make one stratum, and no pair" {
  network = score(["1: a", "2: a", "3: b"], :by_size)
  expect counts(network) == (2, 1, 0) and network.edge_count() == 0
}

test "the only group of its size adds to the weights, and not to the evidence" {
  before = score(eight_groups, :by_size).survivors(1.0)
  network = score(eight_groups[..7], :by_size)
  expect counts(network) == (4, 2, 0) and routes(network.survivors(1.0)) == routes(before)
  for at, kept in network.survivors(1.0) {
    expected = before[at].expected_shared else panic("these are memberships")
    check_pair(network, routes([kept]), before[at].weight - 1.0, before[at].p_value, expected - 1.0)
    expect kept.p_value == before[at].p_value
  }
}

test "taking out a group that's alone in its stratum changes no p-value by a bit" (
  shape: Shape,
  sorting: Sorting,
) {
  memberships = shape.memberships()
  all = Network.from_stratified_memberships(memberships, sorting.strata()).survivors(1.0)
  before = Map.of(all, kept => ((kept.source, kept.target), kept.p_value))
  for groups in model.strata_of(memberships, sorting.strata()).filter(groups => groups.size == 1) {
    rest = memberships.filter(given => not groups.has(given.group))
    for kept in Network.from_stratified_memberships(rest, sorting.strata()).survivors(1.0) {
      expect kept.p_value == before[(kept.source, kept.target)]
    }
  }
}

// A solo group's member may be in other groups or in none, and may be named twice.
test "by size or by both, groups with one member change no p-value or expected number by a bit" (
  shape: Shape,
  sorting: Sorting,
  soloists: List<u8>,
) {
  drawn = shape.memberships()
  joint =
    drawn.filter(ours => drawn.any(other => other.group == ours.group and other.item != ours.item))
  var more = copy drawn, labels = sorting.labels()
  for at, item in soloists {
    more.grow_by(1 + at % 2, Membership { item: "{item % 120}", group: "solo {at}" })
    labels.push(GroupLabel { group: "solo {at}", label: "{at % 13}" })
  }

  strata: Strata = if sorting.likeness is :size { :by_size } else { :by_both(labels) }
  expect uncorrected_scores(drawn, strata) == uncorrected_scores(joint, strata)
  expect uncorrected_scores(more, strata) == uncorrected_scores(joint, strata)
}

fn uncorrected_scores(memberships: [Membership], strata: Strata) -> List<Survivor> {
  Network.from_stratified_memberships(memberships, strata, :uncorrected).survivors(1.0)
}

// Six items share enough of these groups, in enough strata, to be scored by inversion.
test "in many strata, solo groups, a lone group and the input's order still change no bit" {
  var rng = random.new(each(1, 2)), memberships = List<Membership>(), labels = List<GroupLabel>()
  for group in 0..3000 {
    labels.push(GroupLabel { group: "{group}", label: "{rng.below(80)}" })
    for item in 0..6 {
      if rng.below(2) == 0 {
        memberships.push(Membership { item: "{item}", group: "{group}" })
      }
    }
  }

  before = uncorrected_scores(memberships, :by_both(labels))
  memberships.append(clubs(["lone: 0 1 2", "solo a: 0", "solo b: 1", "solo c: new"]))
  labels.append(labelled(["rare: lone"]))
  for solo in ["a", "b", "c"] { labels.push(GroupLabel { group: "solo {solo}", label: "7" }) }
  rng.shuffle(edit memberships)
  rng.shuffle(edit labels)
  after = uncorrected_scores(memberships, :by_both(labels))
  expect routes(after) == routes(before)
  expect after.map(kept => kept.p_value) == before.map(kept => kept.p_value)
}
