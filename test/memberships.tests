import backbone { Correction, Membership, Network }
import ./checks { check_network }
import ./model
import ./samples { Node, Shape, clubs, routes }

test "two quiet items that keep meeting outrank a busy one that meets them as often" {
  memberships =
    clubs(["chess: zoe bo ann", "choir: ann bo zoe", "darts: zoe", "golf: zoe", "polo: zoe"])
  all = Network.from_memberships(memberships).survivors(1.0)
  expect routes(all) == "ann-bo ann-zoe bo-zoe"
  expect all.map(kept => kept.weight) == [2.0, 2.0, 2.0]
  expect model.is_close(all[0].p_value, 0.1) and model.is_close(all[0].adjusted_p_value, 0.3)
  expect all[1].p_value == 1.0 and all[2].p_value == 1.0
}

// Two of the ten pairs have a p-value of 1/10, which Holm and Bonferroni would both raise to 1.
test "the default correction is Benjamini-Hochberg, over every pair of items" {
  solos = List.filled_by(8, at => Membership { item: "eve", group: "solo {at}" })
  all = Network.from_memberships(clubs(["chess: ann bo", "choir: cy dee"]) + solos).survivors(1.0)
  expect routes(all) == "ann-bo cy-dee"
  expect all.all(kept => model.is_close(kept.adjusted_p_value, 0.5))
}

test "a repeated membership counts once" {
  all = Network.from_memberships(clubs(["chess: ann bo ann", "golf: bo", "chess: bo"]))
    .survivors(1.0)
  expect routes(all) == "ann-bo" and all[0].weight == 1.0
}

test "a group may have the same name as an item" {
  network = Network.from_memberships(clubs(["ann: bo cy", "bo: ann"]))
  expect network.node_count() == 3 and routes(network.survivors(1.0)) == "bo-cy"
}

test "names that differ only in case or spacing are different items and groups" {
  network = Network.from_memberships([
    Membership { item: "ann", group: "golf" },
    Membership { item: "Ann", group: "golf" },
    Membership { item: "ann ", group: "Golf" },
  ])
  expect network.node_count() == 3 and routes(network.survivors(1.0)) == "Ann-ann"
}

test "a name may hold U+FFFD" {
  all = Network.from_memberships(clubs(["golf: M\u{fffd}ller bo"])).survivors(1.0)
  expect routes(all) == "M\u{fffd}ller-bo" and all[0].weight == 1.0
}

test "with no items, or one, there are no edges" {
  expect Network.from_memberships([]).edge_count() == 0
  expect Network.from_memberships(clubs(["chess: ann"])).edge_count() == 0
}

test "all groups are one stratum, if there are any" {
  (lines, counts): (List<Str>, (Int, Int)) =
    each(([], (0, 0)), (["chess: ann bo"], (1, 1)), (["chess: ann bo", "golf: cy"], (1, 0)))
  network = Network.from_memberships(clubs(lines))
  expect (network.stratum_count(), network.lone_group_count()) == counts
}

test "counts, p-values and survivors are the textbook's" (
  draws: List<(Node, Node)>,
  correction: Correction,
) {
  memberships = draws.map(((item, group)) => Membership { item: "{item}", group: "{group}" })
  items = Set.of(memberships.map(given => given.item)).keys().sorted()
  group_count = Set.of(memberships.map(given => given.group)).size
  network = Network.from_memberships(memberships, correction)
  all = network.survivors(1.0)

  var p_values = List<F64>(), linked = 0
  for at, first in items {
    for second in items[at + 1..] {
      of_first = model.groups_of(memberships, first)
      of_second = model.groups_of(memberships, second)
      shared = of_first.intersection(of_second).size
      p_value = model.hypergeometric(group_count, of_first.size, of_second.size, shared)
      p_values.push(p_value)
      if shared == 0 { continue }

      linked += 1
      kept = all.first_where(kept => kept.source == first and kept.target == second)
        else panic("{first}-{second} is missing")
      expect kept.weight == F64(shared) and model.is_close(kept.p_value, p_value)
      expect kept.expected_shared == F64(of_first.size * of_second.size) / F64(group_count)
    }
  }

  expect all.size == linked
  for threshold in samples.odd_thresholds {
    expect network.survivors(threshold)
      == all[..model.accepted_count(p_values, correction, threshold)]
  }

  expect Network.from_memberships(memberships.reversed(), correction).survivors(1.0) == all
}

test "larger memberships agree with the models" (shape: Shape, correction: Correction) {
  memberships = shape.memberships()
  items = Set.of(memberships.map(given => given.item)).keys().sorted()
  group_count = Set.of(memberships.map(given => given.group)).size
  groups_of = items.map(item => model.groups_of(memberships, item))
  network = Network.from_memberships(memberships, correction)
  found = Map.of(network.survivors(1.0), kept => ((kept.source, kept.target), kept))

  var tested = List<F64>(), linked = 0
  for second, of_second in groups_of {
    for first, of_first in groups_of[..second] {
      shared = of_first.intersection(of_second).size
      p_value = model.hypergeometric(group_count, of_first.size, of_second.size, shared)
      tested.push(p_value)
      if shared == 0 { continue }

      linked += 1
      kept = found[(items[first], items[second])]
      expect kept.weight == F64(shared) and model.is_close(kept.p_value, p_value)
    }
  }

  expect network.node_count() == items.size and network.edge_count() == linked
  check_network(network, tested, correction, false)
}
