import backbone { Correction, GroupLabel, Membership, Network, Strata }
import random
import ./checks { check_network, check_pair, counts }
import ./model
import ./samples { Shape, Sorting, clubs, eight_groups, labelled, routes, two_stores }

fn by_size(memberships: [Membership]) -> Network {
  Network.from_stratified_memberships(memberships, :by_size)
}

test "by size, meeting in the big groups is no evidence" {
  plain = Network.from_memberships(clubs(eight_groups))
  expect counts(plain) == (4, 1, 0) and routes(plain.survivors(1.0)[..1]) == "a-b"
  check_pair(plain, "a-b", 5.0, 3.0 / 28.0, 15.0 / 4.0)

  network = by_size(clubs(eight_groups))
  expect counts(network) == (4, 3, 1)
  expect routes(network.survivors(1.0)) == "a-b c-d a-c a-d b-c b-d"
  check_pair(network, "a-b", 5.0, 1.0 / 6.0, 4.0)
  check_pair(network, "c-d", 4.0, 7.0 / 18.0, 10.0 / 3.0)
  for route in ["a-c", "a-d"] { check_pair(network, route, 3.0, 1.0, 4.0) }
  for route in ["b-c", "b-d"] { check_pair(network, route, 2.0, 1.0, 10.0 / 3.0) }
}

test "a repeated membership doesn't add to a group's size" {
  network = by_size(clubs(eight_groups) + clubs(["1: a"]))
  expect counts(network) == (4, 3, 1)
  expect network.survivors(1.0) == by_size(clubs(eight_groups)).survivors(1.0)
}

// Lists so many items that are in no other group.
fn others(group: Int, count: Int) -> Text { List.filled_by(count, at => "{group}.{at}").join(" ") }

test "large groups are in different strata if their sizes differ by one" {
  memberships = clubs([
    "1: a b {others(1, 299)}",
    "2: {others(2, 301)}",
    "3: a b {others(3, 300)}",
    "4: {others(4, 302)}",
  ])
  strata: Strata = each(:by_size, :by_both(labelled(["x: 1 2 3 4"])))
  network = Network.from_stratified_memberships(memberships, strata)
  expect counts(network) == (1204, 2, 0)
  check_pair(network, "a-b", 2.0, 0.25, 1.0)
  check_pair(Network.from_memberships(memberships), "a-b", 2.0, 1.0 / 6.0, 1.0)
}

test "no memberships have no strata" { expect counts(by_size([])) == (0, 0, 0) }

test "by label and by both, each stratum has its own chances" {
  labels = labelled(["x: 1 3 5 7", "y: 2 4 6 8"])
  by_label = Network.from_stratified_memberships(clubs(eight_groups), :by_label(labels))
  best = by_label.survivors(1.0)[..2]
  expect routes(best) == "a-b c-d"
  expect model.is_close(best[0].p_value, 0.125) and model.is_close(best[1].p_value, 0.25)

  by_both = Network.from_stratified_memberships(clubs(eight_groups), :by_both(labels))
  kept = by_both.survivors(0.8, preserve_connectivity: true)
  expect counts(by_both) == (4, 5, 2) and routes(kept) == "a-b c-d a-c"
  expect kept.map(edge => edge.is_connector) == [false, false, true]
  for edge in kept[..2] {
    expect model.is_close(edge.p_value, 0.25) and model.is_close(edge.adjusted_p_value, 0.75)
  }
}

test "the correction still counts every pair of items" {
  strata: Strata = :by_label(labelled(["x: 1 2 3 4", "y: 5 6 7 8"]))
  network = Network.from_stratified_memberships(clubs(two_stores), strata)
  all = network.survivors(1.0)
  expect routes(all) == "a-b" and model.is_close(all[0].adjusted_p_value, 0.75)
  check_pair(network, "a-b", 3.0, 0.25, 2.0)
  check_pair(Network.from_memberships(clubs(two_stores)), "a-b", 3.0, 17.0 / 70.0, 2.0)
}

// Labels the first half of the groups one way, and the second half another.
fn halves(group_count: Int, first: Str, second: Str) -> Strata {
  :by_label(List.filled_by(group_count, at => GroupLabel {
    group: "{at}",
    label: if at < group_count / 2 { first } else { second },
  }))
}

// Puts a and b in the chosen groups, and c in the others.
fn pair_in(group_count: Int, is_chosen: fn(Int) -> Bool) -> List<Membership> {
  List
    .filled_by(group_count, at => at)
    .flat_map(at => clubs([if is_chosen(at) { "{at}: a b" } else { "{at}: c" }]))
}

test "two items that are in all of one stratum are no surprise" {
  memberships = pair_in(40, at => at < 20)
  plain = Network.from_memberships(memberships)
  expect routes(plain.survivors(0.05)) == "a-b"
  check_pair(plain, "a-b", 20.0, 7.254444552e-12, 10.0)

  network = Network.from_stratified_memberships(memberships, halves(40, "old", "new"))
  joined = network.survivors(0.05, preserve_connectivity: true)
  expect network.survivors(0.05).is_empty() and routes(joined) == "a-b" and joined[0].is_connector
  check_pair(network, "a-b", 20.0, 1.0, 20.0)
}

test "a tiny p-value keeps its digits" {
  memberships = pair_in(400, at => at % 2 == 1)
  network = Network.from_stratified_memberships(memberships, halves(400, "x", "y"))
  expect routes(network.survivors(1.0)) == "a-b"
  check_pair(network, "a-b", 200.0, 1.219655950e-118, 100.0)
}

// Fills 3,000 baskets of very uneven size at random from 300 items.
fn uneven_baskets(seed: Int) -> List<Membership> {
  var rng = random.new(seed), memberships = List<Membership>()
  for basket in 0..3000 {
    size = (2.0 / rng.float()).floor().to_int_clamped(2, 250)
    var items = Set<Int>()
    while items.size < size { items.add(rng.below(300)) }
    for item in items {
      memberships.push(Membership { item: "{item}", group: "{basket}" })
    }
  }

  memberships
}

test "random baskets of uneven size fool the plain test, and not the one by size" {
  memberships = uneven_baskets(1)
  expect Network.from_memberships(memberships).survivors(0.05).size > 44_000
  expect by_size(memberships).survivors(0.05).is_empty()
}

// This is README.md's limit on small groups, at a hundredth of its size.
test "by size, groups of two can still hide a link" {
  var baskets = List<Text>()
  for second in 0..20 {
    for first in 0..second {
      times = if second == 1 { 18 } else { 10 }
      for time in 0..times { baskets.push("{first} {second} {time}: {first} {second}") }
    }
  }

  all = by_size(clubs(baskets.map(line => line[..]))).survivors(1.0)
  favorite = all.max_by(kept => kept.weight) else panic("no pair")
  expect favorite.weight == 18.0 and favorite.p_value > 0.5
  expect favorite.expected_shared is some(mean) and model.is_close(mean, 198.0 * 198.0 / 1908.0)
}

// This is README.md's other example of that limit.
test "by size, scores are cautious where groups hold a large part of the items" {
  var rng = random.new(1), memberships = List<Membership>()
  for basket in 0..20_000 {
    size = 2 + rng.below(9)
    var items = Set<Int>()
    while items.size < size { items.add(rng.below(30)) }
    for item in items {
      memberships.push(Membership { item: "{item}", group: "{basket}" })
    }
  }

  all = by_size(memberships).survivors(1.0)
  expected = all.sum(kept => kept.expected_shared else panic("these are memberships"))
  expect (100.0 * all.sum(kept => kept.weight) / expected).round() == 89.0
  expect all.size == 435 and all.all(kept => kept.p_value > 0.05)
}

// Each label has two groups. Item a is in the first and c in the second, and b joins one of them.
fn coin_tosses(with_a: Int) -> Network {
  var memberships = List<Membership>(), labels = List<GroupLabel>()
  for label in 0..10_000 {
    (first, second) = if label < with_a { ("a b", "c") } else { ("a", "b c") }
    memberships.append(clubs(["{label}a: {first}", "{label}c: {second}"]))
    labels.append(labelled(["{label}: {label}a {label}c"]))
  }

  Network.from_stratified_memberships(memberships, :by_label(labels))
}

test "10,000 labels keep nine digits, in the middle and far out" {
  middle = coin_tosses(5100)
  expect routes(middle.survivors(1.0)) == "a-b b-c"
  check_pair(middle, "a-b", 5100.0, 0.0232927638525, 5000.0)
  check_pair(middle, "b-c", 4900.0, 0.977787100477, 5000.0)

  far_out = coin_tosses(6800)
  expect routes(far_out.survivors(1.0)) == "a-b b-c"
  check_pair(far_out, "a-b", 6800.0, 2.33112911664e-290, 5000.0)
}

test "larger memberships in strata agree with the models" (
  shape: Shape,
  sorting: Sorting,
  correction: Correction,
) {
  memberships = shape.memberships()
  items = Set.of(memberships.map(given => given.item)).keys().sorted()
  groups_of = items.map(item => model.groups_of(memberships, item))
  strata = model.strata_of(memberships, sorting.strata())
  shareable = model.shareable_strata_of(memberships, sorting.strata())
  network = Network.from_stratified_memberships(memberships, sorting.strata(), correction)
  found = Map.of(network.survivors(1.0), kept => ((kept.source, kept.target), kept))

  var tested = List<F64>(), linked = 0
  for second, of_second in groups_of {
    for first, of_first in groups_of[..second] {
      shared = of_first.intersection(of_second).size
      if shared == 0 {
        tested.push(1.0)
        continue
      }

      linked += 1
      kept = found[(items[first], items[second])]
      chances = model.sharing_chances(shareable, of_first, of_second)
      tested.push(chances[shared..].sum())
      expect kept.weight == F64(shared) and model.is_close(kept.p_value, chances[shared..].sum())
      if chances[..shared].sum() == 0.0 { expect kept.p_value == 1.0 }

      mean = List.filled_by(chances.size, count => F64(count) * chances[count]).sum()
      expect kept.expected_shared is some(expected) and model.is_close(expected, mean)
    }
  }

  expect network.node_count() == items.size and network.edge_count() == linked
  expect network.stratum_count() == strata.size
  expect network.lone_group_count() == strata.count(groups => groups.size == 1)
  check_network(network, tested, correction, false)
}

test "one stratum gives exactly the answers of no strata, even beside a lone group" (
  shape: Shape,
  correction: Correction,
) {
  memberships = shape.memberships()
  labels = Sorting { likeness: :label, label_count: 1 }.labels()
  plain = Network.from_memberships(memberships, correction)
  network = Network.from_stratified_memberships(memberships, :by_label(labels), correction)
  expect network.survivors(1.0) == plain.survivors(1.0) and network.curve() == plain.curve()

  // This one has two strata, and so is scored by other code.
  with_lone = Network.from_stratified_memberships(
    memberships + clubs(["lone: 0 1 2 3 new"]),
    :by_label(labels + labelled(["rare: lone"])),
  )
  after = Map.of(with_lone.survivors(1.0), kept => ((kept.source, kept.target), kept.p_value))
  for kept in plain.survivors(1.0) { expect after[(kept.source, kept.target)] == kept.p_value }
}

test "neither the order of the memberships nor that of the labels makes a difference" (
  shape: Shape,
  sorting: Sorting,
) {
  var rng = random.new(shape.seed), memberships = shape.memberships(), labels = sorting.labels()
  before = Network.from_stratified_memberships(memberships, sorting.strata())
  rng.shuffle(edit memberships)
  rng.shuffle(edit labels)
  after = Network.from_stratified_memberships(memberships, sorting.likeness.strata(labels))
  expect after.survivors(1.0) == before.survivors(1.0)
}
