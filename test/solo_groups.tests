import backbone { Network, Strata }
import ./checks { check_pair, counts }
import ./model
import ./samples { clubs, labelled, routes }

const seven_groups = ["1: a b", "2: a b", "3: c d", "4: c d", "5: a", "6: b", "7: e"]

fn score(lines: [Str], strata: Strata) -> Network {
  Network.from_stratified_memberships(clubs(lines), strata)
}

test "by size, solo papers don't hide two authors' link" {
  papers = List.filled_by(10, at => "ours {at}: ann bo")
    + List.filled_by(90, at => "theirs {at}: x{at} y{at}")
    + List.filled_by(20, at => "ann's {at}: ann")
    + List.filled_by(20, at => "bo's {at}: bo")
  network = score(papers.map(line => line[..]), :by_size)
  check_pair(network, "ann-bo", 10.0, 1.0 / 17310309456440.0, 1.0)

  kept = network.survivors(0.05)
  expect routes(kept) == "ann-bo" and counts(network) == (182, 2, 0)
  expect model.is_close(kept[0].adjusted_p_value, 16471.0 / 17310309456440.0)
}

test "by size, a group with one member still counts among the strata, and in the correction" {
  network = score(seven_groups, :by_size)
  check_pair(network, each("a-b", "c-d"), 2.0, 1.0 / 6.0, 1.0)
  expect network.survivors(1.0).all(kept => model.is_close(kept.adjusted_p_value, 5.0 / 6.0))
  expect counts(network) == (5, 2, 0)
}

test "by both, a group with one member adds nothing under any label, and may be a lone group" {
  network = score(seven_groups, :by_both(labelled(["x: 1 3 5 6", "y: 2 4 7"])))
  check_pair(network, each("a-b", "c-d"), 2.0, 0.25, 1.0)
  expect counts(network) == (5, 4, 1)
}

test "without strata, and by label alone, a group with one member counts like any other" {
  check_pair(Network.from_memberships(clubs(seven_groups)), "a-b", 2.0, 13.0 / 35.0, 9.0 / 7.0)
  network = score(seven_groups, :by_label(labelled(["joint: 1 2 3 4", "solo: 5 6 7"])))
  check_pair(network, "a-b", 2.0, 7.0 / 18.0, 4.0 / 3.0)
}

test "by size, groups that all have one member make one stratum, and no pair" {
  network = score(["1: a", "2: a", "3: b"], :by_size)
  expect counts(network) == (2, 1, 0) and network.edge_count() == 0
}

// This is README.md's limit, at a hundredth of its size.
test "by size, groups of two can still hide a link" {
  var baskets = List<Text>()
  for second in 0..20 {
    for first in 0..second {
      times = if second == 1 { 18 } else { 10 }
      for time in 0..times { baskets.push("{first} {second} {time}: {first} {second}") }
    }
  }

  all = score(baskets.map(line => line[..]), :by_size).survivors(1.0)
  favorite = all.max_by(kept => kept.weight) else panic("no pair")
  expect favorite.weight == 18.0 and favorite.p_value > 0.5
  expect favorite.expected_shared is some(mean) and model.is_close(mean, 198.0 * 198.0 / 1908.0)
}
