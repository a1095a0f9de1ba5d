import backbone { GroupLabel, InvalidLabels, Network, Strata }
import ./samples { clubs, labelled, two_stores }

fn score(take labels: List<GroupLabel>, is_also_by_size: Bool = false) -> Network {
  strata: Strata = if is_also_by_size { :by_both(labels) } else { :by_label(labels) }
  Network.from_stratified_memberships(clubs(two_stores), strata)
}

test "a repeated label counts once, and labels for unknown groups are ignored" {
  is_also_by_size = each(false, true)
  labels = labelled(["x: 1 2 3 4", "y: 5 6 7 8"])
  plain = score(labels, is_also_by_size)
  noisy = score(labels + labelled(["x: 3 9", "z: 9"]), is_also_by_size)
  expect noisy.survivors(1.0) == plain.survivors(1.0)
  expect noisy.stratum_count() == plain.stratum_count()
  expect noisy.lone_group_count() == plain.lone_group_count()
}

test "a group with no label or several is refused, and the first is named" {
  is_also_by_size = each(false, true)
  labels = labelled(["x: 1 2 3 4", "y: 5 6 8"])
  expect score(labels, is_also_by_size) fails InvalidLabels { group: "7", flaw: :no_label }
  expect score(labels + labelled(["y: 3"]), is_also_by_size) fails InvalidLabels {
    group: "3",
    flaw: :several_labels,
  }

  expect score([], is_also_by_size) fails InvalidLabels { group: "1", flaw: :no_label }

  // Neither flaw comes before the other, and a label that comes back doesn't settle a dispute.
  expect score(labels + labelled(["x: 8"])) fails InvalidLabels { group: "7", flaw: :no_label }
  expect score(labels + labelled(["y: 3", "x: 3"])) fails InvalidLabels { group: "3", .. }
}

test "groups sort as names do, and not as numbers or in the order given" {
  memberships = clubs(["a: ann", "9: ann", "10: ann"])
  expect Network.from_stratified_memberships(memberships, :by_label([])) fails InvalidLabels {
    group: "10",
    ..,
  }
}

test "labels that differ only in case or spacing are different, and one may be empty" {
  network = score(labelled(["x: 1 2", "X: 3 4", "x : 5 6", ": 7 8"]))
  expect network.stratum_count() == 4 and network.lone_group_count() == 0
}

test "no memberships need no labels" {
  network = Network.from_stratified_memberships([], :by_label(labelled(["x: 1", "y: 1"])))
  expect network.stratum_count() == 0 and network.lone_group_count() == 0
}

test "a refusal's message names the group, and says what's wrong" {
  expect InvalidLabels { group: "7", flaw: :no_label }.text()
    == `the group "7" has no label, but every group needs exactly one`
  expect InvalidLabels { group: "3", flaw: :several_labels }.text()
    == `the group "3" has several labels, but every group needs exactly one`
}
