// Sorts groups into strata, so that chance compares each group only with those like it.
import ./labels { GroupLabel, InvalidLabels }
import ./links { NodeId }
import ./margins { StratumId }
import ./roster { Roster }

// Which groups are alike.
pub type Strata =
  // Those with exactly the same number of different members. Here and in `by_both`, a group with
  // one member adds nothing to any pair's scores.
  | by_size
  // Those with the same label. Every group needs exactly one.
  | by_label(List<GroupLabel>)
  // Those with the same label and the same size.
  | by_both(List<GroupLabel>)

// Returns the stratum of each of the roster's groups.
pub fn assign(strata: Strata, members: Roster) -> List<StratumId> fails InvalidLabels {
  claim if succeeds { result.size == members.groups.count() }
  claim if succeeds and strata is not :by_label(_) { keeps_sizes_apart(result, members) }

  match strata {
    :by_size => numbered(members.group_sizes())
    :by_label(given) => numbered(labels.of_groups(given, members.groups))
    :by_both(given) => {
      label_of = labels.of_groups(given, members.groups)
      size_of = members.group_sizes()
      numbered(List.filled_by(label_of.size, group => (label_of[group], size_of[group])))
    }
  }
}

// Returns the strata that chance leaves out, given each group's. Nobody can share a group with one
// member, and by size or by both, those have strata to themselves.
pub fn left_out(strata: Strata, members: Roster, stratum_of: [StratumId]) -> Set<StratumId> {
  proved require stratum_of.size == members.groups.count()
  proved require strata is :by_label(_) or keeps_sizes_apart(stratum_of, members)

  claim if every stratum in stratum_of { stratum == 0 } {
    identical(result, Set()) or members.has_only_solo_groups()
  }

  var solo = Set<StratumId>()
  if strata is :by_label(_) { return solo }

  for group, size in members.group_sizes() {
    if size == 1 { solo.add(stratum_of[group]) }
  }

  solo
}

// Gives equal keys the same number. The numbers follow the keys' order, so that strata are always
// added up in the same order, with the same rounding, whichever other groups there are.
fn numbered<K: Key + Ordered + Copy>(keys: [K]) -> List<StratumId> {
  claim result.size == keys.size
  claim every a in 0..keys.size {
    every b in 0..keys.size {
      if result[a] == result[b] { keys[a] == keys[b] }
    }
  }

  distinct = Set.of(Set.of(keys).keys().sorted())
  keys.map(key => StratumId(distinct.position(key) else panic("every key was added")))
}

// The rest of this file is only for proofs.

spec fn keeps_sizes_apart(stratum_of: [StratumId], members: Roster) -> Bool {
  every a: NodeId {
    every b: NodeId {
      if max(a, b) < stratum_of.size and stratum_of[a] == stratum_of[b] {
        members.size_of(a) == members.size_of(b)
      }
    }
  }
}

pub spec fn labels_of(strata: Strata) -> [GroupLabel]? {
  match strata {
    :by_size => none
    :by_label(given) | :by_both(given) => given
  }
}

pub spec fn can_place(strata: Strata, group: Str) -> Bool {
  if labels_of(strata) is some(given) { labels.has_one(given, group) } else { true }
}
