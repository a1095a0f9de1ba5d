// Sorts groups into strata, so that chance compares each group only with those like it.
import ./labels { GroupLabel, InvalidLabels }
import ./margins { StratumId }
import ./roster { Roster }

// Which groups are alike.
pub type Strata =
  // Those with exactly the same number of different members.
  | by_size
  // Those with the same label. Every group needs exactly one.
  | by_label(List<GroupLabel>)
  // Those with the same label and the same size.
  | by_both(List<GroupLabel>)

// Returns the stratum of each of the roster's groups.
pub fn assign(strata: Strata, members: Roster) -> List<StratumId> fails InvalidLabels {
  claim if succeeds { result.size == members.groups.count() }

  match strata {
    :by_size => numbered(members.group_sizes())
    :by_label(given) => numbered(labels.of_groups(given, members.groups))
    :by_both(given) => {
      label_of = labels.of_groups(given, members.groups)
      size_of = members.group_sizes()
      numbered(List.filled_by(label_of.size, group => (label_of[group], size_of[group])))
    }
  }
}

// Gives equal keys the same number. The numbers follow the keys' order, so that strata are always
// added up in the same order, with the same rounding, whichever other groups there are.
fn numbered<K: Key + Ordered + Copy>(keys: [K]) -> List<StratumId> {
  distinct = Set.of(Set.of(keys).keys().sorted())
  keys.map(key => StratumId(distinct.position(key) else panic("every key was added")))
}

// The rest of this file is only for proofs.

pub spec fn labels_of(strata: Strata) -> [GroupLabel]? {
  match strata {
    :by_size => none
    :by_label(given) | :by_both(given) => given
  }
}

pub spec fn can_place(strata: Strata, group: Str) -> Bool {
  if labels_of(strata) is some(given) { labels.has_one(given, group) } else { true }
}
