// Sorts groups into strata, so that chance compares each group only with those like it.
import ./labels { GroupLabel, InvalidLabels }
import ./links { NodeId }
import ./margins { Place, StratumId }
import ./roster { Membership, Roster }

// Which groups are alike.
pub type Strata =
  // Those with exactly the same number of different members. Here and in `by_both`, a group with
  // one member adds nothing to any pair's scores.
  | by_size
  // Those with the same label. Every group needs exactly one.
  | by_label(List<GroupLabel>)
  // Those with the same label and the same size.
  | by_both(List<GroupLabel>)

// Returns the place of each of the roster's groups.
pub fn assign(strata: Strata, members: Roster) -> List<Place> fails InvalidLabels {
  claim if succeeds { result.size == members.groups.count() }
  claim if succeeds and strata is not :by_label(_) { keeps_sizes_apart(result, members) }

  // One stratum is the same as none, unless it has only groups with one member.
  claim if succeeds and every place in result { place.stratum == 0 } {
    identical(result, all_together(members)) or members.has_only_solo_groups()
  }

  match strata {
    :by_size => {
      size_of = members.group_sizes()
      with_sizes(numbered(size_of), size_of)
    }
    :by_label(given) => numbered(labels.of_groups(given, members.groups))
      .map(stratum => Place { stratum, is_shareable: true })
    :by_both(given) => {
      label_of = labels.of_groups(given, members.groups)
      size_of = members.group_sizes()
      keys = List.filled_by(label_of.size, group => (label_of[group], size_of[group]))
      with_sizes(numbered(keys), size_of)
    }
  }
}

// Returns the places that the roster's groups have without strata.
pub fn all_together(members: Roster) -> List<Place> {
  List.filled(members.groups.count(), Place { stratum: 0, is_shareable: true })
}

// Nobody can share a group with one member. Chance can allow for that where strata keep sizes
// apart, since such groups then have strata to themselves.
fn with_sizes(stratum_of: [StratumId], size_of: [Int]) -> List<Place> {
  List.filled_by(stratum_of.size, group => Place {
    stratum: stratum_of[group],
    is_shareable: size_of[group] != 1,
  })
}

// Gives equal keys the same number. The numbers follow the keys' order, so that strata are always
// added up in the same order, with the same rounding, whichever other groups there are.
fn numbered<K: Key + Ordered + Copy>(keys: [K]) -> List<StratumId> {
  claim result.size == keys.size
  claim every a in 0..keys.size {
    every b in 0..keys.size {
      if result[a] == result[b] { keys[a] == keys[b] }
    }
  }

  distinct = Set.of(Set.of(keys).keys().sorted())
  keys.map(key => StratumId(distinct.position(key) else panic("every key was added")))
}

// The rest of this file is only for proofs.

spec fn keeps_sizes_apart(places: [Place], members: Roster) -> Bool {
  every a: NodeId {
    every b: NodeId {
      if max(a, b) < places.size and places[a].stratum == places[b].stratum {
        members.size_of(a) == members.size_of(b)
      }
    }
  }
}

spec fn labels_of(strata: Strata) -> [GroupLabel]? {
  match strata {
    :by_size => none
    :by_label(given) | :by_both(given) => given
  }
}

pub spec fn can_place(strata: Strata, group: Str) -> Bool {
  if labels_of(strata) is some(given) { labels.has_one(given, group) } else { true }
}

// Whether the refusal names the first group that's at fault, and a flaw that it really has.
pub spec fn is_justified(
  refusal: InvalidLabels,
  memberships: [Membership],
  strata: Strata,
) -> Bool {
  labels_of(strata) is some(listed)
    and labels.has_flaw(listed, refusal.group, refusal.flaw)
    and (any given in memberships { given.group == refusal.group })
    and every given in memberships {
      given.group >= refusal.group or can_place(strata, given.group)
    }
}
