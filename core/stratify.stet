// Sorts groups into strata, so that chance compares each group only with those like it.
import ./margins { StratumId }
import ./roster { Roster }

// Which groups are alike.
pub type Strata =
  // Those with exactly the same number of different members.
  | by_size

// Returns the stratum of each of the roster's groups.
pub fn assign(strata: Strata, members: Roster) -> List<StratumId> {
  match strata {
    :by_size => numbered(members.group_sizes())
  }
}

// Gives equal keys the same number. The numbers follow the keys' order, so that strata are always
// added up in the same order, with the same rounding, whichever other groups there are.
fn numbered<K: Key + Ordered + Copy>(keys: [K]) -> List<StratumId> {
  distinct = Set.of(Set.of(keys).keys().sorted())
  keys.map(key => StratumId(distinct.position(key) else panic("every key was added")))
}
