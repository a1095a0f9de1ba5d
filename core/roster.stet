// Turns the user's memberships into links between items.
import ./hypergeometric { Picks }
import ./links { Link, NodeId }
import ./names { Names }
import ./overlaps

// Says that an item belongs to a group. Saying so twice is the same as saying it once.
pub data Membership { item: Text, group: Text }

pub type Roster {
  pub readonly items: Names,
  groups: Names,
  // Each item's groups.
  groups_of: List<List<NodeId>>,
}
  claim @groups_of.size == @items.count()
  claim every joined in @groups_of { overlaps.is_ascending(joined) }

pub fn Roster.new(memberships: [Membership]) -> Roster {
  var item_names = Set<Text>(), group_names = Set<Text>()
  for membership in memberships {
    item_names.add(membership.item)
    group_names.add(membership.group)
  }

  items = Names.new(item_names)
  groups = Names.new(group_names)
  var groups_of = List.filled(items.count(), List<NodeId>())
  for membership in memberships {
    groups_of[items.id(membership.item)].push(groups.id(membership.group))
  }

  for edit joined in groups_of {
    joined.sort()
    joined.dedup()
  }

  Roster { items, groups, groups_of }
}

// Returns a link for each pair of items that share a group, weighted by how many they share.
pub fn Roster.to_links(self) -> List<Link> {
  overlaps.find_all(@groups_of, @groups.count())
    .map(pair => Link { source: pair.first, target: pair.second, weight: F64(pair.shared) })
}

// Returns the p-value of one of this roster's links.
pub fn Roster.p_value(self, link: Link) -> F64 {
  picks = Picks {
    groups: @groups.count(),
    first: @groups_of[link.source].size,
    second: @groups_of[link.target].size,
  }

  picks.p_value(link.weight.to_int() else panic("the weight of a roster's link is a count"))
}
