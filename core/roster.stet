// Turns the user's memberships into links between items.
import ./links { Link, NodeId }
import ./names { Names }
import ./overlaps

// Says that an item belongs to a group. Saying so twice is the same as saying it once.
pub data Membership { item: Text, group: Text }

pub type Roster {
  pub readonly items: Names,
  pub readonly groups: Names,
  // Each item's groups.
  pub readonly groups_of: List<List<NodeId>>,
}
  claim @groups_of.size == @items.count()
  claim every joined in @groups_of { overlaps.is_ascending(joined) }

pub fn Roster.new(memberships: [Membership]) -> Roster {
  claim result.holds(memberships)
  claim every name: Text {
    result.items.all().has(name) == is_an_item(name, memberships)
  }

  claim every name: Text {
    result.groups.all().has(name) == any given in memberships { given.group == name }
  }

  var item_names = Set<Text>(), group_names = Set<Text>()
  for membership in memberships {
    item_names.add(membership.item)
    group_names.add(membership.group)
  }

  items = Names.new(item_names)
  groups = Names.new(group_names)
  Roster { groups_of: groups_by_item(memberships, items, groups), items, groups }
}

fn groups_by_item(memberships: [Membership], items: Names, groups: Names) -> List<List<NodeId>> {
  claim result.size == items.count() and every joined in result { overlaps.is_ascending(joined) }
  claim lists_exactly(result, memberships, items, groups)

  var groups_of = List.filled(items.count(), List<NodeId>())
  for at, membership in memberships {
    invariant lists_exactly(groups_of, memberships[..at], items, groups)

    groups_of[items.id(membership.item)].push(groups.id(membership.group))
  }

  groups_of.map(joined => without_repeats(joined))
}

fn without_repeats(ids: [NodeId]) -> List<NodeId> {
  claim overlaps.is_ascending(result)
  claim every id: NodeId { result.has(id) == ids.has(id) }

  var sorted = ids.sorted()
  sorted.dedup()
  sorted
}

// Returns a link for each pair of items that share a group, weighted by how many they share.
pub fn Roster.to_links(self) -> List<Link> {
  claim every link in result { @is_exact(link) }
  claim @has_every_pair(result) and links.are_distinct(result, :undirected)

  overlaps.find_all(@groups_of, @groups.count())
    .map(pair => Link { source: pair.first, target: pair.second, weight: F64(pair.shared) })
}

// Returns the number of different members that each group has.
pub fn Roster.group_sizes(self) -> List<Int> {
  claim result.size == @groups.count()
  claim every group: NodeId {
    if group < result.size { result[group] == @size_of(group) }
  }

  var sizes = List.filled(@groups.count(), 0)
  for item, joined in @groups_of {
    for at, group in joined {
      invariant every other: NodeId {
        if other < sizes.size {
          sizes[other] == member_count(@groups_of[..item], other) + Int(joined[..at].has(other))
        }
      }

      sizes[group] += 1
    }
  }

  sizes
}

// The rest of this file is only for proofs.

spec fn member_count(groups_of: [List<NodeId>], group: NodeId) -> Int {
  groups_of.count(joined => joined.has(group))
}

pub spec fn Roster.size_of(self, group: NodeId) -> Int { member_count(@groups_of, group) }

pub spec fn Roster.has_only_solo_groups(self) -> Bool {
  every group: NodeId {
    if group < @groups.count() { @size_of(group) == 1 }
  }
}

pub proof fn solo_groups_make_no_link(roster: Roster, memberships: [Membership], found: [Link]) {
  require roster.holds(memberships)
  require every link in found { roster.is_exact(link) }

  claim if roster.has_only_solo_groups() { found.is_empty() }

  if found.first() is some(link) {
    group = roster.shared(link.source, link.target)[0]

    // Both of the link's ends are in the group.
    prove roster.size_of(group) >= 2
  }
}

pub spec fn is_an_item(name: Str, memberships: [Membership]) -> Bool {
  any given in memberships { given.item == name }
}

pub spec fn belongs(memberships: [Membership], item: Str, group: Str) -> Bool {
  any given in memberships { given.item == item and given.group == group }
}

pub spec fn share_a_group(memberships: [Membership], first: Str, second: Str) -> Bool {
  any given in memberships {
    given.item == first and belongs(memberships, second, given.group)
  }
}

// Whether the roster has all of these memberships, and no others.
pub spec fn Roster.holds(self, memberships: [Membership]) -> Bool {
  lists_exactly(@groups_of, memberships, @items, @groups)
}

spec fn lists_exactly(
  groups_of: [List<NodeId>],
  memberships: [Membership],
  items: Names,
  groups: Names,
) -> Bool {
  groups_of.size == items.count()
    and (every item: NodeId {
      if item < groups_of.size {
        every group in groups_of[item] {
          group < groups.count() and belongs(memberships, items.name(item), groups.name(group))
        }
      }
    })
    and every given in memberships {
      items.find(given.item) is some(item)
        and groups.find(given.group) is some(group)
        and item < groups_of.size
        and groups_of[item].has(group)
    }
}

pub spec fn Roster.is_exact(self, link: Link) -> Bool {
  link.source < link.target < @groups_of.size
    and @shared(link.source, link.target).size > 0
    and link.weight == F64(@shared(link.source, link.target).size)
}

pub spec fn Roster.has_every_pair(self, found: [Link]) -> Bool {
  every first: NodeId {
    every second: NodeId {
      if first < second < @groups_of.size and @shared(first, second).size > 0 {
        any link in found { link.source == first and link.target == second }
      }
    }
  }
}

spec fn Roster.shared(self, first: NodeId, second: NodeId) -> [NodeId] {
  if max(first, second) >= @groups_of.size { return [] }
  @groups_of[first].filter(group => @groups_of[second].has(group))
}

// Whether the weight is the size of a list that names each group of both items once.
pub spec fn is_shared_count(
  weight: F64,
  memberships: [Membership],
  first: Str,
  second: Str,
) -> Bool {
  any shared: List<Text> {
    lists_shared(shared, memberships, first, second) and weight == F64(shared.size)
  }
}

spec fn lists_shared(shared: [Text], memberships: [Membership], first: Str, second: Str) -> Bool {
  (every later in 0..shared.size {
    every earlier in 0..later { shared[earlier] != shared[later] }
  })
    and every group: Text {
      shared.has(group)
        == (belongs(memberships, first, group) and belongs(memberships, second, group))
    }
}

pub spec fn has_exact_count(link: Link, items: Names, memberships: [Membership]) -> Bool {
  link.source < link.target < items.count()
    and share_a_group(memberships, items.name(link.source), items.name(link.target))
    and is_shared_count(link.weight, memberships, items.name(link.source), items.name(link.target))
}

// Counting the groups' numbers is the same as counting their names.
proof fn counts_by_name(roster: Roster, memberships: [Membership], link: Link) {
  require roster.holds(memberships), roster.is_exact(link)

  spec first = roster.items.name(link.source)
  spec second = roster.items.name(link.target)

  claim has_exact_count(link, roster.items, memberships)

  ids = roster.shared(link.source, link.target)
  shared = ids.map(id => copy roster.groups.name(id))
  prove every later in 0..shared.size {
    every earlier in 0..later { shared[earlier] != shared[later] }
  }

  prove every group: Text {
    if belongs(memberships, first, group) and belongs(memberships, second, group) {
      roster.groups.find(group) is some(id) and ids.has(id) and roster.groups.name(id) == group
    }
  }
}

pub spec fn joins(link: Link, items: Names, first: Str, second: Str) -> Bool {
  (items.find(first) == link.source and items.find(second) == link.target)
    or (items.find(first) == link.target and items.find(second) == link.source)
}

pub proof fn links_match_memberships(roster: Roster, memberships: [Membership], found: [Link]) {
  require roster.holds(memberships), roster.has_every_pair(found)
  require every link in found { roster.is_exact(link) }

  claim every link in found { has_exact_count(link, roster.items, memberships) } by {
    counts_by_name(roster, memberships, link)
  }

  claim every a in memberships {
    every b in memberships {
      if a.group == b.group and a.item != b.item {
        any link in found { joins(link, roster.items, a.item, b.item) }
      }
    }
  }
}
