// Counts the groups that each pair of items shares, without visiting pairs that share none.
import ./links { NodeId }

pub data Overlap { first: NodeId, second: NodeId, shared: Size }

// A count for each item, which can be cleared without visiting those that are 0.
type Counter { counts: List<Size>, counted: List<NodeId> }

fn Counter.new(item_count: Size) -> Counter {
  Counter { counts: List.filled(item_count, 0), counted: [] }
}

fn Counter.add_each(edit self, items: [NodeId]) {
  for item in items {
    if @counts[item] == 0 { @counted.push(item) }
    @counts[item] += 1
  }
}

fn Counter.clear(edit self) {
  for item in @counted { @counts[item] = 0 }
  @counted.clear()
}

// Given each item's groups, without repeats, returns the pairs that share any, in ascending order.
pub fn find_all(groups_of: [List<NodeId>], group_count: Size) -> List<Overlap> {
  members_of = members_by_group(groups_of, group_count)
  var found = List<Overlap>(), partners = Counter.new(groups_of.size)
  for item, groups in groups_of {
    first = u32(item)
    for group in groups { partners.add_each(members_after(members_of[group], first)) }
    for second in partners.counted.sorted() {
      found.push(Overlap { first, second, shared: partners.counts[second] })
    }

    partners.clear()
  }

  found
}

// Returns each group's items, in ascending order.
fn members_by_group(groups_of: [List<NodeId>], group_count: Size) -> List<List<NodeId>> {
  var members_of = List.filled(group_count, List<NodeId>())
  for item, groups in groups_of {
    for group in groups { members_of[group].push(u32(item)) }
  }

  members_of
}

fn members_after(members: [NodeId], item: NodeId) -> [NodeId] {
  members[members.partition_point(member => member <= item)..]
}
