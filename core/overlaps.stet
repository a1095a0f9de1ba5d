// Counts the groups that each pair of items shares, without visiting pairs that share none.
import ./links { NodeId }

pub data Overlap { first: NodeId, second: NodeId, shared: Size }

// A count for each item, which can be cleared without visiting those that are 0.
type Counter { counts: List<Size>, counted: List<NodeId> }
  claim every later in 0..@counted.size {
    every earlier in 0..later { @counted[earlier] != @counted[later] }
  }
  claim every item: NodeId {
    @counted.has(item) == (item < @counts.size and @counts[item] > 0)
  }

fn Counter.new(item_count: Size) -> Counter {
  Counter { counts: List.filled(item_count, 0), counted: [] }
}

fn Counter.add_each(edit self, items: [NodeId]) {
  proved require is_ascending(items)

  claim @counts.size == old @counts.size
  claim every other: NodeId {
    if other < @counts.size {
      @counts[other] == (old @counts)[other] + Int(items.has(other))
    }
  }

  for item in items {
    if @counts[item] == 0 { @counted.push(item) }
    @counts[item] += 1
  }
}

fn Counter.to_overlaps(self, first: NodeId) -> List<Overlap> {
  claim are_in_order(result)
  claim every pair in result {
    pair.first == first
      and pair.second < @counts.size
      and pair.shared == @counts[pair.second]
      and pair.shared > 0
  }

  claim every item: NodeId {
    if item < @counts.size and @counts[item] > 0 {
      any pair in result { pair.second == item }
    }
  }

  @counted.sorted().map(second => Overlap { first, second, shared: @counts[second] })
}

fn Counter.clear(edit self) {
  claim @counts.size == old @counts.size and @counted.is_empty()

  for at, item in @counted {
    invariant every other: NodeId {
      if other < @counts.size and @counts[other] > 0 { @counted[at..].has(other) }
    }

    @counts[item] = 0
  }

  @counted.clear()
}

// Given each item's groups, returns the pairs of items that share any, in ascending order.
pub fn find_all(groups_of: [List<NodeId>], group_count: Size) -> List<Overlap> {
  proved require every groups in groups_of { is_ascending(groups) }

  claim are_in_order(result) and every pair in result { is_exact(pair, groups_of) }
  claim every first: NodeId {
    if first < groups_of.size { has_partners_of(result, groups_of, first) }
  }

  members_of = members_by_group(groups_of, group_count)
  var found = List<Overlap>(), partners = Counter.new(groups_of.size)
  for item, groups in groups_of {
    invariant partners.counts.size == groups_of.size and partners.counted.is_empty()
    invariant are_in_order(found) and every pair in found { pair.first < item }
    invariant every done: NodeId {
      if done < item { has_partners_of(found, groups_of, done) }
    }

    first = u32(item)
    for at, group in groups {
      invariant every other: NodeId {
        if other < groups_of.size {
          partners.counts[other]
            == if other > first { shared_count(groups[..at], groups_of[other]) } else { 0 }
        }
      }

      partners.add_each(members_after(members_of[group], first))
    }

    found.append(partners.to_overlaps(first))
    partners.clear()
  }

  found
}

// Returns each group's items, in ascending order.
fn members_by_group(groups_of: [List<NodeId>], group_count: Size) -> List<List<NodeId>> {
  proved require every groups in groups_of { is_ascending(groups) }

  claim result.size == group_count and every members in result { is_ascending(members) }
  claim every group: NodeId {
    every item: NodeId {
      if group < group_count {
        result[group].has(item) == (item < groups_of.size and groups_of[item].has(group))
      }
    }
  }

  var members_of = List.filled(group_count, List<NodeId>())
  for item, groups in groups_of { enroll(edit members_of, u32(item), groups) }

  members_of
}

fn enroll(edit members_of: [List<NodeId>], item: NodeId, groups: [NodeId]) {
  proved require is_ascending(groups)

  claim every id, members in members_of {
    members
      == if groups.any(group => group == id) {
        (old members_of)[id] + [item]
      } else {
        (old members_of)[id]
      }
  }

  for group in groups { members_of[group].push(item) }
}

fn members_after(members: [NodeId], item: NodeId) -> [NodeId] {
  proved require is_ascending(members)

  claim is_ascending(result)
  claim every other: NodeId { result.has(other) == (other > item and members.has(other)) }

  members[members.partition_point(member => member <= item)..]
}

pub spec fn is_ascending(ids: [NodeId]) -> Bool {
  every later in 0..ids.size {
    every earlier in 0..later { ids[earlier] < ids[later] }
  }
}

// Whether the pairs ascend, so that none is listed twice.
pub spec fn are_in_order(pairs: [Overlap]) -> Bool {
  every later in 0..pairs.size {
    every earlier in 0..later {
      (pairs[earlier].first, pairs[earlier].second) < (pairs[later].first, pairs[later].second)
    }
  }
}

pub spec fn shared_count(groups: [NodeId], other_groups: [NodeId]) -> Int {
  groups.count(group => other_groups.has(group))
}

pub spec fn is_exact(pair: Overlap, groups_of: [List<NodeId>]) -> Bool {
  pair.first < pair.second < groups_of.size
    and pair.shared > 0
    and pair.shared == shared_count(groups_of[pair.first], groups_of[pair.second])
}

// Whether an item is paired with every later one that it shares a group with.
pub spec fn has_partners_of(found: [Overlap], groups_of: [List<NodeId>], first: NodeId) -> Bool {
  every second: NodeId {
    if first < second < groups_of.size and shared_count(groups_of[first], groups_of[second]) > 0 {
      any pair in found { pair.first == first and pair.second == second }
    }
  }
}
