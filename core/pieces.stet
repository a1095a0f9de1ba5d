// Defines the connected pieces of a network, ignoring direction. This file is only for proofs.
import ./links { Link }

// Returns the smallest node that the links connect to this one.
pub spec fn leader(links: [Link], node: Int) -> Int {
  claim min(node, 0) <= result <= node

  last = links.last() else return node
  before = links[..links.size - 1]
  own = leader(before, node)
  first = leader(before, last.source)
  second = leader(before, last.target)
  if own == max(first, second) { min(first, second) } else { own }
}

pub spec fn connect_ends_of(links: [Link], link: Link) -> Bool {
  leader(links, link.source) == leader(links, link.target)
}

pub spec fn piece_of(links: [Link], node: Int, node_count: Int) -> [Int] {
  claim every other in 0..node_count {
    result.has(other) == (leader(links, other) == leader(links, node))
  }

  all = range_list(0, node_count)
  prove every other in 0..node_count { all[other] == other and all.has(other) }
  all.filter(other => leader(links, other) == leader(links, node))
}

// A node without links is a piece too.
pub spec fn count(links: [Link], node_count: Int) -> Int {
  range_list(0, node_count).count(node => leader(links, node) == node)
}

pub spec fn are_within(links: [Link], node_count: Int) -> Bool {
  every link in links { link.source < node_count and link.target < node_count }
}

pub proof fn leader_leads_itself(links: [Link], node: Int) {
  claim leader(links, leader(links, node)) == leader(links, node)

  if links.last() is some(last) {
    before = links[..links.size - 1]
    leader_leads_itself(before, node)
    leader_leads_itself(before, last.source)
    leader_leads_itself(before, last.target)
  }
}

pub proof fn links_connect_their_ends(links: [Link]) {
  claim every link in links { connect_ends_of(links, link) }

  if links.size > 0 { links_connect_their_ends(links[..links.size - 1]) }
}

// If some links connect the ends of all the others, they connect whatever the others do.
pub proof fn connect_as_much(links: [Link], others: [Link], node: Int) {
  require every link in others { connect_ends_of(links, link) }

  claim leader(links, leader(others, node)) == leader(links, node)

  if others.last() is some(last) {
    before = others[..others.size - 1]
    connect_as_much(links, before, node)
    connect_as_much(links, before, last.source)
    connect_as_much(links, before, last.target)
  }
}

pub proof fn leave_no_more_pieces(links: [Link], others: [Link], node_count: Int) {
  require every link in others { connect_ends_of(links, link) }

  claim count(links, node_count) <= count(others, node_count)

  prove every node in 0..node_count {
    if leader(links, node) == node { leader(others, node) == node }
  } by {
    connect_as_much(links, others, node)
  }
}

// A link removes one piece if its ends were apart, and otherwise none.
pub proof fn count_with_one_more(links: [Link], node_count: Int) {
  require links.size > 0, are_within(links, node_count)

  spec before = links[..links.size - 1]
  spec last = links[links.size - 1]

  claim count(links, node_count)
    == count(before, node_count) - Int(not connect_ends_of(before, last))

  // Both ends' leaders were counted, and only the larger one stops being a leader.
  leader_leads_itself(before, last.source)
  leader_leads_itself(before, last.target)
  count_differs_at(
    range_list(0, node_count),
    max(leader(before, last.source), leader(before, last.target)),
    node => leader(links, node) == node,
    node => leader(before, node) == node,
  )
}

pub proof fn each_link_removes_one_at_most(links: [Link], from: Int, node_count: Int) {
  require 0 <= from <= links.size, are_within(links, node_count)

  claim count(links, node_count) >= count(links[..from], node_count) - (links.size - from)

  if from < links.size {
    count_with_one_more(links, node_count)
    each_link_removes_one_at_most(links[..links.size - 1], from, node_count)
  }
}

// If no link crosses a split of the nodes, each piece is all on one side of it.
pub proof fn uncrossed_split_keeps_pieces(links: [Link], one_side: [Int], node: Int) {
  require every link in links { one_side.has(link.source) == one_side.has(link.target) }

  claim one_side.has(leader(links, node)) == one_side.has(node)

  if links.last() is some(last) {
    before = links[..links.size - 1]
    uncrossed_split_keeps_pieces(before, one_side, node)
    uncrossed_split_keeps_pieces(before, one_side, last.source)
    uncrossed_split_keeps_pieces(before, one_side, last.target)
  }
}
