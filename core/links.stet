// Edges as the package holds them, with a number for each node in place of its name.

pub type NodeId = u32

pub data Link { source: NodeId, target: NodeId, weight: F64 }

pub type Direction =
  // An edge is compared with all the other edges at each of its ends.
  | undirected
  // An edge is compared with those that leave its source, and with those that reach its target.
  | directed

// Whether no two of the links are the same edge.
pub spec fn are_distinct(links: [Link], direction: Direction) -> Bool {
  every later in 0..links.size {
    every earlier in 0..later { not have_same_ends(links[earlier], links[later], direction) }
  }
}

spec fn have_same_ends(a: Link, b: Link, direction: Direction) -> Bool {
  (a.source == b.source and a.target == b.target)
    or (direction is :undirected and a.source == b.target and a.target == b.source)
}

// Maps a float that isn't negative to an Int in the same order, which can be radix sorted.
pub fn sort_key(number: F64) -> Int { Int(number.bits()) }

pub fn sort_heaviest_first(edit links: [Link]) { links.sort_by_int(link => -sort_key(link.weight)) }
