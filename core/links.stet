// Edges as the package holds them, with a number for each node in place of its name.

pub type NodeId = u32

pub data Link { source: NodeId, target: NodeId, weight: F64 }

pub type Direction =
  // An edge is compared with all the other edges at each of its ends.
  | undirected
  // An edge is compared with those that leave its source, and with those that reach its target.
  | directed

// Maps a float that isn't negative to an Int in the same order, which can be radix sorted.
pub fn sort_key(number: F64) -> Int { Int(number.bits()) }

pub fn sort_heaviest_first(edit links: [Link]) { links.sort_by_int(link => -sort_key(link.weight)) }
