// Chooses the links that can be connectors, by growing a spanning forest as in Kruskal's algorithm.
//
// It tries the heavy links in rank order, and then the light ones, and takes each whose ends are
// still apart, ignoring direction. Without a least weight, every link is heavy.
//
// To preserve connectivity, the whole forest is kept, and its links that don't pass are the
// connectors. The links that pass are always the first to be tried, so no fewer connectors would
// do. The forest is the same at every threshold, so tightening one can't bring in a new connector.
import graph { UnionFind }
import ./links { Link, NodeId }
import ./pieces
import ./ranking { RankedLink, links_of }

// Returns the same links in the same order, with `is_in_forest` set for this least weight.
pub fn grow(take all: List<RankedLink>, least_weight: F64) -> List<RankedLink> {
  proved require least_weight >= 0.0 and every ranked in all { ranked.is_heavy(0.0) }

  claim identical(result, grown(old all, least_weight))
  claim every ranked in result {
    any given in old all { identical(ranked.link, given.link) }
  }

  claim every given in old all {
    any ranked in result { identical(ranked.link, given.link) }
  }

  var components = UnionFind.new()
  try_each(edit all, edit components, least_weight, is_heavy: true)
  if least_weight > 0.0 {
    try_each(edit all, edit components, least_weight, is_heavy: false)
  }

  all
}

// Adds either the heavy links or the light ones to the forest, where their ends are still apart.
fn try_each(edit all: [RankedLink], edit components: UnionFind, least_weight: F64, is_heavy: Bool) {
  spec given = old all
  spec found = links_of(given)

  proved require has_joined(components, tried_before(links_of(all), 0, least_weight, is_heavy))

  claim has_joined(components, tried_before(found, found.size, least_weight, is_heavy))
  claim is_marked_up_to(all, given, given.size, least_weight, is_heavy)

  for at, edit ranked in all {
    invariant has_joined(components, tried_before(found, at, least_weight, is_heavy))

    // Each link gets its mark when its turn comes, and keeps it.
    invariant is_marked_up_to(all, given, at, least_weight, is_heavy)

    proof one_more_is_tried(found, at, least_weight, is_heavy)
    if ranked.is_heavy(least_weight) == is_heavy {
      ranked.is_in_forest = components.union(ranked.link.source, ranked.link.target)
    }
  }
}

// The rest of this file is only for proofs. spanning.stet shows what follows from it.

// The links that have been tried, in order, before this rank's turn among the heavy or light ones.
pub spec fn tried_before(found: [Link], at: Int, least: F64, is_heavy: Bool) -> [Link] {
  if not (0 <= at <= found.size) { return [] }
  if is_heavy { return found[..at].filter(link => link.weight >= least) }
  found.filter(link => link.weight >= least)
    + found[..at].filter(link => not (link.weight >= least))
}

// Whether the links that are tried before this one leave its ends apart.
pub spec fn joins_anew(found: [Link], at: Int, least: F64) -> Bool {
  link = found.get(at) else return false
  not pieces.connect_ends_of(tried_before(found, at, least, link.weight >= least), link)
}

pub spec fn is_grown_for(all: [RankedLink], least: F64) -> Bool {
  every at, ranked in all { ranked.is_in_forest == joins_anew(links_of(all), at, least) }
}

// The same links, with the forest for this least weight.
pub spec fn grown(all: [RankedLink], least: F64) -> [RankedLink] {
  claim result.size == all.size and identical(links_of(result), links_of(all))
  claim is_grown_for(result, least)

  grown_top(all, links_of(all), least)
}

spec fn grown_top(top: [RankedLink], found: [Link], least: F64) -> [RankedLink] {
  claim result.size == top.size
  claim every at, ranked in result {
    identical(ranked, RankedLink { ..top[at], is_in_forest: joins_anew(found, at, least) })
  }

  last = top.last() else return []
  grown_top(top[..top.size - 1], found, least)
    + [RankedLink { ..last, is_in_forest: joins_anew(found, top.size - 1, least) }]
}

spec fn has_joined(components: UnionFind, tried: [Link]) -> Bool {
  every node: NodeId {
    components.smallest_in_set(node) == pieces.leader(tried, node)
  }
}

// Whether the heavy or light links in the top ranks have their new marks, and nothing else changed.
spec fn is_marked_up_to(
  all: [RankedLink],
  given: [RankedLink],
  top: Int,
  least: F64,
  is_heavy: Bool,
) -> Bool {
  all.size == given.size and every at, ranked in all {
    identical(
      ranked,
      if at < top and given[at].is_heavy(least) == is_heavy {
        grown(given, least)[at]
      } else {
        given[at]
      },
    )
  }
}

pub proof fn one_more_is_tried(found: [Link], at: Int, least: F64, is_heavy: Bool) {
  require 0 <= at < found.size

  spec before = tried_before(found, at, least, is_heavy)

  claim identical(
    tried_before(found, at + 1, least, is_heavy),
    if (found[at].weight >= least) == is_heavy { before + [found[at]] } else { before },
  )
}
