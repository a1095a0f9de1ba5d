// Settles everything about each link that doesn't depend on the threshold.
import graph { UnionFind }
import ./corrections { Correction, Family }
import ./forest { Split }
import ./links { Link, NodeId }
import ./pieces

pub data RankedLink {
  link: Link,
  p_value: F64,
  adjusted_p_value: F64,
  // Whether it joins two nodes that the links ranked above it leave apart. The links that pass a
  // threshold are always the top ranks, so the rest of the forest is the least that can join them.
  // A least weight needs a forest of its own, from `regrow_forest`.
  is_in_forest: Bool,
}

// Sorts links by their p-values, and corrects those. Links that tie keep their order.
pub fn rank(
  found: [Link],
  p_values: [F64],
  family: Family,
  correction: Correction,
) -> List<RankedLink> {
  require p_values.size == found.size

  // A NaN would pass no threshold, and so its edge would silently be lost.
  require every p_value in p_values { 0.0 <= p_value <= 1.0 }

  claim every ranked in result { 0.0 <= ranked.adjusted_p_value <= 1.0 }
  claim result.size == found.size and is_in_order(result) and forest_spans(result)
  claim forest_is_greedy(result)
  claim every ranked in result {
    any link in found { identical(ranked.link, link) }
  }

  claim every link in found {
    any ranked in result { identical(ranked.link, link) }
  }

  claim is_permutation(links_of(result), found)

  var tested = List.filled_by(found.size, at => (found[at], p_values[at]))
  tested.sort_by_int(((_, p_value)) => links.sort_key(p_value))
  adjusted = corrections.adjust(tested.map(((_, p_value)) => p_value), family, correction)
  marks = forest.mark(tested.map(((link, _)) => link))
  all = List.filled_by(tested.size, at => {
    (link, p_value) = tested[at]
    RankedLink { link, p_value, adjusted_p_value: adjusted[at], is_in_forest: marks[at] }
  })

  prove identical(links_of(all), tested.map(((link, _)) => link))
  all
}

// Returns the same links in the same order, with a forest that's grown from the heavy ones first.
// It's the same for every threshold, so tightening one can't bring in a new connector.
pub fn regrow_forest(all: [RankedLink], least_weight: F64) -> List<RankedLink> {
  claim identical(result, regrown(all, least_weight))

  var marked = copy all, components = UnionFind.new()
  grow(edit marked, edit components, least_weight, is_heavy: true)
  grow(edit marked, edit components, least_weight, is_heavy: false)
  marked
}

// Adds either the heavy links or the light ones to the forest, where their ends are still apart.
fn grow(edit all: [RankedLink], edit components: UnionFind, least_weight: F64, is_heavy: Bool) {
  spec given = old all
  spec found = links_of(given)

  proved require every node: NodeId {
    components.smallest_in_set(node)
      == pieces.leader(tried_before(links_of(all), 0, least_weight, is_heavy), node)
  }

  claim every node: NodeId {
    components.smallest_in_set(node)
      == pieces.leader(tried_before(found, found.size, least_weight, is_heavy), node)
  }

  claim every at, ranked in all {
    identical(
      ranked,
      if given[at].is_heavy(least_weight) == is_heavy {
        regrown(given, least_weight)[at]
      } else {
        given[at]
      },
    )
  }

  for at, edit ranked in all {
    invariant every node: NodeId {
      components.smallest_in_set(node)
        == pieces.leader(tried_before(found, at, least_weight, is_heavy), node)
    }

    invariant every other in 0..all.size {
      identical(
        all[other],
        if other < at and given[other].is_heavy(least_weight) == is_heavy {
          regrown(given, least_weight)[other]
        } else {
          given[other]
        },
      )
    }

    proof one_more_is_tried(found, at, least_weight, is_heavy)
    if ranked.is_heavy(least_weight) == is_heavy {
      ranked.is_in_forest = components.union(ranked.link.source, ranked.link.target)
    }
  }
}

pub fn RankedLink.is_heavy(self, least_weight: F64) -> Bool { @link.weight >= least_weight }

pub fn RankedLink.passes(self, threshold: F64, least_weight: F64) -> Bool {
  @adjusted_p_value <= threshold and @is_heavy(least_weight)
}

// Whether the link is kept even at thresholds that it doesn't pass.
pub fn RankedLink.is_protected(self, preserve_connectivity: Bool) -> Bool {
  preserve_connectivity and @is_in_forest
}

pub fn RankedLink.is_kept(
  self,
  threshold: F64,
  least_weight: F64,
  preserve_connectivity: Bool,
) -> Bool {
  @passes(threshold, least_weight) or @is_protected(preserve_connectivity)
}

pub spec fn RankedLink.touches(self, node: Int) -> Bool {
  @link.source == node or @link.target == node
}

// Whether the most surprising links come first, so that those which pass are always the top ranks.
pub spec fn is_in_order(all: [RankedLink]) -> Bool {
  every later in 0..all.size {
    every earlier in 0..later {
      all[earlier].p_value <= all[later].p_value
        and all[earlier].adjusted_p_value <= all[later].adjusted_p_value
    }
  }
}

// However the nodes are split in two, if any link crosses the split then one in the forest does.
pub spec fn forest_spans(all: [RankedLink]) -> Bool {
  every split: Split {
    if any ranked in all { split.is_crossed_by(ranked.link) } {
      any ranked in all { ranked.is_in_forest and split.is_crossed_by(ranked.link) }
    }
  }
}

pub spec fn links_of(all: [RankedLink]) -> [Link] { all.map(ranked => ranked.link) }

// Whether the forest has just the links whose ends are left apart by those ranked above them.
pub spec fn forest_is_greedy(all: [RankedLink]) -> Bool {
  every at, ranked in all {
    ranked.is_in_forest == not pieces.connect_ends_of(links_of(all)[..at], ranked.link)
  }
}

// The links that a forest has tried when it gets to this rank among the heavy or the light ones.
pub spec fn tried_before(found: [Link], at: Int, least_weight: F64, is_heavy: Bool) -> [Link] {
  if not (0 <= at <= found.size) { return [] }
  if is_heavy {
    return found[..at].filter(link => link.weight >= least_weight)
  }

  found.filter(link => link.weight >= least_weight)
    + found[..at].filter(link => not (link.weight >= least_weight))
}

pub proof fn one_more_is_tried(found: [Link], at: Int, least_weight: F64, is_heavy: Bool) {
  require 0 <= at < found.size

  spec before = tried_before(found, at, least_weight, is_heavy)

  claim identical(
    tried_before(found, at + 1, least_weight, is_heavy),
    if (found[at].weight >= least_weight) == is_heavy { before + [found[at]] } else { before },
  )
}

// The same links, with a forest of those whose ends are left apart by the ones tried before them.
pub spec fn regrown(all: [RankedLink], least_weight: F64) -> [RankedLink] {
  claim result.size == all.size and identical(links_of(result), links_of(all))

  regrown_top(all, links_of(all), least_weight)
}

spec fn regrown_top(top: [RankedLink], found: [Link], least_weight: F64) -> [RankedLink] {
  claim result.size == top.size
  claim every at, ranked in result {
    identical(ranked, RankedLink { ..top[at], is_in_forest: joins_anew(found, at, least_weight) })
  }

  last = top.last() else return []
  regrown_top(top[..top.size - 1], found, least_weight)
    + [RankedLink { ..last, is_in_forest: joins_anew(found, top.size - 1, least_weight) }]
}

pub spec fn joins_anew(found: [Link], at: Int, least_weight: F64) -> Bool {
  link = found.get(at) else return false
  not pieces.connect_ends_of(
    tried_before(found, at, least_weight, link.weight >= least_weight),
    link,
  )
}
