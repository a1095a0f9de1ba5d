// Shows what the forest says about a network's pieces. This file is only for proofs.
import ./forest { grown, is_grown_for, tried_before }
import ./links { Link }
import ./pieces
import ./ranking { RankedLink, is_in_order, links_of }

// A split of the nodes in two. Some links connect all that the rest do if they cross every split
// that the rest cross.
pub spec data Split { one_side: List<Int> }

pub spec fn Split.is_crossed_by(self, link: Link) -> Bool {
  @one_side.has(link.source) != @one_side.has(link.target)
}

pub proof fn growing_keeps_the_order(all: [RankedLink], least: F64) {
  require is_in_order(all)

  claim is_in_order(grown(all, least))
}

pub proof fn growing_again_changes_nothing(all: [RankedLink], least: F64) {
  require is_grown_for(all, least)

  claim identical(grown(all, least), all)
}

// If no link is light, the forest has just those whose ends the links ranked above them leave
// apart.
pub proof fn heavy_link_joins_higher_pieces(all: [RankedLink], at: Int, least: F64) {
  require is_grown_for(all, least),
    0 <= at < all.size,
    every ranked in all { ranked.is_heavy(least) }

  claim all[at].is_in_forest == not pieces.connect_ends_of(links_of(all)[..at], all[at].link)
}

// The heavy links leave apart the ends of a light one that's in the forest.
pub proof fn light_link_joins_heavy_pieces(all: [RankedLink], at: Int, least: F64) {
  require is_grown_for(all, least), 0 <= at < all.size
  require all[at].is_in_forest, not all[at].is_heavy(least)

  spec heavy = links_of(all.filter(ranked => ranked.is_heavy(least)))

  claim not pieces.connect_ends_of(heavy, all[at].link)

  tried = tried_before(links_of(all), at, least, false)
  pieces.links_connect_their_ends(tried)
  pieces.connect_as_much(tried, heavy, all[at].link.source)
  pieces.connect_as_much(tried, heavy, all[at].link.target)
}

proof fn tried_links_cross_no_more(
  all: [RankedLink],
  top: Int,
  least: F64,
  is_heavy: Bool,
  split: Split,
) {
  require is_grown_for(all, least), 0 <= top <= all.size
  require every ranked in all {
    not (ranked.is_in_forest and split.is_crossed_by(ranked.link))
  }

  claim every link in tried_before(links_of(all), top, least, is_heavy) {
    not split.is_crossed_by(link)
  }

  decreases top + if is_heavy { 0 } else { all.size + 1 }

  if top > 0 {
    tried_links_cross_no_more(all, top - 1, least, is_heavy, split)
    before = tried_before(links_of(all), top - 1, least, is_heavy)
    pieces.uncrossed_split_keeps_pieces(before, split.one_side, all[top - 1].link.source)
    pieces.uncrossed_split_keeps_pieces(before, split.one_side, all[top - 1].link.target)
  } else if not is_heavy {
    tried_links_cross_no_more(all, all.size, least, true, split)
  }
}

proof fn every_link_is_tried(found: [Link], least: F64) {
  claim is_permutation(tried_before(found, found.size, least, false), found)
}

// However the nodes are split in two, if any link crosses the split then one in the forest does.
pub proof fn forest_spans(all: [RankedLink], least: F64, split: Split) {
  require is_grown_for(all, least)

  claim if any ranked in all { split.is_crossed_by(ranked.link) } {
    any ranked in all { ranked.is_in_forest and split.is_crossed_by(ranked.link) }
  }

  if every ranked in all {
    not (ranked.is_in_forest and split.is_crossed_by(ranked.link))
  } {
    // No link that's tried can cross it either, and in the end they're all tried.
    tried_links_cross_no_more(all, all.size, least, false, split)
    every_link_is_tried(links_of(all), least)
  }
}

// Each link of the forest removes a piece when it's tried, and no other link does.
proof fn count_tried_pieces(
  all: [RankedLink],
  top: Int,
  least: F64,
  is_heavy: Bool,
  node_count: Size,
) {
  require is_grown_for(all, least), 0 <= top <= all.size
  require pieces.are_within(links_of(all), node_count)

  spec found = links_of(all)

  claim pieces.count(tried_before(found, top, least, is_heavy), node_count)
    == pieces.count(tried_before(found, 0, least, is_heavy), node_count)
      - all[..top].count(ranked => ranked.is_heavy(least) == is_heavy and ranked.is_in_forest)

  if top > 0 {
    count_tried_pieces(all, top - 1, least, is_heavy, node_count)
    forest.one_more_is_tried(found, top - 1, least, is_heavy)
    if all[top - 1].is_heavy(least) == is_heavy {
      pieces.count_with_one_more(tried_before(found, top, least, is_heavy), node_count)
    }
  }
}

// The links that pass are the first that the forest tries.
proof fn count_passing_pieces(all: [RankedLink], threshold: F64, least: F64, node_count: Size) {
  require is_in_order(all), is_grown_for(all, least), pieces.are_within(links_of(all), node_count)

  spec passing = all.filter(ranked => ranked.passes(threshold, least))

  claim pieces.count(links_of(passing), node_count)
    == node_count - all.count(ranked => ranked.passes(threshold, least) and ranked.is_in_forest)

  top = all.find_where(ranked => not (ranked.adjusted_p_value <= threshold)) else all.size
  top_ranks_pass(all, top, all.size, threshold, least)
  count_tried_pieces(all, top, least, true, node_count)
  prove tried_before(links_of(all), 0, least, true).is_empty()
  prove pieces.count(tried_before(links_of(all), 0, least, true), node_count) == node_count
}

proof fn top_ranks_pass(all: [RankedLink], top: Int, end: Int, threshold: F64, least: F64) {
  require 0 <= top <= all.size, 0 <= end <= all.size
  require every at, ranked in all { (ranked.adjusted_p_value <= threshold) == (at < top) }

  claim identical(
    links_of(all[..end].filter(ranked => ranked.passes(threshold, least))),
    tried_before(links_of(all), min(top, end), least, true),
  )
  claim all[..end].count(ranked => ranked.passes(threshold, least) and ranked.is_in_forest)
    == all[..min(top, end)].count(ranked => ranked.is_heavy(least) and ranked.is_in_forest)

  if end > 0 { top_ranks_pass(all, top, end - 1, threshold, least) }
}

proof fn count_all_pieces(all: [RankedLink], least: F64, node_count: Size) {
  require is_grown_for(all, least), pieces.are_within(links_of(all), node_count)

  claim pieces.count(links_of(all), node_count)
    == node_count - all.count(ranked => ranked.is_in_forest)

  tried = tried_before(links_of(all), all.size, least, false)
  every_link_is_tried(links_of(all), least)
  count_tried_pieces(all, all.size, least, true, node_count)
  count_tried_pieces(all, all.size, least, false, node_count)
  prove pieces.count(tried_before(links_of(all), 0, least, true), node_count) == node_count
  prove identical(
    tried_before(links_of(all), 0, least, false),
    tried_before(links_of(all), all.size, least, true),
  )
  prove pieces.count(tried, node_count) == node_count - all.count(ranked => ranked.is_in_forest)
  pieces.links_connect_their_ends(links_of(all))
  pieces.links_connect_their_ends(tried)
  pieces.leave_no_more_pieces(tried, links_of(all), node_count)
  pieces.leave_no_more_pieces(links_of(all), tried, node_count)
}

// No other way to join up the links that pass takes fewer links than the rest of the forest.
pub proof fn no_rival_is_smaller(
  all: [RankedLink],
  threshold: F64,
  least: F64,
  rival: [Link],
  node_count: Size,
) {
  spec passing = links_of(all.filter(ranked => ranked.passes(threshold, least)))

  require is_in_order(all), is_grown_for(all, least)
  require pieces.are_within(links_of(all), node_count), pieces.are_within(rival, node_count)
  require every link in links_of(all) { pieces.connect_ends_of(passing + rival, link) }

  claim all.count(ranked => ranked.is_in_forest and not ranked.passes(threshold, least))
    <= rival.size

  count_passing_pieces(all, threshold, least, node_count)
  count_all_pieces(all, least, node_count)
  pieces.each_link_removes_one_at_most(passing + rival, passing.size, node_count)
  pieces.leave_no_more_pieces(passing + rival, links_of(all), node_count)
}

pub proof fn count_kept_pieces(
  all: [RankedLink],
  threshold: F64,
  least: F64,
  preserve: Bool,
  node_count: Size,
) {
  require is_in_order(all), is_grown_for(all, least), pieces.are_within(links_of(all), node_count)

  spec kept = links_of(all.filter(ranked => ranked.is_kept(threshold, least, preserve)))

  claim pieces.count(kept, node_count)
    == node_count
      - all.count(ranked => ranked.is_kept(threshold, least, preserve) and ranked.is_in_forest)

  if preserve {
    // The kept links have the whole forest, so they leave the same pieces as all the links do.
    pieces.links_connect_their_ends(kept)
    pieces.links_connect_their_ends(links_of(all))
    prove every link in links_of(all) { pieces.connect_ends_of(kept, link) } by {
      split = Split { one_side: pieces.piece_of(kept, link.source, node_count) }
      forest_spans(all, least, split)
    }

    pieces.leave_no_more_pieces(kept, links_of(all), node_count)
    pieces.leave_no_more_pieces(links_of(all), kept, node_count)
    count_all_pieces(all, least, node_count)
  } else {
    count_passing_pieces(all, threshold, least, node_count)
  }
}

// Unless connectivity is preserved, the forest makes no difference to what's made of the links
// kept.
pub proof fn forest_is_unused(all: [RankedLink], other: [RankedLink], threshold: F64, least: F64) {
  require all.size == other.size
  require every at, ranked in all {
    identical(ranked, RankedLink { ..other[at], is_in_forest: ranked.is_in_forest })
  }

  spec kept = all.filter(ranked => ranked.is_kept(threshold, least, false))
  spec others = other.filter(ranked => ranked.is_kept(threshold, least, false))

  claim kept.size == others.size
  claim every at, ranked in kept {
    identical(ranked, RankedLink { ..others[at], is_in_forest: ranked.is_in_forest })
  }

  if all.size > 0 {
    forest_is_unused(all[..all.size - 1], other[..all.size - 1], threshold, least)
  }
}
