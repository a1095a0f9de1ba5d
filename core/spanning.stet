// Shows what the ranked forest says about a network's pieces. This file is only for proofs.
import ./forest { Split }
import ./links { Link }
import ./pieces
import ./ranking { RankedLink, forest_is_greedy, forest_spans, is_in_order, links_of, regrown }

// Each link of the forest removes a piece, and no other link does.
pub proof fn count_top_pieces(all: [RankedLink], top: Int, node_count: Size) {
  require forest_is_greedy(all), pieces.are_within(links_of(all), node_count), 0 <= top <= all.size

  claim pieces.count(links_of(all)[..top], node_count)
    == node_count - all[..top].count(ranked => ranked.is_in_forest)

  if top > 0 {
    count_top_pieces(all, top - 1, node_count)
    pieces.count_with_one_more(links_of(all)[..top], node_count)
  }
}

// Whether the forest is the one that's grown for this least weight.
pub spec fn is_grown_for(all: [RankedLink], least: F64) -> Bool {
  every at, ranked in all {
    ranked.is_in_forest == ranking.joins_anew(links_of(all), at, least)
  }
}

pub proof fn regrown_is_grown(all: [RankedLink], least: F64) {
  require is_in_order(all)

  claim is_in_order(regrown(all, least)) and is_grown_for(regrown(all, least), least)
}

// If no link is light, the forest grows again just as it was.
pub proof fn regrown_is_unchanged(all: [RankedLink], least: F64) {
  require forest_is_greedy(all), every ranked in all { ranked.is_heavy(least) }

  claim identical(regrown(all, least), all)

  prove every at in 0..all.size {
    identical(ranking.tried_before(links_of(all), at, least, true), links_of(all)[..at])
  }
}

// The links in the order in which the forest tries them, as far as this rank.
spec fn in_turn(all: [RankedLink], at: Int, least: F64, is_heavy: Bool) -> [RankedLink] {
  if not (0 <= at <= all.size) { return [] }
  if is_heavy { return all[..at].filter(ranked => ranked.is_heavy(least)) }
  all.filter(ranked => ranked.is_heavy(least))
    + all[..at].filter(ranked => not ranked.is_heavy(least))
}

spec fn heavy_first(all: [RankedLink], least: F64) -> [RankedLink] {
  all.filter(ranked => ranked.is_heavy(least)) + all.filter(ranked => not ranked.is_heavy(least))
}

proof fn greedy_in_turn(all: [RankedLink], at: Int, least: F64, is_heavy: Bool) {
  require is_grown_for(all, least), 0 <= at <= all.size

  spec tried = in_turn(all, at, least, is_heavy)

  claim forest_is_greedy(tried)
  claim identical(links_of(tried), ranking.tried_before(links_of(all), at, least, is_heavy))

  decreases at + if is_heavy { 0 } else { all.size + 1 }

  if at > 0 {
    before = in_turn(all, at - 1, least, is_heavy)
    greedy_in_turn(all, at - 1, least, is_heavy)
    if all[at - 1].is_heavy(least) == is_heavy { prove identical(tried, before + [all[at - 1]]) }
  } else if not is_heavy {
    greedy_in_turn(all, all.size, least, true)
  }
}

proof fn heavy_first_is_greedy(all: [RankedLink], least: F64) {
  require is_grown_for(all, least)

  claim forest_is_greedy(heavy_first(all, least)) and is_permutation(heavy_first(all, least), all)

  greedy_in_turn(all, all.size, least, false)
}

// The heavy links leave apart the ends of a light one that's in the forest.
pub proof fn light_link_joins_heavy_pieces(all: [RankedLink], at: Int, least: F64) {
  require is_grown_for(all, least), 0 <= at < all.size
  require all[at].is_in_forest, not all[at].is_heavy(least)

  spec heavy = links_of(all.filter(ranked => ranked.is_heavy(least)))

  claim not pieces.connect_ends_of(heavy, all[at].link)

  tried = ranking.tried_before(links_of(all), at, least, false)
  pieces.links_connect_their_ends(tried)
  pieces.connect_as_much(tried, heavy, all[at].link.source)
  pieces.connect_as_much(tried, heavy, all[at].link.target)
}

proof fn greedy_forest_crosses(all: [RankedLink], top: Int, split: Split) {
  require forest_is_greedy(all), 0 <= top <= all.size
  require every ranked in all {
    not (ranked.is_in_forest and split.is_crossed_by(ranked.link))
  }

  claim every link in links_of(all)[..top] { not split.is_crossed_by(link) }

  if top > 0 {
    greedy_forest_crosses(all, top - 1, split)
    before = links_of(all)[..top - 1]
    pieces.uncrossed_split_keeps_pieces(before, split.one_side, all[top - 1].link.source)
    pieces.uncrossed_split_keeps_pieces(before, split.one_side, all[top - 1].link.target)
  }
}

pub proof fn grown_forest_spans(all: [RankedLink], least: F64) {
  require is_grown_for(all, least)

  claim forest_spans(all)

  tried = heavy_first(all, least)
  heavy_first_is_greedy(all, least)
  prove every split: Split {
    if every ranked in all {
      not (ranked.is_in_forest and split.is_crossed_by(ranked.link))
    } {
      every ranked in all { not split.is_crossed_by(ranked.link) }
    }
  } by {
    greedy_forest_crosses(tried, tried.size, split)
  }
}

// The links that pass are the first that the forest tries.
proof fn top_ranks_pass(all: [RankedLink], threshold: F64, least: F64) {
  require is_in_order(all)

  spec passing = all.filter(ranked => ranked.passes(threshold, least))
  spec heavy = all.filter(ranked => ranked.is_heavy(least))

  claim passing.size <= heavy.size and identical(passing, heavy[..passing.size])

  if all.last() is some(last) {
    before = all[..all.size - 1]
    top_ranks_pass(before, threshold, least)
  }
}

proof fn count_passing_pieces(all: [RankedLink], threshold: F64, least: F64, node_count: Size) {
  require is_in_order(all), is_grown_for(all, least), pieces.are_within(links_of(all), node_count)

  spec passing = all.filter(ranked => ranked.passes(threshold, least))

  claim pieces.count(links_of(passing), node_count)
    == node_count - all.count(ranked => ranked.passes(threshold, least) and ranked.is_in_forest)

  tried = heavy_first(all, least)
  heavy_first_is_greedy(all, least)
  top_ranks_pass(all, threshold, least)
  prove identical(passing, tried[..passing.size])
  prove identical(links_of(passing), links_of(tried)[..passing.size])
  count_top_pieces(tried, passing.size, node_count)
}

proof fn count_all_pieces(all: [RankedLink], least: F64, node_count: Size) {
  require is_grown_for(all, least), pieces.are_within(links_of(all), node_count)

  claim pieces.count(links_of(all), node_count)
    == node_count - all.count(ranked => ranked.is_in_forest)

  tried = heavy_first(all, least)
  heavy_first_is_greedy(all, least)
  count_top_pieces(tried, tried.size, node_count)
  permutation_map(tried, all, ranked => ranked.link)
  pieces.links_connect_their_ends(links_of(all))
  pieces.links_connect_their_ends(links_of(tried))
  pieces.leave_no_more_pieces(links_of(tried), links_of(all), node_count)
  pieces.leave_no_more_pieces(links_of(all), links_of(tried), node_count)
}

// No other way to join up the links that pass takes fewer links than the rest of the forest.
pub proof fn no_rival_is_smaller(
  all: [RankedLink],
  threshold: F64,
  least: F64,
  rival: [Link],
  node_count: Size,
) {
  spec passing = links_of(all.filter(ranked => ranked.passes(threshold, least)))

  require is_in_order(all), is_grown_for(all, least)
  require pieces.are_within(links_of(all), node_count), pieces.are_within(rival, node_count)
  require every link in links_of(all) { pieces.connect_ends_of(passing + rival, link) }

  claim all.count(ranked => ranked.is_in_forest and not ranked.passes(threshold, least))
    <= rival.size

  count_passing_pieces(all, threshold, least, node_count)
  count_all_pieces(all, least, node_count)
  pieces.each_link_removes_one_at_most(passing + rival, passing.size, node_count)
  pieces.leave_no_more_pieces(passing + rival, links_of(all), node_count)
}

pub proof fn count_kept_pieces(
  all: [RankedLink],
  threshold: F64,
  least: F64,
  preserve: Bool,
  node_count: Size,
) {
  require is_in_order(all), is_grown_for(all, least), pieces.are_within(links_of(all), node_count)

  spec kept = links_of(all.filter(ranked => ranked.is_kept(threshold, least, preserve)))

  claim pieces.count(kept, node_count)
    == node_count
      - all.count(ranked => ranked.is_kept(threshold, least, preserve) and ranked.is_in_forest)

  if preserve {
    // The kept links have the whole forest, so they leave the same pieces as all the links do.
    grown_forest_spans(all, least)
    pieces.links_connect_their_ends(kept)
    pieces.links_connect_their_ends(links_of(all))
    prove every link in links_of(all) { pieces.connect_ends_of(kept, link) } by {
      split = Split { one_side: pieces.piece_of(kept, link.source, node_count) }
      prove every other in kept { not split.is_crossed_by(other) }
    }

    pieces.leave_no_more_pieces(kept, links_of(all), node_count)
    pieces.leave_no_more_pieces(links_of(all), kept, node_count)
    count_all_pieces(all, least, node_count)
  } else {
    count_passing_pieces(all, threshold, least, node_count)
  }
}

// Unless connectivity is preserved, the forest makes no difference to what's made of the links
// kept.
pub proof fn forest_is_unused(all: [RankedLink], other: [RankedLink], threshold: F64, least: F64) {
  require all.size == other.size
  require every at, ranked in all {
    identical(ranked, RankedLink { ..other[at], is_in_forest: ranked.is_in_forest })
  }

  spec kept = all.filter(ranked => ranked.is_kept(threshold, least, false))
  spec others = other.filter(ranked => ranked.is_kept(threshold, least, false))

  claim kept.size == others.size
  claim every at, ranked in kept {
    identical(ranked, RankedLink { ..others[at], is_in_forest: ranked.is_in_forest })
  }

  if all.size > 0 {
    forest_is_unused(all[..all.size - 1], other[..all.size - 1], threshold, least)
  }
}
