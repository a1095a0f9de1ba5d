// Shows what the ranked forest says about a network's pieces. This file is only for proofs.
import ./forest { Split }
import ./links { Link }
import ./pieces
import ./ranking { RankedLink, forest_is_greedy, forest_spans, is_in_order, links_of }

// Each link of the forest removes a piece, and no other link does.
pub proof fn count_top_pieces(all: [RankedLink], top: Int, node_count: Size) {
  require forest_is_greedy(all), pieces.are_within(links_of(all), node_count), 0 <= top <= all.size

  claim pieces.count(links_of(all)[..top], node_count)
    == node_count - all[..top].count(ranked => ranked.is_in_forest)

  if top > 0 {
    count_top_pieces(all, top - 1, node_count)
    pieces.count_with_one_more(links_of(all)[..top], node_count)
  }
}

pub proof fn top_ranks_pass(all: [RankedLink], threshold: F64) {
  require is_in_order(all)

  spec top = all.count(ranked => ranked.passes(threshold))

  claim every at, ranked in all { ranked.passes(threshold) == (at < top) }
  claim identical(all.filter(ranked => ranked.passes(threshold)), all[..top])

  if all.size > 0 { top_ranks_pass(all[..all.size - 1], threshold) }
}

// No other way to join up the links that pass takes fewer links than the rest of the forest.
pub proof fn no_rival_is_smaller(
  all: [RankedLink],
  threshold: F64,
  rival: [Link],
  node_count: Size,
) {
  spec passing = links_of(all.filter(ranked => ranked.passes(threshold)))

  require is_in_order(all), forest_is_greedy(all)
  require pieces.are_within(links_of(all), node_count), pieces.are_within(rival, node_count)
  require every link in links_of(all) { pieces.connect_ends_of(passing + rival, link) }

  claim all.count(ranked => ranked.is_in_forest and not ranked.passes(threshold)) <= rival.size

  top = passing.size
  top_ranks_pass(all, threshold)
  count_top_pieces(all, top, node_count)
  count_top_pieces(all, all.size, node_count)
  prove identical((passing + rival)[..top], links_of(all)[..top])
  pieces.each_link_removes_one_at_most(passing + rival, top, node_count)
  pieces.leave_no_more_pieces(passing + rival, links_of(all), node_count)
}

pub proof fn count_kept_pieces(
  all: [RankedLink],
  threshold: F64,
  preserve: Bool,
  node_count: Size,
) {
  require is_in_order(all), forest_is_greedy(all), forest_spans(all)
  require pieces.are_within(links_of(all), node_count)

  spec kept = links_of(all.filter(ranked => ranked.is_kept(threshold, preserve)))

  claim pieces.count(kept, node_count)
    == node_count - all.count(ranked => ranked.is_kept(threshold, preserve) and ranked.is_in_forest)

  if preserve {
    // The kept links have the whole forest, so they leave the same pieces as all the links do.
    pieces.links_connect_their_ends(kept)
    pieces.links_connect_their_ends(links_of(all))
    prove every link in links_of(all) { pieces.connect_ends_of(kept, link) } by {
      split = Split { one_side: pieces.piece_of(kept, link.source, node_count) }
      prove every other in kept { not split.is_crossed_by(other) }
    }

    pieces.leave_no_more_pieces(kept, links_of(all), node_count)
    pieces.leave_no_more_pieces(links_of(all), kept, node_count)
    count_top_pieces(all, all.size, node_count)
  } else {
    top = all.count(ranked => ranked.passes(threshold))
    top_ranks_pass(all, threshold)
    prove identical(kept, links_of(all)[..top])
    count_top_pieces(all, top, node_count)
  }
}
