// Shows what the ranked forest says about a network's pieces. This file is only for proofs.
import ./links { Link }
import ./pieces
import ./ranking { RankedLink, forest_is_greedy, is_in_order, links_of }

// Each link of the forest removes a piece, and no other link does.
pub proof fn count_top_pieces(all: [RankedLink], top: Int, node_count: Size) {
  require forest_is_greedy(all), pieces.are_within(links_of(all), node_count), 0 <= top <= all.size

  claim pieces.count(links_of(all)[..top], node_count)
    == node_count - all[..top].count(ranked => ranked.is_in_forest)

  if top > 0 {
    count_top_pieces(all, top - 1, node_count)
    pieces.count_with_one_more(links_of(all)[..top], node_count)
  }
}

pub proof fn top_ranks_pass(all: [RankedLink], threshold: F64) {
  require is_in_order(all)

  spec top = all.count(ranked => ranked.passes(threshold))

  claim every at, ranked in all { ranked.passes(threshold) == (at < top) }
  claim identical(all.filter(ranked => ranked.passes(threshold)), all[..top])

  if all.size > 0 { top_ranks_pass(all[..all.size - 1], threshold) }
}

// No other way to join up the links that pass takes fewer links than the rest of the forest.
pub proof fn no_rival_is_smaller(
  all: [RankedLink],
  threshold: F64,
  rival: [Link],
  node_count: Size,
) {
  spec passing = links_of(all.filter(ranked => ranked.passes(threshold)))

  require is_in_order(all), forest_is_greedy(all)
  require pieces.are_within(links_of(all), node_count), pieces.are_within(rival, node_count)
  require every link in links_of(all) { pieces.connect_ends_of(passing + rival, link) }

  claim all.count(ranked => ranked.is_in_forest and not ranked.passes(threshold)) <= rival.size

  top = passing.size
  top_ranks_pass(all, threshold)
  count_top_pieces(all, top, node_count)
  count_top_pieces(all, all.size, node_count)
  prove identical((passing + rival)[..top], links_of(all)[..top])
  pieces.each_link_removes_one_at_most(passing + rival, top, node_count)
  pieces.leave_no_more_pieces(passing + rival, links_of(all), node_count)
  prove all.count(ranked => ranked.is_in_forest and not ranked.passes(threshold))
    == all[top..].count(ranked => ranked.is_in_forest)
}
