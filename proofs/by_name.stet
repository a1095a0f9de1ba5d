// Restates what's proved about numbered links in terms of survivors and their nodes' names.
part of backbone

internal spec data Side { names: List<Text> }

// However the nodes are split in two, if that parts these two then one of the edges crosses it.
internal spec fn are_connected(edges: [Survivor], first: Str, second: Str) -> Bool {
  every side: Side {
    if every edge in edges { side.names.has(edge.source) == side.names.has(edge.target) } {
      side.names.has(first) == side.names.has(second)
    }
  }
}

// Whether these are the same edges in the same order, by name and by number.
spec fn Network.spells(self, edges: [Survivor], numbered: [Link]) -> Bool {
  edges.size == numbered.size
    and pieces.are_within(numbered, @nodes.count())
    and every at, edge in edges {
      edge.source == @nodes.name(numbered[at].source)
        and edge.target == @nodes.name(numbered[at].target)
    }
}

internal proof fn spell_all(network: Network, all: [Survivor]) {
  require network.survivors(1.0) returns _, identical(network.survivors(1.0), all)

  claim network.spells(all, ranking.links_of(network.ranked))
  claim every at, edge in all {
    identical(edge, network.survivor(network.ranked[at], 1.0, 0.0))
  }

  filter_all(network.ranked, ranked => ranked.is_kept(1.0, 0.0, false))
}

proof fn spell_survivors(
  network: Network,
  threshold: Threshold,
  least: LeastWeight,
  preserve: Bool,
  kept: [Survivor],
) {
  require network.survivors_with_least_weight(threshold, least, preserve) returns _
  require identical(network.survivors_with_least_weight(threshold, least, preserve), kept)

  spec chosen =
    forest.grown(network.ranked, least).filter(ranked => ranked.is_kept(threshold, least, preserve))

  claim network.spells(kept, ranking.links_of(chosen))
}

// Each survivor has the ends and the weight of one of the network's links.
internal proof fn survivors_are_links(
  network: Network,
  threshold: Threshold,
  least: LeastWeight,
  preserve: Bool,
) {
  claim every kept in network.survivors_with_least_weight(threshold, least, preserve) {
    any ranked in network.ranked {
      kept.source == network.nodes.name(ranked.link.source)
        and kept.target == network.nodes.name(ranked.link.target)
        and identical(kept.weight, ranked.link.weight)
    }
  }
}

internal proof fn kept_links_survive(
  network: Network,
  threshold: Threshold,
  least: LeastWeight,
  preserve: Bool,
) {
  spec grown = forest.grown(network.ranked, least)

  claim if network.survivors_with_least_weight(threshold, least, preserve) returns survivors {
    every at, ranked in network.ranked {
      if grown[at].is_kept(threshold, least, preserve) {
        any kept in survivors { identical(kept, network.survivor(ranked, threshold, least)) }
      }
    }
  }
}

// Each survivor is one of the network's edges, with at most its mark changed.
internal proof fn survivors_are_edges(
  network: Network,
  threshold: Threshold,
  least: LeastWeight,
  preserve: Bool,
  kept: [Survivor],
  all: [Survivor],
) {
  require network.survivors_with_least_weight(threshold, least, preserve) returns _
  require identical(network.survivors_with_least_weight(threshold, least, preserve), kept)
  require network.survivors(1.0) returns _, identical(network.survivors(1.0), all)

  claim every survivor in kept {
    any edge in all {
      identical(survivor, Survivor { ..edge, is_connector: survivor.is_connector })
    }
  }

  spell_all(network, all)
  grown = forest.grown(network.ranked, least)
  chosen = grown.filter(ranked => ranked.is_kept(threshold, least, preserve))
  prove every ranked in chosen {
    any at in 0..all.size {
      identical(ranked, RankedLink { ..network.ranked[at], is_in_forest: ranked.is_in_forest })
    }
  }

  prove every at, survivor in kept {
    identical(survivor, network.survivor(chosen[at], threshold, least))
  }
}

internal proof fn kept_are_in_order(
  network: Network,
  threshold: Threshold,
  least: LeastWeight,
  preserve: Bool,
) {
  claim ranking.is_in_order(
    forest.grown(network.ranked, least).filter(ranked => ranked.is_kept(threshold, least, preserve))
  )

  spanning.growing_keeps_the_order(network.ranked, least)
}

internal proof fn kept_stay_kept(
  network: Network,
  tight: Threshold,
  loose: Threshold,
  least: LeastWeight,
  preserve: Bool,
) {
  require tight <= loose

  spec grown = forest.grown(network.ranked, least)

  claim every ranked in grown.filter(ranked => ranked.is_kept(tight, least, preserve)) {
    any other in grown.filter(other => other.is_kept(loose, least, preserve)) {
      identical(ranked, other)
    }
  }
}

proof fn connected_by_name(
  network: Network,
  edges: [Survivor],
  numbered: [Link],
  first: NodeId,
  second: NodeId,
) {
  spec nodes = network.nodes

  require network.spells(edges, numbered), first < nodes.count(), second < nodes.count()

  claim are_connected(edges, nodes.name(first), nodes.name(second))
    == (pieces.leader(numbered, first) == pieces.leader(numbered, second))

  if pieces.leader(numbered, first) == pieces.leader(numbered, second) {
    prove every side: Side {
      if every edge in edges { side.names.has(edge.source) == side.names.has(edge.target) } {
        side.names.has(nodes.name(first)) == side.names.has(nodes.name(second))
      }
    } by {
      pieces.uncrossed_split_keeps_pieces(numbered, nodes.ids_of(side.names), first)
      pieces.uncrossed_split_keeps_pieces(numbered, nodes.ids_of(side.names), second)
    }
  } else {
    // No edge leaves the first one's piece.
    piece = pieces.piece_of(numbered, first, nodes.count())
    side = Side { names: nodes.names_of(piece) }
    pieces.links_connect_their_ends(numbered)
    prove every at, edge in edges { side.names.has(edge.source) == side.names.has(edge.target) }
  }
}

internal spec fn has_no_repeat(edges: [Survivor], direction: Direction) -> Bool {
  every later in 0..edges.size {
    every earlier in 0..later { not have_same_ends(edges[earlier], edges[later], direction) }
  }
}

spec fn have_same_ends(a: Survivor, b: Survivor, direction: Direction) -> Bool {
  (a.source == b.source and a.target == b.target)
    or (direction is :undirected and a.source == b.target and a.target == b.source)
}

internal proof fn distinct_by_name(
  network: Network,
  direction: Direction,
  threshold: Threshold,
  least: LeastWeight,
  preserve: Bool,
) {
  require links.are_distinct(ranking.links_of(network.ranked), direction)

  claim if network.survivors_with_least_weight(threshold, least, preserve) returns kept {
    has_no_repeat(kept, direction)
  }

  grown = forest.grown(network.ranked, least)
  numbered = ranking.links_of(grown.filter(ranked => ranked.is_kept(threshold, least, preserve)))
  prove links.are_distinct(numbered, direction)
  if network.survivors_with_least_weight(threshold, least, preserve) returns kept {
    // No two nodes have the same name.
    prove every at, edge in kept {
      network.nodes.find(edge.source) == numbered[at].source
        and network.nodes.find(edge.target) == numbered[at].target
    }
  }
}

internal proof fn fewest_connectors(
  network: Network,
  threshold: Threshold,
  least: LeastWeight,
  passing: [Survivor],
  all: [Survivor],
  rival: [Survivor],
) {
  require network.survivors_with_least_weight(threshold, least) returns _,
    identical(network.survivors_with_least_weight(threshold, least), passing)
  require network.survivors(1.0) returns _, identical(network.survivors(1.0), all)
  require every edge in rival {
    any other in all { edge.source == other.source and edge.target == other.target }
  }

  require every edge in all { are_connected(passing + rival, edge.source, edge.target) }

  claim network.survivors_with_least_weight(threshold, least, true).count(edge => edge.is_connector)
    <= rival.size

  grown = forest.grown(network.ranked, least)
  spanning.growing_keeps_the_order(network.ranked, least)
  spell_all(network, all)
  spell_survivors(network, threshold, least, false, passing)
  filter_same(
    grown,
    ranked => ranked.is_kept(threshold, least, false),
    ranked => ranked.passes(threshold, least),
  )
  no_rival_by_name(network, grown, threshold, least, passing, all, rival)

  // The connectors are the forest's links that don't pass.
  prove grown
      .filter(ranked => ranked.is_kept(threshold, least, true))
      .count(ranked => not ranked.passes(threshold, least))
    == grown.count(ranked => ranked.is_in_forest and not ranked.passes(threshold, least))
}

proof fn no_rival_by_name(
  network: Network,
  grown: [RankedLink],
  threshold: F64,
  least: F64,
  passing: [Survivor],
  all: [Survivor],
  rival: [Survivor],
) {
  spec passing_links = ranking.links_of(grown.filter(ranked => ranked.passes(threshold, least)))

  require ranking.is_in_order(grown), forest.is_grown_for(grown, least)
  require network.spells(all, ranking.links_of(grown)), network.spells(passing, passing_links)
  require every edge in rival {
    any other in all { edge.source == other.source and edge.target == other.target }
  }

  require every edge in all { are_connected(passing + rival, edge.source, edge.target) }

  claim grown.count(ranked => ranked.is_in_forest and not ranked.passes(threshold, least))
    <= rival.size

  nodes = network.nodes
  rival_links = rival.map(edge => Link {
    source: nodes.find(edge.source) else 0,
    target: nodes.find(edge.target) else 0,
    weight: edge.weight,
  })

  prove every link in ranking.links_of(grown) {
    pieces.connect_ends_of(passing_links + rival_links, link)
  } by {
    connected_by_name(
      network,
      passing + rival,
      passing_links + rival_links,
      link.source,
      link.target,
    )
  }

  spanning.no_rival_is_smaller(grown, threshold, least, rival_links, nodes.count())
}

internal proof fn forest_joins_higher_pieces(network: Network, all: [Survivor]) {
  require network.survivors(1.0) returns _, identical(network.survivors(1.0), all)

  claim all.size == network.ranked.size
  claim every at, edge in all {
    network.ranked[at].is_in_forest == not are_connected(all[..at], edge.source, edge.target)
  } by {
    numbered = ranking.links_of(network.ranked)
    spanning.heavy_link_joins_higher_pieces(network.ranked, at, 0.0)
    connected_by_name(network, all[..at], numbered[..at], numbered[at].source, numbered[at].target)
  }
}

internal proof fn connectors_are_in_forest(
  network: Network,
  threshold: Threshold,
  all: [Survivor],
) {
  require network.survivors(1.0) returns _, identical(network.survivors(1.0), all)

  claim all.size == network.ranked.size
  claim every kept in network.survivors(threshold, true) {
    if kept.is_connector {
      any at, edge in all {
        network.ranked[at].is_in_forest and identical(kept, Survivor { ..edge, is_connector: true })
      }
    }
  }

  spell_all(network, all)
  if network.survivors(threshold, true) returns survivors {
    chosen = network.ranked.filter(ranked => ranked.is_kept(threshold, 0.0, true))
    prove every ranked in chosen {
      any at in 0..all.size { identical(ranked, network.ranked[at]) }
    }

    prove every at, kept in survivors {
      identical(kept, network.survivor(chosen[at], threshold, 0.0))
    }
  }
}

// Restates the claim that the forest spans the network, for a split that's given by names.
internal proof fn survivors_cross(
  network: Network,
  threshold: Threshold,
  least: LeastWeight,
  one_side: [Text],
) {
  claim if network.survivors_with_least_weight(threshold, least, true) returns survivors {
    if any ranked in network.ranked { network.crosses(ranked, one_side) } {
      any kept in survivors { one_side.has(kept.source) != one_side.has(kept.target) }
    }
  }

  grown = forest.grown(network.ranked, least)
  split = Split { one_side: network.nodes.ids_of(one_side) }
  spanning.forest_spans(grown, least, split)
  prove every ranked in grown {
    split.is_crossed_by(ranked.link) == network.crosses(ranked, one_side)
  }

  prove if any ranked in network.ranked { network.crosses(ranked, one_side) } {
    any ranked in grown { ranked.is_in_forest and network.crosses(ranked, one_side) }
  }
}

// If a given edge has weight and crosses a split, then a link does.
internal proof fn edges_cross(
  network: Network,
  edges: [Edge],
  direction: Direction,
  one_side: [Text],
) {
  require network.has_edges_of(edges, direction)

  claim every given in edges {
    if given.weight != 0.0 and one_side.has(given.source) != one_side.has(given.target) {
      any ranked in network.ranked { network.crosses(ranked, one_side) }
    }
  }
}

// If a group has members on both sides of a split, then a link crosses it.
internal proof fn pairs_cross(network: Network, memberships: [Membership], one_side: [Text]) {
  require network.has_pairs_of(memberships)

  claim every a in memberships {
    every b in memberships {
      if a.group == b.group and one_side.has(a.item) != one_side.has(b.item) {
        any ranked in network.ranked { network.crosses(ranked, one_side) }
      }
    }
  }
}

internal proof fn light_forest_joins_heavy_pieces(
  network: Network,
  least: LeastWeight,
  heavy: [Survivor],
) {
  require network.survivors_with_least_weight(1.0, least) returns _
  require identical(network.survivors_with_least_weight(1.0, least), heavy)

  spec nodes = network.nodes
  spec grown = forest.grown(network.ranked, least)

  claim every ranked in grown { max(ranked.link.source, ranked.link.target) < nodes.count() }
  claim every at, ranked in grown {
    if ranked.is_in_forest and not ranked.is_heavy(least) {
      not are_connected(heavy, nodes.name(ranked.link.source), nodes.name(ranked.link.target))
    }
  } by {
    numbered = ranking.links_of(grown.filter(other => other.is_heavy(least)))
    spanning.light_link_joins_heavy_pieces(grown, at, least)
    connected_by_name(network, heavy, numbered, ranked.link.source, ranked.link.target)
  }

  spell_survivors(network, 1.0, least, false, heavy)
}

spec fn Network.crosses(self, ranked: RankedLink, one_side: [Text]) -> Bool {
  @nodes.is_one_of(ranked.link.source, one_side) != @nodes.is_one_of(ranked.link.target, one_side)
}

// The number of the network's nodes that these edges reach.
internal spec fn Network.linked_count(self, edges: [Survivor]) -> Int {
  @nodes.all().count(name => any edge in edges { edge.source == name or edge.target == name })
}

// The number of pieces that these edges leave. Each is counted at the first of its nodes.
internal spec fn Network.piece_count(self, edges: [Survivor]) -> Int {
  range_list(0, @nodes.count()).count(at => is_first_of_piece(@nodes.all(), at, edges))
}

spec fn is_first_of_piece(all: [Text], at: Int, edges: [Survivor]) -> Bool {
  0 <= at < all.size and every earlier in all[..at] { not are_connected(edges, earlier, all[at]) }
}

proof fn pieces_by_name(network: Network, edges: [Survivor], numbered: [Link]) {
  require network.spells(edges, numbered)

  spec nodes = network.nodes

  claim network.piece_count(edges) == pieces.count(numbered, nodes.count())

  prove every at in 0..nodes.count() {
    is_first_of_piece(nodes.all(), at, edges) == (pieces.leader(numbered, at) == at)
  } by {
    prove every earlier in 0..at {
      are_connected(edges, nodes.all()[earlier], nodes.all()[at])
        == (pieces.leader(numbered, earlier) == pieces.leader(numbered, at))
    } by {
      connected_by_name(network, edges, numbered, u32(earlier), u32(at))
    }

    pieces.leader_leads_itself(numbered, at)
  }
}

internal proof fn step_is_a_heavy_edge(
  network: Network,
  least: LeastWeight,
  points: [CurvePoint],
  all: [Survivor],
) {
  require network.survivors(1.0) returns _, identical(network.survivors(1.0), all)
  require curve.steps_through(points, forest.grown(network.ranked, least), least)
  require points.last()?.threshold == 1.0

  claim every at in 1..points.size - 1 {
    any edge in all {
      edge.weight >= least and edge.adjusted_p_value == points[at].threshold
    }
  }

  spell_all(network, all)
  prove every at, ranked in forest.grown(network.ranked, least) {
    identical(all[at].weight, ranked.link.weight)
      and identical(all[at].adjusted_p_value, ranked.adjusted_p_value)
  }

  prove every at in 1..points.size - 1 { points[at].threshold < points[points.size - 1].threshold }
}

proof fn count_connectors(all: [RankedLink], threshold: F64, least: F64, preserve: Bool) {
  spec chosen = all.filter(ranked => ranked.is_kept(threshold, least, preserve))

  claim chosen.count(ranked => not ranked.passes(threshold, least))
    == chosen.size - all.count(ranked => ranked.passes(threshold, least))
}

// A point holds from its own threshold until more edges pass.
internal proof fn point_describes_survivors(
  network: Network,
  point: CurvePoint,
  threshold: Threshold,
  least: LeastWeight,
  preserve: Bool,
  kept: [Survivor],
) {
  require network.survivors_with_least_weight(threshold, least, preserve) returns _
  require identical(network.survivors_with_least_weight(threshold, least, preserve), kept)

  spec grown = forest.grown(network.ranked, least)

  require curve.describes(point, grown, network.nodes.count(), least, preserve)
  require every ranked in grown {
    ranked.passes(threshold, least) == ranked.passes(point.threshold, least)
  }

  claim point.edges == kept.size and point.connectors == kept.count(edge => edge.is_connector)
  claim point.nodes == network.linked_count(kept) and point.components == network.piece_count(kept)

  chosen = grown.filter(ranked => ranked.is_kept(threshold, least, preserve))
  count_connectors(grown, threshold, least, preserve)
  count_same(
    grown,
    ranked => ranked.passes(threshold, least),
    ranked => ranked.passes(point.threshold, least),
  )
  filter_same(
    grown,
    ranked => ranked.is_kept(threshold, least, preserve),
    ranked => ranked.is_kept(point.threshold, least, preserve),
  )
  prove kept.size == chosen.size
  prove kept.count(edge => edge.is_connector)
    == chosen.count(ranked => not ranked.passes(threshold, least))
  numbered = ranking.links_of(chosen)
  spell_survivors(network, threshold, least, preserve, kept)
  pieces_by_name(network, kept, numbered)
  spanning.growing_keeps_the_order(network.ranked, least)
  spanning.count_kept_pieces(grown, threshold, least, preserve, network.nodes.count())
  nodes_by_name(network, grown, point.threshold, least, preserve, kept)
}

proof fn nodes_by_name(
  network: Network,
  all: [RankedLink],
  threshold: F64,
  least: F64,
  preserve: Bool,
  kept: [Survivor],
) {
  spec chosen = all.filter(ranked => ranked.is_kept(threshold, least, preserve))

  require network.spells(kept, ranking.links_of(chosen))

  claim network.linked_count(kept) == range_list(0, network.nodes.count())
    .count(node => curve.keeps_node(all, node, threshold, least, preserve))

  prove every at, name in network.nodes.all() {
    curve.keeps_node(all, at, threshold, least, preserve)
      == any edge in kept { edge.source == name or edge.target == name }
  }
}

// The forest that scoring grew will do if no link is light, or if no connector is wanted.
proof fn forest_serves(network: Network, threshold: Threshold, least: LeastWeight, preserve: Bool) {
  require least == 0.0 or not preserve

  spec stored = network.ranked.filter(ranked => ranked.is_kept(threshold, least, preserve))
  spec chosen =
    forest.grown(network.ranked, least).filter(ranked => ranked.is_kept(threshold, least, preserve))

  claim stored.size == chosen.size
  claim every at, ranked in chosen {
    identical(ranked, RankedLink { ..stored[at], is_in_forest: ranked.is_in_forest })
  }

  claim stored.count(ranked => not ranked.passes(threshold, least))
    == chosen.count(ranked => not ranked.passes(threshold, least))

  if preserve {
    spanning.growing_again_changes_nothing(network.ranked, least)
  } else {
    spanning.forest_is_unused(forest.grown(network.ranked, least), network.ranked, threshold, least)
  }
}
