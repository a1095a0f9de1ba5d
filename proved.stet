// The package's promises, stated about the calls that a user makes. Users can't import this file.
import ./backbone {
  Correction, Direction, Edge, LeastWeight, Membership, Network, Strata, Survivor, Threshold,
}
import ./core/roster

// The same edge with the same weight and scores, which may be a connector in only one of the two.
spec fn is_same_edge(a: Survivor, b: Survivor) -> Bool {
  a.source == b.source
    and a.target == b.target
    and identical(a.weight, b.weight)
    and identical(a.p_value, b.p_value)
    and identical(a.adjusted_p_value, b.adjusted_p_value)
    and identical(a.expected_shared, b.expected_shared)
}

spec fn is_as_given(kept: Survivor, given: Edge) -> Bool {
  kept.source == given.source
    and kept.target == given.target
    and identical(kept.weight, given.weight)
}

spec fn joins(edge: Survivor, first: Str, second: Str) -> Bool {
  (edge.source == first and edge.target == second)
    or (edge.source == second and edge.target == first)
}

pub proof fn tightening_adds_no_edge(
  network: Network,
  tight: Threshold,
  loose: Threshold,
  preserve: Bool,
) {
  require tight <= loose

  claim if network.survivors(loose, preserve) returns looser {
    every kept in network.survivors(tight, preserve) {
      any other in looser { is_same_edge(kept, other) }
    }
  }
}

pub proof fn connectors_are_marked(network: Network, threshold: Threshold, preserve: Bool) {
  claim every kept in network.survivors(threshold, preserve) {
    if kept.adjusted_p_value <= threshold {
      not kept.is_connector
    } else {
      kept.is_connector and preserve
    }
  }
}

// This and the next two are why other claims can take `survivors(1.0)` for the whole network.
pub proof fn loosest_threshold_keeps_all(network: Network, preserve: Bool) {
  claim network.survivors(1.0, preserve).size == network.edge_count()
}

pub proof fn no_edge_is_lost(edges: [Edge], correction: Correction, direction: Direction) {
  claim if Network.from_edges(edges, correction, direction) returns network {
    if network.survivors(1.0) returns all {
      every given in edges {
        given.weight == 0.0 or any kept in all { is_as_given(kept, given) }
      }
    }
  }
}

pub proof fn no_pair_is_lost(memberships: [Membership], correction: Correction) {
  claim if Network.from_memberships(memberships, correction) returns network {
    if network.survivors(1.0) returns all {
      every a in memberships {
        every b in memberships {
          if a.group == b.group and a.item != b.item {
            any kept in all { joins(kept, a.item, b.item) }
          }
        }
      }
    }
  }
}

pub proof fn no_pair_is_invented(
  memberships: [Membership],
  correction: Correction,
  threshold: Threshold,
  preserve: Bool,
) {
  claim if Network.from_memberships(memberships, correction) returns network {
    every kept in network.survivors(threshold, preserve) {
      kept.source != kept.target and roster.share_a_group(memberships, kept.source, kept.target)
    }
  }
}

pub proof fn no_edge_comes_twice(
  edges: [Edge],
  correction: Correction,
  direction: Direction,
  threshold: Threshold,
  preserve: Bool,
) {
  claim if Network.from_edges(edges, correction, direction) returns network {
    if network.survivors(threshold, preserve) returns kept {
      backbone.has_no_repeat(kept, direction)
    }
  }

  if Network.from_edges(edges, correction, direction) returns network {
    backbone.distinct_by_name(network, direction, threshold, 0.0, preserve)
  }
}

pub proof fn no_pair_comes_twice(
  memberships: [Membership],
  correction: Correction,
  threshold: Threshold,
  preserve: Bool,
) {
  claim if Network.from_memberships(memberships, correction) returns network {
    if network.survivors(threshold, preserve) returns kept {
      backbone.has_no_repeat(kept, :undirected)
    }
  }

  if Network.from_memberships(memberships, correction) returns network {
    backbone.distinct_by_name(network, :undirected, threshold, 0.0, preserve)
  }
}

// Whatever the strata, the pairs are those that share a group, each once and with its exact count.
pub proof fn strata_keep_the_pairs(
  memberships: [Membership],
  strata: Strata,
  correction: Correction,
  threshold: Threshold,
  preserve: Bool,
) {
  claim if Network.from_stratified_memberships(memberships, strata, correction) returns network {
    if network.survivors(1.0) returns all {
      every a in memberships {
        every b in memberships {
          if a.group == b.group and a.item != b.item {
            any kept in all { joins(kept, a.item, b.item) }
          }
        }
      }
    }
  }

  claim if Network.from_stratified_memberships(memberships, strata, correction) returns network {
    every kept in network.survivors(threshold, preserve) {
      kept.source != kept.target
        and roster.share_a_group(memberships, kept.source, kept.target)
        and roster.is_shared_count(kept.weight, memberships, kept.source, kept.target)
    }
  }

  claim if Network.from_stratified_memberships(memberships, strata, correction) returns network {
    if network.survivors(threshold, preserve) returns kept {
      backbone.has_no_repeat(kept, :undirected)
    }
  }

  if Network.from_stratified_memberships(memberships, strata, correction) returns network {
    backbone.distinct_by_name(network, :undirected, threshold, 0.0, preserve)
  }
}

pub proof fn passing_edges_survive(network: Network, threshold: Threshold, preserve: Bool) {
  claim if network.survivors(threshold, preserve) returns survivors {
    every edge in network.survivors(1.0) {
      if edge.adjusted_p_value <= threshold {
        any kept in survivors { is_same_edge(edge, kept) }
      }
    }
  }
}

pub proof fn most_surprising_come_first(network: Network, threshold: Threshold, preserve: Bool) {
  claim if network.survivors(threshold, preserve) returns kept {
    every later in 0..kept.size {
      every earlier in 0..later {
        kept[earlier].p_value <= kept[later].p_value
          and kept[earlier].adjusted_p_value <= kept[later].adjusted_p_value
      }
    }
  }
}

pub proof fn weights_are_exact(
  edges: [Edge],
  correction: Correction,
  direction: Direction,
  threshold: Threshold,
  preserve: Bool,
) {
  claim if Network.from_edges(edges, correction, direction) returns network {
    every kept in network.survivors(threshold, preserve) {
      any given in edges { is_as_given(kept, given) }
    }
  }
}

pub proof fn counts_are_exact(
  memberships: [Membership],
  correction: Correction,
  threshold: Threshold,
  preserve: Bool,
) {
  claim if Network.from_memberships(memberships, correction) returns network {
    every kept in network.survivors(threshold, preserve) {
      roster.is_shared_count(kept.weight, memberships, kept.source, kept.target)
    }
  }
}

// However the nodes are split in two, if any edge crosses the split then a survivor does.
pub proof fn connectivity_is_preserved(network: Network, threshold: Threshold, one_side: [Text]) {
  claim if network.survivors(threshold, preserve_connectivity: true) returns survivors {
    every edge in network.survivors(1.0) {
      if crosses(edge, one_side) {
        any kept in survivors { crosses(kept, one_side) }
      }
    }
  }

  backbone.forest_crosses(network, one_side)
}

pub proof fn given_edges_stay_connected(
  edges: [Edge],
  correction: Correction,
  direction: Direction,
  threshold: Threshold,
  one_side: [Text],
) {
  claim if Network.from_edges(edges, correction, direction) returns network {
    if network.survivors(threshold, preserve_connectivity: true) returns survivors {
      every given in edges {
        if given.weight != 0.0 and one_side.has(given.source) != one_side.has(given.target) {
          any kept in survivors { crosses(kept, one_side) }
        }
      }
    }
  }

  if Network.from_edges(edges, correction, direction) returns network {
    backbone.forest_crosses(network, one_side)
  }
}

pub proof fn members_stay_connected(
  memberships: [Membership],
  correction: Correction,
  threshold: Threshold,
  one_side: [Text],
) {
  claim if Network.from_memberships(memberships, correction) returns network {
    if network.survivors(threshold, preserve_connectivity: true) returns survivors {
      every a in memberships {
        every b in memberships {
          if a.group == b.group and one_side.has(a.item) != one_side.has(b.item) {
            any kept in survivors { crosses(kept, one_side) }
          }
        }
      }
    }
  }

  if Network.from_memberships(memberships, correction) returns network {
    backbone.forest_crosses(network, one_side)
  }
}

pub proof fn stratified_members_stay_connected(
  memberships: [Membership],
  strata: Strata,
  correction: Correction,
  threshold: Threshold,
  one_side: [Text],
) {
  claim if Network.from_stratified_memberships(memberships, strata, correction) returns network {
    if network.survivors(threshold, preserve_connectivity: true) returns survivors {
      every a in memberships {
        every b in memberships {
          if a.group == b.group and one_side.has(a.item) != one_side.has(b.item) {
            any kept in survivors { crosses(kept, one_side) }
          }
        }
      }
    }
  }

  if Network.from_stratified_memberships(memberships, strata, correction) returns network {
    strata_keep_the_pairs(memberships, strata, correction, threshold, true)
    connectivity_is_preserved(network, threshold, one_side)
  }
}

spec fn crosses(edge: Survivor, one_side: [Text]) -> Bool {
  one_side.has(edge.source) != one_side.has(edge.target)
}

// Take any of the network's edges that would also join up those that pass. There are at least as
// many of them as there are connectors.
pub proof fn connectors_are_fewest(network: Network, threshold: Threshold, rival: [Survivor]) {
  require network.survivors(threshold) returns _, network.survivors(1.0) returns _

  spec passing = network.survivors(threshold)
  spec all = network.survivors(1.0)

  require every edge in rival {
    any other in all { is_same_edge(edge, other) }
  }

  require every edge in all {
    backbone.are_connected(passing + rival, edge.source, edge.target)
  }

  claim network.survivors(threshold, true).count(kept => kept.is_connector) <= rival.size

  backbone.fewest_connectors(network, threshold, 0.0, passing, all, rival)
}

// An edge is a connector only if all the edges that rank above it couldn't have done its job.
pub proof fn connectors_are_most_surprising(network: Network, threshold: Threshold) {
  claim if network.survivors(1.0) returns all {
    every kept in network.survivors(threshold, preserve_connectivity: true) {
      if kept.is_connector {
        any at, edge in all {
          is_same_edge(kept, edge)
            and not backbone.are_connected(all[..at], edge.source, edge.target)
        }
      }
    }
  }

  if network.survivors(1.0) returns all {
    backbone.forest_is_greedy(network, all)
    backbone.connectors_are_in_forest(network, threshold, all)
  }
}

// The curve runs from 0 up to 1, and has a point between them only where more edges pass.
pub proof fn curve_covers_every_threshold(network: Network, preserve: Bool) {
  claim if network.curve(preserve) returns curve {
    curve.first()?.threshold == 0.0
      and curve.last()?.threshold == 1.0
      and every at in 1..curve.size { curve[at - 1].threshold < curve[at].threshold }
  }

  claim if network.curve(preserve) returns curve and network.survivors(1.0) returns all {
    every at in 1..curve.size - 1 {
      any edge in all { edge.adjusted_p_value == curve[at].threshold }
    }
  }

  if network.curve(preserve) returns curve and network.survivors(1.0) returns all {
    backbone.step_is_a_heavy_edge(network, 0.0, curve, all)
  }
}

// Whatever the threshold, the last point that isn't above it counts what really survives.
pub proof fn curve_counts_the_survivors(network: Network, threshold: Threshold, preserve: Bool) {
  require network.curve(preserve) returns _, network.survivors(threshold, preserve) returns _

  spec curve = network.curve(preserve)
  spec kept = network.survivors(threshold, preserve)

  claim curve.find_last_where(point => point.threshold <= threshold) is some(at)
    and curve[at].edges == kept.size
    and curve[at].connectors == kept.count(edge => edge.is_connector)
    and curve[at].nodes == network.linked_count(kept)
    and curve[at].components == network.piece_count(kept)

  if curve.find_last_where(point => point.threshold <= threshold) is some(at) {
    backbone.point_describes_survivors(network, curve[at], threshold, 0.0, preserve, kept)
  }
}

// The rest of this file is about a least weight.

spec fn passes(edge: Survivor, threshold: F64, least: F64) -> Bool {
  edge.adjusted_p_value <= threshold and edge.weight >= least
}

pub proof fn least_weight_changes_no_edge(
  network: Network,
  threshold: Threshold,
  least: LeastWeight,
  preserve: Bool,
) {
  claim if network.survivors(1.0) returns all {
    every kept in network.survivors_with_least_weight(threshold, least, preserve) {
      any edge in all { is_same_edge(kept, edge) }
    }
  }

  if network.survivors(1.0) returns all
      and network.survivors_with_least_weight(threshold, least, preserve) returns kept {
    backbone.survivors_are_edges(network, threshold, least, preserve, kept, all)
  }
}

pub proof fn least_weight_of_zero_is_none(network: Network, threshold: Threshold, preserve: Bool) {
  claim identical(
    network.survivors_with_least_weight(threshold, 0.0, preserve),
    network.survivors(threshold, preserve),
  )
  claim identical(network.curve_with_least_weight(0.0, preserve), network.curve(preserve))
}

// Every edge that passes both tests survives, and any other survivor is a connector that I asked
// for.
pub proof fn just_heavy_edges_pass(
  network: Network,
  threshold: Threshold,
  least: LeastWeight,
  preserve: Bool,
) {
  claim if network.survivors_with_least_weight(threshold, least, preserve) returns survivors {
    every edge in network.survivors(1.0) {
      if passes(edge, threshold, least) {
        any kept in survivors { is_same_edge(edge, kept) }
      }
    }
  }

  claim every kept in network.survivors_with_least_weight(threshold, least, preserve) {
    if passes(kept, threshold, least) {
      not kept.is_connector
    } else {
      kept.is_connector and preserve
    }
  }

  if network.survivors(1.0) returns all { backbone.spell_all(network, all) }
}

pub proof fn least_weight_keeps_the_order(
  network: Network,
  threshold: Threshold,
  least: LeastWeight,
  preserve: Bool,
) {
  claim if network.survivors_with_least_weight(threshold, least, preserve) returns kept {
    every later in 0..kept.size {
      every earlier in 0..later {
        kept[earlier].p_value <= kept[later].p_value
          and kept[earlier].adjusted_p_value <= kept[later].adjusted_p_value
      }
    }
  }

  backbone.kept_are_in_order(network, threshold, least, preserve)
}

pub proof fn least_weight_doubles_no_edge(
  network: Network,
  direction: Direction,
  threshold: Threshold,
  least: LeastWeight,
  preserve: Bool,
) {
  claim if network.survivors(1.0) returns all and backbone.has_no_repeat(all, direction) {
    if network.survivors_with_least_weight(threshold, least, preserve) returns kept {
      backbone.has_no_repeat(kept, direction)
    }
  }

  if network.survivors(1.0) returns all and backbone.has_no_repeat(all, direction) {
    backbone.distinct_by_name(network, direction, threshold, least, preserve)
  }
}

pub proof fn tightening_adds_no_edge_at_any_weight(
  network: Network,
  tight: Threshold,
  loose: Threshold,
  least: LeastWeight,
  preserve: Bool,
) {
  require tight <= loose

  claim if network.survivors_with_least_weight(loose, least, preserve) returns looser {
    every kept in network.survivors_with_least_weight(tight, least, preserve) {
      any other in looser { is_same_edge(kept, other) }
    }
  }

  backbone.kept_stay_kept(network, tight, loose, least, preserve)
}

// If any edge crosses a split, even a light one, then a survivor does.
pub proof fn least_weight_disconnects_nothing(
  network: Network,
  threshold: Threshold,
  least: LeastWeight,
  one_side: [Text],
) {
  claim if network.survivors_with_least_weight(threshold, least, true) returns survivors {
    every edge in network.survivors(1.0) {
      if crosses(edge, one_side) {
        any kept in survivors { crosses(kept, one_side) }
      }
    }
  }

  backbone.regrown_forest_crosses(network, least, one_side)
}

pub proof fn connectors_are_fewest_at_any_weight(
  network: Network,
  threshold: Threshold,
  least: LeastWeight,
  rival: [Survivor],
) {
  require network.survivors_with_least_weight(threshold, least) returns _
  require network.survivors(1.0) returns _

  spec passing = network.survivors_with_least_weight(threshold, least)
  spec all = network.survivors(1.0)

  require every edge in rival {
    any other in all { is_same_edge(edge, other) }
  }

  require every edge in all {
    backbone.are_connected(passing + rival, edge.source, edge.target)
  }

  claim network.survivors_with_least_weight(threshold, least, true).count(kept => kept.is_connector)
    <= rival.size

  backbone.fewest_connectors(network, threshold, least, passing, all, rival)
}

// A light edge survives only if all the heavy ones together leave its ends apart.
pub proof fn light_connectors_are_needed(
  network: Network,
  threshold: Threshold,
  least: LeastWeight,
) {
  claim if network.survivors_with_least_weight(1.0, least) returns heavy {
    every kept in network.survivors_with_least_weight(threshold, least, true) {
      kept.weight >= least or not backbone.are_connected(heavy, kept.source, kept.target)
    }
  }

  if network.survivors_with_least_weight(1.0, least) returns heavy {
    backbone.light_forest_joins_heavy_pieces(network, least, heavy)
  }
}

// The curve runs from 0 up to 1, and has a point between them only where a heavy edge passes.
pub proof fn light_edges_add_no_point(network: Network, least: LeastWeight, preserve: Bool) {
  claim if network.curve_with_least_weight(least, preserve) returns curve {
    curve.first()?.threshold == 0.0
      and curve.last()?.threshold == 1.0
      and every at in 1..curve.size { curve[at - 1].threshold < curve[at].threshold }
  }

  claim if network.curve_with_least_weight(least, preserve) returns curve
      and network.survivors(1.0) returns all {
    every at in 1..curve.size - 1 {
      any edge in all {
        edge.weight >= least and edge.adjusted_p_value == curve[at].threshold
      }
    }
  }

  if network.curve_with_least_weight(least, preserve) returns curve
      and network.survivors(1.0) returns all {
    backbone.step_is_a_heavy_edge(network, least, curve, all)
  }
}

pub proof fn curve_counts_the_survivors_at_any_weight(
  network: Network,
  threshold: Threshold,
  least: LeastWeight,
  preserve: Bool,
) {
  require network.curve_with_least_weight(least, preserve) returns _
  require network.survivors_with_least_weight(threshold, least, preserve) returns _

  spec curve = network.curve_with_least_weight(least, preserve)
  spec kept = network.survivors_with_least_weight(threshold, least, preserve)

  claim curve.find_last_where(point => point.threshold <= threshold) is some(at)
    and curve[at].edges == kept.size
    and curve[at].connectors == kept.count(edge => edge.is_connector)
    and curve[at].nodes == network.linked_count(kept)
    and curve[at].components == network.piece_count(kept)

  if curve.find_last_where(point => point.threshold <= threshold) is some(at) {
    backbone.point_describes_survivors(network, curve[at], threshold, least, preserve, kept)
  }
}
