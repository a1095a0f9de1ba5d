// The package's promises, under README.md's headings and in its order. Users can't import this
// file.
//
// Each is stated once, for any least weight. The first shows that the plain calls are those with a
// least weight of 0, so all the rest hold of them too. `survivors(1.0)` stands for the whole
// network.
//
// The promises about one call's input are claims on that call, in backbone.stet. They're those
// under "Input" and "Labels", and that one stratum is the same as none.
import ./backbone {
  Correction, Direction, Edge, LeastWeight, Membership, Network, Strata, Survivor, Threshold,
}
import ./core/roster

// A least weight.

pub proof fn plain_calls_have_a_least_weight_of_zero(
  network: Network,
  threshold: Threshold,
  preserve: Bool,
) {
  claim if network.survivors(threshold, preserve) returns plain {
    network.survivors_with_least_weight(threshold, 0.0, preserve) returns _
      and identical(network.survivors_with_least_weight(threshold, 0.0, preserve), plain)
  }

  claim if network.curve(preserve) returns plain {
    network.curve_with_least_weight(0.0, preserve) returns _
      and identical(network.curve_with_least_weight(0.0, preserve), plain)
  }

  // No edge is lighter than that, so only the threshold decides what passes.
  claim every kept in network.survivors(threshold, preserve) { kept.weight >= 0.0 }
}

pub proof fn least_weight_changes_no_edge(
  network: Network,
  threshold: Threshold,
  least: LeastWeight,
  preserve: Bool,
) {
  claim if network.survivors(1.0) returns all {
    every kept in network.survivors_with_least_weight(threshold, least, preserve) {
      any edge in all { is_same_edge(kept, edge) }
    }
  }

  if network.survivors(1.0) returns all
      and network.survivors_with_least_weight(threshold, least, preserve) returns kept {
    backbone.survivors_are_edges(network, threshold, least, preserve, kept, all)
  }
}

// Nothing is lost or doubled.

pub proof fn passing_edges_survive(
  network: Network,
  threshold: Threshold,
  least: LeastWeight,
  preserve: Bool,
) {
  claim if network.survivors_with_least_weight(threshold, least, preserve) returns survivors {
    every edge in network.survivors(1.0) {
      if passes(edge, threshold, least) {
        any kept in survivors { is_same_edge(edge, kept) }
      }
    }
  }

  if network.survivors(1.0) returns all { backbone.spell_all(network, all) }
  backbone.kept_links_survive(network, threshold, least, preserve)
}

pub proof fn no_edge_comes_twice(
  edges: [Edge],
  correction: Correction,
  direction: Direction,
  threshold: Threshold,
  least: LeastWeight,
  preserve: Bool,
) {
  claim if Network.from_edges(edges, correction, direction) returns network {
    if network.survivors_with_least_weight(threshold, least, preserve) returns kept {
      backbone.has_no_repeat(kept, direction)
    }
  }

  if Network.from_edges(edges, correction, direction) returns network {
    backbone.distinct_by_name(network, direction, threshold, least, preserve)
  }
}

pub proof fn no_pair_comes_twice(
  memberships: [Membership],
  strata: Strata?,
  correction: Correction,
  threshold: Threshold,
  least: LeastWeight,
  preserve: Bool,
) {
  claim if pairs_of(memberships, strata, correction) returns network {
    if network.survivors_with_least_weight(threshold, least, preserve) returns kept {
      backbone.has_no_repeat(kept, :undirected)
    }
  }

  if pairs_of(memberships, strata, correction) returns network {
    backbone.distinct_by_name(network, :undirected, threshold, least, preserve)
  }
}

pub proof fn loosest_threshold_keeps_all(network: Network, preserve: Bool) {
  claim network.survivors(1.0, preserve).size == network.edge_count()
}

pub proof fn no_edge_is_lost(edges: [Edge], correction: Correction, direction: Direction) {
  claim if Network.from_edges(edges, correction, direction) returns network {
    if network.survivors(1.0) returns all {
      every given in edges {
        given.weight == 0.0 or any kept in all { is_as_given(kept, given) }
      }
    }
  }

  if Network.from_edges(edges, correction, direction) returns network
      and network.survivors(1.0) returns all {
    backbone.spell_all(network, all)
  }
}

pub proof fn no_pair_is_lost(memberships: [Membership], strata: Strata?, correction: Correction) {
  claim if pairs_of(memberships, strata, correction) returns network {
    if network.survivors(1.0) returns all {
      every a in memberships {
        every b in memberships {
          if a.group == b.group and a.item != b.item {
            any kept in all { joins(kept, a.item, b.item) }
          }
        }
      }
    }
  }

  if pairs_of(memberships, strata, correction) returns network
      and network.survivors(1.0) returns all {
    prove network.has_pairs_of(memberships)
    backbone.spell_all(network, all)
  }
}

// Weights, and strata.

pub proof fn weights_are_exact(
  edges: [Edge],
  correction: Correction,
  direction: Direction,
  threshold: Threshold,
  least: LeastWeight,
  preserve: Bool,
) {
  claim if Network.from_edges(edges, correction, direction) returns network {
    every kept in network.survivors_with_least_weight(threshold, least, preserve) {
      any given in edges { is_as_given(kept, given) }
    }
  }

  if Network.from_edges(edges, correction, direction) returns network {
    backbone.survivors_are_links(network, threshold, least, preserve)
  }
}

// This and `no_pair_is_lost` hold for any strata or none, so strata change no pair or weight.
pub proof fn counts_are_exact(
  memberships: [Membership],
  strata: Strata?,
  correction: Correction,
  threshold: Threshold,
  least: LeastWeight,
  preserve: Bool,
) {
  claim if pairs_of(memberships, strata, correction) returns network {
    every kept in network.survivors_with_least_weight(threshold, least, preserve) {
      kept.source != kept.target
        and roster.share_a_group(memberships, kept.source, kept.target)
        and roster.is_shared_count(kept.weight, memberships, kept.source, kept.target)
    }
  }

  if pairs_of(memberships, strata, correction) returns network {
    prove network.has_pairs_of(memberships)
    backbone.survivors_are_links(network, threshold, least, preserve)
  }
}

// Order.

pub proof fn most_surprising_come_first(
  network: Network,
  threshold: Threshold,
  least: LeastWeight,
  preserve: Bool,
) {
  claim if network.survivors_with_least_weight(threshold, least, preserve) returns kept {
    every later in 0..kept.size {
      every earlier in 0..later {
        kept[earlier].p_value <= kept[later].p_value
          and kept[earlier].adjusted_p_value <= kept[later].adjusted_p_value
      }
    }
  }

  backbone.kept_are_in_order(network, threshold, least, preserve)
}

pub proof fn tightening_adds_no_edge(
  network: Network,
  tight: Threshold,
  loose: Threshold,
  least: LeastWeight,
  preserve: Bool,
) {
  require tight <= loose

  claim if network.survivors_with_least_weight(loose, least, preserve) returns looser {
    every kept in network.survivors_with_least_weight(tight, least, preserve) {
      any other in looser { is_same_edge(kept, other) }
    }
  }

  backbone.kept_stay_kept(network, tight, loose, least, preserve)
}

// Marks.

pub proof fn connectors_are_marked(
  network: Network,
  threshold: Threshold,
  least: LeastWeight,
  preserve: Bool,
) {
  claim every kept in network.survivors_with_least_weight(threshold, least, preserve) {
    if passes(kept, threshold, least) {
      not kept.is_connector
    } else {
      kept.is_connector and preserve
    }
  }
}

// Connectivity.

// However the nodes are split in two, if any edge crosses the split, even a light one, then a
// survivor does. No edge or pair is lost, so that covers all that the input connects.
pub proof fn connectivity_is_preserved(
  network: Network,
  threshold: Threshold,
  least: LeastWeight,
  one_side: [Text],
) {
  claim if network.survivors_with_least_weight(threshold, least, true) returns survivors {
    every edge in network.survivors(1.0) {
      if crosses(edge, one_side) {
        any kept in survivors { crosses(kept, one_side) }
      }
    }
  }

  backbone.survivors_cross(network, threshold, least, one_side)
}

pub proof fn given_edges_stay_connected(
  edges: [Edge],
  correction: Correction,
  direction: Direction,
  threshold: Threshold,
  least: LeastWeight,
  one_side: [Text],
) {
  claim if Network.from_edges(edges, correction, direction) returns network {
    if network.survivors_with_least_weight(threshold, least, true) returns survivors {
      every given in edges {
        if given.weight != 0.0 and one_side.has(given.source) != one_side.has(given.target) {
          any kept in survivors { crosses(kept, one_side) }
        }
      }
    }
  }

  if Network.from_edges(edges, correction, direction) returns network {
    backbone.edges_cross(network, edges, direction, one_side)
    backbone.survivors_cross(network, threshold, least, one_side)
  }
}

pub proof fn members_stay_connected(
  memberships: [Membership],
  strata: Strata?,
  correction: Correction,
  threshold: Threshold,
  least: LeastWeight,
  one_side: [Text],
) {
  claim if pairs_of(memberships, strata, correction) returns network {
    if network.survivors_with_least_weight(threshold, least, true) returns survivors {
      every a in memberships {
        every b in memberships {
          if a.group == b.group and one_side.has(a.item) != one_side.has(b.item) {
            any kept in survivors { crosses(kept, one_side) }
          }
        }
      }
    }
  }

  if pairs_of(memberships, strata, correction) returns network {
    backbone.pairs_cross(network, memberships, one_side)
    backbone.survivors_cross(network, threshold, least, one_side)
  }
}

// Take any of the network's edges that would also join up those that pass. There are at least as
// many of them as there are connectors.
pub proof fn connectors_are_fewest(
  network: Network,
  threshold: Threshold,
  least: LeastWeight,
  rival: [Survivor],
) {
  require network.survivors_with_least_weight(threshold, least) returns _
  require network.survivors(1.0) returns _

  spec passing = network.survivors_with_least_weight(threshold, least)
  spec all = network.survivors(1.0)

  require every edge in rival {
    any other in all { is_same_edge(edge, other) }
  }

  require every edge in all {
    backbone.are_connected(passing + rival, edge.source, edge.target)
  }

  claim network.survivors_with_least_weight(threshold, least, true).count(kept => kept.is_connector)
    <= rival.size

  backbone.fewest_connectors(network, threshold, least, passing, all, rival)
}

// Which edges are connectors.

// An edge is a connector only if all the edges that rank above it couldn't have done its job. This
// is the one promise that's only about the plain call.
pub proof fn connectors_are_most_surprising(network: Network, threshold: Threshold) {
  claim if network.survivors(1.0) returns all {
    every kept in network.survivors(threshold, preserve_connectivity: true) {
      if kept.is_connector {
        any at, edge in all {
          is_same_edge(kept, edge)
            and not backbone.are_connected(all[..at], edge.source, edge.target)
        }
      }
    }
  }

  if network.survivors(1.0) returns all {
    backbone.forest_joins_higher_pieces(network, all)
    backbone.connectors_are_in_forest(network, threshold, all)
  }
}

// A light edge survives only if all the heavy ones together leave its ends apart.
pub proof fn light_connectors_are_needed(
  network: Network,
  threshold: Threshold,
  least: LeastWeight,
) {
  claim if network.survivors_with_least_weight(1.0, least) returns heavy {
    every kept in network.survivors_with_least_weight(threshold, least, true) {
      kept.weight >= least or not backbone.are_connected(heavy, kept.source, kept.target)
    }
  }

  if network.survivors_with_least_weight(1.0, least) returns heavy {
    backbone.light_forest_joins_heavy_pieces(network, least, heavy)
  }
}

// The curve.

// The curve runs from 0 up to 1, and has a point between them only where more edges pass.
pub proof fn curve_covers_every_threshold(network: Network, least: LeastWeight, preserve: Bool) {
  claim if network.curve_with_least_weight(least, preserve) returns curve {
    curve.first()?.threshold == 0.0
      and curve.last()?.threshold == 1.0
      and every at in 1..curve.size { curve[at - 1].threshold < curve[at].threshold }
  }

  claim if network.curve_with_least_weight(least, preserve) returns curve
      and network.survivors(1.0) returns all {
    every at in 1..curve.size - 1 {
      any edge in all {
        edge.weight >= least and edge.adjusted_p_value == curve[at].threshold
      }
    }
  }

  if network.curve_with_least_weight(least, preserve) returns curve
      and network.survivors(1.0) returns all {
    backbone.step_is_a_heavy_edge(network, least, curve, all)
  }
}

// Whatever the threshold, the last point that isn't above it counts what really survives.
pub proof fn curve_counts_the_survivors(
  network: Network,
  threshold: Threshold,
  least: LeastWeight,
  preserve: Bool,
) {
  require network.curve_with_least_weight(least, preserve) returns _
  require network.survivors_with_least_weight(threshold, least, preserve) returns _

  spec curve = network.curve_with_least_weight(least, preserve)
  spec kept = network.survivors_with_least_weight(threshold, least, preserve)

  claim curve.find_last_where(point => point.threshold <= threshold) is some(at)
    and curve[at].edges == kept.size
    and curve[at].connectors == kept.count(edge => edge.is_connector)
    and curve[at].nodes == network.linked_count(kept)
    and curve[at].components == network.piece_count(kept)

  if curve.find_last_where(point => point.threshold <= threshold) is some(at) {
    backbone.point_describes_survivors(network, curve[at], threshold, least, preserve, kept)
  }
}

// The rest of this file defines the promises' terms.

// Makes either call on memberships, so that one promise can cover both.
fn pairs_of(memberships: [Membership], strata: Strata?, correction: Correction) -> Network {
  chosen = strata else return Network.from_memberships(memberships, correction)
  Network.from_stratified_memberships(memberships, chosen, correction)
}

spec fn passes(edge: Survivor, threshold: F64, least: F64) -> Bool {
  edge.adjusted_p_value <= threshold and edge.weight >= least
}

// The same edge with the same weight and scores, which may be a connector in only one of the two.
spec fn is_same_edge(a: Survivor, b: Survivor) -> Bool {
  a.source == b.source
    and a.target == b.target
    and identical(a.weight, b.weight)
    and identical(a.p_value, b.p_value)
    and identical(a.adjusted_p_value, b.adjusted_p_value)
    and identical(a.expected_shared, b.expected_shared)
}

spec fn is_as_given(kept: Survivor, given: Edge) -> Bool {
  kept.source == given.source
    and kept.target == given.target
    and identical(kept.weight, given.weight)
}

spec fn joins(edge: Survivor, first: Str, second: Str) -> Bool {
  (edge.source == first and edge.target == second)
    or (edge.source == second and edge.target == first)
}

spec fn crosses(edge: Survivor, one_side: [Text]) -> Bool {
  one_side.has(edge.source) != one_side.has(edge.target)
}
