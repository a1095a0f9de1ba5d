// Finds the backbone of a dense network: the edges that carry surprisingly much weight for their
// endpoints. Score a Network once, and then ask for its survivors at any threshold.

pub module

part proofs/by_name

import ./core/corrections { Family }
import ./core/curve
import ./core/disparity
import ./core/forest
import ./core/labels
import ./core/links { Link, NodeId }
import ./core/margins { Margins, Place }
import ./core/names { Names }
import ./core/pieces
import ./core/ranking { RankedLink, rank }
import ./core/roster { Roster }
import ./core/spanning { Split }
import ./core/stratify
import ./core/weighted

pub type Correction = corrections.Correction
pub type CurvePoint = curve.CurvePoint
pub type Direction = links.Direction
pub type Edge = weighted.Edge
pub type Flaw = weighted.Flaw
pub type GroupLabel = labels.GroupLabel
pub type InvalidEdge = weighted.InvalidEdge
pub type InvalidLabels = labels.InvalidLabels
pub type LabelFlaw = labels.LabelFlaw
pub type Membership = roster.Membership
pub type Strata = stratify.Strata

// A significance level, such as 0.05. A smaller one is tighter.
pub type Threshold = F64 where 0.0 <= it <= 1.0

// The least that an edge has to weigh to pass. It's any finite number from 0 up.
pub type LeastWeight = F64 where it >= 0.0 and it.is_finite()

// An edge of the backbone.
pub data Survivor {
  source: Text,
  target: Text,
  // The weight that was given, or the number of groups that the two items share.
  weight: F64,
  // How likely chance is to give the edge this much weight or more. A weighted edge has one at each
  // end, and this is the smaller.
  p_value: F64,
  // The p-value after correcting for the number of tests. This is what a threshold is applied to.
  adjusted_p_value: F64,
  // True if the edge didn't pass, and was kept only to preserve connectivity.
  is_connector: Bool,
  // The number of groups that chance would have the two items share, on average. A weighted edge
  // has none.
  expected_shared: F64? = none,
}

// A network whose edges have been scored.
pub type Network {
  nodes: Names,
  // The most surprising link comes first. The forest is the one for no least weight.
  ranked: List<RankedLink>,
  // Only a network of memberships has these.
  margins: Margins?,
}
  claim every ranked in @ranked { max(ranked.link.source, ranked.link.target) < @nodes.count() }
  claim every ranked in @ranked { 0.0 <= ranked.adjusted_p_value <= 1.0 }
  claim every ranked in @ranked { ranked.is_heavy(0.0) }
  claim if @margins is some(kept) { kept.item_count() == @nodes.count() }
  claim ranking.is_in_order(@ranked)
  claim forest.is_grown_for(@ranked, 0.0)

// Scores weighted edges with the disparity filter.
export fn Network.from_edges(
  edges: [Edge],
  correction: Correction = :benjamini_hochberg,
  direction: Direction = :undirected,
) -> Network fails InvalidEdge {
  claim if succeeds { result.has_edges_of(edges, direction) }

  // Just the invalid lists are refused, and a refusal names an edge that's at fault.
  claim succeeds == weighted.are_valid(edges, direction)
  claim if fails InvalidEdge(refusal) { weighted.is_justified(refusal, edges, direction) }

  nodes = weighted.node_names(edges)
  var found = weighted.to_links(edges, nodes, direction)
  links.sort_heaviest_first(edit found)
  p_values = disparity.p_values(found, nodes.count(), direction)

  // An edge may pass at either end, so it has two chances to be a fluke.
  family = Family { candidates: found.size, tests_per_candidate: 2 }
  ranked = forest.grow(rank(found, p_values, family, correction), 0.0)
  Network { nodes, ranked, margins: none }
}

// Joins each pair of items that share a group, and scores the pairs with the hypergeometric test.
export fn Network.from_memberships(
  memberships: [Membership],
  correction: Correction = :benjamini_hochberg,
) -> Network {
  claim result.has_pairs_of(memberships)

  members = Roster.new(memberships)
  places = stratify.all_together(members)
  score_pairs(memberships, members, places, correction)
}

// Finds the same pairs as `from_memberships`, but has chance work within each stratum of groups.
export fn Network.from_stratified_memberships(
  memberships: [Membership],
  strata: Strata,
  correction: Correction = :benjamini_hochberg,
) -> Network fails InvalidLabels {
  claim if succeeds { result.has_pairs_of(memberships) }

  // One stratum is the same as none, to the last bit. If nobody can share it, there's no pair.
  claim if succeeds and result.stratum_count() <= 1 {
    if Network.from_memberships(memberships, correction) returns plain {
      identical(result, plain) or are_alike_and_edgeless(result, plain)
    }
  }

  // Just the bad lists of labels are refused, and a refusal names the first group that's at fault.
  claim succeeds == every given in memberships { stratify.can_place(strata, given.group) }
  claim if fails InvalidLabels(refusal) { stratify.is_justified(refusal, memberships, strata) }

  members = Roster.new(memberships)
  places = stratify.assign(strata, members)
  score_pairs(memberships, members, places, correction)
}

export fn Network.node_count(self) -> Int {
  claim result == @nodes.all().size

  @nodes.count()
}

export fn Network.edge_count(self) -> Int { @ranked.size }

// Memberships without strata have one stratum. Weighted edges, and no memberships, have 0.
export fn Network.stratum_count(self) -> Int { @margins?.stratum_count() else 0 }

// Returns the number of groups that are alone in their strata, and so can show nothing.
export fn Network.lone_group_count(self) -> Int { @margins?.lone_group_count() else 0 }

// Returns the edges whose adjusted p-value is at most the threshold, most surprising first. A
// threshold of 1 returns every edge.
//
// To preserve connectivity, it adds the fewest edges that keep connected nodes connected, ignoring
// direction. It picks the most surprising ones that will do, and marks them as connectors.
export fn Network.survivors(
  self,
  threshold: Threshold,
  preserve_connectivity: Bool = false,
) -> List<Survivor> {
  claim @lists_kept(result, @ranked, threshold, 0.0, preserve_connectivity)

  @survivors_with_least_weight(threshold, 0.0, preserve_connectivity)
}

// Like `survivors`, but an edge passes only if it also weighs at least `least_weight`. A lighter
// edge can still be a connector, where no edges that are heavy enough connect its ends.
export fn Network.survivors_with_least_weight(
  self,
  threshold: Threshold,
  least_weight: LeastWeight,
  preserve_connectivity: Bool = false,
) -> List<Survivor> {
  spec all = forest.grown(@ranked, least_weight)

  claim @lists_kept(result, all, threshold, least_weight, preserve_connectivity)

  // Only connectors depend on the forest, which takes a copy of every link to grow again.
  if least_weight == 0.0 or not preserve_connectivity {
    proof forest_serves(self, threshold, least_weight, preserve_connectivity)
    return @select(@ranked, threshold, least_weight, preserve_connectivity)
  }

  @select(forest.grow(@ranked, least_weight), threshold, least_weight, true)
}

// Returns how much survives at each threshold, from 0 up to 1. There's a point for each of those
// two, and for every threshold between them at which more edges pass.
export fn Network.curve(self, preserve_connectivity: Bool = false) -> List<CurvePoint> {
  @curve_with_least_weight(0.0, preserve_connectivity)
}

// Like `curve`, but for what `survivors_with_least_weight` returns. A weight share is still a share
// of the whole network's weight.
export fn Network.curve_with_least_weight(
  self,
  least_weight: LeastWeight,
  preserve_connectivity: Bool = false,
) -> List<CurvePoint> {
  spec all = forest.grown(@ranked, least_weight)

  claim every point in result {
    curve.describes(point, all, @nodes.count(), least_weight, preserve_connectivity)
  }

  claim result.size >= 2 and result[0].threshold == 0.0 and result[result.size - 1].threshold == 1.0
  claim curve.steps_through(result, all, least_weight)

  if least_weight == 0.0 {
    proof spanning.growing_again_changes_nothing(@ranked, least_weight)
    return curve.sweep(@ranked, @nodes.count(), least_weight, preserve_connectivity)
  }

  grown = forest.grow(@ranked, least_weight)
  curve.sweep(grown, @nodes.count(), least_weight, preserve_connectivity)
}

// The public calls end here, and their helpers follow.

// Finds the roster's pairs and scores them. The memberships themselves are only for the proofs.
fn score_pairs(
  memberships: [Membership],
  take members: Roster,
  places: [Place],
  correction: Correction,
) -> Network {
  proved require members.holds(memberships)
  proved require every name: Text {
    members.items.all().has(name) == roster.is_an_item(name, memberships)
  }

  claim result.has_pairs_of(memberships)
  claim identical(result.nodes, (old members).items)
  claim if (old members).has_only_solo_groups() { result.ranked.is_empty() }
  claim result.margins is some(kept) and kept.has_sizes_of(places)

  var found = members.to_links()
  proof roster.links_match_memberships(members, memberships, found)
  proof roster.solo_groups_make_no_link(members, memberships, found)
  links.sort_heaviest_first(edit found)
  chance = Margins.new(members.groups_of, places)
  p_values = chance.p_values(found)

  // Any pair could have come to share a group by chance, so those that share none count too.
  item_count = members.items.count()
  family = Family { candidates: item_count * (item_count - 1) / 2, tests_per_candidate: 1 }
  ranked = forest.grow(rank(found, p_values, family, correction), 0.0)
  Network { nodes: members.items, ranked, margins: chance }
}

fn Network.select(
  self,
  all: [RankedLink],
  threshold: Threshold,
  least_weight: LeastWeight,
  preserve_connectivity: Bool,
) -> List<Survivor> {
  proved require every ranked in all {
    max(ranked.link.source, ranked.link.target) < @nodes.count()
  }

  claim @lists_kept(result, all, threshold, least_weight, preserve_connectivity)

  var kept = List<Survivor>()
  for ranked in all {
    if ranked.is_kept(threshold, least_weight, preserve_connectivity) {
      kept.push(@survivor(ranked, threshold, least_weight))
    }
  }

  kept
}

fn Network.survivor(
  self,
  ranked: RankedLink,
  threshold: Threshold,
  least_weight: LeastWeight,
) -> Survivor {
  proved require max(ranked.link.source, ranked.link.target) < @nodes.count()

  Survivor {
    source: @nodes.name(ranked.link.source),
    target: @nodes.name(ranked.link.target),
    weight: ranked.link.weight,
    p_value: ranked.p_value,
    adjusted_p_value: ranked.adjusted_p_value,
    is_connector: not ranked.passes(threshold, least_weight),
    expected_shared: @margins?.expected_shared(ranked.link),
  }
}

// The rest of this file is only for proofs.

// Whether it has just these edges' ends, and each edge that has weight once, unchanged.
spec fn Network.has_edges_of(self, edges: [Edge], direction: Direction) -> Bool {
  (every ranked in @ranked {
    any edge in edges { weighted.stands_for(ranked.link, edge, @nodes) }
  })
    and (every edge in edges {
      edge.weight == 0.0 or any ranked in @ranked { weighted.stands_for(ranked.link, edge, @nodes) }
    })
    and links.are_distinct(ranking.links_of(@ranked), direction)
    and @edge_count() == edges.count(edge => edge.weight != 0.0)
    and every name: Text { @nodes.all().has(name) == weighted.is_an_end(name, edges) }
}

// Whether it has just these items, and each pair that shares a group once, with its exact count.
internal spec fn Network.has_pairs_of(self, memberships: [Membership]) -> Bool {
  (every ranked in @ranked { roster.has_exact_count(ranked.link, @nodes, memberships) })
    and links.are_distinct(ranking.links_of(@ranked), :undirected)
    and (every name: Text {
      @nodes.all().has(name) == roster.is_an_item(name, memberships)
    })
    and every a in memberships {
      every b in memberships {
        if a.group == b.group and a.item != b.item {
          any ranked in @ranked { roster.joins(ranked.link, @nodes, a.item, b.item) }
        }
      }
    }
}

// No call can tell two such networks apart.
spec fn are_alike_and_edgeless(a: Network, b: Network) -> Bool {
  a.ranked.is_empty()
    and b.ranked.is_empty()
    and identical(a.nodes, b.nodes)
    and a.stratum_count() == b.stratum_count()
    and a.lone_group_count() == b.lone_group_count()
}

// Whether the survivors are just the links that are kept, in order, and marked unless they pass.
spec fn Network.lists_kept(
  self,
  survivors: [Survivor],
  all: [RankedLink],
  threshold: Threshold,
  least: LeastWeight,
  preserve: Bool,
) -> Bool {
  chosen = all.filter(ranked => ranked.is_kept(threshold, least, preserve))
  (every ranked in all { max(ranked.link.source, ranked.link.target) < @nodes.count() })
    and identical(survivors, chosen.map(ranked => @survivor(ranked, threshold, least)))
    and survivors.count(kept => kept.is_connector)
      == chosen.count(ranked => not ranked.passes(threshold, least))
}
