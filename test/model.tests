// Slow, plain versions of the textbook definitions. They call nothing of the package's.
import backbone { Correction, Edge, Membership, Strata, Survivor }

pub fn is_close(actual: F64, expected: F64) -> Bool { actual.is_near(expected, expected * 1e-9) }

pub fn disparity(edges: [Edge], edge: Edge, is_directed: Bool) -> F64 {
  at_source = edges.filter(
    other => other.source == edge.source or (not is_directed and other.target == edge.source)
  )
  at_target = edges.filter(
    other => other.target == edge.target or (not is_directed and other.source == edge.target)
  )
  min(disparity_among(at_source, edge), disparity_among(at_target, edge))
}

fn disparity_among(rivals: [Edge], edge: Edge) -> F64 {
  strength = rivals.sum(rival => rival.weight)
  degree = rivals.count(rival => rival.weight > 0.0)
  (1.0 - edge.weight / strength).powi(degree - 1)
}

// Returns how many of the smallest p-values are significant.
pub fn accepted_count(p_values: [F64], correction: Correction, threshold: F64) -> Int {
  sorted = p_values.sorted()
  tests = sorted.size
  match correction {
    :uncorrected => sorted.count(p => p <= threshold)
    :bonferroni => sorted.count(p => p <= threshold / F64(tests))
    :holm => {
      var accepted = 0
      while accepted < tests and sorted[accepted] <= threshold / F64(tests - accepted) {
        accepted += 1
      }

      accepted
    }
    :benjamini_hochberg => {
      var accepted = tests
      while accepted > 0 and sorted[accepted - 1] > threshold * F64(accepted) / F64(tests) {
        accepted -= 1
      }

      accepted
    }
  }
}

pub fn groups_of(memberships: [Membership], item: Str) -> Set<Text> {
  Set.of(memberships.filter(given => given.item == item).map(given => given.group))
}

pub fn hypergeometric(groups: Int, first: Int, second: Int, shared: Int) -> F64 {
  var ways = 0
  for count in shared..=second {
    ways += choose(first, count) * choose(groups - first, second - count)
  }

  F64(ways) / F64(choose(groups, second))
}

// Returns the groups of each stratum.
pub fn strata_of(memberships: [Membership], strata: Strata) -> List<Set<Text>> {
  var found = Map<(Text?, Int?), Set<Text>>()
  for group in Set.of(memberships.map(given => given.group)) {
    size = size_of(memberships, group)
    likeness: (Text?, Int?) = match strata {
      :by_size => (none, size)
      :by_label(labels) => (labels.first_where(given => given.group == group)?.label, none)
      :by_both(labels) => (labels.first_where(given => given.group == group)?.label, size)
    }

    found.get_or_insert(likeness, Set()).add(group)
  }

  found.values()
}

// Returns the groups of each stratum that chance could have two items share. By size or by both,
// that leaves out the groups with one member.
pub fn shareable_strata_of(memberships: [Membership], strata: Strata) -> List<Set<Text>> {
  strata_of(memberships, strata).map(groups => {
    Set.of(groups.keys().filter(group => strata is :by_label(_) or size_of(memberships, group) > 1))
  })
}

fn size_of(memberships: [Membership], group: Str) -> Int {
  Set.of(memberships.filter(given => given.group == group).map(given => given.item)).size
}

// Returns the chance that items with these groups would share 0 groups, 1 group, and so on.
pub fn sharing_chances(strata: [Set<Text>], first: Set<Text>, second: Set<Text>) -> List<F64> {
  var chances: List<F64> = [1.0]
  for groups in strata {
    (in_first, in_second) = (first.intersection(groups).size, second.intersection(groups).size)
    var next = List.filled(chances.size + in_second, 0.0)
    for count in 0..=in_second {
      ways = choose(in_first, count) * choose(groups.size - in_first, in_second - count)
      for total, chance in chances {
        next[total + count] += chance * F64(ways) / F64(choose(groups.size, in_second))
      }
    }

    chances = next
  }

  chances
}

pub fn choose(total: Int, picked: Int) -> Int {
  var ways = 1
  for done in 0..picked { ways = ways * (total - done) / (done + 1) }
  ways
}

pub fn in_rank_order(edges: [Survivor], is_directed: Bool) -> List<Survivor> {
  edges.sorted_by(edge => {
    ends = [edge.source, edge.target]
    (edge.p_value, -edge.weight, if is_directed { copy ends[..] } else { ends.sorted() })
  })
}

pub fn passes(edge: Survivor, threshold: F64, least_weight: F64) -> Bool {
  edge.adjusted_p_value <= threshold and edge.weight >= least_weight
}

// Keeps the edges that pass, and then each other one whose ends are still apart, best first, but
// with the light ones last. They come back in rank order.
pub fn connected_backbone(
  ranked: [Survivor],
  threshold: F64,
  least_weight: F64 = 0.0,
) -> List<Survivor> {
  var piece_of = Map.of(linked_nodes(ranked).keys(), node => (node, node))
  var kept = List<(Int, Survivor)>()
  turns =
    ranked.map(edge => (not passes(edge, threshold, least_weight), edge.weight < least_weight))
  for at in List.filled_by(ranked.size, at => at).sorted_by(at => turns[at]) {
    edge = ranked[at]
    (first, second) = (copy piece_of[edge.source], copy piece_of[edge.target])
    is_connector = not passes(edge, threshold, least_weight)
    if first != second or not is_connector { kept.push((at, Survivor { ..edge, is_connector })) }
    if first == second { continue }
    for _, edit piece in piece_of {
      if piece == second { piece = first }
    }
  }

  kept.sorted_by(((at, _)) => at).map(((_, edge)) => edge)
}

pub fn linked_nodes(edges: [Survivor]) -> Set<Text> {
  Set.of(edges.map(edge => edge.source) + edges.map(edge => edge.target))
}

// A node without edges is a component of its own.
pub fn component_count(edges: [Survivor], node_count: Int) -> Int {
  var reached = Set<Text>(), components = 0
  for start in linked_nodes(edges) {
    if not reached.add(start) { continue }
    components += 1
    var before = 0
    while before < reached.size {
      before = reached.size
      for edge in edges {
        if reached.has(edge.source) { reached.add(edge.target) }
        if reached.has(edge.target) { reached.add(edge.source) }
      }
    }
  }

  components + node_count - reached.size
}
