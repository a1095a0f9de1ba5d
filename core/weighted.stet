// Checks the user's weighted edges, and turns them into links.
import ./links { Direction, Link, NodeId }
import ./names { Names }

// An edge between two different nodes. A weight of 0 means that there's no edge.
pub data Edge { source: Text, target: Text, weight: F64 }

pub type Flaw = bad_weight | self_loop | repeated

// An edge that was refused, and why.
pub data InvalidEdge { edge: Edge, flaw: Flaw }

pub InvalidEdge is Shown {
  fn text(self) -> Text {
    problem: Text = match @flaw {
      :bad_weight => "has the weight {@edge.weight}, but a weight must be finite and at least 0"
      :self_loop => "joins a node to itself"
      :repeated => "joins two nodes that an earlier edge already joins"
    }

    "the edge from \"{@edge.source}\" to \"{@edge.target}\" {problem}"
  }
}

pub fn node_names(edges: [Edge]) -> Names {
  claim every name: Text { result.all().has(name) == is_an_end(name, edges) }

  var seen = Set<Text>()
  for edge in edges {
    seen.add(edge.source)
    seen.add(edge.target)
  }

  Names.new(seen)
}

pub spec fn stands_for(link: Link, edge: Edge, nodes: Names) -> Bool {
  link.source < nodes.count()
    and nodes.name(link.source) == edge.source
    and link.target < nodes.count()
    and nodes.name(link.target) == edge.target
    and identical(link.weight, edge.weight)
}

// Returns a link for each edge that has weight, in the order of their ends.
pub fn to_links(edges: [Edge], nodes: Names, direction: Direction) -> List<Link> {
  claim if succeeds {
    every link in result {
      any edge in edges { stands_for(link, edge, nodes) }
    }
  }

  claim if succeeds {
    every edge in edges {
      edge.weight == 0.0 or any link in result { stands_for(link, edge, nodes) }
    }
  }

  claim if succeeds { result.size == edges.count(edge => edge.weight != 0.0) }
  claim if fails InvalidEdge(refusal) { is_justified(refusal, edges, direction) }
  claim if succeeds {
    are_valid(edges, direction) and links.are_distinct(result, direction)
  }

  var found = List<Link>()
  for at, edge in edges {
    invariant mirrors(found, with_weight(edges[..at]), nodes)

    if not edge.weight.is_finite() or edge.weight < 0.0 {
      fail InvalidEdge { edge, flaw: :bad_weight }
    }

    if edge.weight == 0.0 { continue }

    // Counting a loop and dropping it give different scores, so the user has to choose.
    if edge.source == edge.target { fail InvalidEdge { edge, flaw: :self_loop } }
    found.push(Link {
      source: nodes.id(edge.source),
      target: nodes.id(edge.target),
      weight: edge.weight,
    })
  }

  proof count_copies_by_name(found, edges, nodes, direction)
  sort_by_ends(edit found, direction)
  if first_repeat(found, direction) is some(link) {
    // Adding the two up would invent a weight, and keeping both would inflate their nodes' degrees.
    edge = Edge {
      source: nodes.name(link.source),
      target: nodes.name(link.target),
      weight: link.weight,
    }

    fail InvalidEdge { edge, flaw: :repeated }
  }

  found
}

// Two links are the same edge if this returns the same pair for both.
fn ends(link: Link, direction: Direction) -> (NodeId, NodeId) {
  match direction {
    :undirected => (min(link.source, link.target), max(link.source, link.target))
    :directed => (link.source, link.target)
  }
}

fn sort_by_ends(edit found: [Link], direction: Direction) {
  claim is_permutation(found, old found) and is_sorted_by_ends(found, direction)
  claim every link: Link {
    copies(link, found, direction) == copies(link, old found, direction)
  }

  found.sort_by_int(link => ends(link, direction).1)
  found.sort_by_int(link => ends(link, direction).0)
}

fn first_repeat(sorted: [Link], direction: Direction) -> Link? {
  proved require is_sorted_by_ends(sorted, direction)

  claim if result is some(repeat) {
    copies(repeat, sorted, direction) > 1 and any link in sorted { identical(link, repeat) }
  } else {
    every link in sorted { copies(link, sorted, direction) == 1 }
  }

  for at in 1..sorted.size {
    if ends(sorted[at - 1], direction) == ends(sorted[at], direction) { return sorted[at] }
  }

  none
}

// The rest of this file is only for proofs.

pub spec fn is_an_end(name: Str, edges: [Edge]) -> Bool {
  any edge in edges { edge.source == name or edge.target == name }
}

pub spec fn are_valid(edges: [Edge], direction: Direction) -> Bool {
  every edge in edges {
    has_good_weight(edge) and not is_loop(edge) and not is_repeated(edge, edges, direction)
  }
}

// Whether the edge is one of those that were given, and really has the flaw.
pub spec fn is_justified(refusal: InvalidEdge, edges: [Edge], direction: Direction) -> Bool {
  has_flaw = match refusal.flaw {
    :bad_weight => not has_good_weight(refusal.edge)
    :self_loop => is_loop(refusal.edge)
    :repeated => is_repeated(refusal.edge, edges, direction)
  }

  has_flaw and any edge in edges { identical(edge, refusal.edge) }
}

spec fn has_good_weight(edge: Edge) -> Bool { 0.0 <= edge.weight <= F64.max_value() }

spec fn is_loop(edge: Edge) -> Bool { edge.weight != 0.0 and edge.source == edge.target }

spec fn is_repeated(edge: Edge, edges: [Edge], direction: Direction) -> Bool {
  edge.weight != 0.0
    and with_weight(edges).count(other => have_same_ends(edge, other, direction)) > 1
}

spec fn with_weight(edges: [Edge]) -> [Edge] { edges.filter(edge => edge.weight != 0.0) }

spec fn have_same_ends(a: Edge, b: Edge, direction: Direction) -> Bool {
  (a.source == b.source and a.target == b.target)
    or (direction is :undirected and a.source == b.target and a.target == b.source)
}

spec fn mirrors(found: [Link], edges: [Edge], nodes: Names) -> Bool {
  found.size == edges.size and every at, link in found { stands_for(link, edges[at], nodes) }
}

spec fn copies(link: Link, found: [Link], direction: Direction) -> Int {
  found.count(other => ends(other, direction) == ends(link, direction))
}

spec fn is_sorted_by_ends(found: [Link], direction: Direction) -> Bool {
  every later in 0..found.size {
    every earlier in 0..later {
      ends(found[earlier], direction) <= ends(found[later], direction)
    }
  }
}

proof fn count_copies_by_name(found: [Link], edges: [Edge], nodes: Names, direction: Direction) {
  require mirrors(found, with_weight(edges), nodes)

  claim every at, edge in with_weight(edges) {
    is_repeated(edge, edges, direction) == (copies(found[at], found, direction) > 1)
  } by {
    prove every other, link in found {
      have_same_ends(edge, with_weight(edges)[other], direction)
        == (ends(link, direction) == ends(found[at], direction))
    }
  }
}
