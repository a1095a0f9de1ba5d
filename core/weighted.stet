// Checks the user's weighted edges, and turns them into links.
import ./links { Direction, Link, NodeId }
import ./names { Names }

// An edge between two different nodes. A weight of 0 means that there's no edge.
pub data Edge { source: Text, target: Text, weight: F64 }

pub type Flaw = bad_weight | self_loop | repeated

// An edge that was refused, and why.
pub data InvalidEdge { edge: Edge, flaw: Flaw }

pub InvalidEdge is Shown {
  fn text(self) -> Text {
    problem: Text = match @flaw {
      :bad_weight => "has the weight {@edge.weight}, but a weight must be finite and at least 0"
      :self_loop => "joins a node to itself"
      :repeated => "joins two nodes that an earlier edge already joins"
    }

    "the edge from \"{@edge.source}\" to \"{@edge.target}\" {problem}"
  }
}

pub fn node_names(edges: [Edge]) -> Names {
  var seen = Set<Text>()
  for edge in edges {
    seen.add(edge.source)
    seen.add(edge.target)
  }

  Names.new(seen)
}

pub spec fn stands_for(link: Link, edge: Edge, nodes: Names) -> Bool {
  link.source < nodes.count()
    and nodes.name(link.source) == edge.source
    and link.target < nodes.count()
    and nodes.name(link.target) == edge.target
    and identical(link.weight, edge.weight)
}

// Returns a link for each edge that has weight, in the order of their ends.
pub fn to_links(edges: [Edge], nodes: Names, direction: Direction) -> List<Link> {
  claim if succeeds {
    every link in result {
      any edge in edges { stands_for(link, edge, nodes) }
    }
  }

  claim if succeeds {
    every edge in edges {
      edge.weight == 0.0 or any link in result { stands_for(link, edge, nodes) }
    }
  }

  claim if succeeds { result.size == edges.count(edge => edge.weight != 0.0) }

  var found = List<Link>()
  for edge in edges {
    if not edge.weight.is_finite() or edge.weight < 0.0 {
      fail InvalidEdge { edge, flaw: :bad_weight }
    }

    if edge.weight == 0.0 { continue }

    // Counting a loop and dropping it give different scores, so the user has to choose.
    if edge.source == edge.target { fail InvalidEdge { edge, flaw: :self_loop } }
    found.push(Link {
      source: nodes.id(edge.source),
      target: nodes.id(edge.target),
      weight: edge.weight,
    })
  }

  found.sort_by_int(link => ends(link, direction).1)
  found.sort_by_int(link => ends(link, direction).0)
  if first_repeat(found, direction) is some(link) {
    // Adding the two up would invent a weight, and keeping both would inflate their nodes' degrees.
    edge = Edge {
      source: nodes.name(link.source),
      target: nodes.name(link.target),
      weight: link.weight,
    }

    fail InvalidEdge { edge, flaw: :repeated }
  }

  found
}

// Two links are the same edge if this returns the same pair for both.
fn ends(link: Link, direction: Direction) -> (NodeId, NodeId) {
  match direction {
    :undirected => (min(link.source, link.target), max(link.source, link.target))
    :directed => (link.source, link.target)
  }
}

fn first_repeat(sorted: [Link], direction: Direction) -> Link? {
  for at in 1..sorted.size {
    if ends(sorted[at - 1], direction) == ends(sorted[at], direction) { return sorted[at] }
  }

  none
}
