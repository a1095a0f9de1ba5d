import graph { UnionFind }
import ./links { Link, NodeId }
import ./pieces

// Says of each link whether it joins two nodes that the links before it leave apart. Those links
// form a spanning forest, as in Kruskal's algorithm. Direction is ignored.
pub fn mark(links: [Link]) -> List<Bool> {
  claim result.size == links.size
  claim every at, is_marked in result {
    is_marked == not pieces.connect_ends_of(links[..at], links[at])
  }

  claim every split: Split {
    if no_mark_crosses(links, result, split) {
      every link in links { not split.is_crossed_by(link) }
    }
  }

  var components = UnionFind.new(), marks = List<Bool>()
  for at, link in links {
    invariant marks.size == at
    invariant every node: NodeId {
      components.smallest_in_set(node) == pieces.leader(links[..at], node)
    }

    invariant every split: Split {
      if no_mark_crosses(links, marks, split) {
        every node: NodeId {
          split.one_side.has(node) == split.one_side.has(components.smallest_in_set(node))
        }
      }
    }

    marks.push(components.union(link.source, link.target))
  }

  marks
}

// A split of the nodes in two. Some links connect all that the rest do if they cross
// every split that the rest cross.
pub spec data Split { one_side: List<Int> }

pub spec fn Split.is_crossed_by(self, link: Link) -> Bool {
  @one_side.has(link.source) != @one_side.has(link.target)
}

// Whether none of the marked links crosses the split.
pub spec fn no_mark_crosses(links: [Link], marks: [Bool], split: Split) -> Bool {
  marks.size <= links.size
    and every at, is_marked in marks { not (is_marked and split.is_crossed_by(links[at])) }
}
