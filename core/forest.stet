import graph { UnionFind }
import ./links { Link }

// Says of each link whether it joins two nodes that the links before it leave apart. Those links
// form a spanning forest, as in Kruskal's algorithm. Direction is ignored.
pub fn mark(links: [Link]) -> List<Bool> {
  var components = UnionFind.new(), marks = List<Bool>()
  for link in links { marks.push(components.union(link.source, link.target)) }
  marks
}
