// Slow, plain versions of the textbook definitions. They call nothing of the package's.
import backbone { Edge }

pub fn is_close(actual: F64, expected: F64) -> Bool { actual.is_near(expected, expected * 1e-9) }

pub fn disparity(edges: [Edge], edge: Edge, is_directed: Bool) -> F64 {
  at_source = edges.filter(
    other => other.source == edge.source or (not is_directed and other.target == edge.source)
  )
  at_target = edges.filter(
    other => other.target == edge.target or (not is_directed and other.source == edge.target)
  )
  min(disparity_among(at_source, edge), disparity_among(at_target, edge))
}

fn disparity_among(rivals: [Edge], edge: Edge) -> F64 {
  strength = rivals.sum(rival => rival.weight)
  degree = rivals.count(rival => rival.weight > 0.0)
  (1.0 - edge.weight / strength).powi(degree - 1)
}
