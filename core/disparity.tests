// Returns the p-values of links from one hub to a leaf each.
fn star(weights: [F64]) -> List<F64> {
  spokes =
    List.filled_by(weights.size, at => Link { source: 0, target: u32(at + 1), weight: weights[at] })
  p_values(spokes, weights.size + 1, :undirected)
}

test "a link's p-value is (1 - share)^(degree - 1)" {
  expect star([4.0, 3.0, 1.0]) == [16.0 / 64.0, 25.0 / 64.0, 49.0 / 64.0]
  expect star([19.0, 1.0]) == [0.05, 0.95]
}

test "a link that's alone at both ends is no surprise" { expect star([1000.0]) == [1.0] }

test "weights may be as large or as small as a float can be" {
  largest = F64.max_value()
  expect star([largest, largest]) == [0.5, 0.5]
  expect star([1.5e-323, 5e-324]) == [0.25, 0.75]
  expect star([largest, 5e-324]) == [0.0, 1.0]
}

test "a link that dwarfs the others keeps its digits" {
  expect star([1e30, 1.0])[0].is_near(1e-30, 1e-45)
}

test "a directed network keeps what a node sends apart from what it receives" {
  path = [Link { source: 0, target: 1, weight: 3.0 }, Link { source: 1, target: 2, weight: 1.0 }]
  expect p_values(path, 3, :undirected) == [0.25, 0.75]
  expect p_values(path, 3, :directed) == [1.0, 1.0]

  funnel = [Link { source: 0, target: 1, weight: 3.0 }, Link { source: 2, target: 1, weight: 1.0 }]
  expect p_values(funnel, 3, :directed) == [0.25, 0.75]
}
