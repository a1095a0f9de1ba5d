// The inner loop of both ways of adding up strata.

pub inline fn add_scaled(edit sums: [F64], terms: [F64], factor: F64) {
  require sums.size == terms.size

  for at, term in terms { sums[at] += term * factor }
}
