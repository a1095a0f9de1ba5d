// Works in 64ths, which floats hold exactly.
fn adjust_64ths(counts: [F64], family: Family, correction: Correction) -> List<F64> {
  adjust(counts.map(count => count / 64.0), family, correction).map(p => p * 64.0)
}

test "each correction gives the answer worked out by hand" {
  family = Family { candidates: 6, tests_per_candidate: 1 }
  p_values = [1.0, 4.0, 4.5, 40.0]
  expect adjust_64ths(p_values, family, :uncorrected) == p_values
  expect adjust_64ths(p_values, family, :bonferroni) == [6.0, 24.0, 27.0, 64.0]
  expect adjust_64ths(p_values, family, :holm) == [6.0, 20.0, 20.0, 64.0]
  expect adjust_64ths(p_values, family, :benjamini_hochberg) == [6.0, 9.0, 9.0, 60.0]
}

test "a second test of each edge doubles a corrected p-value" {
  correction = each(Correction.all)
  expected = if correction is :uncorrected { 3.0 } else { 6.0 }
  expect adjust_64ths([3.0], Family { candidates: 1, tests_per_candidate: 2 }, correction)
    == [expected]
}

test "adjusting keeps the order and the ties, and flatters no edge" (
  draws: List<u8>,
  unlisted: u8,
  correction: Correction,
) {
  p_values = draws.sorted().map(draw => (F64(draw) / 255.0).powi(3))
  family = Family { candidates: draws.size + unlisted, tests_per_candidate: 1 }
  adjusted = adjust(p_values, family, correction)
  expect adjusted.is_sorted()
  for at, p_value in p_values {
    expect p_value <= adjusted[at] <= 1.0
    if at > 0 and p_values[at - 1] == p_value { expect adjusted[at - 1] == adjusted[at] }
  }
}
