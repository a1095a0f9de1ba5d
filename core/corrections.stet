// Adjusts p-values for the number of edges that were tested.

pub type Correction =
  // On average, at most the threshold's share of the survivors are flukes.
  | benjamini_hochberg
  // The chance that any survivor is a fluke is at most the threshold.
  | holm
  // The same promise as Holm's, by a simpler rule that may keep fewer edges.
  | bonferroni
  // Each test is judged as if it were the only one. A weighted edge has one at each end.
  | uncorrected

// All the tests that could have let an edge through.
pub data Family {
  // The number of possible edges. Any that aren't listed have a p-value of 1.
  candidates: Int,
  // An edge's p-value is the smallest from this many tests.
  tests_per_candidate: Int,
} where candidates >= 0, tests_per_candidate >= 1

// Given p-values in ascending order, returns the tightest threshold that each one passes.
pub fn adjust(p_values: [F64], family: Family, correction: Correction) -> List<F64> {
  require p_values.size <= family.candidates
  proved require are_probabilities(p_values) and is_ascending(p_values)

  claim result.size == p_values.size and are_probabilities(result) and is_ascending(result)

  var adjusted =
    List.filled_by(p_values.size, at => min(p_values[at] * penalty(at, family, correction), 1.0))
  match correction {
    :benjamini_hochberg => lower_to_later_minimum(edit adjusted)
    :holm => raise_to_earlier_maximum(edit adjusted)
    :bonferroni | :uncorrected => {}
  }

  adjusted
}

// Returns what a p-value is multiplied by. The smallest has rank 0.
fn penalty(rank: Size, family: Family, correction: Correction) -> F64 {
  tests_each = F64(family.tests_per_candidate)
  match correction {
    :benjamini_hochberg => tests_each * F64(family.candidates) / F64(rank + 1)
    :holm => tests_each * F64(family.candidates - rank)
    :bonferroni => tests_each * F64(family.candidates)
    :uncorrected => 1.0
  }
}

// An edge passes if any less surprising one does.
fn lower_to_later_minimum(edit values: [F64]) {
  proved require are_probabilities(values)

  claim are_probabilities(values) and is_ascending(values)

  for at in reverse 1..values.size { values[at - 1] = min(values[at - 1], values[at]) }
}

// An edge passes only if every more surprising one does.
fn raise_to_earlier_maximum(edit values: [F64]) {
  proved require are_probabilities(values)

  claim are_probabilities(values) and is_ascending(values)

  for at in 1..values.size { values[at] = max(values[at - 1], values[at]) }
}

pub spec fn are_probabilities(values: [F64]) -> Bool {
  every value in values { 0.0 <= value <= 1.0 }
}

pub spec fn is_ascending(values: [F64]) -> Bool {
  every later in 0..values.size {
    every earlier in 0..later { values[earlier] <= values[later] }
  }
}
