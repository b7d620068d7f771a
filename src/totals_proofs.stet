// The algebra behind the claims on the totals.

part of totals

spec fn Candidate.has(self, form: Int) -> Bool { (@values().get(form) else 0) != 0 }

// Whether each candidate has a weight for its own form, and none for another candidate's.
spec fn have_own_forms(candidates: [Candidate]) -> Bool {
  every i, candidate in candidates {
    every j, other in candidates { candidate.has(other.form) == (i == j) }
  }
}

// Whether this has the same forms as `earlier`, apart from those that `pivot` has.
spec fn Candidate.is_like(self, earlier: Candidate, pivot: Candidate) -> Bool {
  @form == earlier.form
    and @weights.size == earlier.weights.size
    and every form in 0..@weights.size { pivot.has(form) or @has(form) == earlier.has(form) }
}

spec fn are_totals_of(totals: [Total], candidates: [Candidate]) -> Bool {
  totals.size == candidates.size
    and every at, total in totals { total.weights == candidates[at].values() }
}

proof fn own_forms_make_independent(totals: [Total], candidates: [Candidate], form_count: Int) {
  require are_totals_of(totals, candidates), have_own_forms(candidates)
  require every candidate in candidates { candidate.weights.size == form_count }
  claim are_independent(totals, form_count)

  prove every factors: Numbers {
    if factors.values.size == totals.size
        and every form in 0..form_count { combined(totals, factors.values, form) == 0 } {
      is_all_zeros(factors.values)
    }
  } by {
    prove every at, factor in factors.values { factor == 0 } by {
      only_its_owner_counts(totals, candidates, factors.values, at)
    }
  }
}

proof fn only_its_owner_counts(
  totals: [Total],
  candidates: [Candidate],
  factors: [Int],
  owner: Int,
) {
  require are_totals_of(totals, candidates), have_own_forms(candidates)
  require factors.size == totals.size, 0 <= owner < totals.size

  spec form = candidates[owner].form
  claim combined(totals, factors, form) == factors[owner] * totals[owner].weights[form]

  sum_differs_at(
    range_list(0, totals.size),
    owner,
    at => (factors.get(at) else 0) * (totals[at].weights.get(form) else 0),
    _ => 0,
  )
}

proof fn gain_is_linear(
  transformation: Transformation,
  x: Int,
  a: [Int],
  y: Int,
  b: [Int],
  sum: [Int],
) {
  require a.size == sum.size, b.size == sum.size
  require every at in 0..sum.size { sum[at] == x * a[at] + y * b[at] }
  claim gain_of(transformation, sum)
    == x * gain_of(transformation, a) + y * gain_of(transformation, b)

  weight_is_linear(transformation.consumed, x, a, y, b, sum)
  weight_is_linear(transformation.produced, x, a, y, b, sum)
}

proof fn weight_is_linear(side: [Term], x: Int, a: [Int], y: Int, b: [Int], sum: [Int]) {
  require a.size == sum.size, b.size == sum.size
  require every at in 0..sum.size { sum[at] == x * a[at] + y * b[at] }
  claim weight_of(side, sum) == x * weight_of(side, a) + y * weight_of(side, b)

  if side.size > 0 { weight_is_linear(side[..side.size - 1], x, a, y, b, sum) }
}
