// The algebra behind the claims on the totals.

part of totals

spec fn Candidate.has(self, form: Int) -> Bool { (@values().get(form) else 0) != 0 }

// Whether each candidate has a weight for its own form, and none for another candidate's.
spec fn have_own_forms(candidates: [Candidate]) -> Bool {
  every i, candidate in candidates {
    every j, other in candidates { candidate.has(other.form) == (i == j) }
  }
}

// Whether this has the same forms as `earlier`, apart from those that `pivot` has.
spec fn Candidate.is_like(self, earlier: Candidate, pivot: Candidate) -> Bool {
  @form == earlier.form
    and @weights.size == earlier.weights.size
    and every form in 0..@weights.size { pivot.has(form) or @has(form) == earlier.has(form) }
}

spec fn has_no_own_form(weights: [Int], candidates: [Candidate]) -> Bool {
  every candidate in candidates { (weights.get(candidate.form) else 0) == 0 }
}

// Whether conserved weights have to be all zeros if they're 0 for each candidate's own form. If so,
// any others are fixed by those, and are a combination of the candidates.
spec fn miss_nothing(
  candidates: [Candidate],
  form_count: Int,
  transformations: [Transformation],
) -> Bool {
  every weights: Numbers {
    if weights.values.size == form_count
        and is_conserved(weights.values, transformations)
        and has_no_own_form(weights.values, candidates) {
      is_all_zeros(weights.values)
    }
  }
}

spec fn drops_only_a_pivot(
  before: [Candidate],
  after: [Candidate],
  transformation: Transformation,
) -> Bool {
  before == after or any pivot in 0..before.size {
    drops(before, after, pivot) and not before[pivot].survives(transformation)
  }
}

spec fn drops(before: [Candidate], after: [Candidate], pivot: Int) -> Bool {
  after.size == before.size - 1 and every at, candidate in after {
    candidate.form == before[if at < pivot { at } else { at + 1 }].form
  }
}

// A multiple of `weights`, less enough of the candidate that its own form is left with none.
spec fn without(weights: [Int], candidate: Candidate) -> [Int] {
  range_list(0, weights.size).map(
    form => candidate.own_weight() * weights[form]
      - (weights.get(candidate.form) else 0) * (candidate.values().get(form) else 0)
  )
}

spec fn Candidate.own_weight(self) -> Int { @values().get(@form) else 0 }

proof fn gain_without(weights: [Int], candidate: Candidate, transformation: Transformation) {
  require candidate.weights.size == weights.size

  spec share = weights.get(candidate.form) else 0
  claim gain_of(transformation, without(weights, candidate))
    == candidate.own_weight() * gain_of(transformation, weights)
      - share * gain_of(transformation, candidate.values())

  gain_is_linear(
    transformation,
    candidate.own_weight(),
    weights,
    -share,
    candidate.values(),
    without(weights, candidate),
  )
}

proof fn zeros_gain_nothing(weights: [Int], transformation: Transformation) {
  require is_all_zeros(weights)
  claim gain_of(transformation, weights) == 0
}

proof fn eliminating_misses_nothing(
  before: [Candidate],
  after: [Candidate],
  form_count: Int,
  transformations: [Transformation],
) {
  require transformations.size > 0

  spec earlier = transformations[..transformations.size - 1]
  spec last = transformations[transformations.size - 1]

  require every candidate in before {
    candidate.weights.size == form_count and is_conserved(candidate.values(), earlier)
  }

  require have_own_forms(before),
    miss_nothing(before, form_count, earlier),
    drops_only_a_pivot(before, after, last)

  claim miss_nothing(after, form_count, transformations)

  prove every weights: Numbers {
    if weights.values.size == form_count
        and is_conserved(weights.values, transformations)
        and has_no_own_form(weights.values, after) {
      is_all_zeros(weights.values)
    }
  } by {
    prove every pivot in 0..before.size {
      if drops(before, after, pivot) and not before[pivot].survives(last) {
        has_no_own_form(weights.values, before)
      }
    } by {
      prove every at, candidate in before {
        at == pivot or (weights.values.get(candidate.form) else 0) == 0
      } by {
        prove at == pivot or after[if at < pivot { at } else { at - 1 }].form == candidate.form
      }

      pivot_has_no_share(weights.values, before, pivot, earlier, last)
    }
  }
}

// Weights that have no other candidate's form are a multiple of the pivot. The transformation
// changes the pivot and not them, so that multiple is 0.
proof fn pivot_has_no_share(
  weights: [Int],
  candidates: [Candidate],
  pivot: Int,
  earlier: [Transformation],
  last: Transformation,
) {
  require 0 <= pivot < candidates.size,
    have_own_forms(candidates),
    miss_nothing(candidates, weights.size, earlier)
  require candidates[pivot].weights.size == weights.size,
    is_conserved(candidates[pivot].values(), earlier),
    not candidates[pivot].survives(last)
  require is_conserved(weights, earlier), gain_of(last, weights) == 0
  require every at, candidate in candidates {
    at == pivot or (weights.get(candidate.form) else 0) == 0
  }

  claim has_no_own_form(weights, candidates)

  rest = Numbers { values: without(weights, candidates[pivot]) }
  prove every transformation in earlier { gain_of(transformation, rest.values) == 0 } by {
    gain_without(weights, candidates[pivot], transformation)
  }

  // The rest is conserved, and has no candidate's own form.
  prove is_all_zeros(rest.values)
  zeros_gain_nothing(rest.values, last)
  gain_without(weights, candidates[pivot], last)
}

// What's left of some weights once each candidate has been taken out, and the
// fractions that were taken.
spec data Reduction { rest: Numbers, taken: Fractions }

spec fn reduction(weights: [Int], candidates: [Candidate]) -> Reduction {
  last = candidates.last() else return Reduction {
    rest: Numbers { values: weights },
    taken: Fractions { numerators: [], denominator: 1 },
  }

  before = reduction(weights, candidates[..candidates.size - 1])
  Reduction {
    rest: Numbers { values: without(before.rest.values, last) },
    taken: Fractions {
      numerators: before.taken.numerators.map(factor => last.own_weight() * factor)
        + [before.rest.values.get(last.form) else 0],
      denominator: last.own_weight() * before.taken.denominator,
    },
  }
}

proof fn reducing_clears_own_forms(
  weights: [Int],
  candidates: [Candidate],
  transformations: [Transformation],
) {
  require have_own_forms(candidates), is_conserved(weights, transformations)
  require every candidate in candidates {
    candidate.weights.size == weights.size and is_conserved(candidate.values(), transformations)
  }

  spec rest = reduction(weights, candidates).rest.values
  claim rest.size == weights.size
    and is_conserved(rest, transformations)
    and has_no_own_form(rest, candidates)
  claim reduction(weights, candidates).taken.denominator != 0

  if candidates.last() is some(last) {
    earlier = candidates[..candidates.size - 1]
    reducing_clears_own_forms(weights, earlier, transformations)
    prove every transformation in transformations { gain_of(transformation, rest) == 0 } by {
      gain_without(reduction(weights, earlier).rest.values, last, transformation)
    }
  }
}

proof fn reducing_loses_nothing(
  weights: [Int],
  totals: [Total],
  candidates: [Candidate],
  form: Int,
) {
  require are_totals_of(totals, candidates), 0 <= form < weights.size

  spec reduced = reduction(weights, candidates)
  claim reduced.rest.values.size == weights.size and reduced.taken.numerators.size == totals.size
  claim reduced.taken.denominator * weights[form]
    == reduced.rest.values[form] + combined(totals, reduced.taken.numerators, form)

  if candidates.last() is some(last) {
    count = totals.size - 1
    before = reduction(weights, candidates[..count])
    reducing_loses_nothing(weights, totals[..count], candidates[..count], form)
    combined_scales(
      totals[..count],
      before.taken.numerators,
      last.own_weight(),
      reduced.taken.numerators,
      form,
    )
    prove combined(totals, reduced.taken.numerators, form)
      == combined(totals[..count], reduced.taken.numerators, form)
        + reduced.taken.numerators[count] * (last.values().get(form) else 0)
  }
}

proof fn combined_scales(totals: [Total], factors: [Int], scale: Int, scaled: [Int], form: Int) {
  require factors.size >= totals.size,
    scaled.size >= totals.size,
    every at in 0..totals.size { scaled[at] == scale * factors[at] }
  claim combined(totals, scaled, form) == scale * combined(totals, factors, form)

  sum_scaled(
    range_list(0, totals.size),
    scale,
    at => (factors.get(at) else 0) * (totals[at].weights.get(form) else 0),
    at => (scaled.get(at) else 0) * (totals[at].weights.get(form) else 0),
  )
}

proof fn own_forms_make_complete(
  totals: [Total],
  candidates: [Candidate],
  form_count: Int,
  transformations: [Transformation],
) {
  require are_totals_of(totals, candidates),
    have_own_forms(candidates),
    miss_nothing(candidates, form_count, transformations)
  require every candidate in candidates {
    candidate.weights.size == form_count and is_conserved(candidate.values(), transformations)
  }

  claim are_complete(totals, form_count, transformations)

  prove every weights: Numbers {
    if weights.values.size == form_count and is_conserved(weights.values, transformations) {
      any fractions: Fractions { is_combination(weights.values, totals, fractions) }
    }
  } by {
    reduced = reduction(weights.values, candidates)
    reducing_clears_own_forms(weights.values, candidates, transformations)

    // Nothing is left, so the fractions that were taken out make up the weights.
    prove is_all_zeros(reduced.rest.values)
    prove every form, weight in weights.values {
      reduced.taken.denominator * weight == combined(totals, reduced.taken.numerators, form)
    } by {
      reducing_loses_nothing(weights.values, totals, candidates, form)
    }
  }
}

spec fn are_totals_of(totals: [Total], candidates: [Candidate]) -> Bool {
  totals.size == candidates.size
    and every at, total in totals { total.weights == candidates[at].values() }
}

proof fn own_forms_make_independent(totals: [Total], candidates: [Candidate], form_count: Int) {
  require are_totals_of(totals, candidates), have_own_forms(candidates)
  require every candidate in candidates { candidate.weights.size == form_count }
  claim are_independent(totals, form_count)

  prove every factors: Numbers {
    if factors.values.size == totals.size
        and every form in 0..form_count { combined(totals, factors.values, form) == 0 } {
      is_all_zeros(factors.values)
    }
  } by {
    prove every at, factor in factors.values { factor == 0 } by {
      only_its_owner_counts(totals, candidates, factors.values, at)
    }
  }
}

proof fn only_its_owner_counts(
  totals: [Total],
  candidates: [Candidate],
  factors: [Int],
  owner: Int,
) {
  require are_totals_of(totals, candidates), have_own_forms(candidates)
  require factors.size == totals.size, 0 <= owner < totals.size

  spec form = candidates[owner].form
  claim combined(totals, factors, form) == factors[owner] * totals[owner].weights[form]

  sum_differs_at(
    range_list(0, totals.size),
    owner,
    at => (factors.get(at) else 0) * (totals[at].weights.get(form) else 0),
    _ => 0,
  )
}

proof fn gain_is_linear(
  transformation: Transformation,
  x: Int,
  a: [Int],
  y: Int,
  b: [Int],
  sum: [Int],
) {
  require a.size == sum.size, b.size == sum.size
  require every at in 0..sum.size { sum[at] == x * a[at] + y * b[at] }
  claim gain_of(transformation, sum)
    == x * gain_of(transformation, a) + y * gain_of(transformation, b)

  weight_is_linear(transformation.consumed, x, a, y, b, sum)
  weight_is_linear(transformation.produced, x, a, y, b, sum)
}

proof fn weight_is_linear(side: [Term], x: Int, a: [Int], y: Int, b: [Int], sum: [Int]) {
  require a.size == sum.size, b.size == sum.size
  require every at in 0..sum.size { sum[at] == x * a[at] + y * b[at] }
  claim weight_of(side, sum) == x * weight_of(side, a) + y * weight_of(side, b)

  if side.size > 0 { weight_is_linear(side[..side.size - 1], x, a, y, b, sum) }
}
