// Finds the weighted totals of the forms that no transformation changes, by elimination in whole
// numbers. It starts with one total for each form. For each transformation, it picks one of the
// totals that would change, uses it to cancel the change in the others, and drops it.

part totals_proofs

import big { Integer, Nat }
import ./balance { Term, Transformation, gain_of, weight_of }

// The sum of each form's amount times its weight. There's a weight for every form.
pub data Total { weights: List<Int> }

// Whole numbers of any size.
pub spec data Numbers { values: [Int] }

// The weight of a form in the sum of the totals, when each is multiplied by its factor.
spec fn combined(totals: [Total], factors: [Int], form: Int) -> Int {
  range_list(0, totals.size)
    .sum(at => (factors.get(at) else 0) * (totals[at].weights.get(form) else 0))
}

// Whether no total is a combination of the others.
pub spec fn are_independent(totals: [Total], form_count: Int) -> Bool {
  every factors: Numbers {
    if factors.values.size == totals.size
        and every form in 0..form_count { combined(totals, factors.values, form) == 0 } {
      is_all_zeros(factors.values)
    }
  }
}

// Whether any weights that every transformation conserves are a combination of the totals.
pub spec fn are_complete(
  totals: [Total],
  form_count: Int,
  transformations: [Transformation],
) -> Bool {
  every weights: Numbers {
    if weights.values.size == form_count and is_conserved(weights.values, transformations) {
      any fractions: Fractions { is_combination(weights.values, totals, fractions) }
    }
  }
}

// A factor for each total, over a common denominator.
pub spec data Fractions { numerators: [Int], denominator: Int }

spec fn is_combination(weights: [Int], totals: [Total], fractions: Fractions) -> Bool {
  fractions.denominator != 0 and every form, weight in weights {
    fractions.denominator * weight == combined(totals, fractions.numerators, form)
  }
}

spec fn is_conserved(weights: [Int], transformations: [Transformation]) -> Bool {
  every transformation in transformations { gain_of(transformation, weights) == 0 }
}

spec fn is_all_zeros(numbers: [Int]) -> Bool {
  every number in numbers { number == 0 }
}

// Weights can grow far past 64 bits on the way, even where those of the answer are small. `form` is
// the one whose amount it started as, which no other candidate has a weight for.
type Candidate { form: Size, weights: List<Integer> }

spec fn Candidate.values(self) -> [Int] { @weights.map(weight => weight.value()) }

spec fn Candidate.survives(self, transformation: Transformation) -> Bool {
  gain_of(transformation, @values()) == 0
}

spec fn all_survive(candidates: [Candidate], transformation: Transformation) -> Bool {
  every candidate in candidates { candidate.survives(transformation) }
}

// Returns independent totals of which every conserved total is a combination, or none if one of
// their weights doesn't fit in an Int.
pub fn conserved_totals(form_count: Size, transformations: [Transformation]) -> List<Total>? {
  require transformations.all(transformation => transformation.is_among(form_count))
  claim if result is some(totals) {
    every total in totals {
      total.weights.size == form_count
        and every transformation in transformations { gain_of(transformation, total.weights) == 0 }
    }
  }

  claim if result is some(totals) {
    are_independent(totals, form_count) and are_complete(totals, form_count, transformations)
  }

  var candidates = List.filled_by(form_count, form => amount_of(form, form_count))
  for at, transformation in transformations {
    invariant every candidate in candidates {
      candidate.weights.size == form_count
        and every earlier in transformations[..at] { candidate.survives(earlier) }
    }

    invariant have_own_forms(candidates)
      and miss_nothing(candidates, form_count, transformations[..at])

    spec before = candidates
    eliminate(edit candidates, form_count, transformation)
    proof eliminating_misses_nothing(before, candidates, form_count, transformations[..at + 1])
  }

  var totals = List<Total>()
  for candidate in candidates { totals.push(try candidate.to_total()) }

  proof own_forms_make_independent(totals, candidates, form_count)
  proof own_forms_make_complete(totals, candidates, form_count, transformations)
  totals
}

fn amount_of(form: Size, form_count: Size) -> Candidate {
  claim result.weights.size == form_count and result.form == form
  claim every other in 0..form_count { result.has(other) == (other == form) }

  Candidate {
    form,
    weights: List.filled_by(form_count, each_form => Integer.from_int(Int(each_form == form))),
  }
}

// Leaves only candidates that `transformation` doesn't change.
fn eliminate(edit candidates: List<Candidate>, form_count: Size, transformation: Transformation) {
  proved require transformation.is_among(form_count)
  proved require every candidate in candidates { candidate.weights.size == form_count }
  claim every candidate in candidates { candidate.weights.size == form_count }
  proved require have_own_forms(candidates)
  claim all_survive(candidates, transformation) and have_own_forms(candidates)
  claim drops_only_a_pivot(old candidates, candidates, transformation)
  claim every other: Transformation {
    if all_survive(old candidates, other) { all_survive(candidates, other) }
  }

  signs = candidates.map(candidate => candidate.gain(transformation).sign())
  pivot = candidates.remove(choose_pivot(signs) else return)
  spec others = candidates
  for at, edit candidate in candidates {
    invariant every done in 0..at { candidates[done].is_like(others[done], pivot) }

    if not candidate.gain(transformation).is_zero() {
      candidate = cancel(candidate, pivot, transformation)
    }
  }
}

// Any total that changes would do. One from the smaller side, the gainers or the losers, is mostly
// added to the others and not subtracted, which gives sums that a chemist would recognize.
fn choose_pivot(signs: [Int]) -> Size? {
  claim if result is some(at) {
    at < signs.size and signs[at] != 0
  } else {
    every sign in signs { sign == 0 }
  }

  gainers = signs.count(sign => sign > 0)
  losers = signs.count(sign => sign < 0)
  if gainers <= losers and signs.find_where(sign => sign > 0) is some(at) { return at }
  signs.find_where(sign => sign < 0) else signs.find_where(sign => sign > 0)
}

// Adds enough of `pivot` to a positive multiple of `candidate` that `transformation` leaves the sum
// unchanged.
fn cancel(candidate: Candidate, pivot: Candidate, transformation: Transformation) -> Candidate {
  proved require pivot.weights.size == candidate.weights.size
  proved require transformation.is_among(candidate.weights.size)
  claim result.weights.size == candidate.weights.size and result.survives(transformation)
  claim if not pivot.survives(transformation) { result.is_like(candidate, pivot) }
  claim every other: Transformation {
    if candidate.survives(other) and pivot.survives(other) { result.survives(other) }
  }

  gain = candidate.gain(transformation)
  pivot_gain = pivot.gain(transformation)
  (x, y) = if pivot_gain.negative { (pivot_gain.neg(), gain) } else { (pivot_gain, gain.neg()) }
  combine(x, candidate, y, pivot).in_lowest_terms()
}

fn combine(x: Integer, a: Candidate, y: Integer, b: Candidate) -> Candidate {
  proved require a.weights.size == b.weights.size
  claim result.weights.size == a.weights.size
  claim if x.value() != 0 { result.is_like(a, b) }
  claim every transformation: Transformation {
    gain_of(transformation, result.values())
      == x.value() * gain_of(transformation, a.values())
        + y.value() * gain_of(transformation, b.values())
  } by {
    gain_is_linear(transformation, x.value(), a.values(), y.value(), b.values(), result.values())
  }

  weights = List.filled_by(a.weights.size, at => x.mul(a.weights[at]).add(y.mul(b.weights[at])))
  Candidate { form: a.form, weights }
}

fn Candidate.in_lowest_terms(self) -> Candidate {
  claim result.weights.size == @weights.size and result.form == @form
  claim every form in 0..@weights.size { result.has(form) == @has(form) }
  claim every transformation: Transformation {
    if @survives(transformation) { result.survives(transformation) }
  }

  var common = Nat.zero()
  for weight in @weights { common = common.gcd(weight.magnitude) }
  divisor = common.to_integer()
  if divisor.is_zero() {
    panic("the candidates are independent, so none is all zeros")
  }

  reduced = Candidate {
    form: @form,
    weights: @weights.map(weight => divide_exactly(weight, divisor)),
  }

  prove every transformation: Transformation {
    gain_of(transformation, @values())
      == divisor.value() * gain_of(transformation, reduced.values())
  } by {
    gain_is_linear(transformation, divisor.value(), reduced.values(), 0, @values(), @values())
  }

  reduced
}

fn divide_exactly(number: Integer, divisor: Integer) -> Integer {
  claim number.value() == divisor.value() * result.value()

  if number.div_rem_truncated(divisor) is some(division) and division.remainder.is_zero() {
    return division.quotient
  }

  panic("a greatest common divisor divides each of its numbers")
}

fn Candidate.gain(self, transformation: Transformation) -> Integer {
  proved require transformation.is_among(@weights.size)
  claim result.value() == gain_of(transformation, @values())

  @weigh(transformation.produced).sub(@weigh(transformation.consumed))
}

fn Candidate.weigh(self, side: [Term]) -> Integer {
  proved require side.all(term => term.form < @weights.size)
  claim result.value() == weight_of(side, @values())

  var sum = Integer.from_int(0)
  for term in side { sum = sum.add(@weights[term.form].mul_int(term.count)) }

  sum
}

fn Candidate.to_total(self) -> Total? {
  claim if result is some(total) { total.weights == @values() }

  var weights = List<Int>()
  for weight in @weights { weights.push(try weight.to_int()) }
  Total { weights }
}
