// Rules that span several calls. They're only here to be proved.

part of cocoa

// Whatever the amounts are, and however many times a transformation runs, forward or backward, the
// fat and each reported total stay as they were.
pub proof fn running_changes_no_total(
  scheme: Scheme,
  transformation: Transformation,
  runs: Int,
  amounts: [Int],
) {
  require scheme.transformations().has(transformation), amounts.size == scheme.forms().size
  claim is_unchanged(fats_of(scheme.forms()), amounts, transformation, runs)
  claim every total in scheme.totals() {
    is_unchanged(total.weights, amounts, transformation, runs)
  }

  no_gain_is_no_change(fats_of(scheme.forms()), amounts, transformation, runs)

  // The same reason holds for each total, since a Scheme claims that none of them gains.
  prove every total in scheme.totals() {
    is_unchanged(total.weights, amounts, transformation, runs)
  } by {
    no_gain_is_no_change(total.weights, amounts, transformation, runs)
  }
}

spec fn is_unchanged(
  weights: [Int],
  amounts: [Int],
  transformation: Transformation,
  runs: Int,
) -> Bool {
  weighted_sum(weights, amounts_after(amounts, transformation, runs))
    == weighted_sum(weights, amounts)
}

spec fn weighted_sum(weights: [Int], amounts: [Int]) -> Int {
  range_list(0, amounts.size).sum(form => (weights.get(form) else 0) * amounts[form])
}

spec fn amounts_after(amounts: [Int], transformation: Transformation, runs: Int) -> [Int] {
  with_terms(with_terms(amounts, transformation.consumed, -runs), transformation.produced, runs)
}

// Adds `times` times each term to the amount of its form.
spec fn with_terms(amounts: [Int], terms: [Term], times: Int) -> [Int] {
  claim result.size == amounts.size

  term = terms.last() else return amounts
  before = with_terms(amounts, terms[..terms.size - 1], times)
  amount = before.get(term.form) else return before
  before.with_item_at(term.form, amount + times * term.count)
}

proof fn no_gain_is_no_change(
  weights: [Int],
  amounts: [Int],
  transformation: Transformation,
  runs: Int,
) {
  require weights.size == amounts.size, gain_of(transformation, weights) == 0
  claim is_unchanged(weights, amounts, transformation, runs)

  terms_add_their_weight(weights, amounts, transformation.consumed, -runs)
  terms_add_their_weight(
    weights,
    with_terms(amounts, transformation.consumed, -runs),
    transformation.produced,
    runs,
  )
}

proof fn terms_add_their_weight(weights: [Int], amounts: [Int], terms: [Term], times: Int) {
  require weights.size == amounts.size
  claim weighted_sum(weights, with_terms(amounts, terms, times))
    == weighted_sum(weights, amounts) + times * weight_of(terms, weights)

  if terms.last() is some(term) {
    earlier = terms[..terms.size - 1]
    terms_add_their_weight(weights, amounts, earlier, times)
    if term.form < amounts.size {
      adding_adds_its_weight(
        weights,
        with_terms(amounts, earlier, times),
        term.form,
        times * term.count,
      )
    }
  }
}

proof fn adding_adds_its_weight(weights: [Int], amounts: [Int], form: Int, extra: Int) {
  require weights.size == amounts.size, 0 <= form < amounts.size
  claim weighted_sum(weights, amounts.with_item_at(form, amounts[form] + extra))
    == weighted_sum(weights, amounts) + weights[form] * extra

  changed = amounts.with_item_at(form, amounts[form] + extra)
  sum_differs_at(
    range_list(0, amounts.size),
    form,
    at => (weights.get(at) else 0) * changed[at],
    at => (weights.get(at) else 0) * amounts[at],
  )
}

// But for rounding, the net rates change neither the fat nor a reported total. Any finite doubles
// are whole numbers times one power of 2, so whole-number rates stand for them all.
pub proof fn net_rates_change_no_total(scheme: Scheme, rates: [Int]) {
  require rates.size == scheme.transformations().size
  claim drift(fats_of(scheme.forms()), scheme.transformations(), rates) == 0
  claim every total in scheme.totals() {
    drift(total.weights, scheme.transformations(), rates) == 0
  }

  no_gain_is_no_drift(fats_of(scheme.forms()), scheme.transformations(), rates)
}

// How fast the net rates change a total.
spec fn drift(weights: [Int], transformations: [Transformation], rates: [Int]) -> Int {
  range_list(0, weights.size)
    .sum(form => weights[form] * exact_net_rate(transformations, rates, form))
}

// This is `net_rate_of`, with nothing rounded.
spec fn exact_net_rate(transformations: [Transformation], rates: [Int], form: Int) -> Int {
  last = transformations.last() else return 0
  at = transformations.size - 1
  exact_net_rate(transformations[..at], rates, form)
    + change_of(last, form) * (rates.get(at) else 0)
}

proof fn no_gain_is_no_drift(weights: [Int], transformations: [Transformation], rates: [Int]) {
  require every transformation in transformations { gain_of(transformation, weights) == 0 }
  claim drift(weights, transformations, rates) == 0

  if transformations.last() is some(last) {
    at = transformations.size - 1
    rate = rates.get(at) else 0
    no_gain_is_no_drift(weights, transformations[..at], rates)
    changes_add_up_to_gain(last, weights)
    forms = range_list(0, weights.size)
    sums_add(
      forms.map(form => weights[form] * exact_net_rate(transformations[..at], rates, form)),
      rate,
      forms.map(form => weights[form] * change_of(last, form)),
      forms.map(form => weights[form] * exact_net_rate(transformations, rates, form)),
    )
  }
}

proof fn sums_add(a: [Int], factor: Int, b: [Int], both: [Int]) {
  require a.size == both.size, b.size == both.size
  require every at in 0..both.size { both[at] == a[at] + factor * b[at] }
  claim both.sum() == a.sum() + factor * b.sum()

  last = both.size - 1
  if last >= 0 { sums_add(a[..last], factor, b[..last], both[..last]) }
}

proof fn changes_add_up_to_gain(transformation: Transformation, weights: [Int]) {
  claim range_list(0, weights.size).sum(form => weights[form] * change_of(transformation, form))
    == gain_of(transformation, weights)

  counts_add_up_to_weight(transformation.consumed, weights)
  counts_add_up_to_weight(transformation.produced, weights)
}

proof fn counts_add_up_to_weight(side: [Term], weights: [Int]) {
  claim range_list(0, weights.size).sum(form => weights[form] * count_of(side, form))
    == weight_of(side, weights)

  if side.last() is some(term) {
    earlier = side[..side.size - 1]
    counts_add_up_to_weight(earlier, weights)
    if term.form < weights.size {
      sum_differs_at(
        range_list(0, weights.size),
        term.form,
        form => weights[form] * count_of(side, form),
        form => weights[form] * count_of(earlier, form),
      )
    }
  }
}

// The fat that one run converts is also what the shrinking forms lose, so a transformation that
// runs backward is weighed fairly.
pub proof fn fat_gained_is_fat_lost(scheme: Scheme, transformation: Transformation) {
  require scheme.transformations().has(transformation)

  spec forms = scheme.forms()
  claim fat_moved_by(transformation, forms) == range_list(0, forms.size)
    .sum(form => max(-change_of(transformation, form), 0) * forms[form].fat)

  changes_add_up_to_gain(transformation, fats_of(forms))
  places = range_list(0, forms.size)
  sums_add(
    places.map(form => max(-change_of(transformation, form), 0) * forms[form].fat),
    1,
    places.map(form => fats_of(forms)[form] * change_of(transformation, form)),
    places.map(form => max(change_of(transformation, form), 0) * forms[form].fat),
  )
}

// If no transformation lowers a form, then neither does their sum in doubles.
proof fn gains_add_up(transformations: [Transformation], rates: [F64], form: Int) {
  claim if transformations.size <= rates.size and every at, transformation in transformations {
    has_64_bits(change_of(transformation, form))
      and not lowers(change_of(transformation, form), rates[at])
  } {
    not (net_rate_of(transformations, rates, form) < 0.0)
  }

  if transformations.last() is some(last) and has_64_bits(change_of(last, form)) {
    at = transformations.size - 1
    gains_add_up(transformations[..at], rates, form)
    gain_is_added(
      net_rate_of(transformations[..at], rates, form),
      change_of(last, form),
      rates.get(at) else F64.nan(),
    )
  }
}

proof fn gain_is_added(sum: F64, change: Int, rate: F64) {
  require has_64_bits(change)
  claim sum < 0.0 or change == 0 or lowers(change, rate) or not (sum + F64(change) * rate < 0.0)

  prove if change > 0 { F64(change) > 0.0 }
  prove if change < 0 { F64(change) < 0.0 }
}

spec fn has_64_bits(change: Int) -> Bool { Int.min_value() <= change <= Int.max_value() }

// If a derivative is listed as always zero, then changing its quantity, by however much, leaves the
// form's net rate the same to the last bit, whatever the parameters' values are.
pub fn always_zero_means_no_dependence(
  scheme: Scheme,
  partial: Partial,
  before: State,
  values_before: [F64],
  after: State,
  values_after: [F64],
  edit work: [F64],
  edit net_before: [F64],
  edit net_after: [F64],
) -> Bool fails Problem {
  claim if succeeds
      and result
      and differ_only_in(
        partial.quantity,
        scheme.inputs(before, values_before),
        scheme.inputs(after, values_after),
      ) {
    identical(net_before[partial.form], net_after[partial.form])
  }

  if not scheme.is_always_zero(partial) { return false }

  scheme.net_rates_with(before, values_before, edit work, edit net_before)
  scheme.net_rates_with(after, values_after, edit work, edit net_after)
  proof unmentioned_has_no_effect(
    scheme.kinetics.formulas,
    scheme.kinetics.net_rates[partial.form],
    partial.quantity,
    scheme.inputs(before, values_before),
    scheme.inputs(after, values_after),
  )

  true
}

spec fn differ_only_in(quantity: Quantity, a: Inputs, b: Inputs) -> Bool {
  (quantity is :temperature or identical(a.temperature, b.temperature))
    and a.amounts.size == b.amounts.size
    and every form in 0..a.amounts.size {
      quantity == :amount(form) or identical(a.amounts[form], b.amounts[form])
    }
    and a.parameters.size == b.parameters.size
    and every at in 0..a.parameters.size {
      quantity == :parameter(at) or identical(a.parameters[at], b.parameters[at])
    }
}

proof fn unmentioned_has_no_effect(
  formulas: Formulas,
  id: Id,
  quantity: Quantity,
  a: Inputs,
  b: Inputs,
) {
  decreases id
  claim if differ_only_in(quantity, a, b) and not formulas.mentions(id, quantity) {
    identical(formulas.value(id, a), formulas.value(id, b))
  }

  match formulas.nodes.get(id) {
    some(:unary(_, operand)) => unmentioned_has_no_effect(formulas, operand, quantity, a, b)
    some(:binary(_, left, right)) => {
      unmentioned_has_no_effect(formulas, left, quantity, a, b)
      unmentioned_has_no_effect(formulas, right, quantity, a, b)
    }
    some(:choice(condition, left, right)) => {
      unmentioned_has_no_effect(formulas, condition, quantity, a, b)
      unmentioned_has_no_effect(formulas, left, quantity, a, b)
      unmentioned_has_no_effect(formulas, right, quantity, a, b)
    }
    else => {}
  }
}
