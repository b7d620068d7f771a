// Rules that span several calls. They're only here to be proved.

part of cocoa

// If a derivative is listed as always zero, then changing its quantity, by however much, leaves the
// form's net rate the same to the last bit.
pub fn always_zero_means_no_dependence(
  scheme: Scheme,
  partial: Partial,
  before: State,
  after: State,
  edit work: [F64],
  edit net_before: [F64],
  edit net_after: [F64],
) -> Bool fails Problem {
  claim if succeeds and result and differ_only_in(partial.quantity, before, after) {
    identical(net_before[partial.form], net_after[partial.form])
  }

  if not scheme.is_always_zero(partial) { return false }

  scheme.net_rates(before, edit work, edit net_before)
  scheme.net_rates(after, edit work, edit net_after)
  proof unmentioned_has_no_effect(
    scheme.kinetics.formulas,
    scheme.kinetics.net_rates[partial.form],
    partial.quantity,
    before,
    after,
  )

  true
}

spec fn differ_only_in(quantity: Quantity, a: State, b: State) -> Bool {
  (quantity is :temperature or identical(a.temperature, b.temperature))
    and a.amounts.size == b.amounts.size
    and every form in 0..a.amounts.size {
      quantity == :amount(form) or identical(a.amounts[form], b.amounts[form])
    }
}

proof fn unmentioned_has_no_effect(
  formulas: Formulas,
  id: Id,
  quantity: Quantity,
  a: State,
  b: State,
) {
  decreases id
  claim if differ_only_in(quantity, a, b) and not formulas.mentions(id, quantity) {
    identical(
      formulas.value(id, a.temperature, a.amounts),
      formulas.value(id, b.temperature, b.amounts),
    )
  }

  match formulas.nodes.get(id) {
    some(:unary(_, operand)) => unmentioned_has_no_effect(formulas, operand, quantity, a, b)
    some(:binary(_, left, right)) => {
      unmentioned_has_no_effect(formulas, left, quantity, a, b)
      unmentioned_has_no_effect(formulas, right, quantity, a, b)
    }
    some(:choice(condition, left, right)) => {
      unmentioned_has_no_effect(formulas, condition, quantity, a, b)
      unmentioned_has_no_effect(formulas, left, quantity, a, b)
      unmentioned_has_no_effect(formulas, right, quantity, a, b)
    }
    else => {}
  }
}
