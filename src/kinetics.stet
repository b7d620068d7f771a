// The rate of each transformation, and the net rate of each form that follows from them.

import ./balance { Form, Transformation, fat_moved_by, is_rounded }
import ./formulas { Formulas, Id, Quantity, State }
import ./scheme_parser { Draft, Entry }

// The derivative of a form's net rate with respect to a quantity.
pub data Partial { form: Int, quantity: Quantity }

// Why a call gave no answer. `net_rate_not_finite` has a form's number, and `rate_not_finite` and
// `flow_not_finite` a transformation's.
pub type Problem =
  | wrong_size
  | work_too_small
  | no_such_form(Int)
  | input_not_finite(Quantity)
  | rate_not_finite(Size)
  | net_rate_not_finite(Size)
  | flow_not_finite(Size)
  | derivative_not_finite(Partial)

pub type Kinetics {
  pub readonly formulas: Formulas,
  pub readonly rates: List<Id>,
  pub readonly net_rates: List<Id>,
  fat_converted: List<F64>,
}
  where net_rates.size == formulas.form_count and fat_converted.size == rates.size,
    rates.all(id => id < formulas.nodes.size) and net_rates.all(id => id < formulas.nodes.size)

// Whether each flow is weighed by the fat that one run of its transformation converts.
pub spec fn Kinetics.weighs(self, transformations: [Transformation], forms: [Form]) -> Bool {
  @fat_converted.size == transformations.size and every at, transformation in transformations {
    is_rounded(@fat_converted[at], fat_moved_by(transformation, forms))
  }
}

pub fn Kinetics.new(draft: Draft) -> Kinetics {
  claim result.weighs(draft.entries.map(entry => entry.transformation), draft.forms)

  var formulas = draft.formulas, net_rates = List<Id>()
  for form in 0..draft.forms.size {
    net_rates.push(add_net_rate(edit formulas, draft.entries, form))
  }

  rates = draft.entries.map(entry => entry.rate)
  fat_converted = draft.entries.map(entry => entry.transformation.fat_converted(draft.forms))
  Kinetics { formulas, rates, net_rates, fat_converted }
}

fn add_net_rate(edit formulas: Formulas, entries: [Entry], form: Int) -> Id {
  var sum: Id? = none
  for entry in entries {
    change = entry.transformation.change(form)
    if change != 0 {
      sum = add_multiple(edit formulas, sum, F64(change), entry.rate)
    }
  }

  sum else formulas.number(0.0)
}

// Returns the formula for `sum + factor * rate`, as a person would write it.
fn add_multiple(edit formulas: Formulas, sum: Id?, factor: F64, rate: Id) -> Id {
  size = formulas.number(factor.abs())
  term = if factor.abs() == 1.0 { rate } else { formulas.add(:binary(:multiply, size, rate)) }
  match sum {
    some(earlier) =>
      formulas.add(:binary(if factor < 0.0 { :subtract } else { :add }, earlier, term))
    none => if factor < 0.0 { formulas.add(:unary(:negate, term)) } else { term }
  }
}

pub fn Kinetics.write_rates(self, state: State, edit work: [F64], edit rates: [F64]) fails Problem {
  claim if succeeds {
    rates.size == @rates.size
      and every at, id in @rates { identical(rates[at], @formulas.value(id, state)) }
  }

  if rates.size != @rates.size { fail :wrong_size }

  evaluate(@formulas, state, edit work)
  @check_rates(work)
  gather(work, @rates, edit rates)
}

pub fn Kinetics.write_net_rates(self, state: State, edit work: [F64], edit net_rates: [F64])
    fails Problem {
  claim if succeeds {
    net_rates.size == @net_rates.size
      and every form, id in @net_rates { identical(net_rates[form], @formulas.value(id, state)) }
  }

  if net_rates.size != @net_rates.size { fail :wrong_size }

  evaluate(@formulas, state, edit work)
  @check_rates(work)
  if find_not_finite(work, @net_rates) is some(form) { fail :net_rate_not_finite(form) }
  gather(work, @net_rates, edit net_rates)
}

// The fat that a transformation converts per unit of time.
spec fn Kinetics.flow(self, at: Int, state: State) -> F64 {
  @formulas.value(@rates[at], state).abs() * @fat_converted[at]
}

pub spec fn Kinetics.is_dominant(self, answer: Size?, state: State) -> Bool {
  leader = answer else return every at in 0..@rates.size { @flow(at, state) <= 0.0 }
  leader < @rates.size
    and @flow(leader, state) > 0.0
    and every at in 0..@rates.size { @flow(at, state) <= @flow(leader, state) }
    and every at in 0..leader { @flow(at, state) < @flow(leader, state) }
}

pub fn Kinetics.dominant(self, state: State, edit work: [F64]) -> Size? fails Problem {
  claim if succeeds { @is_dominant(result, state) }

  evaluate(@formulas, state, edit work)
  @check_rates(work)

  var leader: Size? = none, largest = 0.0
  for at, id in @rates {
    invariant every done in 0..at { @flow(done, state) <= largest }
    invariant if leader is some(best) {
      best < at
        and largest > 0.0
        and identical(largest, @flow(best, state))
        and every done in 0..best { @flow(done, state) < largest }
    } else {
      largest == 0.0
    }

    flow = work[id].abs() * @fat_converted[at]
    if not flow.is_finite() { fail :flow_not_finite(at) }
    if flow > largest { (leader, largest) = (at, flow) }
  }

  leader
}

// Checks what the solver passed, and fills `work` with the value of each formula.
pub fn evaluate(formulas: Formulas, state: State, edit work: [F64]) fails Problem {
  if state.amounts.size != formulas.form_count { fail :wrong_size }
  if work.size < formulas.nodes.size { fail :work_too_small }
  if not state.temperature.is_finite() { fail :input_not_finite(:temperature) }
  if state.amounts.find_where(amount => not amount.is_finite()) is some(form) {
    fail :input_not_finite(:amount(form))
  }

  formulas.evaluate(state, edit work)
}

pub fn Kinetics.check_rates(self, values: [F64]) fails Problem {
  if find_not_finite(values, @rates) is some(at) { fail :rate_not_finite(at) }
}

fn find_not_finite(values: [F64], ids: [Id]) -> Size? {
  ids.find_where(id => not values[id].is_finite())
}

fn gather(values: [F64], ids: [Id], edit output: [F64]) {
  require output.size == ids.size

  for at, id in ids { output[at] = values[id] }
}
