// The rate of each transformation, and the net rate of each form that follows from them.

import ./balance { Form, Transformation, fat_moved_by, is_rounded, net_rate_of }
import ./formulas { Formulas, Id, Quantity, Inputs, value_or_zero }
import ./scheme_parser { Draft }
import ./stops { add_stop, have_amounts, stopped_rate }

// The derivative of a form's net rate with respect to a quantity.
pub data Partial { form: Int, quantity: Quantity }

// Why a call gave no answer. `net_rate_not_finite` has a form's number, and `rate_not_finite` and
// `flow_not_finite` a transformation's.
pub type Problem =
  | wrong_size
  | work_too_small
  | no_such_form(Int)
  | input_not_finite(Quantity)
  | rate_not_finite(Size)
  | net_rate_not_finite(Size)
  | flow_not_finite(Size)
  | derivative_not_finite(Partial)
  | no_such_parameter(Int)

// The rates are the written ones with their stops.
pub type Kinetics {
  pub readonly formulas: Formulas,
  pub readonly written_rates: List<Id>,
  pub readonly rates: List<Id>,
  pub readonly net_rates: List<Id>,
  fat_converted: List<F64>,
}
  where net_rates.size == formulas.form_count and fat_converted.size == rates.size,
    rates.all(id => id < formulas.nodes.size) and net_rates.all(id => id < formulas.nodes.size)

// Whether each flow is weighed by the fat that one run of its transformation converts.
pub spec fn Kinetics.weighs(self, transformations: [Transformation], forms: [Form]) -> Bool {
  @fat_converted.size == transformations.size and every at, transformation in transformations {
    is_rounded(@fat_converted[at], fat_moved_by(transformation, forms))
  }
}

pub spec fn Kinetics.rates_in(self, inputs: Inputs) -> [F64] { @formulas.values(@rates, inputs) }

pub spec fn Kinetics.written_rates_in(self, inputs: Inputs) -> [F64] {
  @formulas.values(@written_rates, inputs)
}

// Whether each rate is the written one, or 0 where one of these forms stops it.
pub spec fn Kinetics.stops(self, transformations: [Transformation], marked: [Size]) -> Bool {
  are_stopped(@formulas, @rates, @written_rates, transformations, marked)
}

spec fn are_stopped(
  formulas: Formulas,
  rates: [Id],
  written_rates: [Id],
  transformations: [Transformation],
  marked: [Size],
) -> Bool {
  rates.size == transformations.size
    and written_rates.size == transformations.size
    and every inputs: Inputs {
      every at, transformation in transformations {
        if have_amounts(marked, inputs) {
          identical(
            formulas.value(rates[at], inputs),
            stopped_rate(transformation, formulas.value(written_rates[at], inputs), marked, inputs),
          )
        }
      }
    }
}

// Whether there's a finite number for each quantity, and every rate is finite there.
pub spec fn Kinetics.is_defined_in(self, inputs: Inputs) -> Bool {
  inputs.amounts.size == @formulas.form_count
    and inputs.parameters.size == @formulas.parameter_count
    and inputs.temperature.is_finite()
    and every amount in inputs.amounts { amount.is_finite() }
    and every value in inputs.parameters { value.is_finite() }
    and every id in @rates { @formulas.value(id, inputs).is_finite() }
}

// Whether each net rate follows from these proportions and the rates, in every state.
pub spec fn Kinetics.follows(self, transformations: [Transformation]) -> Bool {
  every inputs: Inputs {
    every form, id in @net_rates {
      is_same(@formulas.value(id, inputs), net_rate_of(transformations, @rates_in(inputs), form))
    }
  }
}

// This lets 0 stand for -0.
spec fn is_same(a: F64, b: F64) -> Bool { a == b or a.is_nan() and b.is_nan() }

pub fn Kinetics.new(draft: Draft) -> Kinetics {
  require draft.entries.all(entry => entry.rate < draft.formulas.nodes.size)
  require draft.marked.all(form => form < draft.forms.size)
  spec written = draft.entries.map(entry => entry.transformation)
  claim result.formulas.form_count == draft.forms.size
  claim result.follows(written) and result.weighs(written, draft.forms)
  claim result.stops(written, draft.marked)
  claim every inputs: Inputs {
    identical(
      result.written_rates_in(inputs),
      draft.formulas.values(draft.entries.map(entry => entry.rate), inputs),
    )
  }

  transformations = draft.entries.map(entry => entry.transformation)
  written_rates = draft.entries.map(entry => entry.rate)
  var formulas = draft.formulas, net_rates = List<Id>()
  rates = add_stops(edit formulas, transformations, written_rates, draft.marked)
  spec with_stops = formulas
  for form in 0..draft.forms.size {
    invariant formulas.extends(with_stops) and net_rates.size == form
    invariant every id in net_rates { id < formulas.nodes.size }
    invariant every inputs: Inputs {
      identical(formulas.values(rates, inputs), with_stops.values(rates, inputs))
    }

    invariant every inputs: Inputs {
      every done, id in net_rates {
        is_same(
          formulas.value(id, inputs),
          net_rate_of(transformations, with_stops.values(rates, inputs), done),
        )
      }
    }

    net_rates.push(add_net_rate(edit formulas, transformations, rates, form))
  }

  fat_converted = transformations.map(transformation => transformation.fat_converted(draft.forms))
  Kinetics { formulas, written_rates, rates, net_rates, fat_converted }
}

fn add_stops(
  edit formulas: Formulas,
  transformations: [Transformation],
  written_rates: [Id],
  marked: [Size],
) -> List<Id> {
  proved require written_rates.size == transformations.size
    and every id in written_rates { id < formulas.nodes.size }
  claim formulas.extends(old formulas) and every id in result { id < formulas.nodes.size }
  claim are_stopped(formulas, result, written_rates, transformations, marked)

  var rates = List<Id>()
  for at, transformation in transformations {
    invariant formulas.extends(old formulas) and every id in rates { id < formulas.nodes.size }
    invariant are_stopped(formulas, rates, written_rates[..at], transformations[..at], marked)

    rates.push(add_stop(edit formulas, transformation, written_rates[at], marked))
  }

  rates
}

fn add_net_rate(
  edit formulas: Formulas,
  transformations: [Transformation],
  rates: [Id],
  form: Int,
) -> Id {
  proved require rates.size == transformations.size
    and every id in rates { id < formulas.nodes.size }
  claim formulas.extends(old formulas) and result < formulas.nodes.size
  claim every inputs: Inputs {
    is_same(
      formulas.value(result, inputs),
      net_rate_of(transformations, (old formulas).values(rates, inputs), form),
    )
  }

  var sum: Id? = none
  for at, transformation in transformations {
    invariant formulas.extends(old formulas) and (sum is not some(id) or id < formulas.nodes.size)
    invariant every inputs: Inputs {
      is_same(
        value_or_zero(formulas, sum, inputs),
        net_rate_of(transformations[..at], (old formulas).values(rates, inputs), form),
      )
    }

    change = transformation.change(form)
    if change != 0 {
      sum = add_multiple(edit formulas, sum, F64(change), rates[at])
    }
  }

  sum else formulas.number(0.0)
}

// Returns the formula for `sum + factor * rate`, as a person would write it.
fn add_multiple(edit formulas: Formulas, sum: Id?, factor: F64, rate: Id) -> Id {
  proved require rate < formulas.nodes.size and (sum is not some(id) or id < formulas.nodes.size)
  claim formulas.extends(old formulas) and result < formulas.nodes.size
  claim every inputs: Inputs {
    is_same(
      formulas.value(result, inputs),
      value_or_zero(old formulas, sum, inputs) + factor * (old formulas).value(rate, inputs),
    )
  }

  size = formulas.number(factor.abs())
  term = if factor.abs() == 1.0 { rate } else { formulas.add(:binary(:multiply, size, rate)) }
  total = match sum {
    some(earlier) =>
      formulas.add(:binary(if factor < 0.0 { :subtract } else { :add }, earlier, term))
    none => if factor < 0.0 { formulas.add(:unary(:negate, term)) } else { term }
  }

  prove every inputs: Inputs {
    is_same(
      formulas.value(total, inputs),
      value_or_zero(old formulas, sum, inputs) + factor * (old formulas).value(rate, inputs),
    )
  } by {
    sign_comes_out(
      value_or_zero(old formulas, sum, inputs),
      factor,
      (old formulas).value(rate, inputs),
    )
  }

  total
}

spec fn times_size(factor: F64, rate: F64) -> F64 {
  if factor.abs() == 1.0 { rate } else { factor.abs() * rate }
}

// Leaving out a factor of 1, and writing a negative one as a subtraction, changes no value.
proof fn sign_comes_out(sum: F64, factor: F64, rate: F64) {
  spec term = times_size(factor, rate)
  claim is_same(if factor < 0.0 { sum - term } else { sum + term }, sum + factor * rate)
  claim is_same(if factor < 0.0 { -term } else { term }, 0.0 + factor * rate)

  prove identical(-(-factor * rate), factor * rate)
  prove is_same(if factor < 0.0 { -term } else { term }, factor * rate)
  prove identical(sum - term, sum + -term)
}

pub fn Kinetics.write_rates(self, inputs: Inputs, edit work: [F64], edit rates: [F64])
    fails Problem {
  claim if succeeds {
    rates.size == @rates.size
      and every at, id in @rates { identical(rates[at], @formulas.value(id, inputs)) }
  }

  if rates.size != @rates.size { fail :wrong_size }

  evaluate(@formulas, inputs, edit work)
  @check_rates(work)
  gather(work, @rates, edit rates)
}

pub fn Kinetics.write_net_rates(self, inputs: Inputs, edit work: [F64], edit net_rates: [F64])
    fails Problem {
  claim if succeeds {
    net_rates.size == @net_rates.size
      and every form, id in @net_rates { identical(net_rates[form], @formulas.value(id, inputs)) }
  }

  if net_rates.size != @net_rates.size { fail :wrong_size }

  evaluate(@formulas, inputs, edit work)
  @check_rates(work)
  if find_not_finite(work, @net_rates) is some(form) { fail :net_rate_not_finite(form) }
  gather(work, @net_rates, edit net_rates)
}

// The fat that a transformation converts per unit of time.
pub spec fn Kinetics.flow(self, at: Int, inputs: Inputs) -> F64 {
  @formulas.value(@rates[at], inputs).abs() * @fat_converted[at]
}

pub spec fn Kinetics.is_dominant(self, answer: Size?, inputs: Inputs) -> Bool {
  leader = answer else return every at in 0..@rates.size { @flow(at, inputs) <= 0.0 }
  leader < @rates.size
    and @flow(leader, inputs) > 0.0
    and every at in 0..@rates.size { @flow(at, inputs) <= @flow(leader, inputs) }
    and every at in 0..leader { @flow(at, inputs) < @flow(leader, inputs) }
}

pub fn Kinetics.dominant(self, inputs: Inputs, edit work: [F64]) -> Size? fails Problem {
  claim if succeeds { @is_dominant(result, inputs) }
  claim if work.size >= @formulas.nodes.size {
    succeeds
      == (@is_defined_in(inputs) and every at in 0..@rates.size { @flow(at, inputs).is_finite() })
  }

  evaluate(@formulas, inputs, edit work)
  @check_rates(work)

  var leader: Size? = none, largest = 0.0
  for at, id in @rates {
    invariant every done in 0..at {
      @flow(done, inputs).is_finite() and @flow(done, inputs) <= largest
    }

    invariant if leader is some(best) {
      best < at
        and largest > 0.0
        and identical(largest, @flow(best, inputs))
        and every done in 0..best { @flow(done, inputs) < largest }
    } else {
      largest == 0.0
    }

    flow = work[id].abs() * @fat_converted[at]
    if not flow.is_finite() { fail :flow_not_finite(at) }
    if flow > largest { (leader, largest) = (at, flow) }
  }

  leader
}

// Checks what the solver passed, and fills `work` with the value of each formula.
pub inline fn evaluate(formulas: Formulas, inputs: Inputs, edit work: [F64]) fails Problem {
  if inputs.amounts.size != formulas.form_count { fail :wrong_size }
  if inputs.parameters.size != formulas.parameter_count { fail :wrong_size }
  if work.size < formulas.nodes.size { fail :work_too_small }
  if not inputs.temperature.is_finite() { fail :input_not_finite(:temperature) }
  if inputs.amounts.find_where(amount => not amount.is_finite()) is some(form) {
    fail :input_not_finite(:amount(form))
  }

  if inputs.parameters.find_where(value => not value.is_finite()) is some(at) {
    fail :input_not_finite(:parameter(at))
  }

  formulas.evaluate(inputs, edit work)
}

pub fn Kinetics.check_rates(self, values: [F64]) fails Problem {
  if find_not_finite(values, @rates) is some(at) { fail :rate_not_finite(at) }
}

fn find_not_finite(values: [F64], ids: [Id]) -> Size? {
  ids.find_where(id => not values[id].is_finite())
}

fn gather(values: [F64], ids: [Id], edit output: [F64]) {
  require output.size == ids.size

  for at, id in ids { output[at] = values[id] }
}
