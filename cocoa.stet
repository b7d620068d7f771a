// Compiles a scheme of transformations between cocoa butter's crystal forms into rates, exact
// derivatives and conserved totals, for a numerical solver in C.

part src/laws, src/written_values

import scan
import ./src/balance {
  Form, Term, Transformation, change_of, count_of, fat_in, fat_moved_by, fats_of, gain_of,
  net_rate_of, weight_of,
}
import ./src/derivatives { DerivativePair }
import ./src/formulas { Formulas, Id, Inputs, Quantity, value_or_zero }
import ./src/kinetics { Kinetics, Partial, Problem }
import ./src/printing { Names, formula_text }
import ./src/scheme_parser { Draft, Parameter, parse_scheme }
import ./src/stops { amount_of, lowers, stopped_rate }
import ./src/switches { Switches }
import ./src/totals { Total, are_complete, are_independent, conserved_totals }

// A compiled scheme. It never changes, so several threads can use one at the same time. Forms,
// parameters and transformations are numbered from 0, in the order that they're written.
pub type Scheme {
  forms: List<Form>,
  marked: List<Size>,  // The forms that run out.
  parameters: List<Parameter>,
  written_values: List<F64>,
  transformations: List<Transformation>,
  totals: List<Total>,
  kinetics: Kinetics,
  by_state: DerivativePair,
  by_parameter: DerivativePair,
  names: Names,
}
  where kinetics.formulas.nodes.size <= by_state.for_solver.formulas.nodes.size
    and kinetics.formulas.parameter_count == parameters.size
  claim @written_values.size == @parameters.size
    and every at, parameter in @parameters { identical(@written_values[at], parameter.value) }

  claim every transformation in @transformations {
    transformation.is_among(@forms.size) and gain_of(transformation, fats_of(@forms)) == 0
  }

  claim every total in @totals {
    total.weights.size == @forms.size
      and every transformation in @transformations { gain_of(transformation, total.weights) == 0 }
  }

  claim are_independent(@totals, @forms.size)
    and are_complete(@totals, @forms.size, @transformations)
  claim @kinetics.formulas.form_count == @forms.size
  claim @kinetics.follows(@transformations) and @kinetics.weighs(@transformations, @forms)
  claim every form in @marked { form < @forms.size }
  claim @kinetics.stops(@transformations, @marked)
  claim @by_state.is_of(@kinetics, :state) and @by_parameter.is_of(@kinetics, :parameters)

// `total_too_large` means that one of the conserved totals that were found has a weight that
// doesn't fit in 64 bits. Another choice of totals might have fitted.
pub type Reason = malformed | creates_fat | destroys_fat | total_too_large

// Why a scheme wasn't compiled. Lines and columns count from 1, and are 0 if no one place is at
// fault.
pub data Refusal { reason: Reason, line: Int, column: Int, message: Text }

// Compiles a scheme from its text in UTF-8, or says what's wrong with it.
export fn Scheme.compile(source: [u8]) -> Scheme fails Refusal {
  claim if decode(source) returns decoded and parse_scheme(decoded) returns written {
    (fails Refusal { reason: :creates_fat | :destroys_fat, .. }) == not is_balanced(written)
      and not (fails Refusal { reason: :malformed, .. })
      and if succeeds { result.is_as_written(written) }
  }

  text = decode(source)
  draft = parse_scheme(text) catch e {
    fail Refusal { reason: :malformed, line: e.line, column: e.column, message: e.message }
  }

  refuse_unbalanced(draft, text)
  transformations = draft.entries.map(entry => entry.transformation)
  totals = conserved_totals(draft.forms.size, transformations) else {
    message = "a conserved total has a weight that doesn't fit in 64 bits"
    fail Refusal { reason: :total_too_large, line: 0, column: 0, message }
  }

  kinetics = Kinetics.new(draft)
  switches = Switches.find(kinetics.formulas, kinetics.written_rates)
  by_state = DerivativePair.new(kinetics, switches, :state)
  by_parameter = DerivativePair.new(kinetics, switches, :parameters)
  names = Names.new(
    draft.forms.map(form => form.name),
    draft.parameters.map(parameter => parameter.name),
    draft.names,
  )
  Scheme {
    forms: draft.forms,
    marked: draft.marked,
    parameters: draft.parameters,
    written_values: draft.parameters.map(parameter => parameter.value),
    transformations,
    totals,
    kinetics,
    by_state,
    by_parameter,
    names,
  }
}

spec fn is_balanced(draft: Draft) -> Bool {
  every entry in draft.entries { gain_of(entry.transformation, fats_of(draft.forms)) == 0 }
}

// Whether the scheme has the draft's forms, marks, parameters, transformations and written rates.
spec fn Scheme.is_as_written(self, draft: Draft) -> Bool {
  @forms == draft.forms
    and @marked == draft.marked
    and identical(@parameters, draft.parameters)
    and @transformations == draft.entries.map(entry => entry.transformation)
    and every inputs: Inputs {
      identical(
        @kinetics.written_rates_in(inputs),
        draft.formulas.values(draft.entries.map(entry => entry.rate), inputs),
      )
    }
}

fn decode(source: [u8]) -> Text fails Refusal {
  raw = source.utf8() else fail Refusal {
    reason: :malformed,
    line: 0,
    column: 0,
    message: "the scheme isn't in UTF-8",
  }

  // Some editors begin a file with a byte order mark.
  var text: Text = raw.trim_prefix("\u{feff}")

  // Only "\n" ends a comment, which would otherwise hide the lines that follow it.
  for ending in ["\r\n", "\r", "\u{85}", "\u{2028}", "\u{2029}"] {
    text = text.replace(ending, "\n")
  }

  text
}

fn refuse_unbalanced(draft: Draft, text: Str) fails Refusal {
  require draft.entries.all(entry => entry.transformation.is_among(draft.forms.size))
  claim succeeds == is_balanced(draft)

  for entry in draft.entries {
    transformation = entry.transformation
    (reason, verb): (Reason, Str) = match transformation.balance(draft.forms) {
      :balanced => continue
      :creates_fat => (:creates_fat, "creates")
      :destroys_fat => (:destroys_fat, "destroys")
    }

    before = fat_in(transformation.consumed, draft.forms)
    after = fat_in(transformation.produced, draft.forms)
    message = "{transformation.name} {verb} fat: it consumes {before} and produces {after}"
    position = scan.position(text, entry.offset)
    fail Refusal { reason, line: position.line, column: position.column, message }
  }
}

// The forms, which are borrowed from the scheme.
export fn Scheme.forms(self) -> [Form] { @forms }

// The parameters, with their written values, which are borrowed from the scheme.
export fn Scheme.parameters(self) -> [Parameter] { @parameters }

// The transformations, which are borrowed from the scheme. Each produces exactly as much fat as it
// consumes.
export fn Scheme.transformations(self) -> [Transformation] {
  claim every transformation in result { gain_of(transformation, fats_of(@forms())) == 0 }

  @transformations
}

// The totals that no transformation changes, which are borrowed from the scheme. They're
// independent, and any other conserved total, such as all the fat, is a combination of them.
export fn Scheme.totals(self) -> [Total] {
  claim every total in result {
    every transformation in @transformations() { gain_of(transformation, total.weights) == 0 }
  }

  claim are_independent(result, @forms().size)
  claim are_complete(result, @forms().size, @transformations())

  @totals
}

fn Scheme.derivatives_by(self, quantity: Quantity) -> read DerivativePair {
  if quantity is :parameter(_) { @by_parameter } else { @by_state }
}

// Whether a derivative is zero in every state and for all values of the parameters, because the
// quantity appears in the rate of no transformation that changes the form, and can't stop one. This
// gives a solver the Jacobian's sparsity pattern.
export fn Scheme.is_always_zero(self, partial: Partial) -> Bool fails Problem {
  @derivatives_by(partial.quantity).for_solver.find(partial) is none
}

// Returns the formula for a form's net rate, in the scheme's notation. Its last line is the
// formula, and any lines before that define the names that it uses, with `let`.
export fn Scheme.net_rate_formula(self, form: Int) -> Text fails Problem {
  id = @kinetics.net_rates.get(form) else fail :no_such_form(form)
  formula_text(@kinetics.formulas, id, @names)
}

// Returns a derivative's formula by the ordinary rules of calculus, laid out as `net_rate_formula`
// does. It's what the solver is given, unless a rate that changes the form has a switch. Then
// they agree, apart from rounding, wherever no part of it overflows, underflows or is undefined.
export fn Scheme.derivative_formula(self, partial: Partial) -> Text fails Problem {
  printed = @derivatives_by(partial.quantity).for_printing()
  id = printed.find(partial) else return "0"
  formula_text(printed.formulas, id, @names)
}

// How many doubles the `work` array of the calls below needs. Its contents don't matter, and
// nothing is kept in it between calls. Each thread needs its own.
export fn Scheme.work_size(self) -> Size {
  max(@by_state.for_solver.formulas.nodes.size, @by_parameter.for_solver.formulas.nodes.size)
}

// Where a solver has got to. There's an amount for each form. This must never gain a field, which a
// solver that sets these one at a time would leave unset.
pub data State { temperature: F64, amounts: [F64] }

fn Scheme.inputs(self, state: State, values: [F64]) -> Inputs {
  claim identical(result.temperature, state.temperature)
    and identical(result.amounts, state.amounts)
  claim identical(
    result.parameters,
    if values.size == 0 { @parameters().map(parameter => parameter.value) } else { values },
  )

  parameters: [F64] = if values.is_empty() { @written_values } else { values }
  Inputs { temperature: state.temperature, amounts: state.amounts, parameters }
}

// Writes each transformation's rate, which is how many times it runs per unit of time. That's 0 if
// it would lower a form that has run out. Here and below, `values` has a number for each parameter,
// for this call alone, or is empty for the written ones.
export fn Scheme.rates_with(self, state: State, values: [F64], edit work: [F64], edit rates: [F64])
    fails Problem {
  spec inputs = @inputs(state, values)
  claim if succeeds { rates.all(rate => rate.is_finite()) } else { identical(rates, old rates) }
  claim if succeeds { identical(rates, @kinetics.rates_in(inputs)) }
  claim if succeeds { @are_rates(rates, inputs) }
  claim if work.size >= @work_size() and rates.size == @transformations().size {
    succeeds == @kinetics.is_defined_in(inputs)
  }

  claim never panics
  claim never allocates

  @kinetics.write_rates(@inputs(state, values), edit work, edit rates)
}

// Whether these are the written rates with their stops, and just the written rates while every
// marked form has some left.
spec fn Scheme.are_rates(self, rates: [F64], inputs: Inputs) -> Bool {
  written = @kinetics.written_rates_in(inputs)
  rates.size == @transformations.size
    and written.size == rates.size
    and every at, transformation in @transformations {
      identical(rates[at], stopped_rate(transformation, written[at], @marked, inputs))
    }
    and (identical(rates, written) or any form in @marked { amount_of(form, inputs) <= 0.0 })
}

// Writes how fast each form's amount changes. These are the right-hand sides for a solver.
export fn Scheme.net_rates_with(
  self,
  state: State,
  values: [F64],
  edit work: [F64],
  edit net_rates: [F64],
) fails Problem {
  spec inputs = @inputs(state, values)
  claim if succeeds {
    net_rates.all(rate => rate.is_finite())
  } else {
    identical(net_rates, old net_rates)
  }

  claim if succeeds {
    every form, rate in net_rates {
      rate == net_rate_of(@transformations(), @kinetics.rates_in(inputs), form)
    }
  }

  claim if succeeds {
    every form in @marked { @is_spared(form, net_rates, inputs) }
  }

  claim if work.size >= @work_size() and net_rates.size == @forms().size {
    succeeds
      == (@kinetics.is_defined_in(inputs) and every form in 0..@forms().size {
        net_rate_of(@transformations(), @kinetics.rates_in(inputs), form).is_finite()
      })
  }

  claim never panics
  claim never allocates

  @kinetics.write_net_rates(@inputs(state, values), edit work, edit net_rates)
  prove every form in @marked { @is_spared(form, net_rates, inputs) } by {
    gains_add_up(@transformations, @kinetics.rates_in(inputs), form)
  }
}

// Whether a form isn't lowered if it has run out. The prover doesn't know that a double keeps the
// sign of a change beyond 64 bits, which takes a form that's repeated on one side. A test has that.
spec fn Scheme.is_spared(self, form: Int, net_rates: [F64], inputs: Inputs) -> Bool {
  amount_of(form, inputs) > 0.0
    or net_rates.get(form) is some(rate) and rate >= 0.0
    or any transformation in @transformations { not has_64_bits(change_of(transformation, form)) }
}

// Writes the derivatives of the net rates. For n forms, `by_amount` is the n by n Jacobian in
// columns, as LAPACK has it: `by_amount[i + n * j]` is the derivative of form i's net rate with
// respect to form j's amount. `by_temperature[i]` is that with respect to the temperature.
export fn Scheme.derivatives_with(
  self,
  state: State,
  values: [F64],
  edit work: [F64],
  edit by_amount: [F64],
  edit by_temperature: [F64],
) fails Problem {
  spec inputs = @inputs(state, values)
  claim if succeeds {
    by_amount.all(slope => slope.is_finite()) and by_temperature.all(slope => slope.is_finite())
  } else {
    identical(by_amount, old by_amount) and identical(by_temperature, old by_temperature)
  }

  spec n = @forms().size
  spec has_sizes = by_amount.size == n * n and by_temperature.size == n
  claim if work.size >= @work_size() {
    succeeds
      == (has_sizes
        and @kinetics.is_defined_in(inputs)
        and @by_state.for_solver.are_finite_in(inputs))
  }

  claim if succeeds { has_sizes }
  claim if succeeds {
    every i in 0..n {
      @is_entry(by_temperature[i], Partial { form: i, quantity: :temperature }, inputs)
        and every j in 0..n {
          @is_entry(by_amount[i + n * j], Partial { form: i, quantity: :amount(j) }, inputs)
        }
    }
  }

  claim never panics
  claim never allocates

  @by_state.for_solver.write(
    @kinetics,
    @inputs(state, values),
    edit work,
    edit by_amount,
    edit by_temperature,
  )
}

// Writes the derivatives of the net rates by the parameters, in columns as the Jacobian is. For n
// forms, `by_parameter[i + n * j]` is that of form i's net rate with respect to parameter j.
export fn Scheme.parameter_derivatives(
  self,
  state: State,
  values: [F64],
  edit work: [F64],
  edit by_parameter: [F64],
) fails Problem {
  spec inputs = @inputs(state, values)
  claim if succeeds {
    by_parameter.all(slope => slope.is_finite())
  } else {
    identical(by_parameter, old by_parameter)
  }

  spec n = @forms().size
  spec has_size = by_parameter.size == n * @parameters().size
  claim if work.size >= @work_size() {
    succeeds
      == (has_size
        and @kinetics.is_defined_in(inputs)
        and @by_parameter.for_solver.are_finite_in(inputs))
  }

  claim if succeeds { has_size }
  claim if succeeds {
    every i in 0..n {
      every j in 0..@parameters().size {
        @is_entry(by_parameter[i + n * j], Partial { form: i, quantity: :parameter(j) }, inputs)
      }
    }
  }

  claim never panics
  claim never allocates

  @by_parameter.for_solver.write_by_parameter(
    @kinetics,
    @inputs(state, values),
    edit work,
    edit by_parameter,
  )
}

// Whether a number is the value of the formula that's kept for the solver, and is 0 if the
// derivative is listed as always zero.
spec fn Scheme.is_entry(self, number: F64, partial: Partial, inputs: Inputs) -> Bool {
  @derivatives_by(partial.quantity).for_solver.find(partial) returns formula
    and identical(
      number,
      value_or_zero(@derivatives_by(partial.quantity).for_solver.formulas, formula, inputs),
    )
    and @is_always_zero(partial) returns is_zero
    and (not is_zero or number == 0.0)
}

// Returns the transformation with the largest flow, which is the fat that it converts per unit of
// time, in either direction. The first wins a tie, and there's none if no fat is moving.
export fn Scheme.dominant_with(self, state: State, values: [F64], edit work: [F64]) -> Size?
    fails Problem {
  spec inputs = @inputs(state, values)
  claim if succeeds { @kinetics.is_dominant(result, inputs) }
  claim if work.size >= @work_size() {
    succeeds
      == (@kinetics.is_defined_in(inputs)
        and every at in 0..@transformations().size { @kinetics.flow(at, inputs).is_finite() })
  }

  claim never panics
  claim never allocates

  @kinetics.dominant(@inputs(state, values), edit work)
}
