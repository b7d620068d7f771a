// The derivative of each form's net rate with respect to each quantity.

import ./clamps { Clamps }
import ./differentiation { differentiate }
import ./formulas { Formulas, Id, Quantity, Inputs, value_or_zero }
import ./kinetics { Kinetics, Partial, Problem, evaluate }
import ./switches { Switches }

// The formulas start as a copy of the rates', so that a call for rates alone doesn't pay for these.
// There's a column for each amount and then one for the temperature, with a row for each form. An
// entry is none if the derivative is always zero.
pub type Derivatives { pub readonly formulas: Formulas, columns: List<List<Id?>> }
  where columns.all(
    column => column.all(entry => entry is not some(id) or id < formulas.nodes.size)
  )
  claim @columns.size == @formulas.form_count + 1
  claim every column in @columns { column.size == @formulas.form_count }

// Whether just those derivatives are listed as always zero whose quantity isn't mentioned.
pub spec fn Derivatives.lists_zeros_of(self, kinetics: Kinetics) -> Bool {
  @formulas.form_count == kinetics.formulas.form_count and every at, column in @columns {
    is_column_of(column, kinetics, quantity_of(at, @formulas.form_count))
  }
}

spec fn is_column_of(column: [Id?], kinetics: Kinetics, quantity: Quantity) -> Bool {
  column.size == kinetics.net_rates.size and every form, id in kinetics.net_rates {
    (column[form] is not none) == kinetics.formulas.mentions(id, quantity)
  }
}

pub fn Derivatives.new(kinetics: Kinetics, switches: Switches) -> Derivatives {
  claim result.lists_zeros_of(kinetics) and result.formulas.extends(kinetics.formulas)

  form_count = kinetics.formulas.form_count
  var formulas = kinetics.formulas, columns = List<List<Id?>>()
  clamps = Clamps.find(edit formulas)
  for column in 0..=form_count {
    quantity = quantity_of(column, form_count)
    slopes = differentiate(edit formulas, kinetics.formulas.nodes.size, quantity, switches, clamps)
    zero = formulas.number(0.0)

    // A slope of 0 isn't enough, since a step such as if(T < 17, 1, 0) has one and still depends
    // on T.
    is_mentioned = kinetics.formulas.find_mentions(quantity)
    columns.push(kinetics.net_rates.map(id => if is_mentioned[id] {
      some(slopes[id] else zero)
    } else {
      none
    }))
  }

  Derivatives { formulas, columns }
}

fn quantity_of(column: Size, form_count: Size) -> Quantity {
  if column < form_count { :amount(column) } else { :temperature }
}

// Returns the formula for a derivative, or none if it's always zero.
pub fn Derivatives.find(self, partial: Partial) -> Id? fails Problem {
  n = @formulas.form_count
  if not 0 <= partial.form < n { fail :no_such_form(partial.form) }

  column = match partial.quantity {
    :amount(form) => if 0 <= form < n { form } else { fail :no_such_form(form) }
    :temperature => n
    :parameter(at) => fail :no_such_parameter(at)
  }

  @columns[column][partial.form]
}

// The value of the formula that `find` returns, or 0 if there's none.
pub spec fn Derivatives.value(self, column: Int, form: Int, inputs: Inputs) -> F64 {
  value_or_zero(@formulas, @columns[column][form], inputs)
}

pub spec fn Derivatives.are_finite_in(self, inputs: Inputs) -> Bool {
  every column in @columns {
    every entry in column { value_or_zero(@formulas, entry, inputs).is_finite() }
  }
}

pub fn Derivatives.write(
  self,
  kinetics: Kinetics,
  inputs: Inputs,
  edit work: [F64],
  edit by_amount: [F64],
  edit by_temperature: [F64],
) fails Problem {
  spec size = @formulas.form_count
  spec has_sizes = by_amount.size == size * size and by_temperature.size == size
  claim if succeeds { has_sizes }
  claim if @formulas.extends(kinetics.formulas) and work.size >= @formulas.nodes.size {
    succeeds == (has_sizes and kinetics.is_defined_in(inputs) and @are_finite_in(inputs))
  }

  claim if succeeds {
    every form in 0..size {
      identical(by_temperature[form], @value(size, form, inputs)) and every column in 0..size {
        identical(by_amount[form + size * column], @value(column, form, inputs))
      }
    }
  }

  n = @formulas.form_count
  if n.checked_mul(n) != by_amount.size or by_temperature.size != n { fail :wrong_size }

  // Where a rate is undefined, its derivative's formula may still give a number, as ln(x)'s does.
  evaluate(@formulas, inputs, edit work)
  kinetics.check_rates(work)
  for column, entries in @columns {
    invariant every done in 0..column {
      every entry in @columns[done] { entry is not some(id) or work[id].is_finite() }
    }

    if entries.find_where(entry => not value_of(entry, work).is_finite()) is some(form) {
      fail :derivative_not_finite(Partial { form, quantity: quantity_of(column, n) })
    }
  }

  for column in 0..n {
    invariant every at in 0..column * n { by_amount[at].is_finite() }
    invariant every done in 0..column {
      every form in 0..n {
        identical(by_amount[form + n * done], @value(done, form, inputs))
      }
    }

    gather(work, @columns[column], edit by_amount[column * n..(column + 1) * n])
  }

  gather(work, @columns[n], edit by_temperature)
}

fn value_of(entry: Id?, values: [F64]) -> F64 {
  if entry is some(id) { values[id] } else { 0.0 }
}

fn gather(values: [F64], entries: [Id?], edit output: [F64]) {
  require output.size == entries.size
  proved require every entry in entries {
    entry is not some(id) or id < values.size and values[id].is_finite()
  }

  claim every value in output { value.is_finite() }
  claim every form, entry in entries {
    identical(output[form], if entry is some(id) { values[id] } else { 0.0 })
  }

  for form, entry in entries { output[form] = value_of(entry, values) }
}
