// The derivative of each form's net rate with respect to each quantity.

import ./differentiation { Differentiator }
import ./formulas { Formulas, Id, Quantity, Inputs, value_or_zero }
import ./kinetics { Kinetics, Partial, Problem, evaluate }
import ./switches { Switches }

// The quantities that one call differentiates by: each amount and then the temperature, or else
// each parameter.
pub type Group = state | parameters

// A group's derivatives as the solver gets them, and as they're printed. Those differ only if a
// rate has a switch, since what keeps that in range is too long to read.
pub type DerivativePair { pub readonly for_solver: Derivatives, by_ordinary_rules: Derivatives? }
  claim @by_ordinary_rules is not some(printed) or printed.group == @for_solver.group

pub spec fn DerivativePair.is_of(self, kinetics: Kinetics, group: Group) -> Bool {
  @for_solver.group == group
    and @for_solver.lists_zeros_of(kinetics)
    and @for_solver.formulas.extends(kinetics.formulas)
}

pub fn DerivativePair.new(kinetics: Kinetics, switches: Switches, group: Group) -> DerivativePair {
  claim result.is_of(kinetics, group)

  by_ordinary_rules = if switches.is_empty() {
    none
  } else {
    Derivatives.new(kinetics, Switches.empty(), group)
  }

  DerivativePair { for_solver: Derivatives.new(kinetics, switches, group), by_ordinary_rules }
}

pub fn DerivativePair.for_printing(self) -> read Derivatives { @by_ordinary_rules else @for_solver }

// The formulas start as a copy of the rates', so that no other call pays for these. There's a
// column for each of the group's quantities, with a row for each form. An entry is none if the
// derivative is always zero.
pub type Derivatives {
  pub readonly group: Group,
  pub readonly formulas: Formulas,
  columns: List<List<Id?>>,
}
  where columns.all(
    column => column.all(entry => entry is not some(id) or id < formulas.nodes.size)
  )
  claim @columns.size == @group.size(@formulas)
  claim every column in @columns { column.size == @formulas.form_count }

// Whether just those derivatives are listed as always zero whose quantity isn't mentioned.
pub spec fn Derivatives.lists_zeros_of(self, kinetics: Kinetics) -> Bool {
  @formulas.form_count == kinetics.formulas.form_count and every at, column in @columns {
    is_column_of(column, kinetics, @group.quantity(at, @formulas.form_count))
  }
}

spec fn is_column_of(column: [Id?], kinetics: Kinetics, quantity: Quantity) -> Bool {
  column.size == kinetics.net_rates.size and every form, id in kinetics.net_rates {
    (column[form] is not none) == kinetics.formulas.mentions(id, quantity)
  }
}

fn Derivatives.new(kinetics: Kinetics, switches: Switches, group: Group) -> Derivatives {
  claim result.group == group
  claim result.lists_zeros_of(kinetics) and result.formulas.extends(kinetics.formulas)

  rates = kinetics.formulas
  var formulas = rates, columns = List<List<Id?>>()
  differentiator = match group {
    :state => Differentiator.by_state(edit formulas, rates, switches)
    :parameters => Differentiator.by_parameters(rates, switches)
  }

  for column in 0..group.size(rates) {
    quantity = group.quantity(column, rates.form_count)
    slopes = differentiator.slopes_by(edit formulas, quantity)
    columns.push(column_of(kinetics, quantity, slopes, formulas.number(0.0)))
  }

  derivatives = Derivatives { group, formulas, columns }
  if switches.is_empty() { derivatives } else { derivatives.pruned(kinetics) }
}

// A slope of 0 isn't enough for an entry to be always zero, since a step such as if(T < 17, 1, 0)
// has one and still depends on T.
fn column_of(kinetics: Kinetics, quantity: Quantity, slopes: [Id?], zero: Id) -> List<Id?> {
  claim is_column_of(result, kinetics, quantity)

  is_mentioned = kinetics.formulas.find_mentions(quantity)
  kinetics.net_rates.map(id => if is_mentioned[id] { some(slopes[id] else zero) } else { none })
}

// Keeps just the rates and what the entries need. The solver pays for every node, and a switch
// leaves many that its slopes don't use.
fn Derivatives.pruned(take self, kinetics: Kinetics) -> Derivatives {
  proved require @lists_zeros_of(kinetics) and @formulas.extends(kinetics.formulas)
  claim result.group == old @group
  claim result.lists_zeros_of(kinetics) and result.formulas.extends(kinetics.formulas)

  Derivatives { group, formulas, columns } = take self
  var needed = kinetics.formulas
  moved = needed.take_in(formulas, columns.flat_map(column => column.filter_map(entry => entry)))

  // allow(slow-guard): checking the entries takes less time than renumbering them.
  Derivatives {
    group,
    formulas: needed,
    columns: columns.map(column => column.map(entry => entry.map(id => moved[id]))),
  }
}

fn Group.size(self, formulas: Formulas) -> Int {
  if self is :parameters { formulas.parameter_count } else { formulas.form_count + 1 }
}

fn Group.quantity(self, column: Size, form_count: Size) -> Quantity {
  if self is :parameters { return :parameter(column) }

  if column < form_count { :amount(column) } else { :temperature }
}

// Returns the formula for a derivative, or none if it's always zero.
pub fn Derivatives.find(self, partial: Partial) -> Id? fails Problem {
  proved require (partial.quantity is :parameter(_)) == (@group is :parameters)

  n = @formulas.form_count
  if not 0 <= partial.form < n { fail :no_such_form(partial.form) }

  column = match partial.quantity {
    :amount(form) => if 0 <= form < n { form } else { fail :no_such_form(form) }
    :temperature => n
    :parameter(at) => if 0 <= at < @formulas.parameter_count {
      at
    } else {
      fail :no_such_parameter(at)
    }
  }

  @columns[column][partial.form]
}

// The value of the formula that `find` returns, or 0 if there's none.
pub spec fn Derivatives.value(self, column: Int, form: Int, inputs: Inputs) -> F64 {
  value_or_zero(@formulas, @columns[column][form], inputs)
}

pub spec fn Derivatives.are_finite_in(self, inputs: Inputs) -> Bool {
  every column in @columns {
    every entry in column { value_or_zero(@formulas, entry, inputs).is_finite() }
  }
}

pub fn Derivatives.write(
  self,
  kinetics: Kinetics,
  inputs: Inputs,
  edit work: [F64],
  edit by_amount: [F64],
  edit by_temperature: [F64],
) fails Problem {
  proved require @group is :state
  spec size = @formulas.form_count
  spec has_sizes = by_amount.size == size * size and by_temperature.size == size
  claim if succeeds {
    has_sizes
      and by_amount.all(slope => slope.is_finite())
      and by_temperature.all(slope => slope.is_finite())
  }

  claim if @formulas.extends(kinetics.formulas) and work.size >= @formulas.nodes.size {
    succeeds == (has_sizes and kinetics.is_defined_in(inputs) and @are_finite_in(inputs))
  }

  claim if succeeds {
    every form in 0..size {
      identical(by_temperature[form], @value(size, form, inputs)) and every column in 0..size {
        identical(by_amount[form + size * column], @value(column, form, inputs))
      }
    }
  }

  n = @formulas.form_count
  if n.checked_mul(n) != by_amount.size or by_temperature.size != n { fail :wrong_size }

  @work_out(kinetics, inputs, edit work)
  @gather_columns(n, work, edit by_amount)
  gather(work, @columns[n], edit by_temperature)
}

pub fn Derivatives.write_by_parameter(
  self,
  kinetics: Kinetics,
  inputs: Inputs,
  edit work: [F64],
  edit by_parameter: [F64],
) fails Problem {
  proved require @group is :parameters
  spec size = @formulas.form_count
  spec has_size = by_parameter.size == size * @formulas.parameter_count
  claim if succeeds { has_size }
  claim if @formulas.extends(kinetics.formulas) and work.size >= @formulas.nodes.size {
    succeeds == (has_size and kinetics.is_defined_in(inputs) and @are_finite_in(inputs))
  }

  claim if succeeds {
    every form in 0..size {
      every column in 0..@formulas.parameter_count {
        identical(by_parameter[form + size * column], @value(column, form, inputs))
      }
    }
  }

  if @formulas.form_count.checked_mul(@columns.size) != by_parameter.size { fail :wrong_size }

  @work_out(kinetics, inputs, edit work)
  @gather_columns(@columns.size, work, edit by_parameter)
}

// Fills `work` with the value of each formula, and checks that every entry is finite.
inline fn Derivatives.work_out(self, kinetics: Kinetics, inputs: Inputs, edit work: [F64])
    fails Problem {
  // Where a rate is undefined, its derivative's formula may still give a number, as ln(x)'s does.
  evaluate(@formulas, inputs, edit work)
  kinetics.check_rates(work)
  for column, entries in @columns {
    invariant every done in 0..column {
      every entry in @columns[done] { entry is not some(id) or work[id].is_finite() }
    }

    if entries.find_where(entry => not value_of(entry, work).is_finite()) is some(form) {
      quantity = @group.quantity(column, @formulas.form_count)
      fail :derivative_not_finite(Partial { form, quantity })
    }
  }
}

// Writes the first `count` columns, one after another.
fn Derivatives.gather_columns(self, count: Size, values: [F64], edit output: [F64]) {
  proved require count <= @columns.size and output.size == @formulas.form_count * count
  proved require every column in @columns {
    every entry in column {
      entry is not some(id) or id < values.size and values[id].is_finite()
    }
  }

  claim every value in output { value.is_finite() }
  claim every column in 0..count {
    every form in 0..@formulas.form_count {
      identical(
        output[form + @formulas.form_count * column],
        value_of(@columns[column][form], values),
      )
    }
  }

  n = @formulas.form_count
  for column in 0..count {
    gather(values, @columns[column], edit output[column * n..(column + 1) * n])
  }
}

fn value_of(entry: Id?, values: [F64]) -> F64 {
  if entry is some(id) { values[id] } else { 0.0 }
}

fn gather(values: [F64], entries: [Id?], edit output: [F64]) {
  require output.size == entries.size
  proved require every entry in entries {
    entry is not some(id) or id < values.size and values[id].is_finite()
  }

  claim every value in output { value.is_finite() }
  claim every form, entry in entries {
    identical(output[form], if entry is some(id) { values[id] } else { 0.0 })
  }

  for form, entry in entries { output[form] = value_of(entry, values) }
}
