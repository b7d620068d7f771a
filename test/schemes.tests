// The schemes that the tests of the whole library share, and short ways to call them.

import ../cocoa { Scheme, State }
import ../src/formulas { Quantity }
import ../src/kinetics { Partial }

// A scheme whose calls make their own arrays.
pub data TestScheme { compiled: Scheme }

pub fn compile(text: Str) -> TestScheme { TestScheme { compiled: Scheme.compile(text) } }

// A scheme in which melt freezes at this rate.
pub fn freezing(rate: Str, definitions: Str = "") -> TestScheme {
  compile("form melt, alpha\n{definitions}\nfreeze: melt -> alpha at {rate}")
}

// The same in the models' names, for a rate that's drawn.
pub fn x_to_y(rate: Str, definitions: Str = "") -> TestScheme {
  compile("form x, y\n{definitions}\nt: x -> y at {rate}")
}

// A work array may hold anything.
pub fn TestScheme.new_work(self) -> List<F64> { List.filled(@compiled.work_size(), F64.nan()) }

pub fn TestScheme.rates_at(
  self,
  temperature: F64,
  amounts: [F64],
  values: [F64] = [],
) -> List<F64> {
  var work = @new_work(), rates = List.filled(@compiled.transformations().size, F64.nan())
  @compiled.rates_with(State { temperature, amounts }, values, edit work, edit rates)
  rates
}

pub fn TestScheme.net_rates_at(
  self,
  temperature: F64,
  amounts: [F64],
  values: [F64] = [],
) -> List<F64> {
  var work = @new_work(), net_rates = List.filled(@compiled.forms().size, F64.nan())
  @compiled.net_rates_with(State { temperature, amounts }, values, edit work, edit net_rates)
  net_rates
}

pub fn TestScheme.dominant_at(self, temperature: F64, amounts: [F64], values: [F64] = []) -> Size? {
  var work = @new_work()
  @compiled.dominant_with(State { temperature, amounts }, values, edit work)
}

// Returns the columns for the amounts, followed by the one for the temperature.
pub fn TestScheme.derivatives_at(
  self,
  temperature: F64,
  amounts: [F64],
  values: [F64] = [],
) -> List<F64> {
  n = @compiled.forms().size
  var work = @new_work(), columns = List.filled(n * n + n, F64.nan())
  @compiled.derivatives_with(
    State { temperature, amounts },
    values,
    edit work,
    edit columns[..n * n],
    edit columns[n * n..],
  )
  columns
}

pub fn TestScheme.by_parameter_at(
  self,
  temperature: F64,
  amounts: [F64],
  values: [F64] = [],
) -> List<F64> {
  var work = @new_work()
  var columns = List.filled(@compiled.forms().size * @compiled.parameters().size, F64.nan())
  @compiled.parameter_derivatives(State { temperature, amounts }, values, edit work, edit columns)
  columns
}

// Returns a row for each form, with a 0 for each derivative that's always zero. T's is last.
pub fn TestScheme.pattern(self) -> List<Text> {
  quantities =
    List.filled_by(@compiled.forms().size, form => Quantity.amount(form)) + [:temperature]
  List.filled_by(@compiled.forms().size, form => {
    var row = ""
    for quantity in quantities {
      row.add(if @compiled.is_always_zero(Partial { form, quantity }) { "0" } else { "x" })
    }

    row
  })
}

// A scheme whose rate is the printed formula for a derivative of a form's net rate.
pub fn TestScheme.printed_as_rate(self, quantity: Quantity, form: Int = 1) -> TestScheme {
  @with_rate(@compiled.derivative_formula(Partial { form, quantity }))
}

// A scheme with these forms and parameters, and no marks, whose rate is a printed formula.
pub fn TestScheme.with_rate(self, printed: Str) -> TestScheme {
  text = "\n" + printed
  (definitions, last) = text.cut_last('\n')
  (names, formula) =
    (@compiled.forms().map(named => named.name), last else panic("there's a line break"))
  parameters =
    @compiled.parameters().map(parameter => "\nparameter {parameter.name} = {parameter.value}")
  declarations = "form {names.join(", ")}{parameters.join("")}{definitions}"
  compile("{declarations}\nt: {names[0]} -> {names[1]} at {formula}")
}

// Whether two slopes agree to nine digits, or to within 1e-290.
pub fn agrees(slope: F64, expected: F64) -> Bool {
  slope.is_near(expected, 1e-9 * expected.abs() + 1e-290)
}

pub fn all_agree(numbers: [F64], expected: [F64]) -> Bool {
  numbers.size == expected.size and every at, number in numbers { agrees(number, expected[at]) }
}

// Whether these are the rate's slopes by melt, alpha and T. Melt's own are their opposites.
pub fn TestScheme.has_slopes(self, temperature: F64, amounts: [F64], expected: [F64]) -> Bool {
  columns = @derivatives_at(temperature, amounts)
  [0, 1, 2].all(
    at => agrees(columns[2 * at + 1], expected[at]) and columns[2 * at] == -columns[2 * at + 1]
  )
}

// Whether these are alpha's entries, to eight digits. Melt's are their opposites.
pub fn has_entries(columns: [F64], expected: [F64]) -> Bool {
  columns.size == 2 * expected.size and every at, slope in expected {
    columns[2 * at + 1].is_near(slope, 1e-8 * slope.abs())
      and columns[2 * at] == -columns[2 * at + 1]
  }
}
