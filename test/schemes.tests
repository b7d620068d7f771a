// The schemes that the tests of the whole library share, and short ways to call them.

import ../cocoa { Scheme, State }
import ../src/formulas { Quantity }
import ../src/kinetics { Partial }
import ../src/model { Variable }

// A scheme whose calls make their own arrays.
pub data TestScheme { compiled: Scheme }

pub fn compile(text: Str) -> TestScheme { TestScheme { compiled: Scheme.compile(text) } }

// A scheme in which melt freezes at this rate.
pub fn freezing(rate: Str, definitions: Str = "") -> TestScheme {
  compile("form melt, alpha\n{definitions}\nfreeze: melt -> alpha at {rate}")
}

// The same in the models' names, for a rate that's drawn.
pub fn x_to_y(rate: Str, definitions: Str = "") -> TestScheme {
  compile("form x, y\n{definitions}\nt: x -> y at {rate}")
}

// A scheme in which melt freezes at this rate, until it runs out.
pub fn running_out(rate: Str, definitions: Str = "") -> TestScheme {
  compile("form melt runs out, alpha\n{definitions}\nfreeze: melt -> alpha at {rate}")
}

pub fn undercooled() -> TestScheme {
  freezing("k * max(Tm - T, 0)^2 * melt", "parameter k = 0.2, Tm = 23.3")
}

pub const pairing = """
  form melt, alpha, pair holds 2, seed
  let cold = 20 - T
  freeze: melt + seed -> alpha + seed at 0.5 * cold * melt * seed
  pairing: 2 alpha -> pair at alpha^2
  """

pub const optional_pairing = """
  form melt, alpha, pair holds 2
  parameter k = 0, spare = -1
  freeze: melt -> alpha at 0.1 * melt
  pairing: 2 alpha -> pair at k * alpha^2
  """

pub const melting_switch = "0.2 * melt / (1 + exp((T - 23.3) / 0.02))"

pub const held_arrhenius =
  "100 * melt * sqrt(exp(-E / (Tm + 273.15)) - exp(-E / (min(T, Tm) + 273.15)))"

// In these, off is exp(-u) where u is large, u is 1085 at 45 degrees, and its slope is 50.
pub const steep = "let u = 50 * (T - 23.3)\nlet off = 1 / (1 + exp(u))\nlet gone = exp(-exp(u))"

// A work array may hold anything.
pub fn TestScheme.new_work(self) -> List<F64> { List.filled(@compiled.work_size(), F64.nan()) }

pub fn TestScheme.rates_at(
  self,
  temperature: F64,
  amounts: [F64],
  values: [F64] = [],
) -> List<F64> {
  var work = @new_work(), rates = List.filled(@compiled.transformations().size, F64.nan())
  @compiled.rates_with(State { temperature, amounts }, values, edit work, edit rates)
  rates
}

pub fn TestScheme.net_rates_at(
  self,
  temperature: F64,
  amounts: [F64],
  values: [F64] = [],
) -> List<F64> {
  var work = @new_work(), net_rates = List.filled(@compiled.forms().size, F64.nan())
  @compiled.net_rates_with(State { temperature, amounts }, values, edit work, edit net_rates)
  net_rates
}

pub fn TestScheme.dominant_at(self, temperature: F64, amounts: [F64], values: [F64] = []) -> Size? {
  var work = @new_work()
  @compiled.dominant_with(State { temperature, amounts }, values, edit work)
}

// Returns the columns for the amounts, followed by the one for the temperature.
pub fn TestScheme.derivatives_at(
  self,
  temperature: F64,
  amounts: [F64],
  values: [F64] = [],
) -> List<F64> {
  n = @compiled.forms().size
  var work = @new_work(), columns = List.filled(n * n + n, F64.nan())
  @compiled.derivatives_with(
    State { temperature, amounts },
    values,
    edit work,
    edit columns[..n * n],
    edit columns[n * n..],
  )
  columns
}

pub fn TestScheme.by_parameter_at(
  self,
  temperature: F64,
  amounts: [F64],
  values: [F64] = [],
) -> List<F64> {
  var work = @new_work()
  var columns = List.filled(@compiled.forms().size * @compiled.parameters().size, F64.nan())
  @compiled.parameter_derivatives(State { temperature, amounts }, values, edit work, edit columns)
  columns
}

// Whether all that the solver gets is 0, and nothing is dominant.
pub fn TestScheme.is_still(self, temperature: F64, amounts: [F64]) -> Bool {
  numbers = @rates_at(temperature, amounts)
    + @net_rates_at(temperature, amounts)
    + @derivatives_at(temperature, amounts)
    + @by_parameter_at(temperature, amounts)
  numbers.all(number => number == 0.0) and @dominant_at(temperature, amounts) is none
}

// Picks one derivative from what `derivatives_at` returned.
pub fn TestScheme.entry_of(self, columns: [F64], form: Int, by: Quantity) -> F64 {
  n = @compiled.forms().size
  columns[form + n * (if by is :amount(column) { column } else { n })]
}

// The models' x and y are a scheme's first two forms.
pub fn quantity_of(variable: Variable) -> Quantity {
  match variable {
    :x => :amount(0)
    :y => :amount(1)
    :temperature => :temperature
  }
}

// The derivatives of alpha's net rate, in a scheme of just melt and alpha.
pub data Slopes { by_melt: F64 = 0.0, by_alpha: F64 = 0.0, by_temperature: F64 = 0.0 }

pub const no_slopes = Slopes {}

// The models call melt x, and alpha y.
pub fn Slopes.by(self, variable: Variable) -> F64 {
  match variable {
    :x => @by_melt
    :y => @by_alpha
    :temperature => @by_temperature
  }
}

pub fn TestScheme.slopes_at(self, temperature: F64, amounts: [F64], values: [F64] = []) -> Slopes {
  row = alpha_row(@derivatives_at(temperature, amounts, values))
  [by_melt, by_alpha, by_temperature] = row else panic("the scheme has two forms")
  Slopes { by_melt, by_alpha, by_temperature }
}

// Returns alpha's derivative by each parameter, in order.
pub fn TestScheme.parameter_slopes_at(
  self,
  temperature: F64,
  amounts: [F64],
  values: [F64] = [],
) -> List<F64> {
  alpha_row(@by_parameter_at(temperature, amounts, values))
}

// Returns alpha's entry in each column, and expects melt's to be its opposite.
fn alpha_row(columns: [F64]) -> List<F64> {
  var row = List<F64>()
  for column in columns.chunks(2) {
    [of_melt, of_alpha] = column else panic("the scheme has two forms")
    expect of_melt == -of_alpha
    row.push(of_alpha)
  }

  row
}

// Returns a row for each form, with a 0 for each derivative that's always zero. T's is last.
pub fn TestScheme.pattern(self) -> List<Text> {
  quantities =
    List.filled_by(@compiled.forms().size, form => Quantity.amount(form)) + [:temperature]
  List.filled_by(@compiled.forms().size, form => {
    var row = ""
    for quantity in quantities {
      row.add(if @compiled.is_always_zero(Partial { form, quantity }) { "0" } else { "x" })
    }

    row
  })
}

// A scheme whose rate is the printed formula for a derivative of a form's net rate.
pub fn TestScheme.printed_as_rate(self, quantity: Quantity, form: Int = 1) -> TestScheme {
  @with_rate(@compiled.derivative_formula(Partial { form, quantity }))
}

// A scheme with these forms and parameters, and no marks, whose rate is a printed formula.
pub fn TestScheme.with_rate(self, printed: Str) -> TestScheme {
  text = "\n" + printed
  (definitions, last) = text.cut_last('\n')
  (names, formula) =
    (@compiled.forms().map(named => named.name), last else panic("there's a line break"))
  parameters =
    @compiled.parameters().map(parameter => "\nparameter {parameter.name} = {parameter.value}")
  declarations = "form {names.join(", ")}{parameters.join("")}{definitions}"
  compile("{declarations}\nt: {names[0]} -> {names[1]} at {formula}")
}

// Whether two numbers agree to nine digits, or to within 1e-290.
pub fn agrees(number: F64, expected: F64) -> Bool {
  number.is_near(expected, 1e-9 * expected.abs() + 1e-290)
}

pub fn all_agree(numbers: [F64], expected: [F64]) -> Bool {
  numbers.size == expected.size and every at, number in numbers { agrees(number, expected[at]) }
}

pub fn Slopes.agree_with(self, expected: Slopes) -> Bool {
  Variable.all.all(variable => agrees(@by(variable), expected.by(variable)))
}
