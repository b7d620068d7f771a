// Formulas in two amounts, x and y, and the temperature.

import scan
import ./differentiation { Differentiator }
import ./formula_parser { Scope }
import ./formulas { Formulas, Id, Inputs, Quantity }
import ./switches { Switches }

pub fn scope_of_x_and_y() -> Scope {
  var scope = Scope.new()
  for name in ["x", "y"] { scope.names[name] = scope.formulas.add_form() }
  scope
}

pub fn parse_all(edit scope: Scope, text: Str) -> Id {
  var input = scan.new(text)
  id = scope.parse_formula(edit input)
  input.expect_end()
  id
}

// Adds the slope that a solver would get for this rate.
pub fn add_slope(edit formulas: Formulas, rate: Id, quantity: Quantity) -> Id? {
  rates = copy formulas
  switches = Switches.find(rates, [rate])
  differentiator = Differentiator.by_state(edit formulas, rates, switches)
  differentiator.slopes_by(edit formulas, quantity)[rate]
}

pub fn value_at(formulas: Formulas, id: Id, x: F64, y: F64, temperature: F64) -> F64 {
  var values = List.filled(formulas.nodes.size, 0.0)
  formulas.evaluate(Inputs { temperature, amounts: [x, y], parameters: [] }, edit values)
  values[id]
}
