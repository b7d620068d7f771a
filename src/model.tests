// A plain model of formulas, as trees that are evaluated with their slopes by the textbook's rules.
// It uses none of the library.

pub type Variable = x | y | temperature
pub type Function = negate | exp | ln | sqrt | tanh
pub type Operator = add | subtract | multiply | divide | power | min | max
pub type Quarters = Int where -12 <= it <= 12

pub type Tree =
  | number(Quarters)
  | variable(Variable)
  | call(Function, Tree)
  | combine(Operator, Tree, Tree)
  | if_less(Tree, Tree, Tree, Tree)

pub data Point { x: F64, y: F64, temperature: F64 }
pub data Dual { value: F64, slope: F64 }

pub fn Point.moved(self, by: Variable, step: F64) -> Point {
  match by {
    :x => Point { ..self, x: @x + step }
    :y => Point { ..self, y: @y + step }
    :temperature => Point { ..self, temperature: @temperature + step }
  }
}

pub fn Tree.source(self) -> Text {
  match self {
    :number(quarters) => "({F64(quarters) / 4.0})"
    :variable(:temperature) => "T"
    :variable(variable) => variable.name
    :call(:negate, a) => "(-{a.source()})"
    :call(function, a) => "{function.name}({a.source()})"
    :combine(operator, a, b) => match operator {
      :add => "({a.source()} + {b.source()})"
      :subtract => "({a.source()} - {b.source()})"
      :multiply => "({a.source()} * {b.source()})"
      :divide => "({a.source()} / {b.source()})"
      :power => "({a.source()} ^ {b.source()})"
      :min | :max => "{operator.name}({a.source()}, {b.source()})"
    }
    :if_less(a, b, c, d) => "if({a.source()} < {b.source()}, {c.source()}, {d.source()})"
  }
}

// Returns none where some part isn't smooth, or is so large that rounding could swamp a comparison.
pub fn Tree.at(self, point: Point, by: Variable) -> Dual? {
  dual = match self {
    :number(quarters) => Dual { value: F64(quarters) / 4.0, slope: 0.0 }
    :variable(variable) => {
      value = match variable {
        :x => point.x
        :y => point.y
        :temperature => point.temperature
      }

      Dual { value, slope: if variable == by { 1.0 } else { 0.0 } }
    }
    :call(function, a) => call(function, try a.at(point, by))
    :combine(operator, a, b) => try combine(operator, try a.at(point, by), try b.at(point, by))
    :if_less(a, b, c, d) => {
      is_less = (try a.at(point, by)).value < (try b.at(point, by)).value
      try if is_less { c.at(point, by) } else { d.at(point, by) }
    }
  }

  if dual.value.abs() < 1e3 and dual.slope.abs() < 1e3 { dual } else { none }
}

fn call(function: Function, a: Dual) -> Dual {
  (value, steepness) = match function {
    :negate => (-a.value, -1.0)
    :exp => (a.value.exp(), a.value.exp())
    :ln => (a.value.ln(), 1.0 / a.value)
    :sqrt => (a.value.sqrt(), 0.5 / a.value.sqrt())
    :tanh => (a.value.tanh(), 1.0 / a.value.cosh().powi(2))
  }

  Dual { value, slope: steepness * a.slope }
}

fn combine(operator: Operator, a: Dual, b: Dual) -> Dual? {
  (value, slope) = match operator {
    :add => (a.value + b.value, a.slope + b.slope)
    :subtract => (a.value - b.value, a.slope - b.slope)
    :multiply => (a.value * b.value, a.slope * b.value + a.value * b.slope)
    :divide => (a.value / b.value, (a.slope * b.value - a.value * b.slope) / (b.value * b.value))
    :power => {
      power = a.value.pow(b.value)
      (power, power * (b.slope * a.value.ln() + b.value * a.slope / a.value))
    }
    :min | :max if a.value == b.value => return none
    :min => return if a.value < b.value { a } else { b }
    :max => return if a.value > b.value { a } else { b }
  }

  Dual { value, slope }
}
