import ./helpers { parse_all, scope_of_x_and_y, value_at }
import ./model { Function, Operator, Point, Tree, Variable }

// Returns a formula's value and its derivative.
fn evaluated(text: Str, point: Point, by: Variable) -> (F64, F64) {
  var scope = scope_of_x_and_y()
  id = parse_all(edit scope, text)
  quantity: Quantity = match by {
    :x => :amount(0)
    :y => :amount(1)
    :temperature => :temperature
  }

  switches = Switches.find(scope.formulas, [id])
  slopes = differentiate(edit scope.formulas, scope.formulas.nodes.size, quantity, switches)
  slope = slopes[id] else scope.formulas.number(0.0)
  (
    value_at(scope.formulas, id, point.x, point.y, point.temperature),
    value_at(scope.formulas, slope, point.x, point.y, point.temperature),
  )
}

fn slope_by_x(text: Str, x: F64) -> F64 {
  evaluated(text, Point { x, y: 3.0, temperature: 2.0 }, :x).1
}

const somewhere = Point { x: 0.7, y: 1.9, temperature: 1.3 }

test "values and derivatives agree with the model's" (tree: Tree, by: Variable) {
  expected = tree.at(somewhere, by) else return
  (value, slope) = evaluated(tree.source(), somewhere, by)
  expect value.is_near(expected.value, 1e-8) and slope.is_near(expected.slope, 1e-8)
}

// Unlike the model, this knows no rules of calculus.
test "each pair of operations agrees with a finite difference" {
  (x, y): (Tree, Tree) = (:variable(:x), :variable(:y))
  operands: List<Tree> = [x, y, :number(8), :number(4), :combine(:multiply, x, y), :call(:exp, x)]
  inner: Tree = :combine(each(Operator.all), each(operands), each(operands))
  var trees = Function.all.map(function => Tree.call(function, inner))
  for operator in Operator.all {
    trees.extend([:combine(operator, inner, y), :combine(operator, y, inner)])
  }

  step = 1e-6
  for tree in trees {
    text = tree.source()
    (value, slope) = evaluated(text, somewhere, :x)
    above = evaluated(text, Point { ..somewhere, x: somewhere.x + step }, :x).0
    below = evaluated(text, Point { ..somewhere, x: somewhere.x - step }, :x).0

    // The rest are undefined, or have a part that's stuck at a singular point, as sqrt(x - x) does.
    if value.is_finite() and above != below {
      expect slope.is_near((above - below) / (2.0 * step), 1e-6 * (1.0 + slope.abs() + value.abs()))
    }
  }
}

test "powers have a slope at 0, and at a negative base" {
  expect slope_by_x("x^0", 0.0) == 0.0 and slope_by_x("x^1", 0.0) == 1.0
  expect slope_by_x("x^2", 0.0) == 0.0 and slope_by_x("x^y", 0.0) == 0.0
  expect slope_by_x("x^3", -2.0) == 12.0
  expect slope_by_x("(y - 3)^x", 2.0) == 0.0
}

test "a clamped formula is flat beyond its clamp, and at it" {
  text =
    each("sqrt(max(x, 0))", "max(0, x)^(2/3)", "sqrt(y * min(max(x, 0), 1))", "sqrt(-min(-x, 0))")
  expect slope_by_x(text, each(-1.0, 0.0)) == 0.0
}

test "a branch that isn't taken doesn't spoil the slope" {
  expect slope_by_x("if(x < 1, exp(-1 / (1 - x)^2), 0)", each(1.0, 2.0)) == 0.0
}

test "a slope that doesn't exist isn't made up" {
  expect not slope_by_x(each("sqrt(x)", "x^0.5", "sqrt(x) * sqrt(x)"), 0.0).is_finite()
}
