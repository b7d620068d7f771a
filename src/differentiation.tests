import random
import ./drawing { draw_formula, draw_point }
import ./helpers { add_slope, parse_all, scope_of_x_and_y, value_at }
import ./model { Function, Operator, Point, Tree, Variable }
import ./range_model { Formula }

data Differentiated { formulas: Formulas, value: Id, slope: Id }

fn differentiated(text: Str, by: Variable) -> Differentiated {
  var scope = scope_of_x_and_y()
  id = parse_all(edit scope, text)
  quantity: Quantity = match by {
    :x => :amount(0)
    :y => :amount(1)
    :temperature => :temperature
  }

  slope = add_slope(edit scope.formulas, id, quantity) else scope.formulas.number(0.0)
  Differentiated { formulas: scope.formulas, value: id, slope }
}

fn Differentiated.at(self, point: Point) -> (F64, F64) {
  (
    value_at(@formulas, @value, point.x, point.y, point.temperature),
    value_at(@formulas, @slope, point.x, point.y, point.temperature),
  )
}

// Returns a formula's value and its derivative.
fn evaluated(text: Str, point: Point, by: Variable) -> (F64, F64) {
  differentiated(text, by).at(point)
}

fn slope_by_x(text: Str, x: F64) -> F64 {
  evaluated(text, Point { x, y: 3.0, temperature: 2.0 }, :x).1
}

const somewhere = Point { x: 0.7, y: 1.9, temperature: 1.3 }

test "values and derivatives agree with the model's" (tree: Tree, by: Variable) {
  expected = tree.at(somewhere, by) else return
  (value, slope) = evaluated(tree.source(), somewhere, by)
  expect value.is_near(expected.value, 1e-8) and slope.is_near(expected.slope, 1e-8)
}

test "any formula has the model's slope or is rightly refused, in any state" (seed: u64) {
  var rng = random.new(seed), mistakes = List<Text>()
  for _ in 0..20 {
    formula = draw_formula(edit rng, rng.between(1, 3))
    for by in Variable.all {
      compiled = differentiated(formula.source(), by)
      for _ in 0..6 {
        point = draw_point(edit rng)
        (value, slope) = compiled.at(point)
        expect value == formula.double(point) or value.is_nan() and formula.double(point).is_nan()
        if value.is_finite() and not formula.slope(point, by).allows(slope) {
          mistakes.push("{formula.source()} has a slope of {slope} by {by} at {point}")
        }
      }
    }
  }

  expect mistakes == []
}

// Otherwise the test above could pass because the model allowed anything.
test "the model allows just one answer for nine slopes in ten, and some of those are refusals" {
  var rng = random.new(1), kinds = List<range_model.Kind>(), count = 0
  while count < 3000 {
    (formula, point) = (draw_formula(edit rng), draw_point(edit rng))
    if not formula.double(point).is_finite() { continue }

    count += 1
    slope = formula.slope(point, Variable.all[count % 3])
    if slope.is_sharp() { kinds.push(slope.kind) }
  }

  expect kinds.size >= 2700
  expect kinds.count(kind => kind is :known) >= 900 and kinds.has(:flat) and kinds.has(:undefined)
}

// Unlike the model, this knows no rules of calculus.
test "each pair of operations agrees with a finite difference" {
  (x, y): (Tree, Tree) = (:variable(:x), :variable(:y))
  operands: List<Tree> = [x, y, :number(8), :number(4), :combine(:multiply, x, y), :call(:exp, x)]
  inner: Tree = :combine(each(Operator.all), each(operands), each(operands))
  var trees = Function.all.map(function => Tree.call(function, inner))
  for operator in Operator.all {
    trees.extend([:combine(operator, inner, y), :combine(operator, y, inner)])
  }

  step = 1e-6
  for tree in trees {
    text = tree.source()
    (value, slope) = evaluated(text, somewhere, :x)
    above = evaluated(text, Point { ..somewhere, x: somewhere.x + step }, :x).0
    below = evaluated(text, Point { ..somewhere, x: somewhere.x - step }, :x).0

    // The rest are undefined, or have a part that's stuck at a singular point, as sqrt(x - x) does.
    if value.is_finite() and above != below {
      expect slope.is_near((above - below) / (2.0 * step), 1e-6 * (1.0 + slope.abs() + value.abs()))
    }
  }
}

test "powers have a slope at 0, and at a negative base" {
  expect slope_by_x("x^0", 0.0) == 0.0 and slope_by_x("x^1", 0.0) == 1.0
  expect slope_by_x("x^2", 0.0) == 0.0 and slope_by_x("x^y", 0.0) == 0.0
  expect slope_by_x("x^3", -2.0) == 12.0
  expect slope_by_x("(y - 3)^x", 2.0) == 0.0
}

test "a clamped formula is flat beyond its clamp, and at it" {
  text =
    each("sqrt(max(x, 0))", "max(0, x)^(2/3)", "sqrt(y * min(max(x, 0), 1))", "sqrt(-min(-x, 0))")
  expect slope_by_x(text, each(-1.0, 0.0)) == 0.0
}

test "the flat side wins a tie in a switch too, as the model has it" {
  (x, y): (Formula, Formula) = (:variable(:x), :variable(:y))
  switched: Formula = :combine(:divide, y, :call(:exp, :variable(:temperature)))
  power: Formula = :combine(:power, x, :variable(:temperature))
  root: Formula = :call(:sqrt, :combine(:max, power, switched))
  origin = Point { x: 0.0, y: 0.0, temperature: 23.3 }
  expect evaluated(root.source(), origin, :x).1 == 0.0 and root.slope(origin, :x).kind is :flat
}

test "a branch that isn't taken doesn't spoil the slope" {
  expect slope_by_x("if(x < 1, exp(-1 / (1 - x)^2), 0)", each(1.0, 2.0)) == 0.0
}

test "a slope that doesn't exist isn't made up" {
  expect not slope_by_x(each("sqrt(x)", "x^0.5", "sqrt(x) * sqrt(x)", "sqrt((-1)^x)"), 0.0)
    .is_finite()
}

test "a power whose exponent is past 2^53 has a slope of the right sign" {
  expect slope_by_x("x^1e16", -1.0) == -1e16
}

type Doublings = Int where 1 <= it <= 1000

test "an even power's slope is the opposite at the opposite base" (drawn: Doublings) {
  text = each("x^n", "x^if(T < 5, n, 2)", "x^n / (1 + exp(T))", "(x * exp(T - 2))^n")
  for doublings in [drawn, 2, 52, 53, 54] {
    for n in [0.0, 2.0].flat_map(
      more => [1.0, -1.0].map(sign => sign * (F64(2).powi(doublings) + more))
    ) {
      power = text.replace("n", "({n})")
      slope = slope_by_x(power, 1.0)
      expect slope * n > 0.0 and slope_by_x(power, -1.0) == -slope
      if n > 0.0 { expect slope_by_x(power, 0.0) == 0.0 }
    }
  }
}

test "a power of a base that has rounded to 0 stays 0, however fast its exponent moves" {
  expect slope_by_x("max(x, 1 - 1 / (1 + exp(50 * (x - 33.8))))^(2 - sqrt(x))", 0.0) == 0.0
}

test "a root at a tie is flat only if the tie is" {
  expect not slope_by_x("sqrt(y * min(max(x, 0), x))", 0.0).is_finite()

  tie = each("min(max(1 - T, 0), x)", "max(x, max(1 - T, 0))", "min(max(1 - T, 0), min(x, 1))")
  point = Point { x: 0.0, y: 3.0, temperature: 2.0 }
  expect evaluated("sqrt(y * {tie})", point, each(Variable.all)).1 == 0.0
}

test "a clamp that's undefined in a branch that isn't taken doesn't spoil the slope" {
  held = "if(y < 0, ln(if(y < 5, -0.25, x)) / y, 0)"
  expect slope_by_x(each("y^{held}", "sqrt({held})"), 0.7) == 0.0
}
