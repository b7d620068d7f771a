// Parameters' values, and the rates and slopes that they give in place of written numbers.

import random
import ../cocoa { State }
import ../src/drawing {
  draw_awkward, draw_clamped_force, draw_formula, draw_held, draw_held_force, draw_limit,
  draw_parameters, draw_point, draw_rate, draw_root,
}
import ../src/kinetics { Partial, Problem }
import ../src/model { Point, Variable }
import ../src/range_model { Formula }
import ../src/scheme_parser { Parameter }
import ./schemes {
  Slopes, TestScheme, agrees, compile, freezing, held_arrhenius, optional_pairing, undercooled,
}

// At 30 degrees in pure melt, the rate has the slopes that it has with p's value written in.
fn expect_slopes_as_written(rate: Str, value: F64) {
  slopes = freezing(rate, "let p = {value}").slopes_at(30.0, [1.0, 0.0])
  expect freezing(rate, "parameter p = {value}").slopes_at(30.0, [1.0, 0.0]).agree_with(slopes)
}

// A scheme in which this rate is the second, and may or may not be dominant.
fn with_a_rival(rate: Str, definitions: Str = "") -> TestScheme {
  compile("form x, y\n{definitions}\nback: y -> x at 0.5\nt: 2 x -> 2 y at {rate}")
}

// The same rate with its numbers written in, and with parameters for some of them.
data Twins { rate: Formula, written: TestScheme, fitted: TestScheme, values: List<F64> }

fn Twins.new(edit rng: random.Rng, rate: Formula) -> Twins {
  drawn = draw_parameters(edit rng, rate.source())
  Twins {
    rate,
    written: with_a_rival(rate.source()),
    fitted: with_a_rival(drawn.source, drawn.statements()),
    values: drawn.values,
  }
}

fn Twins.expect_same_rates(self, point: Point) {
  (temperature, amounts) = (point.temperature, [point.x, point.y])
  rates = @written.rates_at(temperature, amounts) catch problem {
    expect @fitted.rates_at(temperature, amounts, @values) fails other and other == problem
    return
  }

  expect @fitted.rates_at(temperature, amounts, @values)[1].bits() == rates[1].bits()
  net_rates = @written.net_rates_at(temperature, amounts) catch problem {
    expect @fitted.net_rates_at(temperature, amounts, @values) fails other and other == problem
    return
  }

  expect @fitted.net_rates_at(temperature, amounts, @values) == net_rates
  expect @fitted.dominant_at(temperature, amounts, @values)
    == @written.dominant_at(temperature, amounts)
}

// A slope that can't be told may be lost, if `may_lose` says so. The model says how far rounding
// can move the rest.
fn Twins.expect_same_slopes(self, point: Point, may_lose: Bool) {
  expected = @written.slopes_at(point.temperature, [point.x, point.y]) catch _ { return }
  slopes = @fitted.slopes_at(point.temperature, [point.x, point.y], @values) catch _ {
    if may_lose and Variable.all.any(by => @rate.slope(point, by).allows(F64.nan())) { return }

    panic("{@fitted.compiled.net_rate_formula(1)} is refused at {point} with {@values}")
  }

  for by in Variable.all {
    slope = slopes.by(by)
    if not agrees(slope, expected.by(by)) and not @rate.slope(point, by).times(2.0).allows(slope) {
      panic(
        "{@fitted.compiled.net_rate_formula(1)} has a slope of {slope} by {by} at {point} with {@values}"
      )
    }
  }
}

test "a scheme lists its parameters, and uses their written values" {
  scheme = undercooled()
  expect scheme.compiled.parameters()
    == [Parameter { name: "k", value: 0.2 }, Parameter { name: "Tm", value: 23.3 }]
  expect agrees(scheme.rates_at(20.0, [0.5, 0.5])[0], 1.089)
}

test "a scheme may still call something parameter" {
  scheme = compile("form melt, alpha\nlet parameter = 2\nparameter: melt -> alpha at parameter")
  expect scheme.compiled.parameters().is_empty() and scheme.rates_at(20.0, [1.0, 0.0]) == [2.0]
}

test "a call's values are for that call alone" {
  (scheme, amounts) = (undercooled(), [0.5, 0.5])
  expect scheme.rates_at(20.0, amounts, [0.1, 25.0]) == [1.25]
  expect scheme.net_rates_at(20.0, amounts, [0.1, 25.0]) == [-1.25, 1.25]
  expect scheme.slopes_at(20.0, amounts, [0.1, 25.0]).by_temperature == -0.5

  expect agrees(scheme.rates_at(20.0, amounts)[0], 1.089) and scheme.dominant_at(20.0, amounts) == 0
  expect scheme.compiled.parameters().map(parameter => parameter.value) == [0.2, 23.3]

  expect scheme.rates_at(20.0, amounts, [0.1, 20.0]) == [0.0]
  expect scheme.derivatives_at(20.0, amounts, [0.1, 20.0]) == [0.0; 6]
  expect scheme.dominant_at(20.0, amounts, [0.1, 20.0]) is none
}

test "the wrong number of values is refused, and so is one that isn't finite, even if it's unused" {
  scheme = freezing("k * melt", "parameter k = 0.2, spare = 1")
  (values, expected): (List<F64>, Problem) = each(
    ([0.1], :wrong_size),
    ([0.1, 25.0, 1.0], :wrong_size),
    ([F64.nan(), 25.0], :input_not_finite(:parameter(0))),
    ([0.1, F64.infinity()], :input_not_finite(:parameter(1))),
  )

  state = State { temperature: 20.0, amounts: [0.5, 0.5] }
  var work = scheme.new_work(), one = [7.0], two = [7.0; 2], four = [7.0; 4]
  expect scheme.compiled.rates_with(state, values, edit work, edit one) fails problem
    and problem == expected
  expect scheme.compiled.net_rates_with(state, values, edit work, edit two) fails problem
    and problem == expected
  expect scheme.compiled.derivatives_with(
    state,
    values,
    edit work,
    edit four,
    edit two,
  ) fails problem and problem == expected
  expect scheme.compiled.dominant_with(state, values, edit work) fails problem
    and problem == expected
  expect scheme.compiled.parameter_derivatives(state, values, edit work, edit four) fails problem
    and problem == expected
  expect one == [7.0] and two == [7.0; 2] and four == [7.0; 4]
}

test "a scheme with no parameters refuses a value" {
  expect freezing("melt").rates_at(20.0, [1.0, 0.0], [1.0]) fails :wrong_size
}

test "a parameter that's written as 0 can turn a transformation on" {
  scheme = compile(optional_pairing)
  expect scheme.dominant_at(20.0, [1.0, 0.5, 0.0]) == 0
  expect scheme.dominant_at(20.0, [1.0, 0.5, 0.0], [0.3, 7.0]) == 1
  expect not scheme.compiled.is_always_zero(Partial { form: 2, quantity: :amount(1) })
  expect scheme.compiled.totals().map(total => total.weights) == [[1, 1, 2]]
}

test "an exponent that's a parameter has the slopes of one that's written in" {
  scheme = freezing("melt * alpha^n", "parameter n = 2")
  expect scheme.slopes_at(20.0, [1.0, 0.5]).agree_with(Slopes { by_melt: 0.25, by_alpha: 1.0 })
  expect scheme.slopes_at(20.0, [1.0, -0.001])
    .agree_with(Slopes { by_melt: 1e-6, by_alpha: -0.002 })
  for (n, by_alpha) in [(2.0, 0.0), (1.0, 1.0), (0.0, 0.0)] {
    expect scheme.slopes_at(20.0, [1.0, 0.0], [n]).by_alpha == by_alpha
  }

  expect scheme.derivatives_at(20.0, [1.0, 0.0], [0.5]) fails :derivative_not_finite(_)
}

test "a parameter holds a formula flat wherever a constant would" {
  (rate, value) = each(
    ("sqrt(p * melt)", 0.0),
    ("sqrt((p - 2) * melt)", 2.0),
    ("sqrt(melt * max(alpha, p))", 0.0),
    ("sqrt(melt * if(T < 20, 1, p))", 0.0),
    ("sqrt(melt * (p - min(T, p)))", 23.3),
    ("sqrt(melt * max(max(p - T, 0), p * alpha))", 23.3),
    ("sqrt(1 - alpha^p)", 0.0),
    ("(alpha * exp(T))^p", 0.0),
    ("(-melt)^max(alpha, p)", 2.0),
    ("max(-melt * exp(-exp(50 * T)), p)^(2/3)", 0.0),
    ("sqrt(exp(p * ln(max(alpha, 0))) + exp(-exp(50 * T)))", 0.5),
    ("if(p == 0, 0, melt^(p / p))", 0.0),
  )

  expect_slopes_as_written("(melt + {rate}){each("", " / (1 + exp(T - 29))")}", value)
}

test "a difference of held powers is still 0 where their exponent is a parameter" {
  held =
    each("23.3^p - min(T, 23.3)^p", "min(melt, 0.3)^p - 0.3^p", "exp(p) - min(1e9 * T, exp(p))")
  expect_slopes_as_written(
    "(melt + sqrt({held})){each("", " / (1 + exp(T - 29))")}",
    each(0.5, 2.0, 3.0, 10.0),
  )
}

test "a difference of held exponentials is flat, whichever of its numbers are parameters" {
  energy = each("let E = 4000", "parameter E = 4000")
  scheme = freezing(held_arrhenius, "{energy}\n{each("let", "parameter")} Tm = 23.3")
  expect scheme.derivatives_at(each(23.3, 30.0, 45.0), [1.0, 0.0]) == [0.0; 6]
  expect scheme.rates_at(20.0, [1.0, 0.0])[0].is_near(0.044107839, 1e-9)
  expect scheme.slopes_at(20.0, [1.0, 0.0]).by_temperature.is_near(-0.0062579667, 1e-10)
}

test "a parameter can make a switch of a rate" {
  (rate, value) = each(
    ("1 / (1 + (T / 23.3)^p)", 9000.0),
    ("1 / (1 + exp(p) * T)", 1000.0),
    ("1 / (1 + (1e-200 * melt)^p)", -4.0),
  )

  expect_slopes_as_written("melt + {rate}", value)
}

test "making parameters of a researcher's numbers changes no rate and loses no slope" (seed: u64) {
  var rng = random.new(seed)
  clamped = draw_point(edit rng)
  for rate in [draw_rate(edit rng, 1), draw_root(edit rng, draw_held(edit rng, clamped, 2))] {
    twins = Twins.new(edit rng, rate)
    for point in List.filled_by(6, _ => draw_point(edit rng)) + [clamped] {
      twins.expect_same_rates(point)
      twins.expect_same_slopes(point, may_lose: false)
    }
  }
}

test "a root of any held driving force is flat, with parameters for its numbers or without" (
  seed: u64,
) {
  var rng = random.new(seed)
  (tie, by, limit) = draw_limit(edit rng)
  for force in [draw_held_force(edit rng, by, limit), draw_clamped_force(edit rng, by, limit)] {
    root = draw_root(edit rng, force)
    twins = Twins.new(edit rng, :combine(:multiply, root, draw_rate(edit rng, 0)))
    for point in [tie, tie.moved(by, 0.25)] {
      (temperature, amounts) = (point.temperature, [point.x, point.y])
      _ = twins.written.rates_at(temperature, amounts) catch :rate_not_finite(_) { continue }
      expect twins.written.derivatives_at(temperature, amounts) == [0.0; 6]
      expect twins.fitted.derivatives_at(temperature, amounts, twins.values) == [0.0; 6]
    }

    twins.expect_same_slopes(tie.moved(by, -0.05), may_lose: false)
  }
}

test "in any formula at all, parameters lose only a slope that can't be told" (seed: u64) {
  var rng = random.new(seed)
  for rate in List.filled_by(8, _ => draw_awkward(edit rng)) + [draw_formula(edit rng)] {
    twins = Twins.new(edit rng, rate)
    for _ in 0..6 {
      point = draw_point(edit rng)
      twins.expect_same_rates(point)
      if not rate.is_borderline(point) { twins.expect_same_slopes(point, may_lose: true) }
    }
  }
}
