// The slopes of roots and powers where `min`, `max` or `if` holds something constant.

import random
import ../src/drawing {
  draw_clamped_force, draw_held, draw_limit, draw_point, draw_rate, draw_root,
}
import ../src/model { Point, Variable }
import ../src/range_model { Formula }
import ./schemes { Slopes, TestScheme, agrees, freezing, no_slopes, steep, x_to_y }

fn arrhenius_root(melting_point: F64) -> TestScheme {
  ratio = "exp(-9000 / (T + 273.15)) / exp(-9000 / ({melting_point} + 273.15))"
  freezing("0.02 * melt * sqrt(max(1 - {ratio}, 0))")
}

// Wherever the rate is finite, the solver gets the slopes that the model gives for its equal.
fn expect_slopes_of(rate: Str, equal: Formula, point: Point) {
  scheme = x_to_y(rate)
  slopes = scheme.slopes_at(point.temperature, [point.x, point.y]) catch problem {
    if problem is :rate_not_finite(_) { return }

    panic("{rate} is refused at {point}")
  }

  for by in Variable.all {
    slope = slopes.by(by)
    if not equal.slope(point, by).allows(slope) {
      panic("{rate} has a slope of {slope} by {by} at {point}")
    }
  }
}

test "a tie takes the slope of the second argument, unless either is flat" {
  extreme = each("min", "max")
  (arguments, by_melt) =
    each(("melt, 2 * melt - 0.5", 2.0), ("2 * melt - 0.5, melt", 1.0), ("melt, alpha", 0.0))
  expect freezing("{extreme}({arguments})").slopes_at(20.0, [0.5, 0.5]) == Slopes { by_melt }
}

test "a root of a clamped quotient or product is flat beyond the clamp, and at it" {
  quotient = freezing("0.2 * melt * sqrt(max(23.3 - T, 0) / (T + 273.15))")
  expect quotient.derivatives_at(each(45.0, 23.3), [1.0, 0.0]) == [0.0; 6]

  cold = quotient.derivatives_at(20.0, [1.0, 0.0])
  expect cold[1].is_near(0.0212198357, 1e-10) and cold[5].is_near(-0.00325131941, 1e-11)

  product = freezing("sqrt(max(23.3 - T, 0) * melt)")
  expect product.derivatives_at(30.0, [1.0, 0.0]) == [0.0; 6]
  expect product.pattern() == ["x0x", "x0x"]
}

test "a root of a clamp less its own argument is refused, and has a way round" {
  (refused, flat, temperature) = each(
    ("max(T, 23.3) - T", "max(23.3 - T, 0)", 45.0),
    ("T - min(T, 23.3)", "max(T - 23.3, 0)", 20.0),
  )

  expect freezing("melt * sqrt({refused})")
    .derivatives_at(temperature, [1.0, 0.0]) fails :derivative_not_finite(_)
  expect freezing("melt * sqrt({flat})").derivatives_at(temperature, [1.0, 0.0]) == [0.0; 6]
}

test "a clamped root of a ratio of exponentials is flat at its melting point" {
  for tenths in 150..=370 {
    melting_point = F64(tenths) / 10.0
    expect arrhenius_root(melting_point).derivatives_at(melting_point, [1.0, 0.0]) == [0.0; 6]
  }

  cold = arrhenius_root(25.0)
  expect cold.rates_at(20.0, [1.0, 0.0])[0].is_near(0.012687234, 1e-9)
  expect cold.slopes_at(20.0, [1.0, 0.0]).by_temperature.is_near(-0.00098656472, 1e-11)
}

expect freezing("melt * (exp(18 / 5) - exp(min(T, 18) / 5))^1.5").derivatives_at(45.0, [1.0, 0.0])
  == [0.0; 6]

test "growth by a clamped share can start from pure melt, with or without a switch" {
  rate = "melt * (0.01 + (max(alpha, 0) / (melt + alpha))^(2/3))"
  amounts = [1.0, each(0.0, -0.001)]
  expect freezing(rate).slopes_at(23.3, amounts).agree_with(Slopes { by_melt: 0.01 })
  expect freezing("{rate} / (1 + exp((T - 23.3) / 2))")
    .slopes_at(23.3, amounts)
    .agree_with(Slopes { by_melt: 0.005, by_temperature: -0.00125 })
}

test "a clamped power that's written with exp and ln is flat beyond the clamp, and at it" {
  expect freezing("melt * (0.01 + exp(2/3 * ln(max(alpha, 0))))")
    .slopes_at(20.0, [1.0, each(0.0, -0.001)])
    .agree_with(Slopes { by_melt: 0.01 })
}

test "a root of a product with a constant 0 is flat" {
  scheme = freezing("sqrt({each("0", "max(-1, 0)", "if(T < 20, 0, 0)")} * melt)")
  expect scheme.derivatives_at(30.0, [1.0, 0.0]) == [0.0; 6]
  expect scheme.printed_as_rate(:amount(0)).rates_at(30.0, [1.0, 0.0]) == [0.0]
}

test "a root of anything that a clamp holds at 0 adds no slope to a rate" (seed: u64) {
  var rng = random.new(seed)
  for _ in 0..10 {
    (point, rest) = (draw_point(edit rng), draw_rate(edit rng, 0))
    root = draw_root(edit rng, draw_held(edit rng, point))
    expect_slopes_of("{rest.source()} + (1 + x) * {root.source()}", rest, point)
  }
}

test "a root of a clamped driving force adds no slope to a rate, at its limit or beyond" (
  seed: u64,
) {
  var rng = random.new(seed)
  for _ in 0..10 {
    (point, by, limit) = draw_limit(edit rng)
    rest = draw_rate(edit rng, 0)
    root = draw_root(edit rng, draw_clamped_force(edit rng, by, limit))
    for beyond in [0.0, 0.25] {
      expect_slopes_of("{rest.source()} + y * {root.source()}", rest, point.moved(by, beyond))
    }
  }
}

// This needs no model, since the slope of c * y is c. The outer clamp is for a force that rounds to
// 0 before its limit.
test "within rounding of a clamp's limit, a root has a slope just where it has a value" (
  seed: u64,
) {
  var rng = random.new(seed)
  (tie, by, limit) = draw_limit(edit rng)
  force = draw_clamped_force(edit rng, by, limit)
  scheme = x_to_y("y * sqrt(max({force.source()}, 0))")
  for roundings in [0.0, 1.0, 2.0, 5.0, 20.0, 50.0, 200.0, 1e3, 1e4] {
    point = tie.moved(by, -roundings * limit * F64.epsilon())
    slopes = scheme.slopes_at(point.temperature, [point.x, point.y])
    expect agrees(
      slopes.by(:y),
      scheme.rates_at(point.temperature, [point.x, point.y])[0] / point.y,
    )
    expect (slopes.by(by) < 0.0) == (slopes.by(:y) > 0.0)
  }
}

test "a clamp hides no slope that's infinite" (seed: u64) {
  var rng = random.new(seed)
  point = Point { ..draw_point(edit rng), x: 0.0 }
  held = draw_held(edit rng, point).source()
  base = each("held + x", "(held + 1) * x", "held * y + x * (1 + exp(-T))")
  root = each("sqrt({base})", "exp(2/3 * ln({base}))")
  scheme = x_to_y(root, "let held = {held}")
  _ = scheme.rates_at(point.temperature, [0.0, point.y]) catch :rate_not_finite(_) { return }
  expect scheme.derivatives_at(point.temperature, [0.0, point.y]) fails :derivative_not_finite(_)
}

test "a clamp at 0 is 0 at the melting point itself, whichever way round it's written" {
  // At 23.3 degrees, -cold is the double -0, and dividing by that would turn the switch on.
  warm = each("max(-cold, 0)", "max(0, -cold)")
  scheme = freezing("melt / (1 + exp(1 / {warm}))", "let cold = 23.3 - T")
  expect scheme.rates_at(each(23.2, 23.3, 23.3001), [1.0, 0.0]) == [0.0]
}

test "a clamp around a switch is still flat, and at a tie too" {
  rate =
    each("max(alpha * off, 0)^(2/3)", "sqrt(max(0, alpha * gone))", "max(alpha * off, 1 - melt)")
  expect freezing(rate, steep).slopes_at(each(10.0, 23.3, 45.0), [1.0, 0.0]).agree_with(no_slopes)
}

test "a clamped switch that's too small for a double isn't held at 0" {
  tiny = each(
    "max(off, 0)",
    "exp(-min(u, 1000))",
    "1 / (1 + exp(min(u, 1000)))",
    "1 / (1 + exp(max(min(u, 1000), -1000)))",
    "exp(-exp(max(min(u, 1000), -1000)))",
    "(exp(-max(min(u, 1000), -1000)) + max(-u, 0))",
  )

  expect freezing("sqrt(alpha * {tiny})", steep)
    .derivatives_at(45.0, [1.0, 0.0]) fails :derivative_not_finite(_)
}

test "a clamped exponential that's 1 stays flat under an exponent that overflows" {
  expect freezing("exp(if(T < 23.3, 1, 0))^(1 / off)", steep).derivatives_at(45.0, [1.0, 0.0])
    == [0.0; 6]
}

test "a negative base has slopes where a clamp holds its exponent at a whole number" {
  expect freezing("(1 - melt / alpha)^max(alpha, 2)")
    .slopes_at(30.0, [0.8, 0.2])
    .agree_with(Slopes { by_melt: 30.0, by_alpha: -120.0 })
}

test "an exponent that a clamp holds at a whole number gives that number's slopes" (seed: u64) {
  var rng = random.new(seed)
  point = Point { x: 0.8, y: 0.2, temperature: 30.0 }
  (held, whole) = (draw_held(edit rng, point, 2).source(), rng.between(-3, 13))
  base = each("y - x", "1 - x / y", "1 / (1 + exp(T - 29)) - x")
  definitions = "let n = {whole}\nlet held = {held}"
  slopes = x_to_y("({base})^n", definitions).slopes_at(30.0, [0.8, 0.2])
  for exponent in ["n + held", "max(n, y - 9)", "min(n, 9 * x / y)", "n + max(y, 3)^2 - 9"] {
    clamped = x_to_y("({base})^({exponent})", definitions)
    _ = clamped.rates_at(30.0, [0.8, 0.2]) catch :rate_not_finite(_) { continue }
    expect clamped.slopes_at(30.0, [0.8, 0.2]).agree_with(slopes)
  }
}

test "a negative base has no slope where its exponent is only passing a whole number" {
  base = each("alpha - 3", "1 - 5 * melt / alpha")
  exponent = each("max(alpha, 1)", "max(T, 31) + alpha", "min(melt, 1) * alpha")
  expect freezing("({base})^({exponent})")
    .derivatives_at(30.0, [1.0, 2.0]) fails :derivative_not_finite(_)
}

test "the solver's work for a root of many clamps grows only with their number" {
  factor = each("max(alpha - n, 0)", "if(T > n, 1, 0)")
  var definitions = "let z0 = 1"
  for n in 0..300 {
    definitions.add("\nlet z{n + 1} = {factor.replace("n", "{n}")} * z{n}")
  }

  expect freezing("sqrt(z300 * melt)", definitions).compiled.work_size() < 20 * 300
}
