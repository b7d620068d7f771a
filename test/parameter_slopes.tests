// The derivatives by parameters.

import random
import ../cocoa { State, rate_in_range }
import ../src/drawing {
  draw_awkward, draw_fitted, draw_formula, draw_parameters, draw_point, draw_rate,
}
import ../src/kinetics { Partial }
import ../src/model { Point }
import ../src/range_model { Formula }
import ./schemes {
  agrees, all_agree, compile, freezing, held_arrhenius, optional_pairing, undercooled, x_to_y,
}

test "the derivatives by parameters are written in columns" {
  (scheme, amounts) = (undercooled(), [0.5, 0.5])
  expect scheme.by_parameter_at(20.0, amounts, [0.1, 25.0]) == [-12.5, 12.5, -0.5, 0.5]
  expect all_agree(scheme.parameter_slopes_at(20.0, amounts), [5.445, 0.66])
  expect scheme.by_parameter_at(20.0, amounts, [0.1, 20.0]) == [0.0; 4]

  var work = scheme.new_work(), output = [7.0; 5]
  expect scheme.compiled.parameter_derivatives(
    State { temperature: 20.0, amounts },
    [],
    edit work,
    edit output,
  ) fails :wrong_size
}

test "with no parameters there's nothing to write, but the rates still have to be finite" {
  expect freezing("sqrt(alpha)").by_parameter_at(20.0, [1.0, 0.0]) == []
  expect freezing("sqrt(alpha)").by_parameter_at(20.0, [1.0, -1.0]) fails :rate_not_finite(0)
}

test "a derivative by a parameter is always zero if no rate that changes the form mentions it" {
  scheme = compile(optional_pairing)
  values: List<F64> = each([], [0.3, 7.0])
  expect scheme.by_parameter_at(20.0, [1.0, 0.5, 0.0], values) == [0.0, -0.5, 0.25, 0.0, 0.0, 0.0]

  (form, at) = (each(0..3), each(0..2))
  expect scheme.compiled.is_always_zero(Partial { form, quantity: :parameter(at) })
    == (form == 0 or at == 1)
}

test "a parameter isn't overlooked because its slope is 0" {
  scheme = freezing(each("if(T < k, 1, 0)", "off * k", "k^off"), "parameter k = 1, off = 0")
  expect not scheme.compiled.is_always_zero(Partial { form: 1, quantity: :parameter(0) })
}

test "a parameter that doesn't exist is refused" {
  partial = Partial { form: 0, quantity: :parameter(each(-1, 2)) }
  expect undercooled().compiled.is_always_zero(partial) fails :no_such_parameter(_)
  expect undercooled().compiled.derivative_formula(partial) fails :no_such_parameter(_)
}

test "an infinite slope by a parameter fails only the call for those" {
  (rate, written, alpha) = each(
    ("sqrt(k * melt * max(23.3 - T, 0))", 0.2, 0.0),
    ("melt * sqrt(max(alpha, k))", 0.04, -0.001),
  )

  scheme = freezing(rate, "parameter k = {written}")
  expect scheme.derivatives_at(20.0, [1.0, alpha], [0.0]) == [0.0; 6]
  expect scheme.by_parameter_at(20.0, [1.0, alpha], [0.0]) fails :derivative_not_finite(Partial {
    form: 0,
    quantity: :parameter(0),
  })
}

test "the parameter that's named is the one whose slope is infinite" {
  expect freezing("sqrt(j * k * melt)", "parameter j = 1, k = 0")
    .by_parameter_at(20.0, [1.0, 0.0]) fails :derivative_not_finite(Partial {
      form: 0,
      quantity: :parameter(1),
    })
}

test "an infinite slope by an amount doesn't fail the call for parameters" {
  root =
    each("k * sqrt(alpha)", "sqrt(k * alpha)", "(alpha / k)^k", "sqrt(alpha / (1 + exp(k * T)))")
  scheme = freezing("k * melt + {root}", "parameter k = 0.5")
  expect scheme.derivatives_at(20.0, [1.0, 0.0]) fails :derivative_not_finite(_)
  expect all_agree(scheme.parameter_slopes_at(20.0, [1.0, 0.0]), [1.0])
}

test "a base of 0 has a slope of 0 by its exponent, and a negative one has none unless that's held" {
  scheme = freezing("melt * alpha^n", "parameter n = 2")
  expect all_agree(scheme.parameter_slopes_at(20.0, [1.0, 0.5]), [-0.173286795140])
  expect scheme.by_parameter_at(20.0, [1.0, 0.0], [each(0.5, 2.0)]) == [0.0; 2]
  for (alpha, n) in [(-0.001, 2.0), (0.0, 0.0)] {
    expect scheme.by_parameter_at(20.0, [1.0, alpha], [n]) fails :derivative_not_finite(Partial {
      form: 0,
      quantity: :parameter(0),
    })
  }

  expect freezing("alpha^max(n, 2)", "parameter n = 1").by_parameter_at(20.0, [1.0, -0.5])
    == [0.0; 2]
}

test "Avrami's rate has its slopes, and is flat in pure melt" {
  scheme = freezing("n * k * melt * max(-ln(melt), 0)^((n - 1) / n)", "parameter k = 0.1, n = 3")
  expect scheme.rates_at(20.0, [0.5, 0.5])[0].is_near(0.117482965, 1e-9)

  slopes = scheme.slopes_at(20.0, [0.5, 0.5])
  expect agrees(slopes.by_melt, 0.00897647536492)
  expect slopes.by_alpha == 0.0 and slopes.by_temperature == 0.0
  expect all_agree(scheme.parameter_slopes_at(20.0, [0.5, 0.5]), [1.17482965316, 0.0343766523569])
  expect scheme.derivatives_at(20.0, [1.0, 0.0]) + scheme.by_parameter_at(20.0, [1.0, 0.0])
    == [0.0; 10]
}

test "a call can make a switch steep" {
  scheme = freezing("k * melt / (1 + exp((T - Tm) / w))", "parameter k = 0.2, Tm = 23.3, w = 2")
  (amounts, values) = ([1.0, 0.0], [0.2, 23.3, 0.02])
  expect all_agree(scheme.parameter_slopes_at(23.32, amounts, values), [
    0.268941421370, 1.96611933241, 1.96611933241,
  ])
  expect scheme.derivatives_at(45.0, amounts, values) == [0.0; 6]
  expect scheme.by_parameter_at(45.0, amounts, values) == [0.0; 6]
  expect scheme.parameter_slopes_at(5.0, amounts, values) is [by_k, by_tm, by_w]
    and agrees(by_k, 1.0)
    and by_tm == 0.0
    and by_w == 0.0

  text = scheme.compiled.derivative_formula(Partial { form: 1, quantity: :parameter(2) })
  expect text.size < 300 and not ["min", "max", "ln", "if"].any(word => text.contains(word))
}

test "a switch keeps the base of a fitted power in range, as the model has it" {
  (x, p): (Formula, Formula) = (:variable(:x), :variable(:temperature))
  rate: Formula = :call(:exp, :combine(:power, :combine(:multiply, x, x), p))
  slope = freezing("exp((melt * melt)^p)", "parameter p = 0.5")
    .parameter_slopes_at(20.0, [1e-200, 0.0])[0]
  expect agrees(slope, 2e-200 * F64(1e-200).ln())
  expect rate.slope_by_parameter(Point { x: 1e-200, y: 0.0, temperature: 0.5 }).allows(slope)
}

test "any formula has the model's slope by a parameter, or is rightly refused, and so has its text" (
  seed: u64,
) {
  var rng = random.new(seed)
  for drawn in List.filled_by(4, _ => draw_awkward(edit rng))
      + [draw_formula(edit rng), draw_rate(edit rng, 1)] {
    (rate, point) = draw_fitted(edit rng, drawn, draw_point(edit rng))
    if not rate.double(point).is_finite() { continue }

    scheme = x_to_y(rate.source().replace("T", "p"), "parameter p = 7")
    (amounts, values, expected) =
      ([point.x, point.y], [point.temperature], rate.slope_by_parameter(point))
    by_p = scheme.parameter_slopes_at(0.0, amounts, values) catch :derivative_not_finite(_) {
      expect expected.allows(F64.nan())
      continue
    }

    expect expected.allows(by_p[0])
    printed = scheme.printed_as_rate(:parameter(0))
    if not rate.has_switch() {
      expect printed.rates_at(0.0, amounts, values) == by_p
    } else if rate_in_range(printed.compiled, 0.0, amounts, values) is some(value) {
      expect expected.allows(value)
    }
  }
}

test "a clamp keeps a root flat by a parameter, unless that's the clamp's limit" {
  scheme = freezing("sqrt(k * melt * max(23.3 - T, 0))", "parameter k = 0.2")
  expect scheme.derivatives_at(45.0, [1.0, 0.0]) + scheme.by_parameter_at(45.0, [1.0, 0.0])
    == [0.0; 8]

  floored = freezing("melt * sqrt(max(alpha, least))", "parameter least = 0.04")
  expect all_agree(floored.parameter_slopes_at(20.0, [1.0, -0.001]), [2.5])
}

test "a root of a product that a clamp holds at 0 is flat by the parameters of its other factors" (
  seed: u64,
) {
  var rng = random.new(seed)
  point = Point { ..draw_point(edit rng), temperature: 45.0 }
  factor = draw_parameters(edit rng, draw_rate(edit rng, 1).source())
  definitions = "{factor.statements()}\nparameter n = 1, Tm = 1\nlet factor = {factor.source}"
  (amounts, values) = ([point.x, point.y], factor.values + [0.5, each(23.3, 45.0)])
  _ = x_to_y("factor", definitions).by_parameter_at(45.0, amounts, values) catch _ { return }

  for root in ["sqrt(held)", "held^n", "exp(n * ln(held))"] {
    scheme = x_to_y(root, "{definitions}\nlet held = factor * max(Tm - T, 0)")
    expect scheme.by_parameter_at(45.0, amounts, values).all(slope => slope == 0.0)
  }
}

test "an energy can be fitted at any temperature if the clamp is on a difference of laws" {
  held = freezing(held_arrhenius, "parameter E = 4000\nlet Tm = 23.3")
  expect all_agree(held.parameter_slopes_at(20.0, [1.0, 0.0]), [-0.0000692880355498])
  expect held.by_parameter_at(each(23.3, 45.0), [1.0, 0.0]) fails :derivative_not_finite(_)

  force = "exp(-E / (23.3 + 273.15)) - exp(-E / (T + 273.15))"
  clamped = freezing("100 * melt * sqrt(max({force}, 0))", "parameter E = 4000")
  expect all_agree(clamped.parameter_slopes_at(20.0, [1.0, 0.0]), [-0.0000692880355498])
  expect clamped.by_parameter_at(each(23.3, 45.0), [1.0, 0.0]) == [0.0; 2]
}

test "a root of the distance to a clamp's own limit is flat by that limit" {
  cold = each("Tm - min(T, Tm)", "Tm - min(Tm, T)", "max(T, Tm) - T", "max(-T, -Tm) - -Tm")
  scheme = freezing("sqrt(melt * ({cold})){each("", " / (1 + exp(T - 99))")}", "parameter Tm = 24")
  expect scheme.by_parameter_at(each(24.001, 45.0), [1.0, 0.0]) == [0.0; 2]
  expect all_agree(scheme.parameter_slopes_at(20.0, [1.0, 0.0]), [0.25])
}

test "at a tie, a root of the distance to a clamp's limit is refused if the limit alone moves" {
  expect freezing("sqrt(Tm - min(T, Tm))", "parameter Tm = 24")
    .by_parameter_at(24.0, [1.0, 0.0]) fails :derivative_not_finite(_)
  expect freezing("sqrt(max(T, Tm) - T)", "parameter Tm = 24").by_parameter_at(24.0, [1.0, 0.0])
    == [0.0; 2]
}

test "what a clamp holds at infinity is flat by every quantity, once the rate brings it back" {
  gone = each(
    "exp(n * ln(max(alpha, 0)))",
    "exp(ln(k) + ln(max(Tm - T, 0)) / n)",
    "sqrt(k * exp(n * ln(max(alpha, 0))))",
    "exp(-k * Tm^2 / (T * max(Tm - T, 0)^n))",
    "1 / (1 + (k / max(alpha, 0))^4)",
    "1 / (1 + (k / max(alpha, 0))^n)",
    "1 / (1 + (max(alpha, 0) / k)^-n)",
    "1 / (1 + exp(k / max(alpha, 0)))",
  )

  scheme = freezing("melt * (k + {gone})", "parameter k = 0.01, n = {each(0.5, 4, 12)}, Tm = 23.3")
  (temperature, amounts) = each((23.3, [1.0, 0.0]), (30.0, [1.0, -0.001]))
  slopes = scheme.slopes_at(temperature, amounts)
  expect agrees(slopes.by_melt, 0.01) and slopes.by_alpha == 0.0 and slopes.by_temperature == 0.0
  expect scheme.parameter_slopes_at(temperature, amounts) is [by_k, by_n, by_tm]
    and agrees(by_k, 1.0)
    and by_n == 0.0
    and by_tm == 0.0
}

test "a power of a clamped infinity has no slope where it jumps" {
  scheme = freezing(each("(1 / max(alpha, 0))^(k - 1)", "k^(1 / max(alpha, 0))"), "parameter k = 1")
  expect scheme.by_parameter_at(20.0, [1.0, 0.0]) fails :derivative_not_finite(_)
}

test "a clamped quotient that has only overflowed isn't held at infinity" {
  scheme = freezing("(1 + k / max(alpha, 0)^2)^-0.001", "parameter k = 1")
  expect all_agree(scheme.parameter_slopes_at(20.0, [1.0, 1e-200]), [-0.001 * F64(10).pow(-0.4)])
}

expect freezing("p^p / ln(max(alpha, p))", "parameter p = 0").by_parameter_at(20.0, [1.0, 0.0])
  == [0.0; 2]
