// The text of net rates and derivatives.

import random
import ../cocoa { Scheme, rate_in_range }
import ../src/drawing { draw_formula, draw_point }
import ../src/formulas { Quantity }
import ../src/kinetics { Partial }
import ../src/model { Variable }
import ../src/range_model { Formula }
import ./schemes {
  agrees, compile, freezing, melting_switch, pairing, quantity_of, running_out, undercooled, x_to_y,
}

// Whether it has no clamp, and no power whose exponent varies.
fn Formula.is_smooth(self) -> Bool {
  match self {
    :number(_) | :variable(_) => true
    :call(_, a) | :combine(:power, a, :number(_)) => a.is_smooth()
    :combine(:power | :min | :max, _, _) | :if_less(_, _, _, _) => false
    :combine(_, a, b) => a.is_smooth() and b.is_smooth()
  }
}

// A part that's the constant 0 counts as a clamp, since max(-1, 0) is read as just that.
fn Formula.has_zero(self) -> Bool {
  @constant() == 0.0 or match self {
    :number(_) | :variable(_) => false
    :call(_, a) => a.has_zero()
    :combine(_, a, b) | :if_less(_, _, a, b) => a.has_zero() or b.has_zero()
  }
}

test "net rates and derivatives are written as formulas" {
  scheme = Scheme.compile(pairing)
  expect scheme.net_rate_formula(1) == "let cold = 20 - T\n0.5 * cold * melt * seed - 2 * alpha^2"
  expect scheme.net_rate_formula(3) == "0"
  expect scheme.derivative_formula(Partial { form: 1, quantity: :amount(0) })
    == "let cold = 20 - T\nseed * (0.5 * cold)"
  expect scheme.derivative_formula(Partial { form: 2, quantity: :amount(1) }) == "2 * alpha"
  expect scheme.derivative_formula(Partial { form: 2, quantity: :temperature }) == "0"
}

test "a formula shows a parameter by its name, and doesn't define it" {
  scheme = freezing("twice * same * melt", "parameter k = 0.2\nlet same = k\nlet twice = 2 * k")
  expect scheme.compiled.net_rate_formula(1) == "let twice = 2 * k\ntwice * k * melt"
}

test "a derivative's formula names the parameters, and holds for other values of them" {
  (quantity, slope) = each((Quantity.amount(0), 2.5), (Quantity.parameter(1), 0.5))
  text = undercooled().compiled.derivative_formula(Partial { form: 1, quantity })
  expect text.contains("k") and text.contains("Tm") and not text.contains(".")
  expect undercooled().printed_as_rate(quantity).rates_at(20.0, [0.5, 0.5], [0.1, 25.0]) == [slope]
}

test "a stop is printed as an if" {
  scheme = running_out("k * melt^2", "parameter k = 0.1")
  stop = "if(0 < k * melt^2, melt, 1) <= 0"
  expect scheme.compiled.net_rate_formula(1) == "if({stop}, 0, k * melt^2)"
  expect scheme.compiled.derivative_formula(Partial { form: 1, quantity: :parameter(0) })
    == "if({stop}, 0, melt^2)"
}

test "a switch's derivatives are printed by the ordinary rules" {
  logistic = "0.2 * melt / (1 + exp((T - 23.3) / 2))"
  (by_melt, by_alpha, by_temperature) =
    (Quantity.amount(0), Quantity.amount(1), Quantity.temperature)
  (rate, temperature, amounts, by, slope) = each(
    (logistic, 23.3, [1.0, 0.0], by_melt, 0.1),
    (logistic, 23.3, [1.0, 0.0], by_temperature, -0.025),
    ("melt * exp(-0.5 / alpha)", 20.0, [0.5, 0.5], by_melt, 0.367879441),
    ("melt * exp(-0.5 / alpha)", 20.0, [0.5, 0.5], by_alpha, 0.367879441),
    ("1 / (1 / melt + 1 / alpha)", 20.0, [0.5, 0.5], by_melt, 0.25),
    ("1 / (1 / melt + 1 / alpha)", 20.0, [0.5, 0.5], by_alpha, 0.25),
    (
      "melt / (1 + alpha * exp(-900 / (T + 273.15)))",
      20.0,
      [0.5, 0.5],
      by_temperature,
      -0.000116077193,
    ),
  )

  scheme = freezing(rate)
  for quantity in [by_melt, by_alpha, by_temperature] {
    text = scheme.compiled.derivative_formula(Partial { form: 1, quantity })
    expect text.size < 300 and not ["min", "max", "ln", "if"].any(word => text.contains(word))
  }

  expect scheme.printed_as_rate(by)
    .rates_at(temperature, amounts)[0]
    .is_near(slope, 1e-8 * slope.abs())
}

test "a switch on a clamped amount has a short derivative" {
  scheme = freezing("0.1 * melt / (1 + (0.01 / max(alpha, 0))^4)")
  expect scheme.compiled.derivative_formula(Partial { form: 1, quantity: :amount(1) }).size < 400
  expect agrees(scheme.printed_as_rate(:amount(1)).rates_at(20.0, [1.0, 0.01])[0], 10.0)
}

test "the solver has its slopes where a printed derivative overflows" {
  scheme = freezing(melting_switch)
  expect scheme.derivatives_at(45.0, [1.0, 0.0]) == [0.0; 6]
  expect scheme.compiled.derivative_formula(Partial { form: 1, quantity: :temperature }).size < 300
}

test "a smooth rate's printed derivatives have no clamp, and no logarithm of their own" (
  seed: u64,
) {
  var rng = random.new(seed)
  for _ in 0..10 {
    rate = draw_formula(edit rng, rng.between(1, 3))
    if not rate.is_smooth() { continue }

    scheme = x_to_y(rate.source())
    for quantity in [Quantity.amount(0), :amount(1), :temperature] {
      text = scheme.compiled.derivative_formula(Partial { form: 1, quantity })
      expect rate.source().contains("ln") or not text.contains("ln")
      expect rate.has_zero() or not ["min", "max", "if"].any(word => text.contains(word))
    }
  }
}

test "a constant that a double can't hold isn't printed as a clamp" {
  scheme = freezing("sqrt({each("sqrt(-1)", "exp(1e13)")} * melt)")
  expect not scheme.compiled.derivative_formula(Partial { form: 1, quantity: :amount(0) })
    .contains("if")
}

test "a printed derivative is the true one, and is exactly the solver's if there's no switch" (
  seed: u64,
) {
  var rng = random.new(seed)
  rate = draw_formula(edit rng, rng.between(1, 3))
  elsewhere = each("", "other: x -> z at tanh(exp(T))")
  scheme = compile("form x, y, z\nt: x -> y at {rate.source()}\n{elsewhere}")
  for by in [Variable.x, :temperature] {
    printed = scheme.printed_as_rate(quantity_of(by))
    for _ in 0..6 {
      point = draw_point(edit rng)
      amounts = [point.x, point.y, 0.0]
      columns = scheme.derivatives_at(point.temperature, amounts) catch _ { continue }
      if not rate.has_switch() {
        expect printed.rates_at(point.temperature, amounts)
          == [scheme.entry_of(columns, form: 1, by: quantity_of(by))]
      } else if rate_in_range(printed.compiled, point.temperature, amounts) is some(value) {
        expect rate.slope(point, by).allows(value)
      }
    }
  }
}
