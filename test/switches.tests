// The slopes of rates with switches, which take an exponential, a pole or a power out of range.

import ../cocoa { rate_in_range }
import ../src/kinetics { Partial }
import ../src/model { Variable }
import ../src/switch_model { Decades, Fade, Pole, Shape, SwitchedRate }
import ./schemes { Slopes, agrees, freezing, melting_switch, no_slopes, quantity_of, steep }

type Thousandths = Int where -800_000 <= it <= 800_000

type Height = Int where 2 <= it <= 300

// Where the rate is finite, the solver gets the true slopes, and so do the printed formulas that
// are in range. It's refused only if a true slope is too large for a double.
fn expect_true_slopes(switched: SwitchedRate) {
  (rate, definitions) = switched.source()
  scheme = freezing(rate, definitions)
  printed = Variable.all.map(by => scheme.printed_as_rate(quantity_of(by)))

  // These are around where exp(u), its square or its slope leaves a double's range.
  sizes = [0.0, 0.5, 6.0, 40.0, 400.0, 650.0, 708.0, 709.9, 730.0, 800.0, 1085.0, 1400.0, 3e5]
  for distance in sizes.map(u => u / switched.steepness()) + [20.0] {
    for position in [distance, -distance] {
      (temperature, alpha) = if switched.is_on_amount { (18.0, position) } else { (position, 0.6) }
      amounts = [0.4, alpha]
      rates = scheme.rates_at(temperature, amounts) catch :rate_not_finite(_) { continue }

      expected = switched.slopes(temperature, 0.4, alpha)
      if not expected.all(slope => slope.is_finite()) {
        expect scheme.derivatives_at(temperature, amounts) fails :derivative_not_finite(_)
        continue
      }

      slopes = scheme.slopes_at(temperature, amounts)
      for at, by in Variable.all {
        slope = expected[at]
        expect agrees(slopes.by(by), slope)

        // For a ratio that's fully on, the ordinary rules subtract two terms of this size.
        is_ratio = switched.shape is :ratio | :ratio_by_power
        canceled = if is_ratio and by is not :x {
          (rates[0] * switched.steepness()).abs()
        } else {
          0.0
        }

        if rate_in_range(printed[at].compiled, temperature, amounts) is some(value) {
          expect agrees(value, slope) or value.is_near(slope, 1e-15 * canceled)
        }
      }
    }
  }
}

// These run from 10 down to the smallest double, through every decade.
fn dwindling_amounts() -> List<F64> {
  List.filled_by(325, decades => F64(10).pow(F64(1 - decades))) + [5e-324]
}

test "a switch that has gone fully off has slopes of 0" {
  rate = each(
    melting_switch,
    "0.2 * melt * (1 + exp(50 * (T - 23.3)))^-1",
    "0.2 * melt * exp(-exp(50 * (T - 23.3)))",
    "(1e40 * exp(-3 * T))^1e307",
  )

  expect freezing(rate).derivatives_at(45.0, [1.0, 0.0]) == [0.0; 6]
  expect freezing("0.2 * melt / (1 + exp((alpha - 0.1) / 0.001))").derivatives_at(20.0, [0.1, 0.9])
    == [0.0; 6]
}

test "a steep switch has derivatives at every temperature" {
  scheme = freezing(melting_switch)
  for hundredths in -4000..=8000 {
    expect scheme.derivatives_at(F64(hundredths) / 100.0, [1.0, 0.0]).size == 6
  }

  expect scheme.slopes_at(23.3, [1.0, 0.0])
    .agree_with(Slopes { by_melt: 0.1, by_temperature: -2.5 })
  expect scheme.slopes_at(37.45, [1.0, 0.0]).agree_with(no_slopes)
  expect scheme.pattern() == ["x0x", "x0x"]
}

test "the rest of a switched rate keeps its own slope" {
  amounts = [0.4, 0.6]
  on = freezing("0.5 * melt * (1 - 1 / (1 + exp(-50 * (T - 33.8))))")
  expect on.rates_at(10.0, amounts) == [0.2]
    and on.slopes_at(10.0, amounts).agree_with(Slopes { by_melt: 0.5 })

  off = freezing("melt * (0.01 * T + off)", "let off = 1 / (1 + exp(50 * (T - 23.3)))")
  expect agrees(off.rates_at(45.0, amounts)[0], 0.18)
  expect off.slopes_at(45.0, amounts).agree_with(Slopes { by_melt: 0.45, by_temperature: 0.004 })
  expect agrees(off.printed_as_rate(:temperature).rates_at(30.0, amounts)[0], 0.004)
}

test "any switch has its true slopes, however steep it is" (switched: SwitchedRate) {
  expect_true_slopes(switched)
}

test "each shape of switch has its true slopes" {
  expect_true_slopes(SwitchedRate {
    shape: each(Shape.all),
    decades: each(1, 307),
    is_reversed: false,
    is_on_amount: false,
    is_defined: false,
    is_huge: each(false, true),
    has_rest: false,
  })
}

test "a switch written with tanh has its true slope" (drawn: Thousandths, decades: Decades) {
  steepness = F64(10).powi(decades)
  scheme = freezing("tanh({steepness} * T)")
  for u in [F64(drawn) / 1000.0, 12.0, -25.0, 400.0, 1085.0] {
    expected = (steepness.ln() - 2.0 * u.cosh().ln()).exp()
    expect scheme.slopes_at(u / steepness, [1.0, 0.0])
      .agree_with(Slopes { by_temperature: expected })
  }
}

test "a switch can be a high power, or the tanh of an exponential" {
  rate = each("1 / (1 + (T / 23.3)^2000)", "alpha^T / (1 + (T / 23.3)^2000)", "1 - tanh(exp(u))")
  expect freezing(rate, steep).slopes_at(45.0, [1.0, 0.0]).agree_with(no_slopes)

  // Here it's on, and has a slope of 400 / (0.2 * 2^400).
  expect freezing("(10 * alpha)^400 / (1 + (10 * alpha)^400)")
    .slopes_at(45.0, [1.0, 0.2])
    .agree_with(Slopes { by_alpha: 2000.0 / F64(2).powi(400) })
}

test "an amount of 0 beside a switch keeps its slope" {
  switch = each("off", "gone", "off^1e15", "gone + gone^2", "gone^T", "exp(-exp(exp(u)))")
  scheme = freezing("exp(-1 / T) * (alpha + {switch}) + (alpha + {switch})^2", steep)
  expect scheme.slopes_at(45.0, [1.0, 0.0]).agree_with(Slopes { by_alpha: F64(-1.0 / 45.0).exp() })
}

test "a switch's slope counts where the rest of the rate brings it back into range" {
  // The rate rounds to 0 in the first three.
  (rate, by_temperature) = each(
    ("1 / ln(1 + exp(u))", -50.0 / 1085.0 / 1085.0),
    ("1e300 * tanh(off)", -50.0 * (F64(1e300).ln() - 1085.0).exp()),
    ("sqrt(alpha + off)", -25.0 * F64(-542.5).exp()),
    ("1e300 * (1 - off)", 50.0 * (F64(1e300).ln() - 1085.0).exp()),
  )

  expect agrees(freezing(rate, steep).slopes_at(45.0, [1.0, 0.0]).by_temperature, by_temperature)
}

test "no switch hides a slope that's infinite or undefined" (switched: SwitchedRate) {
  (rate, definitions) = SwitchedRate { ..switched, is_on_amount: false }.source()
  scheme = freezing(
    each("sqrt(alpha) * {rate}", "(alpha * switch)^(2/3)", "{rate} / (1 + 1 / alpha)"),
    definitions,
  )

  temperature = each(-200.0, 0.0, 200.0)
  _ = scheme.rates_at(temperature, [0.4, 0.0]) catch :rate_not_finite(_) { return }
  expect scheme.derivatives_at(temperature, [0.4, 0.0]) fails :derivative_not_finite(Partial {
    form: 0,
    quantity: :amount(1),
  })
}

test "a slope that can't be told is refused" {
  rate = each(
    "sqrt(1 - 1 / (1 + exp(-u)))",
    "ln(1 + exp(exp(u)))^-0.001",
    "1 / (1 + exp((T - 23.3) / 1e-320))",
    "(alpha * gone)^(T - 45)",
  )

  expect freezing(rate, steep).derivatives_at(45.0, [1.0, 0.0]) fails :derivative_not_finite(_)
}

test "an amount that has nearly run out can move a switch" {
  size = (2.0 * F64(1e200).ln() - 1085.0).exp()
  expect freezing("1 / (1 + alpha * exp(u))", steep)
    .slopes_at(45.0, [1.0, 1e-200])
    .agree_with(Slopes { by_alpha: -size, by_temperature: -50.0 * size * 1e-200 })
}

test "a switch on an amount that has nearly run out doesn't stop the solver" {
  switch = each(
    "1 / (1 + exp(50 * (0.01 / alpha - 1)))",
    "1 / (1 + (0.01 / alpha)^4)",
    "exp(-0.01 / alpha)",
  )

  expect freezing("melt * {switch}").slopes_at(20.0, [1.0, 1e-170]).agree_with(no_slopes)
}

test "each shape of switch has its true slope all the way as an amount runs out" {
  (shape, pole) = (each(Shape.all), each(Pole.all))
  scheme = freezing(shape.source, "let u = {pole.source}")
  for alpha in dwindling_amounts() {
    expect agrees(scheme.slopes_at(20.0, [1.0, alpha]).by_alpha, pole.slope_of_shape(shape, alpha))
  }
}

test "a switch that divides by no exponential has its true slope as an amount runs out" {
  (fade, pole) = (each(Fade.all), each(Pole.all))
  scheme = freezing(fade.source, "let u = {pole.source}")
  for alpha in dwindling_amounts() {
    expect agrees(scheme.slopes_at(20.0, [1.0, alpha]).by_alpha, pole.slope_of_fade(fade, alpha))
  }
}

test "a switch that's on by a division by -0 keeps the slope of the rest of its rate" {
  // Where the solver has overshot, this is just melt.
  scheme = freezing("melt / (1 + exp(1 / -max(alpha * exp(-900 / T), 0)))")
  expect scheme.rates_at(300.0, [0.4, -0.001]) == [0.4]
  expect scheme.slopes_at(300.0, [0.4, -0.001]).agree_with(Slopes { by_melt: 1.0 })
}

// This needs no model, since the slope of c * melt is c.
test "a rate that divides by any kind of 0 has slopes that agree with it" {
  zero = each(
    "-0",
    "-max(alpha, 0)",
    "max(alpha * k, 0)",
    "-max(alpha * k, 0)",
    "0 - max(alpha * k, 0)",
    "0 * -k",
    "if(alpha < 0, -0, alpha)",
    "if(alpha < 0, -0, k)",
  )

  pole = each("if(T < 0, k, 1) / zero", "1 / zero", "zero^-1", "zero^-2", "zero^-13", "-1 / zero^3")
  bounded = each("tanh(pole)", "1 / (1 + exp(pole))", "max(1, min(pole, 2))")
  definitions = "let k = exp(-900 / T)\nlet zero = {zero}\nlet pole = {pole}"
  scheme = freezing("melt * {bounded} / (1 + k)", definitions)
  rate = scheme.rates_at(300.0, [1.0, -0.001])[0]

  // README.md allows a refusal here, but there's no need for one where the pole is plainly flat.
  slopes = scheme.slopes_at(300.0, [1.0, -0.001]) catch :derivative_not_finite(_) {
    expect zero.starts_with("0") or pole.starts_with("if")
    return
  }

  expect agrees(slopes.by_melt, rate) and slopes.by_alpha == 0.0
}

test "a power that's 0 because its exponent passes through ln(0) has no made-up slope" {
  // At 2 degrees these are alpha^0.69, whose slope at alpha = 0 is infinite.
  scheme = freezing(each("if(T < 5, 2, 3)^ln(alpha)", "T^ln(alpha)"))
  expect scheme.derivatives_at(2.0, [1.0, 0.0]) fails :derivative_not_finite(Partial {
    form: 0,
    quantity: :amount(1),
  })

  expect freezing("alpha^T").slopes_at(2.0, [1.0, 0.0]).agree_with(no_slopes)
}

test "a negligible power of an Arrhenius constant leaves the slopes of the rest of a sum alone" {
  // The constant is about 1e47 at 300 degrees, and its exponential is about 1e-53.
  constant = "let k = 1e100 * exp(-70000 / (T + 273.15))"
  scheme = freezing("(alpha / k)^{each(300, 1e9, 1e30)} + exp(-T / 100)", constant)
  expect scheme.slopes_at(300.0, [1.0, each(0.0, 0.5)])
    .agree_with(Slopes { by_temperature: -F64(-3).exp() / 100.0 })
}

test "a negligible power of an Arrhenius constant doesn't turn on a switch that's far off" {
  constant = "let k = 1e100 * exp(-70000 / (T + 273.15))"
  scheme = freezing("1 / (1 + exp(1e5 * (melt - 0.1))) + k^-1e30", constant)
  expect scheme.slopes_at(300.0, [0.5, 0.0]).agree_with(no_slopes)
}

test "adding a negligible power changes no slope of a switch, however far off that is" (
  drawn: Height,
) {
  constant = "let k = 1e100 * exp(-70000 / (T + 273.15))"
  negligible = each("k^-n", "(alpha / k)^n", "(k / 1e60)^n", "alpha * k^-n")
  for height in [drawn, 15, 18, 21, 30] {
    for steepness in [1.0, 1e3, 1e4, 1e5, 1e13, 1e25] {
      switch = "1 / (1 + exp({steepness} * (melt - 0.1)))"
      slopes = freezing(switch).slopes_at(300.0, [0.5, 0.0])
      for rate in ["{switch} + {negligible}", "{negligible} + {switch}"] {
        scheme = freezing(rate, "{constant}\nlet n = 1e{height}")
        expect scheme.slopes_at(300.0, [0.5, 0.0]).agree_with(slopes)
      }
    }
  }
}

test "a power that undoes a huge one doesn't make a slope up" {
  // The inner power is infinite in doubles and the outer exponent is 0, so the rate stays at 1.
  constant = "let k = 1e40 * exp(-30000 / (T + 273.15))"
  expect freezing("((k + T)^1e47)^exp(-1e7 * melt)", constant)
    .slopes_at(300.0, [1.0, 0.0])
    .agree_with(no_slopes)
}

test "a huge power and its root leave a slope as it was" (drawn: Height) {
  // The base is below 1, so the rate underflows and stays finite.
  base = each("1e13 * exp(-9000 / T) * melt", "(2 + T) / (1 + exp(T / 40))", "melt / exp(T / 500)")
  slopes = freezing(base).slopes_at(290.0, [0.4, 0.0])
  for height in [drawn, 3, 6, 9, 12, 20, 47] {
    expect freezing("(({base})^1e{height})^1e-{height}")
      .slopes_at(290.0, [0.4, 0.0])
      .agree_with(slopes)
  }
}

test "a power that passes through 1 doesn't stop the solver where its switch is gone" {
  expect freezing("(gone + alpha)^(T / 45)", steep)
    .slopes_at(45.0, [1.0, 0.0])
    .agree_with(Slopes { by_alpha: 1.0 })
}

test "a first power changes no slope, whatever switch is added to an amount of 0" (drawn: Decades) {
  (shape, one) = (each(Shape.all), each("1", "(T / 45)"))
  for decades in [drawn, 4, 9, 15, 306] {
    definitions = "let u = 5e{decades} * (T - 44)\nlet off = {shape.source}"
    slopes = ["(off + alpha)", "(off + alpha)^{one}"].map(base => {
      freezing("0.3 * {base} + exp(-T / 7)", definitions).slopes_at(45.0, [1.0, 0.0]).by_alpha
    })

    expect agrees(slopes[1], slopes[0])
  }
}
