// Schemes of several transformations, where the library's features meet.

import random
import ../src/drawing { draw_point, draw_rate }
import ../src/kinetics { Partial }
import ../src/model { Point, Variable }
import ../src/range_model { Slope }
import ./schemes { agrees, all_agree, compile, freezing, quantity_of }
import ./steps { Step }

// Puts melt's number before each of pair's, where two of melt make one of pair.
fn of_melt_and_pair(of_pair: [F64]) -> List<F64> {
  of_pair.flat_map(number => [-2.0 * number, number])
}

test "a mark, parameters, a switch and a proportion work together" {
  scheme = compile("""
    form melt runs out, pair holds 2
    parameter k = 0.2, Tm = 20, n = 2
    pairing: 2 melt -> pair at k * (1 + melt)^n / (1 + exp((T - Tm) / 0.02))
    """)

  (by_melt, by_pair, by_temperature) = (0.4, 0.0, -10.0)
  (by_k, by_tm, by_n) = (2.0, 10.0, 0.4 * F64(2).ln())
  amounts = [1.0, 0.0]
  expect all_agree(scheme.net_rates_at(20.0, amounts), of_melt_and_pair([0.4]))
  expect all_agree(
    scheme.derivatives_at(20.0, amounts),
    of_melt_and_pair([by_melt, by_pair, by_temperature]),
  )
  expect all_agree(scheme.by_parameter_at(20.0, amounts), of_melt_and_pair([by_k, by_tm, by_n]))
  expect scheme.is_still(45.0, [1.0, 0.0]) and scheme.is_still(20.0, [0.0, 0.5])
}

test "two rates can share a switch, though only one of them divides by an amount" {
  scheme = compile("""
    form melt, alpha, beta
    let on = 1 / (1 + exp((T - 20) / 0.02))
    freeze: melt -> alpha at 0.2 * melt * on
    ripen: alpha -> beta at on / (1 + 0.5 / alpha)
    """)

  (melt, alpha, beta) = (0, 1, 2)
  expect agrees(scheme.net_rates_at(20.0, [0.5, 0.5, 0.0])[alpha], -0.2)

  columns = scheme.derivatives_at(20.0, [0.5, 0.5, 0.0])
  expect agrees(scheme.entry_of(columns, alpha, by: :amount(melt)), 0.1)
  expect agrees(scheme.entry_of(columns, alpha, by: :amount(alpha)), -0.25)
  expect scheme.entry_of(columns, alpha, by: :amount(beta)) == 0.0
  expect agrees(scheme.entry_of(columns, alpha, by: :temperature), 5.0)

  with_a_trace = scheme.derivatives_at(5.0, [1.0, 1e-200, 0.0])
  expect agrees(scheme.entry_of(with_a_trace, beta, by: :amount(alpha)), 2.0)
}

test "a whole scheme agrees with the model" (generated: List<Step>, by: Variable) {
  point = Point { x: 0.7, y: 1.9, temperature: 1.3 }
  amounts = [point.x, point.y, 5.0]
  steps =
    generated.filter(step => Variable.all.all(any_of => step.rate.at(point, any_of) is not none))

  var source = "form x, y, z holds 2\n", net = [0.0; 3], slopes = [0.0; 3], flows = List<F64>()
  for at, step in steps {
    source.add(step.source("step{at}", step.rate.source()))
    rate = step.rate.at(point, by) else panic("the others were left out")
    changes = step.changes()
    for form, change in changes {
      net[form] += change * rate.value
      slopes[form] += change * rate.slope
    }

    flows.push(rate.value.abs() * (changes[0].abs() + changes[1].abs() + 2.0 * changes[2]) / 2.0)
  }

  scheme = compile(source)
  columns = scheme.derivatives_at(point.temperature, amounts)
  quantity = quantity_of(by)
  for form in 0..3 {
    expect scheme.net_rates_at(point.temperature, amounts)[form].is_near(net[form], 1e-7)
    expect scheme.entry_of(columns, form, quantity).is_near(slopes[form], 1e-7)
    expect scheme.printed_as_rate(quantity, form)
      .rates_at(point.temperature, amounts)[0]
      .is_near(slopes[form], 1e-7)
    if scheme.compiled.is_always_zero(Partial { form, quantity }) { expect slopes[form] == 0.0 }
  }

  largest = if scheme.dominant_at(point.temperature, amounts) is some(at) { flows[at] } else { 0.0 }
  expect flows.all(flow => flow <= largest + 1e-7)
}

// This can fail at a rare seed, such as 11739436900087049037, with no fault in the library. The
// model expects every digit of a slope above 1e-290, but README.md's limit on underflow lets one
// lose some if it has a part below 1e-308. The next test has that seed's case.
test "switches, clamps and amounts of 0 together never stop the solver or spoil a slope" (
  steps: [Step; 2],
  seed: u64,
) {
  var rng = random.new(seed), source = "form x, y, z holds 2\n", mistakes = List<Text>()
  rates = [draw_rate(edit rng), draw_rate(edit rng, 1)]
  for at, step in steps { source.add(step.source("step{at}", rates[at].source())) }

  scheme = compile(source)
  for _ in 0..12 {
    point = draw_point(edit rng)
    (amounts, values) = ([point.x, point.y, 0.0], rates.map(rate => rate.double(point)))
    if values.find_where(value => not value.is_finite()) is some(at) {
      expect scheme.derivatives_at(point.temperature, amounts) fails :rate_not_finite(which)
        and which == at
      continue
    }

    expect scheme.rates_at(point.temperature, amounts) == values
    columns = scheme.derivatives_at(point.temperature, amounts)
    for by in Variable.all {
      slopes = rates.map(rate => rate.slope(point, by))
      for form in 0..3 {
        var expected = Slope { kind: :absent }
        for at, step in steps {
          expected = expected.plus(slopes[at].times(step.changes()[form]))
        }

        if not expected.allows(scheme.entry_of(columns, form, quantity_of(by))) {
          mistakes.push("{source}has a wrong slope of form {form} by {by} at {point}")
        }
      }
    }
  }

  expect mistakes == []
}

test "a slope that's in range has fewer digits if a part of it is below 1e-308" {
  // The slope is about 3e-254, and that of the root's operand is about 7e-321.
  scheme = freezing("max(alpha * (0.5 * (1 + tanh(0.5 * (T - 23.3)))), 0)^(2/3)")
  expected = 2.0 / 3.0 * F64(1e-200).pow(2.0 / 3.0) * F64(23.3 - 300.0).exp()
  expect scheme.slopes_at(300.0, [0.1, 1e-200]).by_temperature.is_near(expected, 1e-3 * expected)
}

test "the net rates change a total by no more than rounding" (steps: List<Step>, seed: u64) {
  var rng = random.new(seed), source = "form x, y, z holds 2\n", handled = [0.0; 3]
  for at, step in steps {
    rate = rng.normal() * F64(10).powi(rng.between(-12, 12))
    source.add(step.source("step{at}", "{rate} * x"))
    for form, change in step.changes() { handled[form] += (change * rate).abs() }
  }

  scheme = compile(source)
  net_rates = scheme.net_rates_at(18.0, [1.0, 0.0, 0.0])
  for total in scheme.compiled.totals() {
    var drift = 0.0, size = 0.0
    for form, weight in total.weights {
      drift += F64(weight) * net_rates[form]
      size += F64(weight).abs() * handled[form]
    }

    expect drift.abs() <= F64(steps.size + 3) * F64.epsilon() * size
  }
}
