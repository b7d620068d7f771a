// Forms that run out, and the transformations that they stop.

import random
import ../cocoa { Refusal, State }
import ../src/drawing { draw_awkward, draw_parameters, draw_point, draw_rate }
import ../src/formulas { Quantity }
import ../src/kinetics { Problem }
import ./schemes { Slopes, TestScheme, all_agree, compile, freezing, running_out }
import ./steps { Step }

// What a call gave.
type Outcome = numbers(List<F64>) | refused(Problem)

fn outcome_of(call: fn() -> List<F64> fails Problem) -> Outcome {
  :numbers(call() catch problem { return :refused(problem) })
}

// What each of the solver's calls gives, and then each of a form's printed formulas.
fn TestScheme.outcomes(self, state: State, values: [F64], form: Int) -> List<Outcome> {
  (temperature, amounts) = (state.temperature, state.amounts)
  quantities = [Quantity.amount(0), :amount(1), :amount(2), :temperature, :parameter(0)]
  printed = [@with_rate(@compiled.net_rate_formula(form))]
    + quantities.map(quantity => @printed_as_rate(quantity, form))

  solver: List<Outcome> = [
    outcome_of(() => @rates_at(temperature, amounts, values)),
    outcome_of(() => @net_rates_at(temperature, amounts, values)),
    outcome_of(() => @derivatives_at(temperature, amounts, values)),
    outcome_of(() => @by_parameter_at(temperature, amounts, values)),
    outcome_of(() => [F64(@dominant_at(temperature, amounts, values) else -1)]),
  ]

  // Where a rate fails the call, a derivative's text needn't mean anything.
  if solver[0] is :refused(_) { return solver }

  solver + printed.map(scheme => outcome_of(() => scheme.rates_at(temperature, amounts, values)))
}

test "a mark that's incomplete, repeated or out of place is malformed" {
  text = each("form melt runs", "form melt runs out runs out", "form pair runs out holds 2")
  expect compile(text) fails Refusal { reason: :malformed, line: 1, .. }
}

test "a scheme may still call something runs or out" {
  text =
    each("form melt, alpha\nruns: melt -> alpha at 1", "form runs, out\nout: runs -> out at runs")
  expect compile(text).net_rates_at(20.0, [1.0, 0.0]) == [-1.0, 1.0]
}

test "a transformation stops once a marked form has run out" {
  scheme = running_out("0.1 * melt^2")
  expect all_agree(scheme.rates_at(20.0, [0.5, 0.5]), [0.025])
  expect scheme.slopes_at(20.0, [0.5, 0.5]).agree_with(Slopes { by_melt: 0.1 })
  expect scheme.is_still(20.0, [-0.01, 1.01])
  expect all_agree(freezing("0.1 * melt^2").rates_at(20.0, [-0.01, 1.01]), [0.00001])
}

test "a form has run out at 0, and not before" {
  scheme = running_out("0.02")
  expect scheme.is_still(20.0, [each(0.0, -0.0, -5e-324, -1e308), 1.0])
  expect scheme.rates_at(20.0, [5e-324, 1.0]) == [0.02]
}

test "a rate is stopped by the form that it lowers, whichever way it runs" {
  scheme = compile("""
    form melt runs out, alpha runs out
    freeze: melt -> alpha at 0.1 * (melt - alpha) + 0.01 * (23.3 - T)
    """)

  expect scheme.is_still(3.3, [0.0, 1.0]) and scheme.is_still(43.3, [1.0, 0.0])

  (amounts, rate) = each(([0.0, 1.0], -0.1), ([1.0, 0.0], 0.1))
  expect all_agree(scheme.rates_at(23.3, amounts), [rate])
  expect scheme.slopes_at(23.3, amounts)
    .agree_with(Slopes { by_melt: 0.1, by_alpha: -0.1, by_temperature: -0.01 })
}

test "a rate of exactly 0 keeps its slopes, and one that refills a form isn't stopped" {
  scheme = running_out("0.1 * melt")
  expect scheme.rates_at(20.0, [0.0, 1.0]) == [0.0]
  expect scheme.slopes_at(20.0, [0.0, 1.0]).agree_with(Slopes { by_melt: 0.1 })
  expect all_agree(scheme.rates_at(20.0, [-0.01, 1.0]), [-0.001])
  expect running_out("sqrt(melt)").derivatives_at(20.0, [0.0, 1.0]) fails :derivative_not_finite(_)
}

test "an infinite rate or slope is stopped, but an undefined rate still fails" {
  expect running_out(each("0.1 / melt", "1 + sqrt(melt)")).is_still(20.0, [0.0, 1.0])
  expect running_out("sqrt(melt)").rates_at(20.0, [-0.01, 1.0]) fails :rate_not_finite(0)
  expect running_out("-0.1 / melt").rates_at(20.0, [0.0, 1.0]) fails :rate_not_finite(0)
}

test "a seed that's given back stops nothing" {
  scheme = compile("""
    form melt, alpha, seed runs out
    seeded: melt + seed -> alpha + seed at 0.1 * melt * (1 + seed)
    grow: melt + seed -> 2 seed at 0.1 * melt * (1 + seed)
    """)

  expect scheme.rates_at(20.0, [1.0, 0.0, 0.0]) == [0.1, 0.1]
}

test "each transformation is judged alone, even while another is making the form" {
  scheme = compile("""
    form melt, alpha runs out, pair holds 2 runs out
    freeze: melt -> alpha at 0.1 * melt * (1 + alpha)
    pairing: 2 alpha -> pair at 0.3 * (1 + alpha - pair)
    """)

  expect scheme.compiled.totals().map(total => total.weights) == [[1, 1, 2]]

  (amounts, rates, net_rates, dominant) = each(
    ([1.0, 0.0, 0.0], [0.1, 0.0], [-0.1, 0.1, 0.0], 0),
    ([0.5, 0.5, 0.0], [0.075, 0.45], [-0.075, -0.825, 0.45], 1),
  )

  expect all_agree(scheme.rates_at(20.0, amounts), rates)
  expect all_agree(scheme.net_rates_at(20.0, amounts), net_rates)
  expect scheme.dominant_at(20.0, amounts) == dominant
}

test "a call's values decide whether a rate is stopped, in a printed formula too" {
  scheme = running_out("k * melt^2", "parameter k = 0.1")
  (amounts, k, rate, by_k) = each(
    ([-0.01, 1.01], 0.1, 0.0, 0.0),
    ([-0.01, 1.01], -0.1, -0.00001, 0.0001),
    ([0.5, 0.5], 0.1, 0.025, 0.25),
  )

  expect scheme.is_still(20.0, [-0.01, 1.01])
  expect all_agree(scheme.rates_at(20.0, amounts, [k]), [rate])
  expect all_agree(scheme.parameter_slopes_at(20.0, amounts, [k]), [by_k])
  expect all_agree(scheme.printed_as_rate(:parameter(0)).rates_at(20.0, amounts, [k]), [by_k])
}

test "a net rate depends on a marked form that can stop it, but not on a marked seed" {
  scheme = compile("form a runs out, b, seed runs out\nt: a + seed -> b + seed at 0.02")
  expect scheme.pattern() == ["x000", "x000", "0000"]
}

test "a marked form's steep switch keeps its slopes" {
  scheme = running_out("0.2 * (1 + melt) / (1 + exp((T - 23.3) / 0.02))")
  expect scheme.derivatives_at(45.0, [each(1.0, 0.0), 0.0]) == [0.0; 6]
  expect scheme.slopes_at(23.3, [1.0, 0.0])
    .agree_with(Slopes { by_melt: 0.1, by_temperature: -5.0 })
  expect scheme.is_still(23.3, [0.0, 1.0])
}

test "a form that has run out isn't lowered by a change that's beyond 64 bits" {
  n = Int.max_value()
  scheme = compile("form a runs out, b\nt: {n} a + {n} a -> {n} b + {n} b at T")
  expect scheme.is_still(1.0, [0.0, 1.0])
  expect scheme.net_rates_at(-1.0, [0.0, 1.0]) == [2.0 * F64(n), -2.0 * F64(n)]
}

test "a marked scheme answers as it would with no marks, and 0 for each rate that's stopped" (
  steps: [Step; 2],
  seed: u64,
) {
  var rng = random.new(seed)
  is_marked = List.filled_by(3, _ => rng.chance(0.7))
  rates = [draw_rate(edit rng, 1), draw_awkward(edit rng)]
  drawn = draw_parameters(edit rng, "let a = {rates[0].source()}\nlet b = {rates[1].source()}")
  definitions = "{drawn.statements()}\nparameter sign = 1\n{drawn.source}\n"
  marks = is_marked.map(is_so => if is_so { " runs out" } else { "" })
  written = ["sign * a", "b"]
  marked = compile(
    "form x{marks[0]}, y{marks[1]}, z holds 2{marks[2]}\n{definitions}"
      + steps[0].source("first", written[0])
      + steps[1].source("second", written[1])
  )

  for _ in 0..4 {
    (point, sign) = (draw_point(edit rng), if rng.chance(0.5) { 1.0 } else { -1.0 })
    amounts = [point.x, point.y, draw_point(edit rng).x]
    var source = "form x, y, z holds 2\n{definitions}"
    for at, rate in [sign * rates[0].double(point), rates[1].double(point)] {
      is_stopped = [0, 1, 2].any(form => {
        is_marked[form] and amounts[form] <= 0.0 and steps[at].changes()[form] * rate < 0.0
      })

      source.add(steps[at].source("step{at}", if is_stopped { "0" } else { written[at] }))
    }

    (state, values) = (State { temperature: point.temperature, amounts }, drawn.values + [sign])
    form = rng.below(3)
    outcomes = marked.outcomes(state, values, form)
    expect outcomes == compile(source).outcomes(state, values, form)
    if outcomes[1] is :numbers(net_rates) {
      expect [0, 1, 2].all(at => not is_marked[at] or amounts[at] > 0.0 or net_rates[at] >= 0.0)
    }
  }
}
