// Compiling a scheme, and the solver's calls on it. Each larger subject has a file in test/.

import random
import ./src/drawing { draw_formula, draw_point, draw_rate }
import ./src/model { Point, Variable }
import ./src/range_model { Slope }
import ./test/schemes { compile, freezing, pairing, quantity_of, x_to_y }
import ./test/steps { Step }

// Returns the first rate, unless a part of it overflows, underflows or is undefined.
pub fn rate_in_range(scheme: Scheme, temperature: F64, amounts: [F64], given: [F64] = []) -> F64? {
  formulas = scheme.kinetics.formulas
  var values = List.filled(formulas.nodes.size, F64.nan())
  formulas.evaluate(scheme.inputs(State { temperature, amounts }, given), edit values)
  for id, node in formulas.nodes {
    can_underflow = match node {
      :unary(:exp, _) => true
      :binary(:multiply | :divide | :power, a, b) => values[a] != 0.0 and values[b] != 0.0
      else => false
    }

    if not values[id].is_finite() or can_underflow and values[id].abs() < 2.3e-308 { return none }
  }

  values[scheme.kinetics.rates[0]]
}

test "a scheme has its forms, transformations and totals" {
  scheme = Scheme.compile(pairing)
  expect scheme.forms().map(form => form.name) == ["melt", "alpha", "pair", "seed"]
  expect scheme.transformations().map(change => change.name) == ["freeze", "pairing"]
  expect scheme.totals().map(total => total.weights) == [[1, 1, 2, 0], [0, 0, 0, 1]]
}

test "a transformation that creates or destroys fat is refused" {
  expect Scheme.compile(pairing + "\n  split: pair -> 3 alpha at 1") fails Refusal {
    reason: :creates_fat,
    line: 5,
    column: 3,
    message: "split creates fat: it consumes 2 and produces 3",
  }

  // It's refused even if it never runs, or if another puts the fat back.
  expect Scheme.compile(
    pairing + "\nlose: pair -> melt at 0\nregain: melt -> pair at 0"
  ) fails Refusal { reason: :destroys_fat, line: 5, .. }
}

test "text that isn't a scheme is refused" {
  expect Scheme.compile("form a\nt: a -> b at 1") fails Refusal {
    reason: :malformed,
    line: 2,
    column: 9,
    ..,
  }

  expect Scheme.compile([0x66, 0xff]) fails Refusal { reason: :malformed, .. }
  expect Scheme.compile("") fails Refusal { reason: :malformed, .. }
}

expect Scheme.compile("\u{feff}form a").forms().size == 1

test "a comment ends at a lone carriage return, and doesn't hide the transformations after it" {
  expect Scheme.compile("form a, b  # Two forms.\rt: a -> b at 1\r").transformations().size == 1
}

test "a scheme means the same however its lines end" {
  ending = each("\n", "\r\n", "\r", "\u{85}", "\u{2028}", "\u{2029}")
  remark = each("", "  # A remark.")
  text = pairing.replace("\n", "{remark}{ending}") + remark + ending
  expect Scheme.compile(text).transformations() == Scheme.compile(pairing).transformations()
  expect Scheme.compile(text + "split: pair -> 3 alpha at 1") fails Refusal {
    reason: :creates_fat,
    line: 5,
    column: 1,
    ..,
  }
}

test "a total that C couldn't hold is refused, and not rounded" {
  n = 1 << 40
  text = """
    form a, b, c, d
    first: {n} a -> {n - 1} b + c at 1
    second: {n} c -> {n - 1} b + d at 1
    """

  expect Scheme.compile(text) fails Refusal { reason: :total_too_large, .. }
}

test "net rates follow the proportions, and a seed isn't used up" {
  scheme = compile(pairing)
  expect scheme.rates_at(18.0, [4.0, 3.0, 1.0, 2.0]) == [8.0, 9.0]
  expect scheme.net_rates_at(18.0, [4.0, 3.0, 1.0, 2.0]) == [-8.0, -10.0, 9.0, 0.0]
}

test "a negative rate runs backward, and a form's terms add up" {
  scheme = compile("form a, b\nt: a + 3 a + b -> 5 b at T")
  expect scheme.net_rates_at(-2.0, [1.0, -1.0]) == [8.0, -8.0]
}

test "a number that isn't finite is reported with its source" {
  scheme = compile("form a, b\nfine: a -> b at 1\nroot: 9 b -> 9 a at sqrt(a) * T")
  expect scheme.rates_at(F64.nan(), [1.0, 1.0]) fails :input_not_finite(:temperature)
  expect scheme.rates_at(1.0, [1.0, F64.infinity()]) fails :input_not_finite(:amount(1))
  expect scheme.net_rates_at(1.0, [-1.0, 1.0]) fails :rate_not_finite(1)
  expect scheme.net_rates_at(1e308, [1.0, 1.0]) fails :net_rate_not_finite(0)
}

test "an array of the wrong size is refused, and nothing is written" {
  scheme = compile(pairing)
  state = State { temperature: 18.0, amounts: [4.0, 3.0, 1.0, 2.0] }
  var work = scheme.new_work(), output = [7.0; 4]
  expect scheme.compiled.rates(state, edit work, edit output) fails :wrong_size
  expect scheme.compiled.net_rates(state, edit work, edit output[1..]) fails :wrong_size
  expect scheme.compiled.net_rates(
    State { ..state, amounts: [1.0] },
    edit work,
    edit output,
  ) fails :wrong_size
  expect scheme.compiled.net_rates(state, edit work[..1], edit output) fails :work_too_small

  var jacobian = [7.0; 16]
  expect scheme.compiled.derivatives(
    state,
    edit work,
    edit jacobian[1..],
    edit output,
  ) fails :wrong_size
  expect scheme.compiled.derivatives(
    state,
    edit work,
    edit jacobian,
    edit output[1..],
  ) fails :wrong_size
  expect scheme.compiled.derivatives(
    state,
    edit work[1..],
    edit jacobian,
    edit output,
  ) fails :work_too_small
  expect output == [7.0; 4] and jacobian == [7.0; 16]
}

test "the dominant transformation converts the most fat" {
  scheme = compile("""
    form a, b, cluster holds 10
    idle: a -> a at 1000
    seeded: a + 50 b -> 51 b at a
    gather: 10 b -> cluster at b
    """)

  expect scheme.dominant_at(0.0, [9.0, 1.0, 0.0]) == 2
  expect scheme.dominant_at(0.0, [11.0, 1.0, 0.0]) == 1
  expect scheme.dominant_at(0.0, [11.0, -2.0, 0.0]) == 2  // It may be running backward.
  expect scheme.dominant_at(0.0, [10.0, 1.0, 0.0]) == 1   // The first wins a tie.
  expect scheme.dominant_at(0.0, [0.0, 0.0, 5.0]) is none
  expect scheme.dominant_at(0.0, [1.0, 1e308, 0.0]) fails :flow_not_finite(2)
}

expect compile("form a").dominant_at(0.0, [1.0]) is none

test "the derivatives are written in columns" {
  columns = compile(pairing).derivatives_at(18.0, [4.0, 3.0, 1.0, 2.0])
  expect columns[0..4] == [-2.0, 2.0, 0.0, 0.0]
  expect columns[4..8] == [0.0, -12.0, 6.0, 0.0]
  expect columns[8..12] == [0.0, 0.0, 0.0, 0.0]
  expect columns[12..16] == [-4.0, 4.0, 0.0, 0.0]
  expect columns[16..] == [4.0, -4.0, 0.0, 0.0]
}

test "there's no derivative where the slope is infinite, or the rate is undefined" {
  scheme = compile("form a, b, c\nt: b -> c at sqrt(a) + ln(T)")
  expect scheme.derivatives_at(1.0, [0.0, 1.0, 1.0]) fails :derivative_not_finite(Partial {
    form: 1,
    quantity: :amount(0),
  })

  expect scheme.derivatives_at(-1.0, [1.0, 1.0, 1.0]) fails :rate_not_finite(0)
}

test "a slope that's infinite, or hidden by a division by 0, is refused" {
  (rate, temperature, amounts, first_refused) = each(
    ("sqrt(alpha)", 20.0, [1.0, 0.0], 1),
    ("1 / (1 / melt + 1 / alpha)", 20.0, [1.0, 0.0], 1),
    ("sqrt(max(23.3 - T, 0) * melt)", 20.0, [0.0, 1.0], 0),
    ("sqrt(max(23.3 - T, 0) * melt + alpha)", 30.0, [1.0, 0.0], 0),
    ("sqrt(alpha * melt)", 30.0, [1.0, 0.0], 0),
  )

  scheme = freezing(rate)
  var work = scheme.new_work(), by_amount = [7.0; 4], by_temperature = [7.0; 2]
  expect scheme.compiled.derivatives(
    State { temperature, amounts },
    edit work,
    edit by_amount,
    edit by_temperature,
  ) fails :derivative_not_finite(Partial { form: 0, quantity: :amount(by) }) and by == first_refused
  expect by_amount == [7.0; 4] and by_temperature == [7.0; 2]
}

test "a derivative is always zero if no rate that changes the form mentions the quantity" {
  expect compile(pairing).pattern() == ["x00xx", "xx0xx", "0x000", "00000"]
}

test "a dependence isn't overlooked because its slope is 0" {
  rate = each("if(T < 17, 1, 0)", "0 * ln(T)", "T - T", "T^0", "max(T, 1e300)")
  expect compile("form a, b\nlet k = {rate}\nt: a -> b at k").pattern() == ["00x", "00x"]
}

test "a form that doesn't exist is refused" {
  (scheme, form) = (Scheme.compile(pairing), each(-1, 4))
  expect scheme.net_rate_formula(form) fails :no_such_form(_)
  expect scheme.derivative_formula(Partial { form, quantity: :temperature }) fails :no_such_form(_)
  expect scheme.is_always_zero(Partial { form, quantity: :temperature }) fails :no_such_form(_)
  expect scheme.is_always_zero(Partial { form: 0, quantity: :amount(form) }) fails :no_such_form(_)
}

test "a whole scheme agrees with the model" (generated: List<Step>, by: Variable) {
  point = Point { x: 0.7, y: 1.9, temperature: 1.3 }
  amounts = [point.x, point.y, 5.0]
  steps =
    generated.filter(step => Variable.all.all(any_of => step.rate.at(point, any_of) is not none))

  var source = "form x, y, z holds 2\n", net = [0.0; 3], slopes = [0.0; 3], flows = List<F64>()
  for at, step in steps {
    source.add(step.source("step{at}", step.rate.source()))
    rate = step.rate.at(point, by) else panic("the others were left out")
    changes = step.changes()
    for form, change in changes {
      net[form] += change * rate.value
      slopes[form] += change * rate.slope
    }

    flows.push(rate.value.abs() * (changes[0].abs() + changes[1].abs() + 2.0 * changes[2]) / 2.0)
  }

  scheme = compile(source)
  columns = scheme.derivatives_at(point.temperature, amounts)
  quantity = quantity_of(by)
  for form in 0..3 {
    expect scheme.net_rates_at(point.temperature, amounts)[form].is_near(net[form], 1e-7)
    expect scheme.entry_of(columns, form, by).is_near(slopes[form], 1e-7)
    expect scheme.printed_as_rate(quantity, form)
      .rates_at(point.temperature, amounts)[0]
      .is_near(slopes[form], 1e-7)
    if scheme.compiled.is_always_zero(Partial { form, quantity }) { expect slopes[form] == 0.0 }
  }

  largest = if scheme.dominant_at(point.temperature, amounts) is some(at) { flows[at] } else { 0.0 }
  expect flows.all(flow => flow <= largest + 1e-7)
}

test "switches, clamps and amounts of 0 together never stop the solver or spoil a slope" (
  steps: [Step; 2],
  seed: u64,
) {
  var rng = random.new(seed), source = "form x, y, z holds 2\n", mistakes = List<Text>()
  rates = [draw_rate(edit rng), draw_rate(edit rng, 1)]
  for at, step in steps { source.add(step.source("step{at}", rates[at].source())) }

  scheme = compile(source)
  for _ in 0..12 {
    point = draw_point(edit rng)
    (amounts, values) = ([point.x, point.y, 0.0], rates.map(rate => rate.double(point)))
    if values.find_where(value => not value.is_finite()) is some(at) {
      expect scheme.derivatives_at(point.temperature, amounts) fails :rate_not_finite(which)
        and which == at
      continue
    }

    expect scheme.rates_at(point.temperature, amounts) == values
    columns = scheme.derivatives_at(point.temperature, amounts)
    for by in Variable.all {
      slopes = rates.map(rate => rate.slope(point, by))
      for form in 0..3 {
        var expected = Slope { kind: :absent }
        for at, step in steps {
          expected = expected.plus(slopes[at].times(step.changes()[form]))
        }

        if not expected.allows(scheme.entry_of(columns, form, by)) {
          mistakes.push("{source}has a wrong slope of form {form} by {by} at {point}")
        }
      }
    }
  }

  expect mistakes == []
}

test "the net rates change a total by no more than rounding" (steps: List<Step>, seed: u64) {
  var rng = random.new(seed), source = "form x, y, z holds 2\n", handled = [0.0; 3]
  for at, step in steps {
    rate = rng.normal() * F64(10).powi(rng.between(-12, 12))
    source.add(step.source("step{at}", "{rate} * x"))
    for form, change in step.changes() { handled[form] += (change * rate).abs() }
  }

  scheme = compile(source)
  net_rates = scheme.net_rates_at(18.0, [1.0, 0.0, 0.0])
  for total in scheme.compiled.totals() {
    var drift = 0.0, size = 0.0
    for form, weight in total.weights {
      drift += F64(weight) * net_rates[form]
      size += F64(weight).abs() * handled[form]
    }

    expect drift.abs() <= F64(steps.size + 3) * F64.epsilon() * size
  }
}

test "with a switch, the solver works out only the rates and what their slopes need" (seed: u64) {
  var rng = random.new(seed)
  scheme = x_to_y("{draw_formula(edit rng).source()} / exp(T)").compiled
  entries = [Quantity.amount(0), :amount(1), :temperature].flat_map(
    quantity => [0, 1].filter_map(form => scheme.by_state.for_solver.find(Partial {
      form,
      quantity,
    }))
  )

  of_rates = scheme.kinetics.formulas.nodes.size
  needed = scheme.by_state.for_solver.formulas.nodes_used_by(entries).count(id => id >= of_rates)
  expect scheme.work_size() == of_rates + needed
}
