// Compiling a scheme, and the solver's calls on it. Each larger subject has a file in test/.

import random
import ./src/drawing { draw_formula }
import ./test/schemes { compile, freezing, pairing, x_to_y }

// Returns the first rate, unless a part of it overflows, underflows or is undefined.
pub fn rate_in_range(scheme: Scheme, temperature: F64, amounts: [F64], given: [F64] = []) -> F64? {
  formulas = scheme.kinetics.formulas
  var values = List.filled(formulas.nodes.size, F64.nan())
  formulas.evaluate(scheme.inputs(State { temperature, amounts }, given), edit values)
  for id, node in formulas.nodes {
    can_underflow = match node {
      :unary(:exp, _) => true
      :binary(:multiply | :divide | :power, a, b) => values[a] != 0.0 and values[b] != 0.0
      else => false
    }

    if not values[id].is_finite() or can_underflow and values[id].abs() < 2.3e-308 { return none }
  }

  values[scheme.kinetics.rates[0]]
}

test "a scheme has its forms, transformations and totals" {
  scheme = Scheme.compile(pairing)
  expect scheme.forms().map(form => form.name) == ["melt", "alpha", "pair", "seed"]
  expect scheme.transformations().map(change => change.name) == ["freeze", "pairing"]
  expect scheme.totals().map(total => total.weights) == [[1, 1, 2, 0], [0, 0, 0, 1]]
}

test "a transformation that creates or destroys fat is refused" {
  expect Scheme.compile(pairing + "\n  split: pair -> 3 alpha at 1") fails Refusal {
    reason: :creates_fat,
    line: 5,
    column: 3,
    message: "split creates fat: it consumes 2 and produces 3",
  }

  // It's refused even if it never runs, or if another puts the fat back.
  expect Scheme.compile(
    pairing + "\nlose: pair -> melt at 0\nregain: melt -> pair at 0"
  ) fails Refusal { reason: :destroys_fat, line: 5, .. }
}

test "text that isn't a scheme is refused" {
  expect Scheme.compile("form a\nt: a -> b at 1") fails Refusal {
    reason: :malformed,
    line: 2,
    column: 9,
    ..,
  }

  expect Scheme.compile([0x66, 0xff]) fails Refusal { reason: :malformed, .. }
  expect Scheme.compile("") fails Refusal { reason: :malformed, .. }
}

expect Scheme.compile("\u{feff}form a").forms().size == 1

test "a comment ends at a lone carriage return, and doesn't hide the transformations after it" {
  expect Scheme.compile("form a, b  # Two forms.\rt: a -> b at 1\r").transformations().size == 1
}

test "a scheme means the same however its lines end" {
  ending = each("\n", "\r\n", "\r", "\u{85}", "\u{2028}", "\u{2029}")
  remark = each("", "  # A remark.")
  text = pairing.replace("\n", "{remark}{ending}") + remark + ending
  expect Scheme.compile(text).transformations() == Scheme.compile(pairing).transformations()
  expect Scheme.compile(text + "split: pair -> 3 alpha at 1") fails Refusal {
    reason: :creates_fat,
    line: 5,
    column: 1,
    ..,
  }
}

test "a total that C couldn't hold is refused, and not rounded" {
  n = 1 << 40
  text = """
    form a, b, c, d
    first: {n} a -> {n - 1} b + c at 1
    second: {n} c -> {n - 1} b + d at 1
    """

  expect Scheme.compile(text) fails Refusal { reason: :total_too_large, .. }
}

test "net rates follow the proportions, and a seed isn't used up" {
  scheme = compile(pairing)
  expect scheme.rates_at(18.0, [4.0, 3.0, 1.0, 2.0]) == [8.0, 9.0]
  expect scheme.net_rates_at(18.0, [4.0, 3.0, 1.0, 2.0]) == [-8.0, -10.0, 9.0, 0.0]
}

test "a negative rate runs backward, and a form's terms add up" {
  scheme = compile("form a, b\nt: a + 3 a + b -> 5 b at T")
  expect scheme.net_rates_at(-2.0, [1.0, -1.0]) == [8.0, -8.0]
}

test "a number that isn't finite is reported with its source" {
  scheme = compile("form a, b\nfine: a -> b at 1\nroot: 9 b -> 9 a at sqrt(a) * T")
  expect scheme.rates_at(F64.nan(), [1.0, 1.0]) fails :input_not_finite(:temperature)
  expect scheme.rates_at(1.0, [1.0, F64.infinity()]) fails :input_not_finite(:amount(1))
  expect scheme.net_rates_at(1.0, [-1.0, 1.0]) fails :rate_not_finite(1)
  expect scheme.net_rates_at(1e308, [1.0, 1.0]) fails :net_rate_not_finite(0)
}

test "an array of the wrong size is refused, and nothing is written" {
  scheme = compile(pairing)
  state = State { temperature: 18.0, amounts: [4.0, 3.0, 1.0, 2.0] }
  var work = scheme.new_work(), output = [7.0; 4]
  expect scheme.compiled.rates(state, edit work, edit output) fails :wrong_size
  expect scheme.compiled.net_rates(state, edit work, edit output[1..]) fails :wrong_size
  expect scheme.compiled.net_rates(
    State { ..state, amounts: [1.0] },
    edit work,
    edit output,
  ) fails :wrong_size
  expect scheme.compiled.net_rates(state, edit work[..1], edit output) fails :work_too_small

  var jacobian = [7.0; 16]
  expect scheme.compiled.derivatives(
    state,
    edit work,
    edit jacobian[1..],
    edit output,
  ) fails :wrong_size
  expect scheme.compiled.derivatives(
    state,
    edit work,
    edit jacobian,
    edit output[1..],
  ) fails :wrong_size
  expect scheme.compiled.derivatives(
    state,
    edit work[1..],
    edit jacobian,
    edit output,
  ) fails :work_too_small
  expect output == [7.0; 4] and jacobian == [7.0; 16]
}

test "the dominant transformation converts the most fat" {
  scheme = compile("""
    form a, b, cluster holds 10
    idle: a -> a at 1000
    seeded: a + 50 b -> 51 b at a
    gather: 10 b -> cluster at b
    """)

  expect scheme.dominant_at(0.0, [9.0, 1.0, 0.0]) == 2
  expect scheme.dominant_at(0.0, [11.0, 1.0, 0.0]) == 1
  expect scheme.dominant_at(0.0, [11.0, -2.0, 0.0]) == 2  // It may be running backward.
  expect scheme.dominant_at(0.0, [10.0, 1.0, 0.0]) == 1   // The first wins a tie.
  expect scheme.dominant_at(0.0, [0.0, 0.0, 5.0]) is none
  expect scheme.dominant_at(0.0, [1.0, 1e308, 0.0]) fails :flow_not_finite(2)
}

expect compile("form a").dominant_at(0.0, [1.0]) is none

test "the derivatives are written in columns" {
  columns = compile(pairing).derivatives_at(18.0, [4.0, 3.0, 1.0, 2.0])
  expect columns[0..4] == [-2.0, 2.0, 0.0, 0.0]
  expect columns[4..8] == [0.0, -12.0, 6.0, 0.0]
  expect columns[8..12] == [0.0, 0.0, 0.0, 0.0]
  expect columns[12..16] == [-4.0, 4.0, 0.0, 0.0]
  expect columns[16..] == [4.0, -4.0, 0.0, 0.0]
}

test "there's no derivative where the slope is infinite, or the rate is undefined" {
  scheme = compile("form a, b, c\nt: b -> c at sqrt(a) + ln(T)")
  expect scheme.derivatives_at(1.0, [0.0, 1.0, 1.0]) fails :derivative_not_finite(Partial {
    form: 1,
    quantity: :amount(0),
  })

  expect scheme.derivatives_at(-1.0, [1.0, 1.0, 1.0]) fails :rate_not_finite(0)
}

test "a slope that's infinite, or hidden by a division by 0, is refused" {
  (rate, temperature, amounts, first_refused) = each(
    ("sqrt(alpha)", 20.0, [1.0, 0.0], 1),
    ("1 / (1 / melt + 1 / alpha)", 20.0, [1.0, 0.0], 1),
    ("sqrt(max(23.3 - T, 0) * melt)", 20.0, [0.0, 1.0], 0),
    ("sqrt(max(23.3 - T, 0) * melt + alpha)", 30.0, [1.0, 0.0], 0),
    ("sqrt(alpha * melt)", 30.0, [1.0, 0.0], 0),
  )

  scheme = freezing(rate)
  var work = scheme.new_work(), by_amount = [7.0; 4], by_temperature = [7.0; 2]
  expect scheme.compiled.derivatives(
    State { temperature, amounts },
    edit work,
    edit by_amount,
    edit by_temperature,
  ) fails :derivative_not_finite(Partial { form: 0, quantity: :amount(by) }) and by == first_refused
  expect by_amount == [7.0; 4] and by_temperature == [7.0; 2]
}

test "a derivative is always zero if no rate that changes the form mentions the quantity" {
  expect compile(pairing).pattern() == ["x00xx", "xx0xx", "0x000", "00000"]
}

test "a dependence isn't overlooked because its slope is 0" {
  rate = each("if(T < 17, 1, 0)", "0 * ln(T)", "T - T", "T^0", "max(T, 1e300)")
  expect compile("form a, b\nlet k = {rate}\nt: a -> b at k").pattern() == ["00x", "00x"]
}

test "a form that doesn't exist is refused" {
  (scheme, form) = (Scheme.compile(pairing), each(-1, 4))
  expect scheme.net_rate_formula(form) fails :no_such_form(_)
  expect scheme.derivative_formula(Partial { form, quantity: :temperature }) fails :no_such_form(_)
  expect scheme.is_always_zero(Partial { form, quantity: :temperature }) fails :no_such_form(_)
  expect scheme.is_always_zero(Partial { form: 0, quantity: :amount(form) }) fails :no_such_form(_)
}

test "with a switch, the solver works out only the rates and what their slopes need" (seed: u64) {
  var rng = random.new(seed)
  scheme = x_to_y("{draw_formula(edit rng).source()} / exp(T)").compiled
  entries = [Quantity.amount(0), :amount(1), :temperature].flat_map(
    quantity => [0, 1].filter_map(form => scheme.by_state.for_solver.find(Partial {
      form,
      quantity,
    }))
  )

  of_rates = scheme.kinetics.formulas.nodes.size
  needed = scheme.by_state.for_solver.formulas.nodes_used_by(entries).count(id => id >= of_rates)
  expect scheme.work_size() == of_rates + needed
}
