// Draws formulas and states from a seed. Their numbers come from short lists, so that an amount is
// often 0, and often tied with a constant or another amount.

import random { Rng }
import scan
import ./model { Function, Operator, Point, Variable }
import ./range_model { Formula }

fn one_of<T: Copy>(edit rng: Rng, items: [T]) -> T { items[rng.below(items.size)] }

pub fn draw_point(edit rng: Rng) -> Point {
  amounts = [0.0, 0.0, 0.0, 0.5, 0.5, 1.0, 0.1, -1e-3, 1e-12, 1e-200, 3e4, rng.float()]
  Point {
    x: one_of(edit rng, amounts),
    y: one_of(edit rng, amounts),
    temperature: one_of(edit rng, [-40.0, 0.0, 18.0, 23.3, 23.3, 45.0, 300.0, 50.0 * rng.float()]),
  }
}

fn number(value: F64) -> Formula { :number(value) }
fn Formula.plus(self, other: Formula) -> Formula { :combine(:add, self, other) }
fn Formula.minus(self, other: Formula) -> Formula { :combine(:subtract, self, other) }
fn Formula.times(self, other: Formula) -> Formula { :combine(:multiply, self, other) }
fn Formula.over(self, other: Formula) -> Formula { :combine(:divide, self, other) }
fn Formula.raised(self, power: F64) -> Formula { :combine(:power, self, number(power)) }
fn Formula.exp(self) -> Formula { :call(:exp, self) }

const temperature = Formula.variable(:temperature)

fn draw_amount(edit rng: Rng) -> Formula { :variable(one_of(edit rng, [Variable.x, :y])) }

fn draw_arrhenius(edit rng: Rng) -> Formula {
  (factor, energy) = one_of(edit rng, [(1.0, 900.0), (1e13, 9e3), (1e40, 3e4), (1e100, 7e4)])
  number(factor).times(number(-energy).over(temperature.plus(number(273.15))).exp())
}

// A switch on the temperature or an amount, which in most states has gone fully on or off.
fn draw_switch(edit rng: Rng) -> Formula {
  distance = if rng.chance(0.6) {
    temperature.minus(number(one_of(edit rng, [23.3, 33.8])))
  } else {
    draw_amount(edit rng).minus(number(one_of(edit rng, [0.0, 0.1, 0.5])))
  }

  switch_on(edit rng, distance)
}

// A switch that flips as `distance` passes through 0.
fn switch_on(edit rng: Rng, distance: Formula) -> Formula {
  steepness = one_of(edit rng, [0.5, 17.0, 33.0, 50.0, 1500.0, 1e6])
  u = number(one_of(edit rng, [steepness, -steepness])).times(distance)
  (one, rising) = (number(1.0), u.exp())
  one_of(edit rng, [
    one.over(one.plus(rising)),
    one.minus(one.over(one.plus(rising))),
    rising.over(one.plus(rising)),
    one.plus(rising).raised(-0.5),
    one.over(one.plus(:combine(:power, number(10.0), u))),
    Formula.call(:negate, rising).exp(),
    number(0.5).times(one.plus(:call(:tanh, u))),
  ])
}

// A switch that goes off as an amount runs out, and stays off if the solver overshoots.
fn draw_fade(edit rng: Rng) -> Formula {
  (amount, zero, one) = (draw_amount(edit rng), number(0.0), number(1.0))
  u = number(0.01).over(amount).raised(one_of(edit rng, [1.0, 2.0, 4.0, 12.0]))
  fade = one_of(edit rng, [
    one.over(one.plus(u)),
    Formula.call(:negate, u).exp(),
    one.over(one.plus(u.minus(one).exp())),
  ])

  :if_less(zero, amount, fade, zero)
}

// Any formula at all, whose leaves may be Arrhenius constants and switches.
pub fn draw_formula(edit rng: Rng, depth: Int = 3) -> Formula {
  if depth == 0 or rng.chance(0.1) {
    return match rng.below(8) {
      0..=2 => :variable(one_of(edit rng, Variable.all))
      3 | 4 => number(one_of(edit rng, [0.0, 0.0, 0.5, 1.0, 2.0, 3.0, -1.0, 23.3, 1e-9, 1e13]))
      5 => draw_arrhenius(edit rng)
      else => draw_switch(edit rng)
    }
  }

  a = draw_formula(edit rng, depth - 1)
  match rng.below(11) {
    0..=2 => :call(one_of(edit rng, Function.all), a)
    3 => :if_less(
      draw_formula(edit rng, 0),
      draw_formula(edit rng, 0),
      a,
      draw_formula(edit rng, depth - 1),
    )
    else => :combine(one_of(edit rng, Operator.all), a, draw_formula(edit rng, depth - 1))
  }
}

// A rate as a researcher might write it, following README.md's two habits. It has slopes in every
// state, and often has several switches and clamps.
pub fn draw_rate(edit rng: Rng, depth: Int = 2) -> Formula {
  if depth == 0 { return draw_factor(edit rng) }

  (a, b) = (draw_rate(edit rng, depth - 1), draw_rate(edit rng, depth - 1))
  match rng.below(12) {
    0..=3 => a.times(b)
    4 => a.plus(b)
    5 => a.minus(b)
    6 => :combine(one_of(edit rng, [Operator.min, :max]), a, b)
    7 => :combine(one_of(edit rng, [Operator.min, :max]), a.times(b), number(0.0))
    8 => :if_less(draw_amount(edit rng), number(0.5), a, b)
    9 => a.over(number(1.0).plus(b.raised(2.0)))
    else => a.times(switch_on(edit rng, b.minus(number(0.5))))
  }
}

fn draw_factor(edit rng: Rng) -> Formula {
  (amount, zero, undercooling) =
    (draw_amount(edit rng), number(0.0), number(23.3).minus(temperature))
  nucleation = number(-30.0).over(undercooling.raised(2.0)).exp()
  match rng.below(15) {
    0 | 1 => amount
    2 => Formula.combine(:max, amount, zero).raised(2.0 / 3.0)
    3 => Formula.combine(:max, amount.times(draw_switch(edit rng)), zero).raised(2.0 / 3.0)
    4 => :combine(:max, undercooling, zero)
    5 => :if_less(zero, undercooling, nucleation, zero)
    6 => draw_arrhenius(edit rng)
    7 => amount.times(draw_switch(edit rng))
    8 | 9 => draw_fade(edit rng)
    10 => {
      clamp = Formula.combine(:max, one_of(edit rng, [amount, undercooling]), zero)
      :call(:sqrt, clamp.over(draw_divisor(edit rng)))
    }
    else => draw_switch(edit rng)
  }
}

// A formula that's positive in every state.
fn draw_divisor(edit rng: Rng) -> Formula {
  one_of(edit rng, [
    temperature.plus(number(273.15)),
    number(1.0).plus(draw_amount(edit rng)),
    draw_arrhenius(edit rng),
  ])
}

// A clamp that gives 0 at this point, which is its tie half the time.
fn draw_clamp(edit rng: Rng, point: Point) -> Formula {
  (quantity, zero, one) =
    (Formula.variable(one_of(edit rng, Variable.all)), number(0.0), number(1.0))
  limit = number(quantity.double(point) + one_of(edit rng, [0.0, 0.25]))
  excess = quantity.minus(limit).over(one_of(edit rng, [one, draw_divisor(edit rng)]))
  one_of(edit rng, [
    Formula.combine(:max, excess, zero),
    :combine(:max, zero, excess),
    :call(:negate, :combine(:min, :call(:negate, excess), zero)),
    :combine(:min, :combine(:max, excess, zero), one),
    :combine(:max, :combine(:min, excess, one), zero),
    :if_less(zero, excess, excess, zero),
    :if_less(limit, quantity, one, zero),
    Formula.combine(:max, quantity, limit).minus(limit),
  ])
}

pub fn draw_root(edit rng: Rng, base: Formula) -> Formula {
  power = one_of(edit rng, [0.001, 2.0 / 3.0, 1.0, 1.5, 12.0])
  by_logarithm = number(power).times(:call(:ln, base)).exp()
  one_of(edit rng, [base.raised(power), by_logarithm, :call(:sqrt, base)])
}

// A formula that clamps hold at 0 at this point. Its other factors have slopes in every state.
pub fn draw_held(edit rng: Rng, point: Point, depth: Int = 3) -> Formula {
  if depth == 0 or rng.chance(0.2) { return draw_clamp(edit rng, point) }

  held = draw_held(edit rng, point, depth - 1)
  match rng.below(7) {
    0 | 1 => held.times(draw_factor(edit rng))
    2 => draw_factor(edit rng).minus(number(0.5)).times(held)
    3 | 4 => held.over(draw_divisor(edit rng))
    5 => held.plus(draw_held(edit rng, point, depth - 1))
    else => draw_root(edit rng, held)
  }
}

// A state, and one of x and T, which is at a limit there.
pub fn draw_limit(edit rng: Rng) -> (Point, Variable, F64) {
  point = Point { x: 0.1 + rng.float(), y: 0.5, temperature: F64(rng.between(150, 370)) / 10.0 }
  if rng.chance(0.3) { (point, :x, point.x) } else { (point, :temperature, point.temperature) }
}

// A positive law that rises with a quantity, at the quantity and at a limit.
fn draw_law(edit rng: Rng, quantity: Formula, limit: Formula) -> (Formula, Formula) {
  (shape, one) = (rng.below(8), number(1.0))
  (energy, width) = (one_of(edit rng, [900.0, 4e3, 9e3, 7e4]), one_of(edit rng, [2.0, 5.0, 17.0]))
  laws = [quantity, limit].map(at => {
    (kelvin, u) = (at.plus(number(273.15)), at.over(number(width)))
    [
      number(-energy).over(kelvin).exp(),
      number(1e13).times(number(-energy).over(kelvin).exp()).times(kelvin),
      u.exp(),
      :combine(:power, number(2.0), u),
      kelvin.over(number(300.0)).raised(width),
      one.over(one.plus(number(3.0).minus(u).exp())),
      :call(:sqrt, one.plus(u.exp())),
      number(-1.0).over(at).exp(),
    ][shape]
  })

  (laws[0], laws[1])
}

// How far one law is below another. It's exactly 0 where they're equal.
fn draw_shortfall(edit rng: Rng, lower: Formula, upper: Formula) -> Formula {
  one = number(1.0)
  one_of(edit rng, [
    upper.minus(lower),
    one.minus(lower.over(upper)),
    upper.over(lower).minus(one),
    Formula.call(:negate, lower).plus(upper).over(upper),
    :call(:ln, upper.over(lower)),
    Formula.call(:ln, upper).minus(:call(:ln, lower)),
  ])
}

// A driving force, which compares a law with its value at a positive limit. A clamp on the laws
// holds it at 0 from there up.
pub fn draw_clamped_force(edit rng: Rng, by: Variable, limit: F64) -> Formula {
  (law, at_limit) = draw_law(edit rng, :variable(by), number(limit))
  (shortfall, zero, one) = (draw_shortfall(edit rng, law, at_limit), number(0.0), number(1.0))
  one_of(edit rng, [
    Formula.combine(:max, shortfall, zero),
    :combine(:max, zero, shortfall),
    :if_less(law, at_limit, shortfall, zero),
    draw_shortfall(edit rng, :combine(:min, law, at_limit), at_limit),
    one.minus(:combine(:min, one, law.over(at_limit))),
  ])
}

// The same, with the clamp on the quantity itself.
pub fn draw_held_force(edit rng: Rng, by: Variable, limit: F64) -> Formula {
  (quantity, cap) = (Formula.variable(by), number(limit))
  clamped = one_of(edit rng, [
    Formula.combine(:min, quantity, cap),
    :combine(:min, cap, quantity),
    :if_less(quantity, cap, quantity, cap),
  ])

  (law, at_limit) = draw_law(edit rng, clamped, cap)
  draw_shortfall(edit rng, law, at_limit)
}

// A formula that's rich in the numbers that have rules of their own, as factors, exponents and
// limits of clamps.
pub fn draw_awkward(edit rng: Rng, depth: Int = 3) -> Formula {
  special =
    number(one_of(edit rng, [0.0, 0.0, 0.0, 0.5, 1.0, 1.0, 2.0, 3.0, -1.0, -2.0, 12.0, 1e3]))
  if depth == 0 {
    return if rng.chance(0.8) { :variable(one_of(edit rng, Variable.all)) } else { special }
  }

  a = draw_awkward(edit rng, depth - 1)
  match rng.below(10) {
    0 | 1 => :call(one_of(edit rng, Function.all), a)
    2 | 3 => :combine(:power, a, special)
    4 => :combine(one_of(edit rng, Operator.all), a, special)
    5 => :combine(one_of(edit rng, Operator.all), special, a)
    6 => one_of(edit rng, [
      Formula.combine(:max, a, number(0.0)),
      :if_less(special, draw_amount(edit rng), a, special),
    ])
    else => :combine(one_of(edit rng, Operator.all), a, draw_awkward(edit rng, rng.below(depth)))
  }
}

// A formula's text in which p0, p1 and so on stand for numbers.
pub data Parameterized { source: Text, values: List<F64> }

// Makes a parameter of some or all of the numbers in a formula. Equal numbers may share one.
pub fn draw_parameters(edit rng: Rng, written: Str) -> Parameterized {
  (share, is_shared) = (one_of(edit rng, [0.2, 0.5, 1.0]), rng.chance(0.5))
  var input = scan.new(written), source = "", values = List<F64>()
  while input.peek() is not none {
    source.add(input.eat_chars_while(c => not c.is_digit()))
    start = input.offset()
    _ = input.eat_chars_while(c => c.is_digit() or c is '.' | 'e' | '+' | '-')
    number = input.text_since(start)
    if number.to_float() is some(value) and rng.chance(share) {
      at = (if is_shared { values.find(value) } else { none }) else values.size
      if at == values.size { values.push(value) }
      source.add("p{at}")
    } else {
      source.add(number)
    }
  }

  Parameterized { source, values }
}

// Their written values are all 7, so that nothing can depend on them unnoticed.
pub fn Parameterized.statements(self) -> Text {
  List.filled_by(@values.size, at => "parameter p{at} = 7").join("\n")
}

// Writes the point's temperature into a formula, and lets T stand for one of its numbers instead.
// The models' slopes by T are then those by a parameter.
pub fn draw_fitted(edit rng: Rng, formula: Formula, point: Point) -> (Formula, Point) {
  numbers = formula.numbers()
  if numbers.is_empty() or rng.chance(0.2) { return (formula, point) }

  chosen = one_of(edit rng, numbers)
  (formula.swapped(chosen, point.temperature), Point { ..point, temperature: chosen })
}

fn Formula.numbers(self) -> List<F64> {
  match self {
    :number(value) => [value]
    :variable(_) => []
    :call(_, a) => a.numbers()
    :combine(_, a, b) | :if_less(_, _, a, b) => a.numbers() + b.numbers()
  }
}

fn Formula.swapped(self, chosen: F64, degrees: F64) -> Formula {
  match self {
    :number(value) if value == chosen => temperature
    :variable(:temperature) => number(degrees)
    :number(_) | :variable(_) => self
    :call(function, a) => :call(function, a.swapped(chosen, degrees))
    :combine(operator, a, b) =>
      :combine(operator, a.swapped(chosen, degrees), b.swapped(chosen, degrees))
    :if_less(a, b, c, d) => :if_less(
      a.swapped(chosen, degrees),
      b.swapped(chosen, degrees),
      c.swapped(chosen, degrees),
      d.swapped(chosen, degrees),
    )
  }
}
