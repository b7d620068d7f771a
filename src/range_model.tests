// A model of a formula's slope in any state, including those with an amount of 0, a tie or an
// exponential that a double can't hold. It applies the textbook's rules to ranges, and the rules of
// README.md and NOTES.md where the textbook has none. It uses none of the library.

import ./model { Function, Operator, Point, Variable }
import ./ranges { Range, around }

pub type Formula =
  | number(F64)
  | variable(Variable)
  | call(Function, Formula)
  | combine(Operator, Formula, Formula)
  | if_less(Formula, Formula, Formula, Formula)

pub fn Formula.source(self) -> Text {
  match self {
    :number(number) => if number < 0.0 { "({number})" } else { "{number}" }
    :variable(:temperature) => "T"
    :variable(variable) => variable.name
    :call(:negate, a) => "(-{a.source()})"
    :call(function, a) => "{function.name}({a.source()})"
    :combine(operator, a, b) if operator is :min | :max =>
      "{operator.name}({a.source()}, {b.source()})"
    :combine(operator, a, b) => "({a.source()} {Char("+-*/^"[Int(operator)])} {b.source()})"
    :if_less(a, b, c, d) => "if({a.source()} < {b.source()}, {c.source()}, {d.source()})"
  }
}

// The value in doubles, which is what a rate is.
pub fn Formula.double(self, point: Point) -> F64 {
  match self {
    :number(number) => number
    :variable(variable) => [point.x, point.y, point.temperature][Int(variable)]
    :call(function, operand) => {
      a = operand.double(point)
      [-a, a.exp(), a.ln(), a.sqrt(), a.tanh()][Int(function)]
    }
    :combine(operator, left, right) => {
      (a, b) = (left.double(point), right.double(point))
      if a.is_nan() or b.is_nan() { return F64.nan() }

      power = if b == 2.0 { a * a } else { a.pow(b) }
      (least, most) = (if a < b { a } else { b }, if a > b { a } else { b })
      [a + b, a - b, a * b, a / b, power, least, if most == 0.0 { 0.0 } else { most }][Int(
        operator
      )]
    }
    :if_less(left, right, then, otherwise) => {
      (a, b) = (left.double(point), right.double(point))
      if a < b { then.double(point) } else if a >= b { otherwise.double(point) } else { F64.nan() }
    }
  }
}

// The value of a part that's just arithmetic on numbers.
pub fn Formula.constant(self) -> F64? {
  is_constant = match self {
    :number(_) => true
    :call(_, a) => a.constant() is not none
    :combine(_, a, b) => a.constant() is not none and b.constant() is not none
    :variable(_) | :if_less(_, _, _, _) => false
  }

  if not is_constant { return none }

  value = @double(Point { x: 0.0, y: 0.0, temperature: 0.0 })
  if value.is_finite() { value } else { none }
}

fn Formula.has_exponential(self) -> Bool {
  @constant() is none and match self {
    :number(_) | :variable(_) => false
    :call(function, a) => function is :exp or a.has_exponential()
    :combine(:power, a, b) => a.has_exponential() or (b.constant() else 11.0).abs() > 10.0
    :combine(_, a, b) | :if_less(_, _, a, b) => a.has_exponential() or b.has_exponential()
  }
}

// Whether it goes to 0 with the amounts.
fn Formula.dwindles(self) -> Bool {
  match self {
    :number(_) => false
    :variable(variable) => variable is not :temperature
    :call(function, a) => function is :negate | :sqrt | :tanh and a.dwindles()
    :combine(:divide, a, _) => a.dwindles()
    :combine(:power, a, b) => a.dwindles() and (b.constant() else 1.0) > 0.0
    :combine(:add | :subtract, a, b) => a.dwindles() and b.dwindles()
    :combine(_, a, b) | :if_less(_, _, a, b) => a.dwindles() or b.dwindles()
  }
}

// Whether it divides by something that dwindles, or takes its logarithm.
fn Formula.has_pole(self, counts_conditions: Bool = false) -> Bool {
  match self {
    :number(_) | :variable(_) => false
    :call(:ln, a) | :combine(:divide, _, a) if a.dwindles() => true
    :combine(:power, a, b) if a.dwindles() and (b.constant() else 1.0) < 0.0 => true
    :if_less(a, b, _, _) if counts_conditions and (a.has_pole(true) or b.has_pole(true)) => true
    :call(_, a) => a.has_pole(counts_conditions)
    :combine(_, a, b) | :if_less(_, _, a, b) =>
      a.has_pole(counts_conditions) or b.has_pole(counts_conditions)
  }
}

fn Formula.leaves_range(self) -> Bool { @has_exponential() or @has_pole() }

pub fn Formula.has_switch(self) -> Bool {
  match self {
    :number(_) | :variable(_) => false
    :call(:negate, a) => a.has_switch()
    :call(:exp | :tanh, a) => a.leaves_range()
    :call(_, a) => a.has_exponential() or a.has_switch()
    :combine(:power, a, b) if 0.0 <= (b.constant() else -1.0) <= 10.0 =>
      a.has_exponential() or a.has_switch()
    :combine(:power, a, b) => a.leaves_range() or b.leaves_range()
    :combine(:divide, a, b) => a.has_switch() or b.leaves_range()
    :combine(_, a, b) | :if_less(_, _, a, b) => a.has_switch() or b.has_switch()
  }
}

// Whether it passes through a division by 0, a pole or an exponent that's infinite, or a tie that
// could go either way. One between a quantity and a number can't. A power of a sum that cancels
// counts too, since all that's left of it is rounding.
pub fn Formula.is_borderline(self, point: Point) -> Bool {
  match self {
    :number(_) | :variable(_) => false
    :call(_, a) => a.is_borderline(point)
    :combine(:divide, _, b) if b.double(point) == 0.0 => true
    :combine(:power, _, b) if not b.double(point).is_finite() => true
    :combine(:power, _, b) if b.double(point) < 0.0 and not @double(point).is_finite() => true
    :combine(:power, base, _)
      if base is :combine(:add | :subtract, a, _)
        and base.double(point).abs() < 1e-12 * a.double(point).abs() => true
    :combine(:min | :max, :variable(_), :number(_)) => false
    :combine(:min | :max, a, b)
      if a.double(point).is_near(b.double(point), 1e-12 * a.double(point).abs()) => true
    :combine(_, a, b) | :if_less(_, _, a, b) => a.is_borderline(point) or b.is_borderline(point)
  }
}

// What a rate's slopes keep in range.
data Kept { has_switch: Bool, has_pole: Bool, is_by_parameter: Bool = false }

fn Kept.includes(self, part: Formula) -> Bool {
  @has_switch
    and (part.leaves_range() or @has_pole and part.dwindles() and part is not :variable(_))
}

// A slope is `absent` if the formula doesn't vary with the quantity, and `flat` if a clamp or an
// `if` has cut that off. It's `unknown` if rounding leaves the model unable to say, and `undefined`
// if it has to be refused. A sum's kind is the later of its terms'.
pub type Kind = absent | flat | known | unknown | undefined

pub data Slope { kind: Kind, range: Range = around(0.0), may_be_refused: Bool = false }

// Whether the library may give this answer, where one that isn't finite is a refusal.
pub fn Slope.allows(self, answer: F64) -> Bool {
  if @kind is :unknown { return true }
  if not answer.is_finite() { return @kind is :undefined or @may_be_refused }

  (low, high) = @range.ends()
  @kind is not :undefined and low - 1e-290 <= answer <= high + 1e-290
}

// Whether just one answer is allowed, to six digits.
pub fn Slope.is_sharp(self) -> Bool {
  (low, high) = @range.ends()
  @kind is not :unknown and not @may_be_refused and high - low <= 1e-6 * @range.size() + 1e-290
}

pub fn Slope.times(self, factor: F64) -> Slope {
  Slope { ..self, range: @range.times(around(factor)) }
}

pub fn Slope.plus(self, other: Slope) -> Slope {
  Slope {
    kind: if Int(@kind) > Int(other.kind) { @kind } else { other.kind },
    range: @range.plus(other.range),
    may_be_refused: @may_be_refused or other.may_be_refused,
  }
}

// The value is none if it's infinite, undefined or unknown. It `is_wide` if it's kept in range, and
// otherwise the library takes the double for it.
data Part { double: F64, value: Range?, slope: Slope, is_wide: Bool = false }

fn Part.is_zero(self) -> Bool { @value?.is_zero() else false }

fn Part.stays_zero(self) -> Bool { @is_zero() and @slope.kind is :absent | :flat }

fn Slope.cut_off(self) -> Slope {
  if @kind is :absent { return self }

  Slope { kind: :flat, may_be_refused: @may_be_refused or @kind is :unknown | :undefined }
}

// A product stays 0 while one of its factors does.
fn Slope.cut_off_by(self, factor: Part) -> Slope {
  if factor.stays_zero() { @cut_off() } else { self }
}

pub fn Formula.slope(self, point: Point, by: Variable) -> Slope {
  @slope_keeping(point, by, Kept { has_switch: @has_switch(), has_pole: @has_pole(true) })
}

// Here T stands for a parameter.
pub fn Formula.slope_by_parameter(self, point: Point) -> Slope {
  has_pole = @has_pole(true) or @has_fitted_power()
  @slope_keeping(point, :temperature, Kept {
    has_switch: @has_switch(),
    has_pole,
    is_by_parameter: true,
  })
}

// Whether some value of that parameter could make a negative power of something that dwindles.
fn Formula.has_fitted_power(self) -> Bool {
  match self {
    :number(_) | :variable(_) => false
    :call(_, a) => a.has_fitted_power()
    :combine(:power, a, b) if a.dwindles() and b.constant() is none and b.is_number_once_fitted() =>
      true
    :combine(_, a, b) => a.has_fitted_power() or b.has_fitted_power()
    :if_less(a, b, c, d) => [a, b, c, d].any(part => part.has_fitted_power())
  }
}

fn Formula.is_number_once_fitted(self) -> Bool {
  match self {
    :number(_) | :variable(:temperature) => true
    :call(_, a) => a.is_number_once_fitted()
    :combine(_, a, b) => a.is_number_once_fitted() and b.is_number_once_fitted()
    :variable(_) | :if_less(_, _, _, _) => false
  }
}

fn Formula.slope_keeping(self, point: Point, by: Variable, kept: Kept) -> Slope {
  slope = @part(point, by, kept).slope
  Slope { ..slope, may_be_refused: slope.may_be_refused or slope.range.size() > 1e305 }
}

// The rules find no slope for 1^sqrt(x) at 0, but it has one. So a refusal is only demanded of a
// part that's changing on one side or the other.
fn Formula.part(self, point: Point, by: Variable, kept: Kept) -> Part {
  part = @part_by_rules(point, by, kept)
  if part.slope.kind is not :undefined { return part }

  is_changing = [-1e-3, 1e-3].any(step => {
    nearby = @part_by_rules(point.moved(by, step), by, kept).slope
    nearby.kind is :known and nearby.range.inverse() is not none
  })

  if is_changing { part } else { Part { ..part, slope: Slope { kind: :unknown } } }
}

fn Formula.part_by_rules(self, point: Point, by: Variable, kept: Kept) -> Part {
  rules = Rules { is_wide: kept.includes(self), is_by_parameter: kept.is_by_parameter }
  (value, slope): (Range?, Slope) = match self {
    :variable(variable) if variable == by => (none, Slope { kind: :known, range: around(1.0) })
    :number(_) | :variable(_) => (none, Slope { kind: :absent })
    :call(function, a) => rules.call(function, a.part(point, by, kept))
    :combine(:power, _, b) if b.constant() == 0.0 and not rules.is_wide =>
      (none, Slope { kind: :absent })
    :combine(operator, a, b) =>
      rules.combine(operator, a.part(point, by, kept), b.part(point, by, kept))
    :if_less(a, b, then, otherwise) => {
      (c, d) = (then.part(point, by, kept), otherwise.part(point, by, kept))
      if a.double(point) < b.double(point) { taken(c, d) } else { taken(d, c) }
    }
  }

  double = @double(point)
  if not rules.is_wide {
    return Part { double, value: if double.is_finite() { around(double) } else { none }, slope }
  }

  // The double may be finite only by rounding, as sqrt(-exp(-1000)) is.
  may_be_refused = slope.may_be_refused or value is none
  Part { double, value, slope: Slope { ..slope, may_be_refused }, is_wide: true }
}

fn taken(branch: Part, other: Part) -> (Range?, Slope) {
  is_cut_off = branch.slope.kind is :absent and other.slope.kind is not :absent
  (branch.value, if is_cut_off { Slope { ..branch.slope, kind: :flat } } else { branch.slope })
}

data Rules { is_wide: Bool, is_by_parameter: Bool }

// The chain rule. A factor of none is infinite if the operation `is_singular`, or else unknown.
fn Rules.chain(self, slope: Slope, factor: Range?, is_singular: Bool = false) -> Slope {
  if slope.kind is not :flat | :known { return slope }

  is_out_of_range = factor is not some(by) or not @is_wide and by.size() > 1e300
  if slope.kind is :flat {
    return Slope { ..slope, may_be_refused: slope.may_be_refused or is_out_of_range }
  }

  // A slope that may have canceled, as that of x - x does, could go either way.
  is_certain = slope.range.is_zero() or slope.range.inverse() is not none
  by = factor
    else return Slope { kind: if is_singular and is_certain { :undefined } else { :unknown } }
  range = @underflowed(slope.range.times(@underflowed(by)))
  overflows = is_out_of_range or not @is_wide and range.size() > 1e300
  Slope { kind: :known, range, may_be_refused: slope.may_be_refused or overflows }
}

fn Rules.underflowed(self, number: Range) -> Range {
  if @is_wide or number.is_zero() or number.size() > 1e-300 { return number }

  around(-1e-300).joined(around(1e-300))
}

fn Rules.call(self, function: Function, a: Part) -> (Range?, Slope) {
  match function {
    :negate => (a.value?.negated(), a.slope.times(-1.0))
    :exp => (a.value?.exp(), @chain(a.slope, a.value?.exp()))
    :ln => (a.value?.ln(), @chain(a.slope, a.value?.inverse(), a.is_zero()))
    :sqrt => @power(a, Part { double: 0.5, value: around(0.5), slope: Slope { kind: :absent } })
    :tanh => (a.value?.tanh(), @chain(a.slope, tanh_slope(a.value)))
  }
}

// This is 4 d / (1 + d)^2, where d is exp(-2 |x|), though either sign of x would do.
fn tanh_slope(number: Range?) -> Range? {
  x = try number
  d = try x.times(around(if x.is_below(around(0.0)) { 2.0 } else { -2.0 })).exp()
  share = try d.plus(around(1.0)).inverse()
  around(4.0).times(d).times(share).times(share)
}

fn Rules.combine(self, operator: Operator, a: Part, b: Part) -> (Range?, Slope) {
  match operator {
    :add => (sum(a.value, b.value), a.slope.plus(b.slope))
    :subtract => (sum(a.value, b.value?.negated()), a.slope.plus(b.slope.times(-1.0)))
    :multiply => {
      from_a = @chain(a.slope, b.value).cut_off_by(b)
      (product(a.value, b.value), from_a.plus(@chain(b.slope, a.value).cut_off_by(a)))
    }
    :divide
      if @is_by_parameter
        and b.value is none
        and b.double.abs() == F64.infinity()
        and b.slope.kind is :flat => (none, Slope { kind: :flat, may_be_refused: true })
    :divide => {
      value = product(a.value, b.value?.inverse())
      is_pole = b.is_zero() and not b.stays_zero()
      numerator = a.slope.plus(@chain(b.slope, value?.negated(), is_pole).cut_off_by(a))
      (value, @chain(numerator, b.value?.inverse(), is_pole))
    }
    :power => @power(a, b)
    :min => extreme(a, b, is_less(a, b), is_less(b, a))
    :max => extreme(a, b, is_less(b, a), is_less(a, b))
  }
}

fn Rules.power(self, a: Part, b: Part) -> (Range?, Slope) {
  // The rate has no one true slope where rounding makes it 0^0, or a number to an infinite power.
  is_jump = a.double == 0.0 and b.double == 0.0 and (a.is_wide or b.is_wide)
  if is_jump or @is_wide and not b.double.is_finite() { return (none, Slope { kind: :unknown }) }

  value = raised(a, b)
  lower = Part { ..b, double: b.double - 1.0, value: sum(b.value, around(-1.0)) }
  factor = if value is none { none } else { product(b.value, raised(a, lower)) }
  is_root = (b.value?.is_below(around(1.0)) else false) and not b.stays_zero()
  from_a = @chain(a.slope, factor, a.is_zero() and is_root)

  // Where a subtraction has rounded the base to 0, the library may take it for 0.
  is_lost = a.double == 0.0 and not a.is_zero() and a.value?.inverse() is none
  if is_lost and b.slope.kind is :undefined { return (value, Slope { kind: :unknown }) }

  // Every positive power of 0 is 0.
  if a.is_zero() and b.double > 0.0 { return (value, from_a.plus(b.slope.cut_off())) }

  (value, from_a.plus(@chain(b.slope, product(value, a.value?.ln()), a.is_zero())))
}

fn raised(a: Part, b: Part) -> Range? {
  (base, exponent) = (try a.value, try b.value)
  if not b.is_wide and b.double == 0.0 { return around(1.0) }
  if base.is_zero() {
    return if base.is_below(exponent) { base } else { none }
  }

  if around(0.0).is_below(base) { return exponent.times(try base.ln()).exp() }

  // Past 2^53, a double doesn't tell odd from even.
  if b.is_wide or b.double != b.double.round() or b.double.abs() > 9e15 { return none }

  size = try exponent.times(try base.negated().ln()).exp()
  if b.double.floor_mod(2.0) == 0.0 { size } else { size.negated() }
}

// Whether one is surely less than the other.
fn is_less(a: Part, b: Part) -> Bool {
  if not a.is_wide and not b.is_wide { return a.double < b.double }

  a.value is some(lower) and b.value is some(higher) and lower.is_below(higher)
}

fn extreme(a: Part, b: Part, a_wins: Bool, b_wins: Bool) -> (Range?, Slope) {
  if a_wins { return taken(a, b) }
  if b_wins { return taken(b, a) }

  is_ordinary = not a.is_wide and not b.is_wide
  if is_ordinary or a.is_zero() and b.is_zero() {
    if a.slope.kind is :absent { return taken(a, b) }
    if is_ordinary or b.slope.kind is :absent or a.slope.range.inverse() is not none {
      return taken(b, a)
    }
  }

  // They're too close to call, so either may win.
  both = a.slope.plus(b.slope)
  if both.kind is :absent { return (hull(a.value, b.value), both) }
  if both.kind is :undefined or hull(a.value, b.value) is none {
    return (hull(a.value, b.value), Slope { kind: :unknown })
  }

  (hull(a.value, b.value), Slope { ..both, range: a.slope.range.joined(b.slope.range) })
}

fn sum(a: Range?, b: Range?) -> Range? { (try a).plus(try b) }
fn product(a: Range?, b: Range?) -> Range? { (try a).times(try b) }
fn hull(a: Range?, b: Range?) -> Range? { (try a).joined(try b) }
