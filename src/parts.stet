// The rules of calculus for a formula whose exponentials may be out of a double's range.

import ./algebra {
  difference, finite, is_less, is_zero, ln_of, magnitude, one_of, or_zero, scaled, sum,
  with_true_sign,
}
import ./clamps { Hold }
import ./formulas { Formulas, Id }
import ./wide {
  Wide, gap, ln_size, minus, narrow, opposite, over, pick, plus, raised, shifted, times, widen,
  zero,
}

// From here, a power of a mantissa has a scale that would cost a slope's other factors their
// digits.
const huge_power = 1e4

// A formula whose value is `mantissa * exp(exponent)`, and whose slope is
// `(drift + growth * mantissa) * exp(exponent)`. So the exponential that dominates it is kept
// apart, with its slope as the growth, and cancels exactly in exp(u) / (1 + exp(u)).
pub data Part { mantissa: Wide, exponent: Id? = none, drift: Wide = zero, growth: Wide = zero }

// The operand of exp or tanh, or a power's exponent, both as a double and as a wide number. Only an
// exponent needs its hold.
pub data Argument { value: Id, wide: Wide, slope: Wide, hold: Hold? = none }

// The part for a formula that fits in a double, and has this slope.
pub fn ordinary(edit formulas: Formulas, id: Id, slope: Id?) -> Part {
  Part { mantissa: widen(edit formulas, id), drift: widen(edit formulas, slope) }
}

pub fn Argument.ordinary(edit formulas: Formulas, id: Id, slope: Id?) -> Argument {
  Argument { value: id, wide: widen(edit formulas, id), slope: widen(edit formulas, slope) }
}

pub fn Argument.from_part(edit formulas: Formulas, part: Part) -> Argument {
  wide = value_of(edit formulas, part)
  value = or_zero(edit formulas, narrow(edit formulas, wide))

  // In exp(-exp(u)) the outer exponential outweighs the inner one's slope, even if u is infinite.
  slope = slope_of(edit formulas, part)
  scale = slope.scale.map(scale => finite(edit formulas, scale))
  Argument { value, wide, slope: Wide { ..slope, scale } }
}

pub fn Part.is_flat(self) -> Bool { @drift == zero and @growth == zero }

pub fn value_of(edit formulas: Formulas, part: Part) -> Wide {
  shifted(edit formulas, part.mantissa, part.exponent)
}

pub fn slope_of(edit formulas: Formulas, part: Part) -> Wide {
  from_growth = times(edit formulas, part.growth, part.mantissa)
  shifted(edit formulas, plus(edit formulas, part.drift, from_growth), part.exponent)
}

// Makes a part's slope 0 wherever it's held.
pub fn flat_while(edit formulas: Formulas, part: Part, hold: Hold) -> Part {
  Part {
    ..part,
    drift: cut_off(edit formulas, part.drift, hold),
    growth: cut_off(edit formulas, part.growth, hold),
  }
}

// Leaves nothing of a part wherever it's held.
pub fn zero_while(edit formulas: Formulas, part: Part, hold: Hold) -> Part {
  mantissa = cut_off(edit formulas, part.mantissa, hold)
  exponent = hold.applied_to(edit formulas, part.exponent)
  flat_while(edit formulas, Part { ..part, mantissa, exponent }, hold)
}

fn cut_off(edit formulas: Formulas, number: Wide, hold: Hold) -> Wide {
  Wide {
    factor: hold.applied_to(edit formulas, number.factor),
    scale: hold.applied_to(edit formulas, number.scale),
  }
}

pub fn product(edit formulas: Formulas, a: Part, b: Part) -> Part {
  from_a = times(edit formulas, a.drift, b.mantissa)
  Part {
    mantissa: times(edit formulas, a.mantissa, b.mantissa),
    exponent: sum(edit formulas, a.exponent, b.exponent),
    drift: plus(edit formulas, from_a, times(edit formulas, b.drift, a.mantissa)),
    growth: plus(edit formulas, a.growth, b.growth),
  }
}

// A part that may be divided by. Where it's 0 it takes the sign of the rate's own 0, which the
// rules for slopes don't keep. Otherwise a switch that's on in the rate could be off in its slope.
pub fn divisor(edit formulas: Formulas, id: Id, part: Part) -> Part {
  factor = or_zero(edit formulas, part.mantissa.factor)
  if formulas.constant_at(factor) is some(number) and number != 0.0 { return part }

  signed_zero = formulas.add(:binary(:multiply, formulas.number(0.0), id))
  signed = formulas.add(:choice(is_zero(edit formulas, factor), signed_zero, factor))
  Part { ..part, mantissa: Wide { ..part.mantissa, factor: signed } }
}

pub fn quotient(edit formulas: Formulas, a: Part, b: Part) -> Part {
  mantissa = over(edit formulas, a.mantissa, b.mantissa)
  numerator = minus(edit formulas, a.drift, times(edit formulas, b.drift, mantissa))
  Part {
    mantissa,
    exponent: difference(edit formulas, a.exponent, b.exponent),
    drift: over(edit formulas, numerator, b.mantissa),
    growth: minus(edit formulas, a.growth, b.growth),
  }
}

pub fn negation(edit formulas: Formulas, a: Part) -> Part {
  Part {
    ..a,
    mantissa: opposite(edit formulas, a.mantissa),
    drift: opposite(edit formulas, a.drift),
  }
}

pub fn choice(edit formulas: Formulas, condition: Id, a: Part, b: Part) -> Part {
  Part {
    mantissa: pick(edit formulas, condition, a.mantissa, b.mantissa),
    exponent: one_of(edit formulas, condition, a.exponent, b.exponent),
    drift: pick(edit formulas, condition, a.drift, b.drift),
    growth: pick(edit formulas, condition, a.growth, b.growth),
  }
}

// The sum takes the exponent and the growth of its larger term.
pub fn addition(edit formulas: Formulas, a: Part, b: Part) -> Part {
  a_leads = is_less(edit formulas, weight(edit formulas, b), weight(edit formulas, a))
  (lead, other) = (choice(edit formulas, a_leads, a, b), choice(edit formulas, a_leads, b, a))
  rest = Part {
    ..other,
    exponent: gap(edit formulas, a_leads, a.exponent, b.exponent),
    growth: minus(edit formulas, other.growth, lead.growth),
  }

  Part {
    ..lead,
    mantissa: plus(edit formulas, lead.mantissa, value_of(edit formulas, rest)),
    drift: plus(edit formulas, lead.drift, slope_of(edit formulas, rest)),
  }
}

pub fn subtraction(edit formulas: Formulas, a: Part, b: Part) -> Part {
  addition(edit formulas, a, negation(edit formulas, b))
}

// The logarithm of a term's size. A mantissa of 0 still has some weight, because its drift may not
// be 0, and would lose its digits if it were measured against a term such as exp(-1e20). A large
// exponent of either sign counts against that, or a negligible term would lead, and its exponent
// would swallow the other's.
fn weight(edit formulas: Formulas, term: Part) -> Id? {
  ln_mantissa = ln_size(edit formulas, term.mantissa) else return term.exponent
  size = or_zero(edit formulas, sum(edit formulas, ln_mantissa, term.exponent))
  reach = term.exponent.map(exponent => magnitude(edit formulas, exponent))
  least = or_zero(edit formulas, difference(edit formulas, formulas.number(-5000.0), reach))
  formulas.add(:binary(:max, size, least))
}

pub fn exponential(
  edit formulas: Formulas,
  argument: Argument,
  has_clamped_logarithm: Bool,
) -> Part {
  var factor: Id? = formulas.number(1.0)

  // A clamped exp(ln(0)) is really 0, and not just small, so its factor has to say so.
  if has_clamped_logarithm {
    is_gone = is_less(edit formulas, argument.wide.factor, formulas.number(-F64.max_value()))
    factor = one_of(edit formulas, is_gone, none, factor)
  }

  Part { mantissa: Wide { factor }, exponent: argument.value, growth: argument.slope }
}

pub fn logarithm(edit formulas: Formulas, a: Part) -> Part {
  number = value_of(edit formulas, a)
  ln_factor = ln_of(edit formulas, or_zero(edit formulas, number.factor))
  value = sum(edit formulas, ln_factor, number.scale)
  slope = plus(edit formulas, over(edit formulas, a.drift, a.mantissa), a.growth)

  // If even the logarithm overflows, its size is unknown. This makes the slope a NaN there.
  zero_if_finite = difference(edit formulas, number.scale, number.scale)
  Part {
    mantissa: widen(edit formulas, value),
    drift: shifted(edit formulas, slope, zero_if_finite),
  }
}

// Raises the node `base`, whose part is given, to the power b.
pub fn power(edit formulas: Formulas, base: Id, part: Part, b: Argument) -> Part {
  a = divisor(edit formulas, base, part)
  mantissa = raised(edit formulas, a.mantissa, b.value)
  drift = times(edit formulas, a.drift, b.wide)
  from_b = exponent_growth(edit formulas, a, b, mantissa)
  general = Part {
    mantissa,
    exponent: scaled(edit formulas, a.exponent, :multiply, b.value),
    drift: times(edit formulas, drift, one_power_lower(edit formulas, a.mantissa, b.value)),
    growth: plus(edit formulas, times(edit formulas, a.growth, b.wide), from_b),
  }

  has_exponential = a.exponent is not none or a.growth != zero
  is_low = formulas.constant_at(b.value) is some(number) and number.abs() < huge_power
  if has_exponential and is_low { return general }

  // A power is an exponential in its own right, unless the base is 0.
  var whole = Part {
    mantissa: Wide { factor: mantissa.factor },
    exponent: raised(edit formulas, value_of(edit formulas, a), b.value).scale,
    growth: plus(edit formulas, over(edit formulas, drift, a.mantissa), general.growth),
  }

  // The base's own exponential stays apart if it can, so that it still cancels exactly.
  if has_exponential {
    is_modest =
      is_less(edit formulas, magnitude(edit formulas, b.value), formulas.number(huge_power))
    whole = choice(edit formulas, is_modest, general, whole)
  }

  if formulas.constant_at(base) is some(number) and number != 0.0 { return whole }

  choice(edit formulas, is_zero(edit formulas, a.mantissa.factor), general, whole)
}

// Returns base^(b - 1). That's 1 where b is 1, even if the base's scale is infinite.
fn one_power_lower(edit formulas: Formulas, base: Wide, b: Id) -> Wide {
  one_less = formulas.add(:binary(:subtract, b, formulas.number(1.0)))
  Wide { factor, scale } = raised(edit formulas, base, one_less)
  sign = or_zero(edit formulas, base.factor)
  Wide {
    factor: factor.map(power => with_true_sign(edit formulas, power, sign, b)),
    scale: one_of(edit formulas, is_zero(edit formulas, one_less), none, scale),
  }
}

// The growth of a^b that comes from b, which is ln(a) * b', or 0 where a^b is 0 or b is held.
fn exponent_growth(edit formulas: Formulas, a: Part, b: Argument, mantissa: Wide) -> Wide {
  if b.slope == zero { return zero }

  base = value_of(edit formulas, a)
  ln_factor = ln_of(edit formulas, or_zero(edit formulas, base.factor))
  ln_base = sum(edit formulas, ln_factor, base.scale.map(scale => finite(edit formulas, scale)))
  var growth = times(edit formulas, b.slope, widen(edit formulas, ln_base))
  if b.hold is some(hold) { growth = cut_off(edit formulas, growth, hold) }
  pick(edit formulas, is_zero(edit formulas, mantissa.factor), zero, growth)
}

// The slope of tanh(x) is 4 d / (1 + d)^2, where d is exp(-2 |x|). Near 0, tanh(x) rounds to x,
// which may be too small for a double.
pub fn tanh(edit formulas: Formulas, x: Argument, part_of_x: Part) -> Part {
  size = magnitude(edit formulas, x.value)
  scale = formulas.add(:binary(:multiply, formulas.number(-2.0), size))
  divisor = formulas.add(:binary(:add, formulas.number(1.0), formulas.add(:unary(:exp, scale))))
  root = formulas.add(:binary(:divide, formulas.number(2.0), divisor))
  steepness = Wide { factor: formulas.add(:binary(:multiply, root, root)), scale }
  curved = Part {
    mantissa: Wide { factor: formulas.add(:unary(:tanh, x.value)) },
    drift: times(edit formulas, x.slope, steepness),
  }

  is_straight = is_less(edit formulas, size, formulas.number(1e-8))
  choice(edit formulas, is_straight, part_of_x, curved)
}
