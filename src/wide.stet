// Formulas for numbers that may be far too large or too small for a double. They're built from
// ordinary nodes, so they're evaluated like any others.

import ./algebra {
  bounded, difference, either, is_less, ln_of, magnitude, negated, one_of, or_zero, scaled, sum,
}
import ./formulas { Formulas, Id }

// The number `factor * exp(scale)`, where none stands for 0. Its size is in the scale, so a factor
// that's 0, infinite or undefined means that the number really is.
pub data Wide { factor: Id?, scale: Id? = none }

pub const zero = Wide { factor: none }

// A sum has canceled if it's less than this share of a term. One that's larger has kept enough
// digits that a second sum can still be seen to cancel it.
const canceled_share = 1e-6

// A number within 10 decades of 1 is left as it is, so arithmetic on those rounds as it does in a
// rate. Dozens of such factors can be multiplied without leaving a double's range.
pub fn widen(edit formulas: Formulas, number: Id?) -> Wide {
  id = number else return zero
  if formulas.constant_at(id) == 0.0 { return zero }

  size = safe_size(edit formulas, id)
  excess = formulas.add(:binary(:divide, size, bounded(edit formulas, size, 1e-10, 1e10)))
  if formulas.constant_at(excess) == 1.0 { return Wide { factor: id } }

  Wide { factor: scaled(edit formulas, id, :divide, excess), scale: ln_of(edit formulas, excess) }
}

// Returns the number as a double. The exponential is applied in two halves, since it may be out of
// range when the number isn't. Each half stays finite, so that a factor of 0 gives 0.
pub fn narrow(edit formulas: Formulas, number: Wide) -> Id? {
  scale = number.scale else return number.factor
  capped = formulas.add(:binary(:min, scale, formulas.number(1400.0)))
  half = formulas.add(:unary(:exp, formulas.add(:binary(:divide, capped, formulas.number(2.0)))))
  scaled(edit formulas, scaled(edit formulas, number.factor, :multiply, half), :multiply, half)
}

// Multiplies a number by exp(by).
pub fn shifted(edit formulas: Formulas, number: Wide, by: Id?) -> Wide {
  if number.factor is none { return zero }

  Wide { ..number, scale: sum(edit formulas, number.scale, by) }
}

pub fn opposite(edit formulas: Formulas, number: Wide) -> Wide {
  Wide { ..number, factor: negated(edit formulas, number.factor else return zero) }
}

// If one of them is a slope it should be `a`, which stays 0 where it's flat, as `scaled` has it.
pub fn times(edit formulas: Formulas, a: Wide, b: Wide) -> Wide {
  factor = scaled(edit formulas, a.factor, :multiply, b.factor else return zero)
  shifted(edit formulas, Wide { ..a, factor }, b.scale)
}

pub fn over(edit formulas: Formulas, a: Wide, b: Wide) -> Wide {
  if a.factor is none { return zero }

  factor = scaled(edit formulas, a.factor, :divide, or_zero(edit formulas, b.factor))
  Wide { factor, scale: difference(edit formulas, a.scale, b.scale) }
}

// The sum takes the scale of its larger term, so only what's negligible can underflow.
pub fn plus(edit formulas: Formulas, a: Wide, b: Wide) -> Wide {
  if a.factor is none { return b }
  if b.factor is none { return a }
  if a.scale == b.scale {
    return Wide { ..a, factor: sum(edit formulas, a.factor, b.factor) }
  }

  a_leads = is_less(edit formulas, ln_size(edit formulas, b), ln_size(edit formulas, a))
  (lead, other) = (pick(edit formulas, a_leads, a, b), pick(edit formulas, a_leads, b, a))
  rest =
    narrow(edit formulas, Wide { ..other, scale: gap(edit formulas, a_leads, a.scale, b.scale) })
  Wide { ..lead, factor: sum(edit formulas, lead.factor, rest) }
}

pub fn minus(edit formulas: Formulas, a: Wide, b: Wide) -> Wide {
  if a.factor is none { return opposite(edit formulas, b) }

  plus(edit formulas, a, Wide { ..b, factor: minus_sign(edit formulas, b.factor) })
}

// Returns a sum's factor, given the rate's own `double` for the sum and for one of its terms. Where
// they cancel, little is left but rounding, so the rate's is taken, and the two agree on the sum's
// sign and on whether it's 0. It has to cancel here too, since the rate may have overflowed.
pub fn settled_factor(edit formulas: Formulas, number: Wide, double: Id, term: Id) -> Id? {
  (factor, scale) = (try number.factor, minus_sign(edit formulas, number.scale))
  share = formulas.number(canceled_share)
  limit = formulas.add(:binary(:multiply, share, magnitude(edit formulas, term)))
  scaled_limit = narrow(edit formulas, Wide { factor: limit, scale })
  cancels_here = is_less(edit formulas, magnitude(edit formulas, factor), scaled_limit)
  cancels_in_rate = is_less(edit formulas, magnitude(edit formulas, double), limit)
  own = narrow(edit formulas, Wide { factor: double, scale })
  one_of(edit formulas, cancels_in_rate, one_of(edit formulas, cancels_here, own, factor), factor)
}

// The factor's size moves into the scale first, since a large power of it could overflow.
pub fn raised(edit formulas: Formulas, base: Wide, power: Id) -> Wide {
  factor = or_zero(edit formulas, base.factor)
  size = safe_size(edit formulas, factor)
  sign = formulas.add(:binary(:divide, factor, size))
  scale = sum(edit formulas, ln_of(edit formulas, size), base.scale)
  Wide {
    factor: if formulas.constant_at(sign) == 1.0 {
      sign
    } else {
      formulas.add(:binary(:power, sign, power))
    },
    scale: scaled(edit formulas, scale, :multiply, power),
  }
}

pub fn pick(edit formulas: Formulas, condition: Id, a: Wide, b: Wide) -> Wide {
  Wide {
    factor: one_of(edit formulas, condition, a.factor, b.factor),
    scale: one_of(edit formulas, condition, a.scale, b.scale),
  }
}

// The logarithm of a number's size.
pub fn ln_size(edit formulas: Formulas, number: Wide) -> Id? {
  size = magnitude(edit formulas, or_zero(edit formulas, number.factor))
  sum(edit formulas, ln_of(edit formulas, size), number.scale)
}

// The other term's scale, less that of the one that leads. The scale of an exponential of an
// exponential may itself be infinite. Two of those count as level, since nothing is left of either.
pub fn gap(edit formulas: Formulas, a_leads: Id, a: Id?, b: Id?) -> Id? {
  apart = sum(edit formulas, b, minus_sign(edit formulas, a))
  signed = either(edit formulas, a_leads, apart, minus_sign(edit formulas, apart))
  (left, right) = (a else return signed, b else return signed)
  either(edit formulas, formulas.add(:binary(:equal, left, right)), none, signed)
}

// Unlike `negated`, this doesn't look inside choices. A sum has one for each of its terms, so that
// would take quadratic time.
fn minus_sign(edit formulas: Formulas, number: Id?) -> Id? {
  formulas.add(:unary(:negate, try number))
}

// A size to divide a number by, which leaves 0 as 0 and an infinity as an infinity.
fn safe_size(edit formulas: Formulas, id: Id) -> Id {
  bounded(edit formulas, magnitude(edit formulas, id), 1e-300, 1e300)
}
