// Arithmetic on formulas, where none stands for 0. It leaves out what a person wouldn't write.

import ./formulas { Binary, Formulas, Id }

pub fn sum(edit formulas: Formulas, a: Id?, b: Id?) -> Id? {
  left = a else return b
  right = b else return a
  formulas.add(match formulas.nodes[right] {
    :unary(:negate, positive) => :binary(:subtract, left, positive)
    else => :binary(:add, left, right)
  })
}

pub fn difference(edit formulas: Formulas, a: Id?, b: Id?) -> Id? {
  right = b else return a
  left = a else return negated(edit formulas, right)
  formulas.add(match formulas.nodes[right] {
    :unary(:negate, positive) => :binary(:add, left, positive)
    else => :binary(:subtract, left, right)
  })
}

pub fn negated(edit formulas: Formulas, slope: Id) -> Id? {
  minus_one = formulas.number(-1.0)
  scaled(edit formulas, slope, :multiply, minus_one)
}

pub fn either(edit formulas: Formulas, condition: Id, a: Id?, b: Id?) -> Id? {
  if a is none and b is none { return none }

  zero = formulas.number(0.0)
  formulas.add(:choice(condition, a else zero, b else zero))
}

// Multiplies or divides a slope. If the slope is a choice that has 0 on one side, only the other
// side is scaled. So sqrt(max(x, 0)) has a slope of 0 where it's flat, and not one of 0 / 0.
pub fn scaled(edit formulas: Formulas, slope: Id?, operation: Binary, by: Id) -> Id? {
  (cutoffs, inner) = peeled(formulas, try slope)
  result = if operation is :multiply {
    product(edit formulas, by, inner)
  } else {
    formulas.add(:binary(:divide, inner, by))
  }

  wrapped(edit formulas, cutoffs, result)
}

// Makes a slope 0 wherever the mask is, in the way that `scaled` keeps. A mask is 0 or 1.
pub fn masked(edit formulas: Formulas, slope: Id?, mask: Id?) -> Id? {
  if is_masked(formulas, slope, mask) { return slope }

  (id, whole_mask) = (try slope, or_zero(edit formulas, mask))
  var (cutoffs, rest) = peeled(formulas, whole_mask)
  if formulas.constant_at(rest) != 1.0 {
    cutoffs.push(Cutoff { condition: is_zero(edit formulas, rest), is_first_zero: true })
  }

  wrapped(edit formulas, cutoffs, id)
}

// Whether a slope is plainly 0 wherever the mask is.
pub fn is_masked(formulas: Formulas, slope: Id?, mask: Id?) -> Bool {
  present = peeled(formulas, slope else return true).0
  (cutoffs, rest) = peeled(formulas, mask else return false)
  formulas.constant_at(rest) == 1.0 and cutoffs.all(cutoff => present.has(cutoff))
}

// A choice that has 0 on one side.
data Cutoff { condition: Id, is_first_zero: Bool }

// Returns the cutoffs around a formula, from the outermost, and what's inside them.
fn peeled(formulas: Formulas, id: Id) -> (List<Cutoff>, Id) {
  var inner = id, cutoffs = List<Cutoff>()
  while formulas.nodes[inner] is :choice(condition, a, b) {
    is_first_zero = formulas.constant_at(a) == 0.0
    if not is_first_zero and formulas.constant_at(b) != 0.0 { break }

    cutoffs.push(Cutoff { condition, is_first_zero })
    inner = if is_first_zero { b } else { a }
  }

  (cutoffs, inner)
}

fn wrapped(edit formulas: Formulas, cutoffs: [Cutoff], inner: Id) -> Id? {
  var outer: Id? = inner
  for cutoff in reverse cutoffs {
    (a, b): (Id?, Id?) = if cutoff.is_first_zero { (none, outer) } else { (outer, none) }
    outer = either(edit formulas, cutoff.condition, a, b)
  }

  outer
}

// Leaves out a factor of 1, and writes one of -1 as a sign.
fn product(edit formulas: Formulas, a: Id, b: Id) -> Id {
  for (factor, other) in [(a, b), (b, a)] {
    if formulas.constant_at(factor) == 1.0 { return other }
    if formulas.constant_at(factor) == -1.0 {
      if formulas.nodes[other] is :unary(:negate, positive) { return positive }
      return formulas.add(:unary(:negate, other))
    }
  }

  formulas.add(:binary(:multiply, a, b))
}

pub fn or_zero(edit formulas: Formulas, number: Id?) -> Id { number else formulas.number(0.0) }

// Like `either`, but with no choice where there's nothing to choose.
pub fn one_of(edit formulas: Formulas, condition: Id, a: Id?, b: Id?) -> Id? {
  if a == b { a } else { either(edit formulas, condition, a, b) }
}

pub fn is_less(edit formulas: Formulas, a: Id?, b: Id?) -> Id {
  formulas.add(:binary(:less, or_zero(edit formulas, a), or_zero(edit formulas, b)))
}

pub fn is_zero(edit formulas: Formulas, number: Id?) -> Id {
  formulas.add(:binary(:equal, or_zero(edit formulas, number), formulas.number(0.0)))
}

pub fn is_infinite(edit formulas: Formulas, id: Id) -> Id {
  is_less(edit formulas, formulas.number(F64.max_value()), magnitude(edit formulas, id))
}

pub fn magnitude(edit formulas: Formulas, id: Id) -> Id {
  formulas.add(:binary(:max, id, formulas.add(:unary(:negate, id))))
}

pub fn bounded(edit formulas: Formulas, id: Id, low: F64, high: F64) -> Id {
  at_least_low = formulas.add(:binary(:max, id, formulas.number(low)))
  formulas.add(:binary(:min, at_least_low, formulas.number(high)))
}

pub fn finite(edit formulas: Formulas, id: Id) -> Id {
  bounded(edit formulas, id, -F64.max_value(), F64.max_value())
}

pub fn ln_of(edit formulas: Formulas, id: Id) -> Id? {
  if formulas.constant_at(id) == 1.0 { none } else { formulas.add(:unary(:ln, id)) }
}

// Mends the sign of `power`, which is a^(b - 1). From 2^53 every double is even, so b - 1 rounds to
// an even number where it should be odd.
pub fn with_true_sign(edit formulas: Formulas, power: Id, a: Id, b: Id) -> Id {
  if formulas.constant_at(b) is some(exponent) and exponent.abs() < F64(1 << 53) { return power }

  one = formulas.number(1.0)
  step = formulas.add(:binary(:subtract, b, formulas.add(:binary(:subtract, b, one))))
  signed = formulas.add(:choice(is_less(edit formulas, a, none), formulas.number(-1.0), one))
  sign = formulas.add(:choice(formulas.add(:binary(:equal, step, one)), one, signed))
  formulas.add(:binary(:multiply, sign, power))
}
