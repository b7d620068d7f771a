// Stops a transformation wherever it would lower the amount of a form that has run out. A stop is
// an `if` around the rate as written, so net rates, slopes, zeros and text all follow from it.

import ./algebra { is_less }
import ./balance { Transformation }
import ./formulas { Formulas, Id }

// Returns the formula for a rate with its stop, or just the rate if it changes no marked form.
// With one marked form on each side, it's
//
//     if(if(0 < rate, consumed, if(rate < 0, produced, 1)) <= 0, 0, rate)
//
// So a rate of exactly 0 keeps its slopes, and one that's undefined stays so.
pub fn add_stop(
  edit formulas: Formulas,
  transformation: Transformation,
  rate: Id,
  marked: [Size],
) -> Id {
  consumed = add_least(edit formulas, marked.filter(form => transformation.change(form) < 0))
  produced = add_least(edit formulas, marked.filter(form => transformation.change(form) > 0))
  if consumed is none and produced is none { return rate }

  zero = formulas.number(0.0)
  var supply = formulas.number(1.0)
  if produced is some(amount) {
    supply = formulas.add(:choice(is_less(edit formulas, rate, zero), amount, supply))
  }

  if consumed is some(amount) {
    supply = formulas.add(:choice(is_less(edit formulas, zero, rate), amount, supply))
  }

  formulas.add(:choice(formulas.add(:binary(:at_most, supply, zero)), zero, rate))
}

// Returns the formula for the least of these forms' amounts, if there are any.
fn add_least(edit formulas: Formulas, forms: [Size]) -> Id? {
  var least: Id? = none
  for form in forms {
    amount = formulas.add(:input(:amount(form)))
    least = if least is some(earlier) {
      formulas.add(:binary(:min, earlier, amount))
    } else {
      amount
    }
  }

  least
}
