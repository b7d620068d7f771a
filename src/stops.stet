// Stops a transformation wherever it would lower the amount of a form that has run out. A stop is
// an `if` around the rate as written, so net rates, slopes, zeros and text all follow from it.

import ./algebra { is_less }
import ./balance { Transformation, change_of }
import ./formulas { Formulas, Id, Inputs }

pub spec fn amount_of(form: Int, inputs: Inputs) -> F64 { inputs.amounts.get(form) else F64.nan() }

// Whether each of these forms has an amount that's a number.
pub spec fn have_amounts(forms: [Size], inputs: Inputs) -> Bool {
  every form in forms { not amount_of(form, inputs).is_nan() }
}

// A transformation's rate, given its value as written.
pub spec fn stopped_rate(
  transformation: Transformation,
  written: F64,
  marked: [Size],
  inputs: Inputs,
) -> F64 {
  is_stopped = any form in marked {
    amount_of(form, inputs) <= 0.0 and lowers(change_of(transformation, form), written)
  }

  if is_stopped { 0.0 } else { written }
}

pub spec fn lowers(change: Int, rate: F64) -> Bool {
  change < 0 and rate > 0.0 or change > 0 and rate < 0.0
}

// Returns the formula for a rate with its stop, or just the rate if it changes no marked form.
// With one marked form on each side, it's
//
//     if(if(0 < rate, consumed, if(rate < 0, produced, 1)) <= 0, 0, rate)
//
// So a rate of exactly 0 keeps its slopes, and one that's undefined stays so.
pub fn add_stop(
  edit formulas: Formulas,
  transformation: Transformation,
  rate: Id,
  marked: [Size],
) -> Id {
  proved require rate < formulas.nodes.size
  claim formulas.extends(old formulas) and result < formulas.nodes.size
  claim every inputs: Inputs {
    if have_amounts(marked, inputs) {
      identical(
        formulas.value(result, inputs),
        stopped_rate(transformation, (old formulas).value(rate, inputs), marked, inputs),
      )
    }
  }

  consumed = add_least(edit formulas, marked.filter(form => transformation.change(form) < 0))
  produced = add_least(edit formulas, marked.filter(form => transformation.change(form) > 0))
  if consumed is none and produced is none { return rate }

  zero = formulas.number(0.0)
  one = formulas.number(1.0)
  backward = where_less(edit formulas, rate, zero, produced, one)
  supply = where_less(edit formulas, zero, rate, consumed, backward)
  is_out = formulas.add(:binary(:at_most, supply, zero))
  formulas.add(:choice(is_out, zero, rate))
}

// Returns the formula for `if(a < b, amount, otherwise)`, or just `otherwise` if there's no amount.
fn where_less(edit formulas: Formulas, a: Id, b: Id, amount: Id?, otherwise: Id) -> Id {
  proved require a < formulas.nodes.size
    and b < formulas.nodes.size
    and otherwise < formulas.nodes.size
    and (amount is not some(id) or id < formulas.nodes.size)
  claim formulas.extends(old formulas) and result < formulas.nodes.size
  claim every inputs: Inputs {
    identical(
      formulas.value(result, inputs),
      if amount is some(id) {
        if formulas.value(a, inputs) < formulas.value(b, inputs) {
          formulas.value(id, inputs)
        } else if formulas.value(a, inputs) >= formulas.value(b, inputs) {
          formulas.value(otherwise, inputs)
        } else {
          F64.nan()
        }
      } else {
        formulas.value(otherwise, inputs)
      },
    )
  }

  id = amount else return otherwise
  formulas.add(:choice(is_less(edit formulas, a, b), id, otherwise))
}

// Returns the formula for the least of these forms' amounts, if there are any.
fn add_least(edit formulas: Formulas, forms: [Size]) -> Id? {
  claim formulas.extends(old formulas) and is_least(formulas, result, forms)

  var least: Id? = none
  for at, form in forms {
    invariant formulas.extends(old formulas) and is_least(formulas, least, forms[..at])

    amount = formulas.add(:input(:amount(form)))
    least = if least is some(earlier) {
      formulas.add(:binary(:min, earlier, amount))
    } else {
      amount
    }
  }

  least
}

// Whether a formula is 0 or less just where one of these forms' amounts is.
spec fn is_least(formulas: Formulas, least: Id?, forms: [Size]) -> Bool {
  id = least else return forms.size == 0
  id < formulas.nodes.size and every inputs: Inputs {
    if have_amounts(forms, inputs) {
      not formulas.value(id, inputs).is_nan()
        and (formulas.value(id, inputs) <= 0.0)
          == any form in forms { amount_of(form, inputs) <= 0.0 }
    }
  }
}
