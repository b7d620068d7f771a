// Decides where parameters leave a node to the ordinary rules, as it would be with their values
// written in. A node's parameters are *tame* while the parts that are made of them are finite, and
// as exponents make neither an exponential nor a pole. Fewer nodes then have to be kept in range.

import ./algebra { either, is_infinite, is_less, is_zero, sum }
import ./formulas { Formulas, Id }
import ./switches { Switches, max_ordinary_power }

// These are formulas, since each call brings its own values for the parameters.
pub type Tameness { zero_if_tame: Map<Id, Id> = Map(), zero_if_no_pole: Map<Id, Id> = Map() }

// This leaves nothing to the ordinary rules, which suits a slope by a parameter.
pub fn Tameness.nowhere() -> Tameness { Tameness {} }

// Adds the formulas that tell where the parameters are tame.
pub fn Tameness.find(edit formulas: Formulas, switches: Switches) -> Tameness {
  claim formulas.extends(old formulas)

  var found = Tameness.nowhere()
  if switches.is_empty() { return found }

  for id, kind in switches.for_any_values.kinds {
    if kind is :ordinary { continue }

    var zero_if_tame: Id? = none, zero_if_no_pole: Id? = none
    if switches.is_made_of_parameters[id] {
      zero_if_tame = is_infinite(edit formulas, id)
    } else if formulas.nodes[id] is :binary(:power, a, b) and switches.is_made_of_parameters[b] {
      dwindles = switches.for_any_values.dwindles[a]
      lowest = if dwindles or switches.if_tame.kinds[a] is :pole {
        0.0
      } else {
        -max_ordinary_power
      }

      is_low = is_less(edit formulas, b, formulas.number(lowest))
      is_high = is_less(edit formulas, formulas.number(max_ordinary_power), b)
      zero_if_tame = sum(edit formulas, is_low, is_high)
      if dwindles { zero_if_no_pole = is_low }
    }

    gather(edit formulas, edit found.zero_if_tame, id, zero_if_tame)
    gather(edit formulas, edit found.zero_if_no_pole, id, zero_if_no_pole)
  }

  found
}

// Records a formula for a node that's 0 where its own and its operands' are. A branch that isn't
// taken doesn't count, as it may be undefined.
fn gather(edit formulas: Formulas, edit found: Map<Id, Id>, id: Id, own: Id?) {
  node = formulas.nodes[id]
  var total = own
  if node is :choice(condition, a, b) {
    total = either(edit formulas, condition, found.get(a), found.get(b))
  } else {
    for operand in node.operands() {
      if found.get(operand) != total { total = sum(edit formulas, total, found.get(operand)) }
    }
  }

  if total is some(formula) { found[id] = formula }
}

// A rate's poles, which are all that a node's part depends on in the rate that uses it. If they
// `need_parameters`, what dwindles is left to the ordinary rules wherever those make no pole.
pub type RatePoles {
  pub readonly has_any: Bool,
  need_parameters: Bool = false,
  zero_if_no_pole: Id? = none,
}

pub fn Tameness.poles_of(self, switches: Switches, rate: Id) -> RatePoles {
  has_any = switches.for_any_values.has_pole[rate]

  // A rate that has no switch while it's tame is left to the ordinary rules as a whole.
  if switches.if_tame.has_pole[rate] or switches.if_tame.kinds[rate] is not :switch {
    return RatePoles { has_any }
  }

  RatePoles { has_any, need_parameters: true, zero_if_no_pole: @zero_if_no_pole.get(rate) }
}

// Returns a comparison that's true where tame parameters leave a node to the ordinary rules, in a
// rate with these poles. It's none if they never do.
pub fn Tameness.is_node_ordinary(
  self,
  edit formulas: Formulas,
  switches: Switches,
  id: Id,
  poles: RatePoles,
) -> Id? {
  if switches.if_tame.is_kept(formulas, id, not poles.need_parameters) { return none }

  zero_if_no_pole = if switches.for_any_values.dwindles[id] { poles.zero_if_no_pole } else { none }
  is_zero(edit formulas, try sum(edit formulas, @zero_if_tame.get(id), zero_if_no_pole))
}

// The same for a whole rate, which may have a switch only because of its parameters.
pub fn Tameness.is_rate_ordinary(
  self,
  edit formulas: Formulas,
  switches: Switches,
  rate: Id,
) -> Id? {
  if switches.if_tame.kinds[rate] is :switch { return none }

  is_zero(edit formulas, try @zero_if_tame.get(rate))
}
