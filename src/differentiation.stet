// Symbolic differentiation. A *slope* is the formula for a node's derivative, or none if that's 0.

import ./algebra { difference, either, is_zero, magnitude, negated, scaled, sum, with_true_sign }
import ./clamps { Clamps, Contest, Operands, radicand, varying_exponent }
import ./dependence { absorbed_by, find_clamped_poles }
import ./formulas { Binary, Formulas, Id, Node, Quantity, Unary }
import ./switch_slopes { SwitchSlopes }
import ./switches { Switches }
import ./tameness { Tameness }

// Differentiates the formulas in `rates`, and keeps what the slopes by several quantities share.
// Its calls all add to the same `formulas`, which begin as a copy of `rates`.
pub type Differentiator {
  rates: read Formulas,
  switches: read Switches,
  tameness: Tameness,
  poles: Frozen<Set<Id>>,
  state_clamps: Clamps?,  // The amounts and the temperature share these. A parameter has its own.
}

// For slopes by the amounts and the temperature.
pub fn Differentiator.by_state(
  edit formulas: Formulas,
  rates: Formulas,
  switches: Switches,
) -> Differentiator {
  claim formulas.extends(old formulas)

  poles = Frozen.of(find_clamped_poles(rates))
  tameness = Tameness.find(edit formulas, switches)
  state_clamps = Clamps.find(edit formulas, rates, poles, :temperature)
  Differentiator { rates, switches, tameness, poles, state_clamps }
}

pub fn Differentiator.by_parameters(rates: Formulas, switches: Switches) -> Differentiator {
  poles = Frozen.of(find_clamped_poles(rates))
  Differentiator { rates, switches, tameness: Tameness.nowhere(), poles, state_clamps: none }
}

// Adds the derivatives by a quantity, and returns the slope of each of the rates' nodes.
pub fn Differentiator.slopes_by(self, edit formulas: Formulas, quantity: Quantity) -> List<Id?> {
  require (quantity is :parameter(_)) == (@state_clamps is none)
  claim formulas.extends(old formulas)

  if @state_clamps is some(clamps) { return @slopes_with(edit formulas, quantity, clamps) }

  own_clamps = Clamps.find(edit formulas, @rates, @poles, quantity)
  @slopes_with(edit formulas, quantity, own_clamps)
}

// A rate that has a switch takes its slope from SwitchSlopes, and passes that on to the net rates.
fn Differentiator.slopes_with(
  self,
  edit formulas: Formulas,
  quantity: Quantity,
  clamps: Clamps,
) -> List<Id?> {
  require @rates.nodes.size <= formulas.nodes.size
  claim formulas.extends(old formulas)

  var slopes = List<Id?>.filled(@rates.nodes.size, none)
  var switch_slopes = SwitchSlopes.new(@switches, @tameness, clamps)
  for id in 0..@rates.nodes.size {
    invariant formulas.extends(old formulas)

    node = formulas.nodes[id]
    var slope: Id? = match node {
      :constant(_) => none
      :input(input) => if input == quantity { formulas.number(1.0) } else { none }
      :unary(operation, a) => {
        slope_a = operand_slope(edit formulas, node, a, slopes[a], clamps)
        unary_slope(edit formulas, id, operation, a, slope_a)
      }
      :binary(operation, a, b) => binary_slope(edit formulas, id, operation, a, b, slopes, clamps)
      :choice(condition, a, b) => either(edit formulas, condition, slopes[a], slopes[b])
    }

    if slope is none { continue }
    if clamps.hold_by_infinity(edit formulas, id, absorbed_by(node)) is some(hold) {
      slope = hold.applied_to(edit formulas, slope)
    }

    slopes[id] = slope
    if @switches.has(id) {
      slopes[id] = switch_slopes.of_rate(edit formulas, id, slopes)
    }
  }

  slopes
}

// Under a root, a slope has to be plainly 0 wherever a clamp holds the operand at 0.
fn operand_slope(edit formulas: Formulas, node: Node, a: Id, slope: Id?, clamps: Clamps) -> Id? {
  if slope is none or radicand(formulas, node) != a or clamps.is_flat(formulas, a, slope) {
    return slope
  }

  hold = clamps.hold_at_zero(edit formulas, a) else return slope
  hold.applied_to(edit formulas, slope)
}

// The slopes of a and b in a^b, which are made plainly 0 wherever they can't move the power.
fn power_operand_slopes(
  edit formulas: Formulas,
  a: Id,
  b: Id,
  slopes: [Id?],
  clamps: Clamps,
) -> (Id?, Id?) {
  node: Node = :binary(:power, a, b)
  var slope_a = operand_slope(edit formulas, node, a, slopes[a], clamps), slope_b = slopes[b]
  if slope_a is not none and clamps.is_fixed(b) {
    // a^0 is flat even at a = 0, where the usual rule gives 0 times infinity.
    slope_a = either(edit formulas, is_zero(edit formulas, b), none, slope_a)
  }

  if varying_exponent(formulas, node) == b and clamps.hold(b) is some(hold) {
    slope_b = hold.applied_to(edit formulas, slope_b)
  }

  (slope_a, slope_b)
}

fn unary_slope(edit formulas: Formulas, id: Id, operation: Unary, a: Id, slope_a: Id?) -> Id? {
  slope = try slope_a
  match operation {
    :negate => negated(edit formulas, slope)
    :exp => scaled(edit formulas, slope, :multiply, id)
    :ln => scaled(edit formulas, slope, :divide, a)
    :sqrt => {
      two = formulas.number(2.0)
      twice_root = formulas.add(:binary(:multiply, two, id))
      scaled(edit formulas, slope, :divide, twice_root)
    }
    :tanh => {
      // This is a' / cosh(a) / cosh(a). The usual 1 - tanh(a)^2 rounds to 0 long before the slope.
      rising = formulas.add(:unary(:exp, a))
      falling = formulas.add(:unary(:exp, formulas.add(:unary(:negate, a))))
      both = formulas.add(:binary(:add, rising, falling))
      cosh = formulas.add(:binary(:divide, both, formulas.number(2.0)))
      scaled(edit formulas, scaled(edit formulas, slope, :divide, cosh), :divide, cosh)
    }
  }
}

fn binary_slope(
  edit formulas: Formulas,
  id: Id,
  operation: Binary,
  a: Id,
  b: Id,
  slopes: [Id?],
  clamps: Clamps,
) -> Id? {
  (slope_a, slope_b) = (slopes[a], slopes[b])
  if slope_a is none and slope_b is none { return none }

  match operation {
    :add => sum(edit formulas, slope_a, slope_b)
    :subtract => difference(edit formulas, slope_a, slope_b)
    :multiply => {
      from_a = scaled(edit formulas, slope_a, :multiply, b)
      from_b = scaled(edit formulas, slope_b, :multiply, a)
      sum(edit formulas, from_a, from_b)
    }
    :divide => {
      // This is (a' - (a / b) * b') / b, which has no b^2 to overflow.
      from_b = scaled(edit formulas, slope_b, :multiply, id)
      numerator = difference(edit formulas, slope_a, from_b)
      scaled(edit formulas, numerator, :divide, b)
    }
    :power => {
      (of_base, of_exponent) = power_operand_slopes(edit formulas, a, b, slopes, clamps)
      from_a = base_slope(edit formulas, a, b, of_base)
      from_b = exponent_slope(edit formulas, id, a, of_exponent)
      sum(edit formulas, from_a, from_b)
    }
    :min | :max => {
      Contest { challenger, defender, challenger_wins } =
        clamps.contest(edit formulas, operation, a, b, is_first_flat: slope_a is none)
      either(edit formulas, challenger_wins, slopes[challenger], slopes[defender])
    }
    :less | :at_most | :equal => none
  }
}

// The slope of a^b that comes from a, which is b * a^(b - 1) * a'.
fn base_slope(edit formulas: Formulas, a: Id, b: Id, slope_a: Id?) -> Id? {
  if slope_a is none or formulas.constant_at(b) == 0.0 { return none }
  if formulas.constant_at(b) == 1.0 { return slope_a }

  one = formulas.number(1.0)
  exponent = formulas.add(:binary(:subtract, b, one))
  power = if exponent == one { a } else { formulas.add(:binary(:power, a, exponent)) }
  factor = formulas.add(:binary(:multiply, b, with_true_sign(edit formulas, power, a, b)))
  scaled(edit formulas, slope_a, :multiply, factor)
}

// The slope of a^b that comes from b, which is a^b * ln(a) * b'. That would be a NaN for an amount
// of 0, where the slope is really 0. The base has to be 0 too, since 2^ln(x) is 0 at x = 0, and its
// slope there is infinite.
fn exponent_slope(edit formulas: Formulas, power: Id, a: Id, slope_b: Id?) -> Id? {
  if slope_b is none { return none }

  logarithm = formulas.add(:unary(:ln, a))
  factor = formulas.add(:binary(:multiply, power, logarithm))
  slope = scaled(edit formulas, slope_b, :multiply, factor)
  if formulas.constant_at(a) is some(base) and base > 0.0 { return slope }

  larger = formulas.add(:binary(:max, magnitude(edit formulas, a), power))
  either(edit formulas, is_zero(edit formulas, larger), none, slope)
}
