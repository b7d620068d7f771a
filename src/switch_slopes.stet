// The slopes of rates that have a switch, such as 1 / (1 + exp(u)). Once it has gone fully on or
// off, exp(u) is out of a double's range, and the usual rules give infinity times 0, or a false 0.
// Here each node that's kept in range gets a Part, and only the rate's own slope has to fit.

import ./algebra { difference, finite, is_infinite, is_less, is_zero, one_of, or_zero }
import ./clamps { Clamps, Hold, Operands, radicand, varying_exponent }
import ./dependence { absorbed_by }
import ./formulas { Binary, Formulas, Id }
import ./parts { Argument, Part, slope_of, value_of }
import ./switches { Switches }
import ./tameness { RatePoles, Tameness }
import ./wide { Wide, minus, narrow, settled_factor, zero }

// Works out slopes by one quantity. Rates share their parts, or a sum that every rate uses would be
// gone over again for each.
pub type SwitchSlopes {
  switches: read Switches,
  tameness: read Tameness,
  clamps: read Clamps,
  caches: Map<RatePoles, PartCache> = Map(),
}

data PartCache { parts: Map<Id, Part> = Map(), holds: Map<Id, Hold> = Map() }

pub fn SwitchSlopes.new(switches: Switches, tameness: Tameness, clamps: Clamps) -> SwitchSlopes {
  SwitchSlopes { switches, tameness, clamps }
}

// Returns a rate's slope, given its own and those of the nodes that it uses by the ordinary rules.
pub fn SwitchSlopes.of_rate(edit self, edit formulas: Formulas, rate: Id, slopes: [Id?]) -> Id? {
  require @switches.has(rate)

  poles = @tameness.poles_of(@switches, rate)
  edit cache = @caches.get_or_insert(poles, PartCache {})
  for id in cache.missing_below(formulas, rate, @switches, poles) {
    operands = WideOperands { cache, switches: @switches, slopes, clamps: @clamps }
    var part = operands.work_out(edit formulas, id)
    if @tameness.is_node_ordinary(edit formulas, @switches, id, poles) is some(condition) {
      part = parts.choice(edit formulas, condition, operands.part(edit formulas, id), part)
    }

    if @clamps.hold(id) is not none and operands.hold_for(edit formulas, id) is some(hold) {
      cache.holds[id] = hold
    }

    cache.parts[id] = part
  }

  operands = WideOperands { cache, switches: @switches, slopes, clamps: @clamps }
  slope = narrow(edit formulas, slope_of(edit formulas, operands.work_out(edit formulas, rate)))
  is_ordinary = @tameness.is_rate_ordinary(edit formulas, @switches, rate) else return slope
  one_of(edit formulas, is_ordinary, slopes[rate], slope)
}

// Returns the nodes below a rate that are kept in range and have no part yet, in order.
fn PartCache.missing_below(
  self,
  formulas: Formulas,
  rate: Id,
  switches: Switches,
  poles: RatePoles,
) -> List<Id> {
  var missing = Set<Id>(), waiting = formulas.nodes[rate].operands()
  while waiting.pop() is some(id) {
    if missing.has(id) or @parts.has(id) { continue }
    if not switches.for_any_values.is_kept(formulas, id, poles.has_any) { continue }

    missing.add(id)
    waiting.extend(formulas.nodes[id].operands())
  }

  missing.keys().sorted()
}

// What a node's part is worked out from. An operand that has none in the cache is ordinary.
data WideOperands {
  cache: read PartCache,
  switches: read Switches,
  slopes: [Id?],
  clamps: read Clamps,
}

WideOperands is Operands {
  fn is_by_parameter(self) -> Bool { @clamps.is_by_parameter() }

  fn hold(self, id: Id) -> Hold? {
    if @cache.parts.has(id) { @cache.holds.get(id) } else { @clamps.hold(id) }
  }

  fn is_fixed(self, id: Id) -> Bool { @clamps.is_fixed(id) }

  fn is_below(self, edit formulas: Formulas, a: Id, b: Id) -> Id {
    (left, right) = (@value(edit formulas, a), @value(edit formulas, b))
    apart = minus(edit formulas, left, right)
    var excess = apart.factor
    if left != zero and right != zero {
      term = finite(edit formulas, a)  // Two infinities have no difference.
      excess = settled_factor(edit formulas, apart, formulas.add(:binary(:subtract, term, b)), term)
    }

    // Beside a parameter that's 0, even a number whose scale is -infinity keeps its sign.
    for (id, number) in [(a, left), (b, right)] {
      if not @is_fixed(id) { continue }

      is_nil = is_zero(edit formulas, number.factor)
      by_sign = difference(edit formulas, left.factor, right.factor)
      excess = one_of(edit formulas, is_nil, by_sign, excess)
    }

    is_less(edit formulas, excess, none)
  }

  fn is_nothing(self, edit formulas: Formulas, id: Id) -> Id? {
    factor = or_zero(edit formulas, @part(edit formulas, id).mantissa.factor)
    if formulas.constant_at(factor) is some(number) and number != 0.0 { return none }

    is_zero(edit formulas, factor)
  }

  fn is_at_pole(self, edit formulas: Formulas, id: Id) -> Id? {
    if not @clamps.poles.has(id) { return none }

    is_infinite(edit formulas, try @part(edit formulas, id).mantissa.factor)
  }
}

fn WideOperands.part(self, edit formulas: Formulas, id: Id) -> Part {
  @cache.parts.get(id) else parts.ordinary(edit formulas, id, @slopes[id])
}

fn WideOperands.value(self, edit formulas: Formulas, id: Id) -> Wide {
  value_of(edit formulas, @part(edit formulas, id))
}

// The part for a root's operand, with nothing left of it wherever a clamp holds it at 0.
fn WideOperands.flattened(self, edit formulas: Formulas, id: Id) -> Part {
  part = @part(edit formulas, id)
  pieces = [part.exponent, part.drift.factor, part.growth.factor]
  if pieces.all(piece => @is_flat(formulas, id, piece)) { return part }

  hold = @hold_at_zero(edit formulas, id) else return part
  parts.zero_while(edit formulas, part, hold)
}

fn WideOperands.argument(self, edit formulas: Formulas, id: Id) -> Argument {
  part = @cache.parts.get(id) else return Argument.ordinary(edit formulas, id, @slopes[id])
  Argument.from_part(edit formulas, part)
}

fn WideOperands.exponent(self, edit formulas: Formulas, base: Id, id: Id) -> Argument {
  argument = @argument(edit formulas, id)
  if varying_exponent(formulas, :binary(:power, base, id)) is none { return argument }

  hold = @hold(id) else return argument
  if argument.value == id { return Argument { ..argument, hold } }

  // A negative base needs the rate's own whole exponent, which a wide number may just miss.
  exact = formulas.add(:choice(hold.condition(edit formulas), id, argument.value))
  is_negative = is_less(edit formulas, @part(edit formulas, base).mantissa.factor, none)
  Argument { ..argument, hold, value: formulas.add(:choice(is_negative, exact, argument.value)) }
}

fn WideOperands.work_out(self, edit formulas: Formulas, id: Id) -> Part {
  var part = @apply_operation(edit formulas, id)
  if @switches.delicate.has(id) { part = @settled(edit formulas, id, part) }
  hold = @hold_by_infinity(edit formulas, id, absorbed_by(formulas.nodes[id])) else return part
  parts.flat_while(edit formulas, part, hold)
}

// Applies a node's operation to its operands' parts.
fn WideOperands.apply_operation(self, edit formulas: Formulas, id: Id) -> Part {
  match formulas.nodes[id] {
    :constant(_) | :input(_) | :binary(:less | :at_most | :equal, _, _) => @part(edit formulas, id)
    :unary(:negate, a) => parts.negation(edit formulas, @part(edit formulas, a))
    :unary(:exp, a) => parts.exponential(
      edit formulas,
      @argument(edit formulas, a),
      @has_clamped_logarithm(formulas, a),
    )
    :unary(:ln, a) => parts.logarithm(edit formulas, @flattened(edit formulas, a))
    :unary(:sqrt, a) => {
      half = formulas.number(0.5)
      @raised(edit formulas, a, Argument { value: half, wide: Wide { factor: half }, slope: zero })
    }
    :unary(:tanh, a) =>
      parts.tanh(edit formulas, @argument(edit formulas, a), @part(edit formulas, a))
    :binary(:add, a, b) =>
      parts.addition(edit formulas, @part(edit formulas, a), @part(edit formulas, b))
    :binary(:subtract, a, b) =>
      parts.subtraction(edit formulas, @part(edit formulas, a), @part(edit formulas, b))
    :binary(:multiply, a, b) =>
      parts.product(edit formulas, @part(edit formulas, a), @part(edit formulas, b))
    :binary(:divide, a, b) => {
      (above, below) = (@part(edit formulas, a), @part(edit formulas, b))
      parts.quotient(edit formulas, above, parts.divisor(edit formulas, b, below))
    }
    :binary(:power, a, b) => @power(edit formulas, a, b)
    :binary(:min, a, b) => @extreme(edit formulas, :min, a, b)
    :binary(:max, a, b) => @extreme(edit formulas, :max, a, b)
    :choice(condition, a, b) => @choice(edit formulas, condition, a, b)
  }
}

fn WideOperands.has_clamped_logarithm(self, formulas: Formulas, id: Id) -> Bool {
  @switches.for_any_values.has_logarithm[id] and formulas.nodes_used_by([id]).any(used => {
    formulas.nodes[used] is :unary(:ln, operand) and @hold(operand) is not none
  })
}

// A power whose exponent counts as a constant is just 1 wherever that's 0.
fn WideOperands.power(self, edit formulas: Formulas, a: Id, b: Id) -> Part {
  part = @raised(edit formulas, a, @exponent(edit formulas, a, b))
  if not @is_fixed(b) { return part }

  one = Part { mantissa: Wide { factor: formulas.number(1.0) } }
  parts.choice(edit formulas, @is_nothing(edit formulas, b) else return part, one, part)
}

fn WideOperands.raised(self, edit formulas: Formulas, base: Id, exponent: Argument) -> Part {
  is_root = radicand(formulas, :binary(:power, base, exponent.value)) is not none
  part = if is_root { @flattened(edit formulas, base) } else { @part(edit formulas, base) }
  parts.power(edit formulas, base, part, exponent)
}

fn WideOperands.extreme(self, edit formulas: Formulas, operation: Binary, a: Id, b: Id) -> Part {
  is_first_flat = @part(edit formulas, a).is_flat()
  contest = @contest(edit formulas, operation, a, b, is_first_flat)
  @choice(edit formulas, contest.challenger_wins, contest.challenger, contest.defender)
}

fn WideOperands.choice(self, edit formulas: Formulas, condition: Id, a: Id, b: Id) -> Part {
  parts.choice(edit formulas, condition, @part(edit formulas, a), @part(edit formulas, b))
}

// Gives a sum the rate's own value where it cancels. A logarithm does that as its operand nears 1.
fn WideOperands.settled(self, edit formulas: Formulas, id: Id, part: Part) -> Part {
  term = match formulas.nodes[id] {
    :binary(:add | :subtract, a, _) => a
    :unary(:ln, a) if @cache.parts.has(a) => formulas.number(1.0)
    else => return part
  }

  factor = settled_factor(edit formulas, value_of(edit formulas, part), id, term)
  Part { ..part, mantissa: Wide { ..part.mantissa, factor } }
}
