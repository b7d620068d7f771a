// The slopes of rates that have a switch, such as 1 / (1 + exp(u)). Once it has gone fully on or
// off, exp(u) is out of a double's range, and the usual rules give infinity times 0, or a false 0.
// Here the same rules are applied to wide numbers, and only the rate's own slope has to fit.

import ./algebra { difference, either, finite, is_infinite, is_less, is_zero, one_of, or_zero, sum }
import ./clamps { Clamps, Hold, Operands, radicand, varying_exponent }
import ./dependence { absorbed_by, find_dependences }
import ./formulas { Binary, Formulas, Id, Node }
import ./parts { Argument, Part, slope_of, value_of }
import ./wide { Wide, minus, narrow, settled_factor, zero }

// A formula is `exponential` if it has an exponential that's only added or multiplied, as in an
// Arrhenius law. Anything else that's done with one can bring it back into range, as a switch does.
// A `pole`, such as k / alpha, leaves the range too, as its amount runs out.
type Kind = ordinary | pole | exponential | switch

// A higher power counts as an exponential, and so does one whose exponent varies.
const max_ordinary_power = 10.0

// The rates that have a switch, and which nodes have to be kept in range. That's for any values of
// the parameters. Fewer need it while they're *tame*, which means that the parts that are made of
// them are finite, and as exponents make neither an exponential nor a pole. Those that don't are
// then left to the ordinary rules, as they'd be with the values written in.
pub type Switches {
  rates: Set<Id>,
  survey: Survey,
  if_tame: Survey,
  delicate: Set<Id>,

  // These formulas are 0 where a node's parameters are tame, and where they make no pole in it.
  wildness: Map<Id, Id> = Map(),
  fitted_poles: Map<Id, Id> = Map(),
}

// With these, every rate is differentiated by the ordinary rules.
pub fn Switches.empty() -> Switches {
  Switches { rates: Set(), survey: Survey {}, if_tame: Survey {}, delicate: Set() }
}

pub fn Switches.is_empty(self) -> Bool { @rates.is_empty() }

pub fn Switches.find(formulas: Formulas, rates: [Id]) -> Switches {
  survey = Survey.new(formulas, is_tame: false)
  Switches {
    rates: Set.of(rates.filter(rate => survey.kinds[rate] is :switch)),
    survey,
    if_tame: Survey.new(formulas, is_tame: true),
    delicate: find_delicate(formulas),
  }
}

// Adds the formulas that tell where the parameters are tame. Until this is called they never are,
// which suits a slope by a parameter.
pub fn Switches.add_wildness(edit self, edit formulas: Formulas) {
  claim formulas.extends(old formulas)

  for id, kind in @survey.kinds {
    if kind is :ordinary { continue }

    var wild: Id? = none, pole: Id? = none
    if @survey.numbers[id] {
      wild = is_infinite(edit formulas, id)
    } else if formulas.nodes[id] is :binary(:power, a, b) and @survey.numbers[b] {
      is_dwindling = @survey.dwindling[a]
      lowest = if is_dwindling or @if_tame.kinds[a] is :pole { 0.0 } else { -max_ordinary_power }
      is_low = is_less(edit formulas, b, formulas.number(lowest))
      is_high = is_less(edit formulas, formulas.number(max_ordinary_power), b)
      wild = sum(edit formulas, is_low, is_high)
      if is_dwindling { pole = is_low }
    }

    gather(edit formulas, edit @wildness, id, wild)
    gather(edit formulas, edit @fitted_poles, id, pole)
  }
}

// Records a formula for a node that's 0 where its own and its operands' are. A branch that isn't
// taken doesn't count, as it may be undefined.
fn gather(edit formulas: Formulas, edit found: Map<Id, Id>, id: Id, own: Id?) {
  node = formulas.nodes[id]
  var total = own
  if node is :choice(condition, a, b) {
    total = either(edit formulas, condition, found.get(a), found.get(b))
  } else {
    for operand in node.operands() {
      if found.get(operand) != total { total = sum(edit formulas, total, found.get(operand)) }
    }
  }

  if total is some(formula) { found[id] = formula }
}

// Returns the nodes that a root, a power, a logarithm or a clamp depends on, and that may pass
// through 0. A rounding in one of those can decide between a slope of 0, a huge one and none.
fn find_delicate(formulas: Formulas) -> Set<Id> {
  var positive = List<Bool>(), deciding = List<Id>()
  for node in formulas.nodes {
    positive.push(match node {
      :constant(bits) => F64.from_bits(bits) > 0.0
      :unary(:exp, _) => true
      :unary(:sqrt | :tanh, a) | :binary(:power, a, _) => positive[a]
      :binary(:add | :multiply | :divide, a, b) => positive[a] and positive[b]
      else => false
    })

    match node {
      :unary(:sqrt | :ln, a) | :binary(:power, a, _) => deciding.push(a)
      :binary(:min | :max, a, b) => deciding.extend([a, b])
      else => {}
    }
  }

  Set.of(formulas.nodes_used_by(deciding).filter(id => not positive[id]))
}

// What's known of each node. A number is a part that's made of parameters. `poles` and `logarithms`
// say whether there's one anywhere in the node's formula.
data Survey {
  kinds: List<Kind> = [],
  dwindling: List<Bool> = [],
  poles: List<Bool> = [],
  logarithms: List<Bool> = [],
  numbers: List<Bool> = [],
}

fn Survey.new(formulas: Formulas, is_tame: Bool) -> Survey {
  numbers = find_dependences(formulas).map(found => found.would_fold())
  var kinds = List<Kind>(), dwindling = List<Bool>(), poles = List<Bool>()
  var logarithms = List<Bool>()
  for id, node in formulas.nodes {
    var kind = kind_of(formulas, node, kinds), may_be_pole = is_pole(formulas, node, dwindling)
    if is_tame and numbers[id] {
      kind = :ordinary
    } else if node is :binary(:power, a, b) and numbers[b] {
      may_be_pole = dwindling[a] and not is_tame
      if is_tame and kinds[a] is :ordinary | :pole { kind = kinds[a] }
    }

    kinds.push(if kind is :ordinary and may_be_pole { :pole } else { kind })
    dwindling.push(dwindles(formulas, node, dwindling))
    poles.push(may_be_pole or node.operands().any(a => poles[a]))
    logarithms.push(node is :unary(:ln, _) or node.operands().any(a => logarithms[a]))
  }

  Survey { kinds, dwindling, poles, logarithms, numbers }
}

// What a pole divides by mustn't underflow, as alpha^2 would. So one anywhere in a rate keeps all
// that dwindles in range.
fn Survey.is_kept(self, formulas: Formulas, id: Id, has_pole: Bool) -> Bool {
  @kinds[id] is not :ordinary or has_pole and @dwindling[id] and formulas.nodes[id] is not :input(_)
}

// Whether a formula can shrink through every size as the amounts run out. 1 - alpha can't, since
// it's either 0 or at least a rounding of 1.
fn dwindles(formulas: Formulas, node: Node, dwindling: [Bool]) -> Bool {
  match node {
    :input(quantity) => quantity is :amount(_)
    :constant(_) | :unary(:exp | :ln, _) | :binary(:less | :at_most | :equal, _, _) => false
    :unary(_, a) | :binary(:divide, a, _) => dwindling[a]
    // An exponent that varies may be positive.
    :binary(:power, a, b) =>
      dwindling[a] and (formulas.constant_at(b) is not some(power) or power > 0.0)
    :binary(:add | :subtract, a, b) => dwindling[a] and dwindling[b]
    :binary(_, a, b) | :choice(_, a, b) => dwindling[a] or dwindling[b]
  }
}

// A power whose exponent varies doesn't count, since it's kept in range as an exponential.
fn is_pole(formulas: Formulas, node: Node, dwindling: [Bool]) -> Bool {
  match node {
    :unary(:ln, a) | :binary(:divide, _, a) => dwindling[a]
    :binary(:power, a, b) => dwindling[a] and formulas.constant_at(b) is some(power) and power < 0.0
    else => false
  }
}

fn kind_of(formulas: Formulas, node: Node, kinds: [Kind]) -> Kind {
  match node {
    :constant(_) | :input(_) | :binary(:less | :at_most | :equal, _, _) => :ordinary
    :unary(:negate, a) => kinds[a]
    :unary(_, a) | :binary(:power, a, _) if kinds[a] is :exponential | :switch => :switch
    :unary(:exp | :tanh, b) | :binary(:divide | :power, _, b) if kinds[b] is not :ordinary =>
      :switch
    :unary(:exp, _) => :exponential
    :unary(_, a) => kinds[a]
    :binary(:power, a, b) => match formulas.constant_at(b) {
      some(power) if 0.0 <= power <= max_ordinary_power => kinds[a]
      _ if kinds[a] is :pole => :switch
      some(power) if power.abs() <= max_ordinary_power => :ordinary
      else => :exponential
    }
    :binary(_, a, b) | :choice(_, a, b) => if Int(kinds[a]) > Int(kinds[b]) {
      kinds[a]
    } else {
      kinds[b]
    }
  }
}

pub fn Switches.has(self, rate: Id) -> Bool { @rates.has(rate) }

// All that a node's part depends on in the rate that uses it. It `may_leave_dwindling` to the
// ordinary rules wherever its `fitted_pole` is 0.
data Setting { has_pole: Bool, may_leave_dwindling: Bool = false, fitted_pole: Id? = none }

fn Switches.setting(self, rate: Id) -> Setting {
  has_pole = @survey.poles[rate]

  // A rate that has no switch while it's tame is left to the ordinary rules as a whole.
  if @if_tame.poles[rate] or @if_tame.kinds[rate] is not :switch { return Setting { has_pole } }

  Setting { has_pole, may_leave_dwindling: true, fitted_pole: @fitted_poles.get(rate) }
}

// The parts that have been worked out for slopes by one quantity. Rates share them, or a sum that
// every rate uses would be gone over again for each.
pub type Workings { by_setting: Map<Setting, Worked> }

pub fn Workings.new() -> Workings { Workings { by_setting: Map() } }

data Worked { parts: Map<Id, Part> = Map(), holds: Map<Id, Hold> = Map() }

// Returns a rate's slope, given its own and those of the nodes that it uses by the ordinary rules.
pub fn Switches.slope(
  self,
  edit formulas: Formulas,
  rate: Id,
  slopes: [Id?],
  clamps: Clamps,
  edit workings: Workings,
) -> Id? {
  require @has(rate)

  setting = @setting(rate)
  edit worked = workings.by_setting.get_or_insert(setting, Worked {})
  for id in @missing_from(worked, formulas, rate, setting) {
    known = Known { worked, switches: self, slopes, clamps }
    var part = known.work_out(edit formulas, id)
    if @where_left(edit formulas, id, setting) is some(condition) {
      part = parts.choice(edit formulas, condition, known.part(edit formulas, id), part)
    }

    if clamps.hold(id) is not none and known.hold_for(edit formulas, id) is some(hold) {
      worked.holds[id] = hold
    }

    worked.parts[id] = part
  }

  whole = Known { worked, switches: self, slopes, clamps }.work_out(edit formulas, rate)
  slope = narrow(edit formulas, slope_of(edit formulas, whole))
  if @if_tame.kinds[rate] is :switch { return slope }

  is_tame = is_zero(edit formulas, @wildness.get(rate) else return slope)
  one_of(edit formulas, is_tame, slopes[rate], slope)
}

// Returns the nodes below a rate that are kept in range and have no part yet, in order.
fn Switches.missing_from(
  self,
  worked: Worked,
  formulas: Formulas,
  rate: Id,
  setting: Setting,
) -> List<Id> {
  var missing = Set<Id>(), waiting = formulas.nodes[rate].operands()
  while waiting.pop() is some(id) {
    if missing.has(id) or worked.parts.has(id) { continue }
    if not @survey.is_kept(formulas, id, setting.has_pole) { continue }

    missing.add(id)
    waiting.extend(formulas.nodes[id].operands())
  }

  missing.keys().sorted()
}

// Returns a comparison that's true where tame parameters leave a node to the ordinary rules, if
// they ever do.
fn Switches.where_left(self, edit formulas: Formulas, id: Id, setting: Setting) -> Id? {
  if @if_tame.is_kept(formulas, id, not setting.may_leave_dwindling) { return none }

  pole = if @survey.dwindling[id] { setting.fitted_pole } else { none }
  is_zero(edit formulas, try sum(edit formulas, @wildness.get(id), pole))
}

// What has been worked out so far. A node that has no part is ordinary.
data Known { worked: read Worked, switches: read Switches, slopes: [Id?], clamps: read Clamps }

Known is Operands {
  fn is_by_parameter(self) -> Bool { @clamps.is_by_parameter() }

  fn hold(self, id: Id) -> Hold? {
    if @worked.parts.has(id) { @worked.holds.get(id) } else { @clamps.hold(id) }
  }

  fn is_fixed(self, id: Id) -> Bool { @clamps.is_fixed(id) }

  fn is_below(self, edit formulas: Formulas, a: Id, b: Id) -> Id {
    (left, right) = (@value(edit formulas, a), @value(edit formulas, b))
    apart = minus(edit formulas, left, right)
    var excess = apart.factor
    if left != zero and right != zero {
      term = finite(edit formulas, a)  // Two infinities have no difference.
      excess = settled_factor(edit formulas, apart, formulas.add(:binary(:subtract, term, b)), term)
    }

    // Beside a parameter that's 0, even a number whose scale is -infinity keeps its sign.
    for (id, number) in [(a, left), (b, right)] {
      if not @is_fixed(id) { continue }

      is_nil = is_zero(edit formulas, number.factor)
      by_sign = difference(edit formulas, left.factor, right.factor)
      excess = one_of(edit formulas, is_nil, by_sign, excess)
    }

    is_less(edit formulas, excess, none)
  }

  fn is_nothing(self, edit formulas: Formulas, id: Id) -> Id? {
    factor = or_zero(edit formulas, @part(edit formulas, id).mantissa.factor)
    if formulas.constant_at(factor) is some(number) and number != 0.0 { return none }

    is_zero(edit formulas, factor)
  }

  fn is_at_pole(self, edit formulas: Formulas, id: Id) -> Id? {
    if not @clamps.poles.has(id) { return none }

    is_infinite(edit formulas, try @part(edit formulas, id).mantissa.factor)
  }
}

fn Known.part(self, edit formulas: Formulas, id: Id) -> Part {
  @worked.parts.get(id) else parts.ordinary(edit formulas, id, @slopes[id])
}

fn Known.value(self, edit formulas: Formulas, id: Id) -> Wide {
  value_of(edit formulas, @part(edit formulas, id))
}

// The part for a root's operand, with nothing left of it wherever a clamp holds it at 0.
fn Known.flattened(self, edit formulas: Formulas, id: Id) -> Part {
  part = @part(edit formulas, id)
  pieces = [part.exponent, part.drift.factor, part.growth.factor]
  if pieces.all(piece => @is_flat(formulas, id, piece)) { return part }

  hold = @hold_at_zero(edit formulas, id) else return part
  parts.zero_while(edit formulas, part, hold)
}

fn Known.argument(self, edit formulas: Formulas, id: Id) -> Argument {
  part = @worked.parts.get(id) else return Argument.ordinary(edit formulas, id, @slopes[id])
  Argument.from_part(edit formulas, part)
}

fn Known.exponent(self, edit formulas: Formulas, base: Id, id: Id) -> Argument {
  argument = @argument(edit formulas, id)
  if varying_exponent(formulas, :binary(:power, base, id)) is none { return argument }

  hold = @hold(id) else return argument
  if argument.value == id { return Argument { ..argument, hold } }

  // A negative base needs the rate's own whole exponent, which a wide number may just miss.
  exact = formulas.add(:choice(hold.condition(edit formulas), id, argument.value))
  is_negative = is_less(edit formulas, @part(edit formulas, base).mantissa.factor, none)
  Argument { ..argument, hold, value: formulas.add(:choice(is_negative, exact, argument.value)) }
}

fn Known.work_out(self, edit formulas: Formulas, id: Id) -> Part {
  var part = @apply_operation(edit formulas, id)
  if @switches.delicate.has(id) { part = @settled(edit formulas, id, part) }
  hold = @hold_by_infinity(edit formulas, id, absorbed_by(formulas.nodes[id])) else return part
  parts.flat_while(edit formulas, part, hold)
}

// Applies a node's operation to its operands' parts.
fn Known.apply_operation(self, edit formulas: Formulas, id: Id) -> Part {
  match formulas.nodes[id] {
    :constant(_) | :input(_) | :binary(:less | :at_most | :equal, _, _) => @part(edit formulas, id)
    :unary(:negate, a) => parts.negation(edit formulas, @part(edit formulas, a))
    :unary(:exp, a) => parts.exponential(
      edit formulas,
      @argument(edit formulas, a),
      @has_clamped_logarithm(formulas, a),
    )
    :unary(:ln, a) => parts.logarithm(edit formulas, @flattened(edit formulas, a))
    :unary(:sqrt, a) => {
      half = formulas.number(0.5)
      @raised(edit formulas, a, Argument { value: half, wide: Wide { factor: half }, slope: zero })
    }
    :unary(:tanh, a) =>
      parts.tanh(edit formulas, @argument(edit formulas, a), @part(edit formulas, a))
    :binary(:add, a, b) =>
      parts.addition(edit formulas, @part(edit formulas, a), @part(edit formulas, b))
    :binary(:subtract, a, b) =>
      parts.subtraction(edit formulas, @part(edit formulas, a), @part(edit formulas, b))
    :binary(:multiply, a, b) =>
      parts.product(edit formulas, @part(edit formulas, a), @part(edit formulas, b))
    :binary(:divide, a, b) => {
      (above, below) = (@part(edit formulas, a), @part(edit formulas, b))
      parts.quotient(edit formulas, above, parts.divisor(edit formulas, b, below))
    }
    :binary(:power, a, b) => @power(edit formulas, a, b)
    :binary(:min, a, b) => @extreme(edit formulas, :min, a, b)
    :binary(:max, a, b) => @extreme(edit formulas, :max, a, b)
    :choice(condition, a, b) => @choice(edit formulas, condition, a, b)
  }
}

fn Known.has_clamped_logarithm(self, formulas: Formulas, id: Id) -> Bool {
  @switches.survey.logarithms[id] and formulas.nodes_used_by([id]).any(used => {
    formulas.nodes[used] is :unary(:ln, operand) and @hold(operand) is not none
  })
}

// A power whose exponent counts as a constant is just 1 wherever that's 0.
fn Known.power(self, edit formulas: Formulas, a: Id, b: Id) -> Part {
  part = @raised(edit formulas, a, @exponent(edit formulas, a, b))
  if not @is_fixed(b) { return part }

  one = Part { mantissa: Wide { factor: formulas.number(1.0) } }
  parts.choice(edit formulas, @is_nothing(edit formulas, b) else return part, one, part)
}

fn Known.raised(self, edit formulas: Formulas, base: Id, exponent: Argument) -> Part {
  is_root = radicand(formulas, :binary(:power, base, exponent.value)) is not none
  part = if is_root { @flattened(edit formulas, base) } else { @part(edit formulas, base) }
  parts.power(edit formulas, base, part, exponent)
}

fn Known.extreme(self, edit formulas: Formulas, operation: Binary, a: Id, b: Id) -> Part {
  is_first_flat = @part(edit formulas, a).is_flat()
  contest = @contest(edit formulas, operation, a, b, is_first_flat)
  @choice(edit formulas, contest.challenger_wins, contest.challenger, contest.defender)
}

fn Known.choice(self, edit formulas: Formulas, condition: Id, a: Id, b: Id) -> Part {
  parts.choice(edit formulas, condition, @part(edit formulas, a), @part(edit formulas, b))
}

// Gives a sum the rate's own value where it cancels. A logarithm does that as its operand nears 1.
fn Known.settled(self, edit formulas: Formulas, id: Id, part: Part) -> Part {
  term = match formulas.nodes[id] {
    :binary(:add | :subtract, a, _) => a
    :unary(:ln, a) if @worked.parts.has(a) => formulas.number(1.0)
    else => return part
  }

  factor = settled_factor(edit formulas, value_of(edit formulas, part), id, term)
  Part { ..part, mantissa: Wide { ..part.mantissa, factor } }
}
