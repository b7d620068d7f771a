// Finds the rates that have a switch, such as 1 / (1 + exp(u)), and the nodes that their slopes
// have to keep in range.

import ./dependence { find_dependences }
import ./formulas { Formulas, Id, Node }

// A formula is `exponential` if it has an exponential that's only added or multiplied, as in an
// Arrhenius law. Anything else that's done with one can bring it back into range, as a switch does.
// A `pole`, such as k / alpha, leaves the range too, as its amount runs out.
pub type Kind = ordinary | pole | exponential | switch

// A higher power counts as an exponential, and so does one whose exponent varies.
pub const max_ordinary_power = 10.0

// The rates that have a switch for some values of the parameters, and what's known of each node.
// tameness.stet says which values are tame.
pub type Switches {
  rates: Set<Id> = Set(),
  pub readonly for_any_values: RangeRisks = RangeRisks {},
  pub readonly if_tame: RangeRisks = RangeRisks {},
  pub readonly is_made_of_parameters: List<Bool> = [],
  pub readonly delicate: Set<Id> = Set(),
}

// With these, every rate is differentiated by the ordinary rules.
pub fn Switches.empty() -> Switches { Switches {} }

pub fn Switches.find(formulas: Formulas, rates: [Id]) -> Switches {
  is_made_of_parameters = find_dependences(formulas).map(found => found.would_fold())
  for_any_values = RangeRisks.find(formulas, is_made_of_parameters, is_tame: false)
  Switches {
    rates: Set.of(rates.filter(rate => for_any_values.kinds[rate] is :switch)),
    for_any_values,
    if_tame: RangeRisks.find(formulas, is_made_of_parameters, is_tame: true),
    is_made_of_parameters,
    delicate: find_delicate(formulas),
  }
}

pub fn Switches.is_empty(self) -> Bool { @rates.is_empty() }

pub fn Switches.has(self, rate: Id) -> Bool { @rates.has(rate) }

// How each node could leave a double's range. `has_pole` and `has_logarithm` say whether there's
// one anywhere in the node's formula.
pub data RangeRisks {
  kinds: List<Kind> = [],
  dwindles: List<Bool> = [],
  has_pole: List<Bool> = [],
  has_logarithm: List<Bool> = [],
}

fn RangeRisks.find(formulas: Formulas, is_made_of_parameters: [Bool], is_tame: Bool) -> RangeRisks {
  var kinds = List<Kind>(), dwindling = List<Bool>(), has_pole = List<Bool>()
  var has_logarithm = List<Bool>()
  for id, node in formulas.nodes {
    var kind = kind_of(formulas, node, kinds), may_be_pole = is_pole(formulas, node, dwindling)
    if is_tame and is_made_of_parameters[id] {
      kind = :ordinary
    } else if node is :binary(:power, a, b) and is_made_of_parameters[b] {
      may_be_pole = dwindling[a] and not is_tame
      if is_tame and kinds[a] is :ordinary | :pole { kind = kinds[a] }
    }

    kinds.push(if kind is :ordinary and may_be_pole { :pole } else { kind })
    dwindling.push(dwindles(formulas, node, dwindling))
    has_pole.push(may_be_pole or node.operands().any(a => has_pole[a]))
    has_logarithm.push(node is :unary(:ln, _) or node.operands().any(a => has_logarithm[a]))
  }

  RangeRisks { kinds, dwindles: dwindling, has_pole, has_logarithm }
}

// What a pole divides by mustn't underflow, as alpha^2 would. So one anywhere in a rate keeps all
// that dwindles in range.
pub fn RangeRisks.is_kept(self, formulas: Formulas, id: Id, has_pole: Bool) -> Bool {
  @kinds[id] is not :ordinary or has_pole and @dwindles[id] and formulas.nodes[id] is not :input(_)
}

// Whether a formula can shrink through every size as the amounts run out. 1 - alpha can't, since
// it's either 0 or at least a rounding of 1.
fn dwindles(formulas: Formulas, node: Node, dwindling: [Bool]) -> Bool {
  match node {
    :input(quantity) => quantity is :amount(_)
    :constant(_) | :unary(:exp | :ln, _) | :binary(:less | :at_most | :equal, _, _) => false
    :unary(_, a) | :binary(:divide, a, _) => dwindling[a]
    // An exponent that varies may be positive.
    :binary(:power, a, b) =>
      dwindling[a] and (formulas.constant_at(b) is not some(power) or power > 0.0)
    :binary(:add | :subtract, a, b) => dwindling[a] and dwindling[b]
    :binary(_, a, b) | :choice(_, a, b) => dwindling[a] or dwindling[b]
  }
}

// A power whose exponent varies doesn't count, since it's kept in range as an exponential.
fn is_pole(formulas: Formulas, node: Node, dwindling: [Bool]) -> Bool {
  match node {
    :unary(:ln, a) | :binary(:divide, _, a) => dwindling[a]
    :binary(:power, a, b) => dwindling[a] and formulas.constant_at(b) is some(power) and power < 0.0
    else => false
  }
}

fn kind_of(formulas: Formulas, node: Node, kinds: [Kind]) -> Kind {
  match node {
    :constant(_) | :input(_) | :binary(:less | :at_most | :equal, _, _) => :ordinary
    :unary(:negate, a) => kinds[a]
    :unary(_, a) | :binary(:power, a, _) if kinds[a] is :exponential | :switch => :switch
    :unary(:exp | :tanh, b) | :binary(:divide | :power, _, b) if kinds[b] is not :ordinary =>
      :switch
    :unary(:exp, _) => :exponential
    :unary(_, a) => kinds[a]
    :binary(:power, a, b) => match formulas.constant_at(b) {
      some(power) if 0.0 <= power <= max_ordinary_power => kinds[a]
      _ if kinds[a] is :pole => :switch
      some(power) if power.abs() <= max_ordinary_power => :ordinary
      else => :exponential
    }
    :binary(_, a, b) | :choice(_, a, b) => if Int(kinds[a]) > Int(kinds[b]) {
      kinds[a]
    } else {
      kinds[b]
    }
  }
}

// Returns the nodes that a root, a power, a logarithm or a clamp depends on, and that may pass
// through 0. A rounding in one of those can decide between a slope of 0, a huge one and none.
fn find_delicate(formulas: Formulas) -> Set<Id> {
  var positive = List<Bool>(), deciding = List<Id>()
  for node in formulas.nodes {
    positive.push(match node {
      :constant(bits) => F64.from_bits(bits) > 0.0
      :unary(:exp, _) => true
      :unary(:sqrt | :tanh, a) | :binary(:power, a, _) => positive[a]
      :binary(:add | :multiply | :divide, a, b) => positive[a] and positive[b]
      else => false
    })

    match node {
      :unary(:sqrt | :ln, a) | :binary(:power, a, _) => deciding.push(a)
      :binary(:min | :max, a, b) => deciding.extend([a, b])
      else => {}
    }
  }

  Set.of(formulas.nodes_used_by(deciding).filter(id => not positive[id]))
}
