// Finds what each formula depends on. A part that's made of parameters would have been a constant
// if their values had been written in, and its slopes have to be as good as they'd be then.

import ./formulas { Formulas, Id, Node, Quantity }

pub data Dependence { on_state: Bool, on_parameters: Bool, on_condition: Bool }

fn Dependence.is_on_parameters_alone(self) -> Bool { @on_parameters and not @on_state }

// Whether it would be read as a single number. An `if` never is.
pub fn Dependence.would_fold(self) -> Bool { @is_on_parameters_alone() and not @on_condition }

// Returns one for each node.
pub fn find_dependences(formulas: Formulas) -> List<Dependence> {
  var found = List<Dependence>()
  for node in formulas.nodes {
    found.push(Dependence {
      on_state: node is :input(:amount(_) | :temperature)
        or node.operands().any(id => found[id].on_state),
      on_parameters: node is :input(:parameter(_))
        or node.operands().any(id => found[id].on_parameters),
      on_condition: node is :choice(_, _, _) or node.operands().any(id => found[id].on_condition),
    })
  }

  found
}

// Returns, for each node, whether it counts as a constant in a slope by the quantity, though it
// isn't one. The answer is the same for the temperature and every amount.
pub fn find_fixed(formulas: Formulas, quantity: Quantity) -> List<Bool> {
  if quantity is not :parameter(_) {
    return find_dependences(formulas).map(found => found.is_on_parameters_alone())
  }

  is_mentioned = formulas.find_mentions(quantity)
  List.filled_by(
    formulas.nodes.size,
    id => not is_mentioned[id] and formulas.constant_at(id) is none,
  )
}

// Returns the nodes that a clamp may hold at infinity, as it does k / max(x, 0), and that a formula
// with parameters then brings back, as exp(-k / max(x, 0)) does.
pub fn find_clamped_poles(formulas: Formulas) -> Set<Id> {
  dependences = find_dependences(formulas)
  var has_clamp = List<Bool>(), has_pole = List<Bool>(), absorbed = List<Id>()
  for id, node in formulas.nodes {
    operands = node.operands()
    is_clamp = node is :choice(_, _, _) | :binary(:min | :max, _, _)
    is_pole = match node {
      :unary(:ln, a) | :binary(:divide, _, a) => has_clamp[a]
      // An exponent that varies may be negative. The hold will test whether the power is infinite.
      :binary(:power, a, b) =>
        has_clamp[a] and (formulas.constant_at(b) is not some(power) or power < 0.0)
      else => false
    }

    has_clamp.push(is_clamp or operands.any(a => has_clamp[a]))
    has_pole.push(is_pole or operands.any(a => has_pole[a]))
    if dependences[id].on_parameters { absorbed.extend(absorbed_by(node).filter(a => has_pole[a])) }
  }

  Set.of(formulas.nodes_used_by(absorbed).filter(id => has_pole[id]))
}

// The operands that may be infinite while the node isn't.
pub fn absorbed_by(node: Node) -> List<Id> {
  match node {
    :unary(:exp | :tanh, a) | :binary(:divide, _, a) => [a]
    :binary(:power, a, b) => [a, b]
    else => []
  }
}
