// Finds what each formula depends on. A part that's made of parameters would have been a constant
// if their values had been written in, and its slopes have to be as good as they'd be then.

import ./formulas { Formulas }

pub data Dependence { on_state: Bool, on_parameters: Bool }

pub fn Dependence.is_on_parameters_alone(self) -> Bool { @on_parameters and not @on_state }

// Returns one for each node.
pub fn find_dependences(formulas: Formulas) -> List<Dependence> {
  var found = List<Dependence>()
  for node in formulas.nodes {
    found.push(Dependence {
      on_state: node is :input(:amount(_) | :temperature)
        or node.any_operand(id => found[id].on_state),
      on_parameters: node is :input(:parameter(_))
        or node.any_operand(id => found[id].on_parameters),
    })
  }

  found
}
