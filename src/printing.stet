// Writes a formula in the scheme's own notation, so that reading it back gives the same values.

import ./formulas { Binary, Formulas, Id, Node }

// A longer part gets a `let` line of its own. Otherwise a part that's used twice at each of many
// levels would make the text grow exponentially.
const max_part_size = 200

// How tightly a piece of text holds together, from the loosest.
type Binding = comparison | sum | product | sign | power | atom

type Part { text: Text, binding: Binding }

// What the scheme calls its forms, its parameters and its `let` definitions.
pub type Names {
  forms: List<Text>,
  parameters: List<Text>,
  definitions: Map<Id, Text>,
  prefix: Text,
}

pub fn Names.new(take forms: List<Text>, take parameters: List<Text>, all: Map<Text, Id>) -> Names {
  var definitions = Map<Id, Text>()
  for name, id in all { _ = definitions.get_or_insert(id, name) }

  // The names that are made up for long parts mustn't be any of the scheme's.
  var prefix = "part"
  while all.any((name, _) => name.starts_with(prefix)) { prefix.add("_") }

  Names { forms, parameters, definitions, prefix }
}

// Returns the formula on one line, after a `let` line for each definition that it uses and each
// long part. A definition that's just a number or another name is written in place.
pub fn formula_text(formulas: Formulas, root: Id, names: Names) -> Text {
  var parts = Map<Id, Part>(), lines = List<Text>()
  for id in formulas.nodes_used_by([root]) {
    node = formulas.nodes[id]
    var part = write_node(node, parts, names)
    if id == root {
      lines.push(part.text)
    } else if node is not :constant(_) | :input(_)
        and names.label(id, part, lines.size + 1) is some(name) {
      lines.push("let {name} = {part.text}")
      part = atom(name)
    }

    parts[id] = part
  }

  lines.join("\n")
}

// Returns a name for a part that should have a line of its own.
fn Names.label(self, id: Id, part: Part, line_number: Int) -> Text? {
  if @definitions.get(id) is some(name) { return name }
  if part.text.size <= max_part_size or part.binding is :comparison { return none }

  "{@prefix}{line_number}"
}

fn write_node(node: Node, parts: Map<Id, Part>, names: Names) -> Part {
  match node {
    :constant(bits) => write_number(F64.from_bits(bits))
    :input(:temperature) => atom("T")
    :input(:amount(form)) => atom(names.forms[form])
    :input(:parameter(at)) => atom(names.parameters[at])
    :unary(:negate, a) => Part { text: "-{parts[a].bound(:power)}", binding: :sign }
    :unary(function, a) => atom("{function.name}({parts[a].text})")
    :binary(operation, a, b) => write_binary(operation, parts[a], parts[b])
    :choice(condition, a, b) =>
      atom("if({parts[condition].text}, {parts[a].text}, {parts[b].text})")
  }
}

// This keeps the sign of -0, which printing the number itself would drop.
fn write_number(number: F64) -> Part {
  is_negative = F64(1).copysign(number) < 0.0
  if is_negative { Part { text: "-{number.abs()}", binding: :sign } } else { atom("{number}") }
}

// The brackets in a + (b + c) stay, because the order of operations affects rounding.
fn write_binary(operation: Binary, a: Part, b: Part) -> Part {
  (text, binding): (Text, Binding) = match operation {
    :add => ("{a.text} + {b.bound(:product)}", :sum)
    :subtract => ("{a.text} - {b.bound(:product)}", :sum)
    :multiply => ("{a.bound(:product)} * {b.bound(:sign)}", :product)
    :divide => ("{a.bound(:product)} / {b.bound(:sign)}", :product)
    :power => ("{a.bound(:atom)}^{b.bound(:atom)}", :power)
    :min | :max => ("{operation.name}({a.text}, {b.text})", :atom)
    :less => ("{a.text} < {b.text}", :comparison)
    :at_most => ("{a.text} <= {b.text}", :comparison)
    :equal => ("{a.text} == {b.text}", :comparison)
  }

  Part { text, binding }
}

fn atom(take text: Text) -> Part { Part { text, binding: :atom } }

// Returns the text, in brackets unless it binds at least this tightly.
fn Part.bound(self, needed: Binding) -> Text {
  if Int(@binding) >= Int(needed) { @text } else { "({@text})" }
}
