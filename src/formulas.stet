// Formulas in the amounts, the temperature and the parameters. They're kept together in one list of
// nodes, where each node comes after its operands and equal nodes are stored once. So one pass over
// the list evaluates them all, works out a shared part only once, and needs no recursion.

// What a formula can vary with. The number is the position of a form or a parameter in the scheme.
pub type Quantity = amount(Int) | temperature | parameter(Int)

// A value for each quantity.
pub data Inputs { temperature: F64, amounts: [F64], parameters: [F64] }

// A node's position in its list.
pub type Id = Size

pub type Unary = negate | exp | ln | sqrt | tanh

// A comparison gives 1 or 0.
pub type Binary = add | subtract | multiply | divide | power | min | max | less | at_most | equal

// A constant is kept as its bits, so that nodes can be compared and hashed. A choice has a
// comparison, the value for when that holds, and the value for when it doesn't.
pub type Node =
  | constant(u64)
  | input(Quantity)
  | unary(Unary, Id)
  | binary(Binary, Id, Id)
  | choice(Id, Id, Id)

pub type Formulas {
  pub readonly form_count: Size,
  pub readonly parameter_count: Size,
  pub readonly nodes: List<Node>,
  ids: Map<Node, Id>,
}
  claim every id, node in @nodes { node.fits(id, @form_count, @parameter_count) }
  claim every node, id in @ids { id < @nodes.size and @nodes[id] == node }

// Whether the node can stand at position `id`.
pub fn Node.fits(self, id: Int, form_count: Int, parameter_count: Int) -> Bool {
  match self {
    :constant(_) | :input(:temperature) => true
    :input(:amount(form)) => 0 <= form < form_count
    :input(:parameter(at)) => 0 <= at < parameter_count
    :unary(_, a) => a < id
    :binary(_, a, b) => a < id and b < id
    :choice(condition, a, b) => condition < id and a < id and b < id
  }
}

pub fn Node.operands(self) -> List<Id> {
  match self {
    :constant(_) | :input(_) => []
    :unary(_, a) => [a]
    :binary(_, a, b) => [a, b]
    :choice(condition, a, b) => [condition, a, b]
  }
}

pub fn Formulas.new() -> Formulas {
  Formulas { form_count: 0, parameter_count: 0, nodes: [], ids: Map() }
}

// Makes room for one more form, and returns the formula for its amount.
pub fn Formulas.add_form(edit self) -> Id {
  @form_count += 1
  @add(:input(:amount(@form_count - 1)))
}

// Makes room for one more parameter, and returns its formula.
pub fn Formulas.add_parameter(edit self) -> Id {
  @parameter_count += 1
  @add(:input(:parameter(@parameter_count - 1)))
}

pub fn Formulas.number(edit self, value: F64) -> Id {
  claim @extends(old self) and result < @nodes.size
  claim every inputs: Inputs { identical(@value(result, inputs), value) }

  @add(:constant(value.bits()))
}

// Adds a node, unless it's there already. Arithmetic on constants is done now, exactly as
// `evaluate` would do it. Nothing else is rewritten, since that could change a result.
pub fn Formulas.add(edit self, node: Node) -> Id {
  require node.fits(@nodes.size, @form_count, @parameter_count)
  claim @extends(old self) and result < @nodes.size
  claim match node {
    :unary(operation, a) => every inputs: Inputs {
      identical(@value(result, inputs), operation.apply(@value(a, inputs)))
    }
    :binary(operation, a, b) => every inputs: Inputs {
      identical(@value(result, inputs), operation.apply(@value(a, inputs), @value(b, inputs)))
    }
    :constant(_) | :input(_) | :choice(_, _, _) => @nodes[result] == node
  }

  stored: Node = if @folded(node) is some(value) { :constant(value.bits()) } else { node }
  if @ids.get(stored) is some(id) { return id }

  id = @nodes.size
  @nodes.push(stored)
  @ids[stored] = id
  id
}

// Copies in what `roots` need from formulas that began as a copy of these, and leaves the rest out.
// Returns where each of the nodes that they need now is.
pub fn Formulas.take_in(edit self, take larger: Formulas, roots: [Id]) -> List<Id> {
  claim @extends(old self)

  nodes = larger.into_nodes()
  var is_needed = List.filled(nodes.size, false)
  for id in roots { is_needed[id] = true }
  for id in reverse @nodes.size..nodes.size {
    if not is_needed[id] { continue }

    for operand in nodes[id].operands() { is_needed[operand] = true }
  }

  var moved = List.filled_by(nodes.size, id => Id(id))
  for id in @nodes.size..nodes.size {
    if is_needed[id] { moved[id] = @append(nodes[id].renumbered(moved)) }
  }

  moved
}

// This frees the index, which takes more memory than the nodes do.
fn Formulas.into_nodes(take self) -> List<Node> { @nodes }

fn Node.renumbered(self, moved: [Id]) -> Node {
  match self {
    :constant(_) | :input(_) => self
    :unary(operation, a) => :unary(operation, moved[a])
    :binary(operation, a, b) => :binary(operation, moved[a], moved[b])
    :choice(condition, a, b) => :choice(moved[condition], moved[a], moved[b])
  }
}

// Adds a node that's known to be new, without the cost of indexing it.
fn Formulas.append(edit self, node: Node) -> Id {
  require node.fits(@nodes.size, @form_count, @parameter_count)
  claim @extends(old self)

  @nodes.push(node)
  @nodes.size - 1
}

pub fn Formulas.constant_at(self, id: Id) -> F64? {
  if @nodes[id] is :constant(bits) { F64.from_bits(bits) } else { none }
}

// A NaN or an infinity isn't folded, because it couldn't be written back as a number.
fn Formulas.folded(self, node: Node) -> F64? {
  value = match node {
    :unary(operation, a) => operation.apply(try @constant_at(a))
    :binary(:less | :at_most | :equal, _, _) => return none
    :binary(operation, a, b) => operation.apply(try @constant_at(a), try @constant_at(b))
    :constant(_) | :input(_) | :choice(_, _, _) => return none
  }

  if value.is_finite() { value } else { none }
}

// What a node's formula means.
pub spec fn Formulas.value(self, id: Id, inputs: Inputs) -> F64 {
  decreases id

  node = @nodes.get(id) else return F64.nan()
  match node {
    :constant(bits) => F64.from_bits(bits)
    :input(:temperature) => inputs.temperature
    :input(:amount(form)) => inputs.amounts.get(form) else F64.nan()
    :input(:parameter(at)) => inputs.parameters.get(at) else F64.nan()
    :unary(operation, a) => operation.apply(@value(a, inputs))
    :binary(operation, a, b) => operation.apply(@value(a, inputs), @value(b, inputs))
    :choice(condition, a, b) =>
      choose(@value(condition, inputs), @value(a, inputs), @value(b, inputs))
  }
}

pub spec fn Formulas.values(self, ids: [Id], inputs: Inputs) -> [F64] {
  ids.map(id => @value(id, inputs))
}

pub spec fn value_or_zero(formulas: Formulas, formula: Id?, inputs: Inputs) -> F64 {
  if formula is some(id) { formulas.value(id, inputs) } else { 0.0 }
}

// Whether each of the earlier formulas is still here, and means what it did.
pub spec fn Formulas.extends(self, earlier: Formulas) -> Bool {
  @form_count == earlier.form_count
    and @parameter_count == earlier.parameter_count
    and @nodes.size >= earlier.nodes.size
    and every inputs: Inputs {
      every id in 0..earlier.nodes.size { identical(@value(id, inputs), earlier.value(id, inputs)) }
    }
}

// Sets `values[id]` to the value of each node.
pub fn Formulas.evaluate(self, inputs: Inputs, edit values: [F64]) {
  require inputs.amounts.size == @form_count, inputs.parameters.size == @parameter_count
  require values.size >= @nodes.size
  claim every id in 0..@nodes.size { identical(values[id], @value(id, inputs)) }

  for id, node in @nodes {
    values[id] = match node {
      :constant(bits) => F64.from_bits(bits)
      :input(:temperature) => inputs.temperature
      :input(:amount(form)) => inputs.amounts[form]
      :input(:parameter(at)) => inputs.parameters[at]
      :unary(operation, a) => operation.apply(values[a])
      :binary(operation, a, b) => operation.apply(values[a], values[b])
      :choice(condition, a, b) => choose(values[condition], values[a], values[b])
    }
  }
}

pub spec fn Formulas.mentions(self, id: Id, quantity: Quantity) -> Bool {
  decreases id

  node = @nodes.get(id) else return false
  match node {
    :constant(_) => false
    :input(input) => input == quantity
    :unary(_, a) => @mentions(a, quantity)
    :binary(_, a, b) => @mentions(a, quantity) or @mentions(b, quantity)
    :choice(condition, a, b) =>
      @mentions(condition, quantity) or @mentions(a, quantity) or @mentions(b, quantity)
  }
}

// Returns, for each node, whether the quantity appears anywhere in its formula.
pub fn Formulas.find_mentions(self, quantity: Quantity) -> List<Bool> {
  claim result.size == @nodes.size
  claim every id, is_found in result { is_found == @mentions(id, quantity) }

  var found = List<Bool>()
  for node in @nodes {
    found.push(match node {
      :constant(_) => false
      :input(input) => input == quantity
      :unary(_, a) => found[a]
      :binary(_, a, b) => found[a] or found[b]
      :choice(condition, a, b) => found[condition] or found[a] or found[b]
    })
  }

  found
}

// Returns them in order, so each comes after its operands. The roots are among them.
pub fn Formulas.nodes_used_by(self, roots: [Id]) -> List<Id> {
  var used = Set<Id>(), waiting = copy roots
  while waiting.pop() is some(id) {
    if used.has(id) { continue }

    used.add(id)
    match @nodes[id] {
      :constant(_) | :input(_) => {}
      :unary(_, a) => waiting.push(a)
      :binary(_, a, b) => waiting.extend([a, b])
      :choice(condition, a, b) => waiting.extend([condition, a, b])
    }
  }

  used.keys().sorted()
}

pub inline fn Unary.apply(self, a: F64) -> F64 {
  match self {
    :negate => -a
    :exp => a.exp()
    :ln => a.ln()
    :sqrt => a.sqrt()
    :tanh => a.tanh()
  }
}

// A NaN passes through `min`, `max`, comparisons and powers, so that an undefined part can't be
// mistaken for a value. Adding 0 turns -0 into 0, so that 1 / max(0, x) is never negative.
pub inline fn Binary.apply(self, a: F64, b: F64) -> F64 {
  match self {
    :add => a + b
    :subtract => a - b
    :multiply => a * b
    :divide => a / b
    _ if a.is_nan() or b.is_nan() => F64.nan()
    :power => if b == 2.0 { a * a } else { a.pow(b) }
    :min => if a < b { a } else { b }
    :max => (if a > b { a } else { b }) + 0.0
    :less => F64(Int(a < b))
    :at_most => F64(Int(a <= b))
    :equal => F64(Int(a == b))
  }
}

// The branch that isn't taken is ignored, even if it's a NaN.
inline fn choose(condition: F64, a: F64, b: F64) -> F64 {
  if condition == 1.0 { a } else if condition == 0.0 { b } else { F64.nan() }
}
