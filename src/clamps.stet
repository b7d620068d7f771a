// Finds where `min`, `max` and `if` hold a formula constant. A root of it is flat there, and so is
// a negative base to its power, though the usual rules give 0 / 0 or 0 times a NaN. A slope of 0
// wouldn't be enough to go by: x^2 has one at 0, and its cube root's slope is infinite.

import ./algebra { is_infinite, is_less, is_masked, is_zero, masked, one_of }
import ./dependence { absorbed_by, find_fixed }
import ./formulas { Binary, Formulas, Id, Node, Quantity }

// The mask is a formula that's 0 wherever a node is held constant and 1 elsewhere, or none if it's
// always 0. The level is the constant, if there's just one.
pub type Hold { mask: Id?, level: F64? }

// What a node's hold is worked out from. A switch compares numbers that a double can't hold.
pub trait Operands {
  is_by_parameter(self) -> Bool
  hold(self, id: Id) -> Hold?
  is_fixed(self, id: Id) -> Bool  // Whether it counts as a constant, though its value isn't known.
  is_below(self, edit formulas: Formulas, a: Id, b: Id) -> Id
  is_nothing(self, edit formulas: Formulas, id: Id) -> Id?  // This is none if it's never 0.
  is_at_pole(self, edit formulas: Formulas, id: Id) -> Id?  // This is none if that can't matter.
}

// The holds that a slope may need, as doubles have them. No other is worked out, since the solver
// pays for every formula that's added.
pub type Clamps {
  holds: Map<Id, Hold>,
  fixed: List<Bool>,
  quantity: Quantity,
  pub readonly poles: Frozen<Set<Id>>,
}

pub Clamps is Operands {
  fn is_by_parameter(self) -> Bool { @quantity is :parameter(_) }
  fn hold(self, id: Id) -> Hold? { @holds.get(id) }
  fn is_fixed(self, id: Id) -> Bool { @fixed[id] }
  fn is_below(self, edit formulas: Formulas, a: Id, b: Id) -> Id { is_less(edit formulas, a, b) }
  fn is_nothing(self, edit formulas: Formulas, id: Id) -> Id? { is_zero(edit formulas, id) }

  fn is_at_pole(self, edit formulas: Formulas, id: Id) -> Id? {
    if @poles.has(id) { is_infinite(edit formulas, id) } else { none }
  }
}

// Works out the holds for slopes by this quantity, given the rates' clamped poles. Their masks are
// added to `formulas`, which began as a copy of `rates`.
pub fn Clamps.find(
  edit formulas: Formulas,
  rates: Formulas,
  poles: Frozen<Set<Id>>,
  quantity: Quantity,
) -> Clamps {
  claim formulas.extends(old formulas)

  var clamps = Clamps { holds: Map(), fixed: find_fixed(rates, quantity), quantity, poles }
  var operands = List<Id>()
  for id, node in rates.nodes {
    if clamps.fixed[id] { continue }
    if radicand(rates, node) is some(a) { operands.push(a) }
    if varying_exponent(rates, node) is some(b) { operands.push(b) }
    operands.extend(absorbed_by(node).filter(a => poles.has(a)))
  }

  for id in formulas.nodes_used_by(operands) {
    if clamps.hold_for(edit formulas, id) is some(hold) { clamps.holds[id] = hold }
  }

  clamps
}

// The operand of a root. A power whose exponent varies may be one, so it counts, and so does the
// logarithm in exp(ln(x) / 3).
pub fn radicand(formulas: Formulas, node: Node) -> Id? {
  match node {
    :unary(:sqrt | :ln, a) => a
    :binary(:power, a, b) if formulas.constant_at(b) is not some(power) or 0.0 < power < 1.0 => a
    else => none
  }
}

// An exponent that isn't constant, of a base that may be negative.
pub fn varying_exponent(formulas: Formulas, node: Node) -> Id? {
  :binary(:power, a, b) = node else return none
  is_positive = formulas.constant_at(a) is some(base) and base > 0.0
  if is_positive or formulas.constant_at(b) is not none { none } else { b }
}

// Returns a comparison that's true where `min` or `max` picks a over b, and it isn't a tie.
fn Operands.beats(self, edit formulas: Formulas, operation: Binary, a: Id, b: Id) -> Id {
  if operation is :min { @is_below(edit formulas, a, b) } else { @is_below(edit formulas, b, a) }
}

// Which argument of `min` or `max` wins. It's the challenger where the comparison `challenger_wins`
// is true, and otherwise the defender, which therefore wins a tie.
pub data Contest { challenger: Id, defender: Id, challenger_wins: Id }

// A tie goes to the second argument, unless the first is flat. So max(x, 0) and max(0, x) both have
// a slope of 0 at x = 0. Each caller says what counts as flat for its purpose.
pub fn Operands.contest(
  self,
  edit formulas: Formulas,
  operation: Binary,
  a: Id,
  b: Id,
  is_first_flat: Bool,
) -> Contest {
  (challenger, defender) = if is_first_flat { (b, a) } else { (a, b) }
  challenger_wins = @beats(edit formulas, operation, challenger, defender)
  Contest { challenger, defender, challenger_wins }
}

// Whether a slope is plainly 0 already, wherever the node is held.
pub fn Operands.is_flat(self, formulas: Formulas, id: Id, slope: Id?) -> Bool {
  @hold(id) is not some(hold) or is_masked(formulas, slope, hold.mask)
}

// Returns a formula that's 0 while this holds, and is otherwise the one that's given.
pub fn Hold.applied_to(self, edit formulas: Formulas, formula: Id?) -> Id? {
  masked(edit formulas, formula, @mask)
}

// Returns a comparison that's true while this holds.
pub fn Hold.condition(self, edit formulas: Formulas) -> Id { is_zero(edit formulas, @mask) }

// Where a node is held at 0.
pub fn Operands.hold_at_zero(self, edit formulas: Formulas, id: Id) -> Hold? {
  hold = try @hold(id)
  if hold.level is some(level) {
    return if level == 0.0 { hold } else { none }
  }

  chosen(edit formulas, try @is_nothing(edit formulas, id), Hold { ..hold, level: 0.0 }, none)
}

// Where a node is held because one of these operands is held at infinity.
pub fn Operands.hold_by_infinity(self, edit formulas: Formulas, id: Id, operands: [Id]) -> Hold? {
  var found: Hold? = none
  for a in operands {
    if @hold(a) is some(hold) and @is_at_pole(edit formulas, a) is some(condition) {
      found = any_of(
        edit formulas,
        found,
        chosen(edit formulas, condition, Hold { ..hold, level: none }, none),
      )
    }
  }

  if found is none or formulas.nodes[id] is not :binary(:power, _, _) { return found }

  // Such a power is 1 only as it jumps between 0 and infinity.
  chosen(edit formulas, formulas.add(:binary(:equal, id, formulas.number(1.0))), none, found)
}

// Where a node is infinite because it divides by something that's held at 0.
fn Operands.hold_at_pole(self, edit formulas: Formulas, id: Id) -> Hold? {
  if formulas.nodes[id] is :binary(:divide, _, a) | :binary(:power, a, _)
      and @is_at_pole(edit formulas, id) is some(condition) {
    hold = try @hold_at_zero(edit formulas, a)
    return chosen(edit formulas, condition, Hold { ..hold, level: none }, none)
  }

  none
}

// Works out a node's hold from its operands'. It's none if the node is never held.
pub fn Operands.hold_for(self, edit formulas: Formulas, id: Id) -> Hold? {
  if @is_fixed(id) { return Hold { mask: none, level: none } }

  match formulas.nodes[id] {
    :constant(bits) => Hold { mask: none, level: F64.from_bits(bits) }
    :input(_) | :binary(:less | :at_most | :equal, _, _) => none
    :unary(operation, a) => {
      hold = try @hold(a)
      level = hold.level else return hold
      Hold { ..hold, level: try in_range(operation.apply(level), [level], operation is :ln) }
    }
    :binary(:min, a, b) => @extreme(edit formulas, :min, a, b)
    :binary(:max, a, b) => @extreme(edit formulas, :max, a, b)
    :binary(operation, a, b) => {
      by_pole = any_of(
        edit formulas,
        @hold_at_pole(edit formulas, id),
        @hold_by_infinity(edit formulas, id, [a, b]),
      )
      hold = any_of(edit formulas, @arithmetic(edit formulas, operation, a, b), by_pole)
      if operation is not :subtract or not @is_by_parameter() { return hold }

      any_of(edit formulas, hold, @excess(edit formulas, a, b) else @excess(edit formulas, b, a))
    }
    :choice(condition, a, b) => chosen(edit formulas, condition, @hold(a), @hold(b))
  }
}

// It's held if the argument that wins is. A tie goes to the second, as its slope does, unless they
// have no quantity in common. Then it's flat, so it's held if either is.
fn Operands.extreme(self, edit formulas: Formulas, operation: Binary, a: Id, b: Id) -> Hold? {
  if @hold(a) is none and @hold(b) is none { return none }

  is_tie_flat = @hold(a) is not none and not is_always(@hold(b)) and @are_unrelated(formulas, a, b)
  is_first_flat = is_tie_flat and (is_always(@hold(a)) or @hold(b) is none)
  Contest { challenger, defender, challenger_wins } =
    @contest(edit formulas, operation, a, b, is_first_flat)
  winner = chosen(edit formulas, challenger_wins, @hold(challenger), @hold(defender))
  if is_first_flat or not is_tie_flat { return winner }

  // Each is held only in places, so the first's hold counts at a tie as well as the second's.
  unbeaten = chosen(edit formulas, @beats(edit formulas, operation, b, a), none, @hold(a))
  any_of(edit formulas, winner, unbeaten)
}

// max(T, Tm) - Tm is held at 0 wherever Tm wins, though both its terms move with Tm. At a tie only
// the second does, since a tie is judged alone. So here the limit has to win outright.
fn Operands.excess(self, edit formulas: Formulas, clamp: Id, limit: Id) -> Hold? {
  :binary(operation, a, b) = formulas.nodes[clamp] else return none
  if operation is not :min | :max or limit != a and limit != b { return none }

  other = if limit == a { b } else { a }
  limit_wins = @beats(edit formulas, operation, limit, other)
  chosen(edit formulas, limit_wins, Hold { mask: none, level: 0.0 }, none)
}

fn is_always(hold: Hold?) -> Bool { hold is some(Hold { mask: none, .. }) }

fn Operands.are_unrelated(self, formulas: Formulas, a: Id, b: Id) -> Bool {
  inputs = Set.of(
    formulas.nodes_used_by([a]).filter(id => formulas.nodes[id] is :input(_) and not @is_fixed(id))
  )
  inputs.is_empty() or not formulas.nodes_used_by([b]).any(id => inputs.has(id))
}

// It's held where both operands are, and where one that's held at 0 makes it 0 or 1.
fn Operands.arithmetic(self, edit formulas: Formulas, operation: Binary, a: Id, b: Id) -> Hold? {
  has_number = [a, b].any(id => formulas.constant_at(id) is some(number) and number != 0.0)
  if has_number or operation is :add | :subtract {
    return both(edit formulas, operation, @hold(a), @hold(b))
  }

  factors: List<Id> = if operation is :multiply { [a, b] } else { [a] }
  var at_zero: Hold? = none
  for id in factors {
    at_zero = any_of(edit formulas, at_zero, @hold_at_zero(edit formulas, id))
  }

  if operation is :power {
    if at_zero is not none {
      at_zero = chosen(edit formulas, is_less(edit formulas, none, b), at_zero, none)
    }

    if @is_fixed(b) and @hold_at_zero(edit formulas, b) is some(hold) {
      at_zero = any_of(edit formulas, at_zero, Hold { ..hold, level: 1.0 })
    }
  } else if factors.any(id => @hold(id)?.level == 0.0) {
    return at_zero  // This covers wherever both are held.
  }

  any_of(edit formulas, at_zero, both(edit formulas, operation, @hold(a), @hold(b)))
}

fn both(edit formulas: Formulas, operation: Binary, a: Hold?, b: Hold?) -> Hold? {
  (left, right) = (try a, try b)
  mask: Id? = match (left.mask, right.mask) {
    (some(first), some(second)) if first != second => formulas.add(:binary(:max, first, second))
    else => left.mask else right.mask
  }

  (some(x), some(y)) = (left.level, right.level) else return Hold { mask, level: none }
  Hold { mask, level: try in_range(operation.apply(x, y), [x, y], operation is :add | :subtract) }
}

fn any_of(edit formulas: Formulas, a: Hold?, b: Hold?) -> Hold? {
  (left, right) = (a else return b, b else return a)
  mask: Id? = match (left.mask, right.mask) {
    (some(first), some(second)) if first != second => formulas.add(:binary(:min, first, second))
    (some(same), some(_)) => same
    else => none
  }

  Hold { mask, level: common_level(a, b) }
}

fn chosen(edit formulas: Formulas, condition: Id, a: Hold?, b: Hold?) -> Hold? {
  if a is none and b is none { return none }

  free = Hold { mask: formulas.number(1.0), level: none }
  mask = one_of(edit formulas, condition, (a else free).mask, (b else free).mask)
  Hold { mask, level: common_level(a, b) }
}

fn common_level(a: Hold?, b: Hold?) -> F64? {
  (left, right) = (a else return b?.level, b else return a?.level)
  if left.level == right.level { left.level } else { none }
}

// Returns none for a level that has left a double's range, or the domain of its operation. A node
// doesn't count as held there, since such a 0 isn't really 0.
fn in_range(level: F64, operands: [F64], can_cancel: Bool) -> F64? {
  is_exact = can_cancel and level == 0.0 or not operands.all(has_size)
  if has_size(level) or is_exact { level } else { none }
}

fn has_size(number: F64) -> Bool { number.is_finite() and number != 0.0 }
