// Reads a formula, such as `k * exp(-E / T) * melt`, by recursive descent.

import scan { Scanner }
import unicode
import ./formulas { Binary, Formulas, Id, Inputs, Unary }

// How deep brackets, signs and powers may nest. The limit protects the C caller's stack.
pub const max_nesting = 200

pub const digits = ascii_set("0123456789")

// The formulas that have been read so far, and the names that a new one may use.
pub data Scope { formulas: Formulas, names: Map<Text, Id> }

// Returns a scope that has only the temperature, T.
pub fn Scope.new() -> Scope {
  var formulas = Formulas.new()
  temperature = formulas.add(:input(:temperature))
  Scope { formulas, names: Map.of_pairs([("T", temperature)]) }
}

// Skips to the next token, and returns where it starts.
pub fn token_start(edit input: Scanner) -> Size {
  _ = input.skip_to_token()
  input.offset()
}

// Primes and Greek letters are allowed, since crystal forms have names such as β'.
pub fn is_name_char(c: Char) -> Bool {
  unicode.is_letter(c) or c.is_digit() or c is '_' | '\'' | '′'
}

pub fn parse_name(edit input: Scanner, wanted: Str) -> Text {
  _ = input.skip_to_token()
  if not (input.peek() is some(c) and (unicode.is_letter(c) or c == '_')) {
    fail input.error("expected {wanted}")
  }

  input.eat_chars_while(is_name_char)
}

// Reads a formula that has no names but functions, and returns its value.
pub fn parse_value(edit input: Scanner) -> F64 {
  start = token_start(edit input)
  var scope = Scope { formulas: Formulas.new(), names: Map() }
  id = scope.parse_formula(edit input)
  var values = List.filled(scope.formulas.nodes.size, 0.0)
  scope.formulas.evaluate(Inputs { temperature: 0.0, amounts: [], parameters: [] }, edit values)
  if not values[id].is_finite() { fail input.error_at(start, "this value isn't finite") }
  values[id]
}

pub fn Scope.parse_formula(edit self, edit input: Scanner) -> Id {
  var sum = @parse_product(edit input)
  while eat_operator(edit input, [("+", :add), ("-", :subtract)]) is some(operation) {
    term = @parse_product(edit input)
    sum = @formulas.add(:binary(operation, sum, term))
  }

  sum
}

fn Scope.parse_product(edit self, edit input: Scanner) -> Id {
  var product = @parse_factor(edit input)
  while eat_operator(edit input, [("*", :multiply), ("/", :divide)]) is some(operation) {
    factor = @parse_factor(edit input)
    product = @formulas.add(:binary(operation, product, factor))
  }

  product
}

fn eat_operator(edit input: Scanner, operators: [(Str, Binary)]) -> Binary? {
  for (symbol, operation) in operators {
    if input.eat_token(symbol) { return operation }
  }

  none
}

// As on paper, -x^2 is -(x^2), and a^b^c is a^(b^c).
fn Scope.parse_factor(edit self, edit input: Scanner) -> Id {
  max_depth max_nesting

  if input.eat_token("-") {
    operand = @parse_factor(edit input)
    return @formulas.add(:unary(:negate, operand))
  }

  base = @parse_atom(edit input)
  if not input.eat_token("^") { return base }

  exponent = @parse_factor(edit input)
  @formulas.add(:binary(:power, base, exponent))
}

fn Scope.parse_atom(edit self, edit input: Scanner) -> Id {
  if input.eat_token("(") { return @parse_formula_before(edit input, ")") }
  if input.peek_byte() is some('0'..='9' | '.') {
    return @formulas.number(parse_number(edit input))
  }

  start = input.offset()
  name = parse_name(edit input, "a number, a name or a bracket")
  if input.eat_token("(") { return @parse_call(edit input, name, start) }

  if @names.is_empty() {
    fail input.error_at(start, "a parameter's value can't use {name}")
  }

  @names.get(name) else fail input.error_at(start, "{name} isn't defined above")
}

fn Scope.parse_formula_before(edit self, edit input: Scanner, closer: Str) -> Id {
  formula = @parse_formula(edit input)
  input.expect_token(closer)
  formula
}

fn Scope.parse_call(edit self, edit input: Scanner, name: Str, start: Size) -> Id {
  if Unary.from_name(name) is some(operation) and operation is not :negate {
    argument = @parse_formula_before(edit input, ")")
    return @formulas.add(:unary(operation, argument))
  }

  if Binary.from_name(name) is some(operation) and operation is :min | :max {
    a = @parse_formula_before(edit input, ",")
    b = @parse_formula_before(edit input, ")")
    return @formulas.add(:binary(operation, a, b))
  }

  if name != "if" {
    fail input.error_at(start, "{name} isn't a function: use exp, ln, sqrt, tanh, min, max or if")
  }

  condition = @parse_comparison(edit input)
  input.expect_token(",")
  a = @parse_formula_before(edit input, ",")
  b = @parse_formula_before(edit input, ")")
  @formulas.add(:choice(condition, a, b))
}

fn Scope.parse_comparison(edit self, edit input: Scanner) -> Id {
  left = @parse_formula(edit input)
  is_reversed = input.skip_to_token() is some('>')
  operation = eat_operator(edit input, [
    ("<=", :at_most),
    (">=", :at_most),
    ("<", :less),
    (">", :less),
    ("==", :equal),
  ]) else fail input.error("expected <, <=, >, >= or ==")

  right = @parse_formula(edit input)
  (a, b) = if is_reversed { (right, left) } else { (left, right) }
  @formulas.add(:binary(operation, a, b))
}

fn parse_number(edit input: Scanner) -> F64 {
  start = input.offset()
  input.skip_while(digits)
  if input.eat(".") { input.skip_while(digits) }

  is_zero = input.text_since(start).bytes.all(c => c is '0' | '.')
  if input.eat("e") or input.eat("E") {
    _ = input.eat("+") or input.eat("-")
    input.skip_while(digits)
  }

  text = input.text_since(start)
  if text.to_float() is some(number) and (number != 0.0 or is_zero) { return number }

  fail input.error_at(start, "{text} isn't a number that a double can hold")
}
