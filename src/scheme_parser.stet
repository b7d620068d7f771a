// Reads a scheme's text, which has four kinds of statement.
//
//     form melt runs out, alpha, pair holds 2
//     parameter A = 0.3, E = 900
//     let k = A * exp(-E / T)
//     pairing: 2 alpha -> pair at k * alpha^2

import scan { Scanner }
import ./balance { Form, Positive, Term, Transformation }
import ./formula_parser { Scope, digits, is_name_char, parse_name, parse_value, token_start }
import ./formulas { Formulas, Id }

// A scheme as it's written. Nothing has checked that it balances. `marked` has the position of
// each form that runs out.
pub data Draft {
  forms: List<Form>,
  marked: List<Size>,
  parameters: List<Parameter>,
  entries: List<Entry>,
  formulas: Formulas,
  names: Map<Text, Id>,
}

// A number that each call may set. This is its value where the call doesn't.
pub data Parameter { name: Text, value: F64 }

// A transformation, with its rate and the offset in the text where it starts.
pub data Entry { transformation: Transformation, rate: Id, offset: Size }

type Parser {
  scope: Scope,
  forms: List<Form> = [],
  form_positions: Map<Text, Size> = Map(),
  marked: List<Size> = [],
  parameters: List<Parameter> = [],
  entries: List<Entry> = [],
  transformation_names: Set<Text> = Set(),
}

pub fn parse_scheme(text: Str) -> Draft fails scan.ParseError {
  var input = scan.new(text, scan.Comments { line: "#" }), parser = Parser { scope: Scope.new() }
  while input.skip_to_token() is not none {
    if not starts_line(input) {
      fail input.error("expected an operator or the end of the line")
    }

    parser.parse_statement(edit input) catch TooDeep(_) {
      fail input.error("this formula nests more than {formula_parser.max_nesting} deep")
    }
  }

  if parser.forms.is_empty() { fail input.error("the scheme has no forms") }
  Draft {
    forms: parser.forms,
    marked: parser.marked,
    parameters: parser.parameters,
    entries: parser.entries,
    formulas: parser.scope.formulas,
    names: parser.scope.names,
  }
}

// A statement may run over several lines, but has to start on a new one. Otherwise a missing `*`
// would be reported as a bad statement.
fn starts_line(input: Scanner) -> Bool {
  before = input.text.bytes[..input.offset()]
  before[(before.find_last('\n') else 0)..].trim().is_empty()
}

fn Parser.parse_statement(edit self, edit input: Scanner) {
  start = input.offset()
  word = parse_name(edit input, "`form`, `parameter`, `let` or a transformation's name")
  if input.eat_token(":") {
    @parse_transformation(edit input, word, start)
  } else if word == "form" {
    @parse_form(edit input)
    while input.eat_token(",") { @parse_form(edit input) }
  } else if word == "parameter" {
    @parse_parameter(edit input)
    while input.eat_token(",") { @parse_parameter(edit input) }
  } else if word == "let" {
    name = @parse_new_name(edit input)
    input.expect_token("=")
    formula = @scope.parse_formula(edit input)
    @scope.names[name] = formula
  } else {
    fail input.error_at(
      start,
      "expected `form`, `parameter`, `let` or a transformation's name and a colon",
    )
  }
}

fn Parser.parse_new_name(self, edit input: Scanner) -> Text {
  start = token_start(edit input)
  name = parse_name(edit input, "a name")
  if name == "T" { fail input.error_at(start, "T is the temperature") }
  if @scope.names.has(name) { fail input.error_at(start, "{name} is already defined") }
  name
}

fn Parser.parse_form(edit self, edit input: Scanner) {
  name = @parse_new_name(edit input)
  fat = if eat_word(edit input, "holds") { parse_positive(edit input) } else { 1 }
  if eat_mark(edit input) { @marked.push(@forms.size) }

  @scope.names[name] = @scope.formulas.add_form()
  @form_positions[name] = @forms.size
  @forms.push(Form { name, fat })
}

fn eat_mark(edit input: Scanner) -> Bool {
  start = token_start(edit input)
  if not eat_word(edit input, "runs") { return false }
  if not eat_word(edit input, "out") { fail input.error_at(start, "expected `runs out`") }

  true
}

fn Parser.parse_parameter(edit self, edit input: Scanner) {
  name = @parse_new_name(edit input)
  input.expect_token("=")
  value = parse_value(edit input)
  @scope.names[name] = @scope.formulas.add_parameter()
  @parameters.push(Parameter { name, value })
}

fn Parser.parse_transformation(edit self, edit input: Scanner, name: Str, start: Size) {
  if @transformation_names.has(name) {
    fail input.error_at(start, "there's already a transformation called {name}")
  }

  consumed = @parse_side(edit input)
  input.expect_token("->")
  produced = @parse_side(edit input)
  if not eat_word(edit input, "at") { fail input.error("expected `at` and a rate") }

  rate = @scope.parse_formula(edit input)
  @transformation_names.add(name)
  @entries.push(Entry {
    transformation: Transformation { name, consumed, produced },
    rate,
    offset: start,
  })
}

fn Parser.parse_side(self, edit input: Scanner) -> List<Term> {
  var terms: List<Term> = [@parse_term(edit input)]
  while input.eat_token("+") { terms.push(@parse_term(edit input)) }
  terms
}

fn Parser.parse_term(self, edit input: Scanner) -> Term {
  count = if input.skip_to_token() is some('0'..='9' | '.') {
    parse_positive(edit input)
  } else {
    1
  }

  start = token_start(edit input)
  name = parse_name(edit input, "a form")
  form =
    @form_positions.get(name) else fail input.error_at(start, "{name} isn't a form declared above")
  Term { form, count }
}

fn parse_positive(edit input: Scanner) -> Positive {
  start = token_start(edit input)
  number = input.eat_while(digits).to_int()
  if number is some(n) and n >= 1 and input.peek_byte() is not some('.' | '/') { return n }

  fail input.error_at(start, "expected a whole number from 1 to {Int.max_value()}")
}

// Consumes `word` if it comes next, unless it's just the start of a longer name, or is the name of
// the next transformation.
fn eat_word(edit input: Scanner, word: Str) -> Bool {
  _ = input.skip_to_token()
  var ahead = input
  if ahead.eat_chars_while(is_name_char) != word or ahead.eat_token(":") { return false }

  input = ahead
  true
}
