import ./formula_parser { Scope }
import ./helpers { add_slope, parse_all, scope_of_x_and_y }
import ./model { Tree }

fn text_of(scope: Scope, id: Id) -> Text {
  formula_text(scope.formulas, id, Names.new(["x", "y"], [], scope.names))
}

// Reads a formula's text, with its `let` lines. Equal formulas in one scope have the same id.
fn read_back(edit scope: Scope, text: Str) -> Id {
  (definitions, last) = text.cut_last('\n')
  formula = last else return parse_all(edit scope, text)
  for line in definitions.lines() {
    (name, value) = line.trim_prefix("let ").cut_text(" = ")
    scope.names[name] = parse_all(edit scope, value else panic("a definition has an ="))
  }

  parse_all(edit scope, formula)
}

test "only the brackets that matter are written" {
  text = each(
    "x - (y - T) - 1",
    "(x + y) * T / (x * y)",
    "-x^2 + (-x)^2 + (-2)^x",
    "-(x * y) * -T",
    "(x^y)^T + x^(y^T)",
    "if(x <= y, min(x, 1e-7), exp(-0 * y)) * if(x == 1, 1.5e+300, 0.1)",
  )

  var scope = scope_of_x_and_y()
  id = parse_all(edit scope, "(({text}))")
  expect text_of(scope, id) == text
}

test "a formula and its derivative read back as themselves" (tree: Tree) {
  var scope = scope_of_x_and_y()
  formula = parse_all(edit scope, tree.source())
  slope = add_slope(edit scope.formulas, formula, :amount(0))
  for id in [formula, slope else formula] { expect read_back(edit scope, text_of(scope, id)) == id }
}

test "a formula that doubles at each of 100 levels has a short text" {
  var scope = scope_of_x_and_y()
  scope.names["part1"] = scope.formulas.number(1.0)
  scope.names["z"] = scope.names["x"]
  for _ in 0..100 {
    scope.names["z"] = parse_all(edit scope, "if(z < z + y, z, -z)")
  }

  // A long part's name mustn't be one of the scheme's.
  id = scope.names["z"]
  text = text_of(scope, id)
  expect text.size < 100_000 and text.starts_with("let part_1 = ")
  expect read_back(edit scope, text) == id
}
