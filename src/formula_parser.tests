import ./helpers { parse_all, scope_of_x_and_y, value_at }

// The value where x is 2, y is 3 and T is 10.
fn value_of(text: Str) -> F64 {
  var scope = scope_of_x_and_y()
  id = parse_all(edit scope, text)
  value_at(scope.formulas, id, 2.0, 3.0, 10.0)
}

test "operators bind as they do on paper" {
  expect value_of("T + x * y") == 16.0 and value_of("(T + x) * y") == 36.0
  expect value_of("T - x - y") == 5.0 and value_of("T / x / x") == 2.5
  expect value_of("-x^2") == -4.0 and value_of("-2^2") == -4.0 and value_of("T - -x") == 12.0
  expect value_of("x^y^x") == 512.0 and value_of("x^-x * y") == 0.75
}

test "numbers may have a point and an exponent" {
  expect value_of("1.5e3") == 1500.0 and value_of("25E-2") == 0.25 and value_of(" .5 + 2.") == 2.5
}

test "a number that's too small for a double isn't read as 0" {
  expect value_of("1e-330 * exp(70 * T)") fails scan.ParseError { column: 1, .. }
}

type Exponent = Int where -400 <= it <= 400

test "a number of any size is read as itself or refused" (drawn: Exponent) {
  for exponent in [drawn, -400, -325, -323, 307, 309] {
    expect value_of("0.0e{exponent}") == 0.0
    for text in ["3e{exponent}", "0.03E{exponent + 2}", ".{"0".repeat(400)}3e{exponent + 401}"] {
      if -324 <= exponent <= 307 {
        expect (value_of(text).log10() - F64(exponent)).is_near(0.5, 0.2)
      } else {
        expect value_of(text) fails scan.ParseError { column: 1, .. }
      }
    }
  }
}

test "each function is the one that it names" {
  expect value_of("exp(x)").is_near(7.38905609893065, 1e-14)
  expect value_of("ln(T)").is_near(2.302585092994046, 1e-14)
  expect value_of("tanh(x)").is_near(0.9640275800758169, 1e-14)
  expect value_of("sqrt(T - 1)") == 3.0
  expect value_of("min(x, y)") == 2.0 and value_of("max(x, y)") == 3.0
}

test "each comparison holds when it should" {
  (symbol, expected) = each(("<", 100.0), ("<=", 110.0), ("==", 10.0), (">=", 11.0), (">", 1.0))
  text = "if(x {symbol} 3, 100, 0) + if(x {symbol} 2, 10, 0) + if(x {symbol} 1, 1, 0)"
  expect value_of(text) == expected
}

test "a mistake is reported where it is" {
  expect value_of("x + z") fails scan.ParseError { column: 5, message: "z isn't defined above", .. }
  expect value_of("x * log(y)") fails scan.ParseError { column: 5, .. }
  expect value_of(each("negate(x)", "add(x, y)", "1e999", "2e", ".", "")) fails scan.ParseError {
    column: 1,
    ..,
  }

  expect value_of("(x + y") fails scan.ParseError { column: 7, .. }
  expect value_of("if(x, 1, 2)") fails scan.ParseError { column: 5, .. }
  expect value_of("min(x)") fails scan.ParseError { column: 6, .. }
}

test "nesting is limited, and length isn't" {
  expect value_of("(".repeat(max_nesting - 1) + "x" + ")".repeat(max_nesting - 1)) == 2.0
  expect value_of(each("(", "-", "x^", "exp(").repeat(max_nesting) + "x") fails TooDeep {}
  expect value_of("x" + " + x".repeat(20_000)) == 40_002.0
}
