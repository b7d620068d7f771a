test "forms, definitions and transformations are read in order" {
  draft = parse_scheme("""
    # Two forms pair up.
    form α, β',
      pair holds 2  # A statement may go on.
    let k = 2 *
      3
    pairing: α + 3β' -> 2 pair at k
    """)

  expect draft.forms
    == [Form { name: "α", fat: 1 }, Form { name: "β'", fat: 1 }, Form { name: "pair", fat: 2 }]

  [entry] = draft.entries else panic("there's one transformation")
  expect entry.transformation.name == "pairing"
  expect entry.transformation.consumed == [Term { form: 0, count: 1 }, Term { form: 1, count: 3 }]
  expect entry.transformation.produced == [Term { form: 2, count: 2 }]
  expect draft.formulas.constant_at(entry.rate) == 6.0
}

test "lines may end with CR LF" {
  expect parse_scheme(
    "form a, b\r\n\r\nup: a -> b at 1 # fast\r\ndown: b -> a at 2\r\n"
  ).entries.size == 2
}

test "a name may start with a keyword" {
  expect parse_scheme("form a, atom\nholds_on: a -> atom at 1\nformed: atom -> a at 1").entries.size
    == 2
}

test "a transformation called holds may follow the forms" {
  expect parse_scheme("form a, b\nholds: a -> b at 1").entries.size == 1
}

test "any word of the notation may be a name, whatever comes before it" {
  word = each("form", "holds", "runs", "out", "parameter", "let", "at", "if", "exp", "max", "e")
  before = each(
    "form b",
    "form b holds 2",
    "form b runs out",
    "parameter k = 2",
    "let k = 2",
    "let k = {word}",
    "t: a -> a at 1",
  )
  draft = parse_scheme("form a, {word}\n{before}\n{word} : {word} -> {word} at {word}")
  expect draft.forms[1] == Form { name: word, fat: 1 }
  expect draft.entries.last()?.transformation.name == word
}

fn mistake_in(text: Str) -> Text {
  _ = parse_scheme(text) catch e { return "{e.line}:{e.column} {e.message}" }
  "none"
}

test "a mistake is explained, with its line and column" {
  not_whole = "expected a whole number from 1 to 9223372036854775807"
  (line, expected): (Str, Text) = each(
    ("t: 1.5 a -> b at 1", "3:4 {not_whole}"),
    ("t: 1/2 a -> b at 1", "3:4 {not_whole}"),
    ("t: 0 a -> b at 1", "3:4 {not_whole}"),
    ("t: a -> 9223372036854775808 b at 1", "3:9 {not_whole}"),
    ("form c holds -1", "3:14 {not_whole}"),
    ("t: a -> k at 1", "3:9 k isn't a form declared above"),
    ("t: -> b at 1", "3:4 expected a form"),
    ("t: a -> b", "3:10 expected `at` and a rate"),
    ("t: a -> b at k a", "3:16 expected an operator or the end of the line"),
    (
      "a -> b at 1",
      "3:1 expected `form`, `parameter`, `let` or a transformation's name and a colon",
    ),
    ("t: a -> b at 1\nt: b -> a at 1", "4:1 there's already a transformation called t"),
    ("form k", "3:6 k is already defined"),
    ("let a = 1", "3:5 a is already defined"),
    ("let T = 300", "3:5 T is the temperature"),
    ("let c = c + 1", "3:9 c isn't defined above"),
    ("let c = {"(".repeat(300)}", "3:209 this formula nests more than 200 deep"),
  )

  expect mistake_in("form a, b\nlet k = 2\n{line}") == expected
}

expect mistake_in("# Nothing yet.\n") == "2:1 the scheme has no forms"

test "parameters are read in order, and their values are worked out" {
  draft = parse_scheme("""
    parameter k = -1,
      n' = 2/3
    form a
    parameter parameter = if(1 < 2, sqrt(9), 1 / 0), exp = min(1 / 0, exp(0))
    """)

  expect draft.parameters.map(parameter => (parameter.name, parameter.value))
    == [("k", -1.0), ("n'", 2.0 / 3.0), ("parameter", 3.0), ("exp", 1.0)]
}

test "a mistake in a parameter is explained, with its line and column" {
  (line, expected) = each(
    ("parameter k", "2:12 expected `=`"),
    ("parameter k = 1,", "2:17 expected a name"),
    ("parameter T = 1", "2:11 T is the temperature"),
    ("parameter melt = 1", "2:11 melt is already defined"),
    ("parameter k = 1, k = 2", "2:18 k is already defined"),
    ("parameter k = 1\nlet k = 2", "3:5 k is already defined"),
    ("parameter k = T", "2:15 a parameter's value can't use T"),
    ("parameter k = 1, j = 2 * k", "2:26 a parameter's value can't use k"),
    ("let two = 2\nparameter k = two", "3:15 a parameter's value can't use two"),
    ("parameter k = 1 / 0", "2:15 this value isn't finite"),
    ("parameter k = sqrt(-1)", "2:15 this value isn't finite"),
    ("let j = k\nparameter k = 1", "2:9 k isn't defined above"),
    ("parameter k = 1\nfreeze: k melt -> alpha at 1", "3:9 k isn't a form declared above"),
  )

  expect mistake_in("form melt, alpha\n{line}") == expected
}

expect mistake_in("parameter k = 1\nform a holds k").starts_with("2:14 expected a whole number")

test "a form may be marked as one that runs out" {
  (text, marked): (Str, List<Size>) = each(
    ("form melt, alpha", []),
    ("form melt runs out, alpha, pair holds 2 runs out", [0, 2]),
    ("form melt\nform alpha runs  # A statement may go on.\n  out", [1]),
    ("form runs runs out, out runs out", [0, 1]),
  )

  expect parse_scheme(text).marked == marked
}

test "the mark is both words, once, and last" {
  (line, expected) = each(
    ("form melt runs", "1:11 expected `runs out`"),
    ("form melt runs outside", "1:11 expected `runs out`"),
    ("form melt out", "1:11 expected an operator or the end of the line"),
    ("form melt runs out runs out", "1:20 expected an operator or the end of the line"),
    ("form pair runs out holds 2", "1:20 expected an operator or the end of the line"),
    ("parameter k = 1 runs out", "1:17 expected an operator or the end of the line"),
  )

  expect mistake_in(line + each("", "\n", ", alpha", "\n\nout: melt -> melt at 1")) == expected
}

test "something that's called runs or out marks nothing" {
  draft = parse_scheme(
    each("form melt, alpha\nruns: melt -> alpha at 1", "form runs, out\nout: runs -> out at runs")
  )

  expect draft.marked.is_empty() and draft.entries.size == 1
}
