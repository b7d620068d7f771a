const pairing = """
  form melt, alpha, pair holds 2, seed
  let cold = 20 - T
  freeze: melt + seed -> alpha + seed at 0.5 * cold * melt * seed
  pairing: 2 alpha -> pair at alpha^2
  """

test "a scheme has its forms, transformations and totals" {
  scheme = Scheme.compile(pairing)
  expect scheme.forms().map(form => form.name) == ["melt", "alpha", "pair", "seed"]
  expect scheme.transformations().map(change => change.name) == ["freeze", "pairing"]
  expect scheme.totals().map(total => total.weights) == [[1, 1, 2, 0], [0, 0, 0, 1]]
}

test "a transformation that creates or destroys fat is refused" {
  expect Scheme.compile(pairing + "\n  split: pair -> 3 alpha at 1") fails Refusal {
    reason: :creates_fat,
    line: 5,
    column: 3,
    message: "split creates fat: it consumes 2 and produces 3",
  }

  // It's refused even if it never runs, or if another puts the fat back.
  expect Scheme.compile(
    pairing + "\nlose: pair -> melt at 0\nregain: melt -> pair at 0"
  ) fails Refusal { reason: :destroys_fat, line: 5, .. }
}

test "text that isn't a scheme is refused" {
  expect Scheme.compile("form a\nt: a -> b at 1") fails Refusal {
    reason: :malformed,
    line: 2,
    column: 9,
    ..,
  }

  expect Scheme.compile([0x66, 0xff]) fails Refusal { reason: :malformed, .. }
  expect Scheme.compile("") fails Refusal { reason: :malformed, .. }
}

expect Scheme.compile("\u{feff}form a").forms().size == 1

test "a total that C couldn't hold is refused, and not rounded" {
  n = 1 << 40
  text = """
    form a, b, c, d
    first: {n} a -> {n - 1} b + c at 1
    second: {n} c -> {n - 1} b + d at 1
    """

  expect Scheme.compile(text) fails Refusal { reason: :total_too_large, .. }
}
