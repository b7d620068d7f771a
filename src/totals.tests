import random

// Builds a transformation from each form's change, which is negative for one that's consumed.
fn changing(changes: [Int]) -> Transformation {
  var transformation = Transformation { name: "change", consumed: [], produced: [] }
  for form, change in changes {
    if change < 0 { transformation.consumed.push(Term { form, count: -change }) }
    if change > 0 { transformation.produced.push(Term { form, count: change }) }
  }

  transformation
}

fn weights_for(form_count: Size, rows: [List<Int>]) -> List<List<Int>>? {
  totals = try conserved_totals(form_count, rows.map(row => changing(row)))
  totals.map(total => total.weights)
}

test "with no transformations, each amount is conserved" {
  expect weights_for(2, []) == [[1, 0], [0, 1]]
}

test "forms that never meet have totals of their own" {
  expect weights_for(4, [[-1, 1, 0, 0], [0, 0, -1, 1], [1, -1, 0, 0]])
    == [[1, 1, 0, 0], [0, 0, 1, 1]]
}

test "a compound counts toward each of its ingredients, whichever way it's written" {
  expect weights_for(3, [each([-1, -2, 1], [1, 2, -1])]) == [[1, 0, 1], [0, 1, 2]]
}

test "weights are in lowest terms" { expect weights_for(2, [[-6, 4]]) == [[2, 3]] }

test "weights may outgrow an Int on the way, but not in the answer" {
  n = 1 << 40
  rows: List<List<Int>> = [[-n, 1, n - 1, 0], [0, -n - 1, 1, n]]
  expect weights_for(4, rows + [[1, 0, 0, -1]]) == [[1, 1, 1, 1]]
  expect weights_for(3, [[-n, 1, 0], [0, -n, 1]]) is none
}

// The rank of a matrix, by plain elimination modulo a prime. That's exact for small numbers, and
// for large ones that are drawn at random it all but always is.
fn rank(matrix: [List<Int>]) -> Int {
  prime = i128((1 << 61) - 1)
  var rows = matrix.map(row => row.map(cell => i128(cell))), found = 0
  while rows.pop() is some(pivot) {
    column = pivot.find_where(cell => cell != 0) else continue
    found += 1
    rows = rows.map(row => List.filled_by(row.size, at => {
      (row[at] * pivot[column] - pivot[at] * row[column]) % prime
    }))
  }

  found
}

type Change = Int where -3 <= it <= 3

test "the totals are conserved, independent, and as many as there can be" (
  changes: List<[Change; 6]>,
  kept: u8,
) {
  rows = changes.first_items(kept % 8).map(row => row.map(change => Int(change)))
  totals = weights_for(6, rows) else panic("small proportions give small weights")
  for weights in totals {
    for row in rows {
      expect List.filled_by(6, at => row[at] * weights[at]).sum() == 0
    }
  }

  expect totals.size == 6 - rank(rows)
  expect rank(totals) == totals.size
}

// The proofs would let every scheme be refused as too large, and leave out lowest terms. Here the
// first forms are ingredients, and the rest are compounds of them. Each transformation makes or
// breaks many compounds at once, so the weights on the way run to hundreds of digits.
test "small totals are found in lowest terms, among many forms with large proportions" (seed: u64) {
  var rng = random.new(seed), rows = List<List<Int>>()
  (ingredients, compounds) = (rng.between(1, 4), rng.between(1, 20))
  form_count = ingredients + compounds
  recipes = List.filled_by(compounds, _ => List.filled_by(ingredients, _ => rng.between(0, 9)))
  while rank(rows) < compounds {
    var row = List.filled(form_count, 0)
    for compound, recipe in recipes {
      made = if rng.chance(0.5) { 0 } else { rng.between(-(1 << 50), 1 << 50) }
      row[ingredients + compound] = made
      for ingredient, count in recipe { row[ingredient] -= made * count }
    }

    rows.push(row)
  }

  totals = weights_for(form_count, rows) else panic("these totals are small")
  contents = List.filled_by(ingredients, ingredient => {
    List.filled_by(ingredients, form => Int(form == ingredient))
      + recipes.map(recipe => recipe[ingredient])
  })

  expect totals.size == ingredients and rank(totals) == ingredients
  expect rank(totals + contents) == ingredients
  for weights in totals {
    var common = 0
    for weight in weights { common = common.gcd(weight) }
    expect common == 1
  }
}
