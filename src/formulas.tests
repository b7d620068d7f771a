fn Formulas.value_at(self, id: Id, temperature: F64, amounts: [F64]) -> F64 {
  var values = List.filled(@nodes.size, 0.0)
  @evaluate(Inputs { temperature, amounts, parameters: [] }, edit values)
  values[id]
}

test "a formula reads the amounts and the temperature" {
  var formulas = Formulas.new()
  _ = formulas.add_form()
  second = formulas.add_form()
  temperature = formulas.add(:input(:temperature))
  ratio = formulas.add(:binary(:divide, second, temperature))
  root = formulas.add(:unary(:sqrt, ratio))
  expect formulas.value_at(root, 2.0, [1.0, 18.0]) == 3.0
}

test "equal parts are stored once" {
  var formulas = Formulas.new()
  amount = formulas.add_form()
  first = formulas.add(:unary(:exp, amount))
  expect formulas.add(:unary(:exp, amount)) == first and formulas.nodes.size == 2
}

test "constants are folded, unless the result isn't finite" {
  var formulas = Formulas.new()
  (zero, three) = (formulas.number(0.0), formulas.number(3.0))
  cube = formulas.add(:binary(:power, three, three))
  undefined = formulas.add(:binary(:divide, three, zero))
  expect formulas.constant_at(cube) == 27.0 and formulas.constant_at(undefined) is none
}

test "no operation hides a NaN" {
  (operation, other) = (each(Binary.all), each(0.0, 1.0))
  expect operation.apply(F64.nan(), other).is_nan() and operation.apply(other, F64.nan()).is_nan()
  expect each(Unary.all).apply(F64.nan()).is_nan()
  expect choose(F64.nan(), 1.0, 2.0).is_nan()
}

test "a choice ignores the branch that it doesn't take" {
  expect choose(1.0, 5.0, F64.nan()) == 5.0 and choose(0.0, F64.nan(), 5.0) == 5.0
}

test "the larger of two numbers is the same in either order, to the last bit" {
  numbers = [-F64.infinity(), -1.0, -0.0, 0.0, 5e-324, 1.0, F64.infinity()]
  (a, b) = (each(numbers), each(numbers))
  larger = Binary.max.apply(a, b)
  expect larger.bits() == Binary.max.apply(b, a).bits() and larger == max(a, b)
  expect 1.0 / Binary.max.apply(0.0, a) >= 0.0
}
