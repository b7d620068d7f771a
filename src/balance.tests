fn balance_of(
  fats: [Positive],
  consumed: [(Size, Positive)],
  produced: [(Size, Positive)],
) -> Balance {
  transformation = Transformation {
    name: "change",
    consumed: consumed.map(((form, count)) => Term { form, count }),
    produced: produced.map(((form, count)) => Term { form, count }),
  }

  transformation.balance(fats.map(fat => Form { name: "form", fat }))
}

test "proportions are weighed by the fat in each form" {
  expect balance_of([2, 3], [(0, 3)], [(1, 2)]) == :balanced
  expect balance_of([2, 3], [(0, 1)], [(1, 1)]) == :creates_fat
  expect balance_of([2, 3], [(0, 2)], [(1, 1)]) == :destroys_fat
}

test "a form may be named twice, and on both sides" {
  expect balance_of([1, 1], [(0, 1), (0, 1), (1, 1)], [(1, 3)]) == :balanced
}

test "a difference that a double would round away is noticed" {
  expect balance_of([1, 1], [(0, 1 << 53)], [(1, (1 << 53) + 1)]) == :creates_fat
}

test "a difference that 64 or 128 bits would wrap away is noticed" {
  huge = 1 << 62
  expect balance_of([1, 4], [(0, 1), (1, huge)], [(0, 1)]) == :destroys_fat

  many = List.filled_by(17, _ => (Size(0), Positive(huge)))
  expect balance_of([huge], many[..1], many) == :creates_fat
  expect balance_of([huge], many, many) == :balanced
}
