fn balance_of(
  fats: [Positive],
  consumed: [(Size, Positive)],
  produced: [(Size, Positive)],
) -> Balance {
  transformation = Transformation {
    name: "change",
    consumed: consumed.map(((form, count)) => Term { form, count }),
    produced: produced.map(((form, count)) => Term { form, count }),
  }

  transformation.balance(fats.map(fat => Form { name: "form", fat }))
}

test "proportions are weighed by the fat in each form" {
  expect balance_of([2, 3], [(0, 3)], [(1, 2)]) == :balanced
  expect balance_of([2, 3], [(0, 1)], [(1, 1)]) == :creates_fat
  expect balance_of([2, 3], [(0, 2)], [(1, 1)]) == :destroys_fat
}

test "a form may be named twice, and on both sides" {
  expect balance_of([1, 1], [(0, 1), (0, 1), (1, 1)], [(1, 3)]) == :balanced
}

test "a difference that a double would round away is noticed" {
  expect balance_of([1, 1], [(0, 1 << 53)], [(1, (1 << 53) + 1)]) == :creates_fat
}

test "a difference that 64 or 128 bits would wrap away is noticed" {
  huge = 1 << 62
  expect balance_of([1, 4], [(0, 1), (1, huge)], [(0, 1)]) == :destroys_fat

  many = List.filled_by(17, _ => (Size(0), Positive(huge)))
  expect balance_of([huge], many[..1], many) == :creates_fat
  expect balance_of([huge], many, many) == :balanced
}

type Side = List<(Place, Positive)> where it.size <= 6
type Place = Int where 0 <= it < 3

fn terms_of(side: Side) -> List<Term> { side.map(((form, count)) => Term { form, count }) }

// The model takes fat out of each form and puts it in, in doubles, so it can't see a difference
// that's much smaller than a term.
test "the fat converted is what the growing forms gain, for proportions of any size" (
  fats: [Positive; 3],
  consumed: Side,
  produced: Side,
) {
  var gains = [0.0; 3], handled = 0.0
  for (side, sign) in [(consumed[..], -1.0), (produced[..], 1.0)] {
    for (form, count) in side {
      gains[form] += sign * F64(count) * F64(fats[form])
      handled += F64(count) * F64(fats[form])
    }
  }

  transformation = Transformation {
    name: "change",
    consumed: terms_of(consumed),
    produced: terms_of(produced),
  }

  converted = transformation.fat_converted(fats.map(fat => Form { name: "form", fat }))
  expect converted.is_near(
    max(gains[0], 0.0) + max(gains[1], 0.0) + max(gains[2], 0.0),
    1e-14 * handled,
  )
}
