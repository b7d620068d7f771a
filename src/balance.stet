// The proportions of a transformation, and what they do to a weighted total of the forms. All the
// arithmetic is in whole numbers of any size, so nothing is rounded and nothing overflows.

import big { Integer }

pub type Positive = Int where it >= 1

// A crystal form, or the melt. One unit of it holds `fat` units of fat.
pub data Form { name: Text, fat: Positive }

// `count` units of a form, which is given by its position in the scheme.
pub data Term { form: Size, count: Positive }

// Each time that it runs, a transformation replaces what it consumes with what it produces.
pub data Transformation { name: Text, consumed: List<Term>, produced: List<Term> }

pub type Balance = balanced | creates_fat | destroys_fat

pub fn Transformation.is_among(self, form_count: Int) -> Bool {
  @consumed.all(term => term.form < form_count) and @produced.all(term => term.form < form_count)
}

// The total of one side of a transformation, if a unit of each form counts for its weight.
pub spec fn weight_of(side: [Term], weights: [Int]) -> Int {
  side.sum(term => term.count * (weights.get(term.form) else 0))
}

// How much one run of a transformation adds to the total that has these weights.
pub spec fn gain_of(transformation: Transformation, weights: [Int]) -> Int {
  weight_of(transformation.produced, weights) - weight_of(transformation.consumed, weights)
}

pub spec fn fats_of(forms: [Form]) -> [Int] { forms.map(form => Int(form.fat)) }

pub fn fat_in(side: [Term], forms: [Form]) -> Integer {
  require side.all(term => term.form < forms.size)
  claim result.value() == weight_of(side, fats_of(forms))

  var fat = Integer.from_int(0)
  for term in side {
    fat = fat.add(Integer.from_int(forms[term.form].fat).mul_int(term.count))
  }

  fat
}

// Returns how much of each form one run adds. A form that it gives back, as it does a seed
// crystal, is left out.
pub fn Transformation.changes(self) -> Map<Size, Integer> {
  var changes = Map<Size, Integer>()
  for (side, sign) in [(@consumed[..], -1), (@produced[..], 1)] {
    for term in side {
      edit change = changes.get_or_insert(term.form, Integer.from_int(0))
      change = change.add_int(sign * term.count)
    }
  }

  changes.retain((_, change) => not change.is_zero())
  changes
}

// Returns how much fat one run moves from some forms to others.
pub fn Transformation.fat_converted(self, forms: [Form]) -> Integer {
  require @is_among(forms.size)

  var fat = Integer.from_int(0)
  for form, change in @changes() {
    if not change.negative { fat = fat.add(change.mul_int(forms[form].fat)) }
  }

  fat
}

// Rounds a change or an amount of fat, for use with rates.
pub fn to_double(number: Integer) -> F64 {
  number.to_float() else panic("sums of products of two Ints are far below the largest double")
}

pub fn Transformation.balance(self, forms: [Form]) -> Balance {
  require @is_among(forms.size)
  spec gain = gain_of(self, fats_of(forms))
  claim (result is :balanced) == (gain == 0)
  claim (result is :creates_fat) == (gain > 0)

  match fat_in(@produced, forms).compare(fat_in(@consumed, forms)) {
    0 => :balanced
    1 => :creates_fat
    else => :destroys_fat
  }
}
