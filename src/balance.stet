// The proportions of a transformation, and what they do to a weighted total of the forms. All the
// arithmetic is in whole numbers of any size, so nothing is rounded and nothing overflows.

import big { Integer }

pub type Positive = Int where it >= 1

// A crystal form, or the melt. One unit of it holds `fat` units of fat.
pub data Form { name: Text, fat: Positive }

// `count` units of a form, which is given by its position in the scheme.
pub data Term { form: Size, count: Positive }

// Each time that it runs, a transformation replaces what it consumes with what it produces.
pub data Transformation { name: Text, consumed: List<Term>, produced: List<Term> }

pub type Balance = balanced | creates_fat | destroys_fat

pub fn Transformation.is_among(self, form_count: Int) -> Bool {
  @consumed.all(term => term.form < form_count) and @produced.all(term => term.form < form_count)
}

// The total of one side of a transformation, if a unit of each form counts for its weight.
pub spec fn weight_of(side: [Term], weights: [Int]) -> Int {
  side.sum(term => term.count * (weights.get(term.form) else 0))
}

// How much one run of a transformation adds to the total that has these weights.
pub spec fn gain_of(transformation: Transformation, weights: [Int]) -> Int {
  weight_of(transformation.produced, weights) - weight_of(transformation.consumed, weights)
}

pub spec fn fats_of(forms: [Form]) -> [Int] { forms.map(form => Int(form.fat)) }

pub fn fat_in(side: [Term], forms: [Form]) -> Integer {
  require side.all(term => term.form < forms.size)
  claim result.value() == weight_of(side, fats_of(forms))

  var fat = Integer.from_int(0)
  for term in side {
    fat = fat.add(Integer.from_int(forms[term.form].fat).mul_int(term.count))
  }

  fat
}

// How many units of a form are on one side of a transformation.
pub spec fn count_of(side: [Term], form: Int) -> Int {
  claim 0 <= result <= side.size * Int.max_value()

  proof sum_bounds(side, term => if term.form == form { term.count } else { 0 }, 0, Int.max_value())

  side.sum(term => if term.form == form { term.count } else { 0 })
}

// How much of a form one run adds. That's 0 for one that it gives back, as it does a seed crystal.
pub spec fn change_of(transformation: Transformation, form: Int) -> Int {
  count_of(transformation.produced, form) - count_of(transformation.consumed, form)
}

// No list is long enough for its counts to overflow an i128.
pub fn Transformation.change(self, form: Int) -> i128 {
  claim result == change_of(self, form)

  count_in(@produced, form) - count_in(@consumed, form)
}

fn count_in(side: [Term], form: Int) -> i128 {
  claim result == count_of(side, form)

  var count: i128 = 0
  for term in side {
    if term.form == form { count += term.count }
  }

  count
}

// A form's net rate, which is each transformation's change in it times its rate, added up in
// doubles in the order written.
pub spec fn net_rate_of(transformations: [Transformation], rates: [F64], form: Int) -> F64 {
  last = transformations.last() else return 0.0
  at = transformations.size - 1
  (before, change) = (net_rate_of(transformations[..at], rates, form), change_of(last, form))
  if change == 0 { before } else { before + F64(change) * (rates.get(at) else F64.nan()) }
}

// How much fat one run moves from some forms to others, which is what the growing forms gain.
pub spec fn fat_moved_by(transformation: Transformation, forms: [Form]) -> Int {
  range_list(0, forms.size).sum(form => max(change_of(transformation, form), 0) * forms[form].fat)
}

// Whether a double is the nearest one to a whole number.
pub spec fn is_rounded(double: F64, exact: Int) -> Bool {
  any number: Integer {
    number.value() == exact and identical(number.to_float(), some(double))
  }
}

pub fn Transformation.fat_converted(self, forms: [Form]) -> F64 {
  claim is_rounded(result, fat_moved_by(self, forms))

  var fat = Integer.from_int(0)
  for form in 0..forms.size {
    invariant fat.value() == fat_moved_by(self, forms[..form])

    change = @change(form)
    if change > 0 {
      fat = fat.add(Integer.from_i128(change).mul_int(forms[form].fat))
    }
  }

  fat.to_float() else panic("sums of products of two Ints are far below the largest double")
}

pub fn Transformation.balance(self, forms: [Form]) -> Balance {
  require @is_among(forms.size)
  spec gain = gain_of(self, fats_of(forms))
  claim (result is :balanced) == (gain == 0)
  claim (result is :creates_fat) == (gain > 0)

  match fat_in(@produced, forms).compare(fat_in(@consumed, forms)) {
    0 => :balanced
    1 => :creates_fat
    else => :destroys_fat
  }
}
