// Interval arithmetic on numbers that may be far outside a double's range, for the models. Each
// operation leaves room for rounding, so a range shows how closely its number can be known. It uses
// none of the library.

// The number `sign * exp(ln)`.
data Real { sign: F64, ln: F64 }

pub type Range { low: Real, high: Real }

const nothing = Real { sign: 0.0, ln: -F64.infinity() }

// About 50 roundings.
const rounding = 1e-14

fn real(x: F64) -> Real {
  if x == 0.0 { nothing } else { Real { sign: x.sign(), ln: x.abs().ln() } }
}

fn Real.double(self) -> F64 { @sign * @ln.exp() }

fn Real.negated(self) -> Real { Real { ..self, sign: -@sign } }

fn Real.is_below(self, other: Real) -> Bool {
  if @sign != other.sign { @sign < other.sign } else { @sign * @ln < @sign * other.ln }
}

fn Real.plus(self, other: Real) -> Real {
  (large, small) = if @ln > other.ln { (self, other) } else { (other, self) }
  if small.sign == 0.0 { return large }

  ln = large.ln + (large.sign * small.sign * (small.ln - large.ln).exp()).log1p()
  if ln.is_finite() { Real { ..large, ln } } else { nothing }
}

fn Real.times(self, other: Real) -> Real { Real { sign: @sign * other.sign, ln: @ln + other.ln } }

// A logarithm has fewer digits after its point the larger it is.
fn Real.nudged(self, direction: F64) -> Real {
  if @sign == 0.0 { return self }

  Real { ..self, ln: @ln + direction * @sign * rounding * (30.0 + @ln.abs()) }
}

fn spanning(numbers: [Real]) -> Range {
  var low = numbers[0], high = numbers[0]
  for number in numbers {
    if number.is_below(low) { low = number }
    if high.is_below(number) { high = number }
  }

  Range { low: low.nudged(-1.0), high: high.nudged(1.0) }
}

// The range of 0 holds nothing else, and stays that way when it's multiplied.
pub fn around(x: F64) -> Range { spanning([real(x)]) }

// Returns the ends as doubles, which may overflow or underflow.
pub fn Range.ends(self) -> (F64, F64) { (@low.double(), @high.double()) }

pub fn Range.size(self) -> F64 { max(@low.ln, @high.ln).exp() }

pub fn Range.is_zero(self) -> Bool { @low.sign == 0.0 and @high.sign == 0.0 }

pub fn Range.is_below(self, other: Range) -> Bool { @high.is_below(other.low) }

pub fn Range.joined(self, other: Range) -> Range { spanning([@low, @high, other.low, other.high]) }

pub fn Range.negated(self) -> Range { Range { low: @high.negated(), high: @low.negated() } }

pub fn Range.plus(self, other: Range) -> Range {
  spanning([@low.plus(other.low), @high.plus(other.high)])
}

pub fn Range.times(self, other: Range) -> Range {
  spanning([@low, @high].flat_map(end => [other.low, other.high].map(by => end.times(by))))
}

// These return none if the answer has no bounds, or is too large even for a Range.
pub fn Range.inverse(self) -> Range? {
  if @low.sign * @high.sign <= 0.0 { return none }

  spanning([@low, @high].map(end => Real { ..end, ln: -end.ln }))
}

pub fn Range.ln(self) -> Range? {
  if @low.sign <= 0.0 { return none }

  spanning([real(@low.ln), real(@high.ln)])
}

pub fn Range.exp(self) -> Range? {
  (low, high) = @ends()
  if high > 1e200 { return none }

  spanning([
    if low < -1e200 { nothing } else { Real { sign: 1.0, ln: low } },
    Real { sign: 1.0, ln: max(high, -1e200) },
  ])
}

pub fn Range.tanh(self) -> Range {
  spanning([@low, @high].map(end => if end.ln < -30.0 { end } else { real(end.double().tanh()) }))
}

// Whether the range holds x, and little else.
fn Range.pins(self, x: F64) -> Bool {
  (low, high) = @ends()
  low <= x <= high and high - low <= 1e-8 * x.abs()
}

test "a range holds what arithmetic on doubles gives" {
  (a, b) = (each(-23.3, -1e-5, 0.0, 0.7, 400.0), each(-3.0, 1e-30, 0.25, 1e13))
  expect around(a).plus(around(b)).pins(a + b)
  expect around(a).times(try around(b).inverse()).pins(a / b)
  expect (try around(a).exp()).pins(a.exp()) and around(a).tanh().pins(a.tanh())
  expect (try around(b.abs()).ln()).pins(b.abs().ln())
}

test "a range goes past a double's limits and comes back" {
  (huge, tiny) = (try around(1085.0).exp(), try around(-1084.0).exp())
  expect huge.plus(around(1.0)).times(tiny).pins(F64(1).exp())
  expect around(0.0).is_below(tiny) and huge.times(around(0.0)).is_zero()
}

test "a difference of nearly equal numbers may be 0, and can't be divided by" {
  expect around(1.0).plus(around(1e-20)).plus(around(-1.0)).inverse() is none
}
