// Rates with a smooth switch, and their slopes, which were worked out on paper. The answers are
// computed from logarithms, so they hold however steep a switch is. It uses none of the library.

// Each of these goes off as u rises.
pub table Shape   | source: Str {
  division        | "1 / (1 + exp(u))"
  base_ten        | "1 / (1 + 10^(u / ln(10)))"
  reciprocal      | "1 / (1 + 1 / exp(-u))"
  ratio           | "exp(-u) / (1 + exp(-u))"
  ratio_by_power  | "exp(-u) * (1 + exp(-u))^-1"
  negative_power  | "(1 + exp(u))^-1"
  clamped         | "max(0, min(1 / (1 + exp(u)), 2))"
  squared         | "1 / (1 + exp(u))^2"
  doubled         | "1 / ((1 + exp(u)) * (exp(u) + 1))"
  root            | "sqrt(1 / (1 + exp(u)))"
  slight_power    | "(1 + exp(u))^-0.001"
  double          | "exp(-exp(u))"
  double_by_power | "0.5^(exp(u) / ln(2))"
  double_divisor  | "1 / (1 + exp(exp(u)))"
}

pub type Decades = Int where 0 <= it <= 307

// The rate is `size * melt * (rest + switch)`, and u is `steepness` times T or alpha.
pub data SwitchedRate {
  shape: Shape,
  decades: Decades,
  is_reversed: Bool,
  is_on_amount: Bool,
  is_defined: Bool,
  is_huge: Bool,
  has_rest: Bool,
}

pub fn SwitchedRate.steepness(self) -> F64 {
  F64(10).powi(@decades) * if @is_reversed { -5.0 } else { 5.0 }
}

fn SwitchedRate.size(self) -> F64 {
  if @is_huge { 1e200 } else { 0.2 }
}

// Returns the rate, and the definitions that it uses.
pub fn SwitchedRate.source(self) -> (Text, Text) {
  u = "({@steepness()} * {if @is_on_amount { "alpha" } else { "T" }})"
  switch: Text = if @is_defined { "switch" } else { @shape.source.replace("u", u) }
  rate = "{@size()} * melt * ({if @has_rest { "2 + T + " } else { "" }}{switch})"
  (rate, "let u = {u}\nlet switch = {@shape.source}")
}

// Returns the slopes by melt, alpha and T.
pub fn SwitchedRate.slopes(self, temperature: F64, melt: F64, alpha: F64) -> [F64; 3] {
  u = @steepness() * if @is_on_amount { alpha } else { temperature }
  (log_value, log_fall) = @shape.logarithms(u)
  fall = (log_fall + @size().ln() + melt.ln() + @steepness().abs().ln()).exp()
  slope = if @is_reversed { fall } else { -fall }
  rest = if @has_rest { @size() } else { 0.0 }
  [
    rest * (2.0 + temperature) + (log_value + @size().ln()).exp(),
    if @is_on_amount { slope } else { 0.0 },
    rest * melt + if @is_on_amount { 0.0 } else { slope },
  ]
}

// Returns the logarithms of the switch's value, and of how fast that falls as u rises.
fn Shape.logarithms(self, u: F64) -> (F64, F64) {
  match self {
    :division | :base_ten | :reciprocal | :ratio | :ratio_by_power | :negative_power | :clamped =>
      logistic(u, 1.0)
    :squared | :doubled => logistic(u, 2.0)
    :root => logistic(u, 0.5)
    :slight_power => logistic(u, 0.001)
    _ if u > 700.0 => (-F64.infinity(), -F64.infinity())
    :double | :double_by_power => (-u.exp(), u - u.exp())
    :double_divisor => {
      (log_value, log_fall) = logistic(u.exp(), 1.0)
      (log_value, log_fall + u)
    }
  }
}

// The same for (1 + exp(u))^-power.
fn logistic(u: F64, power: F64) -> (F64, F64) {
  log_value = -power * ln_of_one_plus_exp(u)
  (log_value, power.ln() + log_value - ln_of_one_plus_exp(-u))
}

fn ln_of_one_plus_exp(u: F64) -> F64 { max(u, 0.0) + (-u.abs()).exp().log1p() }

// Each of these grows without bound as alpha runs out. With a melt of 1, it's `size / alpha^power`.
pub table Pole | source: Str                 | size: F64 | power: F64 {
  quotient     | "0.01 / alpha"              | 0.01      | 1.0
  clamped      | "0.01 / max(alpha, 0)"      | 0.01      | 1.0
  ratio        | "melt / alpha"              | 1.0       | 1.0
  over_sum     | "3 / (alpha + 2 * alpha)"   | 1.0       | 1.0
  over_square  | "0.5 / (alpha * alpha)"     | 0.5       | 2.0
  over_root    | "2 / sqrt(alpha)"           | 2.0       | 0.5
  hill         | "(0.1 / alpha)^4"           | 1e-4      | 4.0
  steep_hill   | "(0.1 / alpha)^12"          | 1e-12     | 12.0
  negative     | "(alpha / 10)^-3"           | 1e3       | 3.0
  by_logarithm | "exp(-2 * ln(alpha / 100))" | 1e4       | 2.0
}

// Switches that go off as u grows from 0, without an exponential of it to divide by.
pub table Fade | source: Str {
  hyperbola    | "1 / (1 + u)"
  inverse_root | "(1 + u)^-0.5"
  decay        | "exp(-u)"
}

// These return the slope by alpha of a switch on u, where u is the pole.
pub fn Pole.slope_of_shape(self, shape: Shape, alpha: F64) -> F64 {
  @slope(shape.logarithms(@log_value(alpha).exp()).1, alpha)
}

pub fn Pole.slope_of_fade(self, fade: Fade, alpha: F64) -> F64 {
  log_u = @log_value(alpha)
  log_fall = match fade {
    :hyperbola => -2.0 * ln_of_one_plus_exp(log_u)
    :inverse_root => F64(0.5).ln() - 1.5 * ln_of_one_plus_exp(log_u)
    :decay => -log_u.exp()
  }

  @slope(log_fall, alpha)
}

fn Pole.log_value(self, alpha: F64) -> F64 { @size.ln() - @power * alpha.ln() }

fn Pole.slope(self, log_fall: F64, alpha: F64) -> F64 {
  (log_fall + @log_value(alpha) + @power.ln() - alpha.ln()).exp()
}
