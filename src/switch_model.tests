// Rates with a smooth switch, and their slopes, which were worked out on paper. The answers are
// computed from logarithms, so they hold however steep a switch is. It uses none of the library.

// Each of these goes off as u rises.
pub table Shape   | source: Str {
  division        | "1 / (1 + exp(u))"
  base_ten        | "1 / (1 + 10^(u / ln(10)))"
  reciprocal      | "1 / (1 + 1 / exp(-u))"
  ratio           | "exp(-u) / (1 + exp(-u))"
  ratio_by_power  | "exp(-u) * (1 + exp(-u))^-1"
  negative_power  | "(1 + exp(u))^-1"
  clamped         | "max(0, min(1 / (1 + exp(u)), 2))"
  squared         | "1 / (1 + exp(u))^2"
  doubled         | "1 / ((1 + exp(u)) * (exp(u) + 1))"
  root            | "sqrt(1 / (1 + exp(u)))"
  slight_power    | "(1 + exp(u))^-0.001"
  double          | "exp(-exp(u))"
  double_by_power | "0.5^(exp(u) / ln(2))"
  double_divisor  | "1 / (1 + exp(exp(u)))"
}

pub type Decades = Int where 0 <= it <= 307

// The rate is `size * melt * (rest + switch)`, and u is `steepness` times T or alpha.
pub data SwitchedRate {
  shape: Shape,
  decades: Decades,
  is_reversed: Bool,
  is_on_amount: Bool,
  is_defined: Bool,
  is_huge: Bool,
  has_rest: Bool,
}

pub fn SwitchedRate.steepness(self) -> F64 {
  F64(10).powi(@decades) * if @is_reversed { -5.0 } else { 5.0 }
}

fn SwitchedRate.size(self) -> F64 {
  if @is_huge { 1e200 } else { 0.2 }
}

// Returns the rate, and the definitions that it uses.
pub fn SwitchedRate.source(self) -> (Text, Text) {
  u = "({@steepness()} * {if @is_on_amount { "alpha" } else { "T" }})"
  switch: Text = if @is_defined { "switch" } else { @shape.source.replace("u", u) }
  rate = "{@size()} * melt * ({if @has_rest { "2 + T + " } else { "" }}{switch})"
  (rate, "let u = {u}\nlet switch = {@shape.source}")
}

// Returns the slopes by melt, alpha and T.
pub fn SwitchedRate.slopes(self, temperature: F64, melt: F64, alpha: F64) -> [F64; 3] {
  u = @steepness() * if @is_on_amount { alpha } else { temperature }
  (log_value, log_fall) = @shape.logarithms(u)
  fall = (log_fall + @size().ln() + melt.ln() + @steepness().abs().ln()).exp()
  slope = if @is_reversed { fall } else { -fall }
  rest = if @has_rest { @size() } else { 0.0 }
  [
    rest * (2.0 + temperature) + (log_value + @size().ln()).exp(),
    if @is_on_amount { slope } else { 0.0 },
    rest * melt + if @is_on_amount { 0.0 } else { slope },
  ]
}

// Returns the logarithms of the switch's value, and of how fast that falls as u rises.
fn Shape.logarithms(self, u: F64) -> (F64, F64) {
  match self {
    :division | :base_ten | :reciprocal | :ratio | :ratio_by_power | :negative_power | :clamped =>
      logistic(u, 1.0)
    :squared | :doubled => logistic(u, 2.0)
    :root => logistic(u, 0.5)
    :slight_power => logistic(u, 0.001)
    _ if u > 700.0 => (-F64.infinity(), -F64.infinity())
    :double | :double_by_power => (-u.exp(), u - u.exp())
    :double_divisor => {
      (log_value, log_fall) = logistic(u.exp(), 1.0)
      (log_value, log_fall + u)
    }
  }
}

// The same for (1 + exp(u))^-power.
fn logistic(u: F64, power: F64) -> (F64, F64) {
  log_value = -power * ln_of_one_plus_exp(u)
  (log_value, power.ln() + log_value - ln_of_one_plus_exp(-u))
}

fn ln_of_one_plus_exp(u: F64) -> F64 { max(u, 0.0) + (-u.abs()).exp().log1p() }
