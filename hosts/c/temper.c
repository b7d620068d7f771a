// A small solver. It compiles a scheme, prints what the library found, and then tempers one unit of
// the scheme's first form. Run it as `temper examples/tempering.scheme`, followed by any settings
// for the scheme's parameters, such as `k=0.01`.
#include <errno.h>
#include <math.h>
#include <stdio.h>
#include <stdlib.h>
#include <string.h>
#include "cocoa.h"
#include "temper/allocation.h"
#include "temper/library.h"

enum { MINUTES = 80, MINUTES_PER_ROW = 5, ROWS = MINUTES / MINUTES_PER_ROW + 1 };

// Cool to grow seeds, warm to melt the unstable ones, and cool again to set. Each corner is on a
// row of the table, so no step passes over one.
static const struct { double minute, celsius; } PROGRAM[] = {
    {0, 45}, {10, 25}, {20, 25}, {25, 31.5}, {35, 31.5}, {55, 18}, {MINUTES, 18},
};

static double temperature_at(double minute) {
  size_t i = 1;
  while (PROGRAM[i].minute < minute) i++;
  double share = (minute - PROGRAM[i - 1].minute) / (PROGRAM[i].minute - PROGRAM[i - 1].minute);
  return PROGRAM[i - 1].celsius + share * (PROGRAM[i].celsius - PROGRAM[i - 1].celsius);
}

static _Noreturn void refuse(const char *setting, const char *why) {
  fprintf(stderr, "%s: %s\n", setting, why);
  exit(2);
}

// Reads a decimal number that a double can hold, with nothing around it.
static bool parse_number(const char *text, double *number) {
  char *end;
  errno = 0;
  *number = strtod(text, &end);
  bool is_decimal = end != text && !*end && !text[strspn(text, "0123456789+-.eE")];
  return is_decimal && isfinite(*number) && (*number != 0 || errno != ERANGE);
}

static bool is_named(cocoa_Parameter parameter, const char *name, size_t size) {
  return parameter.name.size == size && memcmp(parameter.name.data, name, size) == 0;
}

// Returns a value for each parameter, which is the written one unless a setting names it.
static cocoa_MutableF64Slice read_settings(const cocoa_Scheme *scheme, int count, char **settings) {
  cocoa_ParameterSlice parameters = cocoa_Scheme_parameters(scheme);
  cocoa_MutableF64Slice values = new_array(parameters.size);
  for (size_t p = 0; p < parameters.size; p++) values.data[p] = parameters.data[p].value;

  for (int i = 0; i < count; i++) {
    const char *setting = settings[i];
    size_t size = strcspn(setting, "="), p = 0;
    if (!setting[size]) refuse(setting, "expected a setting such as k=0.01");

    while (p < parameters.size && !is_named(parameters.data[p], setting, size)) p++;
    if (p == parameters.size) refuse(setting, "the scheme has no such parameter");
    for (int earlier = 0; earlier < i; earlier++) {
      if (strncmp(settings[earlier], setting, size + 1) == 0) refuse(setting, "that's already been set");
    }
    if (!parse_number(setting + size + 1, &values.data[p])) refuse(setting, "expected a finite number");
  }
  return values;
}

static void print_totals(const cocoa_Scheme *scheme) {
  cocoa_FormSlice forms = cocoa_Scheme_forms(scheme);
  cocoa_TotalSlice totals = cocoa_Scheme_totals(scheme);
  for (size_t t = 0; t < totals.size; t++) {
    printf("Conserved:");
    for (size_t i = 0; i < forms.size; i++) {
      long long weight = totals.data[t].weights.data[i];
      if (weight) printf(" %+lld %.*s", weight, TEXT(forms.data[i].name));
    }
    printf("\n");
  }
}

// Prints the derivatives with respect to the amounts, apart from those that are always zero.
static void print_jacobian(const cocoa_Scheme *scheme) {
  cocoa_FormSlice forms = cocoa_Scheme_forms(scheme);
  for (size_t i = 0; i < forms.size; i++) {
    for (size_t j = 0; j < forms.size; j++) {
      // Neither call can fail, since both forms exist.
      cocoa_Partial partial = {.form = i, .quantity = {.kind = cocoa_Quantity_amount, .amount = j}};
      if (cocoa_Scheme_is_always_zero(scheme, &partial).ok) continue;

      cocoa_Text formula = cocoa_Scheme_derivative_formula(scheme, &partial).ok;
      printf("\nNet rate of %.*s, by %.*s:\n%.*s\n", TEXT(forms.data[i].name),
             TEXT(forms.data[j].name), TEXT(formula));
      cocoa_drop_Text(&formula);
    }
  }
}

static void report(const cocoa_Scheme *scheme, double minute, cocoa_Problem problem) {
  fflush(stdout);
  fprintf(stderr, "At minute %.2f, ", minute);
  if (problem.kind == cocoa_Problem_rate_not_finite) {
    cocoa_Text name = cocoa_Scheme_transformations(scheme).data[problem.rate_not_finite].name;
    fprintf(stderr, "the rate of %.*s isn't finite.\n", TEXT(name));
  } else if (problem.kind == cocoa_Problem_derivative_not_finite) {
    cocoa_Text name = cocoa_Scheme_forms(scheme).data[problem.derivative_not_finite.form].name;
    fprintf(stderr, "the net rate of %.*s has no finite derivative", TEXT(name));
    cocoa_Quantity by = problem.derivative_not_finite.quantity;
    if (by.kind == cocoa_Quantity_parameter) {
      fprintf(stderr, " by %.*s", TEXT(cocoa_Scheme_parameters(scheme).data[by.parameter].name));
    }
    fprintf(stderr, ".\n");
  } else {
    fprintf(stderr, "the solution is no longer finite.\n");
  }
}

static _Noreturn void give_up(const cocoa_Scheme *scheme, double minute, cocoa_Problem problem) {
  report(scheme, minute, problem);
  exit(1);
}

static void swap(double *a, double *b) {
  double first = *a;
  *a = *b;
  *b = first;
}

// A matrix I - h J, in columns, after Gaussian elimination.
typedef struct { size_t n, *pivots; double *a; } Factors;

static void factor(Factors *factors, double h, const double *jacobian) {
  size_t n = factors->n;
  double *a = factors->a;
  for (size_t i = 0; i < n * n; i++) a[i] = -h * jacobian[i];
  for (size_t i = 0; i < n; i++) a[i + n * i] += 1;

  for (size_t k = 0; k < n; k++) {
    size_t pivot = k;
    for (size_t i = k; i < n; i++) {
      if (fabs(a[i + n * k]) > fabs(a[pivot + n * k])) pivot = i;
    }
    factors->pivots[k] = pivot;
    for (size_t j = k; j < n; j++) swap(&a[k + n * j], &a[pivot + n * j]);

    for (size_t i = k + 1; i < n; i++) a[i + n * k] /= a[k + n * k];
    for (size_t j = k + 1; j < n; j++) {
      double above = a[k + n * j];
      if (above == 0) continue;
      for (size_t i = k + 1; i < n; i++) a[i + n * j] -= above * a[i + n * k];
    }
  }
}

// Solves (I - h J) x = b, where x begins as b.
static void solve(const Factors *factors, double *x) {
  size_t n = factors->n;
  const double *a = factors->a;
  for (size_t k = 0; k < n; k++) {
    swap(&x[k], &x[factors->pivots[k]]);
    for (size_t i = k + 1; i < n; i++) x[i] -= x[k] * a[i + n * k];
  }
  for (size_t k = n; k-- > 0;) {
    x[k] /= a[k + n * k];
    for (size_t i = 0; i < k; i++) x[i] -= x[k] * a[i + n * k];
  }
}

// How closely a run is followed. The tolerance is for one step's error, as a share of each amount.
typedef struct { double tolerance, longest_step; long steps_per_row; } Care;

// A step's estimated error goes with the cube of its length, so one that's 0.63 as long has a quarter
// of it, which about keeps pace with the tolerance. Halving it would put steps on all the last run's
// times, and the two could then agree by sharing an error.
static Care finer(Care care) {
  return (Care){care.tolerance / 5, care.longest_step * 0.63, care.steps_per_row};
}

// A trace can grow into all the fat, so it's followed as closely as any amount, down to this size.
static const double TRACE = 1e-12;

// That's hopeless for a form that's used up as fast as it's made. So once a row has taken this many
// steps, the run measures each error against 1, and not against the amount.
enum { STEPS_FOR_TRACES = 200000 };

// A root has no derivatives where its operand has rounded to 0, as it may on the way to a clamp. A
// run does without them for up to this many minutes.
static const double BRIEFLY = 0.01;

// Whether one of the library's calls has been refused for good, and if so when and why.
typedef struct { bool is_refused; double minute; cocoa_Problem problem; } Refused;

// One pass through the program. It ends early if it's refused, or can't keep to its tolerance.
typedef struct {
  size_t rows;
  double minute, *table;
  Refused amounts;

  // The amounts' derivatives by the parameters, with a column for each. The amounts don't need
  // them, and carry on if they're refused.
  double *sensitivities;
  Refused fitting;
} Run;

static const double *final_amounts(Run run, size_t n) { return run.table + n * (ROWS - 1); }

static void drop_run(Run run) {
  free(run.table);
  free(run.sensitivities);
}

// What a run needs from step to step. The rates and their derivatives are those of `amounts`.
typedef struct {
  Equations equations;
  double tolerance, smallest;
  double *amounts, *rates, *jacobian, *by_temperature;
  double *trial, *trial_rates, *stages;
  double *rounded_off, *trial_rounded_off;  // This is carried over, so that tiny changes add up.
  double *by_parameter, *last_change;
  Factors factors;
  cocoa_NothingOrProblem last_call;  // For the rates.
  double jacobian_deadline, by_parameter_deadline;  // The minutes by which those are next needed.
} Stepper;

static Stepper new_stepper(const cocoa_Scheme *scheme, cocoa_F64Slice values, double tolerance) {
  size_t n = cocoa_Scheme_forms(scheme).size;
  return (Stepper){
      .equations = new_equations(scheme, values), .tolerance = tolerance, .smallest = TRACE,
      .amounts = zeros(n), .rates = zeros(n), .jacobian = zeros(n * n), .by_temperature = zeros(n),
      .trial = zeros(n), .trial_rates = zeros(n), .stages = zeros(4 * n),
      .rounded_off = zeros(n), .trial_rounded_off = zeros(n),
      .by_parameter = zeros(n * values.size), .last_change = zeros(n * values.size),
      .factors = {n, allocate(n, sizeof(size_t)), zeros(n * n)},
      .jacobian_deadline = 0, .by_parameter_deadline = BRIEFLY,
  };
}

static void drop_stepper(Stepper s) {
  drop_equations(s.equations);
  void *arrays[] = {s.amounts, s.rates, s.jacobian, s.by_temperature, s.trial,
                    s.trial_rates, s.stages, s.rounded_off, s.trial_rounded_off, s.by_parameter,
                    s.last_change, s.factors.pivots, s.factors.a};
  for (size_t i = 0; i < sizeof arrays / sizeof *arrays; i++) free(arrays[i]);
}

// Works out the trial's rates. A step's error can leave a trace a hair below 0, where its root is
// undefined, so that's taken for 0.
static bool find_trial_rates(Stepper *s, double minute) {
  for (size_t i = 0; i < s->equations.n; i++) {
    bool is_really_below = s->amounts[i] <= 0 && s->rates[i] < 0;
    if (s->trial[i] < 0 && s->trial[i] > -s->tolerance * TRACE && !is_really_below) s->trial[i] = 0;
  }
  s->last_call = find_net_rates(&s->equations, temperature_at(minute), s->trial, s->trial_rates);
  return s->last_call.kind == cocoa_NothingOrProblem_ok;
}

// Whether a change takes a tenth or more from an amount that's growing. An implicit step does that
// if it's much longer than the growth takes, and its own estimate of its error doesn't show it.
static bool reverses_growth(const Factors *factors, const double *amounts, const double *rates,
                            const double *change) {
  size_t n = factors->n;
  bool may_reverse = false;  // It takes a negative eigenvalue, which shows in the pivots.
  for (size_t i = 0; i < n; i++) may_reverse |= factors->pivots[i] != i || factors->a[i + n * i] < 0;
  if (!may_reverse) return false;

  double rounding = 1e-290;
  for (size_t i = 0; i < n; i++) rounding = fmax(rounding, 1e-14 * fabs(change[i]));
  for (size_t i = 0; i < n; i++) {
    if (amounts[i] >= 0 && rates[i] > 0 && -change[i] > amounts[i] / 10 + rounding) return true;
  }
  return false;
}

// Tries a step of Rodas3 (Sandu and others, 1997), a linearly implicit method of order 3. It looks
// at the rates at both ends, so it notices a jump anywhere between them. The new amounts are left in
// the trial, and it returns their estimated error, of which up to 1 is allowed.
static double try_step(Stepper *s, double minute, double h, double end) {
  size_t n = s->equations.n;
  double *k1 = s->stages, *k2 = k1 + n, *k3 = k2 + n, *k4 = k3 + n;
  double warming = temperature_at(end) - temperature_at(minute);
  factor(&s->factors, h / 2, s->jacobian);

  for (size_t i = 0; i < n; i++) k1[i] = h / 2 * (s->rates[i] + 0.5 * warming * s->by_temperature[i]);
  solve(&s->factors, k1);
  if (reverses_growth(&s->factors, s->amounts, s->rates, k1)) return INFINITY;

  for (size_t i = 0; i < n; i++) {
    k2[i] = h / 2 * (s->rates[i] + 1.5 * warming * s->by_temperature[i]) + 2 * k1[i];
    s->trial[i] = s->amounts[i] + 2 * k1[i];
  }
  solve(&s->factors, k2);
  if (!find_trial_rates(s, end)) return INFINITY;

  for (size_t i = 0; i < n; i++) k3[i] = (h * s->trial_rates[i] + k1[i] - k2[i]) / 2;
  solve(&s->factors, k3);
  if (reverses_growth(&s->factors, s->trial, s->trial_rates, k3)) return INFINITY;

  for (size_t i = 0; i < n; i++) s->trial[i] = s->amounts[i] + (2 * k1[i] + k3[i]);
  if (!find_trial_rates(s, end)) return INFINITY;

  for (size_t i = 0; i < n; i++) k4[i] = (h * s->trial_rates[i] + k1[i] - k2[i]) / 2 - 4 * k3[i] / 3;
  solve(&s->factors, k4);

  double error = 0;
  for (size_t i = 0; i < n; i++) {
    double change = 2 * k1[i] + k3[i] + k4[i] + s->rounded_off[i];
    s->trial[i] = s->amounts[i] + change;
    s->trial_rounded_off[i] = change - (s->trial[i] - s->amounts[i]);
    if (!isfinite(s->trial[i])) return INFINITY;

    double size = fmax(fabs(s->amounts[i]), fabs(s->trial[i])) + s->smallest;
    error = fmax(error, fabs(k4[i]) / (s->tolerance * fmin(size, 1)));
  }
  return error;
}

// A call for derivatives that succeeds puts their deadline off. One that fails once the deadline has
// come is refused for good, as of that deadline.
static void record_call(cocoa_NothingOrProblem call, double minute, double *deadline, Refused *refused) {
  if (call.kind == cocoa_NothingOrProblem_ok) *deadline = minute + BRIEFLY;
  else if (minute >= *deadline) *refused = (Refused){true, *deadline, call.failed};
}

// Makes the trial the run's amounts.
static void accept(Stepper *s, Run *run, double minute) {
  size_t n = s->equations.n;
  run->minute = minute;
  memcpy(s->amounts, s->trial, n * sizeof(double));
  memcpy(s->rates, s->trial_rates, n * sizeof(double));
  memcpy(s->rounded_off, s->trial_rounded_off, n * sizeof(double));
  if (minute == run->rows * MINUTES_PER_ROW) {
    memcpy(run->table + n * run->rows++, s->amounts, n * sizeof(double));
  }

  cocoa_NothingOrProblem call =
      find_derivatives(&s->equations, temperature_at(minute), s->amounts, s->jacobian, s->by_temperature);
  record_call(call, minute, &s->jacobian_deadline, &run->amounts);
  if (call.kind == cocoa_NothingOrProblem_ok) return;

  memset(s->jacobian, 0, n * n * sizeof(double));
  memset(s->by_temperature, 0, n * sizeof(double));
}

// The sensitivities S follow S' = J S + by_parameter. This takes them over the step that was just
// accepted, by the backward formula of order 2. The ratio is that of its length to the last step's.
static void follow_sensitivities(Stepper *s, Run *run, double h, double ratio) {
  size_t n = s->equations.n, size = n * s->equations.values.size;
  cocoa_NothingOrProblem call =
      find_parameter_derivatives(&s->equations, temperature_at(run->minute), s->amounts, s->by_parameter);
  record_call(call, run->minute, &s->by_parameter_deadline, &run->fitting);
  if (call.kind != cocoa_NothingOrProblem_ok) memset(s->by_parameter, 0, size * sizeof(double));

  double weight = h * (1 + ratio) / (1 + 2 * ratio), memory = ratio * ratio / (1 + 2 * ratio);
  factor(&s->factors, weight, s->jacobian);
  for (size_t at = 0; at < size; at += n) {
    double *column = run->sensitivities + at, *change = s->last_change + at;
    for (size_t i = 0; i < n; i++) {
      double before = column[i];
      column[i] += memory * change[i] + weight * s->by_parameter[at + i];
      change[i] = -before;
    }
    solve(&s->factors, column);
    for (size_t i = 0; i < n; i++) change[i] += column[i];
  }
}

// Steps on until the table is full, the derivatives are refused, or the steps are too short or too many.
static void take_steps(Stepper *s, Run *run, Care care, bool is_fitting) {
  double h = care.longest_step, last_h = INFINITY;
  long steps = 0;  // Since the last row.
  while (run->rows < ROWS && !run->amounts.is_refused && h > 1e-300 && steps < care.steps_per_row) {
    if (steps++ == STEPS_FOR_TRACES) s->smallest = 1;

    double row_minute = run->rows * MINUTES_PER_ROW, left = row_minute - run->minute;
    h = left / ceil(left / h);
    double end = h == left ? row_minute : run->minute + h;
    double error = try_step(s, run->minute, h, end);

    // A step may be too short for the clock to show. It still ticks, so that it can pass a jump.
    end = fmax(end, nextafter(run->minute, MINUTES));
    if (error <= 1 && !find_trial_rates(s, end)) error = INFINITY;
    if (error <= 1) {
      accept(s, run, end);
      if (is_fitting && !run->fitting.is_refused) follow_sensitivities(s, run, h, h / last_h);
      last_h = h;
      if (end == row_minute) steps = 0;
    }
    h = fmin(h * fmin(fmax(0.8 / cbrt(error), 0.2), 2), care.longest_step);
  }
}

// Takes one unit of the first form through the program, in steps that keep to the tolerance.
static Run run_program(const cocoa_Scheme *scheme, cocoa_F64Slice values, Care care, bool is_fitting) {
  Stepper s = new_stepper(scheme, values, care.tolerance);
  size_t n = s.equations.n;
  Run run = {.table = zeros(n * ROWS), .sensitivities = zeros(n * values.size)};

  s.trial[0] = 1;
  if (find_trial_rates(&s, 0)) {
    accept(&s, &run, 0);
    take_steps(&s, &run, care, is_fitting);
  }

  if (s.last_call.kind != cocoa_NothingOrProblem_ok) {
    run.amounts = (Refused){true, run.minute, s.last_call.failed};
  }
  drop_stepper(s);
  return run;
}

// How far an amount in the table may be from the truth. Two runs have to agree to half of it.
static const double ACCURACY = 0.001;

// This bounds the time that's spent on a table that won't settle. The last try has a tolerance of
// 5e-11, and takes at least half a million steps.
enum { TABLE_TRIES = 9 };

// Returns how many of their first rows agree.
static size_t count_agreeing_rows(Run a, Run b, size_t n) {
  size_t at = 0, size = n * (a.rows < b.rows ? a.rows : b.rows);
  while (at < size && fabs(a.table[at] - b.table[at]) <= ACCURACY / 2) at++;
  return at / n;
}

// Runs the program ever more closely, until two runs agree or there's no hope that they will. It
// returns the last, and sets how many of its rows have passed that check.
static Run find_table(const cocoa_Scheme *scheme, cocoa_F64Slice values, size_t *checked) {
  Care care = {.tolerance = 1e-4, .longest_step = 0.01, .steps_per_row = 2000000};
  Run coarse = run_program(scheme, values, care, false);
  for (int tries = TABLE_TRIES;; tries--) {
    care = finer(care);
    Run fine = run_program(scheme, values, care, false);
    *checked = count_agreeing_rows(coarse, fine, cocoa_Scheme_forms(scheme).size);
    bool is_settled = *checked == fine.rows && *checked == coarse.rows;
    bool is_worn_out = fine.rows < ROWS && !fine.amounts.is_refused;
    drop_run(coarse);
    if (is_settled || is_worn_out || tries == 1) return fine;
    coarse = fine;
  }
}

static void print_row(const Equations *equations, double minute, const double *amounts) {
  const cocoa_Scheme *scheme = equations->scheme;
  cocoa_IntOrNoneOrProblem dominant = find_dominant(equations, temperature_at(minute), amounts);
  if (dominant.kind != cocoa_IntOrNoneOrProblem_ok) give_up(scheme, minute, dominant.failed);

  printf("%6.0f %5.1f", minute, temperature_at(minute));
  for (size_t i = 0; i < equations->n; i++) printf(" %8.5f", amounts[i]);
  if (dominant.ok.is_some) {
    printf("  %.*s", TEXT(cocoa_Scheme_transformations(scheme).data[dominant.ok.value].name));
  }
  printf("\n");
}

// Prints the rows that pass their check, and returns their run if that's all of them.
static Run print_table(const cocoa_Scheme *scheme, cocoa_F64Slice values) {
  cocoa_FormSlice forms = cocoa_Scheme_forms(scheme);
  size_t n = forms.size, checked;
  printf("\nminute     T");
  for (size_t i = 0; i < n; i++) printf(" %8.*s", TEXT(forms.data[i].name));
  printf("  dominant\n");

  Run run = find_table(scheme, values, &checked);
  Equations equations = new_equations(scheme, values);
  for (size_t row = 0; row < checked; row++) print_row(&equations, row * MINUTES_PER_ROW, run.table + n * row);
  drop_equations(equations);

  if (checked < ROWS) {
    if (checked == run.rows && run.amounts.is_refused) {
      give_up(scheme, run.amounts.minute, run.amounts.problem);
    }

    fflush(stdout);
    fprintf(stderr, "At minute %.2f, the amounts can't be found to within %g.\n",
            fmin(run.minute, checked * MINUTES_PER_ROW), ACCURACY);
    exit(1);
  }

  double fat = 0;
  for (size_t i = 0; i < n; i++) fat += forms.data[i].fat * final_amounts(run, n)[i];
  printf("\nThe fat began at %lld and ended at %.10f.\n", (long long)forms.data[0].fat, fat);
  return run;
}

// A final derivative is close enough if its error is below this share of it, or if its error times
// the parameter's value is below the table's accuracy. The check allows half of that.
static const double SLOPE_ACCURACY = 0.01;

// These tries take the nudge from a thousandth of a parameter down to 3e-7 of it. Each costs more
// than the last, and a parameter that moves a jump fails them all.
enum { SLOPE_TRIES = 6 };

// Whether a run's sensitivities by one parameter are borne out by nudging that parameter each way.
// They're sums of the library's slopes, which know nothing of a jump or a stop that it moves.
static bool is_borne_out(const cocoa_Scheme *scheme, cocoa_MutableF64Slice values, size_t p, Care care,
                         Run run) {
  size_t n = cocoa_Scheme_forms(scheme).size;
  const double *slopes = run.sensitivities + n * p, *final = final_amounts(run, n);

  // A value of 0 has no size of its own, so it gets one that would move no amount by more than 1.
  double value = values.data[p], steepest = 1;
  for (size_t i = 0; i < n; i++) steepest = fmax(steepest, fabs(slopes[i]));
  double size = value != 0 ? fabs(value) : 1 / steepest;

  bool agrees = true, has_side = false;
  for (int side = -1; side <= 1 && agrees; side += 2) {
    // With a smaller nudge, an error that matters could hide within the runs' own tolerance.
    values.data[p] = value + side * 1e5 * care.tolerance * size;
    Run nudged = run_program(scheme, (cocoa_F64Slice){values.data, values.size}, care, false);

    // A parameter may be at the end of its range, as the exponent of an amount of 0 is at 1.
    if (!nudged.amounts.is_refused) {
      has_side = true;
      agrees = nudged.rows == ROWS;
      for (size_t i = 0; i < n && agrees; i++) {
        double slope = (final_amounts(nudged, n)[i] - final[i]) / (values.data[p] - value);
        agrees = isfinite(slope) &&
                 fabs(slopes[i] - slope) <= fmax(SLOPE_ACCURACY * fabs(slope), ACCURACY / size) / 2;
      }
    }
    drop_run(nudged);
  }
  values.data[p] = value;
  return agrees && has_side;
}

// Fills in the column of each parameter whose final derivatives pass their check, and marks it as
// found. One that fails is tried again more closely, since its nudge may have been too large. It
// returns whether the library refused its own slopes, which it does for all the parameters at once.
static Refused find_sensitivities(const cocoa_Scheme *scheme, cocoa_MutableF64Slice values, Run table,
                                  double *sensitivities, bool *is_found) {
  size_t n = cocoa_Scheme_forms(scheme).size, missing = values.size;
  Care care = {.tolerance = 1e-8, .longest_step = 0.01, .steps_per_row = STEPS_FOR_TRACES};
  for (int tries = SLOPE_TRIES; tries > 0 && missing > 0; tries--, care = finer(care)) {
    Run run = run_program(scheme, (cocoa_F64Slice){values.data, values.size}, care, true);
    if (run.rows < ROWS || run.fitting.is_refused) {
      drop_run(run);
      return run.fitting;
    }

    bool matches_table = count_agreeing_rows(table, run, n) == ROWS;
    for (size_t p = 0; p < values.size && matches_table; p++) {
      if (is_found[p] || !is_borne_out(scheme, values, p, care, run)) continue;

      memcpy(sensitivities + n * p, run.sensitivities + n * p, n * sizeof(double));
      is_found[p] = true;
      missing--;
    }
    drop_run(run);
  }
  return (Refused){.is_refused = false};
}

// Prints the final derivatives that pass their check, and returns whether they all did.
static bool print_sensitivities(const cocoa_Scheme *scheme, cocoa_MutableF64Slice values, Run table) {
  cocoa_FormSlice forms = cocoa_Scheme_forms(scheme);
  cocoa_ParameterSlice parameters = cocoa_Scheme_parameters(scheme);
  double *sensitivities = zeros(forms.size * values.size);
  bool *is_found = allocate(values.size, sizeof(bool)), are_all_found = true;
  Refused fitting = find_sensitivities(scheme, values, table, sensitivities, is_found);

  for (size_t p = 0; p < parameters.size; p++) {
    cocoa_Text parameter = parameters.data[p].name;
    if (!is_found[p]) {
      if (are_all_found && fitting.is_refused) report(scheme, fitting.minute, fitting.problem);
      fflush(stdout);
      fprintf(stderr, "The final derivatives by %.*s didn't pass their check, and are declined.\n",
              TEXT(parameter));
      are_all_found = false;
      continue;
    }

    printf("\n");
    for (size_t i = 0; i < forms.size; i++) {
      printf("Final %.*s, by %.*s: %.6g\n", TEXT(forms.data[i].name), TEXT(parameter),
             sensitivities[i + forms.size * p]);
    }
  }

  free(sensitivities);
  free(is_found);
  return are_all_found;
}

int main(int argc, char **argv) {
  if (argc < 2) {
    fprintf(stderr, "Usage: temper SCHEME [NAME=VALUE ...]\n");
    return 2;
  }

  cocoa_Scheme scheme = compile_file(argv[1]);
  cocoa_MutableF64Slice values = read_settings(&scheme, argc - 2, argv + 2);
  print_totals(&scheme);
  print_jacobian(&scheme);
  Run table = print_table(&scheme, (cocoa_F64Slice){values.data, values.size});
  bool is_complete = print_sensitivities(&scheme, values, table);
  drop_run(table);
  free(values.data);
  cocoa_drop_Scheme(&scheme);
  if (fflush(stdout) || ferror(stdout)) die("standard output");
  return is_complete ? 0 : 1;
}
