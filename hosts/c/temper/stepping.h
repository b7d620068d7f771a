// Takes one run through the program, with each step as long as its error allows.
#pragma once
#include <math.h>
#include <stdlib.h>
#include <string.h>
#include "allocation.h"
#include "library.h"
#include "matrix.h"
#include "program.h"

// How closely a run is followed. The tolerance is for one step's error, as a share of each amount.
typedef struct { double tolerance, longest_step; long steps_per_row; } Care;

// A step's estimated error goes with the cube of its length, so one that's 0.63 as long has a quarter
// of it, which about keeps pace with the tolerance. Halving it would put steps on all the last run's
// times, and the two could then agree by sharing an error.
static Care finer(Care care) {
  return (Care){care.tolerance / 5, care.longest_step * 0.63, care.steps_per_row};
}

// A trace can grow into all the fat, so it's followed as closely as any amount, down to this size.
static const double TRACE = 1e-12;

// That's hopeless for a form that's used up as fast as it's made. So once a row has taken this many
// steps, the run measures each error against 1, and not against the amount.
enum { STEPS_FOR_TRACES = 200000 };

// A root has no derivatives where its operand has rounded to 0, as it may on the way to a clamp. A
// run does without them for up to this many minutes.
static const double BRIEFLY = 0.01;

// Whether one of the library's calls has been refused for good, and if so when and why.
typedef struct { bool is_refused; double minute; cocoa_Problem problem; } Refused;

// One pass through the program. It ends early if it's refused, or can't keep to its tolerance.
typedef struct {
  size_t rows;
  double minute, *table;
  Refused amounts;

  // The amounts' derivatives by the parameters, with a column for each. The amounts don't need
  // them, and carry on if they're refused.
  double *sensitivities;
  Refused fitting;
} Run;

static const double *final_amounts(Run run, size_t n) { return run.table + n * (ROWS - 1); }

static void drop_run(Run run) {
  free(run.table);
  free(run.sensitivities);
}

// What a run needs from step to step. The rates and their derivatives are those of `amounts`.
typedef struct {
  Equations equations;
  double tolerance, smallest;
  double *amounts, *rates, *jacobian, *by_temperature;
  double *trial, *trial_rates, *stages;
  double *rounded_off, *trial_rounded_off;  // This is carried over, so that tiny changes add up.
  double *by_parameter, *last_change;
  Factors factors;
  cocoa_NothingOrProblem last_call;  // For the rates.
  double jacobian_deadline, by_parameter_deadline;  // The minutes by which those are next needed.
} Stepper;

static Stepper new_stepper(const cocoa_Scheme *scheme, cocoa_F64Slice values, double tolerance) {
  size_t n = cocoa_Scheme_forms(scheme).size;
  return (Stepper){
      .equations = new_equations(scheme, values), .tolerance = tolerance, .smallest = TRACE,
      .amounts = zeros(n), .rates = zeros(n), .jacobian = zeros(n * n), .by_temperature = zeros(n),
      .trial = zeros(n), .trial_rates = zeros(n), .stages = zeros(4 * n),
      .rounded_off = zeros(n), .trial_rounded_off = zeros(n),
      .by_parameter = zeros(n * values.size), .last_change = zeros(n * values.size),
      .factors = {n, allocate(n, sizeof(size_t)), zeros(n * n)},
      .jacobian_deadline = 0, .by_parameter_deadline = BRIEFLY,
  };
}

static void drop_stepper(Stepper s) {
  drop_equations(s.equations);
  void *arrays[] = {s.amounts, s.rates, s.jacobian, s.by_temperature, s.trial,
                    s.trial_rates, s.stages, s.rounded_off, s.trial_rounded_off, s.by_parameter,
                    s.last_change, s.factors.pivots, s.factors.a};
  for (size_t i = 0; i < sizeof arrays / sizeof *arrays; i++) free(arrays[i]);
}

// Works out the trial's rates. A step's error can leave a trace a hair below 0, where its root is
// undefined, so that's taken for 0.
static bool find_trial_rates(Stepper *s, double minute) {
  for (size_t i = 0; i < s->equations.n; i++) {
    bool is_really_below = s->amounts[i] <= 0 && s->rates[i] < 0;
    if (s->trial[i] < 0 && s->trial[i] > -s->tolerance * TRACE && !is_really_below) s->trial[i] = 0;
  }
  s->last_call = find_net_rates(&s->equations, temperature_at(minute), s->trial, s->trial_rates);
  return s->last_call.kind == cocoa_NothingOrProblem_ok;
}

// Whether a change takes a tenth or more from an amount that's growing. An implicit step does that
// if it's much longer than the growth takes, and its own estimate of its error doesn't show it.
static bool reverses_growth(const Factors *factors, const double *amounts, const double *rates,
                            const double *change) {
  size_t n = factors->n;
  bool may_reverse = false;  // It takes a negative eigenvalue, which shows in the pivots.
  for (size_t i = 0; i < n; i++) may_reverse |= factors->pivots[i] != i || factors->a[i + n * i] < 0;
  if (!may_reverse) return false;

  double rounding = 1e-290;
  for (size_t i = 0; i < n; i++) rounding = fmax(rounding, 1e-14 * fabs(change[i]));
  for (size_t i = 0; i < n; i++) {
    if (amounts[i] >= 0 && rates[i] > 0 && -change[i] > amounts[i] / 10 + rounding) return true;
  }
  return false;
}

// Tries a step of Rodas3 (Sandu and others, 1997), a linearly implicit method of order 3. It looks
// at the rates at both ends, so it notices a jump anywhere between them. The new amounts are left in
// the trial, and it returns their estimated error, of which up to 1 is allowed.
static double try_step(Stepper *s, double minute, double h, double end) {
  size_t n = s->equations.n;
  double *k1 = s->stages, *k2 = k1 + n, *k3 = k2 + n, *k4 = k3 + n;
  double warming = temperature_at(end) - temperature_at(minute);
  factor(&s->factors, h / 2, s->jacobian);

  for (size_t i = 0; i < n; i++) k1[i] = h / 2 * (s->rates[i] + 0.5 * warming * s->by_temperature[i]);
  solve(&s->factors, k1);
  if (reverses_growth(&s->factors, s->amounts, s->rates, k1)) return INFINITY;

  for (size_t i = 0; i < n; i++) {
    k2[i] = h / 2 * (s->rates[i] + 1.5 * warming * s->by_temperature[i]) + 2 * k1[i];
    s->trial[i] = s->amounts[i] + 2 * k1[i];
  }
  solve(&s->factors, k2);
  if (!find_trial_rates(s, end)) return INFINITY;

  for (size_t i = 0; i < n; i++) k3[i] = (h * s->trial_rates[i] + k1[i] - k2[i]) / 2;
  solve(&s->factors, k3);
  if (reverses_growth(&s->factors, s->trial, s->trial_rates, k3)) return INFINITY;

  for (size_t i = 0; i < n; i++) s->trial[i] = s->amounts[i] + (2 * k1[i] + k3[i]);
  if (!find_trial_rates(s, end)) return INFINITY;

  for (size_t i = 0; i < n; i++) k4[i] = (h * s->trial_rates[i] + k1[i] - k2[i]) / 2 - 4 * k3[i] / 3;
  solve(&s->factors, k4);

  double error = 0;
  for (size_t i = 0; i < n; i++) {
    double change = 2 * k1[i] + k3[i] + k4[i] + s->rounded_off[i];
    s->trial[i] = s->amounts[i] + change;
    s->trial_rounded_off[i] = change - (s->trial[i] - s->amounts[i]);
    if (!isfinite(s->trial[i])) return INFINITY;

    double size = fmax(fabs(s->amounts[i]), fabs(s->trial[i])) + s->smallest;
    error = fmax(error, fabs(k4[i]) / (s->tolerance * fmin(size, 1)));
  }
  return error;
}

// A call for derivatives that succeeds puts their deadline off. One that fails once the deadline has
// come is refused for good, as of that deadline.
static void record_call(cocoa_NothingOrProblem call, double minute, double *deadline, Refused *refused) {
  if (call.kind == cocoa_NothingOrProblem_ok) *deadline = minute + BRIEFLY;
  else if (minute >= *deadline) *refused = (Refused){true, *deadline, call.failed};
}

// Makes the trial the run's amounts.
static void accept(Stepper *s, Run *run, double minute) {
  size_t n = s->equations.n;
  run->minute = minute;
  memcpy(s->amounts, s->trial, n * sizeof(double));
  memcpy(s->rates, s->trial_rates, n * sizeof(double));
  memcpy(s->rounded_off, s->trial_rounded_off, n * sizeof(double));
  if (minute == run->rows * MINUTES_PER_ROW) {
    memcpy(run->table + n * run->rows++, s->amounts, n * sizeof(double));
  }

  cocoa_NothingOrProblem call =
      find_derivatives(&s->equations, temperature_at(minute), s->amounts, s->jacobian, s->by_temperature);
  record_call(call, minute, &s->jacobian_deadline, &run->amounts);
  if (call.kind == cocoa_NothingOrProblem_ok) return;

  memset(s->jacobian, 0, n * n * sizeof(double));
  memset(s->by_temperature, 0, n * sizeof(double));
}

// The sensitivities S follow S' = J S + by_parameter. This takes them over the step that was just
// accepted, by the backward formula of order 2. The ratio is that of its length to the last step's.
static void follow_sensitivities(Stepper *s, Run *run, double h, double ratio) {
  size_t n = s->equations.n, size = n * s->equations.values.size;
  cocoa_NothingOrProblem call =
      find_parameter_derivatives(&s->equations, temperature_at(run->minute), s->amounts, s->by_parameter);
  record_call(call, run->minute, &s->by_parameter_deadline, &run->fitting);
  if (call.kind != cocoa_NothingOrProblem_ok) memset(s->by_parameter, 0, size * sizeof(double));

  double weight = h * (1 + ratio) / (1 + 2 * ratio), memory = ratio * ratio / (1 + 2 * ratio);
  factor(&s->factors, weight, s->jacobian);
  for (size_t at = 0; at < size; at += n) {
    double *column = run->sensitivities + at, *change = s->last_change + at;
    for (size_t i = 0; i < n; i++) {
      double before = column[i];
      column[i] += memory * change[i] + weight * s->by_parameter[at + i];
      change[i] = -before;
    }
    solve(&s->factors, column);
    for (size_t i = 0; i < n; i++) change[i] += column[i];
  }
}

// Steps on until the table is full, the derivatives are refused, or the steps are too short or too many.
static void take_steps(Stepper *s, Run *run, Care care, bool is_fitting) {
  double h = care.longest_step, last_h = INFINITY;
  long steps = 0;  // Since the last row.
  while (run->rows < ROWS && !run->amounts.is_refused && h > 1e-300 && steps < care.steps_per_row) {
    if (steps++ == STEPS_FOR_TRACES) s->smallest = 1;

    double row_minute = run->rows * MINUTES_PER_ROW, left = row_minute - run->minute;
    h = left / ceil(left / h);
    double end = h == left ? row_minute : run->minute + h;
    double error = try_step(s, run->minute, h, end);

    // A step may be too short for the clock to show. It still ticks, so that it can pass a jump.
    end = fmax(end, nextafter(run->minute, MINUTES));
    if (error <= 1 && !find_trial_rates(s, end)) error = INFINITY;
    if (error <= 1) {
      accept(s, run, end);
      if (is_fitting && !run->fitting.is_refused) follow_sensitivities(s, run, h, h / last_h);
      last_h = h;
      if (end == row_minute) steps = 0;
    }
    h = fmin(h * fmin(fmax(0.8 / cbrt(error), 0.2), 2), care.longest_step);
  }
}

// Takes one unit of the first form through the program, in steps that keep to the tolerance.
static Run run_program(const cocoa_Scheme *scheme, cocoa_F64Slice values, Care care, bool is_fitting) {
  Stepper s = new_stepper(scheme, values, care.tolerance);
  size_t n = s.equations.n;
  Run run = {.table = zeros(n * ROWS), .sensitivities = zeros(n * values.size)};

  s.trial[0] = 1;
  if (find_trial_rates(&s, 0)) {
    accept(&s, &run, 0);
    take_steps(&s, &run, care, is_fitting);
  }

  if (s.last_call.kind != cocoa_NothingOrProblem_ok) {
    run.amounts = (Refused){true, run.minute, s.last_call.failed};
  }
  drop_stepper(s);
  return run;
}
