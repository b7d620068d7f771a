// Checks the table and the final derivatives, by comparing runs.
#pragma once
#include <math.h>
#include <string.h>
#include "program.h"
#include "stepping.h"

// How far an amount in the table may be from the truth. Two runs have to agree to half of it.
static const double ACCURACY = 0.001;

// This bounds the time that's spent on a table that won't settle. The last try has a tolerance of
// 5e-11, and takes at least half a million steps.
enum { TABLE_TRIES = 9 };

// Returns how many of their first rows agree.
static size_t count_agreeing_rows(Run a, Run b, size_t n) {
  size_t at = 0, size = n * (a.rows < b.rows ? a.rows : b.rows);
  while (at < size && fabs(a.table[at] - b.table[at]) <= ACCURACY / 2) at++;
  return at / n;
}

// Runs the program ever more closely, until two runs agree or there's no hope that they will. It
// returns the last, and sets how many of its rows have passed that check.
static Run find_table(const cocoa_Scheme *scheme, cocoa_F64Slice values, size_t *checked) {
  Care care = {.tolerance = 1e-4, .longest_step = 0.01, .steps_per_row = 2000000};
  Run coarse = run_program(scheme, values, care, false);
  for (int tries = TABLE_TRIES;; tries--) {
    care = finer(care);
    Run fine = run_program(scheme, values, care, false);
    *checked = count_agreeing_rows(coarse, fine, cocoa_Scheme_forms(scheme).size);
    bool is_settled = *checked == fine.rows && *checked == coarse.rows;
    bool is_worn_out = fine.rows < ROWS && !fine.amounts.is_refused;
    drop_run(coarse);
    if (is_settled || is_worn_out || tries == 1) return fine;
    coarse = fine;
  }
}

// A final derivative is close enough if its error is below this share of it, or if its error times
// the parameter's value is below the table's accuracy. The check allows half of that.
static const double SLOPE_ACCURACY = 0.01;

// These tries take the nudge from a thousandth of a parameter down to 3e-7 of it. Each costs more
// than the last, and a parameter that moves a jump fails them all.
enum { SLOPE_TRIES = 6 };

// Whether a run's sensitivities by one parameter are borne out by nudging that parameter each way.
// They're sums of the library's slopes, which know nothing of a jump or a stop that it moves.
static bool is_borne_out(const cocoa_Scheme *scheme, cocoa_MutableF64Slice values, size_t p, Care care,
                         Run run) {
  size_t n = cocoa_Scheme_forms(scheme).size;
  const double *slopes = run.sensitivities + n * p, *final = final_amounts(run, n);

  // A value of 0 has no size of its own, so it gets one that would move no amount by more than 1.
  double value = values.data[p], steepest = 1;
  for (size_t i = 0; i < n; i++) steepest = fmax(steepest, fabs(slopes[i]));
  double size = value != 0 ? fabs(value) : 1 / steepest;

  bool agrees = true, has_side = false;
  for (int side = -1; side <= 1 && agrees; side += 2) {
    // With a smaller nudge, an error that matters could hide within the runs' own tolerance.
    values.data[p] = value + side * 1e5 * care.tolerance * size;
    Run nudged = run_program(scheme, (cocoa_F64Slice){values.data, values.size}, care, false);

    // A parameter may be at the end of its range, as the exponent of an amount of 0 is at 1.
    if (!nudged.amounts.is_refused) {
      has_side = true;
      agrees = nudged.rows == ROWS;
      for (size_t i = 0; i < n && agrees; i++) {
        double slope = (final_amounts(nudged, n)[i] - final[i]) / (values.data[p] - value);
        agrees = isfinite(slope) &&
                 fabs(slopes[i] - slope) <= fmax(SLOPE_ACCURACY * fabs(slope), ACCURACY / size) / 2;
      }
    }
    drop_run(nudged);
  }
  values.data[p] = value;
  return agrees && has_side;
}

// Fills in the column of each parameter whose final derivatives pass their check, and marks it as
// found. One that fails is tried again more closely, since its nudge may have been too large. It
// returns whether the library refused its own slopes, which it does for all the parameters at once.
static Refused find_sensitivities(const cocoa_Scheme *scheme, cocoa_MutableF64Slice values, Run table,
                                  double *sensitivities, bool *is_found) {
  size_t n = cocoa_Scheme_forms(scheme).size, missing = values.size;
  Care care = {.tolerance = 1e-8, .longest_step = 0.01, .steps_per_row = STEPS_FOR_TRACES};
  for (int tries = SLOPE_TRIES; tries > 0 && missing > 0; tries--, care = finer(care)) {
    Run run = run_program(scheme, (cocoa_F64Slice){values.data, values.size}, care, true);
    if (run.rows < ROWS || run.fitting.is_refused) {
      drop_run(run);
      return run.fitting;
    }

    bool matches_table = count_agreeing_rows(table, run, n) == ROWS;
    for (size_t p = 0; p < values.size && matches_table; p++) {
      if (is_found[p] || !is_borne_out(scheme, values, p, care, run)) continue;

      memcpy(sensitivities + n * p, run.sensitivities + n * p, n * sizeof(double));
      is_found[p] = true;
      missing--;
    }
    drop_run(run);
  }
  return (Refused){.is_refused = false};
}
