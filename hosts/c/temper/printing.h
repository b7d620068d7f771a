// Prints what the library found, the numbers that pass their checks, and why any didn't.
#pragma once
#include <math.h>
#include <stdio.h>
#include <stdlib.h>
#include "allocation.h"
#include "checking.h"
#include "library.h"
#include "program.h"

static void print_totals(const cocoa_Scheme *scheme) {
  cocoa_FormSlice forms = cocoa_Scheme_forms(scheme);
  cocoa_TotalSlice totals = cocoa_Scheme_totals(scheme);
  for (size_t t = 0; t < totals.size; t++) {
    printf("Conserved:");
    for (size_t i = 0; i < forms.size; i++) {
      long long weight = totals.data[t].weights.data[i];
      if (weight) printf(" %+lld %.*s", weight, TEXT(forms.data[i].name));
    }
    printf("\n");
  }
}

// Prints the derivatives with respect to the amounts, apart from those that are always zero.
static void print_jacobian(const cocoa_Scheme *scheme) {
  cocoa_FormSlice forms = cocoa_Scheme_forms(scheme);
  for (size_t i = 0; i < forms.size; i++) {
    for (size_t j = 0; j < forms.size; j++) {
      // Neither call can fail, since both forms exist.
      cocoa_Partial partial = {.form = i, .quantity = {.kind = cocoa_Quantity_amount, .amount = j}};
      if (cocoa_Scheme_is_always_zero(scheme, &partial).ok) continue;

      cocoa_Text formula = cocoa_Scheme_derivative_formula(scheme, &partial).ok;
      printf("\nNet rate of %.*s, by %.*s:\n%.*s\n", TEXT(forms.data[i].name),
             TEXT(forms.data[j].name), TEXT(formula));
      cocoa_drop_Text(&formula);
    }
  }
}

static void report(const cocoa_Scheme *scheme, double minute, cocoa_Problem problem) {
  fflush(stdout);
  fprintf(stderr, "At minute %.2f, ", minute);
  if (problem.kind == cocoa_Problem_rate_not_finite) {
    cocoa_Text name = cocoa_Scheme_transformations(scheme).data[problem.rate_not_finite].name;
    fprintf(stderr, "the rate of %.*s isn't finite.\n", TEXT(name));
  } else if (problem.kind == cocoa_Problem_derivative_not_finite) {
    cocoa_Text name = cocoa_Scheme_forms(scheme).data[problem.derivative_not_finite.form].name;
    fprintf(stderr, "the net rate of %.*s has no finite derivative", TEXT(name));
    cocoa_Quantity by = problem.derivative_not_finite.quantity;
    if (by.kind == cocoa_Quantity_parameter) {
      fprintf(stderr, " by %.*s", TEXT(cocoa_Scheme_parameters(scheme).data[by.parameter].name));
    }
    fprintf(stderr, ".\n");
  } else {
    fprintf(stderr, "the solution is no longer finite.\n");
  }
}

static _Noreturn void give_up(const cocoa_Scheme *scheme, double minute, cocoa_Problem problem) {
  report(scheme, minute, problem);
  exit(1);
}

static void print_row(const Equations *equations, double minute, const double *amounts) {
  const cocoa_Scheme *scheme = equations->scheme;
  cocoa_IntOrNoneOrProblem dominant = find_dominant(equations, temperature_at(minute), amounts);
  if (dominant.kind != cocoa_IntOrNoneOrProblem_ok) give_up(scheme, minute, dominant.failed);

  printf("%6.0f %5.1f", minute, temperature_at(minute));
  for (size_t i = 0; i < equations->n; i++) printf(" %8.5f", amounts[i]);
  if (dominant.ok.is_some) {
    printf("  %.*s", TEXT(cocoa_Scheme_transformations(scheme).data[dominant.ok.value].name));
  }
  printf("\n");
}

// Prints the rows that pass their check, and returns their run if that's all of them.
static Run print_table(const cocoa_Scheme *scheme, cocoa_F64Slice values) {
  cocoa_FormSlice forms = cocoa_Scheme_forms(scheme);
  size_t n = forms.size, checked;
  printf("\nminute     T");
  for (size_t i = 0; i < n; i++) printf(" %8.*s", TEXT(forms.data[i].name));
  printf("  dominant\n");

  Run run = find_table(scheme, values, &checked);
  Equations equations = new_equations(scheme, values);
  for (size_t row = 0; row < checked; row++) print_row(&equations, row * MINUTES_PER_ROW, run.table + n * row);
  drop_equations(equations);

  if (checked < ROWS) {
    if (checked == run.rows && run.amounts.is_refused) {
      give_up(scheme, run.amounts.minute, run.amounts.problem);
    }

    fflush(stdout);
    fprintf(stderr, "At minute %.2f, the amounts can't be found to within %g.\n",
            fmin(run.minute, checked * MINUTES_PER_ROW), ACCURACY);
    exit(1);
  }

  double fat = 0;
  for (size_t i = 0; i < n; i++) fat += forms.data[i].fat * final_amounts(run, n)[i];
  printf("\nThe fat began at %lld and ended at %.10f.\n", (long long)forms.data[0].fat, fat);
  return run;
}

// Prints the final derivatives that pass their check, and returns whether they all did.
static bool print_sensitivities(const cocoa_Scheme *scheme, cocoa_MutableF64Slice values, Run table) {
  cocoa_FormSlice forms = cocoa_Scheme_forms(scheme);
  cocoa_ParameterSlice parameters = cocoa_Scheme_parameters(scheme);
  double *sensitivities = zeros(forms.size * values.size);
  bool *is_found = allocate(values.size, sizeof(bool)), are_all_found = true;
  Refused fitting = find_sensitivities(scheme, values, table, sensitivities, is_found);

  for (size_t p = 0; p < parameters.size; p++) {
    cocoa_Text parameter = parameters.data[p].name;
    if (!is_found[p]) {
      if (are_all_found && fitting.is_refused) report(scheme, fitting.minute, fitting.problem);
      fflush(stdout);
      fprintf(stderr, "The final derivatives by %.*s didn't pass their check, and are declined.\n",
              TEXT(parameter));
      are_all_found = false;
      continue;
    }

    printf("\n");
    for (size_t i = 0; i < forms.size; i++) {
      printf("Final %.*s, by %.*s: %.6g\n", TEXT(forms.data[i].name), TEXT(parameter),
             sensitivities[i + forms.size * p]);
    }
  }

  free(sensitivities);
  free(is_found);
  return are_all_found;
}
