// A small solver. It compiles a scheme, prints what the library found, and then tempers one unit of
// the scheme's first form. Run it as `temper examples/tempering.scheme`, followed by any settings
// for the scheme's parameters, such as `k=0.01`.
#include <errno.h>
#include <math.h>
#include <stdio.h>
#include <stdlib.h>
#include <string.h>
#include "cocoa.h"

// The library's text has no zero byte after it, so print it with "%.*s".
#define TEXT(text) (int)(text).size, (text).data

enum { MINUTES = 80, STEPS_PER_MINUTE = 100 };

// Cool to grow seeds, warm to melt the unstable ones, and cool again to set.
static const struct { double minute, celsius; } PROGRAM[] = {
    {0, 45}, {10, 25}, {20, 25}, {25, 31.5}, {35, 31.5}, {55, 18}, {MINUTES, 18},
};

static double temperature_at(double minute) {
  size_t i = 1;
  while (PROGRAM[i].minute < minute) i++;
  double share = (minute - PROGRAM[i - 1].minute) / (PROGRAM[i].minute - PROGRAM[i - 1].minute);
  return PROGRAM[i - 1].celsius + share * (PROGRAM[i].celsius - PROGRAM[i - 1].celsius);
}

static _Noreturn void die(const char *what) {
  perror(what);
  exit(1);
}

static cocoa_MutableF64Slice new_array(size_t size) {
  double *data = calloc(size, sizeof(double));
  if (!data && size) die("calloc");
  return (cocoa_MutableF64Slice){data, size};
}

static cocoa_Scheme compile_file(const char *path) {
  FILE *file = fopen(path, "rb");
  if (!file) die(path);

  uint8_t *source = NULL;
  size_t size = 0;
  while (!feof(file)) {
    if (!(source = realloc(source, size + BUFSIZ))) die("realloc");
    size += fread(source + size, 1, BUFSIZ, file);
    if (ferror(file)) die(path);
  }
  fclose(file);

  cocoa_SchemeOrRefusal compiled = cocoa_Scheme_compile((cocoa_Bytes){source, size});
  free(source);
  if (compiled.kind == cocoa_SchemeOrRefusal_ok) return compiled.ok;

  cocoa_Refusal *refusal = &compiled.failed;
  fprintf(stderr, "%s:%lld:%lld: %.*s\n", path, (long long)refusal->line, (long long)refusal->column,
          TEXT(refusal->message));
  cocoa_drop_Refusal(refusal);
  exit(1);
}

static _Noreturn void refuse(const char *setting, const char *why) {
  fprintf(stderr, "%s: %s\n", setting, why);
  exit(2);
}

// Reads a decimal number that a double can hold, with nothing around it.
static bool parse_number(const char *text, double *number) {
  char *end;
  errno = 0;
  *number = strtod(text, &end);
  bool is_decimal = end != text && !*end && !text[strspn(text, "0123456789+-.eE")];
  return is_decimal && isfinite(*number) && (*number != 0 || errno != ERANGE);
}

static bool is_named(cocoa_Parameter parameter, const char *name, size_t size) {
  return parameter.name.size == size && memcmp(parameter.name.data, name, size) == 0;
}

// Returns a value for each parameter, which is the written one unless a setting names it.
static cocoa_MutableF64Slice read_settings(const cocoa_Scheme *scheme, int count, char **settings) {
  cocoa_ParameterSlice parameters = cocoa_Scheme_parameters(scheme);
  cocoa_MutableF64Slice values = new_array(parameters.size);
  for (size_t p = 0; p < parameters.size; p++) values.data[p] = parameters.data[p].value;

  for (int i = 0; i < count; i++) {
    const char *setting = settings[i];
    size_t size = strcspn(setting, "="), p = 0;
    if (!setting[size]) refuse(setting, "expected a setting such as k=0.01");

    while (p < parameters.size && !is_named(parameters.data[p], setting, size)) p++;
    if (p == parameters.size) refuse(setting, "the scheme has no such parameter");
    for (int earlier = 0; earlier < i; earlier++) {
      if (strncmp(settings[earlier], setting, size + 1) == 0) refuse(setting, "that's already been set");
    }
    if (!parse_number(setting + size + 1, &values.data[p])) refuse(setting, "expected a finite number");
  }
  return values;
}

static void print_totals(const cocoa_Scheme *scheme) {
  cocoa_FormSlice forms = cocoa_Scheme_forms(scheme);
  cocoa_TotalSlice totals = cocoa_Scheme_totals(scheme);
  for (size_t t = 0; t < totals.size; t++) {
    printf("Conserved:");
    for (size_t i = 0; i < forms.size; i++) {
      long long weight = totals.data[t].weights.data[i];
      if (weight) printf(" %+lld %.*s", weight, TEXT(forms.data[i].name));
    }
    printf("\n");
  }
}

// Prints the derivatives with respect to the amounts, apart from those that are always zero.
static void print_jacobian(const cocoa_Scheme *scheme) {
  cocoa_FormSlice forms = cocoa_Scheme_forms(scheme);
  for (size_t i = 0; i < forms.size; i++) {
    for (size_t j = 0; j < forms.size; j++) {
      // Neither call can fail, since both forms exist.
      cocoa_Partial partial = {.form = i, .quantity = {.kind = cocoa_Quantity_amount, .amount = j}};
      if (cocoa_Scheme_is_always_zero(scheme, &partial).ok) continue;

      cocoa_Text formula = cocoa_Scheme_derivative_formula(scheme, &partial).ok;
      printf("\nNet rate of %.*s, by %.*s:\n%.*s\n", TEXT(forms.data[i].name),
             TEXT(forms.data[j].name), TEXT(formula));
      cocoa_drop_Text(&formula);
    }
  }
}

static _Noreturn void give_up(const cocoa_Scheme *scheme, double minute, cocoa_Problem problem) {
  fflush(stdout);
  fprintf(stderr, "At minute %.2f, ", minute);
  if (problem.kind == cocoa_Problem_rate_not_finite) {
    cocoa_Text name = cocoa_Scheme_transformations(scheme).data[problem.rate_not_finite].name;
    fprintf(stderr, "the rate of %.*s isn't finite.\n", TEXT(name));
  } else if (problem.kind == cocoa_Problem_derivative_not_finite) {
    cocoa_Text name = cocoa_Scheme_forms(scheme).data[problem.derivative_not_finite.form].name;
    fprintf(stderr, "the net rate of %.*s has no finite derivative", TEXT(name));
    cocoa_Quantity by = problem.derivative_not_finite.quantity;
    if (by.kind == cocoa_Quantity_parameter) {
      fprintf(stderr, " by %.*s", TEXT(cocoa_Scheme_parameters(scheme).data[by.parameter].name));
    }
    fprintf(stderr, ".\n");
  } else {
    fprintf(stderr, "the solution is no longer finite.\n");
  }
  exit(1);
}

static void swap(double *a, double *b) {
  double first = *a;
  *a = *b;
  *b = first;
}

// Solves a x = b by Gaussian elimination, and leaves x in b. Both are in columns.
static void solve(size_t n, double *a, double *b, size_t columns) {
  for (size_t k = 0; k < n; k++) {
    size_t pivot = k;
    for (size_t i = k; i < n; i++) {
      if (fabs(a[i + n * k]) > fabs(a[pivot + n * k])) pivot = i;
    }
    for (size_t j = k; j < n; j++) swap(&a[k + n * j], &a[pivot + n * j]);
    for (size_t j = 0; j < columns; j++) swap(&b[k + n * j], &b[pivot + n * j]);

    for (size_t i = k + 1; i < n; i++) {
      double factor = a[i + n * k] / a[k + n * k];
      for (size_t j = k; j < n; j++) a[i + n * j] -= factor * a[k + n * j];
      for (size_t j = 0; j < columns; j++) b[i + n * j] -= factor * b[k + n * j];
    }
  }

  for (double *x = b; x < b + n * columns; x += n) {
    for (size_t k = n; k-- > 0;) {
      for (size_t j = k + 1; j < n; j++) x[k] -= a[k + n * j] * x[j];
      x[k] /= a[k + n * k];
    }
  }
}

static void print_row(const cocoa_Scheme *scheme, double minute, const cocoa_State *state,
                      cocoa_F64Slice values, cocoa_MutableF64Slice work) {
  cocoa_IntOrNoneOrProblem dominant = cocoa_Scheme_dominant_with(scheme, state, values, work);
  if (dominant.kind != cocoa_IntOrNoneOrProblem_ok) give_up(scheme, minute, dominant.failed);

  printf("%6.0f %5.1f", minute, state->temperature);
  for (size_t i = 0; i < state->amounts.size; i++) printf(" %8.5f", state->amounts.data[i]);
  if (dominant.ok.is_some) {
    printf("  %.*s", TEXT(cocoa_Scheme_transformations(scheme).data[dominant.ok.value].name));
  }
  printf("\n");
}

static void print_sensitivities(const cocoa_Scheme *scheme, const double *sensitivities) {
  cocoa_FormSlice forms = cocoa_Scheme_forms(scheme);
  cocoa_ParameterSlice parameters = cocoa_Scheme_parameters(scheme);
  for (size_t p = 0; p < parameters.size; p++) {
    printf("\n");
    for (size_t i = 0; i < forms.size; i++) {
      cocoa_Text form = forms.data[i].name, parameter = parameters.data[p].name;
      double slope = sensitivities[i + forms.size * p];
      if (!isfinite(slope)) {
        fprintf(stderr, "Final %.*s has no finite derivative by %.*s.\n", TEXT(form), TEXT(parameter));
        exit(1);
      }
      printf("Final %.*s, by %.*s: %.6g\n", TEXT(form), TEXT(parameter), slope);
    }
  }
}

// Takes linearly implicit Euler steps: (I - h J) change = h (net rates + by_temperature * warming).
// The sensitivities S, which are the amounts' derivatives by the parameters, follow with
// (I - h J) new S = S + h by_parameter.
static void temper(const cocoa_Scheme *scheme, cocoa_F64Slice values) {
  cocoa_FormSlice forms = cocoa_Scheme_forms(scheme);
  size_t n = forms.size;
  cocoa_MutableF64Slice work = new_array(cocoa_Scheme_work_size(scheme)), amounts = new_array(n),
                        change = new_array(n), matrix = new_array(n * n), by_temperature = new_array(n);
  cocoa_MutableF64Slice same_matrix = new_array(n * n), by_parameter = new_array(n * values.size),
                        sensitivities = new_array(n * values.size);
  amounts.data[0] = 1;

  // The amounts don't need the sensitivities, so they carry on if those fail.
  cocoa_NothingOrProblem fitting = {.kind = cocoa_NothingOrProblem_ok};
  double fitted_until = 0;

  printf("\nminute     T");
  for (size_t i = 0; i < n; i++) printf(" %8.*s", TEXT(forms.data[i].name));
  printf("  dominant\n");

  const double h = 1.0 / STEPS_PER_MINUTE;
  for (int step = 0;; step++) {
    double minute = (double)step / STEPS_PER_MINUTE;
    cocoa_State state = {.temperature = temperature_at(minute), .amounts = {amounts.data, n}};
    if (step % (5 * STEPS_PER_MINUTE) == 0) print_row(scheme, minute, &state, values, work);
    if (step == MINUTES * STEPS_PER_MINUTE) break;

    cocoa_NothingOrProblem call = cocoa_Scheme_net_rates_with(scheme, &state, values, work, change);
    if (call.kind != cocoa_NothingOrProblem_ok) give_up(scheme, minute, call.failed);
    call = cocoa_Scheme_derivatives_with(scheme, &state, values, work, matrix, by_temperature);
    if (call.kind != cocoa_NothingOrProblem_ok) give_up(scheme, minute, call.failed);

    double next_minute = (step + 1.0) / STEPS_PER_MINUTE;
    double warming = temperature_at(next_minute) - state.temperature;
    for (size_t i = 0; i < n; i++) {
      change.data[i] = h * (change.data[i] + by_temperature.data[i] * warming);
      for (size_t j = 0; j < n; j++) matrix.data[i + n * j] = (i == j) - h * matrix.data[i + n * j];
    }
    bool is_fitting = values.size && fitting.kind == cocoa_NothingOrProblem_ok;
    if (is_fitting) memcpy(same_matrix.data, matrix.data, n * n * sizeof(double));
    solve(n, matrix.data, change.data, 1);
    for (size_t i = 0; i < n; i++) amounts.data[i] += change.data[i];
    if (!is_fitting) continue;

    // These are taken at the end of the step, as an implicit step's rates are.
    fitted_until = next_minute;
    state.temperature = temperature_at(next_minute);
    fitting = cocoa_Scheme_parameter_derivatives(scheme, &state, values, work, by_parameter);
    if (fitting.kind != cocoa_NothingOrProblem_ok) continue;

    for (size_t i = 0; i < sensitivities.size; i++) sensitivities.data[i] += h * by_parameter.data[i];
    solve(n, same_matrix.data, sensitivities.data, values.size);
  }

  double fat = 0;
  for (size_t i = 0; i < n; i++) fat += forms.data[i].fat * amounts.data[i];
  printf("\nThe fat began at %lld and ended at %.10f.\n", (long long)forms.data[0].fat, fat);
  if (fitting.kind != cocoa_NothingOrProblem_ok) give_up(scheme, fitted_until, fitting.failed);
  print_sensitivities(scheme, sensitivities.data);

  free(work.data);
  free(amounts.data);
  free(change.data);
  free(matrix.data);
  free(by_temperature.data);
  free(same_matrix.data);
  free(by_parameter.data);
  free(sensitivities.data);
}

int main(int argc, char **argv) {
  if (argc < 2) {
    fprintf(stderr, "Usage: temper SCHEME [NAME=VALUE ...]\n");
    return 2;
  }

  cocoa_Scheme scheme = compile_file(argv[1]);
  cocoa_MutableF64Slice values = read_settings(&scheme, argc - 2, argv + 2);
  print_totals(&scheme);
  print_jacobian(&scheme);
  temper(&scheme, (cocoa_F64Slice){values.data, values.size});
  free(values.data);
  cocoa_drop_Scheme(&scheme);
  if (fflush(stdout) || ferror(stdout)) die("standard output");
}
