// A small solver. It compiles a scheme, prints what the library found, and then tempers one unit of
// the scheme's first form. Run it as `temper examples/tempering.scheme`.
#include <math.h>
#include <stdio.h>
#include <stdlib.h>
#include "cocoa.h"

// The library's text has no zero byte after it, so print it with "%.*s".
#define TEXT(text) (int)(text).size, (text).data

enum { MINUTES = 80, STEPS_PER_MINUTE = 100 };

// Cool to grow seeds, warm to melt the unstable ones, and cool again to set.
static const struct { double minute, celsius; } PROGRAM[] = {
    {0, 45}, {10, 25}, {20, 25}, {25, 31.5}, {35, 31.5}, {55, 18}, {MINUTES, 18},
};

static double temperature_at(double minute) {
  size_t i = 1;
  while (PROGRAM[i].minute < minute) i++;
  double share = (minute - PROGRAM[i - 1].minute) / (PROGRAM[i].minute - PROGRAM[i - 1].minute);
  return PROGRAM[i - 1].celsius + share * (PROGRAM[i].celsius - PROGRAM[i - 1].celsius);
}

static _Noreturn void die(const char *what) {
  perror(what);
  exit(1);
}

static cocoa_MutableF64Slice new_array(size_t size) {
  double *data = calloc(size, sizeof(double));
  if (!data) die("calloc");
  return (cocoa_MutableF64Slice){data, size};
}

static cocoa_Scheme compile_file(const char *path) {
  FILE *file = fopen(path, "rb");
  if (!file) die(path);

  uint8_t *source = NULL;
  size_t size = 0;
  while (!feof(file)) {
    if (!(source = realloc(source, size + BUFSIZ))) die("realloc");
    size += fread(source + size, 1, BUFSIZ, file);
    if (ferror(file)) die(path);
  }
  fclose(file);

  cocoa_SchemeOrRefusal compiled = cocoa_Scheme_compile((cocoa_Bytes){source, size});
  free(source);
  if (compiled.kind == cocoa_SchemeOrRefusal_ok) return compiled.ok;

  cocoa_Refusal *refusal = &compiled.failed;
  fprintf(stderr, "%s:%lld:%lld: %.*s\n", path, (long long)refusal->line, (long long)refusal->column,
          TEXT(refusal->message));
  cocoa_drop_Refusal(refusal);
  exit(1);
}

static void print_totals(const cocoa_Scheme *scheme) {
  cocoa_FormSlice forms = cocoa_Scheme_forms(scheme);
  cocoa_TotalSlice totals = cocoa_Scheme_totals(scheme);
  for (size_t t = 0; t < totals.size; t++) {
    printf("Conserved:");
    for (size_t i = 0; i < forms.size; i++) {
      long long weight = totals.data[t].weights.data[i];
      if (weight) printf(" %+lld %.*s", weight, TEXT(forms.data[i].name));
    }
    printf("\n");
  }
}

// Prints the derivatives with respect to the amounts, apart from those that are always zero.
static void print_jacobian(const cocoa_Scheme *scheme) {
  cocoa_FormSlice forms = cocoa_Scheme_forms(scheme);
  for (size_t i = 0; i < forms.size; i++) {
    for (size_t j = 0; j < forms.size; j++) {
      // Neither call can fail, since both forms exist.
      cocoa_Partial partial = {.form = i, .quantity = {.kind = cocoa_Quantity_amount, .amount = j}};
      if (cocoa_Scheme_is_always_zero(scheme, &partial).ok) continue;

      cocoa_Text formula = cocoa_Scheme_derivative_formula(scheme, &partial).ok;
      printf("\nNet rate of %.*s, by %.*s:\n%.*s\n", TEXT(forms.data[i].name),
             TEXT(forms.data[j].name), TEXT(formula));
      cocoa_drop_Text(&formula);
    }
  }
}

static _Noreturn void give_up(const cocoa_Scheme *scheme, double minute, cocoa_Problem problem) {
  fprintf(stderr, "At minute %.2f, ", minute);
  if (problem.kind == cocoa_Problem_rate_not_finite) {
    cocoa_Text name = cocoa_Scheme_transformations(scheme).data[problem.rate_not_finite].name;
    fprintf(stderr, "the rate of %.*s isn't finite.\n", TEXT(name));
  } else if (problem.kind == cocoa_Problem_derivative_not_finite) {
    cocoa_Text name = cocoa_Scheme_forms(scheme).data[problem.derivative_not_finite.form].name;
    fprintf(stderr, "the net rate of %.*s has no finite derivative.\n", TEXT(name));
  } else {
    fprintf(stderr, "the solution is no longer finite.\n");
  }
  exit(1);
}

static void swap(double *a, double *b) {
  double first = *a;
  *a = *b;
  *b = first;
}

// Solves a x = b by Gaussian elimination, and leaves x in b. The matrix is in columns.
static void solve(size_t n, double *a, double *b) {
  for (size_t k = 0; k < n; k++) {
    size_t pivot = k;
    for (size_t i = k; i < n; i++) {
      if (fabs(a[i + n * k]) > fabs(a[pivot + n * k])) pivot = i;
    }
    for (size_t j = k; j < n; j++) swap(&a[k + n * j], &a[pivot + n * j]);
    swap(&b[k], &b[pivot]);

    for (size_t i = k + 1; i < n; i++) {
      double factor = a[i + n * k] / a[k + n * k];
      for (size_t j = k; j < n; j++) a[i + n * j] -= factor * a[k + n * j];
      b[i] -= factor * b[k];
    }
  }

  for (size_t k = n; k-- > 0;) {
    for (size_t j = k + 1; j < n; j++) b[k] -= a[k + n * j] * b[j];
    b[k] /= a[k + n * k];
  }
}

static void print_row(const cocoa_Scheme *scheme, double minute, const cocoa_State *state,
                      cocoa_MutableF64Slice work) {
  cocoa_IntOrNoneOrProblem dominant = cocoa_Scheme_dominant(scheme, state, work);
  if (dominant.kind != cocoa_IntOrNoneOrProblem_ok) give_up(scheme, minute, dominant.failed);

  printf("%6.0f %5.1f", minute, state->temperature);
  for (size_t i = 0; i < state->amounts.size; i++) printf(" %8.5f", state->amounts.data[i]);
  if (dominant.ok.is_some) {
    printf("  %.*s", TEXT(cocoa_Scheme_transformations(scheme).data[dominant.ok.value].name));
  }
  printf("\n");
}

// Takes linearly implicit Euler steps: (I - h J) change = h (net rates + by_temperature * warming).
static void temper(const cocoa_Scheme *scheme) {
  cocoa_FormSlice forms = cocoa_Scheme_forms(scheme);
  size_t n = forms.size;
  cocoa_MutableF64Slice work = new_array(cocoa_Scheme_work_size(scheme)), amounts = new_array(n),
                        change = new_array(n), matrix = new_array(n * n), by_temperature = new_array(n);
  amounts.data[0] = 1;

  printf("\nminute     T");
  for (size_t i = 0; i < n; i++) printf(" %8.*s", TEXT(forms.data[i].name));
  printf("  dominant\n");

  const double h = 1.0 / STEPS_PER_MINUTE;
  for (int step = 0;; step++) {
    double minute = (double)step / STEPS_PER_MINUTE;
    cocoa_State state = {.temperature = temperature_at(minute), .amounts = {amounts.data, n}};
    if (step % (5 * STEPS_PER_MINUTE) == 0) print_row(scheme, minute, &state, work);
    if (step == MINUTES * STEPS_PER_MINUTE) break;

    cocoa_NothingOrProblem call = cocoa_Scheme_net_rates(scheme, &state, work, change);
    if (call.kind != cocoa_NothingOrProblem_ok) give_up(scheme, minute, call.failed);
    call = cocoa_Scheme_derivatives(scheme, &state, work, matrix, by_temperature);
    if (call.kind != cocoa_NothingOrProblem_ok) give_up(scheme, minute, call.failed);

    double warming = temperature_at((step + 1.0) / STEPS_PER_MINUTE) - state.temperature;
    for (size_t i = 0; i < n; i++) {
      change.data[i] = h * (change.data[i] + by_temperature.data[i] * warming);
      for (size_t j = 0; j < n; j++) matrix.data[i + n * j] = (i == j) - h * matrix.data[i + n * j];
    }
    solve(n, matrix.data, change.data);
    for (size_t i = 0; i < n; i++) amounts.data[i] += change.data[i];
  }

  double fat = 0;
  for (size_t i = 0; i < n; i++) fat += forms.data[i].fat * amounts.data[i];
  printf("\nThe fat began at %lld and ended at %.10f.\n", (long long)forms.data[0].fat, fat);

  free(work.data);
  free(amounts.data);
  free(change.data);
  free(matrix.data);
  free(by_temperature.data);
}

int main(int argc, char **argv) {
  if (argc != 2) {
    fprintf(stderr, "Usage: temper SCHEME\n");
    return 2;
  }

  cocoa_Scheme scheme = compile_file(argv[1]);
  print_totals(&scheme);
  print_jacobian(&scheme);
  temper(&scheme);
  cocoa_drop_Scheme(&scheme);
  if (fflush(stdout) || ferror(stdout)) die("standard output");
}
