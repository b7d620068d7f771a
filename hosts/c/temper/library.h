// How a solver calls the library: it compiles a scheme once, and then asks for numbers at each step.
#pragma once
#include <stdio.h>
#include <stdlib.h>
#include "allocation.h"
#include "cocoa.h"

// The library's text has no zero byte after it, so print it with "%.*s".
#define TEXT(text) (int)(text).size, (text).data

static cocoa_Scheme compile_file(const char *path) {
  FILE *file = fopen(path, "rb");
  if (!file) die(path);

  uint8_t *source = NULL;
  size_t size = 0;
  while (!feof(file)) {
    if (!(source = realloc(source, size + BUFSIZ))) die("realloc");
    size += fread(source + size, 1, BUFSIZ, file);
    if (ferror(file)) die(path);
  }
  fclose(file);

  cocoa_SchemeOrRefusal compiled = cocoa_Scheme_compile((cocoa_Bytes){source, size});
  free(source);
  if (compiled.kind == cocoa_SchemeOrRefusal_ok) return compiled.ok;

  cocoa_Refusal *refusal = &compiled.failed;
  fprintf(stderr, "%s:%lld:%lld: %.*s\n", path, (long long)refusal->line, (long long)refusal->column,
          TEXT(refusal->message));
  cocoa_drop_Refusal(refusal);
  exit(1);
}

// A scheme of n forms, with a value for each parameter, and the work array that its calls need.
typedef struct {
  const cocoa_Scheme *scheme;
  size_t n;
  cocoa_F64Slice values;
  cocoa_MutableF64Slice work;
} Equations;

static Equations new_equations(const cocoa_Scheme *scheme, cocoa_F64Slice values) {
  size_t n = cocoa_Scheme_forms(scheme).size;
  return (Equations){scheme, n, values, new_array(cocoa_Scheme_work_size(scheme))};
}

static void drop_equations(Equations e) { free(e.work.data); }

static cocoa_NothingOrProblem find_net_rates(const Equations *e, double temperature, const double *amounts,
                                             double *net_rates) {
  cocoa_State state = {temperature, {amounts, e->n}};
  return cocoa_Scheme_net_rates_with(e->scheme, &state, e->values, e->work,
                                     (cocoa_MutableF64Slice){net_rates, e->n});
}

// The Jacobian has a column for each form.
static cocoa_NothingOrProblem find_derivatives(const Equations *e, double temperature, const double *amounts,
                                               double *jacobian, double *by_temperature) {
  cocoa_State state = {temperature, {amounts, e->n}};
  return cocoa_Scheme_derivatives_with(e->scheme, &state, e->values, e->work,
                                       (cocoa_MutableF64Slice){jacobian, e->n * e->n},
                                       (cocoa_MutableF64Slice){by_temperature, e->n});
}

// These have a column for each parameter.
static cocoa_NothingOrProblem find_parameter_derivatives(const Equations *e, double temperature,
                                                         const double *amounts, double *by_parameter) {
  cocoa_State state = {temperature, {amounts, e->n}};
  return cocoa_Scheme_parameter_derivatives(e->scheme, &state, e->values, e->work,
                                            (cocoa_MutableF64Slice){by_parameter, e->n * e->values.size});
}

static cocoa_IntOrNoneOrProblem find_dominant(const Equations *e, double temperature, const double *amounts) {
  cocoa_State state = {temperature, {amounts, e->n}};
  return cocoa_Scheme_dominant_with(e->scheme, &state, e->values, e->work);
}
