// The linear algebra of an implicit step.
#pragma once
#include <math.h>
#include <stddef.h>

static void swap(double *a, double *b) {
  double first = *a;
  *a = *b;
  *b = first;
}

// A matrix I - h J, in columns, after Gaussian elimination.
typedef struct { size_t n, *pivots; double *a; } Factors;

static void factor(Factors *factors, double h, const double *jacobian) {
  size_t n = factors->n;
  double *a = factors->a;
  for (size_t i = 0; i < n * n; i++) a[i] = -h * jacobian[i];
  for (size_t i = 0; i < n; i++) a[i + n * i] += 1;

  for (size_t k = 0; k < n; k++) {
    size_t pivot = k;
    for (size_t i = k; i < n; i++) {
      if (fabs(a[i + n * k]) > fabs(a[pivot + n * k])) pivot = i;
    }
    factors->pivots[k] = pivot;
    for (size_t j = k; j < n; j++) swap(&a[k + n * j], &a[pivot + n * j]);

    for (size_t i = k + 1; i < n; i++) a[i + n * k] /= a[k + n * k];
    for (size_t j = k + 1; j < n; j++) {
      double above = a[k + n * j];
      if (above == 0) continue;
      for (size_t i = k + 1; i < n; i++) a[i + n * j] -= above * a[i + n * k];
    }
  }
}

// Solves (I - h J) x = b, where x begins as b.
static void solve(const Factors *factors, double *x) {
  size_t n = factors->n;
  const double *a = factors->a;
  for (size_t k = 0; k < n; k++) {
    swap(&x[k], &x[factors->pivots[k]]);
    for (size_t i = k + 1; i < n; i++) x[i] -= x[k] * a[i + n * k];
  }
  for (size_t k = n; k-- > 0;) {
    x[k] /= a[k + n * k];
    for (size_t i = 0; i < k; i++) x[i] -= x[k] * a[i + n * k];
  }
}
