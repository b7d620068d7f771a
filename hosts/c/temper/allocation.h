// Allocation that ends the program if it fails.
#pragma once
#include <stdio.h>
#include <stdlib.h>
#include "cocoa.h"

static _Noreturn void die(const char *what) {
  perror(what);
  exit(1);
}

static void *allocate(size_t count, size_t size) {
  void *data = calloc(count, size);
  if (!data && count) die("calloc");
  return data;
}

static double *zeros(size_t size) { return allocate(size, sizeof(double)); }

static cocoa_MutableF64Slice new_array(size_t size) { return (cocoa_MutableF64Slice){zeros(size), size}; }
