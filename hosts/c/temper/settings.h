// Reads the parameters' settings from the command line. A bad one ends the program.
#pragma once
#include <errno.h>
#include <math.h>
#include <stdio.h>
#include <stdlib.h>
#include <string.h>
#include "allocation.h"
#include "cocoa.h"

static _Noreturn void refuse(const char *setting, const char *why) {
  fprintf(stderr, "%s: %s\n", setting, why);
  exit(2);
}

// Reads a decimal number that a double can hold, with nothing around it.
static bool parse_number(const char *text, double *number) {
  char *end;
  errno = 0;
  *number = strtod(text, &end);
  bool is_decimal = end != text && !*end && !text[strspn(text, "0123456789+-.eE")];
  return is_decimal && isfinite(*number) && (*number != 0 || errno != ERANGE);
}

static bool is_named(cocoa_Parameter parameter, const char *name, size_t size) {
  return parameter.name.size == size && memcmp(parameter.name.data, name, size) == 0;
}

// Returns a value for each parameter, which is the written one unless a setting names it.
static cocoa_MutableF64Slice read_settings(const cocoa_Scheme *scheme, int count, char **settings) {
  cocoa_ParameterSlice parameters = cocoa_Scheme_parameters(scheme);
  cocoa_MutableF64Slice values = new_array(parameters.size);
  for (size_t p = 0; p < parameters.size; p++) values.data[p] = parameters.data[p].value;

  for (int i = 0; i < count; i++) {
    const char *setting = settings[i];
    size_t size = strcspn(setting, "="), p = 0;
    if (!setting[size]) refuse(setting, "expected a setting such as k=0.01");

    while (p < parameters.size && !is_named(parameters.data[p], setting, size)) p++;
    if (p == parameters.size) refuse(setting, "the scheme has no such parameter");
    for (int earlier = 0; earlier < i; earlier++) {
      if (strncmp(settings[earlier], setting, size + 1) == 0) refuse(setting, "that's already been set");
    }
    if (!parse_number(setting + size + 1, &values.data[p])) refuse(setting, "expected a finite number");
  }
  return values;
}
