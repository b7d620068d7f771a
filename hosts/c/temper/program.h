// The temperatures that a run goes through.
#pragma once
#include <stddef.h>

enum { MINUTES = 80, MINUTES_PER_ROW = 5, ROWS = MINUTES / MINUTES_PER_ROW + 1 };

// Cool to grow seeds, warm to melt the unstable ones, and cool again to set. Each corner is on a
// row of the table, so no step passes over one.
static const struct { double minute, celsius; } PROGRAM[] = {
    {0, 45}, {10, 25}, {20, 25}, {25, 31.5}, {35, 31.5}, {55, 18}, {MINUTES, 18},
};

static double temperature_at(double minute) {
  size_t i = 1;
  while (PROGRAM[i].minute < minute) i++;
  double share = (minute - PROGRAM[i - 1].minute) / (PROGRAM[i].minute - PROGRAM[i - 1].minute);
  return PROGRAM[i - 1].celsius + share * (PROGRAM[i].celsius - PROGRAM[i - 1].celsius);
}
