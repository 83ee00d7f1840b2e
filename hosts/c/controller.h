// Runs the line, one cycle at a time, and keeps the shift's totals.
#pragma once
#include "dumplings.h"
#include "line.h"

typedef struct {
  dumplings_BagLimits limits;
  int64_t bags;
  int64_t packed_mg;           // What the bags really weigh.
  int64_t expected_excess_mg;  // What the library expected from the scales' readings.
  int64_t missed_cycles;       // Those in which nothing fitted.
} Shift;

// Reads the scales, and fills a bag if one fits. Returns NULL, or why the line has to stop.
const char *run_cycle(Line *line, Shift *shift);
