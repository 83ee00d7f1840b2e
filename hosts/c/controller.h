// Runs the line, one cycle at a time, and keeps the shift's totals.
#pragma once
#include "dumplings.h"
#include "line.h"

enum { THAWED_AFTER_MS = 120000, MISSES_BEFORE_REJECTING = 3, MISSES_BEFORE_STOPPING = 60 };

// An hour has to pack at least this many times what it rejects.
enum { PACKED_PER_REJECTED = 20 };

typedef struct {
  dumplings_BagLimits limits;
  int64_t bags;
  int64_t packed_mg;           // What the bags really weigh.
  int64_t expected_excess_mg;  // What the library expected from the scales' readings.
  int64_t missed_cycles;       // Those in which nothing fitted.
  int64_t misses_in_a_row;
  int64_t advised_top_ups;
  int64_t bags_after_advice;   // Those packed in the very next cycle after an advised top-up.
  bool was_just_advised;       // Whether the last cycle topped up on advice.
  int64_t thawed_mg;           // Rejected because it had waited too long.
  int64_t cleared_mg;          // Rejected to get the line going again.
  char stop_reason[96];        // Holds the reason when misses or waste stop the line.
} Shift;

// Reads the scales, and fills a bag if one fits. Returns NULL, or why the line has to stop.
const char *run_cycle(Line *line, Shift *shift);

// Judges the hour that has just ended, which began with the totals in `before`. Returns NULL, or
// why the line has to stop.
const char *check_waste(int hour, const Shift *before, Shift *shift);
