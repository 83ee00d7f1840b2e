// Runs the line, one cycle at a time, and keeps the shift's totals.
#pragma once
#include "dumplings.h"
#include "line.h"

enum { THAWED_AFTER_MS = 120000, MISSES_BEFORE_REJECTING = 3, MISSES_BEFORE_STOPPING = 60 };

// An hour has to pack at least this many times what it rejects.
enum { PACKED_PER_REJECTED = 20 };

// What the shift has done so far. Food that goes down the reject chute is rejected, and the two
// reasons for that are booked apart.
typedef struct {
  int64_t bags;
  int64_t packed_mg;                // What the bags really weigh.
  int64_t expected_excess_mg;       // What the library expected from the scales' readings.
  int64_t missed_cycles;            // Those in which nothing fitted.
  int64_t advised_top_ups;
  int64_t bags_after_advice;        // Those packed in the very next cycle after an advised top-up.
  int64_t rejected_thawed_mg;       // Because it had waited too long.
  int64_t rejected_in_recovery_mg;  // To get the line going again.
} Totals;

// It starts with its limits set, and all the rest zero.
typedef struct {
  dumplings_BagLimits limits;
  Totals totals;

  // What one cycle leaves for the next.
  int64_t misses_in_a_row;
  bool was_just_advised;  // Whether the last cycle topped up on advice.

  // Holds a reason to stop that has figures in it, until the next stop.
  char stop_reason[96];
} Controller;

// Reads the scales, and fills a bag if one fits. Returns NULL, or why the line has to stop.
const char *run_cycle(Line *line, Controller *controller);

// Makes the stop for waste, if the hour that has just ended rejected too much for what it packed.
// That hour began with the totals in `before`. Returns NULL, or why the line has to stop.
const char *check_waste(int hour, const Totals *before, Controller *controller);
