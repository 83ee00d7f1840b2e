// What the controller's tests share, to set up a line and run it under the audit.
#pragma once
#include <string.h>
#include "audit.h"
#include "expect.h"
#include "spy.h"

static const dumplings_BagLimits usual_limits = {.label_mg = 500000, .max_mg = 510000};

// With the usual limits, these portions miss about three times as often as the default of 2 to 5,
// so the audit sees more of the recovery.
static const Portions three_to_six = {.fewest = 3, .most = 6};

static inline void set_load(Line *line, int index, int32_t weight_mg, int64_t waited_ms) {
  line->fed_mg += weight_mg - line->hoppers[index].weight_mg;
  line->hoppers[index].weight_mg = weight_mg;
  line->hoppers[index].filled_at_ms = line->now_ms - waited_ms;
}

static inline Line line_with_equal_loads(int32_t weight_mg) {
  Line line = line_new(1, three_to_six);
  for (int i = 0; i < HOPPERS; i++) set_load(&line, i, weight_mg, 0);
  return line;
}

// Returns a line of fresh 100 g loads, with the hoppers from `first` on jammed until that time.
static inline Line line_with_jams(int first, int64_t until_ms) {
  Line line = line_with_equal_loads(100000);
  for (int i = first; i < HOPPERS; i++) line.hoppers[i].jammed_until_ms = until_ms;
  return line;
}

static inline void run_cycles(Audit *audit, int count) {
  while (count-- > 0) EXPECT(audit_cycle(audit) == NULL);
}

// Runs the controller again whenever the line stops, and returns how often it did.
static inline int run_through_stops(Audit *audit, int count) {
  int stops = 0;
  while (count-- > 0) stops += audit_cycle(audit) != NULL;
  return stops;
}

static inline void expect_next_cycle_to_stop(Audit *audit, const char *ending) {
  const char *problem = audit_cycle(audit);
  EXPECT(problem != NULL && strstr(problem, ending) != NULL);
}
