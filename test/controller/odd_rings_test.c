// Audits lines that start from random rings, in states that a real shift seldom reaches.
#include <stdlib.h>
#include "helpers.h"

#define ANY_OF(values) values[rand() % (sizeof values / sizeof *values)]

// A real shift seldom has ties, many jams or a long run of misses. So few values make them common.
static void test_odd_rings(void) {
  static const int32_t weights_mg[] = {0, 100000, 100099, 250000, 255000, 400000, 510099, 510100};
  static const int64_t waits_ms[] = {0, 1000, 1001, 119000, 120000, 120001, INT64_C(1) << 32};
  static const int32_t slacks_mg[] = {0, 5000, 10000, 500000};
  for (uint64_t seed = 0; seed < 5000; seed++) {
    Line line = line_new(seed, three_to_six);
    line.now_ms = INT64_C(5) << 30;  // Two months, which doesn't fit in 32 bits.
    for (int i = 0; i < HOPPERS; i++) {
      int32_t weight_mg = ANY_OF(weights_mg);
      set_load(&line, i, weight_mg, ANY_OF(waits_ms));
      bool is_jammed = (uint64_t)rand() % 4 < seed % 5;
      if (is_jammed) line.hoppers[i].jammed_until_ms = line.now_ms + 1 + rand() % 8 * 999;
    }
    Audit audit = audit_new(line, (dumplings_BagLimits){500000, 500000 + ANY_OF(slacks_mg)});
    run_cycles(&audit, 8);
  }
}

// Jams end around the 60th cycle, or never, and loads thaw around then. This counts the cycles
// since food last fell into a bag, and so doesn't rely on anyone's idea of a miss.
static void test_long_runs_without_a_bag(void) {
  static const int32_t weights_mg[] = {0, 100000, 250000, 500000, 600000};
  static const int64_t waits_ms[] = {0, 61000, 62000, 120001};
  static const int jammed_cycles[] = {1, 30, 58, 59, 60, 61, 118, 1000};
  static const dumplings_BagLimits limits[] = {{500000, 510000}, {500000, 500000}, {10000, 12000}};
  uint64_t stopped_with = 0;  // Bit n says that a line stopped with n hoppers in service.
  int last_moment_bags = 0, stops_with_thawing = 0;
  for (uint64_t seed = 0; seed < 600; seed++) {
    Line line = line_new(seed, three_to_six);
    for (int i = 0; i < HOPPERS; i++) {
      int32_t weight_mg = ANY_OF(weights_mg);
      set_load(&line, i, weight_mg, ANY_OF(waits_ms));
      if ((uint64_t)rand() % 14 >= seed % 15) continue;
      line.hoppers[i].jammed_until_ms = (seed % 2 ? ANY_OF(jammed_cycles) : 1000) * CYCLE_MS;
    }

    Audit audit = audit_new(line, ANY_OF(limits));
    for (int cycle = 0, without_a_bag = 0; cycle < 200; cycle++) {
      bool has_stopped = audit_cycle(&audit) != NULL;
      if (spy.bagged != 0 && without_a_bag == 59) last_moment_bags++;
      without_a_bag = spy.bagged != 0 ? 0 : without_a_bag + 1;
      EXPECT(has_stopped == (without_a_bag == 60));
      if (!has_stopped) continue;

      without_a_bag = 0;
      int in_service = 0;
      for (int i = 0; i < HOPPERS; i++) in_service += line_is_in_service(&audit.line, i);
      stopped_with |= UINT64_C(1) << in_service;
      stops_with_thawing += spy.opened != 0;
    }
  }

  // The draws reached the cases that they're for.
  EXPECT(stopped_with == (1 << (HOPPERS + 1)) - 1);
  EXPECT(last_moment_bags > 0 && stops_with_thawing > 0);
}

int main(void) {
  test_odd_rings();
  test_long_runs_without_a_bag();
}
