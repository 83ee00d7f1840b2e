// Tests the controller and the library together, on the simulated line.
#include <string.h>
#include "controller.h"
#include "expect.h"

static const dumplings_BagLimits usual_limits = {.label_mg = 500000, .max_mg = 510000};

// Runs a cycle, and checks it by the true weights, which the library never sees.
static void run_checked_cycle(Line *line, Shift *shift) {
  Line line_before = *line;
  Shift before = *shift;
  EXPECT(run_cycle(line, shift) == NULL);

  int64_t bag_mg = shift->packed_mg - before.packed_mg;
  if (shift->bags == before.bags) {
    EXPECT(bag_mg == 0 && shift->missed_cycles == before.missed_cycles + 1);
  } else {
    int64_t expected_mg =
      shift->limits.label_mg + shift->expected_excess_mg - before.expected_excess_mg;
    EXPECT(shift->limits.label_mg <= expected_mg && expected_mg <= shift->limits.max_mg);
    EXPECT(expected_mg <= bag_mg && bag_mg < expected_mg + HOPPERS * SCALE_STEP_MG);
  }

  int64_t in_ring_mg = 0;
  for (int i = 0; i < HOPPERS; i++) {
    in_ring_mg += line->hoppers[i].weight_mg;
    if (line_is_in_service(&line_before, i)) continue;
    EXPECT(line->hoppers[i].weight_mg == line_before.hoppers[i].weight_mg);
    EXPECT(line->hoppers[i].filled_at_ms == line_before.hoppers[i].filled_at_ms);
  }
  EXPECT(line->fed_mg == shift->packed_mg + shift->thawed_mg + shift->cleared_mg + in_ring_mg);
}

static void test_whole_shifts(dumplings_BagLimits limits) {
  enum { CYCLES = 8 * 3600000 / CYCLE_MS };
  for (uint64_t seed = 1; seed <= 10; seed++) {
    Line line = line_new(seed);
    Shift shift = {.limits = limits};
    line_refill(&line, shift.limits.label_mg);
    for (int cycle = 0; cycle < CYCLES; cycle++) run_checked_cycle(&line, &shift);
    EXPECT(shift.bags > CYCLES * 95 / 100);
  }
}

static Line line_with_equal_loads(int32_t weight_mg) {
  Line line = line_new(1);
  for (int i = 0; i < HOPPERS; i++) line.hoppers[i].weight_mg = weight_mg;
  line.fed_mg = HOPPERS * weight_mg;
  return line;
}

// Four loads make 480 g and five make 600 g.
static void test_a_top_up_gets_the_line_going(void) {
  Line line = line_with_equal_loads(120000);
  Shift shift = {.limits = {.label_mg = 490000, .max_mg = 510000}};
  run_checked_cycle(&line, &shift);
  EXPECT(shift.bags == 0);
  run_checked_cycle(&line, &shift);
  EXPECT(shift.bags == 1 && shift.cleared_mg == 0);
}

static void test_overfull_hoppers_are_cleared(void) {
  Line line = line_with_equal_loads(600000);
  Shift shift = {.limits = usual_limits};
  for (int cycle = 1; cycle < MISSES_BEFORE_REJECTING; cycle++) run_checked_cycle(&line, &shift);
  EXPECT(shift.cleared_mg == 0);
  for (int cycle = 0; cycle < 60; cycle++) run_checked_cycle(&line, &shift);
  EXPECT(shift.cleared_mg > 0 && shift.bags > 0);
}

// Any five loads would make a perfect bag.
static void test_loads_that_thawed_in_a_jam_are_not_packed(void) {
  enum { JAMMED_CYCLES = THAWED_AFTER_MS / CYCLE_MS + 1 };
  Line line = line_with_equal_loads(100000);
  Shift shift = {.limits = usual_limits};
  for (int i = 0; i < HOPPERS; i++) line.hoppers[i].jammed_until_ms = JAMMED_CYCLES * CYCLE_MS;
  for (int cycle = 0; cycle <= JAMMED_CYCLES; cycle++) run_checked_cycle(&line, &shift);
  EXPECT(shift.bags == 0 && shift.thawed_mg == HOPPERS * 100000);
}

static void test_bad_limits_stop_the_line(void) {
  Line line = line_new(1);
  Shift shift = {.limits = {.label_mg = 500000, .max_mg = 499999}};
  line_refill(&line, shift.limits.label_mg);
  const char *problem = run_cycle(&line, &shift);
  EXPECT(problem != NULL && strstr(problem, "label weight") != NULL && shift.packed_mg == 0);
}

int main(void) {
  test_whole_shifts(usual_limits);
  test_whole_shifts((dumplings_BagLimits){.label_mg = 250000, .max_mg = 275000});
  test_whole_shifts((dumplings_BagLimits){.label_mg = 5000000, .max_mg = 5025000});
  test_a_top_up_gets_the_line_going();
  test_overfull_hoppers_are_cleared();
  test_loads_that_thawed_in_a_jam_are_not_packed();
  test_bad_limits_stop_the_line();
}
