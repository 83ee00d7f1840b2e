// Tests the stop on the 60th miss in a row.
#include "helpers.h"

static void test_two_hoppers_recover_59_times_and_then_stop_the_line(void) {
  Audit audit = audit_new(line_with_jams(2, INT64_MAX), usual_limits);
  int top_ups = 0, rejects = 0;
  for (int cycle = 1; cycle <= 59; cycle++) {
    run_cycles(&audit, 1);
    top_ups += __builtin_popcountll(spy.topped_up);
    rejects += __builtin_popcountll(spy.opened);
  }
  EXPECT(top_ups == 40 && rejects == 19);
  expect_next_cycle_to_stop(&audit, "with 2 of 14 hoppers in service");
  EXPECT(spy.opened == 0 && spy.topped_up == 0 && audit.controller.totals.missed_cycles == 60);
}

static void test_a_bag_that_fits_in_the_60th_cycle_is_packed(void) {
  Audit audit = audit_new(line_with_jams(0, 59 * CYCLE_MS), usual_limits);
  run_cycles(&audit, 60);
  EXPECT(audit.controller.totals.bags == 1 && audit.controller.totals.packed_mg == 500000);
  run_cycles(&audit, 60);
}

static void test_cycles_with_no_hopper_in_service_count(void) {
  Audit audit = audit_new(line_with_jams(0, 60 * CYCLE_MS), usual_limits);
  run_cycles(&audit, 59);
  expect_next_cycle_to_stop(&audit, "with 0 of 14 hoppers in service");
  EXPECT(audit.controller.totals.rejected_in_recovery_mg == 0);
  EXPECT(audit.controller.totals.rejected_thawed_mg == 0);
}

static void test_a_line_that_is_run_again_gets_60_more_cycles(void) {
  Audit audit = audit_new(line_with_jams(0, INT64_MAX), usual_limits);
  for (int run = 1; run <= 2; run++) {
    run_cycles(&audit, 59);
    expect_next_cycle_to_stop(&audit, "with 0 of 14 hoppers in service");
  }
  EXPECT(audit.controller.totals.missed_cycles == 120);
}

// Two hoppers come back just then, one empty and one thawed. Both count, and neither is refilled.
static void test_the_60th_miss_rejects_a_thawed_load_and_refills_nothing(void) {
  Line line = line_with_jams(0, INT64_MAX);
  set_load(&line, 3, 130000, 62000);
  set_load(&line, 8, 0, 0);
  line.hoppers[3].jammed_until_ms = line.hoppers[8].jammed_until_ms = 59 * CYCLE_MS;
  Audit audit = audit_new(line, usual_limits);
  run_cycles(&audit, 59);
  expect_next_cycle_to_stop(&audit, "with 2 of 14 hoppers in service");
  EXPECT(spy.opened == 1 << 3 && audit.controller.totals.rejected_thawed_mg == 130000);
  EXPECT(audit.line.fed_mg == line.fed_mg);
}

// A pick that didn't return isn't a miss, and only a filled bag ends the run.
static void test_a_run_of_misses_carries_on_after_another_stop(void) {
  Audit audit = audit_new(line_with_jams(0, INT64_MAX), usual_limits);
  run_cycles(&audit, 59);
  pick_fault = no_memory;
  const char *problem = run_cycle(&audit.line, &audit.controller);
  EXPECT(problem != NULL && strcmp(problem, "the picker ran out of memory") == 0);
  pick_fault = no_fault;
  expect_next_cycle_to_stop(&audit, "nothing fitted in 60 cycles in a row");
}

int main(void) {
  test_two_hoppers_recover_59_times_and_then_stop_the_line();
  test_a_bag_that_fits_in_the_60th_cycle_is_packed();
  test_cycles_with_no_hopper_in_service_count();
  test_a_line_that_is_run_again_gets_60_more_cycles();
  test_the_60th_miss_rejects_a_thawed_load_and_refills_nothing();
  test_a_run_of_misses_carries_on_after_another_stop();
}
