// Tests that a load is rejected once it has waited over two minutes, and is never packed.
#include "helpers.h"

static void test_a_load_may_wait_two_minutes_and_no_longer(void) {
  Line line = line_with_equal_loads(600000);
  set_load(&line, 2, 505000, 120000);
  set_load(&line, 3, 500000, 120001);
  Audit audit = audit_new(line, usual_limits);
  audit_cycle(&audit);
  EXPECT(audit.controller.totals.packed_mg == 505000);
  EXPECT(audit.controller.totals.rejected_thawed_mg == 500000);
}

// One more dumpling makes this load a bag, but by then the rest of it has thawed.
static void test_a_top_up_does_not_make_a_load_fresh(void) {
  Line line = line_with_equal_loads(600000);
  set_load(&line, 5, 490000, 120000);
  Audit audit = audit_new(line, (dumplings_BagLimits){.label_mg = 500000, .max_mg = 550000});
  audit_cycle(&audit);
  EXPECT(spy.topped_up == 1 << 5);
  audit_cycle(&audit);
  EXPECT(audit.controller.totals.bags == 0 && audit.controller.totals.rejected_thawed_mg > 500000);
}

// Any five loads would make a perfect bag. The jam stops the line twice, which takes no time.
static void test_loads_that_thawed_in_a_jam_are_not_packed(void) {
  enum { JAMMED_CYCLES = THAWED_AFTER_MS / CYCLE_MS + 1 };
  Line line = line_with_equal_loads(100000);
  for (int i = 0; i < HOPPERS; i++) line.hoppers[i].jammed_until_ms = JAMMED_CYCLES * CYCLE_MS;
  Audit audit = audit_new(line, usual_limits);
  EXPECT(run_through_stops(&audit, JAMMED_CYCLES + 2) == 2);
  EXPECT(audit.controller.totals.rejected_thawed_mg == 0);
  run_cycles(&audit, 1);
  EXPECT(audit.controller.totals.bags == 0);
  EXPECT(audit.controller.totals.rejected_thawed_mg == HOPPERS * 100000);
}

// The other hoppers keep the line going, and the jammed load would make a perfect bag by itself.
static void test_a_load_thaws_in_a_jam_while_the_line_packs(void) {
  enum { JAMMED_CYCLES = THAWED_AFTER_MS / CYCLE_MS + 1 };
  for (int jammed = 0; jammed < HOPPERS; jammed++) {
    Line line = line_with_equal_loads(100000);
    set_load(&line, jammed, 500000, 0);
    line.hoppers[jammed].jammed_until_ms = JAMMED_CYCLES * CYCLE_MS;
    Audit audit = audit_new(line, usual_limits);
    run_cycles(&audit, JAMMED_CYCLES);
    EXPECT(audit.controller.totals.bags > 0 && audit.controller.totals.rejected_thawed_mg == 0);
    audit_cycle(&audit);
    EXPECT((spy.opened & ~spy.bagged) == UINT64_C(1) << jammed);
    EXPECT(audit.controller.totals.rejected_thawed_mg == 500000);
  }
}

static void test_an_empty_hopper_has_nothing_to_thaw(void) {
  Line line = line_with_equal_loads(600000);
  set_load(&line, 6, 0, 120001);
  Audit audit = audit_new(line, usual_limits);
  audit_cycle(&audit);
  EXPECT(spy.opened == 0);
}

static void test_a_thawed_load_stays_out_of_the_bag(void) {
  Line line = line_with_equal_loads(100000);
  set_load(&line, 3, 130000, 120001);
  Audit audit = audit_new(line, usual_limits);
  audit_cycle(&audit);
  EXPECT(audit.controller.totals.bags == 1 && audit.line.bagged_mg == 500000);
}

// Thawed loads are rejected before the pick, so a cycle that stops may already have done that.
static void test_a_cycle_that_stops_keeps_thawed_loads_out_of_the_bag(void) {
  Line line = line_with_equal_loads(100000);
  set_load(&line, 3, 130000, 120001);
  Controller controller = {.limits = {.label_mg = 500000, .max_mg = 499999}};
  spy = (Spy){0};
  EXPECT(run_cycle(&line, &controller) != NULL);
  EXPECT(spy.opened == 1 << 3 && controller.totals.rejected_thawed_mg == 130000);
  EXPECT(line.bagged_mg == 0);
}

int main(void) {
  test_a_load_may_wait_two_minutes_and_no_longer();
  test_a_top_up_does_not_make_a_load_fresh();
  test_loads_that_thawed_in_a_jam_are_not_packed();
  test_a_load_thaws_in_a_jam_while_the_line_packs();
  test_an_empty_hopper_has_nothing_to_thaw();
  test_a_thawed_load_stays_out_of_the_bag();
  test_a_cycle_that_stops_keeps_thawed_loads_out_of_the_bag();
}
