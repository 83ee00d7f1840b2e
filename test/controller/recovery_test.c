// Tests the top-ups and rejects that get the line going again after a miss.
#include "helpers.h"

// Four loads make 480 g and five make 600 g.
static void test_a_top_up_gets_the_line_going(void) {
  dumplings_BagLimits limits = {.label_mg = 490000, .max_mg = 510000};
  Audit audit = audit_new(line_with_equal_loads(120000), limits);
  audit_cycle(&audit);
  EXPECT(audit.controller.totals.bags == 0 && spy.opened == 0);
  audit_cycle(&audit);
  EXPECT(audit.controller.totals.bags == 1 && audit.controller.totals.rejected_in_recovery_mg == 0);
}

static void test_two_misses_top_up_the_lightest_and_the_third_rejects_the_oldest(void) {
  Line line = line_with_equal_loads(700000);
  set_load(&line, 4, 600000, 0);
  set_load(&line, 9, 800000, 5000);
  Audit audit = audit_new(line, usual_limits);
  for (int miss = 1; miss <= 2; miss++) {
    audit_cycle(&audit);
    EXPECT(spy.opened == 0 && spy.topped_up == 1 << 4);
  }
  audit_cycle(&audit);
  EXPECT(spy.opened == 1 << 9 && spy.topped_up == 0);
  EXPECT(audit.controller.totals.rejected_in_recovery_mg == 800000);
}

static void test_overfull_hoppers_are_rejected(void) {
  Audit audit = audit_new(line_with_equal_loads(600000), usual_limits);
  run_cycles(&audit, 2);
  EXPECT(audit.controller.totals.rejected_in_recovery_mg == 0);
  run_cycles(&audit, 60);
  EXPECT(audit.controller.totals.rejected_in_recovery_mg > 0 && audit.controller.totals.bags > 0);
}

int main(void) {
  test_a_top_up_gets_the_line_going();
  test_two_misses_top_up_the_lightest_and_the_third_rejects_the_oldest();
  test_overfull_hoppers_are_rejected();
}
