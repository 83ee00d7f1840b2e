// Tests which loads the controller puts in the bag.
#include "helpers.h"

static void test_any_hopper_can_make_the_best_bag(void) {
  for (int i = 0; i < HOPPERS; i++) {
    Line line = line_with_equal_loads(500100);
    set_load(&line, i, 500000, 0);
    Audit audit = audit_new(line, usual_limits);
    audit_cycle(&audit);
    EXPECT(spy.opened == UINT64_C(1) << i && audit.controller.totals.packed_mg == 500000);
  }
}

// The waits are long and only a millisecond apart, so rounding or capping them would show.
static void test_the_oldest_load_goes_first_from_any_hopper(void) {
  for (int oldest = 0; oldest < HOPPERS; oldest++) {
    Line line = line_new(1, three_to_six);
    for (int i = 0; i < HOPPERS; i++) set_load(&line, i, 500000, i == oldest ? 119999 : 119998);
    Audit audit = audit_new(line, usual_limits);
    audit_cycle(&audit);
    EXPECT(spy.opened == UINT64_C(1) << oldest && audit.controller.totals.packed_mg == 500000);
  }
}

static void test_nothing_reaches_the_bag_while_nothing_fits(void) {
  Audit audit = audit_new(line_with_equal_loads(600000), usual_limits);
  run_cycles(&audit, 3);
  EXPECT(audit.controller.totals.rejected_in_recovery_mg > 0 && audit.line.bagged_mg == 0);
}

int main(void) {
  test_any_hopper_can_make_the_best_bag();
  test_the_oldest_load_goes_first_from_any_hopper();
  test_nothing_reaches_the_bag_while_nothing_fits();
}
