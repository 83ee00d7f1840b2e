// Tests the stop for waste, at its exact limit.
#include "helpers.h"

// Earlier hours don't count, however much they packed or rejected.
static void test_an_hour_may_reject_a_twentieth_and_no_more(int64_t thawed_mg,
                                                            int64_t in_recovery_mg) {
  const int64_t much_mg = INT64_C(1) << 50;
  const Totals earlier[] = {
    {.packed_mg = 0},
    {.packed_mg = much_mg},
    {.rejected_thawed_mg = much_mg},
    {.rejected_in_recovery_mg = much_mg},
  };
  for (size_t i = 0; i < sizeof earlier / sizeof *earlier; i++) {
    for (int spare_mg = -21; spare_mg <= 21; spare_mg++) {
      Controller controller = {.totals = earlier[i]};
      controller.totals.rejected_thawed_mg += thawed_mg;
      controller.totals.rejected_in_recovery_mg += in_recovery_mg;
      controller.totals.packed_mg += 20 * (thawed_mg + in_recovery_mg) + spare_mg;
      EXPECT((check_waste(2, &earlier[i], &controller) != NULL) == (spare_mg < 0));
    }
  }
}

int main(void) {
  test_an_hour_may_reject_a_twentieth_and_no_more(1000001, 0);
  test_an_hour_may_reject_a_twentieth_and_no_more(0, 1000001);
  test_an_hour_may_reject_a_twentieth_and_no_more(INT64_C(3) << 31, INT64_C(5) << 31);
}
