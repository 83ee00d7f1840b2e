// Tests the stop for waste, at its exact limit.
#include "helpers.h"

// Earlier hours don't count, whether they were thrifty or wasteful.
static void test_an_hour_may_waste_a_twentieth_and_no_more(int64_t thawed_mg, int64_t cleared_mg) {
  const int64_t much_mg = INT64_C(1) << 50;
  const Shift earlier[] = {
    {.packed_mg = 0}, {.packed_mg = much_mg}, {.thawed_mg = much_mg}, {.cleared_mg = much_mg}};
  for (size_t i = 0; i < sizeof earlier / sizeof *earlier; i++) {
    for (int spare_mg = -21; spare_mg <= 21; spare_mg++) {
      Shift shift = earlier[i];
      shift.thawed_mg += thawed_mg;
      shift.cleared_mg += cleared_mg;
      shift.packed_mg += 20 * (thawed_mg + cleared_mg) + spare_mg;
      EXPECT((check_waste(2, &earlier[i], &shift) != NULL) == (spare_mg < 0));
    }
  }
}

int main(void) {
  test_an_hour_may_waste_a_twentieth_and_no_more(1000001, 0);
  test_an_hour_may_waste_a_twentieth_and_no_more(0, 1000001);
  test_an_hour_may_waste_a_twentieth_and_no_more(INT64_C(3) << 31, INT64_C(5) << 31);
}
