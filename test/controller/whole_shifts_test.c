// Audits every cycle of whole shifts.
#include "helpers.h"

enum { CYCLES = 8 * 3600000 / CYCLE_MS };

static void test_whole_shifts(dumplings_BagLimits limits, Portions portions) {
  for (uint64_t seed = 1; seed <= 10; seed++) {
    Audit audit = audit_start_shift(seed, portions, limits);
    run_cycles(&audit, CYCLES);
    EXPECT(audit.controller.totals.bags > CYCLES * 95 / 100);
  }
}

// `shift` ends at the first stop, so these check recovery in the hours that it never gets to.
static void test_a_whole_shift_that_keeps_stopping(int label_g, int max_g, uint64_t seed,
                                                   Portions portions) {
  dumplings_BagLimits limits = {.label_mg = label_g * 1000, .max_mg = max_g * 1000};
  Audit audit = audit_start_shift(seed, portions, limits);
  EXPECT(run_through_stops(&audit, CYCLES) > 0);
  EXPECT(audit.controller.totals.missed_cycles > CYCLES / 2);
}

int main(void) {
  test_whole_shifts(usual_limits, three_to_six);
  test_whole_shifts((dumplings_BagLimits){.label_mg = 250000, .max_mg = 275000}, (Portions){2, 4});
  test_whole_shifts((dumplings_BagLimits){.label_mg = 5000000, .max_mg = 5025000},
                    (Portions){26, 52});
  test_a_whole_shift_that_keeps_stopping(5000, 5000, 2, (Portions){26, 52});
  test_a_whole_shift_that_keeps_stopping(250, 255, 3, (Portions){2, 4});
  test_a_whole_shift_that_keeps_stopping(10, 12, 1, (Portions){1, 2});
  test_a_whole_shift_that_keeps_stopping(2147483, 2147483, 5, (Portions){10738, 21476});
}
